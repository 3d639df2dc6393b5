// The invented children of two invented schools. Dates are in 2026, written as month and day.
import ../rules/sides { Side }

// One row of a roll, with the days on which the child really came.
pub data Row {
  side: Side,
  name: Text,
  born: Text,
  from: Text = "",
  to: Text = "",
  share: Int = 100,
  note: Text = "",
  came: List<Visit> = [Visit {}],
}

pub data Visit { from: Text = "08-31", to: Text = "12-22", weekdays: List<Int> = [1, 2, 3, 4, 5] }

pub fn rows() -> List<Row> {
  double_claims() + shared() + gaps() + departures() + look_alikes() + others()
}

fn double_claims() -> List<Row> {
  [
    // The old school's office caught up a month late.
    Row {
      side: :first,
      name: "Amara Okafor",
      born: "2016-03-14",
      to: "11-06",
      note: "Records requested by Quarry Hill",
      came: [Visit { to: "10-06" }],
    },
    Row {
      side: :second,
      name: "Amara Okafor",
      born: "2016-03-14",
      from: "10-08",
      came: [Visit { from: "10-09" }],
    },
    // Here it never did.
    Row { side: :second, name: "Dev Raman", born: "2017-07-02", came: [Visit { to: "11-06" }] },
    Row {
      side: :first,
      name: "Dev Raman",
      born: "2017-07-02",
      from: "11-09",
      came: [Visit { from: "11-09" }],
    },
    // The two offices write his name differently.
    Row {
      side: :first,
      name: "José Núñez",
      born: "2015-11-23",
      to: "09-30",
      came: [Visit { to: "09-25" }],
    },
    Row {
      side: :second,
      name: "NUNEZ, Jose",
      born: "2015-11-23",
      from: "09-28",
      came: [Visit { from: "09-28" }],
    },
    // She moved and came back, and her first school never noticed.
    Row {
      side: :first,
      name: "Lena Fischer",
      born: "2018-01-30",
      came: [Visit { to: "09-22" }, Visit { from: "11-04" }],
    },
    Row {
      side: :second,
      name: "Lena Fischer",
      born: "2018-01-30",
      from: "09-24",
      to: "11-13",
      came: [Visit { from: "09-24", to: "10-30" }],
    },
  ]
}

fn shared() -> List<Row> {
  [
    // His first school still counts him in full.
    Row {
      side: :first,
      name: "Theo Baptiste",
      born: "2015-05-19",
      came: [Visit { to: "09-25" }, Visit { from: "09-28", weekdays: [1, 2, 3] }],
    },
    Row {
      side: :second,
      name: "Theo Baptiste",
      born: "2015-05-19",
      from: "09-28",
      share: 40,
      note: "Hearing support unit, two days a week",
      came: [Visit { from: "09-28", weekdays: [4, 5] }],
    },
    // Her two schools have it right.
    Row {
      side: :first,
      name: "Priya Nair",
      born: "2016-09-08",
      share: 40,
      came: [Visit { weekdays: [1, 2] }],
    },
    Row {
      side: :second,
      name: "Priya Nair",
      born: "2016-09-08",
      share: 60,
      came: [Visit { weekdays: [3, 4, 5] }],
    },
  ]
}

fn gaps() -> List<Row> {
  [
    // Twenty dates lie between her schools, and only four of them are a gap.
    Row {
      side: :first,
      name: "Mei Tanaka",
      born: "2017-12-05",
      to: "10-07",
      came: [Visit { to: "10-07" }],
    },
    Row {
      side: :second,
      name: "Mei Tanaka",
      born: "2017-12-05",
      from: "10-28",
      came: [Visit { from: "10-28" }],
    },
    // His gap is only on paper.
    Row {
      side: :second,
      name: "Omar Haddad",
      born: "2016-06-27",
      to: "11-13",
      came: [Visit { to: "11-13" }],
    },
    Row {
      side: :first,
      name: "Omar Haddad",
      born: "2016-06-27",
      from: "11-30",
      note: "Entered when the papers came",
      came: [Visit { from: "11-16" }],
    },
    // He moved during the two schools' breaks.
    Row {
      side: :first,
      name: "Hugo Lindqvist",
      born: "2018-04-11",
      to: "10-09",
      came: [Visit { to: "10-09" }],
    },
    Row {
      side: :second,
      name: "Hugo Lindqvist",
      born: "2018-04-11",
      from: "10-26",
      came: [Visit { from: "10-26" }],
    },
    // Her rolls meet neatly, a week after she moved.
    Row {
      side: :first,
      name: "Wren Adeyemi",
      born: "2015-08-16",
      to: "12-04",
      came: [Visit { to: "11-24" }],
    },
    Row {
      side: :second,
      name: "Wren Adeyemi",
      born: "2015-08-16",
      from: "12-07",
      came: [Visit { from: "11-30" }],
    },
  ]
}

fn departures() -> List<Row> {
  [
    Row {
      side: :first,
      name: "Ruby Castellano",
      born: "2017-02-21",
      to: "11-13",
      note: "Transferring to Quarry Hill",
      came: [Visit { to: "11-13" }],
    },
    Row { side: :second, name: "Ruby Castellano", born: "2017-02-21", from: "11-16", came: [] },
    Row {
      side: :second,
      name: "Isaac Mwangi",
      born: "2016-10-03",
      to: "10-02",
      note: "Family is moving, no address given",
      came: [Visit { to: "10-02" }],
    },
    Row { side: :first, name: "Noor Siddiqui", born: "2018-06-09", came: [Visit { to: "11-10" }] },
  ]
}

fn look_alikes() -> List<Row> {
  [
    // These two are one child.
    Row {
      side: :first,
      name: "Katherine Byrne",
      born: "2016-01-17",
      to: "12-04",
      came: [Visit { to: "11-20" }],
    },
    Row {
      side: :second,
      name: "Kate Byrne",
      born: "2016-01-17",
      from: "11-23",
      came: [Visit { from: "11-23" }],
    },
    // These two are twins.
    Row { side: :first, name: "Eli Sandoval", born: "2017-09-29" },
    Row { side: :second, name: "Ezra Sandoval", born: "2017-09-29" },
  ]
}

// These children stayed where they were.
fn others() -> List<Row> {
  names = "Ada Whitlock,Bram Koster,Cleo Marsh,Dara Quinn,Emeka Obi,Farah Aziz,Gus Pellerin,"
    + "Hana Novak,Ivo Petrov,June Calloway,Kofi Mensah,Lila Moreau,Milo Brandt,Nia Thornton,"
    + "Otis Greer,Paloma Reyes,Rafi Cohen,Sana Malik,Tomas Silva,Uma Desai,Vera Kowalski,"
    + "Wes Holloway,Yara Nassar,Zeke Abbott"
  each_name = names.split(',').list()
  List.filled_by(each_name.size, at => Row {
    side: if at % 2 == 0 { :first } else { :second },
    name: each_name[at],
    born: "{2015 + at % 4}-{(at * 5 % 12 + 1).zero_pad(2)}-{(at + 1).zero_pad(2)}",
  })
}
