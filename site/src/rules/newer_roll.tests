import ./days { Day }
import ./drawn_rolls { Id, loadable }
import ../files/reading
import ../helpers { on }

pub fn child(id: Str, name: Str, born: Day = 0) -> Child {
  enrollment = Enrollment { from: on("01-05"), to: none, share: 100, id }
  Child { key: roll.key_for(name, born), name, born, ids: [id], enrollments: [enrollment] }
}

test "a child whom a newer roll leaves out is kept, with no enrollment" {
  (ann, bo) = (child("1", "Ann Lee"), child("2", "Bo Park"))
  expect updated([ann, bo], [bo])
    == [bo, Child { ..ann, enrollments: [], last_rows: ann.enrollments }]
}

test "a corrected name isn't a second child, but a reused id is" {
  earlier = [child("1", "Ann Lee")]
  expect left_out(earlier, [child("1", "Anne Lee")]).is_empty()
  expect left_out(earlier, [child("1", "Cy Diaz", born: 40)]) == earlier
}

test "a child who's kept doesn't get the marks of whoever has their id now" {
  kept = updated([child("1", "Ann Lee")], [child("1", "Cy Diaz", born: 40)])
  expect kept.map(it => (it.name, it.ids.size)) == [("Cy Diaz", 1), ("Ann Lee", 0)]
}

test "a child's earlier keys last through later rolls, and don't pass to a twin" {
  (ann, anne, bo) = (child("1", "Ann Lee"), child("1", "Anne Lee"), child("2", "Bo Lee"))
  reborn = child("1", "Anne Lee", born: 40)
  corrected = updated(updated([ann, bo], [anne, bo]), [reborn, bo])
  ids_swapped = [Child { ..reborn, ids: ["2"] }, Child { ..bo, ids: ["1"] }]
  expect updated(corrected, ids_swapped).map(it => it.earlier_keys) == [[ann.key, anne.key], []]
  expect updated([ann, bo], [child("2", "Ann Lee"), child("1", "Bo Lee")])
    .all(it => it.earlier_keys.is_empty())
}

test "a twin who leaves is kept, though the other is given their id" {
  (ann, amy) = (child("1", "Ann Lee"), child("2", "Amy Lee"))
  renumbered = Child { ..amy, ids: ["1"] }
  expect updated([ann, amy], [renumbered]) == [
    Child { ..renumbered, former_ids: ["2"] },
    Child { ..ann, ids: [], enrollments: [], last_rows: ann.enrollments },
  ]
}

test "a child who was left out by mistake is joined by their own record, once it's corrected" {
  (ann, anne) = (child("1", "Ann Lee"), child("2", "Anne Lee"))
  corrected = updated(updated([ann], [anne]), [child("2", "Ann Lee")])
  expect corrected.map(it => (it.name, it.earlier_keys.size)) == [("Ann Lee", 1)]
}

test "a child with the name that was corrected on another's record has and keeps their own key" {
  (ann, amy) = (child("1", "Ann Lee"), child("1", "Amy Lee"))
  twins = updated(updated([ann], [amy]), [amy, child("2", "Ann Lee")])
  keys = twins.map(it => (it.key, it.earlier_keys))
  expect keys == [(amy.key, [ann.key]), ("{ann.key}+", [])]
  expect updated(twins, [amy, child("3", "Ann Lee")]).map(it => (it.key, it.earlier_keys)) == keys
  expect updated(twins, [amy]).map(it => (it.key, it.earlier_keys)) == keys
}

test "a name that's corrected and put back has its first key again" {
  (ann, amy) = (child("1", "Ann Lee"), child("1", "Amy Lee"))
  expect updated(updated([ann], [amy]), [ann]) == [Child { ..ann, earlier_keys: [amy.key] }]
}

pub fn row_in(month: Int, id: Text? = none) -> Enrollment {
  from = on("{month.zero_pad(2)}-01")
  Enrollment { from, to: from + 20, share: 100, id }
}

test "a child whose name is corrected as they come back keeps their earlier row" {
  (left, back) = (row_in(9, id: "1"), row_in(11, id: "1"))
  earlier = Child { ..child("1", "Ann Lee"), enrollments: [left] }
  merged = updated([earlier], [Child { ..child("1", "Anne Lee"), enrollments: [back] }])
  expect merged.map(it => (it.name, it.enrollments)) == [("Anne Lee", [left, back])]
}

type Who = dee | eli
type Row = drawn_rolls.Row<Who>

fn read_roll(rows: [Row], name_and_birth: fn(Who) -> Text) -> List<Child> {
  :roll(children) =
    reading.read(drawn_rolls.roll_file(rows, name_and_birth)) else panic("that's a roll")
  children
}

test "over any rolls, a child has the newest rows, and those that had ended before them" (
  rolls: List<List<Row>>,
) {
  var merged = List<Child>(), rows = List<Row>(), ids = List<(Who, Id)>()
  var last_holders = Map<Id, Who>()
  for drawn in rolls {
    newer = loadable(drawn)
    merged = updated(merged, read_roll(newer, who => "{who.name},201{Int(who) + 1}-01-01"))

    // A child whom the roll leaves out has nothing replaced, and no row counted until they're back.
    rows.retain(row => newer.all(it => {
      it.who != row.who or row.length is some(length) and row.from + length < it.from
    }))

    ids.retain(((who, id)) => {
      rows.any(it => it.who == who and it.id == id) and not newer.any(it => it.id == id)
    })

    rows += newer
    ids += newer.map(it => (it.who, it.id))
    for row in newer { last_holders[row.id] = row.who }
    for who in Who.all {
      found = merged.first_where(it => it.name == who.name)
      counted = rows.filter(it => it.who == who and newer.any(other => other.who == who))
      expect (found?.enrollments else []).map(it => (it.from, it.to))
        == counted.map(it => it.dates())
      expect (found?.ids else []).sorted()
        == Id.all.filter(id => ids.has((who, id))).map<Text>(id => id.name)

      // An id stays with whoever had it last, and with nobody else.
      expect (found?.all_ids() else []).sorted()
        == Id.all.filter(id => last_holders.get(id) == who).map<Text>(id => id.name)
    }
  }
}

// Two of these share a name, and two a birth date, so that a roll can pass for a correction.
table Identity | cells: Str {
  dee          | "Dee,2016-03-14"
  twin         | "Eli,2016-03-14"
  namesake     | "Dee,2015-09-02"
}

test "loading the same roll twice is the same as loading it once" (
  rolls: List<(List<Row>, Identity, Identity)>,
) {
  var merged = List<Child>()
  for (rows, dee, eli) in rolls {
    newer = read_roll(rows, who => if who == :dee { dee.cells } else { eli.cells })
    merged = updated(merged, newer)
    expect updated(merged, newer) == merged
  }
}

type Spelling = plain | capitals | surname_first | accented

fn Identity.spelled(self, spelling: Spelling) -> Text {
  (name, some(born)) = @cells.cut(',') else panic("it has two cells")
  match spelling {
    :plain => "{name} Lee,{born}"
    :capitals => "{name.upper_ascii()} LEE,{born}"
    :surname_first => "\"Lee, {name}\",{born}"
    :accented => "{name} Lée,{born}"
  }
}

fn without_names(children: [Child]) -> List<Child> { children.map(it => Child { ..it, name: "" }) }

test "a name's case, accents and word order never change what a roll makes of a child" (
  rolls: List<(List<Row>, Identity, Identity, Spelling)>,
) {
  var plain = List<Child>(), respelled = List<Child>()
  for (rows, dee, eli, spelling) in rolls {
    [one, other] = [Spelling.plain, spelling].map(it => {
      read_roll(rows, who => (if who == :dee { dee } else { eli }).spelled(it))
    }) else panic("there are two")

    expect corrections(respelled, other).size == corrections(plain, one).size
    (plain, respelled) = (updated(plain, one), updated(respelled, other))
    expect without_names(respelled) == without_names(plain)
  }
}
