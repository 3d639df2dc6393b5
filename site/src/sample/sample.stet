// Writes the invented schools' files, which are then read like anyone's.
import csv
import ./pupils { Row }
import ../files/reading
import ../rules/calendar { Calendar }
import ../rules/days { Day }
import ../rules/records { Folder, Records }
import ../rules/sides { Both, Side }

pub const names = Both<Text> { first: "Marlow Street", second: "Quarry Hill" }

const calendar_files = Both<Text> {
  first: """
    kind,from,to,name,weekdays
    term,2026-08-31,2026-12-18,Fall term,Mon Tue Wed Thu Fri
    holiday,2026-09-07,,Labor Day,
    holiday,2026-10-12,2026-10-16,Fall break,
    holiday,2026-11-11,,Veterans Day,
    holiday,2026-11-25,2026-11-27,Thanksgiving,
    """,
  second: """
    kind,from,to,name,weekdays
    term,2026-09-02,2026-12-22,Fall term,Mon Tue Wed Thu Fri
    holiday,2026-09-07,,Labor Day,
    holiday,2026-10-19,2026-10-23,Fall break,
    holiday,2026-11-02,,Staff day,
    holiday,2026-11-26,2026-11-27,Thanksgiving,
    """,
}

pub fn load() -> Records {
  folders = sides.both(side => {
    var folder = Folder { name: names.at(side) }
    for file in [roll_file(side), calendar_file(side), marks_file(side)] {
      contents = reading.read(file) catch e { panic("a sample file is wrong: {e.message}") }
      folder.load(contents) catch _ { panic("the folder had no marks") }
    }

    folder
  })

  Records { folders, is_sample: true }
}

pub fn calendar_file(side: Side) -> Text { calendar_files.at(side) }

pub fn roll_file(side: Side) -> Text {
  var out = csv.Writer.for_programs(',')
  out.write_row(["id", "name", "born", "from", "to", "share", "note"])
  for at, row in rows_at(side) {
    from = days.date(first_day(row, calendar_of(side)))
    to = if row.to.is_empty() { "" } else { "2026-{row.to}" }
    out.write_row([id_for(side, at), row.name, row.born, "{from}", to, "{row.share}%", row.note])
  }

  out.take_text()
}

pub fn marks_file(side: Side) -> Text {
  own = calendar_of(side)
  var out = csv.Writer.for_programs(',')
  out.write_row(["id", "date", "mark"])
  for at, row in rows_at(side) {
    for day in own.school_days(own.span()) {
      mark = mark_for(row, day, own) else continue
      out.write_row([id_for(side, at), "{days.date(day)}", mark])
    }
  }

  out.take_text()
}

// A school goes on marking a child absent for as long as it expects them.
fn mark_for(row: Row, day: Day, own: Calendar) -> Text? {
  for visit in row.came {
    (from, to) = (on(visit.from), on(visit.to))
    if from <= day <= to and visit.weekdays.has(days.weekday(day)) {
      is_ill = (day * 7 + row.name.size * 5) % 29 == 0 and from + 7 < day < to - 7
      return if is_ill { "absent" } else { "present" }
    }
  }

  is_on_roll = first_day(row, own) <= day and (row.to.is_empty() or day <= on(row.to))
  if is_on_roll and row.share == 100 { "absent" } else { none }
}

fn rows_at(side: Side) -> List<Row> {
  pupils.rows().filter(row => row.side == side).sorted_by(row => row.born[..])
}

fn id_for(side: Side, at: Int) -> Text {
  if side == :first { "M{1040 + at}" } else { "Q{2210 + at}" }
}

fn first_day(row: Row, own: Calendar) -> Day {
  if row.from.is_empty() { own.span().from } else { on(row.from) }
}

fn on(month_and_day: Str) -> Day {
  days.parse("2026-{month_and_day}") else panic("a sample date is wrong")
}

fn calendar_of(side: Side) -> Calendar {
  contents = reading.read(calendar_files.at(side)) catch e {
    panic("a sample calendar is wrong: {e.message}")
  }

  :calendar(found) = contents else panic("that's a calendar")
  found
}
