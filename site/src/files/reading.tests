import ../helpers { on, span }

fn complaint(text: Str) -> Text {
  _ = read(text) catch e { return e.message }
  "none"
}

const roll_headings = "id,name,born,from,to,share\n"

test "a roll is read as a spreadsheet writes it" {
  text = "\u{feff}Student ID;Name;DOB;Entry_Date;Exit Date;FTE\r\n"
    + "7; Lee, Ann ;2016-03-04;2026-09-07;2026-10-02;1\r\n;;;;;\r\n"
    + "9;ANN LEE;2016-03-04;2026-11-02;;0.6\r\n"
  :roll([ann]) = read(text) else panic("that's a roll of one child")
  expect ann.name == "Lee, Ann" and ann.ids == ["7", "9"]
  expect ann.enrollments == [
    Enrollment { from: on("09-07"), to: on("10-02"), share: 100, id: "7" },
    Enrollment { from: on("11-02"), to: none, share: 60, id: "9" },
  ]
}

expect ["", "1", "1.0", "100", "60%", "60", "0.4", "1%"].filter_map(parse_share)
  == [100, 100, 100, 100, 60, 60, 40, 1]

expect ["0", "101", "1.5", "-5", "half", "0.333"].filter_map(parse_share).is_empty()

test "a bad row of a roll is named" {
  expect complaint(roll_headings + "7,Ann,2016-03-04,9/7/2026,,")
    == "Row 2: “9/7/2026” isn't a date written like 2026-10-09."
  expect complaint(roll_headings + "\n7,Ann,2016-03-04,2026-09-07,2026-09-06,")
    == "Row 3: it ends before it begins."
  expect complaint(roll_headings + "7,,2016-03-04,2026-09-07,,") == "Row 2: “name” is blank."
  expect complaint(roll_headings + "7,Ann,2016-03-04,2026-09-07,,120")
    == "Row 2: “120” isn't a share such as 60% or 0.6."
  expect complaint(roll_headings + "7,Ann,2016-03-04,2026-09-07,,\n7,Bo,2016-03-04,2026-09-07,,")
    == "Row 3: the id 7 already belongs to another name or birth date."
}

test "a file with the wrong headings, or nothing under them, is refused" {
  expect complaint("id,name,born,from\n7,Ann,2016-03-04,2026-09-07")
    == "There's no column headed “to”."
  expect complaint("id,name,born,from,start,to\n") == "More than one column could be “from”."
  expect complaint(roll_headings) == "There are no rows under the headings."
  expect complaint("").starts_with("A roll needs a column")
}

test "a calendar has terms, weekdays and holidays" {
  text =
    "kind,from,to,name,weekdays\nTerm,2026-09-07,2026-09-18,,Mon Tue Thu\nholiday,2026-09-08,,Fair"
  :calendar(found) = read(text) else panic("that's a calendar")
  expect found.school_days(span("09-01", "09-14")) == [on("09-07"), on("09-10"), on("09-14")]
  expect found.holidays == [Holiday { span: span("09-08", "09-08"), name: "Fair" }]
}

test "a calendar that couldn't be counted is refused" {
  expect complaint("kind,from,to\nholiday,2026-09-08,") == "The calendar has no row for a term."
  expect complaint("kind,from,to\nterm,2026-09-12,2026-09-13") == "The calendar has no school days."
  expect complaint("kind,from,to\nterm,2026-09-07,2062-12-18")
    .ends_with("one school year at a time.")
  expect complaint("kind,from,to,weekdays\nterm,2026-09-07,2026-12-18,Mon-Thu")
    .contains("one by one")
}

type Kind = term | holiday | closed

test "a calendar is refused at its first term with no end, and any other such row is one day" (
  rows: List<(Kind, Bool)>,
) {
  var text = "kind,from,to\nterm,2026-09-07,2026-12-18"
  for (kind, has_end) in rows {
    text.add("\n{kind.name},2026-11-11,{if has_end { "2026-11-13" } else { " " }}")
  }

  if rows.find((:term, false)) is some(at) {
    expect complaint(text).starts_with("Row {at + 3}: ")
    return
  }

  :calendar(found) = read(text) else panic("that's a calendar")
  expect found.holidays.map(it => it.span.size())
    == rows.filter(row => row.0 != :term).map(row => if row.1 { 3 } else { 1 })
}

test "late is present, excused is absent, and a blank is neither" {
  text = "id,date,mark\n7,2026-09-07,Late\n7,2026-09-08,E\n7,2026-09-09,\n"
  :marks(found) = read(text) else panic("those are marks")
  week = span("09-07", "09-11").days()
  expect found.dates_for_ids(:present, ["7"], week) == [on("09-07")]
  expect found.dates_for_ids(:absent, ["7"], week) == [on("09-08")]
  expect complaint("id,date,mark\n7,2026-09-07,?")
    == "Row 2: “?” should be present, late, absent or excused."
  expect complaint("id,date,mark\n7,2026-09-07,P\n7,2062-09-08,P").ends_with("at a time.")
}

test "marks are refused just if nobody is present in them" (are_present: List<Bool>) {
  rows = are_present.map(is_present => "\n7,2026-09-08,{if is_present { "late" } else { "A" }}")
  expect complaint("id,date,mark\n8,2026-09-07,E{rows.join("")}")
    == if are_present.has(true) { "none" } else { "Nobody is marked present." }
}

test "no text makes the reader panic" (text: Text) {
  for headings in ["", roll_headings, "kind,from,to\n", "id,date,mark\n"] {
    _ = complaint(headings + text)
  }
}

test "a quote that's never closed doesn't swallow the children after it" {
  text = "id,name,born,from,to,note\n7,Ann,2016-03-04,2026-09-07,,\"Moving\n8,Bo,2016-03-05,2026-09-07,,\n"
  expect complaint(text).starts_with("This isn't valid CSV")
}

test "a cell that would be thrown away makes the file be refused" {
  expect complaint("kind,from,to,weekdays\nterm,2026-09-07,2026-12-18,Mon,Tue,Wed,Thu")
    == "Row 2: “Tue” has no heading. Put quotes round a cell that has commas in it."
  expect complaint("id,name,born,from,to,share,FTE\n7,Ann,2016-03-04,2026-09-07,,60%,")
    == "More than one column could be “share”."
}

// A file of each kind, with every column that's read.
table Example | headings: Str                     | row: Str {
  roll        | "id,name,born,from,to,share,note" | "7,Ann,2016-03-04,2026-09-07,2026-10-02,60%,Hi"
  calendar    | "kind,from,to,name,weekdays"      | "term,2026-09-07,2026-12-18,Fall,Mon"
  marks       | "id,date,mark"                    | "7,2026-09-07,P"
}

test "any column that's read is refused if it's repeated, and no other is" (file: Example) {
  for heading in file.headings.split(',') {
    expect complaint("{file.headings},{heading}\n{file.row},").starts_with("More than one column")
  }

  expect complaint("{file.headings},grade,grade\n{file.row},3,4") == "none"
}

test "a row is refused just if something in it is past the last heading" (
  file: Example,
  are_filled: List<Bool>,
  is_padded: Bool,
) {
  padding = if is_padded { ",".repeat(are_filled.size) } else { "" }
  more = are_filled.map(is_filled => if is_filled { ",x" } else { ", " }).join("")
  expect (complaint("{file.headings}{padding}\n{file.row}{more}") == "none") != are_filled.has(true)
}
