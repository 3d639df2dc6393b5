// Reads the cells of a CSV file, and explains what's wrong in words that a clerk can act on.
import csv
import ../rules/days { Day }

pub data Unreadable { message: Text }

// A row's number is the one that a spreadsheet shows beside it. A stray is past the last heading.
pub type Row { number: Int, cells: Map<Text, Text>, stray: Text? }
pub data Sheet { columns: List<Text>, rows: List<Row> }

const earliest_year = 1900
const latest_year = 2199

// Offices head the same column in different ways.
table usual_name(heading: Str) -> Str? {
  "pupil id" or "student id"               => "id"
  "pupil" or "student" or "full name" or "holiday" => "name"
  "dob" or "date of birth" or "birth date" => "born"
  "start" or "start date" or "entry date"  => "from"
  "end" or "end date" or "exit date"       => "to"
  "fte"                                    => "share"
  "attendance"                             => "mark"
  else                                     => none
}

fn column_name(heading: Str) -> Text {
  plain = heading.replace("_", " ").trim().lower_ascii()
  usual_name(plain) else plain
}

pub fn read(text: Str) -> Sheet fails Unreadable {
  read_rows(text) catch e { fail Unreadable { message: "This isn't valid CSV: {e}." } }
}

fn read_rows(text: Str) -> Sheet {
  separator = csv.guess_separator(text)
  repaired = csv.repair(text, separator)
  var reader = csv.reader(repaired, separator)
  var sheet = Sheet { columns: [], rows: [] }
  while reader.next() {
    if reader.row.all(cell => cell.is_blank()) { continue }
    if sheet.columns.is_empty() {
      last = reader.row.find_last_where(cell => not cell.is_blank()) else panic("it isn't blank")
      sheet.columns = reader.row[..last + 1].map(column_name)
      continue
    }

    var cells = Map<Text, Text>()
    for at, column in sheet.columns { cells[column] = (reader.row.get(at) else "").trim() }
    beyond = reader.row[min(sheet.columns.size, reader.row.size)..]
    stray = beyond.first_where(cell => not cell.is_blank())
    sheet.rows.push(Row { number: reader.row_number, cells, stray })
  }

  sheet
}

pub fn Sheet.needs(self, columns: [Str], optional: [Str] = []) {
  for column in columns {
    if not @columns.has(column) {
      fail Unreadable { message: "There's no column headed “{column}”." }
    }
  }

  for column in columns + optional {
    if @columns.count(it => it == column) > 1 {
      fail Unreadable { message: "More than one column could be “{column}”." }
    }
  }

  if @rows.is_empty() {
    fail Unreadable { message: "There are no rows under the headings." }
  }

  for row in @rows {
    stray = row.stray else continue
    fail row.problem("“{stray}” has no heading. Put quotes round a cell that has commas in it.")
  }
}

pub fn Row.problem(self, reason: Str) -> Unreadable {
  Unreadable { message: "Row {@number}: {reason}" }
}

pub fn Row.cell(self, column: Str) -> Text { @cells.get(column) else "" }

pub fn Row.required(self, column: Str) -> Text {
  text = @cell(column)
  if text.is_empty() { fail @problem("“{column}” is blank.") }
  text
}

// Only year-first dates are read, since 10/11/2026 is in October to some and November to others.
pub fn Row.day(self, column: Str) -> Day {
  text = @required(column)
  if days.parse(text) is some(day) and earliest_year <= days.date(day).year <= latest_year {
    return day
  }

  fail @problem("“{text}” isn't a date written like 2026-10-09.")
}

// The "to" cell, which may be blank, but can't come before "from".
pub fn Row.last_day(self) -> Day? {
  if @cell("to").is_empty() { return none }
  to = @day("to")
  if to < @day("from") { fail @problem("it ends before it begins.") }
  to
}
