// Turns a school's three files into its records. A file with a bad row is refused whole, since a
// skipped row could be a lost child.
import ./sheet { Row, Sheet, Unreadable }
import ../rules/calendar { Calendar, Holiday, Term }
import ../rules/days { Span }
import ../rules/records { Contents, longest_year }
import ../rules/register { Entry, Mark, Register }
import ../rules/roll { Child, Enrollment }
import ../rules/stays { Share }

type Fraction = Decimal(2)

const weekday_names: List<Text> = ["mon", "tue", "wed", "thu", "fri", "sat", "sun"]

// A file's headings tell which of the three it is.
pub fn read(text: Str) -> Contents fails Unreadable {
  found = sheet.read(text)
  if found.columns.has("mark") { return :marks(read_marks(found)) }
  if found.columns.has("born") { return :roll(read_roll(found)) }
  if found.columns.has("kind") { return :calendar(read_calendar(found)) }
  fail Unreadable {
    message: "A roll needs a column headed “born”, a calendar “kind”, and attendance “mark”.",
  }
}

fn read_roll(found: Sheet) -> List<Child> {
  found.needs(["id", "name", "born", "from", "to"], optional: ["share", "note"])
  var children = Map<Text, Child>(), owners = Map<Text, Text>()
  for row in found.rows {
    (id, name, born) = (row.required("id"), row.required("name"), row.day("born"))
    key = roll.key_for(name, born)
    if owners.get_or_insert(id, key) != key {
      fail row.problem("the id {id} already belongs to another name or birth date.")
    }

    edit child = children.get_or_insert(key, Child { key, name, born, ids: [], enrollments: [] })
    if not child.ids.has(id) { child.ids.push(id) }
    child.enrollments.push(read_enrollment(row, id))
  }

  children.values()
}

fn read_enrollment(row: Row, id: Str) -> Enrollment {
  share = parse_share(row.cell("share"))
    else fail row.problem("“{row.cell("share")}” isn't a share such as 60% or 0.6.")
  Enrollment { from: row.day("from"), to: row.last_day(), share, note: row.cell("note"), id }
}

// A bare 1 is a full enrollment, as 0.6 is 60% of one.
fn parse_share(text: Str) -> Share? {
  if text.is_empty() or text == "1" { return stays.full }
  if text.has('.') { return Share.of((try Fraction.read(text)).units) }
  Share.of(try (text.strip_suffix("%") else text).trim().to_int())
}

fn read_calendar(found: Sheet) -> Calendar {
  found.needs(["kind", "from", "to"], optional: ["name", "weekdays"])
  var terms = List<Term>(), holidays = List<Holiday>()
  for row in found.rows {
    (from, last) = (row.day("from"), row.last_day())
    name = if row.cell("name").is_empty() { "Holiday" } else { row.cell("name") }
    match row.required("kind").lower_ascii() {
      "term" => {
        to = last else fail row.problem("a term needs its last day in “to”.")
        terms.push(Term { span: Span { from, to }, weekdays: read_weekdays(row) })
      }
      "holiday" | "closed" =>
        holidays.push(Holiday { span: Span { from, to: last else from }, name })
      else => fail row.problem("“{row.cell("kind")}” should be “term” or “holiday”.")
    }
  }

  if terms.is_empty() {
    fail Unreadable { message: "The calendar has no row for a term." }
  }

  read = Calendar { terms, holidays }
  check_is_one_year(read.span())
  if read.school_days(read.span()).is_empty() {
    fail Unreadable { message: "The calendar has no school days." }
  }

  read
}

fn read_weekdays(row: Row) -> List<Int> {
  listed = row.cell("weekdays").replace(",", " ").lower_ascii()
  if listed.is_blank() { return [1, 2, 3, 4, 5] }

  var weekdays = List<Int>()
  for word in listed.words() {
    at = weekday_names.find_where(name => name == word)
      else fail row.problem("list the weekdays one by one, as in “Mon Tue Wed Thu”.")
    weekdays.push(at + 1)
  }

  weekdays
}

fn read_marks(found: Sheet) -> Register {
  found.needs(["id", "date", "mark"])
  var entries = List<Entry>()
  for row in found.rows {
    // A blank is a day on which the register wasn't taken.
    if row.cell("mark").is_empty() { continue }
    mark = parse_mark(row.cell("mark").lower_ascii())
      else fail row.problem("“{row.cell("mark")}” should be present, late, absent or excused.")
    entries.push(Entry { id: row.required("id"), day: row.day("date"), mark })
  }

  dates = entries.map(entry => entry.day)
  if dates.min() is some(from) and dates.max() is some(to) { check_is_one_year(Span { from, to }) }
  read = Register.of(entries) else fail Unreadable { message: "Every mark is blank." }
  if read.dates_for_anyone(:present).is_empty() {
    fail Unreadable { message: "Nobody is marked present." }
  }

  read
}

table parse_mark(text: Str) -> Mark? {
  "p" or "present" or "l" or "late" or "t" or "tardy" => :present
  "a" or "absent" or "e" or "excused" => :absent
  else                                => none
}

fn check_is_one_year(span: Span) {
  if span.size() <= longest_year { return }
  dates = "{days.with_year(span.from)} to {days.with_year(span.to)}"
  fail Unreadable { message: "The dates run from {dates}. Load one school year at a time." }
}
