// Three children and three ids in one week, so that ids change hands and rows meet on the very day.
import ./cases
import ./drawn_rolls { Id, Weekday, loadable }
import ./findings { Findings }
import ./records { Records }
import ../files/reading
import ../helpers { on }
import ../two_schools { load_into, records_of }

pub type Who = dee | eli | fay
pub type Row = drawn_rolls.Row<Who>
pub type Marks = List<(Id, Weekday, Mark)>
pub type NextFile = roll(List<Row>) | marks(Marks)

fn date(day: Int) -> Text { "{days.date(on("09-07") + day)}" }

// Zed is present all week.
pub fn NextFile.text(self) -> Text {
  match self {
    :roll(rows) => drawn_rolls.roll_file(rows, who => "{who.name},201{Int(who) + 1}-01-01")
    :marks(marks) => "id,date,mark"
      + List.filled_by(5, day => "\nz,{date(day)},P").join("")
      + marks.map(((id, day, mark)) => "\n{id.name},{date(day)},{mark.name}").join("")
  }
}

pub fn after(steps: [NextFile]) -> Records {
  week = "kind,from,to\nterm,2026-09-07,2026-09-11"
  var files = records_of(_ => [week, NextFile.roll([]).text(), NextFile.marks([]).text()])
  load_into(edit files, :first, steps.map(step => step.text()))
  files
}

// What the page makes of each child on each day.
pub fn attendance(files: Records) -> Map<(Who, Int), Mark> {
  var found = Map<(Who, Int), Mark>()
  for pupil in Findings.of(files, []).pupils {
    who = Who.from_name(pupil.name) else continue
    for day in pupil.absent.first { found[(who, day - on("09-07"))] = :absent }
    for day in pupil.present.first { found[(who, day - on("09-07"))] = :present }
  }

  found
}

// For each id and day, the children whose mark it may be. There's just one, unless a roll has put
// the first row of the id's holder later, or has given the id back to a child who had it before.
fn owners(steps: [NextFile]) -> Map<(Id, Int), List<Who>> {
  var found = Map<(Id, Int), List<Who>>(), holders = Map<Id, List<Who>>()
  for step in steps {
    :roll(drawn) = step else continue
    for id in Id.all {
      first = loadable(drawn).filter(it => it.id == id).min_by(it => it.from) else continue
      var all: List<Who> = copy holders.get(id) else []
      is_new = all.last() != first.who
      if is_new { all.push(first.who) }
      is_back = all.count(it => it == first.who) > 1
      for day in 0..5 {
        if all.size == 1 or day >= first.from and (first.length is none or not is_back) {
          found[(id, day)] = [first.who]
        } else if is_back or not is_new and found[(id, day)].has(first.who) {
          found[(id, day)] = all
        }
      }

      holders[id] = all
    }
  }

  found
}

test "whenever it's loaded, a mark is its id's new holder's only from their first row" (
  rolls: List<List<Row>>,
  present: List<(Id, Weekday)>,
  loaded_after: u8,
) {
  var steps = rolls.map(rows => NextFile.roll(rows))
  steps.insert(
    loaded_after % (steps.size + 1),
    :marks(present.map(it => (it.0, it.1, Mark.present))),
  )
  (found, owned) = (attendance(after(steps)), owners(steps))
  for who in Who.all {
    for day in 0..5 {
      marked = present.filter(it => it.1 == day).filter_map(it => owned.get((it.0, Int(day))))
      if marked.any(it => it == [who]) { expect found.has((who, day)) }
      if not marked.any(it => it.has(who)) { expect not found.has((who, day)) }
    }
  }
}

test "a marks file changes a child's day if it has a row for them on it, and not otherwise" (
  steps: List<NextFile>,
  newer: Marks,
) {
  (then, now) = (attendance(after(steps)), attendance(after(steps + [:marks(newer)])))
  alone = attendance(after(steps.filter(it => it is :roll(_)) + [:marks(newer)]))
  for who in Who.all {
    for day in 0..5 {
      if not alone.has((who, day)) { expect now.get((who, day)) == then.get((who, day)) }
      if alone.get((who, day)) == Mark.present { expect now.get((who, day)) == Mark.present }
    }
  }
}

// Who has each day's mark under the id a, once the rolls have been loaded.
fn holders_of_a(rolls: [List<Row>]) -> List<Text> {
  marks = NextFile.marks([0, 1, 2, 3, 4].map<(Id, Weekday, Mark)>(day => (:a, day, :present)))
  found = attendance(after([marks] + rolls.map(rows => NextFile.roll(rows))))
  List.filled_by(5, day => Who.all.filter(who => found.has((who, day))).map(it => it.name).join(""))
}

pub fn row(who: Who, from: Weekday, length: Weekday? = none) -> Row {
  Row { who, id: :a, from, length }
}

test "a newcomer's first row can be corrected either way, and the marks follow it" {
  (left, joined) = ([row(:dee, 0, length: 1)], [row(:eli, 3)])
  expect holders_of_a([left, [row(:eli, 0)]]) == ["eli", "eli", "eli", "eli", "eli"]
  expect holders_of_a([left, [row(:eli, each(0, 4))], joined])
    == ["dee", "dee", "dee", "eli", "eli"]
}

test "a newcomer's later row hands no marks back to a child who had left" {
  expect holders_of_a([[row(:dee, 0, length: 1)], [row(:eli, 2)], [row(:eli, 4)]])
    == ["dee", "dee", "eli", "eli", "eli"]
}

test "a roll that doesn't have an id moves none of its marks" {
  overlapping = [row(:eli, 0), row(:eli, 1, length: 0)]
  expect holders_of_a([[row(:dee, 0)], overlapping, [Row { ..row(:eli, 2), id: :b }]])
    == ["eli", "eli", "eli", "eli", "eli"]
}

test "a child who gets her id back doesn't take the marks of whoever had it in between" {
  (left, between, back) = (row(:dee, 0, length: 1), row(:eli, 2, length: 1), row(:dee, 4))
  newest = each<List<Row>>([back], [left, back])
  expect holders_of_a([[left], [between], newest, newest]) == ["dee", "dee", "eli", "eli", "dee"]
  expect holders_of_a([[left], [between], [left]]) == ["dee", "dee", "eli", "eli", "eli"]
}

test "an absence under a child's new id corrects her mark under the one that she lost" {
  renumbered = Row { ..row(:dee, 0), id: :b }
  found = attendance(after([
    :roll([row(:dee, 0)]),
    :roll([renumbered, row(:eli, 3)]),
    :marks([(:a, 1, :present), (:a, 2, :present), (:a, 3, :present)]),
    :marks([(:b, 2, :absent), (:b, 3, :absent)]),
  ]))

  expect [(Who.dee, 1), (:dee, 2), (:dee, 3), (:eli, 3)].map(it => found[it].name).join(" ")
    == "present absent absent present"
}

fn case_of(who: Who, files: Records) -> cases.Case? {
  :compared(compared) = Findings.of(files, []).progress else panic("the files fit together")
  compared.cases.first_where(it => it.pupil.name == who.name)
}

test "whoever has her ids, a child who had days is an open case for as long as she's left out" (
  earlier: List<NextFile>,
  own: Row,
  marks: Marks,
  later: List<List<Row>>,
) {
  steps = earlier + [:roll([own]), :marks(marks)]
  before = case_of(own.who, after(steps)) else panic("she's on the roll")
  if before.proposal.is_empty() or later.is_empty() { return }

  rolls = later.map(rows => NextFile.roll(rows.filter(it => it.who != own.who)))
  expect case_of(own.who, after(steps + rolls)) is some(case) and case.finding.needs_settling
}

test "marks under an id that no roll has had change nothing, and any other's mark a day" (
  rolls: List<List<Row>>,
  marks: Marks,
) {
  var files = after(rolls.map(rows => NextFile.roll(rows)))
  files.apply(:first, :remove_marks, [])
  known = marks.filter(((id, _, _)) => rolls.any(rows => rows.any(row => row.id == id)))
  (found, without) = (findings_with(marks, files), findings_with(known, files))
  expect found == without
  for day in 1..5 {
    expect found.year?.marked_days.first.has(on("09-07") + day)
      == known.any(it => it.1 == day and it.2 == :present)
  }
}

// Zed is marked only on Monday.
fn findings_with(marks: Marks, take files: Records) -> Findings {
  rows = marks.map(((id, day, mark)) => "\n{id.name},{date(day)},{mark.name}")
  files.folders.first.load(reading.read("id,date,mark\nz,{date(0)},P{rows.join("")}"))
  Findings.of(files, [])
}
