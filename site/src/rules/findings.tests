import ./cases { Case }
import ./days { Day }
import ./sides { Both, Side }
import ./stays { Stay }
import ../files/reading
import ../helpers { Sketch, on, stay }
import ../two_schools { Story, calendar_file, load_into, records_of }

table Start | day: Str {
  september | "09-07"
  october   | "10-05"
  november  | "11-02"
}

table End   | day: Str {
  september | "09-25"
  october   | "10-27"
  november  | "11-06"
  december  | "12-18"
}

data Spell { from: Start, to: End }

fn stays_in(spell: Spell?, side: Side) -> List<Stay> {
  it = spell else return []
  if on(it.from.day) > on(it.to.day) { [] } else { [stay(side, it.from.day, it.to.day)] }
}

// A roll may drop Ann, or rename her, which parts or pairs her two records. A file from last year
// stops the schools being compared. Marks are removed before any but `added_marks` are loaded.
type NextFile =
  | roll(Spell?, is_renamed: Bool)
  | marks(Spell?, End)
  | added_marks(Spell?, End)
  | no_marks
  | calendar(End)
  | last_years_marks
  | last_years_calendar

fn ann(spell: Spell?, side: Side) -> Story {
  Story { name: "Ann Lee", recorded: stays_in(spell, side), attended: stays_in(spell, side) }
}

fn NextFile.text(self, side: Side) -> Text {
  match self {
    :roll(spell, is_renamed) => {
      Story { ..ann(spell, side), name: if is_renamed { "Zoe Park" } else { "Ann Lee" } }.roll_file(
        side
      )
    }
    :marks(spell, end) | :added_marks(spell, end) =>
      Story { ..ann(spell, side), marks_end: end.day }.marks_file(side)
    :no_marks => ""
    :calendar(end) => calendar_file(side).replace("12-18", end.day)
    :last_years_marks => ann(none, side).marks_file(side).replace("2026", "2025")
    :last_years_calendar => calendar_file(side).replace("2026", "2025")
  }
}

// The days on which some marks have Ann present.
fn anns_days(marks: Str) -> List<Day> {
  marks.lines().filter_map(line => days.parse(try (try line.strip_prefix("2,")).strip_suffix(",P")))
}

fn anns_at(side: Side, departed: [Departure]) -> Departure? {
  departed.first_where(it => it.pupil.records.at(side) is some(child) and child.ids.has("2"))
}

test "whatever files are loaded, a child stays listed until she's seen on a later day" (
  steps: List<(Side, NextFile)>,
) {
  set_time_limit(120s)
  story = ann(Spell { from: :september, to: :october }, :first)
  var files = records_of(side => story.files(side))
  var present = sides.both(side => anns_days(story.marks_file(side)))
  var before = Findings.of(files, []).departed
  expect before.size == 1
  for (side, next) in steps {
    var missing = before.map(it => it.pupil)
    if next is :marks(_, _) | :last_years_marks | :no_marks {
      files.apply(side, :remove_marks, missing)
      missing = Findings.of(files, []).missing()
      present.at(side) = []
    }

    if next != :no_marks {
      // Marks can't be added to last year's.
      files.apply(side, :load(reading.read(next.text(side)), none), missing) catch :over_a_year(_) {
        expect next is :added_marks(_, _)
        continue
      }
    }

    present.at(side) += anns_days(next.text(side))
    after = Findings.of(files, []).departed

    marked = (present.first + present.second).max() else 0
    for then in before {
      school = then.last_seen?.side else then.pupil.schools()[0]
      if anns_at(school, [then]) is none or marked > (then.last_seen?.day else 0) { continue }
      expect anns_at(school, after) is not none
      now = anns_at(school, after) else continue
      expect (now.last_seen?.day else 0) >= (then.last_seen?.day else 0)
      if now.pupil.key == then.pupil.key { expect now.last_seen?.day == then.last_seen?.day }
    }

    // Nobody is listed unless they were already, or these files alone would list them.
    alone = Findings.of(Records { folders: files.folders }, []).departed
    for now in after {
      expect alone.any(it => it.pupil.key == now.pupil.key)
        or now.pupil.schools()
          .any(it => anns_at(it, [now]) is not none and anns_at(it, before) is not none)
    }

    if next is :roll(_, _) {
      var again = copy files
      again.apply(side, :load(reading.read(next.text(side)), none), after.map(it => it.pupil))
      expect Findings.of(again, []) == Findings.of(files, [])
    }

    before = after
  }
}

type DayOfTerm = Int where 0 <= it <= 110

// All that's found of everyone but the pupil whose id is 1 at that school.
fn others(side: Side, files: Records) -> (List<Case>, List<(Departure, Int?)>) {
  found = Findings.of(files, [])
  :compared(compared) = found.progress else panic("the files fit together")
  (
    compared.cases.filter(it => it.pupil.name != side.name),
    found.departed
      .filter(it => it.pupil.name != side.name)
      .map(it => (it, it.days_unseen(compared.year))),
  )
}

test "absences that are entered for one pupil change nothing for another" (
  enrolled: Both<Spell?>,
  attended: Both<Spell?>,
  marks_end: Both<End>,
  side: Side,
  away: List<DayOfTerm>,
) {
  set_time_limit(120s)
  var files = records_of(it => [
    calendar_file(it),
    ann(enrolled.at(it), it).roll_file(it),
    NextFile.marks(attended.at(it), marks_end.at(it)).text(it),
  ])

  before = others(side, files)
  marks = NextFile.marks(attended.at(side), marks_end.at(side)).text(side)
  absences = away.map(it => "\n1,{days.date(on("09-01") + it)},excused").join("")
  load_into(edit files, side, [marks + absences])
  expect others(side, files) == before
}

fn without_ann(take files: Records, side: Side) -> Records {
  load_into(edit files, side, [ann(none, side).roll_file(side)])
  files
}

fn anns_case(files: Records) -> Case? {
  :compared(compared) = Findings.of(files, []).progress else panic("the files fit together")
  compared.cases.first_where(it => it.pupil.name == "Ann Lee")
}

test "a child who's left out is proposed what her rows would give, while she was attending" (
  side: Side,
  rows: Both<(Sketch, List<Sketch>)>,
  seen: List<Sketch>,
  marks_end: Both<End>,
  is_off_both: Bool,
) {
  set_time_limit(120s)
  recorded = Side.all.flat_map(it => {
    ([rows.at(it).0] + rows.at(it).1).map(row => Sketch { ..row, side: it }.stay())
  })

  story = Story { name: "Ann Lee", recorded, attended: seen.map(it => it.stay()) }
  var files = records_of(it => Story { ..story, marks_end: marks_end.at(it).day }.files(it))
  if is_off_both { files = without_ann(files, side.other()) }
  before = anns_case(files) else panic("she's on the roll")
  after = anns_case(without_ann(files, side)) else panic("she's still followed")

  present = after.pupil.present.at(side)
  for day in helpers.span("09-07", "11-27").days() {
    if not helpers.calendars().at(side).is_open(day) { continue }
    (then, now) =
      (stays.share_at(before.proposal, side, day), stays.share_at(after.proposal, side, day))
    is_attending = present.any(it => it <= day) and present.any(it => it >= day)
    expect now <= then and (is_attending or now == 0)
    if is_attending and not is_off_both { expect now == then }
  }
}
