import ../helpers { Offset, Sketch, fall, on, pupil_with }

type Pause = Int where 0 <= it <= 3

// With no pause, both schools mark the child present on the day of the move.
test "a move is told with the last and the first days that were attended" (
  old_school: Side,
  offset: Offset,
  pause: Pause,
  roll_closed_late_by: Offset,
) {
  (year, new_school) = (fall(), old_school.other())
  in_common = year.taken.first.filter(day => year.is_open(:second, day))
  (last, first) = (in_common[offset], in_common[offset + pause])
  left = Stay { side: old_school, span: days.Span { from: on("09-07"), to: last }, share: 100 }
  joined = Stay { side: new_school, span: days.Span { from: first, to: on("11-27") }, share: 100 }
  var on_roll = left
  on_roll.span.to = min(last + roll_closed_late_by, on("11-27"))

  case = Case.of(pupil_with([on_roll, joined], [left, joined]), year)
  (to, date) = (year.names.at(new_school), days.with_weekday(first))
  expect evidence(case, year)
    == "Last attended {year.names.at(old_school)} on {days.with_weekday(last)}, and first attended {to} on {date}."
  expect outcome(case.proposal, year) == "Handover to {to} on {date}"
  expect cases.handovers(case.proposal).map(it => it.joining.span.from) == [first]
}

test "whatever the marks, a first or a last day that's told is the one that they show" (
  claimed: List<Sketch>,
  seen: List<Sketch>,
) {
  year = fall()
  pupil = pupil_with(claimed.map(it => it.stay()), seen.map(it => it.stay()))
  told = evidence(Case.of(pupil, year), year)
  for side in Side.all {
    (name, present) = (year.names.at(side), pupil.present.at(side).map(days.with_weekday))
    if told.contains("Last attended {name}") {
      expect told.contains("{name} on {present[present.size - 1]},")
    }

    if told.contains("first attended {name}") { expect told.ends_with("{name} on {present[0]}.") }
  }
}
