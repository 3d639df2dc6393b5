import ../helpers { Offset, Sketch, fall, on, pupil_with, stay }

type Pause = Int where 0 <= it <= 3

// With no pause, both schools mark the child present on the day of the move.
test "a move is told with the last and the first days that were attended" (
  old_school: Side,
  offset: Offset,
  pause: Pause,
  roll_closed_late_by: Offset,
) {
  (year, new_school) = (fall(), old_school.other())
  in_common = year.marked_days.first.filter(day => year.is_open(:second, day))
  (last, first) = (in_common[offset], in_common[offset + pause])
  left = Stay { side: old_school, span: days.Span { from: on("09-07"), to: last }, share: 100 }
  joined = Stay { side: new_school, span: days.Span { from: first, to: on("11-27") }, share: 100 }
  var on_roll = left
  on_roll.span.to = min(last + roll_closed_late_by, on("11-27"))

  case = Case.of(pupil_with([on_roll, joined], [left, joined]), year)
  (to, date) = (year.names.at(new_school), days.with_weekday(first))
  expect evidence(case, year)
    == "Last attended {year.names.at(old_school)} on {days.with_weekday(last)}, and first attended {to} on {date}."
  expect outcome(case.proposal, year) == "Handover to {to} on {date}"
  expect cases.handovers(case.proposal).map(it => it.joining.span.from) == [first]
}

test "whatever the marks, a first or a last day that's told is the one that they show" (
  claimed: List<Sketch>,
  seen: List<Sketch>,
) {
  year = fall()
  pupil = pupil_with(claimed.map(it => it.stay()), seen.map(it => it.stay()))
  told = evidence(Case.of(pupil, year), year)
  for side in Side.all {
    (name, present) = (year.names.at(side), pupil.present.at(side).map(days.with_weekday))
    if told.contains("Last attended {name}") {
      expect told.contains("{name} on {present[present.size - 1]},")
    }

    if told.contains("first attended {name}") { expect told.ends_with("{name} on {present[0]}.") }
  }
}

table Split   | first: Int | second: Int {
  first_only  | 100        | 0
  second_only | 0          | 100
  halves      | 50         | 50
  uneven      | 60         | 40
  first_part  | 60         | 0
  second_part | 0          | 40
  neither     | 0          | 0
}

data Spell { split: Split, extra_days: Offset }

// The spells follow one another until the term ends.
fn typed_periods(spells: [Spell]) -> List<Stay> {
  var list = List<Stay>(), from = on("09-07")
  for spell in spells {
    span = days.Span.of(from, min(from + spell.extra_days, on("11-27"))) else break
    for (side, part) in [(Side.first, spell.split.first), (Side.second, spell.split.second)] {
      if stays.Share.of(part) is some(share) { list.push(Stay { side, span, share }) }
    }

    from = span.to + 1
  }

  list
}

fn date_after(words: Str, line: Str) -> Day? {
  fall().span().days().last_where(day => line.contains("{words} {days.with_weekday(day)}"))
}

// Reads back the dates that follow the words. With no end, they run to the end of the term.
fn dates_after(words: Str, line: Str) -> days.Span? {
  if date_after("{words} on", line) is some(day) { return days.Span { from: day, to: day } }
  from = try date_after("{words} from", line)
  to = date_after("{words} from {days.with_weekday(from)} to", line) else on("11-27")
  days.Span { from, to }
}

// Whether each school has the share that it has on `model` on all of its school days in the span.
fn is_steady(list: [Stay], model: Day, span: days.Span) -> Bool {
  Side.all.all(side => fall().calendars.at(side).school_days(span).all(day => {
    stays.share_at(list, side, day) == stays.share_at(list, side, model)
  }))
}

fn expect_line_to_agree(list: [Stay]) {
  (year, line) = (fall(), outcome(list, fall()))
  shared = year.span().days().filter(day => stays.schools_on(list, day).size == 2)
  if not line.starts_with("Shared") {
    expect shared.all(day => line.contains(" on {days.with_weekday(day)}"))
    return
  }

  (first, last) = (shared[0], shared[shared.size - 1])
  shares = Side.all.map(side => "{stays.share_at(list, side, first)}% {year.names.at(side)}")
  opening = dates_after("Shared {shares.join(", ")}", line) else panic("it gives the first shares")
  expect opening.from == first and is_steady(list, first, opening)
  if opening.to == on("11-27") { return }

  expect shared.has(opening.to)
  expect opening.to == last or line.contains("more periods")
  if is_steady(list, last, days.Span { from: last, to: on("11-27") }) { return }

  expect opening.to == last or date_after("last time on", line) == last
  later = list.filter(it => it.span.from > last)
  full_time = later.filter(it => it.share == 100).min_by(it => it.span.from)
  told = Side.all.filter_map(side => dates_after("{year.names.at(side)} full time", line)).first()
  expect told?.from == full_time?.span.from
  if full_time is some(it) and told is some(span) {
    expect line.contains("{year.names.at(it.side)} full time") and is_steady(list, span.from, span)
  }

  expect line.contains("more periods")
    or later.all(it => told is some(span) and span.within(it.span) == it.span)
}

test "the line agrees with any periods that are typed" (spells: List<Spell>) {
  expect_line_to_agree(typed_periods(spells))
}

test "the line agrees with any proposal" (claimed: List<Sketch>, seen: List<Sketch>) {
  pupil = pupil_with(claimed.map(it => it.stay()), seen.map(it => it.stay()))
  expect_line_to_agree(Case.of(pupil, fall()).proposal)
}

fn shared_as(share: stays.Share, from: Str, to: Str) -> List<Stay> {
  [stay(:first, from, to, share: share), stay(:second, from, to, share: 100 - share)]
}

test "a line says when there's more than it can tell" {
  (opening, later) = (shared_as(60, "09-07", "09-25"), shared_as(20, "09-28", "10-30"))
  start = "Shared 60% Ash, 40% Beech from Mon, Sep 7 to Fri, Sep 25"
  expect outcome(opening, fall()) == start
  expect outcome(opening + shared_as(20, "09-28", "11-27"), fall())
    == "{start}, and shared again later. There are more periods, 4 in all"
  expect outcome(opening + later + [stay(:first, "11-02", "11-27")], fall())
    == "{start}, and shared again later, for the last time on Fri, Oct 30, "
      + "then Ash full time from Mon, Nov 2. There are more periods, 5 in all"
  expect outcome(
    opening + [stay(:first, "09-28", "10-30"), stay(:second, "11-02", "11-27")],
    fall(),
  )
    == "{start}, then Ash full time from Mon, Sep 28 to Fri, Oct 30. There are more periods, 4 in all"

  moved = [stay(:first, "09-07", "09-11"), stay(:second, "09-14", "09-25")]
  expect outcome(moved + later, fall()).ends_with("Oct 30. There are more periods, 4 in all")
}

test "a day's visit to the other school is told as a shared day" {
  visit = [stay(:first, "09-07", "10-02"), stay(:first, "10-06", "11-27")]
    + shared_as(50, "10-05", "10-05")
  expect outcome(visit, fall())
    == "Shared 50% Ash, 50% Beech on Mon, Oct 5, then Ash full time from Tue, Oct 6"
}

test "sharing has no end if it lasts until either school's calendar does, holidays or not" {
  var year = fall()
  year.calendars.first.terms[0].span.to = on("11-15")
  list = shared_as(60, "09-07", "10-09")
    + [stay(:second, "10-12", "10-16", share: 40), stay(:first, "10-19", "10-23", share: 60)]
    + shared_as(60, "10-26", "11-13")
    + [stay(:second, "11-16", "11-27")]
  expect outcome(list, year) == "Shared 60% Ash, 40% Beech from Mon, Sep 7"
  expect outcome(list, fall()).ends_with("to Fri, Nov 13, then Beech full time from Mon, Nov 16")
}
