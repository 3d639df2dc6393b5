// A settlement while it's being typed, when any field may be blank or wrong.
import time
import ./cases { Case }
import ./days { Span }
import ./plan { Plan }
import ./sides { Side }
import ./stays { Share, Stay }
import ./year { Year }

pub data Row { key id: Int, side: Side, from: time.Date?, to: time.Date?, share: Share? }

pub type Problem =
  | unfinished
  | backwards(side: Side)
  | outside_calendar(side: Side)
  | too_much(span: Span, total: Int)

pub fn rows_for(list: [Stay]) -> List<Row> {
  List.filled_by(list.size, id => {
    stay = list[id]
    Row {
      id,
      side: stay.side,
      from: days.date(stay.span.from),
      to: days.date(stay.span.to),
      share: stay.share,
    }
  })
}

pub fn blank_row(rows: [Row], side: Side) -> Row {
  Row {
    id: (rows.map(row => row.id).max() else 0) + 1,
    side,
    from: none,
    to: none,
    share: stays.full,
  }
}

pub fn Row.stay(self, year: Year) -> Stay fails Problem {
  // A period is never settled for dates that its own school's calendar doesn't cover.
  claim if succeeds {
    whole = year.calendars.at(@side).span()
    whole.has(result.span.from) and whole.has(result.span.to)
  }

  (some(from), some(to), some(share)) = (@from, @to, @share) else fail Problem.unfinished
  span = Span.of(from.day_number(), to.day_number()) else fail Problem.backwards(@side)
  if span.within(year.calendars.at(@side).span()) != span { fail Problem.outside_calendar(@side) }
  Stay { side: @side, span, share }
}

// The rows that make sense so far, which can be drawn.
pub fn finished(rows: [Row], year: Year) -> List<Stay> {
  rows.filter_map(row => row.stay(year) catch _ { return none })
}

pub type Verdict = fits(Plan) | refused(Problem)

pub fn check(rows: [Row], year: Year) -> Verdict {
  list = rows.map(row => row.stay(year)) catch problem { return :refused(problem) }
  if Plan.of(list) is some(plan) { return :fits(plan) }

  span = days.runs(stays.excess_days(list))[0]
  :refused(:too_much(span, stays.total_on(list, span.from)))
}

pub fn Problem.message(self, year: Year) -> Text {
  match self {
    :unfinished => "Each period needs a first day, a last day, and a share from 1 to 100."
    :backwards(side) => "A period at {year.names.at(side)} ends before it begins."
    :outside_calendar(side) =>
      "{year.names.at(side)}'s calendar only covers {year.calendars.at(side).span().label()}."
    :too_much(span, total) =>
      "That comes to {total}% on {span.label()}. A pupil can't be counted for more than 100%."
  }
}

// A ready-made way to settle a case.
pub data Choice { key label: Text, stays: List<Stay> }

// Each one fits one enrollment, and gives different counts from those before it.
pub fn choices(case: Case, year: Year) -> List<Choice> {
  var found = List<Choice>()
  for choice in [
    Choice { label: "As attended", stays: case.proposal },
    Choice { label: "Old school until handover", stays: cases.bridged(case.proposal, year) },
    Choice { label: "As on the rolls", stays: case.pupil.recorded },
  ] {
    is_new = not found.any(other => cases.count_alike(other.stays, choice.stays, year))
    if is_new and Plan.of(choice.stays) is not none { found.push(choice) }
  }

  found
}
