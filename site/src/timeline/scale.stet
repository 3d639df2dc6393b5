// Where dates fall along a timeline, and which dates it should show.
import ../rules/cases { Case }
import ../rules/days { Day, Span }
import ../rules/year { Year }

const margin = 6
const narrowest = 42

// Positions and widths are percentages of the timeline's width.
pub data Scale { window: Span }

pub fn Scale.left(self, day: Day) -> F64 { F64(day - @window.from) * 100.0 / F64(@window.size()) }

pub fn Scale.width(self, span: Span) -> F64 { F64(span.size()) * 100.0 / F64(@window.size()) }

// Where a date ends up if it's dragged by some fraction of the timeline's width.
pub fn Scale.dragged(self, day: Day, fraction: F64) -> Day {
  (F64(day) + fraction * F64(@window.size())).round().to_int_clamped(@window.from, @window.to)
}

// The part of the window that's in each month.
pub fn Scale.months(self) -> List<Span> {
  starts = @window.days().filter(day => day == @window.from or days.date(day).day == 1)
  List.filled_by(starts.size, at => Span {
    from: starts[at],
    to: (starts.get(at + 1) else @window.to + 1) - 1,
  })
}

// The dates that there's room to number.
pub fn Scale.ticks(self) -> List<Day> {
  match @window.size() {
    0..=50 => @window.days().filter(day => days.weekday(day) <= 5)
    51..=190 => @window.days().filter(day => days.weekday(day) == 1)
    else => []
  }
}

// The weeks round every date on which a stay begins or ends, other than with the school's year.
pub fn close_up(case: Case, year: Year) -> Span {
  turning_points = (case.pupil.recorded + case.proposal).flat_map(stay => {
    own = year.calendars.at(stay.side).span()
    [stay.span.from, stay.span.to].filter(day => own.from + margin < day < own.to - margin)
  })

  whole = year.span()
  from = turning_points.min() else return whole
  to = turning_points.max() else return whole
  size = max(to - from + 1 + 2 * margin, narrowest)
  if size >= whole.size() { return whole }

  start = ((from + to + 1 - size) / 2).clamp(whole.from, whole.to + 1 - size)
  Span { from: start, to: start + size - 1 }
}
