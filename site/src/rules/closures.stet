// The days on which the clerk has closed a school, such as for snow. They're kept apart from its
// calendar, so that a newer one doesn't undo them.
import json { Json }
import ./calendar { Calendar, Holiday }
import ./days { Day, Span }

// The reason is empty if none was given.
pub data Closure { day: Day, reason: Text }
pub Closure is Json

// Why a school can't be closed on a date.
pub type CannotClose = no_calendar | closed_already | out_of_term | holiday(name: Text) | day_off

pub fn in_order(closed: [Closure]) -> List<Closure> {
  claim is_permutation(result, closed)
  claim every at in 1..result.size { result[at - 1].day <= result[at].day }

  closed.sorted_by(it => it.day)
}

// The calendar, with a one-day holiday for each closed day on which it has school.
pub fn applied(closed: [Closure], calendar: Calendar) -> Calendar {
  claim result.terms == calendar.terms
  claim every day: Day {
    result.is_open(day) == (calendar.is_open(day) and every it in closed { it.day != day })
  }

  added = in_order(closed).filter(it => calendar.is_open(it.day)).map(as_holiday)
  Calendar { terms: calendar.terms, holidays: calendar.holidays + added }
}

fn as_holiday(closure: Closure) -> Holiday {
  name = if closure.reason.is_empty() { "Closed" } else { closure.reason }
  Holiday { span: Span { from: closure.day, to: closure.day }, name }
}

pub fn check(day: Day, closed: [Closure], calendar: Calendar) fails CannotClose {
  claim succeeds == (calendar.is_open(day) and every it in closed { it.day != day })

  if closed.any(it => it.day == day) { fail CannotClose.closed_already }
  if calendar.is_open(day) { return }
  if calendar.holidays.first_where(it => it.span.has(day)) is some(holiday) {
    fail CannotClose.holiday(holiday.name)
  }

  fail if calendar.has_term_on(day) { CannotClose.day_off } else { CannotClose.out_of_term }
}
