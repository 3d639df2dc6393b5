// A school's calendar, which alone decides which dates are its school days.
import json { Json }
import ./days { Day, Span }

// The weekdays are those on which the school teaches, where Monday is 1.
pub data Term { span: Span, weekdays: List<Int> }
pub data Holiday { span: Span, name: Text }
pub data Calendar { terms: List<Term>, holidays: List<Holiday> } where terms.size > 0
pub Calendar is Json

pub fn Calendar.is_open(self, day: Day) -> Bool {
  claim every holiday in @holidays { not (result and holiday.span.from <= day <= holiday.span.to) }
  claim result == (is_in_term(self, day) and not is_holiday(self, day))

  @terms.any(term => term.span.has(day) and term.weekdays.has(days.weekday(day)))
    and not @holidays.any(holiday => holiday.span.has(day))
}

spec fn is_in_term(calendar: Calendar, day: Day) -> Bool {
  any term in calendar.terms {
    term.span.from <= day <= term.span.to and term.weekdays.has(days.weekday(day))
  }
}

spec fn is_holiday(calendar: Calendar, day: Day) -> Bool {
  any holiday in calendar.holidays { holiday.span.from <= day <= holiday.span.to }
}

// From the start of the first term to the end of the last.
pub fn Calendar.span(self) -> Span {
  claim every term in @terms { result.from <= term.span.from and term.span.to <= result.to }

  var whole = @terms[0].span
  for term in @terms { whole = whole.joined(term.span) }
  whole
}

pub fn Calendar.school_days(self, span: Span) -> List<Day> {
  claim every day: Day {
    result.has(day) == (span.from <= day <= span.to and @is_open(day))
  }

  claim every at in 1..result.size { result[at - 1] < result[at] }

  span.days().filter(day => @is_open(day))
}

// This calendar's school days, up to a date, that are in none of a newer one's terms. A day that
// the newer one only closes, by a holiday or by a term's weekdays, isn't omitted.
pub fn Calendar.omitted_by(self, newer: Calendar, through: Day) -> List<Day> {
  claim every day: Day {
    result.has(day)
      == (@is_open(day)
        and day <= through
        and every term in newer.terms { day < term.span.from or term.span.to < day })
  }

  claim days.are_in_order(result)
  claim result.size
    == @school_days(@span()).count(day => day <= through and not newer.has_term_on(day))

  @school_days(@span()).filter(day => day <= through and not newer.has_term_on(day))
}

pub fn Calendar.has_term_on(self, day: Day) -> Bool {
  claim result == any term in @terms { term.span.from <= day <= term.span.to }

  @terms.any(term => term.span.has(day))
}
