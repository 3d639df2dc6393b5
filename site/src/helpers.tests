// Short ways to write the dates of fall 2026, as in on("10-09").
import ./rules/calendar { Calendar, Holiday, Term }
import ./rules/days { Day, Span }

pub fn on(month_and_day: Str) -> Day {
  days.parse("2026-{month_and_day}") else panic("that isn't a date")
}

pub fn span(from: Str, to: Str) -> Span { Span { from: on(from), to: on(to) } }

// Mondays to Fridays from Monday, September 7 to Friday, November 27, with one holiday.
pub fn fall_calendar(holiday: Span) -> Calendar {
  Calendar {
    terms: [Term { span: span("09-07", "11-27"), weekdays: [1, 2, 3, 4, 5] }],
    holidays: [Holiday { span: holiday, name: "Fall break" }],
  }
}
