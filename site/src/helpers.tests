// Short ways to write the dates of fall 2026, as in on("10-09").
import ./rules/calendar { Calendar, Holiday, Term }
import ./rules/days { Day, Span }
import ./rules/sides { Both, Side }
import ./rules/pupil { Pupil }
import ./rules/roll { Child, Enrollment }
import ./rules/stays { Share, Stay }
import ./rules/year { Year }

pub fn on(month_and_day: Str, year: Int = 2026) -> Day {
  days.parse("{year}-{month_and_day}") else panic("that isn't a date")
}

pub fn span(from: Str, to: Str, year: Int = 2026) -> Span {
  Span { from: on(from, year: year), to: on(to, year: year) }
}

// Mondays to Fridays from Monday, September 7 to Friday, November 27, with one holiday.
pub fn fall_calendar(holiday: Span) -> Calendar {
  Calendar {
    terms: [Term { span: span("09-07", "11-27"), weekdays: [1, 2, 3, 4, 5] }],
    holidays: [Holiday { span: holiday, name: "Fall break" }],
  }
}

// The first school's break is October 12 to 16, and the second's is the week after.
pub fn calendars() -> Both<Calendar> {
  Both {
    first: fall_calendar(span("10-12", "10-16")),
    second: fall_calendar(span("10-19", "10-23")),
  }
}

pub fn stay(side: Side, from: Str, to: Str, share: Share = 100) -> Stay {
  Stay { side, span: span(from, to), share }
}

// A stay for generated tests, which is kept near the two breaks so that stays meet and overlap.
pub data Sketch { side: Side, start: Offset, length: Offset, share: Share, is_full: Bool }
pub type Offset = Int where 0 <= it <= 40

pub fn Sketch.stay(self) -> Stay {
  from = on("09-07") + @start
  Stay {
    side: @side,
    span: Span { from, to: from + @length },
    share: if @is_full { 100 } else { @share },
  }
}

// Every school day is a marked day, at both schools.
pub fn fall() -> Year {
  Year {
    names: Both { first: "Ash", second: "Beech" },
    calendars: calendars(),
    marked_days: sides.both(side => calendars().at(side).school_days(span("09-07", "11-27"))),
  }
}

// A part-time pupil goes to the first school at the start of each week, and to the second at its
// end.
pub fn is_present(attended: [Stay], side: Side, day: Day) -> Bool {
  place = if side == :first { days.weekday(day) } else { 6 - days.weekday(day) }
  place * 20 <= stays.share_at(attended, side, day)
}

// A pupil who was present on every school day of the `attended` stays.
pub fn pupil_with(recorded: [Stay], attended: [Stay]) -> Pupil {
  Pupil {
    key: "ann",
    name: "Ann Lee",
    born: 0,
    records: sides.both(side => record_of(recorded.filter(it => it.side == side))),
    recorded,
    present: sides.both(
      side => fall().marked_days.at(side).filter(day => is_present(attended, side, day))
    ),
    absent: Both { first: [], second: [] },
  }
}

fn record_of(recorded: [Stay]) -> Child? {
  if recorded.is_empty() { return none }
  enrollments =
    recorded.map(it => Enrollment { from: it.span.from, to: it.span.to, share: it.share })
  Child { key: "ann", name: "Ann Lee", born: 0, ids: ["1"], enrollments }
}
