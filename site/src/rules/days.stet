// Dates are kept as numbers, so that records can be compared one day at a time.
import json { Json }
import time
import zone

// A count of days from January 1, 1970.
pub type Day = Int

// A run of dates that includes both of its ends.
pub data Span { from: Day, to: Day } where from <= to
pub Span is Json

pub fn Span.of(from: Day, to: Day) -> Span? {
  if from <= to { Span { from, to } } else { none }
}

pub fn Span.has(self, day: Day) -> Bool { @from <= day <= @to }

pub fn Span.size(self) -> Int { @to - @from + 1 }

pub fn Span.days(self) -> List<Day> {
  claim every day: Day { result.has(day) == (@from <= day <= @to) }
  claim result.size == @to - @from + 1 and every at, day in result { day == @from + at }

  List.filled_by(@size(), offset => @from + offset)
}

// The dates that the two have in common.
pub fn Span.within(self, other: Span) -> Span? {
  Span.of(max(@from, other.from), min(@to, other.to))
}

// The shortest span that includes both.
pub fn Span.joined(self, other: Span) -> Span {
  Span { from: min(@from, other.from), to: max(@to, other.to) }
}

// Groups dates, which are in order, into unbroken runs.
pub fn runs(days: [Day]) -> List<Span> {
  claim every day: Day {
    days.has(day) == any run in result { run.from <= day <= run.to }
  }

  claim if are_in_order(days) {
    every later in 0..result.size {
      every earlier in 0..later { result[earlier].to < result[later].from }
    }
  }

  var found = List<Span>()
  for day in days {
    if found.last() is some(last) and last.to + 1 == day {
      found[found.size - 1].to = day
    } else {
      found.push(Span { from: day, to: day })
    }
  }

  found
}

pub spec fn are_in_order(days: [Day]) -> Bool {
  every later in 0..days.size {
    every earlier in 0..later { days[earlier] < days[later] }
  }
}

// Monday is 1 and Sunday is 7. Day 0 was a Thursday.
pub fn weekday(day: Day) -> Int { (day.floor_mod(7) + 3) % 7 + 1 }

pub fn date(day: Day) -> time.Date { time.Date.from_day_number(day) }

// Reads a date such as 2026-10-09.
pub fn parse(text: Str) -> Day? { (try time.Date.parse(text)).day_number() }

// Writes a date by a strftime pattern.
pub fn format(day: Day, pattern: Str) -> Text { zone.format(pattern, date(day).start_of_day()) }

// As in "Oct 9".
pub fn short(day: Day) -> Text { format(day, "%b %-d") }

// As in "Fri, Oct 9".
pub fn with_weekday(day: Day) -> Text { format(day, "%a, %b %-d") }

// As in "Oct 9, 2026".
pub fn with_year(day: Day) -> Text { format(day, "%b %-d, %Y") }

// As in "Fri, Oct 9, 2026".
pub fn in_full(day: Day) -> Text { format(day, "%a, %b %-d, %Y") }

// As in "Oct 9 – Nov 2".
pub fn Span.label(self) -> Text {
  if @from == @to { short(@from) } else { "{short(@from)} – {short(@to)}" }
}
