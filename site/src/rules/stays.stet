// A pupil's enrollment is a list of stays, whether it comes from the rolls, from a proposal or
// from a settlement. So all three are counted by the same functions.
import json { Json }
import ./calendar { Calendar }
import ./days { Day, Span }
import ./sides { Both, Side }

// Shares are percentages of one full enrollment.
pub const full = 100
pub type Share = Int where 1 <= it <= full, "A share is from 1 to 100 percent."

pub data Stay { side: Side, span: Span, share: Share }
pub Stay is Json

pub fn Stay.share_on(self, day: Day) -> Int {
  claim result == if @span.from <= day <= @span.to { @share } else { 0 }

  if @span.has(day) { @share } else { 0 }
}

// What the two schools have between them on a date.
pub fn total_on(stays: [Stay], day: Day) -> Int { stays.sum(stay => stay.share_on(day)) }

pub fn share_at(stays: [Stay], side: Side, day: Day) -> Int {
  claim if every stay in stays { stay.side != side or not stay.span.has(day) } { result == 0 }

  stays.sum(stay => if stay.side == side { stay.share_on(day) } else { 0 })
}

pub fn schools_on(stays: [Stay], day: Day) -> List<Side> {
  Side.all.filter(side => share_at(stays, side, day) > 0)
}

// From the start of the first stay to the end of the last.
pub fn extent(stays: [Stay]) -> Span? {
  claim every stay in stays {
    result is some(whole) and whole.from <= stay.span.from and stay.span.to <= whole.to
  }

  from = try stays.map(stay => stay.span.from).min()
  to = try stays.map(stay => stay.span.to).max()
  Span.of(from, to)
}

// The dates on which the shares come to more than one full enrollment.
pub fn excess_days(stays: [Stay]) -> List<Day> {
  claim every day: Day { result.has(day) == is_excess(stays, day) }
  claim every at in 1..result.size { result[at - 1] < result[at] }

  whole = extent(stays) else return []
  whole.days().filter(day => total_on(stays, day) > full)
}

pub spec fn is_excess(stays: [Stay], day: Day) -> Bool {
  stays.sum(stay => if stay.span.from <= day <= stay.span.to { stay.share } else { 0 }) > 100
}

// The school days between a pupil's stays on which no school had them. A day off at either of the
// pupil's schools isn't one, since a child can't be expected at a school that's shut.
pub fn gap_days(stays: [Stay], calendars: Both<Calendar>) -> List<Day> {
  claim every day: Day { result.has(day) == is_gap(stays, calendars, day) }

  // No holiday of a school that has the pupil is ever a gap.
  claim every day in result {
    every stay in stays {
      every holiday in calendars.at(stay.side).holidays {
        day < holiday.span.from or day > holiday.span.to
      }
    }
  }

  whole = extent(stays) else return []
  whole.days().filter(day => {
    not stays.any(stay => stay.span.has(day))
      and stays.all(stay => calendars.at(stay.side).is_open(day))
  })
}

pub spec fn is_gap(stays: [Stay], calendars: Both<Calendar>, day: Day) -> Bool {
  (any stay in stays { stay.span.to < day })
    and (any stay in stays { stay.span.from > day })
    and every stay in stays {
      not stay.span.has(day) and calendars.at(stay.side).is_open(day)
    }
}

// A school's count for one pupil, in hundredths of a day, so that a full day is 100.
pub fn day_count(stays: [Stay], side: Side, calendar: Calendar) -> Int {
  claim result == calendar.school_days(calendar.span()).sum(day => share_at(stays, side, day))

  var count = 0
  for day in calendar.school_days(calendar.span()) { count += share_at(stays, side, day) }
  count
}
