// What a line needs to say about a pupil who's at both schools on some dates.
import ./days { Day, Span }
import ./sides { Both, Side }
import ./stays { Stay, full, share_at }
import ./year { Year }

// Dates over which the shares stay the same. It has no end if it lasts until the calendar of one
// of its schools does.
pub data Stretch { shares: Both<Int>, from: Day, to: Day? }

pub data Sharing {
  opening: Stretch,
  // Whether the pupil is shared again after that, or in other shares.
  goes_on: Bool = false,
  // There's none if the sharing lasts until a calendar ends.
  last_shared: Day? = none,
  // The first stretch at one school alone, once the sharing is over.
  full_time: (Side, Stretch)? = none,
  // Whether there are periods that none of this accounts for.
  has_more: Bool = false,
}

pub fn dates(list: [Stay]) -> List<Day> {
  whole = stays.extent(list) else return []
  whole.days().filter(day => stays.schools_on(list, day).size == 2)
}

pub fn Sharing.of(list: [Stay], year: Year) -> Sharing? {
  shared = dates(list)
  (first, last) = (try shared.first(), try shared.last())
  opening = stretch_from(first, list, year)
  opening_end = opening.to else return Sharing { opening }
  goes_on = opening_end < last
  if stretch_from(last, list, year).to is none {
    return Sharing { opening, goes_on, has_more: true }
  }

  full_time = full_time_after(last, list, year)
  untold = list.filter(stay => stay.span.from > last and not (full_time?.1.covers(stay) else false))

  // One period before the sharing is just where the pupil started.
  has_more = goes_on or not untold.is_empty() or list.count(stay => stay.span.to < first) > 1
  Sharing { opening, goes_on, last_shared: last, full_time, has_more }
}

fn full_time_after(last_shared: Day, list: [Stay], year: Year) -> (Side, Stretch)? {
  later = try Span.of(last_shared + 1, (try stays.extent(list)).to)
  from = try later.days().first_where(day => stays.total_on(list, day) == full)
  (stays.schools_on(list, from)[0], stretch_from(from, list, year))
}

// A school's days off don't break a stretch, since periods begin and end on school days.
fn stretch_from(from: Day, list: [Stay], year: Year) -> Stretch {
  shares = sides.both(side => share_at(list, side, from))
  var to = from
  for day in from + 1..=year.span().to {
    changed = Side.all.filter(side => share_at(list, side, day) != shares.at(side))
    if changed.is_empty() { to = day }
    if changed.any(side => year.is_open(side, day)) {
      rest = Span { from: day, to: year.span().to }
      has_outlasted = stays.schools_on(list, from)
        .any(side => year.calendars.at(side).school_days(rest).is_empty())
      return Stretch { shares, from, to: if has_outlasted { none } else { to } }
    }
  }

  Stretch { shares, from, to: none }
}

fn Stretch.covers(self, stay: Stay) -> Bool {
  @shares.at(stay.side) > 0 and @from <= stay.span.from and stay.span.to <= (@to else stay.span.to)
}
