// What dragging does to the stays on a timeline. A date always lands on a school day, and a stay is
// never turned inside out.
import ../rules/cases
import ../rules/days { Day, Span }
import ../rules/stays { Stay }
import ../rules/year { Year }

// The numbers are positions in the list of stays.
pub type Grip = start(Size) | end(Size) | handover(leaving: Size, joining: Size)

pub fn Grip.day(self, list: [Stay]) -> Day {
  match self {
    :start(at) | :handover(_, at) => list[at].span.from
    :end(at) => list[at].span.to
  }
}

// The dates that the grip may be moved to.
fn Grip.stops(self, list: [Stay], year: Year) -> List<Day> {
  whole = year.span()
  (stay, from, to) = match self {
    :start(at) => (list[at], whole.from, list[at].span.to)
    :end(at) => (list[at], list[at].span.from, whole.to)
    :handover(leaving, joining) => {
      (before, after) = either_side(leaving, joining, list)
      (list[after], list[before].span.from + 1, list[after].span.to)
    }
  }

  year.calendars.at(stay.side).school_days(Span.of(from, to) else return [])
}

pub fn Grip.moved_near(self, day: Day, list: [Stay], year: Year) -> List<Stay> {
  stop = @stops(list, year).min_by(it => (it - day).abs()) else return list
  var moved: List<Stay> = list
  match self {
    :start(at) => moved[at].span.from = stop
    :end(at) => moved[at].span.to = stop
    :handover(leaving, joining) => {
      (before, after) = either_side(leaving, joining, list)
      moved[after].span.from = stop
      moved[before] = cases.kept_until(list[before], stop, year)
      halves = [leaving, joining].filter(at => at != before and at != after)
      for at in reverse halves.sorted() { _ = moved.remove(at) }
    }
  }

  moved
}

// The two stays that move with a handover. Where its day is split, they're those on either side of
// that day, whose halves then go, since they only stood for the marks on it.
fn either_side(leaving: Size, joining: Size, list: [Stay]) -> (Size, Size) {
  day = list[joining].span.from
  if not list[leaving].span.has(day) { return (leaving, joining) }

  positions = List.filled_by(list.size, at => Size(at))
  before = positions.filter(at => list[at].span.from < day).max_by(at => list[at].span.to)
  after = positions.filter(at => list[at].span.to > day).min_by(at => list[at].span.from)
  (before else leaving, after else joining)
}

// Moves the grip by one school day.
pub fn Grip.stepped(self, is_forward: Bool, list: [Stay], year: Year) -> List<Stay> {
  (now, stops) = (@day(list), @stops(list, year))
  next = if is_forward {
    stops.first_where(day => day > now)
  } else {
    stops.last_where(day => day < now)
  }

  @moved_near(next else return list, list, year)
}

pub fn handover_grips(list: [Stay]) -> List<Grip> {
  cases.handovers(list)
    .filter_map(move => Grip.handover(try list.find(move.leaving), try list.find(move.joining)))
}
