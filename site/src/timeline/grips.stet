// What dragging does to the stays on a timeline. A date always lands on a school day, and a stay is
// never turned inside out.
import ../rules/cases
import ../rules/days { Day, Span }
import ../rules/stays { Stay }
import ../rules/year { Year }

// The numbers are positions in the list of stays.
pub type Grip = start(Size) | end(Size) | handover(leaving: Size, joining: Size)

pub fn Grip.day(self, list: [Stay]) -> Day {
  match self {
    :start(at) | :handover(_, at) => list[at].span.from
    :end(at) => list[at].span.to
  }
}

// The dates that the grip may be moved to.
fn Grip.stops(self, list: [Stay], year: Year) -> List<Day> {
  whole = year.span()
  (stay, from, to) = match self {
    :start(at) => (list[at], whole.from, list[at].span.to)
    :end(at) => (list[at], list[at].span.from, whole.to)
    :handover(leaving, at) => (list[at], list[leaving].span.from + 1, list[at].span.to)
  }

  year.calendars.at(stay.side).school_days(Span.of(from, to) else return [])
}

pub fn Grip.moved_near(self, day: Day, list: [Stay], year: Year) -> List<Stay> {
  stop = @stops(list, year).min_by(it => (it - day).abs()) else return list
  var moved: List<Stay> = list
  match self {
    :start(at) => moved[at].span.from = stop
    :end(at) => moved[at].span.to = stop
    :handover(leaving, at) => {
      moved[at].span.from = stop
      moved[leaving] = cases.kept_until(list[leaving], stop, year)
    }
  }

  moved
}

// Moves the grip by one school day.
pub fn Grip.stepped(self, is_forward: Bool, list: [Stay], year: Year) -> List<Stay> {
  (now, stops) = (@day(list), @stops(list, year))
  next = if is_forward {
    stops.first_where(day => day > now)
  } else {
    stops.last_where(day => day < now)
  }

  @moved_near(next else return list, list, year)
}

pub fn handover_grips(list: [Stay]) -> List<Grip> {
  cases.handovers(list)
    .filter_map(move => Grip.handover(try list.find(move.leaving), try list.find(move.joining)))
}
