// Says of each pupil what there is to settle.
import ./days { Day, Span }
import ./proposal
import ./pupil { Pupil }
import ./sides { Side }
import ./stays { Stay }
import ./year { Year }

// They're in the order in which a clerk should take them.
pub table Finding | label: Str                | needs_settling: Bool {
  double_claim    | "Double claim"            | true
  overshared      | "Shared, over 100%"       | true
  gap             | "Gap"                     | true
  no_show         | "Never attended"          | true
  wrong_dates     | "Dates don't match marks" | true
  possible_match  | "Same child?"             | true
  clean_transfer  | "Clean transfer"          | false
  shared          | "Shared part time"        | false
  ordinary        | "One school"              | false
}

pub data Case { pupil: Pupil, finding: Finding, proposal: List<Stay> }

pub fn Case.of(pupil: Pupil, year: Year) -> Case {
  proposed = proposal.propose(pupil, year)
  Case { pupil, finding: find(pupil, proposed, year), proposal: proposed }
}

fn find(pupil: Pupil, proposed: [Stay], year: Year) -> Finding {
  if not stays.excess_days(pupil.recorded).is_empty() {
    return if is_shared(proposed) { :overshared } else { :double_claim }
  }

  if not stays.gap_days(pupil.recorded, year.calendars).is_empty() { return :gap }
  if not count_alike(pupil.recorded, proposed, year) {
    return if pupil.recorded.any(stay => pupil.present.at(stay.side).is_empty()) {
      :no_show
    } else {
      :wrong_dates
    }
  }

  if is_shared(pupil.recorded) { return :shared }
  if pupil.schools().size == 2 { :clean_transfer } else { :ordinary }
}

// A single day at both schools is just the day of a move.
pub fn is_shared(list: [Stay]) -> Bool {
  list.any(one => list.any(other => {
    one.side != other.side and one.span.within(other.span) is some(common) and common.size() > 1
  }))
}

// Whether each school gets the same share on every one of its school days.
pub fn count_alike(one: [Stay], other: [Stay], year: Year) -> Bool {
  Side.all.all(side => year.span().days().all(day => {
    stays.share_at(one, side, day) == stays.share_at(other, side, day)
      or not year.is_open(side, day)
  }))
}

// The school days on which a school counts a pupil who's claimed for too much.
pub fn double_days(list: [Stay], year: Year) -> List<Day> {
  stays.excess_days(list)
    .filter(day => list.any(stay => stay.span.has(day) and year.is_open(stay.side, day)))
}

// A move from one school to the other. The handover date is the first day at the new one.
pub data Handover { leaving: Stay, joining: Stay }

pub fn handovers(list: [Stay]) -> List<Handover> {
  list.sorted_by(stay => stay.span.from).filter_map(joining => {
    earlier = list.filter(stay => stay.span.from < joining.span.from)
    leaving = try earlier.max_by(stay => (stay.span.to, stay.side != joining.side))
    is_still_there = stays.share_at(list, joining.side.other(), joining.span.from) > 0
    if leaving.side == joining.side or is_still_there { return none }
    Handover { leaving, joining }
  })
}

// The same stays, but with the old school keeping the pupil until each handover.
pub fn bridged(list: [Stay], year: Year) -> List<Stay> {
  moves = handovers(list)
  list.map(stay => {
    move = moves.first_where(it => it.leaving == stay) else return stay
    kept_until(stay, move.joining.span.from, year)
  })
}

// The stay, ending on its school's last school day before the handover.
pub fn kept_until(stay: Stay, handover: Day, year: Year) -> Stay {
  from = stay.span.from
  to = year.calendars.at(stay.side).school_days(Span { from, to: handover - 1 }).last() else from
  Stay { ..stay, span: Span { from, to } }
}
