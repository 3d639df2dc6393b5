// Says of each pupil what there is to settle.
import ./days { Day, Span }
import ./proposal
import ./pupil { Pupil }
import ./sides { Side }
import ./stays { Stay }
import ./year { Year }

// They're in the order in which a clerk should take them.
pub table Finding | label: Str                | needs_settling: Bool {
  double_claim    | "Double claim"            | true
  overshared      | "Shared, over 100%"       | true
  gap             | "Gap"                     | true
  no_show         | "Never attended"          | true
  wrong_dates     | "Dates don't match marks" | true
  left_out        | "Left off the roll"       | true
  possible_match  | "Same child?"             | true
  clean_transfer  | "Clean transfer"          | false
  shared          | "Shared part time"        | false
  ordinary        | "One school"              | false
}

pub data Case { pupil: Pupil, finding: Finding, proposal: List<Stay> }

pub fn Case.of(pupil: Pupil, year: Year) -> Case {
  claim identical(result.pupil, pupil) and result.proposal == proposal.propose(pupil, year)
  claim result.finding != :possible_match
  claim if has_fault(pupil.recorded, year) { result.finding.needs_settling }

  // A child whom a roll leaves out is a case, unless their own marks show that they had no days.
  claim every side: Side {
    if pupil.has_last_stays(side) and not result.finding.needs_settling {
      not pupil.absent.at(side).is_empty()
        and not pupil.has_lost_id.at(side)
        and every stay in proposal.propose(pupil.as_enrolled(), year) { stay.side != side }
    }
  }

  proposed = proposal.propose(pupil, year)
  Case { pupil, finding: find(pupil, proposed, year), proposal: proposed }
}

// Some date is claimed for more than 100%, or is a gap.
pub spec fn has_fault(list: [Stay], year: Year) -> Bool {
  any day: Day {
    stays.is_excess(list, day) or stays.is_gap(list, year.calendars, day)
  }
}

fn find(pupil: Pupil, proposed: [Stay], year: Year) -> Finding {
  spec has_excess = any day: Day { stays.is_excess(pupil.recorded, day) }
  spec has_gap = any day: Day { stays.is_gap(pupil.recorded, year.calendars, day) }
  claim (result is :double_claim | :overshared) == has_excess
  claim (result == :gap) == (has_gap and not has_excess)
  claim result.needs_settling
    == (has_excess
      or has_gap
      or not count_alike(pupil.recorded, proposed, year)
      or any side: Side { may_lose_days(pupil, side, year) })

  if not stays.excess_days(pupil.recorded).is_empty() {
    return if is_shared(proposed) { :overshared } else { :double_claim }
  }

  if not stays.gap_days(pupil.recorded, year.calendars).is_empty() { return :gap }
  if not count_alike(pupil.recorded, proposed, year) {
    return if pupil.recorded.any(stay => pupil.present.at(stay.side).is_empty()) {
      :no_show
    } else {
      :wrong_dates
    }
  }

  if Side.all.any(side => may_lose_days(pupil, side, year)) { return :left_out }
  if is_shared(pupil.recorded) { return :shared }
  if pupil.schools().size == 2 { :clean_transfer } else { :ordinary }
}

// A roll has left the child out. Having no marks doesn't show that they never came, since those may
// have been removed or have gone with an id.
fn may_lose_days(pupil: Pupil, side: Side, year: Year) -> Bool {
  pupil.has_last_stays(side)
    and (pupil.absent.at(side).is_empty()
      or pupil.has_lost_id.at(side)
      or proposal.propose(pupil.as_enrolled(), year).any(stay => stay.side == side))
}

// A single day at both schools is just the day of a move.
pub fn is_shared(list: [Stay]) -> Bool {
  list.any(one => list.any(other => {
    one.side != other.side and one.span.within(other.span) is some(common) and common.size() > 1
  }))
}

// Whether each school gets the same share on every one of its school days.
pub fn count_alike(one: [Stay], other: [Stay], year: Year) -> Bool {
  claim result == every side: Side {
    every day: Day {
      if year.is_open(side, day) {
        stays.share_at(one, side, day) == stays.share_at(other, side, day)
      }
    }
  }

  Side.all.all(side => year.span().days().all(day => {
    stays.share_at(one, side, day) == stays.share_at(other, side, day)
      or not year.is_open(side, day)
  }))
}

// The school days on which a school counts a pupil who's claimed for too much.
pub fn double_days(list: [Stay], year: Year) -> List<Day> {
  claim every day: Day {
    result.has(day)
      == (stays.is_excess(list, day) and any stay in list {
        stay.span.from <= day <= stay.span.to and year.calendars.at(stay.side).is_open(day)
      })
  }

  stays.excess_days(list)
    .filter(day => list.any(stay => stay.span.has(day) and year.is_open(stay.side, day)))
}

// A move from one school to the other. The handover date is the first day at the new one.
pub data Handover { leaving: Stay, joining: Stay }

// Whether the old school has a share of the handover date too.
pub fn Handover.is_split(self) -> Bool { @leaving.span.has(@joining.span.from) }

pub fn handovers(list: [Stay]) -> List<Handover> {
  list.sorted_by(stay => stay.span.from).filter_map(joining => {
    day = joining.span.from
    if list.first_where(stay => stay.side != joining.side and stay.span.has(day)) is some(leaving) {
      return if moved_to(day, list) == joining.side { Handover { leaving, joining } } else { none }
    }

    earlier = list.filter(stay => stay.span.from < day)
    leaving = try earlier.max_by(stay => (stay.span.to, stay.side != joining.side))
    if leaving.side == joining.side or is_split_day(leaving.span.to, list) { return none }
    Handover { leaving, joining }
  })
}

// A single day at both schools. If the pupil moved at all, they did so on it and not after it.
fn is_split_day(day: Day, list: [Stay]) -> Bool {
  (before, after) = schools_around(day, list)
  stays.schools_on(list, day).size == 2 and before.size < 2 and after.size < 2
}

// Where a pupil moved to on a day at both schools, unless they were only visiting or are shared.
fn moved_to(day: Day, list: [Stay]) -> Side? {
  match schools_around(day, list) {
    ([before], [after]) if before != after => after
    ([before], []) => before.other()
    ([], [after]) => after
    else => none
  }
}

// The schools that have the pupil on the nearest counted date before this one, and after it.
fn schools_around(day: Day, list: [Stay]) -> (List<Side>, List<Side>) {
  before = list.filter(it => it.span.from < day).map(it => min(it.span.to, day - 1)).max()
  after = list.filter(it => it.span.to > day).map(it => max(it.span.from, day + 1)).min()
  (
    before.map(it => stays.schools_on(list, it)) else [],
    after.map(it => stays.schools_on(list, it)) else [],
  )
}

// The same stays, but with the old school keeping the pupil until each handover.
pub fn bridged(list: [Stay], year: Year) -> List<Stay> {
  moves = handovers(list).filter(move => not move.is_split())
  list.map(stay => {
    move = moves.first_where(it => it.leaving == stay) else return stay
    kept_until(stay, move.joining.span.from, year)
  })
}

// The stay, ending on its school's last school day before the handover.
pub fn kept_until(stay: Stay, handover: Day, year: Year) -> Stay {
  from = stay.span.from
  to = year.calendars.at(stay.side).school_days(Span { from, to: handover - 1 }).last() else from
  Stay { ..stay, span: Span { from, to } }
}
