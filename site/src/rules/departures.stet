// Finds the children who left without appearing elsewhere. This goes by the rolls, the marks and
// who was listed before, so no settlement can take a child off the list.
import json { Json }
import ./days { Day }
import ./listings { Listing }
import ./pupil { Pupil }
import ./sides { Both, Side }
import ./year { Year, long_absence }
import ./stays { Stay }

pub data Sighting { side: Side, day: Day }

pub type Concern =
  | never_arrived(side: Side, expected: Day)
  | withdrawn(side: Side, on: Day)
  | stopped_attending(side: Side)
  | left_out(side: Side)
  | not_shown

pub data Departure { pupil: Pupil, last_seen: Sighting?, concern: Concern }

pub type Words = Text where not it.is_blank(), "This can't be blank."

pub data Explanation {
  outcome: Outcome,
  details: Words,
  by: Words,
  written: Day,
  // The child's last attendance, as it was known when this was written.
  last_seen: Day?,
  // Whether marks showed the child after that. Those may since have been replaced or removed, or
  // their day may have been closed.
  has_lapsed: Bool = false,
}

pub Explanation is Json

pub table Outcome | label: Str {
  other_school    | "Enrolled at another school"
  moved_away      | "Moved out of the district"
  home_schooled   | "Being taught at home"
  still_a_pupil   | "Away, and expected back"
  other           | "Something else"
}

// The latest day on which either school marked the pupil present.
pub fn last_seen(pupil: Pupil) -> Sighting? {
  claim (result is none) == (pupil.present.first.is_empty() and pupil.present.second.is_empty())
  claim if result is some(seen) {
    pupil.present.at(seen.side).has(seen.day) and every side: Side {
      every day in pupil.present.at(side) { day <= seen.day }
    }
  }

  later_of(sides.both(side => pupil.present.at(side).max()))
}

// The same, but counting what was seen of a listed child in marks that no longer count.
fn last_known(pupil: Pupil, listed: [Listing]) -> Sighting? {
  claim is_last_known(result, pupil, listed)

  later_of(sides.both(side => listings.last_day_at(side, pupil, listed)))
}

pub spec fn is_last_known(last: Sighting?, pupil: Pupil, listed: [Listing]) -> Bool {
  (if last is some(seen) { listings.was_at(seen.side, seen.day, pupil, listed) })
    and every side: Side {
      every day: Day {
        if listings.was_at(side, day, pupil, listed) { last is some(seen) and day <= seen.day }
      }
    }
}

fn later_of(last_days: Both<Day?>) -> Sighting? {
  match (last_days.first, last_days.second) {
    (some(day), some(other)) if day >= other => Sighting { side: :first, day }
    (_, some(day)) => Sighting { side: :second, day }
    (some(day), none) => Sighting { side: :first, day }
    (none, none) => none
  }
}

pub fn is_unaccounted_for(pupil: Pupil, year: Year) -> Bool {
  // A child who once attended is found if both schools have lost them, by the roll or by the marks.
  claim if last_seen(pupil) is not none and every side: Side { has_lost(side, pupil, year) } {
    result
  }

  // So is one who has attended neither school, though one of them was expecting them.
  claim if last_seen(pupil) is none and any stay in pupil.recorded {
    any day in year.marked_days.at(stay.side) { stay.span.has(day) }
  } {
    result
  }

  // Leaving such a child out of the roll doesn't take them off the list, and nor does enrolling
  // them again for later.
  claim every side: Side {
    if last_seen(pupil) is none and pupil.records.at(side) is some(child) {
      result
        or not child.enrollments.is_empty() and every it in child.enrollments {
          every day in year.marked_days.at(side) { day < it.from }
        }
    }
  }

  // A child who hasn't been seen since before they were due at their new school is found from the
  // first day that it marks without them. It makes no difference that the old roll is still open.
  claim every stay in pupil.recorded {
    if has_missed_arrival(stay, pupil, year) { result }
  }

  // A child whom the roll has withdrawn is found once either school's marks show that a school day
  // has gone by since, however far behind the other's are.
  claim every side: Side {
    if has_left_roll(side, pupil, year) { result }
  }

  // A child who was present on the latest day that anyone was marked isn't.
  claim every side: Side {
    every seen in pupil.present.at(side) {
      if year.marked_days.at(side).has(seen)
          and every other: Side {
            every day in year.marked_days.at(other) { day <= seen }
          }
          and every other: Side {
            every day in pupil.present.at(other) { day <= seen }
          } {
        not result
      }
    }
  }

  seen = last_seen(pupil) else return is_overdue(pupil, year) or not is_yet_to_start(pupil, year)
  is_awaited(pupil, seen, year)
    or not Side.all.any(side => is_still_at(side, pupil, seen.day, year))
}

spec fn has_lost(side: Side, pupil: Pupil, year: Year) -> Bool {
  seen = pupil.present.at(side).max() else return true
  latest = year.marked_days.at(side).max() else return true
  is_off_roll = every stay in pupil.recorded { stay.side != side or not stay.span.has(latest) }
  is_off_roll and seen != latest or year.marked_days.at(side).count(day => day > seen) >= 10
}

// They were last seen at this school, and no later than the roll's leaving date, which has passed.
spec fn has_left_roll(side: Side, pupil: Pupil, year: Year) -> Bool {
  seen = pupil.present.at(side).max() else return false
  (every day in pupil.present.at(side.other()) { day < seen })
    and (any stay in pupil.recorded { stay.side == side and seen <= stay.span.to })
    and any marker: Side {
      any day in year.marked_days.at(marker) {
        year.is_open(side, day)
          and every stay in pupil.recorded { stay.side != side or stay.span.to < day }
      }
    }
}

spec fn has_missed_arrival(stay: Stay, pupil: Pupil, year: Year) -> Bool {
  (any day in year.marked_days.at(stay.side) { stay.span.from <= day <= stay.span.to })
    and (every day in pupil.present.at(stay.side.other()) { day < stay.span.from })
    and every day in pupil.present.at(stay.side) {
      any later in pupil.present.at(stay.side.other()) { later > day }
    }
}

fn is_still_at(side: Side, pupil: Pupil, seen: Day, year: Year) -> Bool {
  latest = year.marked_days.at(side).max() else return false
  pupil.present.at(side).has(seen)
    and (seen == latest or pupil.recorded.any(stay => stay.side == side and stay.span.has(latest)))
    and days_missed(side, seen, year) < long_absence
    and not left_after_marks_end(side, pupil, year)
}

// The school's own marks stop short of the roll's leaving date, but the other school's show that it
// has passed. A roll that ends with the school's year isn't a departure.
fn left_after_marks_end(side: Side, pupil: Pupil, year: Year) -> Bool {
  end = pupil.recorded_at(side).map(stay => stay.span.to).max() else return false
  year.marked_days.at(side).all(day => day <= end)
    and year.marked_days.at(side.other()).any(day => day > end and year.is_open(side, day))
}

fn days_missed(side: Side, seen: Day, year: Year) -> Int {
  year.marked_days.at(side).count(day => day > seen)
}

// The other school has enrolled the child since they were last seen, and has opened without them.
fn is_awaited(pupil: Pupil, seen: Sighting, year: Year) -> Bool {
  pupil.recorded.any(stay => {
    stay.side != seen.side
      and stay.span.from > seen.day
      and year.marked_days.at(stay.side).any(day => stay.span.has(day))
  })
}

fn is_overdue(pupil: Pupil, year: Year) -> Bool {
  pupil.recorded.any(stay => year.marked_days.at(stay.side).any(day => stay.span.has(day)))
}

// Every enrollment begins after the marks end, so nobody could have seen the child yet.
fn is_yet_to_start(pupil: Pupil, year: Year) -> Bool {
  Side.all.all(side => {
    child = pupil.records.at(side) else return true
    not child.is_left_out()
      and child.enrollments.all(it => year.marked_days.at(side).all(day => day < it.from))
  })
}

pub fn departure(pupil: Pupil, year: Year, listed: [Listing] = []) -> Departure? {
  claim (result is not none)
    == (is_unaccounted_for(pupil, year) or listings.is_unseen_since_listed(pupil, listed))
  claim if result is some(found) {
    found.pupil == pupil and is_last_known(found.last_seen, pupil, listed)
  }

  if not is_unaccounted_for(pupil, year) { return still_missing(pupil, listed) }
  seen = last_known(pupil, listed)
  Departure { pupil, last_seen: seen, concern: concern(pupil, seen, year) }
}

// A child who was listed stays so until they're seen on a later day, whatever else the files say.
pub fn still_missing(pupil: Pupil, listed: [Listing]) -> Departure? {
  claim (result is not none) == listings.is_unseen_since_listed(pupil, listed)
  claim if result is some(found) {
    found.pupil == pupil and is_last_known(found.last_seen, pupil, listed)
  }

  if not listings.is_still_missing(pupil, listed) { return none }
  Departure { pupil, last_seen: last_known(pupil, listed), concern: :not_shown }
}

fn concern(pupil: Pupil, seen: Sighting?, year: Year) -> Concern {
  // Marks that stop before the child was last seen can only show some earlier absence.
  if seen is some(it) and Side.all.all(side => days_missed(side, it.day, year) == 0) {
    return :not_shown
  }

  unattended =
    pupil.recorded.filter(stay => pupil.present.at(stay.side).all(day => day < stay.span.from))
  if unattended.min_by(stay => stay.span.from) is some(stay)
      and year.count_marked_days(stay.side, stay.span.from, stay.span.to) > 0
      and seen?.side != stay.side {
    return :never_arrived(stay.side, stay.span.from)
  }

  side = seen?.side else pupil.schools()[0]
  enrollments = pupil.records.at(side)?.enrollments else []
  end = enrollments.map(it => it.to else Day.max_value()).max() else return :left_out(side)
  if year.marked_days.at(side).any(day => day > end) or left_after_marks_end(side, pupil, year) {
    :withdrawn(side, end)
  } else {
    :stopped_attending(side)
  }
}

// An explanation covers one departure. If the child is seen again and then leaves, it's a new one.
pub fn explanation_for(departure: Departure, explanations: Map<Text, Explanation>) -> Explanation? {
  claim if result is some(found) {
    explanations.get(departure.pupil.key) == found and not found.has_lapsed
  }

  claim if result is some(found) and departure.last_seen is some(seen) {
    found.last_seen is some(known) and seen.day <= known
  }

  claim if explanations.get(departure.pupil.key) is some(found)
      and not found.has_lapsed
      and found.last_seen == departure.last_seen?.day {
    result is not none
  }

  found = try explanations.get(departure.pupil.key)
  if found.has_lapsed or is_later(departure.last_seen, found.last_seen) { none } else { found }
}

fn is_later(sighting: Sighting?, known: Day?) -> Bool {
  sighting is some(seen) and (known is none or known is some(day) and seen.day > day)
}

// The keys of the explanations whose children have been seen since.
pub fn lapsed_keys(pupils: [Pupil], explanations: Map<Text, Explanation>) -> List<Text> {
  claim every key: Text {
    result.has(key)
      == (explanations.get(key) is some(it) and any pupil in pupils {
        pupil.keys().has(key)
          and last_seen(pupil) is some(seen)
          and (if it.last_seen is some(known) { known < seen.day })
      })
  }

  pupils.flat_map(pupil => {
    pupil.keys()
      .filter(key => explanations.get(key) is some(it) and is_later(last_seen(pupil), it.last_seen))
  })
}

// What was recorded of a child, even if a newer roll has since renamed, paired or parted them.
pub fn on_file(pupil: Pupil, explanations: Map<Text, Explanation>) -> List<Explanation> {
  claim every it: Explanation {
    result.has(it) == any key in pupil.keys() { explanations.get(key) == it }
  }

  explanations.keys().filter(key => pupil.keys().has(key)).map(key => explanations[key])
}

// The children to look for, beginning with the one who has been gone longest.
pub fn unconfirmed(departed: [Departure], explanations: Map<Text, Explanation>) -> List<Departure> {
  claim every it: Departure {
    result.has(it) == (departed.has(it) and explanation_for(it, explanations) is none)
  }

  departed
    .filter(it => explanation_for(it, explanations) is none)
    .sorted_by(it => it.last_seen?.day else Day.min_value())
}

// Those of the children whose departure these files show, and others wouldn't.
pub fn hidden(departed: [Departure], by_others: [Departure]) -> List<Departure> {
  not_shown = by_others.filter(it => it.concern == :not_shown).flat_map(it => it.pupil.keys())
  departed.filter(it => it.concern != :not_shown and not_shown.has(it.pupil.key))
}

pub fn explained(
  departed: [Departure],
  explanations: Map<Text, Explanation>,
) -> List<(Departure, Explanation)> {
  departed.filter_map(it => (it, try explanation_for(it, explanations)))
}

// Counted at the school that saw the child last, unless its marks stop before they left, or else at
// the one that has them on record. Files that don't show the departure can't tell.
pub fn Departure.days_unseen(self, year: Year) -> Int? {
  if @concern == :not_shown { return none }
  if @last_seen is some(seen) {
    side = if left_after_marks_end(seen.side, @pupil, year) { seen.side.other() } else { seen.side }
    return days_missed(side, seen.day, year)
  }

  first = @pupil.recorded.min_by(stay => stay.span.from)
    else return year.marked_days.at(@pupil.schools()[0]).size
  days_missed(first.side, first.span.from - 1, year)
}
