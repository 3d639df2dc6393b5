// What the clerk has decided about each case.
import json { Json }
import ./cases { Case }
import ./days { Day }
import ./pairing { Answer }
import ./plan { Plan }
import ./pupil { Pupil }
import ./roll { Child }
import ./sides { Both, Side }
import ./stays { Stay, share_at }
import ./year { School, Year }

part proofs/settlements

// A settlement remembers the records that it was made from. If newer files change those, it no
// longer counts, and the case is open again, however clean the newer records look.
pub data Settlement {
  plan: Plan,
  note: Text,
  recorded: List<Stay>,
  proposal: List<Stay>,
  // Whether it took the place of one that newer files had put out of date.
  is_renewal: Bool = false,
  is_withdrawn: Bool = false,
}

pub Settlement is Json

// They're kept by the pupil's key, in the order in which they were made.
pub type Settlements = Map<Text, Settlement>

pub type Standing = open | outdated(List<Settlement>) | settled(Settlement) | agreed(Plan)

pub fn Settlement.of(case: Case, plan: Plan, note: Str) -> Settlement {
  Settlement { plan, note, recorded: case.pupil.recorded, proposal: case.proposal }
}

pub fn record(edit settlements: Settlements, pupil: Pupil, settlement: Settlement) {
  claim settlements.get(pupil.key) is some(it)
    and it == Settlement { ..settlement, is_renewal: not latest(pupil, old settlements).is_empty() }
  claim settlements.position(pupil.key) == settlements.size - 1
  claim if latest(pupil, settlements) returns found {
    pupil.schools().is_empty() or found == [settlements[pupil.key]]
  }

  claim differ_only_at(pupil.key, old settlements, settlements)

  is_renewal = not latest(pupil, settlements).is_empty()
  settlements.retain((key, _) => key != pupil.key)
  settlements[pupil.key] = Settlement { ..settlement, is_renewal }
}

// A renewal is kept, since it may be all that holds open a case whose records look clean.
pub fn withdraw(edit settlements: Settlements, key: Str) {
  claim if (old settlements).get(key) is some(it) and it.is_renewal {
    settlements.get(key) == Settlement { ..it, is_withdrawn: true }
      and settlements.position(key) == (old settlements).position(key)
  } else {
    not settlements.has(key)
  }

  claim differ_only_at(key, old settlements, settlements)

  if edit settlements.get(key) is some(it) and it.is_renewal {
    it.is_withdrawn = true
  } else {
    settlements.retain((other, _) => other != key)
  }
}

// Every other key has the same settlement, and those are in the same order.
spec fn differ_only_at(key: Str, before: Settlements, after: Settlements) -> Bool {
  (every other: Text {
    other == key or identical(after.get(other), before.get(other))
  })
    and every one: Text {
      every other: Text {
        if one != key and other != key and is_before(one, other, before) {
          is_before(one, other, after)
        }
      }
    }
}

spec fn is_before(one: Str, other: Str, settlements: Settlements) -> Bool {
  settlements.position(one) is some(at)
    and settlements.position(other) is some(later)
    and at < later
}

// Newer rolls can pair, part or rename a child, which changes the pupil's key. So this is the last
// settlement of each school's child, under any key. There are two if they were settled apart.
fn latest(pupil: Pupil, settlements: Settlements) -> List<Settlement> {
  claim every side in pupil.schools() {
    if last_position(pupil, side, settlements) is some(at) { result.has(settlements.value_at(at)) }
  }

  claim result
    == match (last_for(pupil, :first, settlements), last_for(pupil, :second, settlements)) {
      (some(one), some(other)) if one != other => [one, other]
      (some(one), _) | (_, some(one)) => [one]
      (none, none) => []
    }

  positions = pupil.schools().filter_map(side => last_position(pupil, side, settlements))
  found = positions.map(at => settlements.value_at(at))
  if found is [one, other] and one == other { [one] } else { found }
}

spec fn last_for(pupil: Pupil, side: Side, settlements: Settlements) -> Settlement? {
  if pupil.records.at(side) is none { return none }
  settlements.value_at(try last_position(pupil, side, settlements))
}

fn last_position(pupil: Pupil, side: Side, settlements: Settlements) -> Int? {
  claim every key in pupil.possible_keys.at(side) + [pupil.key] {
    if settlements.position(key) is some(at) { result is some(last) and last >= at }
  }

  claim if result is some(at) {
    0 <= at < settlements.size and is_known_by(settlements.key_at(at), pupil, side)
  }

  (pupil.possible_keys.at(side) + [pupil.key]).filter_map(key => settlements.position(key)).max()
}

spec fn is_known_by(key: Str, pupil: Pupil, side: Side) -> Bool {
  key == pupil.key or any it in pupil.possible_keys.at(side) { it == key }
}

pub fn standing(case: Case, year: Year, settlements: Settlements) -> Standing {
  // Whatever the records now say, no school is funded for another share than the one settled.
  claim every it in latest(case.pupil, settlements) {
    every side: Side {
      every day: Day {
        if result.plan() is some(funded) and year.is_open(side, day) {
          share_at(funded.stays, side, day) == share_at(it.plan.stays, side, day)
        }
      }
    }
  }

  // Unless the clerk withdraws it, the last settlement stands for as long as its records do.
  claim if case.finding != :possible_match
      and settlements.get(case.pupil.key) is some(it)
      and latest(case.pupil, settlements) == [it]
      and not it.is_withdrawn
      and it.recorded == case.pupil.recorded
      and it.proposal == case.proposal {
    result == :settled(it)
  }

  // A case that needs settling has a plan only if the clerk made one, from these same records.
  claim if case.finding.needs_settling and result.plan() is some(plan) {
    settlements.get(case.pupil.key) is some(it)
      and it.plan == plan
      and it.recorded == case.pupil.recorded
  }

  // Two children who may be one are held back until the clerk says, even if they were settled.
  claim if case.finding == :possible_match { result == :open }

  // Any other pupil is counted as the clerk settled it, or else just as the rolls have it.
  claim if result is :settled(it) { settlements.get(case.pupil.key) == it }
  claim if result is :agreed(plan) { plan.stays == case.pupil.recorded }

  judged(case, year, settlements.get(case.pupil.key), latest(case.pupil, settlements))
}

fn judged(case: Case, year: Year, own: read Settlement?, earlier: [Settlement]) -> Standing {
  if case.finding == :possible_match { return :open }
  if own is some(settlement)
      and earlier == [settlement]
      and not settlement.is_withdrawn
      and settlement.recorded == case.pupil.recorded
      and settlement.proposal == case.proposal {
    return :settled(settlement)
  }

  // If the rolls now give just what was settled, the offices have only done as they were asked.
  if earlier.any(it => {
    case.finding.needs_settling or not cases.count_alike(case.pupil.recorded, it.plan.stays, year)
  }) {
    return :outdated(earlier)
  }

  if not case.finding.needs_settling and Plan.of(case.pupil.recorded) is some(plan) {
    return :agreed(plan)
  }

  :open
}

// The plan that's funded, which an open case doesn't have.
pub fn Standing.plan(self) -> Plan? {
  match self {
    :settled(settlement) => settlement.plan
    :agreed(plan) => plan
    :open | :outdated(_) => none
  }
}

pub fn Standing.is_open(self) -> Bool { self is :open | :outdated(_) }
