// What the clerk has decided about each case.
import json { Json }
import ./cases { Case }
import ./days { Day }
import ./plan { Plan }
import ./pupil { Pupil }
import ./sides { Side }
import ./stays { Stay, share_at }
import ./year { Year }

// A settlement remembers the records that it was made from. If newer files change those, it no
// longer counts, and the case is open again, however clean the newer records look.
pub data Settlement {
  plan: Plan,
  note: Text,
  recorded: List<Stay>,
  proposal: List<Stay>,
  // Whether it took the place of one that newer files had put out of date.
  is_renewal: Bool = false,
  is_withdrawn: Bool = false,
}

pub Settlement is Json

// They're kept by the pupil's key, in the order in which they were made.
pub type Settlements = Map<Text, Settlement>

pub type Standing = open | outdated(List<Settlement>) | settled(Settlement) | agreed(Plan)

pub fn Settlement.of(case: Case, plan: Plan, note: Str) -> Settlement {
  Settlement { plan, note, recorded: case.pupil.recorded, proposal: case.proposal }
}

pub fn record(edit settlements: Settlements, pupil: Pupil, settlement: Settlement) {
  is_renewal = not latest(pupil, settlements).is_empty()
  settlements.retain((key, _) => key != pupil.key)
  settlements[pupil.key] = Settlement { ..settlement, is_renewal }
}

// A renewal is kept, since it may be all that holds open a case whose records look clean.
pub fn withdraw(edit settlements: Settlements, key: Str) {
  if edit settlements.get(key) is some(it) and it.is_renewal {
    it.is_withdrawn = true
  } else {
    settlements.retain((other, _) => other != key)
  }
}

// Newer rolls can pair, part or rename a child, which changes the pupil's key. So this is the last
// settlement of each school's child, under any key. There are two if they were settled apart.
fn latest(pupil: Pupil, settlements: Settlements) -> List<Settlement> {
  claim every side in pupil.schools() {
    if last_position(pupil, side, settlements) is some(at) { result.has(settlements.value_at(at)) }
  }

  positions = pupil.schools().filter_map(side => last_position(pupil, side, settlements))
  found = positions.map(at => settlements.value_at(at))
  if found is [one, other] and one == other { [one] } else { found }
}

fn last_position(pupil: Pupil, side: Side, settlements: Settlements) -> Int? {
  claim every key in pupil.possible_keys.at(side) + [pupil.key] {
    if settlements.position(key) is some(at) { result is some(last) and last >= at }
  }

  (pupil.possible_keys.at(side) + [pupil.key]).filter_map(key => settlements.position(key)).max()
}

pub fn standing(case: Case, year: Year, settlements: Settlements) -> Standing {
  // Whatever the records now say, no school is funded for another share than the one settled.
  claim every it in latest(case.pupil, settlements) {
    every side: Side {
      every day: Day {
        if result.plan() is some(funded) and year.is_open(side, day) {
          share_at(funded.stays, side, day) == share_at(it.plan.stays, side, day)
        }
      }
    }
  }

  // Unless the clerk withdraws it, the last settlement stands for as long as its records do.
  claim if case.finding != :possible_match
      and settlements.get(case.pupil.key) is some(it)
      and latest(case.pupil, settlements) == [it]
      and not it.is_withdrawn
      and it.recorded == case.pupil.recorded
      and it.proposal == case.proposal {
    result == :settled(it)
  }

  // A case that needs settling has a plan only if the clerk made one, from these same records.
  claim if case.finding.needs_settling and result.plan() is some(plan) {
    settlements.get(case.pupil.key) is some(it)
      and it.plan == plan
      and it.recorded == case.pupil.recorded
  }

  // Any other pupil is counted as the clerk settled it, or else just as the rolls have it.
  claim if result is :settled(it) { settlements.get(case.pupil.key) == it }
  claim if result is :agreed(plan) { plan.stays == case.pupil.recorded }

  if case.finding == :possible_match { return :open }
  earlier = latest(case.pupil, settlements)
  if settlements.get(case.pupil.key) is some(settlement)
      and earlier == [settlement]
      and not settlement.is_withdrawn
      and settlement.recorded == case.pupil.recorded
      and settlement.proposal == case.proposal {
    return :settled(settlement)
  }

  // If the rolls now give just what was settled, the offices have only done as they were asked.
  if earlier.any(it => {
    case.finding.needs_settling or not cases.count_alike(case.pupil.recorded, it.plan.stays, year)
  }) {
    return :outdated(earlier)
  }

  if not case.finding.needs_settling and Plan.of(case.pupil.recorded) is some(plan) {
    return :agreed(plan)
  }

  :open
}

// A double claim or a gap is funded at neither school until the clerk has settled those very rolls.
pub proof fn faults_are_held_back(case: Case, year: Year, settlements: Settlements) {
  require cases.has_fault(case.pupil.recorded, year)
  require case.finding == :possible_match or case == Case.of(case.pupil, year)

  claim standing(case, year, settlements).is_open()
    or settlements.get(case.pupil.key) is some(it)
      and standing(case, year, settlements) == :settled(it)
      and it.recorded == case.pupil.recorded
}

// The plan that's funded, which an open case doesn't have.
pub fn Standing.plan(self) -> Plan? {
  match self {
    :settled(settlement) => settlement.plan
    :agreed(plan) => plan
    :open | :outdated(_) => none
  }
}

pub fn Standing.is_open(self) -> Bool { self is :open | :outdated(_) }
