// What the clerk has decided about each case.
import json { Json }
import ./cases { Case }
import ./days { Day }
import ./plan { Plan }
import ./sides { Side }
import ./stays { Stay, share_at }
import ./year { Year }

// A settlement remembers the records that it was made from. If newer files change those, it no
// longer counts, and the case is open again, however clean the newer records look.
pub data Settlement { plan: Plan, note: Text, recorded: List<Stay>, proposal: List<Stay> }
pub Settlement is Json

// They're kept by the pupil's key.
pub type Settlements = Map<Text, Settlement>

pub type Standing = open | outdated(Settlement) | settled(Settlement) | agreed(Plan)

pub fn Settlement.of(case: Case, plan: Plan, note: Str) -> Settlement {
  Settlement { plan, note, recorded: case.pupil.recorded, proposal: case.proposal }
}

pub fn standing(case: Case, year: Year, settlements: Settlements) -> Standing {
  // Whatever the records now say, no school is funded for another share than the one settled.
  claim if result.plan() is some(funded) and settlements.get(case.pupil.key) is some(it) {
    every side: Side {
      every day: Day {
        if year.is_open(side, day) {
          share_at(funded.stays, side, day) == share_at(it.plan.stays, side, day)
        }
      }
    }
  }

  // A settlement stands for as long as its records do.
  claim if case.finding != :possible_match
      and settlements.get(case.pupil.key) is some(it)
      and it.recorded == case.pupil.recorded
      and it.proposal == case.proposal {
    result == :settled(it)
  }

  // A case that needs settling has a plan only if the clerk made one, from these same records.
  claim if case.finding.needs_settling and result.plan() is some(plan) {
    settlements.get(case.pupil.key) is some(it)
      and it.plan == plan
      and it.recorded == case.pupil.recorded
  }

  // Any other pupil is counted as the clerk settled it, or else just as the rolls have it.
  claim if result is :settled(it) { settlements.get(case.pupil.key) == it }
  claim if result is :agreed(plan) { plan.stays == case.pupil.recorded }

  if case.finding == :possible_match { return :open }
  if settlements.get(case.pupil.key) is some(settlement) {
    if settlement.recorded == case.pupil.recorded and settlement.proposal == case.proposal {
      return :settled(settlement)
    }

    // If the rolls now give just what was settled, the offices have only done as they were asked.
    if case.finding.needs_settling
        or not cases.count_alike(case.pupil.recorded, settlement.plan.stays, year) {
      return :outdated(settlement)
    }
  }

  if not case.finding.needs_settling and Plan.of(case.pupil.recorded) is some(plan) {
    return :agreed(plan)
  }

  :open
}

// The plan that's funded, which an open case doesn't have.
pub fn Standing.plan(self) -> Plan? {
  match self {
    :settled(settlement) => settlement.plan
    :agreed(plan) => plan
    :open | :outdated(_) => none
  }
}

pub fn Standing.is_open(self) -> Bool { self is :open | :outdated(_) }
