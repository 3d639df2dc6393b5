// Only a Plan can be settled or funded, and a Plan can't hold more than one full enrollment.
import json { Json }
import ./days { Day }
import ./stays { Stay, full, total_on }

// A total can only rise on the day that a stay begins, so those are the days to look at.
// `never_exceeds_one_enrollment` shows that the rest follow.
pub type Plan { pub readonly stays: List<Stay> }
  claim every stay in @stays { total_on(@stays, stay.span.from) <= full }

pub Plan is Json

// Refuses the stays if, and only if, they come to too much on some date.
pub fn Plan.of(stays: [Stay]) -> Plan? {
  claim if result is some(plan) { plan.stays == stays }
  claim if result is none {
    any stay in stays { total_on(stays, stay.span.from) > 100 }
  }

  if stays.any(stay => total_on(stays, stay.span.from) > full) { return none }
  Plan { stays }
}

pub proof fn never_exceeds_one_enrollment(plan: Plan, day: Day) {
  claim stays.share_at(plan.stays, :first, day) + stays.share_at(plan.stays, :second, day) <= 100

  sides_add_up(plan.stays, day)

  // Every stay that covers the day also covers the start of the latest one that does.
  covering = plan.stays.filter(stay => stay.span.has(day))
  if covering.max_by(stay => stay.span.from) is some(latest) {
    sum_le(plan.stays, stay => stay.share_on(day), stay => stay.share_on(latest.span.from))
  }
}

proof fn sides_add_up(list: [Stay], day: Day) {
  claim stays.share_at(list, :first, day) + stays.share_at(list, :second, day)
    == total_on(list, day)

  if list.size > 0 { sides_add_up(list[..list.size - 1], day) }
}
