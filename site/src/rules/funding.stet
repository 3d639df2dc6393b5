// The day counts that each school is funded by. All are in hundredths of a day.
import json { Json }
import ./cases { Case }
import ./settlements { Settlements, Standing }
import ./sides { Side }
import ./stays { day_count }
import ./year { Year }

// One pupil at one school. An open case has no corrected count, so it's paid to neither school.
pub data Line {
  pupil_key: Text,
  name: Text,
  ids: Text,
  side: Side,
  status: Status,
  claimed: Int,
  proposed: Int,
  corrected: Int?,
}

pub table Status | label: Str {
  open           | "Open case"
  settled        | "Settled"
  as_recorded    | "As on the roll"
}

pub Status is Json

pub data Totals {
  claimed: Int,
  // What the settlements have added or taken away.
  change: Int,
  // What's claimed for pupils whose cases are open.
  held: Int,
  corrected: Int,
  // What the corrected count would be if every open case were settled as proposed.
  projected: Int,
}

pub fn line(case: Case, side: Side, year: Year, decided: Settlements) -> Line {
  claim result.corrected == settlements.standing(case, year, decided)
    .plan()
    .map(plan => day_count(plan.stays, side, year.calendars.at(side)))
  claim result.pupil_key == case.pupil.key and result.side == side
  claim result.claimed == day_count(case.pupil.recorded, side, year.calendars.at(side))
  claim (result.status == :open) == (result.corrected is none)

  calendar = year.calendars.at(side)
  standing = settlements.standing(case, year, decided)
  Line {
    pupil_key: case.pupil.key,
    name: case.pupil.name,
    ids: case.pupil.records.at(side)?.ids.join(", ") else "",
    side,
    status: status_of(standing),
    claimed: day_count(case.pupil.recorded, side, calendar),
    proposed: day_count(case.proposal, side, calendar),
    corrected: standing.plan().map(it => day_count(it.stays, side, calendar)),
  }
}

pub table status_of(standing: Standing) -> Status {
  :open or :outdated(_) => :open
  :settled(_)           => :settled
  :agreed(_)            => :as_recorded
}

pub fn lines(cases: [Case], year: Year, decided: Settlements) -> List<Line> {
  // A school has one line for each pupil that it has a record of, and no others.
  claim every side: Side {
    result.filter(it => it.side == side)
      == cases
        .filter(case => case.pupil.records.at(side) is not none)
        .map(case => line(case, side, year, decided))
  }

  cases.flat_map(case => case.pupil.schools().map(side => line(case, side, year, decided)))
}

pub fn totals(all_lines: [Line], side: Side) -> Totals {
  claim result.corrected
    == all_lines.sum(it => if it.side == side { it.corrected else 0 } else { 0 })
  claim result.claimed == all_lines.sum(it => if it.side == side { it.claimed } else { 0 })
  claim result.corrected == result.claimed + result.change - result.held

  var claimed = 0, change = 0, held = 0, corrected = 0, projected = 0
  for it in all_lines {
    if it.side != side { continue }
    claimed += it.claimed
    projected += it.corrected else it.proposed
    if it.corrected is some(count) {
      corrected += count
      change += count - it.claimed
    } else {
      held += it.claimed
    }
  }

  Totals { claimed, change, held, corrected, projected }
}

// Each pupil's days reach the total of each of their schools just once.
pub proof fn counts_each_pupil_once(cases: [Case], side: Side, year: Year, decided: Settlements) {
  require lines(cases, year, decided) returns _
  require totals(lines(cases, year, decided), side) returns _

  spec own_lines = cases
    .filter(case => case.pupil.records.at(side) is not none)
    .map(case => line(case, side, year, decided))
  spec total = totals(lines(cases, year, decided), side)
  claim total.claimed == own_lines.sum(it => it.claimed)
  claim total.corrected == own_lines.sum(it => it.corrected else 0)

  filter_sum(lines(cases, year, decided), it => it.side == side, it => it.claimed)
  filter_sum(lines(cases, year, decided), it => it.side == side, it => it.corrected else 0)
}

// Writes a count in days, with no more decimals than it needs, as in "1,204.6".
pub fn in_days(count: Int) -> Text {
  (whole, part) = (count.abs() / 100, count.abs() % 100)
  decimals = if part == 0 {
    ""
  } else if part % 10 == 0 {
    ".{part / 10}"
  } else {
    ".{part.zero_pad(2)}"
  }

  "{if count < 0 { "−" } else { "" }}{whole.with_commas()}{decimals}"
}

// The same, with a sign either way.
pub fn as_change(count: Int) -> Text {
  if count > 0 { "+{in_days(count)}" } else { in_days(count) }
}
