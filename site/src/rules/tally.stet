// How many pupils are claimed twice, or by nobody, on each date.
import ./cases { Case }
import ./settlements { Settlements }
import ./stays
import ./year { Year }

pub data Faults { doubled: Int = 0, in_gap: Int = 0 }

// `now` goes by the settlement wherever there is one.
pub data Tally { on_rolls: Faults = Faults {}, now: Faults = Faults {} }

// There's a tally for each date of the year, in order.
pub fn by_day(all_cases: [Case], year: Year, decided: Settlements) -> List<Tally> {
  var tallies = List.filled(year.span().size(), Tally {})
  start = year.span().from
  for case in all_cases {
    recorded = case.pupil.recorded
    for day in cases.double_days(recorded, year) { tallies[day - start].on_rolls.doubled += 1 }
    for day in stays.gap_days(recorded, year.calendars) {
      tallies[day - start].on_rolls.in_gap += 1
    }

    current = settlements.standing(case, year, decided).plan()?.stays else recorded
    for day in cases.double_days(current, year) { tallies[day - start].now.doubled += 1 }
    for day in stays.gap_days(current, year.calendars) { tallies[day - start].now.in_gap += 1 }
  }

  tallies
}
