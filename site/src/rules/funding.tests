import ./plan { Plan }
import ./settlements { Settlement }
import ../helpers { fall, pupil_with, stay }

expect [0, 5, 120_460, -1250, -40].map(in_days) == ["0", "0.05", "1,204.6", "−12.5", "−0.4"]
expect [100, 0].map(as_change) == ["+1", "0"]

// The child moved after 15 days, and the first school went on counting until `recorded_end`.
fn moved(recorded_end: Str) -> Case {
  joined = stay(:second, "09-28", "11-27")
  Case.of(
    pupil_with(
      [stay(:first, "09-07", recorded_end), joined],
      [stay(:first, "09-07", "09-25"), joined],
    ),
    fall(),
  )
}

fn first_totals(case: Case, decided: Settlements) -> Totals {
  totals(lines([case], fall(), decided), :first)
}

fn settled_as_proposed(case: Case) -> Settlements {
  plan = Plan.of(case.proposal) else panic("a proposal fits")
  Map.of([case], it => (it.pupil.key, Settlement.of(it, plan, "")))
}

test "an open case is held back from both schools" {
  both_lines = lines([moved("10-20")], fall(), Map())
  expect totals(both_lines, :first)
    == Totals { claimed: 2700, change: 0, held: 2700, corrected: 0, projected: 1500 }
  expect totals(both_lines, :second)
    == Totals { claimed: 4000, change: 0, held: 4000, corrected: 0, projected: 4000 }
}

test "a settled case is counted as it was settled" {
  expect first_totals(moved("10-20"), settled_as_proposed(moved("10-20")))
    == Totals { claimed: 2700, change: -1200, held: 0, corrected: 1500, projected: 1500 }
}

test "newer records reopen a case, unless they leave nothing to settle and give the settled shares" {
  decided = settled_as_proposed(moved("10-20"))
  expect settlements.standing(moved("10-21"), fall(), decided) is :outdated(_)
  expect first_totals(moved("10-21"), decided).corrected == 0
  expect settlements.standing(moved("09-25"), fall(), decided) is :agreed(_)
  expect first_totals(moved("09-25"), decided).corrected == 1500
}

test "newer marks reopen a case, and so does a possible match" {
  case = moved("10-20")
  decided = settled_as_proposed(case)
  stayed_longer = [stay(:first, "09-07", "10-02"), stay(:second, "10-05", "11-27")]
  remarked = Case.of(pupil_with(case.pupil.recorded, stayed_longer), fall())
  expect settlements.standing(remarked, fall(), decided) is :outdated(_)
  expect settlements.standing(Case { ..case, finding: :possible_match }, fall(), decided) is :open
}
