import ../helpers { fall, on, pupil_with, stay }

fn finding(recorded: [Stay], attended: [Stay]) -> Finding {
  Case.of(pupil_with(recorded, attended), fall()).finding
}

test "a transfer is judged by both its rolls and its marks" {
  (left, joined) = (stay(:first, "09-07", "09-29"), stay(:second, "09-30", "11-27"))
  (late_exit, late_entry) = (stay(:first, "09-07", "10-01"), stay(:second, "10-02", "11-27"))
  expect finding([left, joined], [left, joined]) == :clean_transfer
  expect finding([late_exit, joined], [left, joined]) == :double_claim
  expect finding([left, late_entry], [left, joined]) == :gap
  expect finding([late_exit, late_entry], [left, joined]) == :wrong_dates
  expect finding([left, joined], [left]) == :no_show
  expect finding([left], [left]) == :ordinary
}

test "a move over the holidays has nothing to settle" {
  moved = [stay(:first, "09-07", "10-18"), stay(:second, "10-26", "11-27")]
  expect finding(moved, moved) == :clean_transfer
}

test "sharing is a case only if it comes to too much" {
  shared = [stay(:first, "09-07", "11-27", share: 60), stay(:second, "09-07", "11-27", share: 40)]
  expect finding(shared, shared) == :shared
  expect finding([stay(:first, "09-07", "11-27"), shared[1]], shared) == :overshared
}

test "a double claim lasts through one school's break, but not a weekend" {
  overlapping = [stay(:first, "09-07", "10-12"), stay(:second, "10-09", "11-27")]
  expect double_days(overlapping, fall()) == [on("10-09"), on("10-12")]
}

test "each move is a handover, and a change of share isn't" {
  there_and_back = [
    stay(:first, "11-02", "11-27"), stay(:first, "09-07", "09-25"), stay(:second, "09-30", "10-30"),
  ]
  expect handovers(there_and_back).map(it => it.joining.span.from) == [on("09-30"), on("11-02")]
  expect handovers([
    stay(:first, "09-07", "09-25"),
    stay(:first, "09-28", "11-27", share: 60),
    stay(:second, "09-28", "11-27", share: 40),
  ]).is_empty()
}

test "bridging leaves the pupil with the old school through its last school day before the move" {
  joined = stay(:second, "10-14", "11-27")
  expect bridged([stay(:first, "09-07", "10-05"), joined], fall())
    == [stay(:first, "09-07", "10-09"), joined]
}

fn halved(day: Str) -> List<Stay> { Side.all.map(side => stay(side, day, day, share: 50)) }

test "a split day is a handover if the child moved on it, and not if they went back" {
  (before, after) = (stay(:second, "09-07", "10-08"), stay(:first, "10-19", "11-27"))
  moved = [before] + halved("10-09") + [after]
  expect handovers(moved).map(it => (it.joining.side, it.joining.span.from))
    == [(Side.first, on("10-09"))]
  expect bridged(moved, fall()) == moved
  expect handovers([before] + halved("10-09") + [stay(:second, "10-12", "11-27")]).is_empty()

  there_and_back = [before] + halved("10-09") + [stay(:first, "10-19", "10-30")] + halved("11-02")
  expect handovers(there_and_back).map(it => it.joining.span.from) == [on("10-09"), on("11-02")]
}
