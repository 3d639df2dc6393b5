import ../helpers { calendars, on, stay }

test "a gap leaves out weekends and both schools' breaks" {
  moved = [stay(:first, "09-07", "10-07"), stay(:second, "10-27", "11-27")]
  expect gap_days(moved, calendars()) == [on("10-08"), on("10-09"), on("10-26")]
}

test "moving during the breaks leaves no gap" {
  moved = [stay(:first, "09-07", "10-09"), stay(:second, "10-26", "11-27")]
  expect gap_days(moved, calendars()).is_empty()
}

test "a school that never had the pupil lends them no holidays" {
  returned = [stay(:first, "09-07", "10-09"), stay(:first, "10-21", "11-27")]
  expect gap_days(returned, calendars()) == [on("10-19"), on("10-20")]
}

test "each school counts its own days, at its own share" {
  shared = [stay(:first, "10-12", "10-20", share: 60), stay(:second, "10-12", "10-20", share: 40)]
  expect day_count(shared, :first, calendars().first) == 2 * 60
  expect day_count(shared, :second, calendars().second) == 5 * 40
  expect excess_days(shared).is_empty()
}

test "a last day that's also a first day is claimed twice" {
  moved = [stay(:second, "10-05", "11-27"), stay(:first, "09-07", "10-05")]
  expect excess_days(moved) == [on("10-05")]
}
