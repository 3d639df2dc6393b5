import ../helpers { fall, on, stay }

fn moved() -> List<Stay> {
  [stay(:first, "09-07", "09-29"), stay(:second, "10-02", "11-27")]
}

test "an end lands on its own school's nearest school day" {
  expect Grip.end(0).moved_near(on("10-13"), moved(), fall())[0] == stay(:first, "09-07", "10-09")
  expect Grip.start(1).moved_near(on("10-13"), moved(), fall())[1]
    == stay(:second, "10-13", "11-27")
}

test "an end stops at the other end" {
  expect Grip.end(0).moved_near(on("01-01"), moved(), fall())[0] == stay(:first, "09-07", "09-07")
  expect Grip.start(1).moved_near(on("12-31"), moved(), fall())[1]
    == stay(:second, "11-27", "11-27")
}

test "a handover takes the old school's last day with it" {
  grip = handover_grips(moved())[0]
  expect grip.stepped(true, moved(), fall())
    == [stay(:first, "09-07", "10-02"), stay(:second, "10-05", "11-27")]
  expect grip.moved_near(on("01-01"), moved(), fall())
    == [stay(:first, "09-07", "09-07"), stay(:second, "09-08", "11-27")]
}

test "wherever a handover is dropped, no date is counted twice" (offset: i8) {
  dropped = handover_grips(moved())[0].moved_near(on("10-01") + offset, moved(), fall())
  expect stays.excess_days(dropped).is_empty()
    and stays.gap_days(dropped, fall().calendars).is_empty()
}

test "a handover whose day is split moves from that day, and leaves no half behind" {
  split = [
    stay(:first, "09-07", "10-02"),
    stay(:first, "10-05", "10-05", share: 50),
    stay(:second, "10-05", "10-05", share: 50),
    stay(:second, "10-06", "11-27"),
  ]
  grip = handover_grips(split)[0]
  expect grip.day(split) == on("10-05")
  expect grip.stepped(true, split, fall())
    == [stay(:first, "09-07", "10-05"), stay(:second, "10-06", "11-27")]
  expect grip.stepped(false, split, fall())
    == [stay(:first, "09-07", "10-01"), stay(:second, "10-02", "11-27")]
}
