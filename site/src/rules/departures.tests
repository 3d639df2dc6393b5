import ./stays { Stay }
import ../helpers { fall, on, pupil_with, stay }
import ./roll

fn concern_of(recorded: [Stay], attended: [Stay]) -> Concern? {
  departure(pupil_with(recorded, attended), fall())?.concern
}

test "only a mark confirms an arrival, and a row on a roll doesn't" {
  (left, joined) = (stay(:first, "09-07", "10-02"), stay(:second, "10-05", "11-27"))
  expect concern_of([left], [left]) == :withdrawn(:first, on("10-02"))
  expect concern_of([left, joined], [left]) == :never_arrived(:second, on("10-05"))
  expect concern_of([left, joined], [left, joined]) is none
}

test "a child who arrives and then leaves again is listed" {
  (left, joined) = (stay(:first, "09-07", "11-19"), stay(:second, "11-20", "11-24"))
  expect concern_of([stay(:first, "09-07", "11-27"), joined], [left, joined])
    == :withdrawn(:second, on("11-24"))
}

test "a child who's still on the roll is listed after ten missed school days" {
  recorded = [stay(:first, "09-07", "11-27")]
  expect concern_of(recorded, [stay(:first, "09-07", "11-16")]) is none
  expect concern_of(recorded, [stay(:first, "09-07", "11-13")]) == :stopped_attending(:first)
  expect concern_of(recorded, []) == :never_arrived(:first, on("09-07"))
}

test "a missed arrival is listed at once, though the old roll is still open" {
  recorded = [stay(:first, "09-07", "11-27"), stay(:second, "11-26", "11-27")]
  expect concern_of(recorded, [stay(:first, "09-07", "11-25")])
    == :never_arrived(:second, on("11-26"))
}

test "a shared pupil who gives up one school hasn't gone" {
  shared = [stay(:first, "09-07", "11-27", share: 60), stay(:second, "09-07", "10-02", share: 40)]
  expect concern_of(shared, shared) is none
}

test "a child who starts after the marks end isn't late yet" {
  var year = fall()
  year.marked_days.first.retain(day => day <= on("10-30"))
  expect departure(pupil_with([stay(:first, "11-02", "11-27")], []), year) is none
  expect departure(pupil_with([stay(:first, "10-30", "11-27")], []), year) is not none
}

fn after(attended: [Stay]) -> Departure {
  departure(pupil_with(attended, attended), fall()) else panic("she has left")
}

test "an explanation lasts until the child is seen again" {
  left = [stay(:first, "09-07", "10-02")]
  left_again = left[..] + [stay(:first, "11-02", "11-06")]
  var explanations = Map<Text, Explanation>()
  expect unconfirmed([after(left)], explanations).size == 1

  explanations["ann"] = Explanation {
    outcome: :moved_away,
    details: "Called",
    by: "Jo",
    written: 0,
    last_seen: on("10-02"),
  }

  expect unconfirmed([after(left)], explanations).is_empty()
  expect explained([after(left)], explanations).size == 1
  expect unconfirmed([after(left_again)], explanations).size == 1
}

test "a child who never came is still listed once a roll leaves them out" {
  var left_out = pupil_with([], [])
  left_out.records.first = roll.Child {
    key: "ann",
    name: "Ann Lee",
    born: 0,
    ids: [],
    enrollments: [],
  }

  expect departure(left_out, fall())?.concern == :left_out(:first)
}

test "a child who has been withdrawn is listed, though their own school's marks are behind" {
  var year = fall()
  year.marked_days.first.retain(day => day <= on("10-02"))
  ann = pupil_with([stay(:first, "09-07", "10-06")], [stay(:first, "09-07", "10-02")])
  expect departure(ann, year)?.concern == :withdrawn(:first, on("10-06"))

  // The second school has marked 35 days since October 2.
  expect departure(ann, year)?.days_unseen(year) == 35

  // Until some marks go past the leaving date, it may be yet to come.
  year.marked_days.second.retain(day => day <= on("10-06"))
  expect departure(ann, year) is none
}

test "a child hasn't left because their school's year ends before the other's" {
  var year = fall()
  year.calendars.first.terms[0].span.to = on("11-22")
  year.marked_days.first.retain(day => day <= on("11-20"))
  stayed = [stay(:first, "09-07", "11-20")]
  expect departure(pupil_with(stayed, stayed), year) is none
}

test "a listed child keeps her last sighting, though the files now have only an earlier one" {
  listed = [Listing { side: :first, key: "ann", last_seen: on("11-06") }]
  ann = pupil_with([stay(:first, "09-07", "11-27")], [stay(:first, "09-07", "09-25")])
  var year = fall()
  expect departure(ann, year, listed: listed)?.last_seen?.day == on("11-06")
  expect departure(ann, year, listed: listed)?.concern == :stopped_attending(:first)

  for side in Side.all { year.marked_days.at(side).retain(day => day <= on("10-30")) }
  expect departure(ann, year, listed: listed)?.last_seen?.day == on("11-06")
  expect departure(ann, year, listed: listed)?.concern == :not_shown
}

test "a mark at either school ends a listing, but not one on the day that she was last seen" {
  listed = [Listing { side: :first, key: "ann", last_seen: on("10-02") }]
  left = stay(:first, "09-07", "10-02")
  (to, is_missing) = each(("10-02", true), ("10-05", false))
  attended = [left, stay(:second, "10-02", to)]
  expect (still_missing(pupil_with(attended, attended), listed) is not none) == is_missing
}
