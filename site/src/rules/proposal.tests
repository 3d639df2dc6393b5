import ./plan { Plan }
import ../helpers { Offset, Sketch, fall, on, pupil_with, stay }

fn proposed(recorded: [Stay], attended: [Stay]) -> List<Stay> {
  propose(pupil_with(recorded, attended), fall())
}

test "a departure that was recorded late, or never, goes back to the last day attended" {
  attended = [stay(:first, "09-07", "09-29"), stay(:second, "10-02", "11-27")]
  for recorded_end in ["09-30", "10-30", "11-27"] {
    expect proposed(
      [stay(:first, "09-07", recorded_end), stay(:second, "09-30", "11-27")],
      attended,
    ) == attended
  }
}

test "days attended outside a roll's dates are added to it" {
  attended = [stay(:second, "09-07", "09-29"), stay(:first, "09-30", "11-27")]
  expect proposed([stay(:second, "09-07", "09-22"), stay(:first, "10-06", "11-27")], attended)
    == attended
}

test "nine missed days at either end are absence, and ten aren't" {
  recorded = [stay(:first, "09-07", "11-27")]
  expect proposed(recorded, [stay(:first, "09-18", "11-16")]) == recorded
  expect proposed(recorded, [stay(:first, "09-21", "11-13")]) == [stay(:first, "09-21", "11-13")]
}

test "a long illness with no other school changes nothing" {
  recorded = [stay(:first, "09-07", "11-27")]
  expect proposed(recorded, [stay(:first, "09-07", "09-18"), stay(:first, "11-02", "11-27")])
    == recorded
}

test "a school that the child never attended gets nothing" {
  left = stay(:first, "09-07", "10-02")
  expect proposed([left, stay(:second, "10-05", "11-27")], [left]) == [left]
}

test "a move there and back is found, though neither roll closed" {
  attended = [
    stay(:first, "09-07", "09-23"), stay(:second, "09-28", "10-30"), stay(:first, "11-03", "11-27"),
  ]
  expect proposed([stay(:first, "09-07", "11-27"), stay(:second, "09-24", "11-27")], attended)
    == attended
}

test "a week at the other school is taken out of the first one's days" {
  attended = [
    stay(:first, "09-07", "09-25"), stay(:second, "09-28", "10-02"), stay(:first, "10-05", "11-27"),
  ]
  expect proposed([stay(:first, "09-07", "11-27"), stay(:second, "09-24", "10-07")], attended)
    == attended
}

test "a part-time pupil's days at the other school aren't absence" {
  shared = [
    stay(:first, "09-07", "09-25"),
    stay(:first, "09-28", "11-27", share: 60),
    stay(:second, "09-28", "11-27", share: 40),
  ]
  expect proposed(shared, shared) == shared
  expect proposed([stay(:first, "09-07", "11-27"), shared[2]], shared) == shared
}

test "a pupil who's shared in blocks of weeks keeps the shares on the rolls" {
  shared = Side.all.map(side => stay(side, "09-07", "11-27", share: 50))
  blocks = [
    stay(:first, "09-07", "09-11"), stay(:second, "09-14", "10-02"), stay(:first, "10-05", "10-09"),
    stay(:second, "10-12", "10-16"), stay(:first, "10-19", "11-20"),
    stay(:second, "11-23", "11-27"),
  ]
  expect proposed(shared, blocks) == shared
}

type PartShare = Int where 1 <= it <= 99

test "shares that fit are kept from a school's first day attended to its last, however they fall" (
  share: PartShare,
  spare: PartShare,
  seen: List<Sketch>,
) {
  other = Share.of(min(spare, full - share)) else panic("some is left")
  shared = [
    stay(:first, "09-07", "11-27", share: share),
    stay(:second, "09-07", "11-27", share: other),
  ]
  pupil = pupil_with(shared, seen.map(it => Sketch { ..it, length: it.length / 4 }.stay()))
  proposal = propose(pupil, fall())
  for claimed in shared {
    present = pupil.present.at(claimed.side)
    attended = Span.of(present.first() else continue, present.last() else continue) else continue
    for day in fall().calendars.at(claimed.side).school_days(attended) {
      expect share_at(proposal, claimed.side, day) == claimed.share
    }
  }
}

test "a shared pupil whom both claim in full is divided by attendance" {
  shared = [stay(:first, "09-07", "11-27", share: 20), stay(:second, "09-07", "11-27", share: 80)]
  expect proposed([stay(:first, "09-07", "11-27"), stay(:second, "09-07", "11-27")], shared)
    == shared
}

test "a day on which both marked the child present is halved" {
  both_marked = [stay(:first, "09-07", "09-29"), stay(:second, "09-29", "11-27")]
  expect proposed(both_marked, both_marked) == [
    stay(:first, "09-07", "09-28"),
    stay(:first, "09-29", "09-29", share: 50),
    stay(:second, "09-29", "09-29", share: 50),
    stay(:second, "09-30", "11-27"),
  ]
}

test "dates that the marks don't reach are left as the roll has them" {
  var year = fall()
  year.marked_days.first.retain(day => on("10-01") <= day <= on("10-30"))
  recorded = [stay(:first, "09-07", "11-27")]
  expect propose(pupil_with(recorded, [stay(:first, "10-01", "10-30")]), year) == recorded
  expect propose(pupil_with(recorded, []), year) == [stay(:first, "09-07", "09-30")]

  expected_later = [stay(:first, "11-09", "11-27")]
  expect propose(pupil_with(expected_later, []), year) == expected_later
}

test "any proposal can be settled, and covers every day attended" (
  claimed: List<Sketch>,
  seen: List<Sketch>,
) {
  pupil = pupil_with(claimed.map(it => it.stay()), seen.map(it => it.stay()))
  proposal = propose(pupil, fall())
  expect Plan.of(proposal) is not none
  for side in pupil.schools() {
    expect pupil.present.at(side).all(day => stays.share_at(proposal, side, day) > 0)
  }
}

test "a child who's left out with no last stays is still proposed for the days that they came" {
  attended = [stay(:first, "09-07", "09-29"), stay(:second, "09-30", "11-27")]
  expect proposed(attended[1..], attended) == attended
}

test "contested days that were attended at neither school go to the one that saw the child last" {
  recorded = [stay(:first, "09-07", "09-30", share: 80), stay(:second, "09-28", "11-27", share: 80)]
  attended = [stay(:first, "09-07", "09-25", share: 80), stay(:second, "10-01", "11-27", share: 80)]
  expect proposed(recorded, attended) == [recorded[0], attended[1]]
}

test "ten missed days around a visit to the other school are a move and back, and nine aren't" {
  (before, visit) = (stay(:first, "09-07", "09-18"), stay(:second, "09-23", "09-29"))
  recorded = [stay(:first, "09-07", "11-27"), visit]
  away = [before, visit, stay(:first, "10-05", "11-27")]
  expect proposed(recorded, away) == away
  expect proposed(recorded, [before, visit, stay(:first, "10-02", "11-27")])
    == [stay(:first, "09-07", "09-22"), visit, stay(:first, "09-30", "11-27")]
}

test "a part-time pupil who came before the roll's date is counted from then, at their own share" {
  attended = [stay(:first, "09-07", "11-27", share: 60)]
  expect proposed([stay(:first, "09-14", "11-27", share: 60)], attended) == attended
}

test "a single school day between two rows of a roll isn't counted, unless it was attended" {
  recorded = [stay(:first, "09-07", "09-22"), stay(:first, "09-24", "11-27")]
  expect proposed(recorded, recorded) == recorded
  throughout = [stay(:first, "09-07", "11-27")]
  expect proposed(recorded, throughout) == throughout
}

test "a child who's back at the old school within two weeks hasn't moved yet" {
  (left, joined) = (stay(:second, "09-07", "09-25"), stay(:first, "09-28", "11-27"))
  claimed = stay(:first, "09-23", "11-27")
  for (back, first) in [("10-12", "09-23"), ("10-13", "09-28")] {
    pupil = pupil_with([left, claimed], [left, joined, stay(:second, back, back)])
    expect first_day(joined.span, claimed.span, pupil, :first, fall()) == on(first)
  }
}

test "whatever dates the rolls give, a move is handed over on the first day attended" (
  old_school: Side,
  left: Offset,
  pause: Offset,
  closed: Offset,
  opened: Offset,
) {
  (new_school, start, end) = (old_school.other(), on("09-07"), on("11-27"))
  last = fall().marked_days.at(old_school)[left]
  first = fall().marked_days.at(new_school).first_where(day => day > last + pause % 8)
    else panic("it's in term")
  attended = [full_time(old_school, start, last), full_time(new_school, first, end)]
  recorded = [
    full_time(old_school, start, start + 2 * closed),
    full_time(new_school, start + 2 * opened, end),
  ]
  pupil = pupil_with(recorded, attended)
  expect propose(pupil, fall()) == attended
}

fn full_time(side: Side, from: Day, to: Day) -> Stay {
  Stay { side, span: Span { from, to }, share: full }
}

test "a school that leaves out a shared pupil gets no more, and the other has her once she's gone" {
  claimed = Side.all.map(side => stay(side, "09-07", "11-27"))
  attended = [stay(:first, "09-07", "11-20", share: 60), stay(:second, "09-07", "11-27", share: 40)]
  pupil = Pupil { ..pupil_with(claimed[1..], attended), last_stays: claimed[..1] }
  expect proposed(claimed, attended)
    == claimed.map(it => Stay { ..it, share: 60 - 20 * Int(it.side) })
  expect propose(pupil, fall()) == [
    stay(:first, "09-07", "11-18", share: 60),
    stay(:second, "09-07", "11-18", share: 40),
    stay(:second, "11-19", "11-27"),
  ]
}
