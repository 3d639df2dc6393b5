// Proposes a pupil's stays from the days that they actually attended. Nothing here is trusted: a
// proposal goes through `Plan.of` like anything that the clerk types.
import ./days { Day, Span }
import ./pupil { Pupil }
import ./sides { Both, Side }
import ./stays { Share, Stay, full, share_at }
import ./year { Year, long_absence }

// A child who's back at the other school within this many dates is shared, and hasn't moved.
const sharing_window = 14

// Shared time is proposed in steps of this many percent.
const share_step = 10

pub fn propose(pupil: Pupil, year: Year) -> List<Stay> {
  // It never comes to more than one enrollment.
  claim every day: Day {
    share_at(result, :first, day) + share_at(result, :second, day) <= 100
  }

  // No school loses a day on which it had the child.
  claim if pupil.is_sound(year) {
    every side: Side {
      every day in pupil.present.at(side) { share_at(result, side, day) > 0 }
    }
  }

  // When a full-time pupil moves, the last and the first day attended decide, whatever the rolls
  // say.
  claim every old_school: Side {
    every day: Day {
      if is_move(pupil, old_school, year) and has_begun_marking(old_school.other(), day - 1, year) {
        is_handed_over(result, day, pupil, old_school, year)
      }
    }
  }

  var shares = sides.both(side => borne_out_shares(pupil, side, year))
  divide_contested_days(edit shares, pupil, year.span())
  gathered(shares, year)
}

// A full-time pupil's last day at one school is no later than their first at the other. Any spell
// that a roll gives them on the wrong side of the move has been marked, so it's known to be wrong.
spec fn is_move(pupil: Pupil, old_school: Side, year: Year) -> Bool {
  pupil.is_sound(year)
    and pupil.present.at(old_school).last() is some(last)
    and pupil.present.at(old_school.other()).first() is some(first)
    and last <= first
    and every stay in pupil.recorded {
      stay.share == 100
        and ((if stay.side == old_school { stay.span.from <= last } else { stay.span.to >= first })
          or any day in year.taken.at(stay.side) { stay.span.has(day) })
    }
}

spec fn has_begun_marking(side: Side, by: Day, year: Year) -> Bool {
  any day in year.taken.at(side) { day <= by }
}

spec fn is_handed_over(
  proposal: [Stay],
  day: Day,
  pupil: Pupil,
  old_school: Side,
  year: Year,
) -> Bool {
  new_school = old_school.other()
  last = pupil.present.at(old_school).last() else return false
  first = pupil.present.at(new_school).first() else return false
  (old_share, new_share) =
    (share_at(proposal, old_school, day), share_at(proposal, new_school, day))

  (if day > last { old_share == 0 })
    and (if day < first { new_share == 0 })
    and (if day < first and belongs_at(old_school, day, pupil, year) { old_share == 100 })
    and (if day > last and belongs_at(new_school, day, pupil, year) { new_share == 100 })
    and (if day == last and day == first { old_share == 50 and new_share == 50 })
}

// The child was present, or it's a school day that they missed in the middle of their one stay.
spec fn belongs_at(side: Side, day: Day, pupil: Pupil, year: Year) -> Bool {
  pupil.present.at(side).has(day)
    or year.is_open(side, day)
      and pupil.recorded_at(side).size <= 1
      and is_amid(day, pupil.present.at(side), pupil.present.at(side.other()))
}

// The day is between the first and the last at one school, and none at the other school is.
spec fn is_amid(day: Day, present: [Day], elsewhere: [Day]) -> Bool {
  present.first() is some(first)
    and present.last() is some(last)
    and first <= day <= last
    and every other in elsewhere { other <= first or other >= last }
}

// No span goes past the move: the old school's end by its last day attended, and the new school's
// begin no sooner than its first.
spec fn stops_at_move(span: Span, pupil: Pupil, side: Side, year: Year) -> Bool {
  (if is_move(pupil, side, year) {
    pupil.present.at(side).last() is some(last) and span.to <= last
  })
    and (if is_move(pupil, side.other(), year) {
      pupil.present.at(side).first() is some(first) and span.from >= first
    })
}

// For each date of the year, the share that a school's own marks support.
fn borne_out_shares(pupil: Pupil, side: Side, year: Year) -> List<Int> {
  claim result.size == year.span().size() and every share in result { 0 <= share <= full }
  claim if pupil.is_sound(year) {
    every day: Day {
      if belongs_at(side, day, pupil, year) {
        year.span().has(day) and result[day - year.span().from] > 0
      }
    }
  }

  claim if every stay in pupil.recorded { stay.share == full } {
    every share in result { share == 0 or share == full }
  }

  claim every at, share in result {
    day = year.span().from + at
    if share > 0 and has_begun_marking(side, day, year) {
      stops_at_move(Span { from: day, to: day }, pupil, side, year)
    }
  }

  recorded = pupil.recorded_at(side)
  attended = attended_spans(pupil, side, year)
  marks_begin = year.taken.at(side).first() else Day.max_value()

  year.span().days().map(day => {
    claimed = claimed_share(recorded, day)
    if day < marks_begin { return claimed }
    if not attended.any(span => span.has(day)) { return 0 }
    if claimed > 0 { claimed } else { nearest_share(recorded, day) }
  })
}

fn claimed_share(recorded: [Stay], day: Day) -> Int {
  claim 0 <= result <= full
  claim if every stay in recorded { stay.share == full } { result == 0 or result == full } by {
    stays.full_stays_give_all_or_nothing(recorded, day)
  }

  min(stays.total_on(recorded, day), full)
}

fn distance(span: Span, day: Day) -> Int { max(max(span.from - day, day - span.to), 0) }

fn nearest_share(recorded: [Stay], day: Day) -> Share {
  recorded.min_by(stay => distance(stay.span, day))?.share else full
}

// The roll's dates, moved to the days that were attended wherever the two really disagree.
fn attended_spans(pupil: Pupil, side: Side, year: Year) -> List<Span> {
  claim if pupil.is_sound(year) {
    every day: Day {
      if belongs_at(side, day, pupil, year) {
        any span in result { span.has(day) }
      }
    }
  }

  claim every span in result { stops_at_move(span, pupil, side, year) }

  claims = unbroken_claims(pupil.recorded_at(side), side, year)
  if claims.is_empty() { return visits(pupil.present.at(side), pupil, side, year) }

  claims.flat_map(claimed => attended_under(claimed, claims, pupil, side, year))
}

fn nearest(claims: [Span], day: Day) -> Span? {
  claim if result is some(found) { claims.has(found) } else { claims.is_empty() }

  claims.min_by(it => distance(it, day))
}

// The same for one of the roll's claims, going by the days that are nearer to it than to the
// others.
fn attended_under(
  claimed: Span,
  claims: [Span],
  pupil: Pupil,
  side: Side,
  year: Year,
) -> List<Span> {
  claim if pupil.is_sound(year) {
    every day in pupil.present.at(side) {
      if nearest(claims, day) == claimed {
        any span in result { span.has(day) }
      }
    }
  }

  claim if pupil.is_sound(year) and claims == [claimed] {
    every day: Day {
      if is_amid(day, pupil.present.at(side), pupil.present.at(side.other())) {
        any span in result { span.has(day) }
      }
    }
  }

  claim if is_made_of(claimed, pupil.recorded_at(side)) {
    every span in result { stops_at_move(span, pupil, side, year) }
  }

  present = pupil.present.at(side).filter(day => nearest(claims, day) == claimed)

  // With no marks to go by, the roll stands.
  if present.is_empty() and year.times_taken(side, claimed.from, claimed.to) == 0 {
    return [claimed]
  }

  visits(present, pupil, side, year).map(visit => Span {
    from: first_day(visit, claimed, pupil, side, year),
    to: last_day(visit, claimed, pupil, side, year),
  })
}

// Joins the rows that have no school day between them, as when only the share changes.
fn unbroken_claims(recorded: [Stay], side: Side, year: Year) -> List<Span> {
  claim result.size <= recorded.size and every span in result { is_made_of(span, recorded) }

  var joined = List<Span>()
  for stay in recorded.sorted_by(stay => stay.span.from) {
    if joined.last() is some(last)
        and not has_school_day(last.to + 1, stay.span.from - 1, side, year) {
      joined[joined.size - 1] = last.joined(stay.span)
    } else {
      joined.push(stay.span)
    }
  }

  joined
}

// It begins with one of the stays, and ends with one.
spec fn is_made_of(span: Span, recorded: [Stay]) -> Bool {
  (any stay in recorded { stay.span.from == span.from and stay.span.to <= span.to })
    and any stay in recorded { stay.span.to == span.to and stay.span.from >= span.from }
}

fn has_school_day(from: Day, to: Day, side: Side, year: Year) -> Bool {
  Span.of(from, to) is some(span) and span.days().any(day => year.is_open(side, day))
}

// Splits attendance wherever the child spent a long absence at the other school, and so finds a
// move there and back that the roll never noticed.
fn visits(present: [Day], pupil: Pupil, side: Side, year: Year) -> List<Span> {
  claim every visit in result { present.has(visit.from) and present.has(visit.to) }
  claim if days.are_in_order(present) {
    every day in present {
      any visit in result { visit.has(day) }
    }
  }

  claim every day: Day {
    if days.are_in_order(present) and is_amid(day, present, pupil.present.at(side.other())) {
      result is [only] and only.has(day)
    }
  }

  var found = List<Span>()
  for at, day in present {
    invariant if at > 0
        and days.are_in_order(present)
        and is_amid(present[0], present, pupil.present.at(side.other())) {
      found is [only] and only.from == present[0] and only.to == present[at - 1]
    }

    invariant (at == 0) == found.is_empty()

    if found.last() is some(visit) and not was_away(visit.to + 1, day - 1, pupil, side, year) {
      found[found.size - 1].to = day
    } else {
      found.push(Span { from: day, to: day })
    }
  }

  found
}

fn was_away(from: Day, to: Day, pupil: Pupil, side: Side, year: Year) -> Bool {
  attended(pupil, side.other(), from, to) and year.times_taken(side, from, to) >= long_absence
}

fn attended(pupil: Pupil, side: Side, from: Day, to: Day) -> Bool {
  pupil.present.at(side).any(day => from <= day <= to)
}

// A few missed days at either end of an enrollment are ordinary absence, or a part-time pupil's
// days elsewhere. Only when a full-time pupil changes schools does the attended day always rule.
fn first_day(visit: Span, claimed: Span, pupil: Pupil, side: Side, year: Year) -> Day {
  claim result <= visit.from
  claim if is_move(pupil, side.other(), year) and pupil.present.at(side).has(visit.from) {
    result == visit.from
  }

  has_moved = nearest_share(pupil.recorded_at(side), visit.from) == full
    and attended(pupil, side.other(), year.span().from, visit.from)
    and not attended(
      pupil,
      side.other(),
      visit.from + 1,
      min(visit.to, visit.from + sharing_window),
    )
  missed = year.times_taken(side, claimed.from, visit.from - 1)
  if has_moved or missed >= long_absence { visit.from } else { min(claimed.from, visit.from) }
}

fn last_day(visit: Span, claimed: Span, pupil: Pupil, side: Side, year: Year) -> Day {
  claim result >= visit.to
  claim if is_move(pupil, side, year) and pupil.present.at(side).has(visit.to) {
    result == visit.to
  }

  has_moved = nearest_share(pupil.recorded_at(side), visit.to) == full
    and attended(pupil, side.other(), visit.to, year.span().to)
    and not attended(pupil, side.other(), max(visit.from, visit.to - sharing_window), visit.to - 1)
  missed = year.times_taken(side, visit.to + 1, claimed.to)
  if has_moved or missed >= long_absence { visit.to } else { max(claimed.to, visit.to) }
}

// Where the two shares still come to too much, they're cut to how the child's time was spent.
fn divide_contested_days(edit shares: Both<List<Int>>, pupil: Pupil, whole: Span) {
  proved require are_daily(shares, whole)

  claim are_daily(shares, whole)
  claim every day in whole.from..=whole.to {
    is_divided(pupil, day, shares_on(day, old shares, whole), shares_on(day, shares, whole))
  }

  claim every day in whole.from..=whole.to {
    if is_only_day_at_both(day, pupil, old shares, whole) {
      shares_on(day, shares, whole) == Both { first: 50, second: 50 }
    }
  }

  contested = whole.days().filter(day => {
    shares.first[day - whole.from] + shares.second[day - whole.from] > full
  })

  runs = days.runs(contested)
  prove days.are_in_order(contested)
  prove every run in runs { whole.from <= run.from and run.to <= whole.to } by {
    prove contested.has(run.from) and contested.has(run.to)
  }

  for done, run in runs {
    invariant shares.first.size == whole.size() and shares.second.size == whole.size()
    invariant every it in runs[..done] {
      every day in it.from..=it.to {
        is_divided(pupil, day, shares_on(day, old shares, whole), shares_on(day, shares, whole))
      }
    }

    invariant every day in whole.from..=whole.to {
      shares_on(day, shares, whole) == shares_on(day, old shares, whole)
        or any it in runs[..done] { it.has(day) }
    }

    invariant every it in runs[..done] {
      every day in it.from..=it.to {
        if is_only_day_at_both(day, pupil, old shares, whole) {
          shares_on(day, shares, whole) == Both { first: 50, second: 50 }
        }
      }
    }

    prove every day in run.from..=run.to {
      if run.from < run.to { not is_only_day_at_both(day, pupil, old shares, whole) }
    } by {
      if day > run.from { prove contested.has(day - 1) } else { prove contested.has(day + 1) }
    }

    divide_run(edit shares, run, first_schools_portion(pupil, run), whole)
  }
}

fn divide_run(edit shares: Both<List<Int>>, run: Span, portion: Int, whole: Span) {
  proved require shares.first.size == whole.size() and shares.second.size == whole.size()

  claim shares.first.size == whole.size() and shares.second.size == whole.size()
  claim every day in whole.from..=whole.to {
    if run.has(day) {
      is_cut(shares_on(day, old shares, whole), portion, shares_on(day, shares, whole))
    } else {
      shares_on(day, shares, whole) == shares_on(day, old shares, whole)
    }
  }

  for at in run.from - whole.from..=run.to - whole.from {
    if portion == 0 {
      shares.first[at] = 0
    } else if portion == full {
      shares.second[at] = 0
    } else {
      // Neither school is given more than it claimed.
      shares.first[at] = portion.clamp(full - shares.second[at], shares.first[at])
      shares.second[at] = full - shares.first[at]
    }
  }
}

spec fn is_cut(claimed: Both<Int>, portion: Int, given: Both<Int>) -> Bool {
  if portion == 0 { return given.first == 0 and given.second == claimed.second }
  if portion == full { return given.first == claimed.first and given.second == 0 }
  given.first == min(max(portion, full - claimed.second), claimed.first)
    and given.first + given.second == full
}

// Both schools had the child and claim them in full, and no other date is contested.
spec fn is_only_day_at_both(day: Day, pupil: Pupil, shares: Both<List<Int>>, whole: Span) -> Bool {
  was_at_both(day, pupil)
    and shares_on(day, shares, whole) == Both { first: full, second: full }
    and (day == whole.from
      or shares.first[day - 1 - whole.from] + shares.second[day - 1 - whole.from] <= full)
    and (day == whole.to
      or shares.first[day + 1 - whole.from] + shares.second[day + 1 - whole.from] <= full)
}

spec fn was_at_both(day: Day, pupil: Pupil) -> Bool {
  every side: Side {
    days.are_in_order(pupil.present.at(side)) and pupil.present.at(side).has(day)
  }
}

spec fn shares_on(day: Day, shares: Both<List<Int>>, whole: Span) -> Both<Int> {
  Both { first: shares.first[day - whole.from], second: shares.second[day - whole.from] }
}

// The shares fit, and are cut only if they didn't. A school that had the child keeps some.
spec fn is_divided(pupil: Pupil, day: Day, claimed: Both<Int>, given: Both<Int>) -> Bool {
  if claimed.first + claimed.second <= full { return given == claimed }
  given.first + given.second <= full and every side: Side {
    0 <= given.at(side) <= claimed.at(side)
      and (given.at(side) > 0 or not pupil.present.at(side).has(day))
  }
}

// If the child attended neither school in that time, it goes to the one that saw them last.
fn first_schools_portion(pupil: Pupil, run: Span) -> Int {
  claim 0 <= result <= full
  claim every day in pupil.present.first {
    if run.has(day) { result > 0 }
  }

  claim every day in pupil.present.second {
    if run.has(day) { result < full }
  }

  claim if run.from == run.to and was_at_both(run.from, pupil) { result == 50 }

  counts = sides.both(side => pupil.present.at(side).count(day => run.has(day)))
  if counts.first == 0 and counts.second == 0 {
    seen = sides.both(
      side => pupil.present.at(side).last_where(day => day < run.from) else Day.min_value()
    )
    return if seen.first >= seen.second { full } else { 0 }
  }

  if counts.first == 0 { return 0 }
  if counts.second == 0 { return full }
  exact = counts.first * full / (counts.first + counts.second)
  ((exact + share_step / 2) / share_step * share_step).clamp(share_step, full - share_step)
}

fn gathered(shares: Both<List<Int>>, year: Year) -> List<Stay> {
  proved require are_daily(shares, year.span())

  claim every side: Side {
    every day: Day {
      follows(result, shares.at(side), year.span().from, day, side, year)
    }
  }

  dates = year.span().days()
  first = as_stays(shares.first, dates, :first, year)
  second = as_stays(shares.second, dates, :second, year)
  found = (first[..] + second[..]).sorted_by(stay => stay.span.from)
  prove every day: Day {
    share_at(found, :first, day) == share_at(first, :first, day)
      and share_at(found, :second, day) == share_at(second, :second, day)
  } by {
    prove share_at(second, :first, day) == 0 and share_at(first, :second, day) == 0
  }

  found
}

// Each school has a share for each date.
spec fn are_daily(shares: Both<List<Int>>, whole: Span) -> Bool {
  every side: Side {
    shares.at(side).size == whole.size() and every share in shares.at(side) { 0 <= share <= full }
  }
}

// Gathers equal shares into stays, each of which begins and ends on a school day.
fn as_stays(shares: [Int], dates: [Day], side: Side, year: Year) -> List<Stay> {
  proved require shares.size == dates.size > 0 and every at, day in dates { day == dates[0] + at }
  proved require every share in shares { 0 <= share <= full }

  claim every stay in result { stay.side == side }
  claim every day: Day { follows(result, shares, dates[0], day, side, year) }

  var found = List<Stay>(), is_unbroken = false
  for at, day in dates {
    invariant every stay in found { stay.side == side }
    invariant every it: Day { follows(found, shares[..at], dates[0], it, side, year) }
    invariant if is_unbroken {
      found.last() is some(last)
        and dates[0] <= last.span.to < dates[0] + at
        and (every it in last.span.to - dates[0]..at { shares[it] == last.share })
        and every stay in found { stay.span.to <= last.span.to }
    }

    invariant every stay in found { stay.span.to < dates[0] + at }

    if at > 0 and shares[at] != shares[at - 1] { is_unbroken = false }
    share = Share.of(shares[at]) else continue
    if not year.is_open(side, day) { continue }

    if is_unbroken {
      found[found.size - 1].span.to = day
    } else {
      found.push(Stay { side, span: Span { from: day, to: day }, share })
    }

    is_unbroken = true
  }

  found
}

// The stays give the date its share. On a day off, they may give it nothing.
spec fn follows(list: [Stay], shares: [Int], start: Day, day: Day, side: Side, year: Year) -> Bool {
  share = if start <= day < start + shares.size { shares[day - start] } else { 0 }
  share_at(list, side, day) == share
    or share_at(list, side, day) == 0 and not year.is_open(side, day)
}
