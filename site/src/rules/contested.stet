// Divides the dates on which both schools' shares, as their marks bear them out, come to too much.
import ./daily_shares { are_daily }
import ./days { Day, Span }
import ./pupil { Pupil }
import ./sides { Both, Side }
import ./stays { full }

// Shared time is proposed in steps of this many percent.
const share_step = 10

// The shares are cut to how the child's time was spent.
pub fn divide(edit shares: Both<List<Int>>, pupil: Pupil, whole: Span) {
  proved require are_daily(shares, whole)

  claim are_daily(shares, whole)
  claim every day in whole.from..=whole.to {
    is_divided(pupil, day, shares_on(day, old shares, whole), shares_on(day, shares, whole))
  }

  claim every day in whole.from..=whole.to {
    if is_only_day_at_both(day, pupil, old shares, whole) {
      shares_on(day, shares, whole) == Both { first: 50, second: 50 }
    }
  }

  over = whole.days().filter(day => {
    shares.first[day - whole.from] + shares.second[day - whole.from] > full
  })

  runs = days.runs(over)
  prove days.are_in_order(over)
  prove every run in runs { whole.from <= run.from and run.to <= whole.to } by {
    prove over.has(run.from) and over.has(run.to)
  }

  for done, run in runs {
    invariant every it in runs[..done] {
      every day in it.from..=it.to {
        is_divided(pupil, day, shares_on(day, old shares, whole), shares_on(day, shares, whole))
      }
    }

    invariant every day in whole.from..=whole.to {
      shares_on(day, shares, whole) == shares_on(day, old shares, whole)
        or any it in runs[..done] { it.has(day) }
    }

    invariant every it in runs[..done] {
      every day in it.from..=it.to {
        if is_only_day_at_both(day, pupil, old shares, whole) {
          shares_on(day, shares, whole) == Both { first: 50, second: 50 }
        }
      }
    }

    prove every day in run.from..=run.to {
      if run.from < run.to { not is_only_day_at_both(day, pupil, old shares, whole) }
    } by {
      if day > run.from { prove over.has(day - 1) } else { prove over.has(day + 1) }
    }

    divide_run(edit shares, run, first_schools_portion(pupil, run), whole)
  }

  // A date that's in no run was left alone, and its shares already fit.
  prove every day in whole.from..=whole.to {
    is_divided(pupil, day, shares_on(day, old shares, whole), shares_on(day, shares, whole))
  } by {
    if runs.find_where(it => it.has(day)) is none { prove not over.has(day) }
  }
}

fn divide_run(edit shares: Both<List<Int>>, run: Span, portion: Int, whole: Span) {
  proved require shares.first.size == whole.size() and shares.second.size == whole.size()

  claim shares.first.size == whole.size() and shares.second.size == whole.size()
  claim every day in whole.from..=whole.to {
    if run.has(day) {
      is_apportioned(shares_on(day, old shares, whole), portion, shares_on(day, shares, whole))
    } else {
      shares_on(day, shares, whole) == shares_on(day, old shares, whole)
    }
  }

  for at in run.from - whole.from..=run.to - whole.from {
    if portion == 0 {
      shares.first[at] = 0
    } else if portion == full {
      shares.second[at] = 0
    } else {
      // Neither school is given more than it claimed.
      shares.first[at] = portion.clamp(full - shares.second[at], shares.first[at])
      shares.second[at] = full - shares.first[at]
    }
  }
}

spec fn is_apportioned(claimed: Both<Int>, portion: Int, given: Both<Int>) -> Bool {
  if portion == 0 { return given.first == 0 and given.second == claimed.second }
  if portion == full { return given.first == claimed.first and given.second == 0 }
  given.first == min(max(portion, full - claimed.second), claimed.first)
    and given.first + given.second == full
}

// Both schools had the child and claim them in full, and neither the day before nor after is
// contested.
spec fn is_only_day_at_both(day: Day, pupil: Pupil, shares: Both<List<Int>>, whole: Span) -> Bool {
  was_at_both(day, pupil)
    and shares_on(day, shares, whole) == Both { first: full, second: full }
    and (day == whole.from
      or shares.first[day - 1 - whole.from] + shares.second[day - 1 - whole.from] <= full)
    and (day == whole.to
      or shares.first[day + 1 - whole.from] + shares.second[day + 1 - whole.from] <= full)
}

spec fn was_at_both(day: Day, pupil: Pupil) -> Bool {
  every side: Side {
    days.are_in_order(pupil.present.at(side)) and pupil.present.at(side).has(day)
  }
}

spec fn shares_on(day: Day, shares: Both<List<Int>>, whole: Span) -> Both<Int> {
  Both { first: shares.first[day - whole.from], second: shares.second[day - whole.from] }
}

// The shares fit, and are cut only if they didn't. A school that had the child keeps some.
spec fn is_divided(pupil: Pupil, day: Day, claimed: Both<Int>, given: Both<Int>) -> Bool {
  if claimed.first + claimed.second <= full { return given == claimed }
  given.first + given.second <= full and every side: Side {
    0 <= given.at(side) <= claimed.at(side)
      and (given.at(side) > 0 or not pupil.present.at(side).has(day))
  }
}

// If the child attended neither school in that time, it goes to the one that saw them last.
fn first_schools_portion(pupil: Pupil, run: Span) -> Int {
  claim 0 <= result <= full
  claim every day in pupil.present.first {
    if run.has(day) { result > 0 }
  }

  claim every day in pupil.present.second {
    if run.has(day) { result < full }
  }

  claim if run.from == run.to and was_at_both(run.from, pupil) { result == 50 }

  counts = sides.both(side => pupil.present.at(side).count(day => run.has(day)))
  if counts.first == 0 and counts.second == 0 {
    seen = sides.both(
      side => pupil.present.at(side).last_where(day => day < run.from) else Day.min_value()
    )
    return if seen.first >= seen.second { full } else { 0 }
  }

  if counts.first == 0 { return 0 }
  if counts.second == 0 { return full }
  exact = counts.first * full / (counts.first + counts.second)
  ((exact + share_step / 2) / share_step * share_step).clamp(share_step, full - share_step)
}
