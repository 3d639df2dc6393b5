// Proposes a pupil's stays from the days that they actually attended. Nothing here is trusted: a
// proposal goes through `Plan.of` like anything that the clerk types.
import ./days { Day, Span }
import ./pupil { Pupil }
import ./sides { Both, Side }
import ./stays { Share, Stay, full }
import ./year { Year, long_absence }

// A child who's back at the other school within this many dates is shared, and hasn't moved.
const sharing_window = 14

// Shared time is proposed in steps of this many percent.
const share_step = 10

pub fn propose(pupil: Pupil, year: Year) -> List<Stay> {
  dates = year.span().days()
  var shares = sides.both(side => borne_out_shares(pupil, side, year))
  divide_contested_days(edit shares, pupil, year.span())
  Side.all
    .flat_map(side => as_stays(shares.at(side), dates, side, year))
    .sorted_by(stay => stay.span.from)
}

// For each date of the year, the share that a school's own marks support.
fn borne_out_shares(pupil: Pupil, side: Side, year: Year) -> List<Int> {
  recorded = pupil.recorded_at(side)
  attended = attended_spans(pupil, side, year)
  marks_begin = year.taken.at(side).first() else Day.max_value()

  year.span().days().map(day => {
    claimed = min(stays.total_on(recorded, day), full)
    if day < marks_begin { return claimed }
    if not attended.any(span => span.has(day)) { return 0 }
    if claimed > 0 { claimed } else { nearest_share(recorded, day) }
  })
}

fn distance(span: Span, day: Day) -> Int { max(max(span.from - day, day - span.to), 0) }

fn nearest_share(recorded: [Stay], day: Day) -> Share {
  recorded.min_by(stay => distance(stay.span, day))?.share else full
}

// The roll's dates, moved to the days that were attended wherever the two really disagree.
fn attended_spans(pupil: Pupil, side: Side, year: Year) -> List<Span> {
  claims = unbroken_claims(pupil.recorded_at(side), side, year)
  if claims.is_empty() { return visits(pupil.present.at(side), pupil, side, year) }

  claims.flat_map(claimed => {
    present =
      pupil.present.at(side).filter(day => claims.min_by(it => distance(it, day)) == claimed)

    // With no marks to go by, the roll stands.
    if present.is_empty() and year.times_taken(side, claimed.from, claimed.to) == 0 {
      return [claimed]
    }

    visits(present, pupil, side, year).map(visit => Span {
      from: first_day(visit, claimed, pupil, side, year),
      to: last_day(visit, claimed, pupil, side, year),
    })
  })
}

// Joins the rows that have no school day between them, as when only the share changes.
fn unbroken_claims(recorded: [Stay], side: Side, year: Year) -> List<Span> {
  var joined = List<Span>()
  for stay in recorded.sorted_by(stay => stay.span.from) {
    if joined.last() is some(last)
        and not has_school_day(last.to + 1, stay.span.from - 1, side, year) {
      joined[joined.size - 1] = last.joined(stay.span)
    } else {
      joined.push(stay.span)
    }
  }

  joined
}

fn has_school_day(from: Day, to: Day, side: Side, year: Year) -> Bool {
  Span.of(from, to) is some(span) and span.days().any(day => year.is_open(side, day))
}

// Splits attendance wherever the child spent a long absence at the other school, and so finds a
// move there and back that the roll never noticed.
fn visits(present: [Day], pupil: Pupil, side: Side, year: Year) -> List<Span> {
  var found = List<Span>()
  for day in present {
    if found.last() is some(visit) and not was_away(visit.to + 1, day - 1, pupil, side, year) {
      found[found.size - 1].to = day
    } else {
      found.push(Span { from: day, to: day })
    }
  }

  found
}

fn was_away(from: Day, to: Day, pupil: Pupil, side: Side, year: Year) -> Bool {
  attended(pupil, side.other(), from, to) and year.times_taken(side, from, to) >= long_absence
}

fn attended(pupil: Pupil, side: Side, from: Day, to: Day) -> Bool {
  pupil.present.at(side).any(day => from <= day <= to)
}

// A few missed days at either end of an enrollment are ordinary absence, or a part-time pupil's
// days elsewhere. Only when a full-time pupil changes schools does the attended day always rule.
fn first_day(visit: Span, claimed: Span, pupil: Pupil, side: Side, year: Year) -> Day {
  has_moved = nearest_share(pupil.recorded_at(side), visit.from) == full
    and attended(pupil, side.other(), year.span().from, visit.from)
    and not attended(
      pupil,
      side.other(),
      visit.from + 1,
      min(visit.to, visit.from + sharing_window),
    )
  missed = year.times_taken(side, claimed.from, visit.from - 1)
  if has_moved or missed >= long_absence { visit.from } else { min(claimed.from, visit.from) }
}

fn last_day(visit: Span, claimed: Span, pupil: Pupil, side: Side, year: Year) -> Day {
  has_moved = nearest_share(pupil.recorded_at(side), visit.to) == full
    and attended(pupil, side.other(), visit.to, year.span().to)
    and not attended(pupil, side.other(), max(visit.from, visit.to - sharing_window), visit.to - 1)
  missed = year.times_taken(side, visit.to + 1, claimed.to)
  if has_moved or missed >= long_absence { visit.to } else { max(claimed.to, visit.to) }
}

// Where the two shares still come to too much, they're cut to how the child's time was spent.
fn divide_contested_days(edit shares: Both<List<Int>>, pupil: Pupil, whole: Span) {
  contested = whole.days().filter(day => {
    shares.first[day - whole.from] + shares.second[day - whole.from] > full
  })

  for run in days.runs(contested) {
    portion = first_schools_portion(pupil, run)
    for at in run.from - whole.from..=run.to - whole.from {
      if portion == 0 {
        shares.first[at] = 0
      } else if portion == full {
        shares.second[at] = 0
      } else {
        // Neither school is given more than it claimed.
        shares.first[at] = portion.clamp(full - shares.second[at], shares.first[at])
        shares.second[at] = full - shares.first[at]
      }
    }
  }
}

// If the child attended neither school in that time, it goes to the one that saw them last.
fn first_schools_portion(pupil: Pupil, run: Span) -> Int {
  counts = sides.both(side => pupil.present.at(side).count(day => run.has(day)))
  if counts.first == 0 and counts.second == 0 {
    seen = sides.both(
      side => pupil.present.at(side).last_where(day => day < run.from) else Day.min_value()
    )
    return if seen.first >= seen.second { full } else { 0 }
  }

  if counts.first == 0 { return 0 }
  if counts.second == 0 { return full }
  exact = counts.first * full / (counts.first + counts.second)
  ((exact + share_step / 2) / share_step * share_step).clamp(share_step, full - share_step)
}

// Gathers equal shares into stays, each of which begins and ends on a school day.
fn as_stays(shares: [Int], dates: [Day], side: Side, year: Year) -> List<Stay> {
  var found = List<Stay>(), is_unbroken = false
  for at, day in dates {
    if at > 0 and shares[at] != shares[at - 1] { is_unbroken = false }
    share = Share.of(shares[at]) else continue
    if not year.is_open(side, day) { continue }

    if is_unbroken {
      found[found.size - 1].span.to = day
    } else {
      found.push(Stay { side, span: Span { from: day, to: day }, share })
    }

    is_unbroken = true
  }

  found
}
