// Proposes a pupil's stays from the days that they actually attended. Nothing here is trusted: a
// proposal goes through `Plan.of` like anything that the clerk types.
import ./contested
import ./daily_shares
import ./days { Day, Span }
import ./handover { belongs_at, has_begun_marking, is_amid, is_handed_over, is_move }
import ./left_out
import ./pupil { Pupil }
import ./sides { Side }
import ./stays { Share, Stay, full, share_at }
import ./year { Year, long_absence }

// A child who's back at the other school within this many dates is shared, and hasn't moved.
const sharing_window = 14

pub fn propose(pupil: Pupil, year: Year) -> List<Stay> {
  // It never comes to more than one enrollment.
  claim every day: Day {
    share_at(result, :first, day) + share_at(result, :second, day) <= 100
  }

  // No school loses a day on which it had the child.
  claim if pupil.is_sound(year) {
    every side: Side {
      every day in pupil.present.at(side) { share_at(result, side, day) > 0 }
    }
  }

  // When a full-time pupil moves, the last and the first day attended decide, whatever the rolls
  // say.
  claim every old_school: Side {
    every day: Day {
      if is_move(pupil.as_enrolled(), old_school, year)
          and has_begun_marking(old_school.other(), day - 1, year) {
        is_handed_over(result, day, pupil.as_enrolled(), old_school, year)
      }
    }
  }

  // A school whose roll has left the child out gets nothing after their last day there.
  claim every side: Side {
    every day: Day {
      if pupil.has_last_stays(side) and every seen in pupil.present.at(side) { seen < day } {
        share_at(result, side, day) == 0
      }
    }
  }

  enrolled = pupil.as_enrolled()
  borne_out = sides.both(side => borne_out_shares(enrolled, side, year))
  var shares = copy borne_out
  contested.divide(edit shares, enrolled, year.span())
  shares = left_out.kept_to_attendance(shares, borne_out, pupil, year.span())
  daily_shares.gathered(shares, year)
}

// A school is never proposed more for leaving a child out of its roll.
pub proof fn leaving_out_adds_nothing(pupil: Pupil, year: Year, side: Side, day: Day) {
  require pupil.has_last_stays(side), year.is_open(side, day)

  claim if propose(pupil, year) returns now and propose(pupil.as_enrolled(), year) returns then {
    share_at(now, side, day) <= share_at(then, side, day)
  }
}

// No span goes past the move: the old school's end by its last day attended, and the new school's
// begin no sooner than its first.
spec fn stops_at_move(span: Span, pupil: Pupil, side: Side, year: Year) -> Bool {
  (if is_move(pupil, side, year) {
    pupil.present.at(side).last() is some(last) and span.to <= last
  })
    and (if is_move(pupil, side.other(), year) {
      pupil.present.at(side).first() is some(first) and span.from >= first
    })
}

// For each date of the year, the share that a school's own marks support.
fn borne_out_shares(pupil: Pupil, side: Side, year: Year) -> List<Int> {
  claim result.size == year.span().size() and every share in result { 0 <= share <= full }
  claim if pupil.is_sound(year) {
    every day: Day {
      if belongs_at(side, day, pupil, year) {
        year.span().has(day) and result[day - year.span().from] > 0
      }
    }
  }

  claim if every stay in pupil.recorded { stay.share == full } {
    every share in result { share == 0 or share == full }
  }

  claim every at, share in result {
    day = year.span().from + at
    if share > 0 and has_begun_marking(side, day, year) {
      stops_at_move(Span { from: day, to: day }, pupil, side, year)
    }
  }

  recorded = pupil.recorded_at(side)
  attended = attended_spans(pupil, side, year)
  marks_begin = year.marked_days.at(side).first() else Day.max_value()

  year.span().days().map(day => {
    claimed = claimed_share(recorded, day)
    if day < marks_begin { return claimed }
    if not attended.any(span => span.has(day)) { return 0 }
    if claimed > 0 { claimed } else { nearest_share(recorded, day) }
  })
}

fn claimed_share(recorded: [Stay], day: Day) -> Int {
  claim 0 <= result <= full
  claim if every stay in recorded { stay.share == full } { result == 0 or result == full }

  min(stays.total_on(recorded, day), full)
}

fn distance(span: Span, day: Day) -> Int { max(max(span.from - day, day - span.to), 0) }

fn nearest_share(recorded: [Stay], day: Day) -> Share {
  recorded.min_by(stay => distance(stay.span, day))?.share else full
}

// The roll's dates, moved to the days that were attended wherever the two really disagree.
fn attended_spans(pupil: Pupil, side: Side, year: Year) -> List<Span> {
  claim if pupil.is_sound(year) {
    every day: Day {
      if belongs_at(side, day, pupil, year) {
        any span in result { span.has(day) }
      }
    }
  }

  claim every span in result { stops_at_move(span, pupil, side, year) }

  claims = unbroken_claims(pupil.recorded_at(side), side, year)

  // Only the marks can speak for a child whose rows are all outside this school's calendar, or whom
  // an earlier version left out without saving their last rows. A child who was never on this roll
  // has no marks here, and so gets nothing.
  if claims.is_empty() { return visits(pupil.present.at(side), pupil, side, year) }

  claims.flat_map(claimed => attended_under(claimed, claims, pupil, side, year))
}

fn nearest(claims: [Span], day: Day) -> Span? {
  claim if result is some(found) { claims.has(found) } else { claims.is_empty() }

  claims.min_by(it => distance(it, day))
}

// The same for one of the roll's claims, going by the days that are nearer to it than to the
// others.
fn attended_under(
  claimed: Span,
  claims: [Span],
  pupil: Pupil,
  side: Side,
  year: Year,
) -> List<Span> {
  claim if pupil.is_sound(year) {
    every day in pupil.present.at(side) {
      if nearest(claims, day) == claimed {
        any span in result { span.has(day) }
      }
    }
  }

  claim if pupil.is_sound(year) and claims == [claimed] {
    every day: Day {
      if is_amid(day, pupil.present.at(side), pupil.present.at(side.other())) {
        any span in result { span.has(day) }
      }
    }
  }

  claim if is_made_of(claimed, pupil.recorded_at(side)) {
    every span in result { stops_at_move(span, pupil, side, year) }
  }

  present = pupil.present.at(side).filter(day => nearest(claims, day) == claimed)

  // With no marks to go by, the roll stands.
  if present.is_empty() and year.count_marked_days(side, claimed.from, claimed.to) == 0 {
    // It can't reach past a move, since that would put a marked day inside it.
    prove if is_made_of(claimed, pupil.recorded_at(side)) {
      stops_at_move(claimed, pupil, side, year)
    } by {
      prove every day in year.marked_days.at(side) { not claimed.has(day) }
    }

    return [claimed]
  }

  visits(present, pupil, side, year).map(visit => Span {
    from: first_day(visit, claimed, pupil, side, year),
    to: last_day(visit, claimed, pupil, side, year),
  })
}

// Joins the rows that have no school day between them, as when only the share changes.
fn unbroken_claims(recorded: [Stay], side: Side, year: Year) -> List<Span> {
  claim result.size <= recorded.size and every span in result { is_made_of(span, recorded) }

  var joined = List<Span>()
  for stay in recorded.sorted_by(stay => stay.span.from) {
    if joined.last() is some(last)
        and not has_school_day(last.to + 1, stay.span.from - 1, side, year) {
      joined[joined.size - 1] = last.joined(stay.span)
    } else {
      joined.push(stay.span)
    }
  }

  joined
}

// It begins with one of the stays, and ends with one.
spec fn is_made_of(span: Span, recorded: [Stay]) -> Bool {
  (any stay in recorded { stay.span.from == span.from and stay.span.to <= span.to })
    and any stay in recorded { stay.span.to == span.to and stay.span.from >= span.from }
}

fn has_school_day(from: Day, to: Day, side: Side, year: Year) -> Bool {
  Span.of(from, to) is some(span) and span.days().any(day => year.is_open(side, day))
}

// Splits attendance wherever the child spent a long absence at the other school, and so finds a
// move there and back that the roll never noticed.
fn visits(present: [Day], pupil: Pupil, side: Side, year: Year) -> List<Span> {
  claim every visit in result { present.has(visit.from) and present.has(visit.to) }
  claim if days.are_in_order(present) {
    every day in present {
      any visit in result { visit.has(day) }
    }
  }

  claim every day: Day {
    if days.are_in_order(present) and is_amid(day, present, pupil.present.at(side.other())) {
      result is [only] and only.has(day)
    }
  }

  var found = List<Span>()
  for at, day in present {
    invariant if at > 0
        and days.are_in_order(present)
        and is_amid(present[0], present, pupil.present.at(side.other())) {
      found is [only] and only.from == present[0] and only.to == present[at - 1]
    }

    if found.last() is some(visit) and not was_away(visit.to + 1, day - 1, pupil, side, year) {
      found[found.size - 1].to = day
    } else {
      found.push(Span { from: day, to: day })
    }
  }

  found
}

fn was_away(from: Day, to: Day, pupil: Pupil, side: Side, year: Year) -> Bool {
  attended(pupil, side.other(), from, to)
    and year.count_marked_days(side, from, to) >= long_absence
    and year.marked_days.at(side)
      .any(day => from <= day <= to and not is_part_time(pupil, side, day))
}

// The school has part of the pupil and the rolls agree, so time at the other school is expected.
fn is_part_time(pupil: Pupil, side: Side, day: Day) -> Bool {
  0 < share_at(pupil.recorded, side, day) < full and stays.total_on(pupil.recorded, day) <= full
}

fn attended(pupil: Pupil, side: Side, from: Day, to: Day) -> Bool {
  pupil.present.at(side).any(day => from <= day <= to)
}

// A few missed days at either end of an enrollment are ordinary absence, or a part-time pupil's
// days elsewhere. Only when a full-time pupil changes schools does the attended day always rule.
fn first_day(visit: Span, claimed: Span, pupil: Pupil, side: Side, year: Year) -> Day {
  claim result <= visit.from
  claim if is_move(pupil, side.other(), year) and pupil.present.at(side).has(visit.from) {
    result == visit.from
  }

  has_moved = nearest_share(pupil.recorded_at(side), visit.from) == full
    and attended(pupil, side.other(), year.span().from, visit.from)
    and not attended(
      pupil,
      side.other(),
      visit.from + 1,
      min(visit.to, visit.from + sharing_window),
    )
  missed = year.count_marked_days(side, claimed.from, visit.from - 1)
  if has_moved or missed >= long_absence { visit.from } else { min(claimed.from, visit.from) }
}

fn last_day(visit: Span, claimed: Span, pupil: Pupil, side: Side, year: Year) -> Day {
  claim result >= visit.to
  claim if is_move(pupil, side, year) and pupil.present.at(side).has(visit.to) {
    result == visit.to
  }

  has_moved = nearest_share(pupil.recorded_at(side), visit.to) == full
    and attended(pupil, side.other(), visit.to, year.span().to)
    and not attended(pupil, side.other(), max(visit.from, visit.to - sharing_window), visit.to - 1)
  missed = year.count_marked_days(side, visit.to + 1, claimed.to)
  if has_moved or missed >= long_absence { visit.to } else { max(claimed.to, visit.to) }
}
