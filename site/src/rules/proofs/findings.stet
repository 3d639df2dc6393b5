// What's proved of the findings across a change to the records.
part of findings

import ../closures

// Whether a file is loaded, marks are removed, or a day is closed or opened, and whatever the clerk
// then says of who is who, a missing child is still missing, and last seen no earlier, unless the
// marks have them present on a later day.
pub proof fn stays_listed(
  before: Records,
  after: Records,
  earlier: Findings,
  later: Findings,
  missing: [Pupil],
  then: Departure,
  side: Side,
) {
  // `Findings.of` and `Records.apply` claim these.
  require earlier.follow_from(before), after.follows(before, missing), later.follow_from(after)
  require earlier.departed.has(then), missing.has(then.pupil)

  // The child is followed by their record at the school that saw them last, if either did.
  require then.last_seen is none or then.last_seen?.side == side

  claim if then.pupil.records.at(side) is some(child) {
    any pupil in later.pupils {
      pupil.records.at(side) is some(now)
        and now.has_had(child.key)
        and (is_seen_after(then, pupil)
          or any it in later.departed { it.pupil == pupil and keeps_date(then, it) })
    }
  }

  if then.pupil.records.at(side) is some(child) {
    spec listing = listings.Listing { side, key: child.key, last_seen: then.last_seen?.day }

    // The change saved this listing, and the child's record goes on answering to it.
    prove after.listed.has(listing)
    prove before.folders.at(side).roll.has(child)
    prove any pupil in later.pupils { listing.is_of(pupil) }

    prove every it in later.departed {
      if listing.is_of(it.pupil) { keeps_date(then, it) }
    } by {
      if listing.is_of(it.pupil) and then.last_seen is some(seen) {
        prove listings.was_at(side, seen.day, it.pupil, after.listed)
      }
    }
  }
}

spec fn is_seen_after(then: Departure, pupil: Pupil) -> Bool {
  any side: Side {
    any day in pupil.present.at(side) {
      if then.last_seen is some(seen) { seen.day < day }
    }
  }
}

spec fn keeps_date(then: Departure, now: Departure) -> Bool {
  if then.last_seen is some(seen) { now.last_seen is some(kept) and kept.day >= seen.day }
}

// Closing a day and opening it again leaves both schools' files, and every case, as they were. The
// counts come from those cases and that year.
pub proof fn opening_undoes_closing(
  before: Records,
  side: Side,
  closure: closures.Closure,
  missing: [Pupil],
  missing_while_closed: [Pupil],
  answers: [Answer],
) {
  spec after = closed_and_opened(before, side, closure, missing, missing_while_closed)
  claim identical(after.folders, before.folders)
  claim if Findings.of(before, answers) returns then and Findings.of(after, answers) returns now {
    now.progress == then.progress
  }
}

spec fn closed_and_opened(
  before: Records,
  side: Side,
  closure: closures.Closure,
  missing: [Pupil],
  missing_while_closed: [Pupil],
) -> Records {
  var files = before
  files.apply(side, :close_day(closure), missing) catch _ { return files }
  files.apply(side, :open_day(closure.day), missing_while_closed) catch _ { return files }
  files
}

proof fn count_as_everyone(pupils: [Pupil], files: Records) {
  require every child: Child {
    pupils.count(pupil => pupil.records.first == child)
        == files.folders.first.roll.count(it => it == child)
      and pupils.count(pupil => pupil.records.second == child)
        == files.folders.second.roll.count(it => it == child)
  }

  claim has_everyone(pupils, files)
}
