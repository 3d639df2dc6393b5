// Says whose each mark is, by its id and date. Marks stay under the id that they were loaded with,
// whatever the rolls do with it, so it makes no difference when they were loaded.
//
// An id's last holder has it in just one of two lists, and its earlier holders are in `Reuses`:
// - `Child.ids` are the ones that are shown: those on the newest roll that had the child, and those
//   of the earlier rows that they've kept.
// - `Child.former_ids` were changed by a newer roll, and are kept only to find the child's marks.
// - Once a roll gives an id to someone else, it leaves both lists, and is one of the child's
//   `lost_ids`. The folder's `Reuses` then say from which date its marks are the new holder's.
//
// `owns` goes by those three alone. `Enrollment.id` is the id that was on a row, and settles which
// ids are still shown, and the date of a reuse. `Pupil.has_lost_id` is worked out from the reuses,
// and isn't saved. Only loading a roll changes any of this: `newer_roll.updated` writes the two
// lists, and then `updated` here writes the reuses.
import json { Json }
import ./days { Day }
import ./register { Mark, Register }
import ./roll { Child }

// A roll gave an id to another child, whose marks begin on this date.
pub data Reuse {
  from: Day,
  // Who had it until then. There's just one, unless a roll had made two children of one.
  earlier_keys: List<Text>,
}

pub Reuse is Json

// For each id that has changed hands, the times that it did, in the order of the rolls.
pub type Reuses = Map<Text, List<Reuse>>

fn Reuse.was_from(self, child: Child) -> Bool { @earlier_keys.any(key => child.has_had(key)) }

// The keys of whoever had an id on a date, or none if that's whoever has it now. It was given to
// them by the latest reuse that had begun by then, and taken from them by the next.
fn keys_on(id: Text, day: Day, reuses: Reuses) -> read List<Text>? {
  history = try reuses.get(id)
  next = if history.find_last_where(it => it.from <= day) is some(at) { at + 1 } else { 0 }
  (try history.get(next)).earlier_keys
}

// Whether a mark under an id, on a date, is the child's.
pub fn owns(child: Child, id: Text, day: Day, reuses: Reuses) -> Bool {
  keys = keys_on(id, day, reuses) else return child.ids.has(id) or child.former_ids.has(id)
  keys.any(key => child.has_had(key))
}

// The child's ids that a roll has given to someone else.
fn lost_ids(child: Child, reuses: Reuses) -> List<Text> {
  claim every id: Text {
    result.has(id) == (reuses.get(id) is some(history) and any it in history { it.was_from(child) })
  }

  var found = List<Text>()
  for id, history in reuses {
    if history.any(it => it.was_from(child)) { found.push(id) }
  }

  found
}

pub fn has_lost_id(child: Child, reuses: Reuses) -> Bool { not lost_ids(child, reuses).is_empty() }

// Those of the dates on which the child has the mark.
pub fn dates_for_child(
  child: Child,
  mark: Mark,
  dates: [Day],
  marks: Register,
  reuses: Reuses,
) -> List<Day> {
  claim every day: Day {
    result.has(day) == (dates.has(day) and has_mark(child, day, mark, marks, reuses))
  }

  claim if days.are_in_order(dates) { days.are_in_order(result) }

  ids = child.all_ids() + lost_ids(child, reuses)
  marked = marks.dates_for_ids(mark, ids, dates)
  if not ids.any(id => reuses.has(id)) {
    prove every id: Text {
      every day: Day { owns(child, id, day, reuses) == ids.has(id) }
    }

    return marked
  }

  prove every id: Text {
    every day: Day {
      if owns(child, id, day, reuses) { ids.has(id) }
    }
  }

  marked.filter(day => {
    ids.any(id => marks.mark_on(id, day) == mark and owns(child, id, day, reuses))
  })
}

pub spec fn has_mark(child: Child, day: Day, mark: Mark, marks: Register, reuses: Reuses) -> Bool {
  any id: Text {
    marks.has_mark(id, day, mark) and owns(child, id, day, reuses)
  }
}

// The reuses once a newer roll has been merged with the earlier one.
pub fn updated(take reuses: Reuses, earlier: [Child], newer: [Child], merged: [Child]) -> Reuses {
  // Giving an id to a newcomer never moves a mark from before the newcomer's first row.
  claim every id: Text {
    every day: Day {
      if is_before_newcomer(id, day, earlier, merged) and any it in newer { it.ids.has(id) } {
        every child in earlier { keeps_mark(child, id, day, old reuses, result) }
      }
    }
  }

  keys = keys_by_id(earlier)
  given = newer.flat_map(child => child.ids)
  for done, id in given {
    invariant every it: Text {
      every day: Day {
        if is_before_newcomer(it, day, earlier, merged) {
          keys_on(it, day, reuses)
            == (keys_on(it, day, old reuses)
              else if given[..done].has(it) { keys.get(it) } else { none })
        }
      }
    }

    holder = merged.first_where(it => it.ids.has(id)) else panic("a roll's children keep their ids")
    pass_on(edit reuses, id, keys.get(id) else continue, holder, merged)
  }

  prove every child in newer {
    every id in child.ids { given.has(id) }
  }

  prove every child in earlier {
    every id: Text {
      if child.ids.has(id) or child.former_ids.has(id) {
        keys.get(id) is some(it) and it.has(child.key)
      }
    }
  }

  reuses
}

// If it was the child's, it still is, whatever the roll has done to their record.
spec fn keeps_mark(child: Child, id: Text, day: Day, before: Reuses, after: Reuses) -> Bool {
  every later: Child {
    if roll.has_keys_of(later, child) and owns(child, id, day, before) {
      owns(later, id, day, after)
    }
  }
}

spec fn is_before_newcomer(id: Text, day: Day, earlier: [Child], merged: [Child]) -> Bool {
  every holder in merged {
    if holder.ids.has(id) {
      (any it in earlier {
        (it.ids + it.former_ids).has(id) and not holder.has_had(it.key)
      }) and begins_after(day, holder)
    }
  }
}

spec fn begins_after(day: Day, child: Child) -> Bool {
  day < Day.max_value() and every row in child.last_rows + child.enrollments { day < row.from }
}

fn keys_by_id(children: [Child]) -> Map<Text, List<Text>> {
  claim every child in children {
    every id in child.ids + child.former_ids {
      result.get(id) is some(keys) and keys.has(child.key)
    }
  }

  var found = Map<Text, List<Text>>()
  for child in children {
    for id in child.all_ids() { found.get_or_insert(id, []).push(child.key) }
  }

  found
}

fn pass_on(
  edit reuses: Reuses,
  id: Text,
  earlier_keys: List<Text>,
  holder: Child,
  children: [Child],
) {
  claim every other: Text {
    other == id or identical(reuses.get(other), (old reuses).get(other))
  }

  claim every day: Day {
    if begins_after(day, holder) and any key in earlier_keys { not holder.has_had(key) } {
      keys_on(id, day, reuses) == some(keys_on(id, day, old reuses) else earlier_keys)
    }
  }

  if not earlier_keys.all(key => holder.has_had(key)) {
    edit history = reuses.get_or_insert(id, [])
    history.push(Reuse { from: first_day(holder, id, history), earlier_keys })
  } else if edit reuses.get(id) is some(history) {
    redate(edit history, first_day(holder, id, history), children)
  }
}

// The holder's first row may have been corrected. A later one may also be just a new spell, so it
// hands days back only to a child who hadn't left.
fn redate(edit history: List<Reuse>, from: Day, children: [Child]) {
  last = history.last() else return
  if from < last.from or from > last.from and children.any(it => had_not_left(it, last)) {
    history[history.size - 1].from = from
  }
}

fn had_not_left(child: Child, reuse: Reuse) -> Bool {
  reuse.was_from(child) and child.rows().any(row => not row.has_ended_by(reuse.from))
}

// When the holder's first row under the id begins, which is never if they have none. If they've had
// the id before, their rows from that time are passed over, or they'd take the marks of whoever had
// it in between.
pub fn first_day(holder: Child, id: Text, history: [Reuse]) -> Day {
  claim every day: Day {
    if begins_after(day, holder) { day < result }
  }

  lost_on = history.last_where(it => it.was_from(holder))?.from else Day.min_value()
  holder.rows()
      .filter(row => row.may_have_id(id) and not row.has_ended_by(lost_on))
      .map(row => row.from)
      .min()
    else Day.max_value()
}

// A newer absence for a child replaces that day's mark under an id that they used to have.
// Otherwise a "present" that was loaded before their id changed couldn't be corrected.
pub fn superseded(
  take marks: Register,
  newer: Register,
  children: [Child],
  reuses: Reuses,
) -> Register {
  claim differ_only_where_corrected(old marks, result, newer, children, reuses)

  for child in children {
    invariant differ_only_where_corrected(old marks, marks, newer, children, reuses)

    for former in child.former_ids + lost_ids(child, reuses) {
      invariant differ_only_where_corrected(old marks, marks, newer, children, reuses)

      marks.erase(
        former,
        newer.span.days().filter(day => corrects(newer, child, former, day, reuses)),
      )
    }
  }

  marks
}

fn corrects(newer: Register, child: Child, former: Text, day: Day, reuses: Reuses) -> Bool {
  child.ids.any(id => newer.mark_on(id, day) == Mark.absent and owns(child, id, day, reuses))
    and not child.ids.has(former)
    and owns(child, former, day, reuses)
}

// The mark is under a child's old id, and the newer marks have that child absent on that date.
pub spec fn is_corrected(
  id: Text,
  day: Day,
  newer: Register,
  children: [Child],
  reuses: Reuses,
) -> Bool {
  any child in children {
    owns(child, id, day, reuses)
      and not child.ids.has(id)
      and has_mark(child, day, :absent, newer, reuses)
  }
}

spec fn differ_only_where_corrected(
  one: Register,
  other: Register,
  newer: Register,
  children: [Child],
  reuses: Reuses,
) -> Bool {
  one.span == other.span and every id: Text {
    every day: Day {
      every mark: Mark {
        if not is_corrected(id, day, newer, children, reuses) {
          one.has_mark(id, day, mark) == other.has_mark(id, day, mark)
        }
      }
    }
  }
}
