// Marks stay under the id that they were loaded with, even once a roll has changed it. These are
// the two times when that would give a wrong count.
import ./days { Day }
import ./register { Mark, Register }
import ./roll { Child }

// A newer mark for a child replaces that day's under an id that they used to have. Otherwise a
// "present" that was loaded before their id changed couldn't be corrected.
pub fn superseded(take marks: Register, newer: Register, children: [Child]) -> Register {
  claim differ_only_under_former_ids(old marks, result, children)

  for child in children {
    invariant differ_only_under_former_ids(old marks, marks, children)

    for former in child.former_ids {
      if not marks.has_id(former) { continue }
      kept = marks.span.days().map(day => {
        if child.ids.any(id => newer.mark_on(id, day) is not none) { return none }
        marks.mark_on(former, day)
      })

      marks.set_marks(former, kept)
    }
  }

  marks
}

// A child keeps their marks under an id that an earlier roll changed, even if this one gives it to
// a newcomer. Those from before the newcomer's first row move to the id that the child has now.
pub fn refiled(take marks: Register, earlier: [Child], merged: [Child]) -> Register {
  for child in earlier {
    for former in child.former_ids {
      newcomer =
        merged.first_where(it => it.ids.has(former) and not it.has_had(child.key)) else continue
      arrival = newcomer.enrollments.map(row => row.from).min() else continue
      own = merged.first_where(it => it.has_had(child.key))?.ids.last() else continue
      if marks.has_id(former) { move(edit marks, former, own, arrival) }
    }
  }

  marks
}

fn move(edit marks: Register, from: Text, to: Text, until: Day) {
  dates = marks.span.days()
  left = dates.map(day => if day < until { none } else { marks.mark_on(from, day) })
  joined = dates.map(day => {
    (moved, own) = (marks.mark_on(from, day), marks.mark_on(to, day))
    if day < until and (moved == Mark.present or own is none) { moved } else { own }
  })

  marks.set_marks(from, left)
  marks.set_marks(to, joined)
}

pub spec fn is_former(id: Text, children: [Child]) -> Bool {
  any child in children { child.former_ids.has(id) }
}

spec fn differ_only_under_former_ids(one: Register, other: Register, children: [Child]) -> Bool {
  one.span == other.span and every id: Text {
    every day: Day {
      every mark: Mark {
        is_former(id, children) or one.has_mark(id, day, mark) == other.has_mark(id, day, mark)
      }
    }
  }
}
