// Brings what an earlier version of the page saved up to date, once, as it's read. Two things can't
// always be made up: a row's id, and the last rows of a child who was already left out.
import json
import ./days { Day }
import ./records { Folder, Records }
import ./mark_owners { Reuse, Reuses }
import ./roll { Child, Enrollment }
import ./sides { Side }

// Gives none if the text can't be read.
pub fn read(text: Str) -> Records? {
  var files = try json.try_decode<Records>(text)
  for side in Side.all { bring_up_to_date(edit files.folders.at(side)) }
  files
}

// A roll with no reuses is from an earlier version, which may not have saved its rows' ids either.
fn bring_up_to_date(edit folder: Folder) {
  claim if old folder.reuses is not none { identical(folder, old folder) }

  if folder.reuses is not none or folder.roll.is_empty() { return }
  folder.roll = folder.roll.map(with_row_ids)
  folder.reuses = reuses_shown_by_rows(folder.roll)
}

// The child's ids are in the order of their rows. So they tell each row's if there's just one, or
// one for each.
fn with_row_ids(child: Child) -> Child {
  claim result == Child { ..child, enrollments: result.enrollments }
  claim result.enrollments.size == child.enrollments.size
  claim every at, row in child.enrollments { is_same_row(result.enrollments[at], row) }

  (ids, rows) = (child.ids, child.enrollments)
  can_tell = rows.all(row => row.id is none) and (ids.size == 1 or ids.size == rows.size)
  if not can_tell { return child }
  enrollments = List.filled_by(rows.size, at => {
    Enrollment { ..rows[at], id: ids[if ids.size == 1 { 0 } else { at }] }
  })

  Child { ..child, enrollments }
}

spec fn is_same_row(later: Enrollment, row: Enrollment) -> Bool {
  later.from == row.from
    and later.to == row.to
    and later.share == row.share
    and (row.id is none or later.id == row.id)
}

// A child who lost an id may still have rows that show it. Where none does, all of the id's marks
// stay with its last holder.
fn reuses_shown_by_rows(children: [Child]) -> Reuses {
  var turns = Map<Text, List<(Day, Text)>>()
  for child in children {
    for row in child.rows() {
      if row.id is some(id) and not child.all_ids().has(id) {
        turns.get_or_insert(id, []).push((row.from, child.key))
      }
    }
  }

  var found = Reuses()
  for holder in children {
    for id in holder.ids {
      earlier = (turns.get(id) else continue).sorted()
      found[id] = List.filled_by(earlier.size, at => Reuse {
        from: earlier.get(at + 1)?.0 else mark_owners.first_day(holder, id, []),
        earlier_keys: [earlier[at].1],
      })
    }
  }

  found
}
