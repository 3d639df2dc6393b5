// Merges a newer roll with the children that a school had: who's the same child, who has been
// corrected or left out, and which of their earlier rows, ids and keys they keep.
import ./roll { Child, Enrollment, has_keys_of, has_own_keys }

// A child whom the earlier roll had enrolled isn't a correction of someone else. Twins share a
// birth date, so if one left and the other got their id, the first would otherwise vanish.
fn is_corrected_to(child: Child, other: Child, enrolled: Set<Text>) -> Bool {
  child.is_same_as(other) and not enrolled.has(other.name_key())
}

fn name_keys(children: [Child]) -> Set<Text> {
  Set.of(children.map<Text>(child => child.name_key()))
}

fn enrolled_keys(children: [Child]) -> Set<Text> {
  claim every child: Child { result.has(child.name_key()) == is_enrolled(child, children) }

  name_keys(roll.enrolled(children))
}

// The earlier children whom the newer roll doesn't have, even under a corrected name or birth date.
pub fn left_out(earlier: [Child], newer: [Child]) -> List<Child> {
  claim every child in result { earlier.has(child) }
  claim every child in earlier {
    result.has(child) == not any other in newer { becomes(child, other, earlier, newer) }
  }

  (in_use, enrolled) = (name_keys(newer), enrolled_keys(earlier))
  earlier.filter(child => {
    not in_use.has(child.name_key())
      and not newer.any(other => is_corrected_to(child, other, enrolled))
  })
}

// Each child whom the newer roll gives another name or birth date, and who they become.
pub fn corrections(earlier: [Child], newer: [Child]) -> List<(Child, Child)> {
  claim every child in earlier {
    every other in newer {
      result.has((child, other))
        == (becomes(child, other, earlier, newer) and child.name_key() != other.name_key())
    }
  }

  (in_use, enrolled) = (name_keys(newer), enrolled_keys(earlier))
  var found = List<(Child, Child)>()
  for done, child in earlier {
    invariant every it: Child {
      every other: Child {
        found.has((it, other))
          == (earlier[..done].has(it)
            and not in_use.has(it.name_key())
            and newer.has(other)
            and is_corrected_to(it, other, enrolled))
      }
    }

    if in_use.has(child.name_key()) { continue }
    found += newer
      .filter(other => is_corrected_to(child, other, enrolled))
      .map(other => (child, other))
  }

  found
}

// Many offices export only the pupils that they have today. So a child whom the newer roll leaves
// out is kept, with no enrollments, or loading it would take them off the list of unconfirmed
// arrivals. And one who's on it keeps the rows that had ended before their first on it.
pub fn updated(earlier: [Child], newer: [Child]) -> List<Child> {
  claim every child in newer {
    any kept in result { is_built_on(kept, child) }
  }

  // A child who comes back loses no row that had ended, nor its id unless that's now another's.
  claim every child in earlier {
    every other in newer {
      if becomes(child, other, earlier, newer) {
        any kept in result {
          is_built_on(kept, other) and keeps_rows(kept, child, other, newer)
        }
      }
    }
  }

  // A child whose id is changed still has the marks under the old one, unless it's now another's.
  claim every child in earlier {
    every other in newer {
      if becomes(child, other, earlier, newer) {
        any kept in result { is_built_on(kept, other) and keeps_ids(kept, child, newer) }
      }
    }
  }

  // Every key stays with its child, and passes to nobody else.
  claim every child in earlier {
    any kept in result { child.is_same_as(kept) and has_keys_of(kept, child) }
  }

  claim every kept in result {
    every key in kept.earlier_keys {
      any child in earlier { child.has_had(key) and child.is_same_as(kept) }
    }
  }

  // A child is never taken for another who was enrolled beside them, whatever ids the two are
  // given.
  claim every child in earlier {
    if every other in newer { is_enrolled(other, earlier) or not child.is_same_as(other) } {
      any kept in result { kept.name_key() == child.name_key() }
    }
  }

  claim has_own_keys(result)

  gone = left_out(earlier, newer)
  merged = with_their_past(earlier, newer) + gone.map(child => as_left_out(child, newer))
  prove every child in earlier {
    any kept in merged { child.is_same_as(kept) and remembers(kept, child) }
  } by {
    if newer.find_where(other => becomes(child, other, earlier, newer)) is none
        and gone.find(child) is some(at) {
      prove child.is_same_as(merged[newer.size + at]) and remembers(merged[newer.size + at], child)
    }
  }

  prove every child in gone {
    any kept in merged { kept.name_key() == child.name_key() }
  }

  prove every kept in merged {
    every key in kept.earlier_keys {
      any child in earlier { child.has_had(key) and child.is_same_as(kept) }
    }
  }

  told_apart(merged)
}

fn as_left_out(child: Child, newer: [Child]) -> Child {
  // If their id has been given to someone else, its marks would make it seem that they're back.
  Child {
    ..child,
    ids: child.ids.filter(id => is_free(id, newer)),
    former_ids: child.former_ids.filter(id => is_free(id, newer)),
    enrollments: [],
    last_rows: child.rows(),
    earlier_keys: all_keys([child]),
  }
}

fn is_free(id: Text, children: [Child]) -> Bool { not children.any(child => child.ids.has(id)) }

// The files can't tell a return from a corrected date, so every row that had ended is kept.
fn with_rows_of(child: Child, before: [Child], newer: [Child]) -> Child {
  claim is_built_on(result, child)
  claim every it in before { keeps_rows(result, it, child, newer) }
  claim every it in before { keeps_ids(result, it, newer) }

  ended = before.flat_map(it => it.rows()).filter(row => ends_before(row, child))
  ids = before
    .flat_map(it => it.ids)
    .filter(id => { ended.any(row => row.may_have_id(id)) and is_free(id, newer) })

  former_ids =
    before.flat_map(it => it.all_ids()).filter(id => not ids.has(id) and is_free(id, newer))
  Child { ..child, ids: ids + child.ids, former_ids, enrollments: ended + child.enrollments }
}

fn ends_before(row: Enrollment, child: Child) -> Bool {
  row.to is some(last) and child.enrollments.all(it => last < it.from) and not child.is_left_out()
}

// It has the name and birth date of the child on the newer roll, and all of their rows and ids.
spec fn is_built_on(kept: Child, child: Child) -> Bool {
  kept.name_key() == child.name_key()
    and kept.name == child.name
    and kept.born == child.born
    and (every id in child.ids { kept.ids.has(id) })
    and kept.enrollments.size >= child.enrollments.size
    and kept.enrollments[kept.enrollments.size - child.enrollments.size..] == child.enrollments
    and (every row in kept.enrollments[..kept.enrollments.size - child.enrollments.size] {
      had_ended(row, child)
    })
}

spec fn had_ended(row: Enrollment, child: Child) -> Bool {
  row.to is some(last)
    and child.enrollments.size > 0
    and every it in child.enrollments { last < it.from }
}

spec fn keeps_rows(kept: Child, earlier: Child, child: Child, newer: [Child]) -> Bool {
  every row in earlier.last_rows + earlier.enrollments {
    if had_ended(row, child) {
      kept.enrollments.has(row)
        and if row.id is some(id) and earlier.ids.has(id) {
          kept.ids.has(id) or any other in newer { other.ids.has(id) }
        }
    }
  }
}

spec fn keeps_ids(kept: Child, earlier: Child, newer: [Child]) -> Bool {
  every id in earlier.ids + earlier.former_ids {
    kept.ids.has(id) or kept.former_ids.has(id) or any other in newer { other.ids.has(id) }
  }
}

spec fn differ_only_in_keys(one: Child, other: Child) -> Bool {
  one.name_key() == other.name_key()
    and one.name == other.name
    and one.born == other.born
    and one.ids == other.ids
    and one.former_ids == other.former_ids
    and one.enrollments == other.enrollments
}

spec fn is_enrolled(child: Child, children: [Child]) -> Bool {
  any it in children {
    it.name_key() == child.name_key() and not it.enrollments.is_empty()
  }
}

// A child who's still there by name is that child, and isn't also whoever has their id now.
spec fn becomes(child: Child, other: Child, earlier: [Child], newer: [Child]) -> Bool {
  if any it in newer { it.name_key() == child.name_key() } {
    other.name_key() == child.name_key()
  } else {
    child.is_same_as(other) and not is_enrolled(other, earlier)
  }
}

spec fn remembers(later: Child, child: Child) -> Bool {
  every key: Text {
    if child.has_had(key) { later.earlier_keys.has(key) }
  }
}

fn with_their_past(earlier: [Child], newer: [Child]) -> List<Child> {
  claim result.size == newer.size
  claim every at, child in newer { is_built_on(result[at], child) }
  claim every at, child in newer {
    every it in earlier {
      if becomes(it, child, earlier, newer) { keeps_rows(result[at], it, child, newer) }
    }
  }

  claim every at, child in newer {
    every it in earlier {
      if becomes(it, child, earlier, newer) { remembers(result[at], it) }
    }
  }

  claim every at, child in newer {
    every it in earlier {
      if becomes(it, child, earlier, newer) { keeps_ids(result[at], it, newer) }
    }
  }

  claim every at, child in newer {
    every key in result[at].earlier_keys {
      any it in earlier { it.has_had(key) and it.is_same_as(child) }
    }
  }

  (in_use, enrolled) = (name_keys(newer), enrolled_keys(earlier))
  gone = earlier.filter(it => not in_use.has(it.name_key()))
  newer.map(child => {
    before = earlier.filter(it => it.name_key() == child.name_key())
      + gone.filter(it => is_corrected_to(it, child, enrolled))

    // Whoever becomes this child is among those, and so has their rows, ids and keys passed on.
    prove every it in earlier {
      if becomes(it, child, earlier, newer) { before.has(it) }
    }

    // And nobody else is, so no other child's keys are passed on.
    prove every it in before { earlier.has(it) and it.is_same_as(child) }

    Child { ..with_rows_of(child, before, newer), earlier_keys: all_keys(before) }
  })
}

fn all_keys(children: [Child]) -> List<Text> {
  claim every key: Text {
    result.has(key) == any child in children { child.has_had(key) }
  }

  children.flat_map(child => child.earlier_keys + [child.key])
}

// Decisions are filed by key. So a child who has the name and birth date that were corrected on
// another's record gets a key of their own, or settling either would overwrite the other.
fn told_apart(take children: List<Child>) -> List<Child> {
  claim has_own_keys(result)
  claim result.size == (old children).size
  claim every at, child in old children { differ_only_in_keys(child, result[at]) }
  claim every at, child in old children {
    every key: Text {
      result[at].earlier_keys.has(key) == (child.earlier_keys.has(key) and key != result[at].key)
    }
  }

  for at in 0..children.size {
    invariant every done in 0..at { not is_anothers(children[done].key, done, children) }

    var key = copy children[at].key
    while is_anothers(key, at, children) { key.add("+") }

    edit child = children[at]
    if key != child.key { child.taken_key = child.name_key() }
    child.earlier_keys.retain(it => it != key)
    child.key = key
  }

  children
}

fn is_anothers(key: Str, own: Int, children: [Child]) -> Bool {
  claim result == any at, child in children { at != own and child.has_had(key) }

  for at, child in children {
    if at != own and child.has_had(key) { return true }
  }

  false
}
