// The children that a school says it has had.
import json { Json }
import text_search
import ./days { Day, Span }
import ./sides { Side }
import ./stays { Share, Stay }

// One row of a roll. It has no end while the child is still enrolled.
pub data Enrollment { from: Day, to: Day?, share: Share, note: Text = "" }

// A child who comes back may be given a new id, so the key is their name and birth date.
pub data Child {
  key: Text,
  name: Text,
  born: Day,
  ids: List<Text>,
  enrollments: List<Enrollment>,
  // The keys that they had before a newer roll corrected their name or birth date.
  earlier_keys: List<Text> = [],
}

pub Child is Json

// The words of a name in a fixed order, so that "NÚÑEZ, José" has the same as "Jose Nunez".
pub fn name_words(name: Str) -> List<Text> {
  var plain = text_search.fold(name)
  for mark in ["'", "’", "."] { plain = plain.replace(mark, "") }
  for mark in [",", "-", "\u{a0}"] { plain = plain.replace(mark, " ") }

  var words = List<Text>()
  for word in plain.words() { words.push(word) }
  words.sorted()
}

pub fn key_for(name: Str, born: Day) -> Text { "{name_words(name).join("-")}-{days.date(born)}" }

// The child's enrollments, cut to the dates that the school's calendar covers.
pub fn Child.stays(self, side: Side, year: Span) -> List<Stay> {
  @enrollments.filter_map(enrollment => {
    span = try Span.of(max(enrollment.from, year.from), min(enrollment.to else year.to, year.to))
    Stay { side, span, share: enrollment.share }
  })
}

// A newer roll may have corrected a child's name or their birth date.
fn Child.is_same_as(self, other: Child) -> Bool {
  claim if @key == other.key { result }
  claim if result {
    @key == other.key or any id in @ids { other.ids.has(id) }
  }

  @key == other.key
    or @ids.any(id => other.ids.has(id)) and (@born == other.born or @name == other.name)
}

// A child whom the earlier roll had enrolled isn't a correction of someone else. Twins share a
// birth date, so if one left and the other got their id, the first would otherwise vanish.
fn Child.is_corrected_to(self, other: Child, enrolled: Set<Text>) -> Bool {
  @is_same_as(other) and not enrolled.has(other.key)
}

fn enrolled_keys(children: [Child]) -> Set<Text> {
  Set.of(children.filter(child => not child.enrollments.is_empty()).map(child => child.key))
}

pub fn left_out(earlier: [Child], newer: [Child]) -> List<Child> {
  (in_use, enrolled) = (Set.of(newer.map(child => child.key)), enrolled_keys(earlier))
  earlier.filter(child => {
    not in_use.has(child.key) and not newer.any(other => child.is_corrected_to(other, enrolled))
  })
}

// Many offices export only the pupils that they have today. So a child whom the newer roll leaves
// out is kept, with no enrollments, or loading it would take them off the list of unconfirmed
// arrivals.
pub fn updated(earlier: [Child], newer: [Child]) -> List<Child> {
  claim every child in newer {
    any kept in result { kept == Child { ..child, earlier_keys: kept.earlier_keys } }
  }

  claim every child in earlier {
    any kept in result { child.is_same_as(kept) }
  }

  // A child is never taken for another who was enrolled beside them, whatever ids the two are
  // given.
  claim every child in earlier {
    if every other in newer { is_enrolled(other, earlier) or not child.is_same_as(other) } {
      any kept in result { kept.key == child.key }
    }
  }

  with_earlier_keys(earlier, newer) + left_out(earlier, newer).map(child => {
    // If their id has been given to someone else, its marks would make it seem that they're back.
    ids = child.ids.filter(id => not newer.any(other => other.ids.has(id)))
    Child { ..child, ids, enrollments: [] }
  })
}

spec fn is_enrolled(child: Child, children: [Child]) -> Bool {
  any it in children { it.key == child.key and not it.enrollments.is_empty() }
}

fn with_earlier_keys(earlier: [Child], newer: [Child]) -> List<Child> {
  (in_use, enrolled) = (Set.of(newer.map(child => child.key)), enrolled_keys(earlier))
  corrected = earlier.filter(it => not in_use.has(it.key) or not it.earlier_keys.is_empty())
  newer.map(child => {
    keys = corrected
      .filter(
        it => it.key == child.key or it.is_corrected_to(child, enrolled) and not in_use.has(it.key)
      )
      .flat_map(it => it.earlier_keys + [it.key])
    Child { ..child, earlier_keys: keys.filter(key => key != child.key) }
  })
}
