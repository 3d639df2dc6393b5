// The children that a school says it has had. `newer_roll` has what a later file does to them.
import json { Json }
import text_search
import ./days { Day, Span }
import ./sides { Side }
import ./stays { Share, Stay }

// One row of a roll. It has no end while the child is still enrolled.
pub data Enrollment {
  from: Day,
  to: Day?,
  share: Share,
  note: Text = "",
  // It's none if an earlier version saved the row, and `old_saves` couldn't tell which it was.
  id: Text? = none,
}

// A row whose id isn't known may have had any of its child's.
pub fn Enrollment.may_have_id(self, id: Str) -> Bool { @id is none or @id == id }

pub fn Enrollment.has_ended_by(self, day: Day) -> Bool { @to is some(last) and last < day }

// A child who comes back may be given a new id, so the key is their name and birth date.
pub data Child {
  key: Text,
  name: Text,
  born: Day,
  // `mark_owners` says how these fit with the former ids, the rows' ids and a folder's reuses.
  ids: List<Text>,
  enrollments: List<Enrollment>,
  // The rows that they had when a roll left them out, which aren't counted unless they come back.
  last_rows: List<Enrollment> = [],
  // The keys that they had before a newer roll corrected their name or birth date.
  earlier_keys: List<Text> = [],
  // What their key would be, if another child on the roll hadn't had that one before them.
  taken_key: Text? = none,
  // The ids that newer rolls have changed, and have given to nobody else.
  former_ids: List<Text> = [],
}

pub Child is Json { last_rows as "dropped_rows" }

// The words of a name in a fixed order, so that "NÚÑEZ, José" has the same as "Jose Nunez".
pub fn name_words(name: Str) -> List<Text> {
  var plain = text_search.fold(name)
  for mark in ["'", "’", "."] { plain = plain.replace(mark, "") }
  for mark in [",", "-", "\u{a0}"] { plain = plain.replace(mark, " ") }

  var words = List<Text>()
  for word in plain.words() { words.push(word) }
  words.sorted()
}

pub fn key_for(name: Str, born: Day) -> Text { "{name_words(name).join("-")}-{days.date(born)}" }

// The child's enrollments, cut to the dates that the school's calendar covers.
pub fn Child.stays(self, side: Side, year: Span) -> List<Stay> {
  claim every stay in result { stay.side == side }
  claim every day: Day {
    stays.total_on(result, day) == if year.has(day) { @claimed_on(day) } else { 0 }
  }

  @enrollments.filter_map(enrollment => {
    span = try Span.of(max(enrollment.from, year.from), min(enrollment.to else year.to, year.to))
    Stay { side, span, share: enrollment.share }
  })
}

// The same for the rows that they had when a roll left them out.
pub fn Child.last_stays(self, side: Side, year: Span) -> List<Stay> {
  Child { ..self, enrollments: @last_rows }.stays(side, year)
}

// What the child's rows on the roll come to on a date.
pub spec fn Child.claimed_on(self, day: Day) -> Int {
  @enrollments.sum(it => if it.from <= day <= (it.to else day) { it.share } else { 0 })
}

// The newest roll doesn't have the child, who's still followed. `left_out` says what that means.
pub fn Child.is_left_out(self) -> Bool { @enrollments.is_empty() }

// The children whom the newest roll has.
pub fn enrolled(children: [Child]) -> List<Child> { children.filter(it => not it.is_left_out()) }

// The child's rows, counted or not.
pub fn Child.rows(self) -> List<Enrollment> { @last_rows + @enrollments }

// The ids that the child has had, and that no roll has since given to someone else.
pub fn Child.all_ids(self) -> List<Text> { @ids + @former_ids }

// Every id that's on the roll, or was on an earlier one. Each stays with its last holder.
pub fn known_ids(children: [Child]) -> List<Text> { children.flat_map(child => child.all_ids()) }

// The key of the child's name and birth date, by which a newer roll knows them.
pub fn Child.name_key(self) -> Str {
  if @taken_key is some(key) { key } else { @key }
}

pub fn Child.has_had(self, key: Str) -> Bool { @key == key or @earlier_keys.any(it => it == key) }

// A newer roll may have corrected a child's name or their birth date.
pub fn Child.is_same_as(self, other: Child) -> Bool {
  claim if @name_key() == other.name_key() { result }
  claim if (any id in @ids { other.ids.has(id) })
      and (@born == other.born or name_words(@name) == name_words(other.name)) {
    result
  }

  claim if result {
    @name_key() == other.name_key() or any id in @ids { other.ids.has(id) }
  }

  @name_key() == other.name_key()
    or @ids.any(id => other.ids.has(id))
      and (@born == other.born or name_words(@name) == name_words(other.name))
}

pub spec fn has_keys_of(later: Child, child: Child) -> Bool {
  every key: Text {
    if child.has_had(key) { later.has_had(key) }
  }
}

// No child has a key that another has, or once had.
pub spec fn has_own_keys(children: [Child]) -> Bool {
  every at, child in children {
    every other_at, other in children { at == other_at or not other.has_had(child.key) }
  }
}
