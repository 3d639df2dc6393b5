// Finds the children who are on both rolls. The same name and birth date make a pair, and anything
// less is a question for the clerk, since it could as well be twins.
import json { Json }
import ./days { Day }
import ./roll { Child }
import ./sides { Both, Side }

// What the clerk said of two children, who are known by their keys.
pub data Answer { keys: Both<Text>, is_same: Bool }
pub Answer is Json

pub data Question { children: Both<Child>, likeness: Likeness }

pub table Likeness | reason: Str {
  similar_name     | "They have the same birth date, and part of a name in common."
  similar_birth    | "They have the same name, and birth dates that could differ by a slip."
  same_id          | "They have the same birth date and the same id."
  same_name_and_id | "They have the same name and the same id, but different birth dates."
  matched_before   | "They matched before a newer roll corrected a name or a birth date."
}

pub fn Question.keys(self) -> Both<Text> {
  Both { first: @children.first.key, second: @children.second.key }
}

// With none, the earlier answer is taken back.
pub fn record(edit answers: List<Answer>, keys: Both<Text>, is_same: Bool?) {
  claim every it: Answer {
    answers.has(it) == if it.keys == keys { is_same == it.is_same } else { (old answers).has(it) }
  }

  answers.retain(earlier => earlier.keys != keys)
  if is_same is some(given) { answers.push(Answer { keys, is_same: given }) }
}

// The keys of a pair's children, where "" is for no partner.
pub fn keys_of(pair: Both<Child?>) -> Both<Text> {
  Both { first: pair.first?.key else "", second: pair.second?.key else "" }
}

// The clerk has said that the two are one child, or they're namesakes whom nobody has told apart.
pub spec fn are_one(keys: Both<Text>, answers: [Answer]) -> Bool {
  (any answer in answers { answer.keys == keys and answer.is_same })
    or keys.first == keys.second and every answer in answers { answer.keys != keys }
}

// Every child on either roll ends up in just one pair, with or without a partner.
pub fn pair(rolls: Both<List<Child>>, answers: [Answer]) -> List<Both<Child?>> {
  claim result.count(found => found.first is not none) == rolls.first.size
  claim result.count(found => found.second is not none) == rolls.second.size
  claim every child: Child {
    result.count(found => found.first == child) == rolls.first.count(it => it == child)
      and result.count(found => found.second == child) == rolls.second.count(it => it == child)
  }

  claim every found in result { found.first is not none or found.second is not none }

  // Two children are never made one on a guess.
  claim every found in result {
    found.first is none or found.second is none or are_one(keys_of(found), answers)
  }

  // Nor are two who are one child both left without a partner, whatever else has been answered.
  claim every one in result {
    every other in result {
      if one.second is none and other.first is none {
        not are_one(Both { first: keys_of(one).first, second: keys_of(other).second }, answers)
      }
    }
  }

  var pairs = rolls.first.map(child => Both<Child?> { first: child, second: none })
  for child in rolls.second {
    if find_partner(pairs, child, answers) is some(at) {
      pairs[at].second = child
    } else {
      pairs.push(Both { first: none, second: child })
    }
  }

  pairs
}

fn find_partner(pairs: [Both<Child?>], child: Child, answers: [Answer]) -> Size? {
  claim if result is some(at) { at < pairs.size and pairs[at].second is none }
  claim if result is some(at) {
    pairs[at].first is some(it) and are_one(Both { first: it.key, second: child.key }, answers)
  }

  claim if result is none {
    every found in pairs {
      if found.second is none and found.first is some(it) {
        not are_one(Both { first: it.key, second: child.key }, answers)
      }
    }
  }

  partner_keys(child, answers)
    .filter_map(key => pairs.find_where(found => found.second is none and found.first?.key == key))
    .first()
}

// The keys to look for on the first roll, given a child on the second. The clerk's latest yes comes
// first, but it may be about a name that the roll no longer has.
fn partner_keys(child: Child, answers: [Answer]) -> List<Text> {
  claim every key: Text {
    result.has(key) == are_one(Both { first: key, second: child.key }, answers)
  }

  about_child = answers.filter(answer => answer.keys.second == child.key)
  var keys =
    about_child.filter(answer => answer.is_same).map(answer => answer.keys.first).reversed()
  if not about_child.any(answer => answer.keys.first == child.key) { keys.push(child.key) }
  keys
}

// Every pair that a child may have been in, by its children's keys, where "" is for no partner. A
// pair that the clerk has split isn't one of them.
pub fn possible_pairs(child: Child, side: Side, answers: [Answer]) -> List<Both<Text>> {
  claim every keys in result { child.has_had(keys.at(side)) }
  claim every keys: Both<Text> {
    if child.has_had(keys.at(side)) {
      result.has(keys) == (keys.at(side.other()) == "" or are_one(keys, answers))
    }
  }

  (child.earlier_keys + [child.key]).flat_map(key => pairs_under(key, side, answers))
}

// No pupil is looked for under the keys that another pupil has now, if `newer_roll.updated` made
// the roll.
pub proof fn keys_are_not_shared(
  rolls: Both<List<Child>>,
  answers: [Answer],
  side: Side,
  one: Size,
  other: Size,
) {
  require roll.has_own_keys(rolls.at(side)), every child in rolls.at(side) { not child.has_had("") }
  require pair(rolls, answers) returns _

  spec pairs = pair(rolls, answers)

  require one != other, one < pairs.size, other < pairs.size

  claim if pairs[other].at(side) is some(child) {
    not possible_pairs(child, side, answers).has(keys_of(pairs[one]))
  }

  if pairs[one].at(side) is some(first) and pairs[other].at(side) is some(second) {
    prove every child: Child {
      pairs.count(it => it.at(side) == child) == rolls.at(side).count(it => it == child)
    } by {
      cases side
    }

    prove rolls.at(side).has(first) and rolls.at(side).has(second)
    prove rolls.at(side).count(it => it == first) <= 1
    prove first != second
    prove not second.has_had(first.key)
  }
}

fn pairs_under(key: Str, side: Side, answers: [Answer]) -> List<Both<Text>> {
  claim every keys: Both<Text> {
    result.has(keys)
      == (keys.at(side) == key and (keys.at(side.other()) == "" or are_one(keys, answers)))
  }

  alone = sides.both<Text>(it => if it == side { key } else { "" })
  namesakes = Both<Text> { first: key, second: key }
  about_child = answers.filter(answer => answer.keys.at(side) == key)
  var found = about_child.filter(answer => answer.is_same).map(answer => answer.keys) + [alone]
  if not about_child.any(answer => answer.keys == namesakes) { found.push(namesakes) }
  found
}

// The children without partners who may be one, and whom the clerk hasn't yet told apart.
pub fn questions(pairs: [Both<Child?>], answers: [Answer]) -> List<Question> {
  // An answer about one look-alike, such as a twin, doesn't stop the clerk being asked about
  // another. Two whom a corrected roll has parted are asked about, however unlike they now look.
  claim every one in pairs {
    every other in pairs {
      if one.second is none
          and other.first is none
          and one.first is some(first)
          and other.second is some(second) {
        is_asked_if_alike(first, second, result, answers)
      }
    }
  }

  firsts = pairs.filter_map(found => if found.second is none { found.first } else { none })
  seconds = pairs.filter_map(found => if found.first is none { found.second } else { none })
  seconds_words = seconds.map(child => roll.name_words(child.name))

  var found = List<Question>()
  for done, first in firsts {
    invariant every one in firsts[..done] {
      every other in seconds { is_asked_if_alike(one, other, found, answers) }
    }

    words = roll.name_words(first.name)
    possible = possible_pairs(first, :first, answers)
    for at, second in seconds {
      invariant every one in firsts[..done] {
        every other in seconds { is_asked_if_alike(one, other, found, answers) }
      }

      invariant every other in seconds[..at] { is_asked_if_alike(first, other, found, answers) }

      likeness = compare(first, second, words, seconds_words[at])
        else earlier_match(possible, second)
        else continue
      question = Question { children: Both { first, second }, likeness }
      if not answers.any(answer => answer.keys == question.keys()) { found.push(question) }
    }
  }

  found
}

spec fn is_asked_if_alike(
  first: Child,
  second: Child,
  asked: [Question],
  answers: [Answer],
) -> Bool {
  compare(first, second, roll.name_words(first.name), roll.name_words(second.name)) is none
      and not were_one(first, second, answers)
    or (any it in answers { it.keys.first == first.key and it.keys.second == second.key })
    or any it in asked { it.children.first == first and it.children.second == second }
}

// They're one child under some of the names and birth dates that they've had.
spec fn were_one(first: Child, second: Child, answers: [Answer]) -> Bool {
  any keys: Both<Text> {
    first.has_had(keys.first) and second.has_had(keys.second) and are_one(keys, answers)
  }
}

fn earlier_match(possible: [Both<Text>], second: Child) -> Likeness? {
  if possible.any(keys => second.has_had(keys.second)) { :matched_before } else { none }
}

fn compare(first: Child, second: Child, words: [Text], other_words: [Text]) -> Likeness? {
  // An id in common is enough with either the name or the birth date, whatever the other is.
  claim if (any id in first.ids { second.ids.has(id) })
      and (words == other_words or first.born == second.born) {
    result is not none
  }

  // With no id in common, it takes the birth date, or one that could be a slip for it.
  claim if result is not none and every id in first.ids { not second.ids.has(id) } {
    first.born == second.born or could_be_slip(first.born, second.born)
  }

  if first.born != second.born {
    if words != other_words { return none }
    if could_be_slip(first.born, second.born) { return :similar_birth }
    return if share_an_id(first, second) { :same_name_and_id } else { none }
  }

  if words.any(word => word.size > 1 and other_words.has(word)) { return :similar_name }
  if share_an_id(first, second) { :same_id } else { none }
}

fn share_an_id(first: Child, second: Child) -> Bool { first.ids.any(id => second.ids.has(id)) }

// One part of the date is wrong, or the day and the month are swapped.
fn could_be_slip(one: Day, other: Day) -> Bool {
  (a, b) = (days.date(one), days.date(other))
  [a.year == b.year, a.month == b.month, a.day == b.day].count(is_equal => is_equal) == 2
    or (a.year, a.month, a.day) == (b.year, b.day, b.month)
}
