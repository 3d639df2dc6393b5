// Finds the children who are on both rolls. The same name and birth date make a pair, and anything
// less is a question for the clerk, since it could as well be twins.
import json { Json }
import ./days { Day }
import ./roll { Child }
import ./sides { Both, Side }

// What the clerk said of two children, who are known by their keys.
pub data Answer { keys: Both<Text>, is_same: Bool }
pub Answer is Json

pub data Question { children: Both<Child>, likeness: Likeness }

pub table Likeness | reason: Str {
  similar_name     | "They have the same birth date, and part of a name in common."
  similar_birth    | "They have the same name, and birth dates that could differ by a slip."
  same_id          | "They have the same birth date and the same id."
}

pub fn Question.keys(self) -> Both<Text> {
  Both { first: @children.first.key, second: @children.second.key }
}

// Every child on either roll ends up in just one pair, with or without a partner.
pub fn pair(rolls: Both<List<Child>>, answers: [Answer]) -> List<Both<Child?>> {
  claim every child in rolls.first {
    any found in result { found.first == some(child) }
  }

  claim every child in rolls.second {
    any found in result { found.second == some(child) }
  }

  claim result.count(found => found.first is not none) == rolls.first.size
  claim result.count(found => found.second is not none) == rolls.second.size
  claim every child: Child {
    result.count(found => found.first == child) == rolls.first.count(it => it == child)
      and result.count(found => found.second == child) == rolls.second.count(it => it == child)
  }

  claim every found in result { found.first is not none or found.second is not none }

  var pairs = rolls.first.map(child => Both<Child?> { first: child, second: none })
  for child in rolls.second {
    if find_partner(pairs, child, answers) is some(at) {
      pairs[at].second = child
    } else {
      pairs.push(Both { first: none, second: child })
    }
  }

  pairs
}

fn find_partner(pairs: [Both<Child?>], child: Child, answers: [Answer]) -> Size? {
  claim if result is some(at) { at < pairs.size and pairs[at].second is none }

  wanted = try partner_key(child, answers)
  pairs.find_where(found => found.second is none and found.first is some(it) and it.key == wanted)
}

// The key to look for on the first roll, given a child on the second.
fn partner_key(child: Child, answers: [Answer]) -> Text? {
  about_child = answers.filter(answer => answer.keys.second == child.key)
  if about_child.last_where(answer => answer.is_same) is some(answer) { return answer.keys.first }
  if about_child.any(answer => answer.keys.first == child.key) { return none }
  child.key
}

// Every pair that a child may have been in, by its children's keys, where "" is for no partner. A
// pair that the clerk has split isn't one of them.
pub fn possible_pairs(child: Child, side: Side, answers: [Answer]) -> List<Both<Text>> {
  (child.earlier_keys + [child.key]).flat_map(key => {
    alone = sides.both<Text>(it => if it == side { key } else { "" })
    namesakes = Both { first: key, second: key }
    about_child = answers.filter(answer => answer.keys.at(side) == key)
    var found = about_child.filter(answer => answer.is_same).map(answer => answer.keys) + [alone]
    if not about_child.any(answer => answer.keys == namesakes) { found.push(namesakes) }
    found
  })
}

// The children without partners who look alike, and whom the clerk hasn't yet told apart.
pub fn questions(pairs: [Both<Child?>], answers: [Answer]) -> List<Question> {
  firsts = pairs.filter_map(found => if found.second is none { found.first } else { none })
  seconds = pairs.filter_map(found => if found.first is none { found.second } else { none })
  seconds_words = seconds.map(child => roll.name_words(child.name))

  var found = List<Question>()
  for first in firsts {
    words = roll.name_words(first.name)
    for at, second in seconds {
      likeness = compare(first, second, words, seconds_words[at]) else continue
      question = Question { children: Both { first, second }, likeness }
      if not answers.any(answer => answer.keys == question.keys()) { found.push(question) }
    }
  }

  found
}

fn compare(first: Child, second: Child, words: [Text], other_words: [Text]) -> Likeness? {
  if first.born != second.born {
    return if words == other_words and could_be_slip(first.born, second.born) {
      :similar_birth
    } else {
      none
    }
  }

  if words.any(word => word.size > 1 and other_words.has(word)) { return :similar_name }
  if first.ids.any(id => second.ids.has(id)) { :same_id } else { none }
}

// One part of the date is wrong, or the day and the month are swapped.
fn could_be_slip(one: Day, other: Day) -> Bool {
  (a, b) = (days.date(one), days.date(other))
  [a.year == b.year, a.month == b.month, a.day == b.day].count(is_equal => is_equal) == 2
    or (a.year, a.month, a.day) == (b.year, b.day, b.month)
}
