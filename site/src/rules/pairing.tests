fn child(name: Str, born_on: Str = "2016-03-04") -> Child {
  born = days.parse(born_on) else panic("that isn't a date")
  Child { key: roll.key_for(name, born), name, born, ids: [name + born_on], enrollments: [] }
}

fn answer(first: Child, second: Child, is_same: Bool) -> Answer {
  Answer { keys: Both { first: first.key, second: second.key }, is_same }
}

fn paired(first: [Child], second: [Child], answers: [Answer] = []) -> List<Text> {
  pair(Both { first, second }, answers)
    .map(it => "{it.first?.name else "-"} / {it.second?.name else "-"}")
}

fn asked(first: Child, second: Child, answers: [Answer] = []) -> List<Likeness> {
  questions(pair(Both { first: [first], second: [second] }, answers), answers)
    .map(it => it.likeness)
}

test "the same name and birth date make a pair, however the name is written" {
  first = [child("José Núñez"), child("Ann Lee")]
  second = [child("Ann Lee", born_on: "2017-05-06"), child("NUNEZ, Jose")]
  expect paired(first, second) == ["José Núñez / NUNEZ, Jose", "Ann Lee / -", "- / Ann Lee"]
}

test "a near match is only asked about, until it's answered" {
  (kate, katherine) = (child("Kate Byrne"), child("Katherine Byrne"))
  expect paired([katherine], [kate]).size == 2
  expect asked(katherine, kate) == [:similar_name]
  for is_same in [true, false] {
    answers = [answer(katherine, kate, is_same)]
    expect paired([katherine], [kate], answers: answers).size == if is_same { 1 } else { 2 }
    expect asked(katherine, kate, answers: answers).is_empty()
  }
}

test "namesakes can be told apart" {
  ann = child("Ann Lee")
  expect paired([ann], [ann], answers: [answer(ann, ann, false)]) == ["Ann Lee / -", "- / Ann Lee"]
}

test "a child can't be paired with both twins" {
  (ann, amy, ava) = (child("Ann Lee"), child("Amy Lee"), child("Ava Lee"))
  answers = [answer(ann, amy, true), answer(ann, ava, true)]
  expect paired([ann], [amy, ava], answers: answers) == ["Ann Lee / Amy Lee", "- / Ava Lee"]
}

test "a slip in a birth date is asked about, and a different date isn't" {
  ann = child("Ann Lee")
  expect asked(ann, child("Ann Lee", born_on: "2016-04-03")) == [:similar_birth]
  expect asked(ann, child("Ann Lee", born_on: "2015-03-04")) == [:similar_birth]
  expect asked(ann, child("Ann Lee", born_on: "2016-08-09")).is_empty()
  expect asked(ann, child("Bo Park")).is_empty()
  expect asked(ann, Child { ..child("Bo Park"), ids: ann.ids }) == [:same_id]
}

test "any id in common is enough with the same name, however that's written" {
  (ann, other) = (child("Ann Lee"), child("LEE, Ann", born_on: "2014-11-20"))
  expect asked(ann, Child { ..other, ids: other.ids + ann.ids }) == [:same_name_and_id]
  expect asked(ann, Child { ..child("Bo Lee", born_on: "2014-11-20"), ids: ann.ids }).is_empty()
}

test "a name as short as two letters is something in common, and an initial isn't" {
  expect asked(child("Katherine Li"), child("Kate Li")) == [:similar_name]
  expect asked(child("Ann J. Lee"), child("Bo J. Park")).is_empty()
}

test "a child is asked about with each look-alike, until that very pair has been answered" {
  (katherine, twin, kate) = (child("Katherine Lee"), child("Amy Lee"), child("Kate Lee"))
  pairs = pair(Both { first: [katherine], second: [twin, kate] }, [])
  expect questions(pairs, []).map(it => it.children.second) == [twin, kate]
  expect questions(pairs, [answer(katherine, twin, false)]).map(it => it.children.second) == [kate]
}

test "the clerk's latest yes counts first, and one about a name that has gone is passed over" {
  (kate, kathy, katherine) = (child("Kate Li"), child("Kathy Li"), child("Katherine Li"))
  answers = [answer(katherine, kate, true), answer(kathy, kate, true)]
  expect paired([kate, katherine, kathy], [kate], answers: answers).has("Kathy Li / Kate Li")
  expect paired([kate, katherine], [kate], answers: answers).has("Katherine Li / Kate Li")
  expect paired([kate], [kate], answers: answers) == ["Kate Li / Kate Li"]
}

test "a pair that a correction parts is asked about, unless the clerk had split it" {
  (ann, kate, bo) = (child("Ann Lee"), child("Kate Lee"), child("Bo Park"))
  renamed = Child { ..bo, earlier_keys: [ann.key] }
  expect asked(renamed, ann) == [:matched_before] and asked(ann, renamed) == [:matched_before]
  expect asked(renamed, kate, answers: [answer(ann, kate, true)]) == [:matched_before]
  expect asked(renamed, kate).is_empty()
  expect asked(renamed, ann, answers: [answer(ann, ann, false)]).is_empty()
}
