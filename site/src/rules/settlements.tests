import ./comparison
import ./pairing { Answer }
import ./records { Records }
import ./sides { Both }
import ../helpers { stay }
import ../two_schools { Story, load_into, records_of }

// The first two look alike, so the clerk is asked about them.
table Spelling | written: Str {
  ann          | "Ann Lee"
  anne         | "Anne Lee"
  nan          | "Nan Li"
}

table Move | last_day: Str | first_day: Str {
  early    | "09-25"       | "09-28"
  late     | "10-02"       | "10-05"
}

fn Move.stay_at(self, side: Side) -> Stay {
  match side {
    :first => stay(side, "09-07", @last_day)
    :second => stay(side, @first_day, "12-18")
  }
}

// One school sends a roll and marks that agree, and which leave the child out if there's no move.
// The clerk may then say that look-alikes are one child, and may settle her case at that school.
data Round { side: Side, spelling: Spelling, move: Move?, pairs: Bool, settles: Move? }

fn child_with(spelling: Spelling, move: Move?, side: Side) -> Story {
  enrolled: List<Stay> = if move is some(it) { [it.stay_at(side)] } else { [] }
  Story { name: spelling.written, recorded: enrolled, attended: enrolled }
}

fn before_she_came() -> Records { records_of(side => child_with(:ann, none, side).files(side)) }

fn case_at(side: Side, all_cases: [Case]) -> Case? {
  all_cases.first_where(it => it.pupil.records.at(side) is some(child) and child.ids.has("2"))
}

test "whatever files arrive, a school is funded for what was last settled, or the case is open" (
  rounds: List<Round>,
) {
  set_time_limit(120s)
  var files = before_she_came(), answers = List<Answer>(), decided = Settlements()
  var approved = Both<Plan?> { first: none, second: none }

  for round in rounds {
    files.folders.at(round.side).register = none
    story = child_with(round.spelling, round.move, round.side)
    load_into(edit files, round.side, story.files(round.side))
    if round.pairs {
      for found in comparison.compare(files.schools(), answers).matches {
        answers.push(Answer { keys: found.question.keys(), is_same: true })
      }
    }

    compared = comparison.compare(files.schools(), answers)
    if round.settles is some(move)
        and case_at(round.side, compared.cases) is some(case)
        and case.finding != :possible_match {
      plan = Plan.of(case.pupil.schools().map(side => move.stay_at(side))) else panic("it fits")
      was_open = standing(case, compared.year, decided).is_open()
      record(edit decided, case.pupil, Settlement.of(case, plan, ""))
      expect standing(case, compared.year, decided).plan() == plan
      for side in case.pupil.schools() { approved.at(side) = plan }

      // Reopening what was an open case mustn't fund it for anything else.
      var reopened = copy decided
      withdraw(edit reopened, case.pupil.key)
      if was_open and standing(case, compared.year, reopened).plan() is some(funded) {
        expect funded == plan
      }
    }

    for side in Side.all {
      plan = approved.at(side) else continue
      case = case_at(side, compared.cases) else panic("a child who was settled is followed")
      funded = standing(case, compared.year, decided).plan() else continue
      expect funded.stays.filter(it => it.side == side) == plan.stays.filter(it => it.side == side)
    }
  }
}

// Triplets, who are known to the offices by their ids. A roll may give any of them any of the
// names.
type Triplet = one | two | three
data Entry { who: Triplet, spelling: Spelling }

fn send_roll(edit files: Records, side: Side, entries: [Entry]) {
  var file = "id,name,born,from,to\n1,{side.name},201{Int(side)}-01-01,2026-09-07,"
  var ids = Set<Triplet>()
  for entry in entries {
    if ids.has(entry.who) { continue }
    ids.add(entry.who)
    span = Move.late.stay_at(side).span
    dates = "{days.date(span.from)},{days.date(span.to)}"
    file.add("\n{entry.who.name},{entry.spelling.written},2016-03-14,{dates}")
  }

  load_into(edit files, side, [file])
}

type Step = roll(Side, List<Entry>) | answer(is_same: Bool) | settle(at: u8, Move) | reopen(at: u8)

// Takes the steps, and expects each decision to change the standing of that pupil alone.
fn decide_one_by_one(steps: [Step]) {
  var files = before_she_came(), answers = List<Answer>(), decided = Settlements()
  for step in steps {
    compared = comparison.compare(files.schools(), answers)
    triplets = compared.cases.filter(it => not it.pupil.ids().has("1"))
    before = copy decided
    var chosen = ""
    match step {
      :roll(side, entries) => send_roll(edit files, side, entries)
      :answer(is_same) => if compared.matches.first() is some(found) {
        answers.push(Answer { keys: found.question.keys(), is_same })
      }
      :settle(at, move) => if triplets.size > 0 {
        case = triplets[Int(at) % triplets.size]
        plan = Plan.of(case.pupil.schools().map(side => move.stay_at(side))) else panic("it fits")
        record(edit decided, case.pupil, Settlement.of(case, plan, ""))
        chosen = case.pupil.key
      }
      :reopen(at) => if triplets.size > 0 {
        chosen = triplets[Int(at) % triplets.size].pupil.key
        withdraw(edit decided, chosen)
      }
    }

    expect Set.of(compared.cases.map(it => it.pupil.key)).size == compared.cases.size
    for other in compared.cases.filter(it => it.pupil.key != chosen) {
      expect standing(other, compared.year, decided) == standing(other, compared.year, before)
    }
  }
}

test "settling or reopening one pupil changes nothing for any other" (steps: List<Step>) {
  set_time_limit(120s)
  decide_one_by_one(steps)
}

test "a child who's given the name that another once had doesn't share their settlement" {
  (ann, anne) = (Entry { who: :one, spelling: :ann }, Entry { who: :one, spelling: :anne })
  decide_one_by_one([
    :roll(:first, [ann]),
    :roll(:first, [anne]),
    :settle(0, :early),
    :roll(:first, [anne, Entry { who: :two, spelling: :ann }]),
    :settle(0, :late),
    :settle(1, :late),
    :reopen(0),
  ])
}
