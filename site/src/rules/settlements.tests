import ./comparison
import ./pairing { Answer }
import ./records { Records }
import ./sides { Both }
import ../files/reading
import ../helpers { stay }
import ../two_schools { Story, calendar_file }

// The first two look alike, so the clerk is asked about them.
table Spelling | written: Str {
  ann          | "Ann Lee"
  anne         | "Anne Lee"
  nan          | "Nan Li"
}

table Move | last_day: Str | first_day: Str {
  early    | "09-25"       | "09-28"
  late     | "10-02"       | "10-05"
}

fn Move.stay_at(self, side: Side) -> Stay {
  match side {
    :first => stay(side, "09-07", @last_day)
    :second => stay(side, @first_day, "12-18")
  }
}

// One school sends a roll and marks that agree, and which leave the child out if there's no move.
// The clerk may then say that look-alikes are one child, and may settle her case at that school.
data Round { side: Side, spelling: Spelling, move: Move?, pairs: Bool, settles: Move? }

fn send(edit files: Records, side: Side, spelling: Spelling, move: Move?) {
  enrolled: List<Stay> = if move is some(it) { [it.stay_at(side)] } else { [] }
  story = Story { name: spelling.written, recorded: enrolled, attended: enrolled }
  for file in [calendar_file(side), story.roll_file(side), story.marks_file(side)] {
    files.folders.at(side).load(reading.read(file))
  }
}

fn case_at(side: Side, all_cases: [Case]) -> Case? {
  all_cases.first_where(it => it.pupil.records.at(side) is some(child) and child.ids.has("2"))
}

test "whatever files arrive, a school is funded for what was last settled, or the case is open" (
  rounds: List<Round>,
) {
  set_time_limit(120s)
  var files = Records.empty(), answers = List<Answer>(), decided = Settlements()
  var approved = Both<Plan?> { first: none, second: none }
  for side in Side.all { send(edit files, side, :ann, none) }

  for round in rounds {
    send(edit files, round.side, round.spelling, round.move)
    if round.pairs {
      for found in comparison.compare(files.schools(), answers).matches {
        answers.push(Answer { keys: found.question.keys(), is_same: true })
      }
    }

    compared = comparison.compare(files.schools(), answers)
    if round.settles is some(move)
        and case_at(round.side, compared.cases) is some(case)
        and case.finding != :possible_match {
      plan = Plan.of(case.pupil.schools().map(side => move.stay_at(side))) else panic("it fits")
      was_open = standing(case, compared.year, decided).is_open()
      record(edit decided, case.pupil, Settlement.of(case, plan, ""))
      expect standing(case, compared.year, decided).plan() == plan
      for side in case.pupil.schools() { approved.at(side) = plan }

      // Reopening what was an open case mustn't fund it for anything else.
      var reopened = copy decided
      withdraw(edit reopened, case.pupil.key)
      if was_open and standing(case, compared.year, reopened).plan() is some(funded) {
        expect funded == plan
      }
    }

    for side in Side.all {
      plan = approved.at(side) else continue
      case = case_at(side, compared.cases) else panic("a child who was settled is followed")
      funded = standing(case, compared.year, decided).plan() else continue
      expect funded.stays.filter(it => it.side == side) == plan.stays.filter(it => it.side == side)
    }
  }
}
