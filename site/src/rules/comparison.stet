// Compares the two schools' records, from their rolls to a case for every pupil.
import ./cases { Case }
import ./pairing { Answer, Question }
import ./pupil { Pupil }
import ./roll { Child }
import ./sides { Both, Side }
import ./year { School, Year }

// Two children who may be one, and the case that they'd make if they were.
pub data Match { question: Question, together: Case }

pub data Comparison { year: Year, cases: List<Case>, matches: List<Match> }

pub fn compare(schools: Both<School>, answers: [Answer]) -> Comparison {
  spec rolls = Both { first: schools.first.roll, second: schools.second.roll }
  claim result.year == Year.of(schools)

  // Each pair becomes just one case, and there are no others.
  claim is_permutation(result.cases.map(case => case.pupil.records), pairing.pair(rolls, answers))
  claim every case in result.cases {
    case.pupil == Pupil.of(case.pupil.records, schools, result.year, answers)
      and case.proposal == Case.of(case.pupil, result.year).proposal
      and case.finding
        == if is_asked_about(case, result.matches) {
          :possible_match
        } else {
          Case.of(case.pupil, result.year).finding
        }
  }

  // What's proved of a proposal supposes this.
  claim every case in result.cases { case.pupil.is_sound(result.year) }

  // So each child on a roll is in just one case.
  claim every child: Child {
    result.cases.count(case => case.pupil.records.first == child)
        == rolls.first.count(it => it == child)
      and result.cases.count(case => case.pupil.records.second == child)
        == rolls.second.count(it => it == child)
  }

  // Every look-alike is put to the clerk.
  claim result.matches.map(it => it.question)
    == pairing.questions(pairing.pair(rolls, answers), answers)

  year = Year.of(schools)
  pairs = pairing.pair(sides.both(side => schools.at(side).roll), answers)
  matches = pairing.questions(pairs, answers).map(question => {
    records = sides.both(side => some(question.children.at(side)))
    Match { question, together: Case.of(Pupil.of(records, schools, year, answers), year) }
  })

  // Until the clerk says whether they're one child, funding both could pay twice.
  var found = pairs.map(records => Case.of(Pupil.of(records, schools, year, answers), year))
  spec alone = found
  for at, edit case in found {
    invariant found.size == alone.size and every i, it in found {
      identical(
        it,
        if i < at and is_asked_about(alone[i], matches) {
          Case { ..alone[i], finding: :possible_match }
        } else {
          alone[i]
        },
      )
    }

    if matches.any(it => it.involves(case.pupil.records)) { case.finding = :possible_match }
  }

  prove found.map(case => case.pupil.records) == pairs
  prove every child: Child {
    found.count(case => case.pupil.records.first == child) == pairs.count(it => it.first == child)
      and found.count(case => case.pupil.records.second == child)
        == pairs.count(it => it.second == child)
  }

  found.sort_by(case => (Int(case.finding), case.pupil.name[..]))
  Comparison { year, cases: found, matches }
}

spec fn is_asked_about(case: Case, matches: [Match]) -> Bool {
  any found in matches {
    any side: Side {
      case.pupil.records.at(side)?.key == found.question.children.at(side).key
    }
  }
}

fn Match.involves(self, records: Both<Child?>) -> Bool {
  Side.all.any(
    side => records.at(side) is some(child) and child.key == @question.children.at(side).key
  )
}

pub fn Match.names(self, separator: Str) -> Text {
  "{@question.children.first.name}{separator}{@question.children.second.name}"
}

// Finds a question by the key that the pair would have, or by that of either child alone.
pub fn Comparison.match_for(self, key: Str) -> Match? {
  if @matches.first_where(it => it.together.pupil.key == key) is some(found) { return found }
  case = try @cases.first_where(it => it.pupil.key == key)
  @matches.first_where(it => it.involves(case.pupil.records))
}
