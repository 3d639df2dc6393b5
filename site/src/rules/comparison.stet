// Compares the two schools' records, from their rolls to a case for every pupil.
import ./cases { Case }
import ./pairing { Answer, Question }
import ./pupil { Pupil }
import ./roll { Child }
import ./sides { Both, Side }
import ./year { School, Year }

// Two children who may be one, and the case that they'd make if they were.
pub data Match { question: Question, together: Case }

pub data Comparison { year: Year, cases: List<Case>, matches: List<Match> }

pub fn compare(schools: Both<School>, answers: [Answer]) -> Comparison {
  year = Year.of(schools)
  pairs = pairing.pair(sides.both(side => schools.at(side).roll), answers)
  matches = pairing.questions(pairs, answers).map(question => {
    records = sides.both(side => some(question.children.at(side)))
    Match { question, together: Case.of(Pupil.of(records, schools, year, answers), year) }
  })

  // Until the clerk says whether they're one child, funding both could pay twice.
  var found = pairs.map(records => Case.of(Pupil.of(records, schools, year, answers), year))
  for edit case in found {
    if matches.any(it => it.involves(case.pupil.records)) { case.finding = :possible_match }
  }

  found.sort_by(case => (Int(case.finding), case.pupil.name[..]))
  Comparison { year, cases: found, matches }
}

fn Match.involves(self, records: Both<Child?>) -> Bool {
  Side.all.any(
    side => records.at(side) is some(child) and child.key == @question.children.at(side).key
  )
}

pub fn Match.names(self, separator: Str) -> Text {
  "{@question.children.first.name}{separator}{@question.children.second.name}"
}

// Finds a question by the key that the pair would have, or by that of either child alone.
pub fn Comparison.match_for(self, key: Str) -> Match? {
  if @matches.first_where(it => it.together.pupil.key == key) is some(found) { return found }
  case = try @cases.first_where(it => it.pupil.key == key)
  @matches.first_where(it => it.involves(case.pupil.records))
}
