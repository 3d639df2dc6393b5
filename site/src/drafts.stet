// Changes that haven't been settled yet. They last while the clerk looks at other cases, until the
// page is closed.
import ./rules/cases { Case }
import ./rules/draft { Row }
import ./rules/stays { Stay }

pub data Work { from_proposal: List<Stay>, rows: List<Row>, note: Text }

var unsettled = Map<Text, Work>()

// If newer files have changed the proposal, the work starts again from that.
pub fn work_on(case: Case) -> Work {
  if @unsettled.get(case.pupil.key) is some(work) and work.from_proposal == case.proposal {
    return work
  }

  Work { from_proposal: case.proposal, rows: draft.rows_for(case.proposal), note: "" }
}

pub fn keep(case: Case, rows: [Row], note: Str) {
  @unsettled[case.pupil.key] = Work { from_proposal: case.proposal, rows, note }
}

pub fn forget_all() { @unsettled = Map() }
