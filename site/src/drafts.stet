// Settlements and explanations that haven't been recorded yet. They last while the clerk looks at
// something else, until the page is closed or reloaded.
import ./rules/cases { Case }
import ./rules/departures { Outcome }
import ./rules/draft { Row }
import ./rules/stays { Stay }

pub data Work { from_proposal: List<Stay>, rows: List<Row>, note: Text }
pub data Form { outcome: Outcome? = none, details: Text = "" }

// Both are kept by the pupil's key.
var unsettled = Map<Text, Work>()
var unrecorded = Map<Text, Form>()

pub fn has_work_on(case: Case) -> Bool {
  @unsettled.get(case.pupil.key)?.from_proposal == case.proposal
}

// If newer files have changed the proposal, the work starts again from that.
pub fn work_on(case: Case) -> Work {
  if has_work_on(case) { return @unsettled[case.pupil.key] }
  Work { from_proposal: case.proposal, rows: draft.rows_for(case.proposal), note: "" }
}

pub fn keep(case: Case, rows: [Row], note: Str) {
  @unsettled[case.pupil.key] = Work { from_proposal: case.proposal, rows, note }
}

pub fn form_for(key: Str) -> Form { @unrecorded.get(key) else Form {} }

pub fn keep_form(key: Str, form: Form) { @unrecorded[key] = form }

pub fn forget_all() {
  @unsettled = Map()
  @unrecorded = Map()
}
