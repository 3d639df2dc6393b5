// What the clerk has loaded and decided, which is saved in the browser. Other files can read it,
// and can change it only by calling the functions here.
import json { Json }
import storage
import ./rules/cases { Case }
import ./rules/comparison { Comparison }
import ./rules/departures { Explanation }
import ./rules/pairing { Answer }
import ./rules/queue
import ./rules/records { Obstacle, Records }
import ./rules/settlements { Settlement, Settlements, Standing }
import ./rules/sides { Both }
import ./sample/sample

pub data Decisions {
  answers: List<Answer> = [],
  settlements: Settlements = Map(),
  explanations: Map<Text, Explanation> = Map(),
}

Decisions is Json

pub type Progress = compared(Comparison) | blocked(Obstacle)

// The records are large and seldom change, so they're saved apart from the decisions.
live saved_records = storage.slot("records", sample.load())
live saved_decisions = storage.slot("decisions", Decisions {})

pub live loaded = @saved_records.value
pub live answers = @saved_decisions.value.answers
pub live settled = @saved_decisions.value.settlements
pub live explanations = @saved_decisions.value.explanations

pub live progress = compare(@loaded, @answers)

pub live pupils = if @progress is :compared(found) {
  found.cases.map(case => case.pupil)
} else {
  []
}

pub live unconfirmed = if @progress is :compared(found) {
  departures.unconfirmed(@pupils, found.year, @explanations)
} else {
  []
}

pub live queued = if @progress is :compared(found) { queue.items(found, @settled) } else { [] }
pub live open_count = @queued.count(item => item.group == :open)

fn compare(files: Records, given: [Answer]) -> Progress {
  schools = files.schools() catch obstacle { return :blocked(obstacle) }
  :compared(comparison.compare(schools, given))
}

pub fn standing(case: Case) -> Standing { settlements.standing(case, @settled) }

pub fn settle(key: Str, settlement: Settlement) {
  @saved_decisions.change(it => it.settlements[key] = copy settlement)
}

pub fn reopen(key: Str) {
  @saved_decisions.change(it => it.settlements.retain((other, _) => other != key))
}

// With none, the earlier answer is taken back.
pub fn answer(keys: Both<Text>, is_same: Bool?) {
  @saved_decisions.change(it => {
    it.answers.retain(earlier => earlier.keys != keys)
    if is_same is some(given) { it.answers.push(Answer { keys, is_same: given }) }
  })
}

// With none, the child goes back on the list.
pub fn explain(key: Str, explanation: Explanation?) {
  @saved_decisions.change(it => {
    it.explanations.retain((other, _) => other != key)
    if explanation is some(given) { it.explanations[key] = copy given }
  })
}
