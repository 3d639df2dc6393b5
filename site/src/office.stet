// What the clerk has loaded, decided and filed, which is saved in the browser. Other files can read
// it, and can change it only by calling the functions here.
import json { Json }
import storage
import ./drafts
import ./rules/cabinet { Cabinet }
import ./rules/cases { Case }
import ./rules/closures { CannotClose, Closure }
import ./rules/days { Day }
import ./rules/departures { Departure, Explanation }
import ./rules/findings { Findings }
import ./rules/old_saves
import ./rules/pairing { Answer }
import ./rules/pupil { Pupil }
import ./rules/queue
import ./rules/records { CannotLoad, Change, Contents, Records }
import ./rules/returns { Refusal, Return, Statement }
import ./rules/settlements { Settlement, Settlements, Standing }
import ./rules/sides { Both, Side }
import ./rules/year { Year }
import ./sample/sample

pub data Decisions {
  answers: List<Answer> = [],
  settlements: Settlements = Map(),
  explanations: Map<Text, Explanation> = Map(),
}

Decisions is Json

// The records are large and seldom change, so they're saved apart from the decisions.
live saved_records = storage.slot("records", sample.load(), from_text: old_saves.read)
live saved_decisions = storage.slot("decisions", Decisions {})
live saved_returns = storage.slot("returns", Cabinet())

pub live loaded = @saved_records.value
pub live answers = @saved_decisions.value.answers
pub live settled = @saved_decisions.value.settlements
pub live explanations = @saved_decisions.value.explanations
pub live filed = @saved_returns.value.returns()

// The last date that the filed returns cover. If they can't be read, it could be any.
pub live covered: Day? = if @saved_returns.is_unreadable {
  Int.max_value()
} else {
  @filed.last()?.statement.period.through
}

pub live is_unreadable =
  @saved_records.is_unreadable or @saved_decisions.is_unreadable or @saved_returns.is_unreadable

pub live findings = Findings.of(@loaded, @answers)

pub live progress = @findings.progress
pub live unconfirmed = departures.unconfirmed(@findings.departed, @explanations)
pub live explained = departures.explained(@findings.departed, @explanations)

pub live queued = if @progress is :compared(found) { queue.items(found, @settled) } else { [] }
pub live open_count = @queued.count(item => item.group == :open)

pub fn standing(case: Case, year: Year) -> Standing { settlements.standing(case, year, @settled) }

pub fn settle(pupil: Pupil, settlement: Settlement) {
  @saved_decisions.change(it => settlements.record(edit it.settlements, pupil, settlement))
}

pub fn reopen(key: Str) {
  @saved_decisions.change(it => settlements.withdraw(edit it.settlements, key))
}

// With none, the earlier answer is taken back.
pub fn answer(keys: Both<Text>, is_same: Bool?) {
  @saved_decisions.change(it => pairing.record(edit it.answers, keys, is_same))
}

// With none, the child goes back on the list.
pub fn explain(key: Str, explanation: Explanation?) {
  @saved_decisions.change(it => {
    it.explanations.retain((other, _) => other != key)
    if explanation is some(given) { it.explanations[key] = copy given }
  })
}

// The listed children whose departure would no longer be shown if a file were loaded.
pub fn hidden_by(side: Side, contents: Contents) -> List<Departure> fails CannotLoad {
  if @unconfirmed.is_empty() { return [] }
  var files = copy @loaded
  files.apply(side, :load(contents, @covered), @findings.missing()) catch CannotClose(_) {
    panic("a file closes no day")
  }

  departures.hidden(@unconfirmed, Findings.of(files, @answers).departed)
}

pub fn load(side: Side, contents: Contents) fails CannotLoad {
  // Another tab may have just filed a return.
  @saved_returns.read_again()
  apply(side, :load(contents, @covered)) catch CannotClose(_) { panic("a file closes no day") }
}

pub fn remove_marks(side: Side) {
  apply(side, :remove_marks) catch _ { panic("removing marks is never refused") }
}

pub fn close_day(side: Side, closure: Closure) fails CannotClose {
  apply(side, :close_day(closure)) catch CannotLoad(_) { panic("closing a day loads no file") }
}

pub fn open_day(side: Side, day: Day) {
  apply(side, :open_day(day)) catch _ { panic("opening a day is never refused") }
}

// What the records now show of the unconfirmed list is saved with every change, which may hide it.
fn apply(side: Side, change: Change) {
  save_lapses()
  missing = @findings.missing()
  @saved_records.change(it => it.apply(side, change, missing))
}

// The marks that show an explanation to have lapsed may be about to go, or to stop counting.
fn save_lapses() {
  for key in departures.lapsed_keys(@findings.pupils, @explanations) {
    @saved_decisions.change(it => {
      if edit it.explanations.get(key) is some(found) { found.has_lapsed = true }
    })
  }
}

pub fn draw_up(through: Day) -> Statement fails Refusal {
  // Without the earlier returns, this one would pay their days again.
  if @saved_returns.is_unreadable { fail Refusal.earlier_unreadable }
  returns.draw_up(through, @progress, @settled, @filed)
}

pub fn file_return(through: Day, typed_name: Str) fails Refusal {
  if @saved_returns.is_unreadable { fail Refusal.earlier_unreadable }

  // It's drawn up again from what's saved, in case another tab has just filed one.
  (now, found, decided) = (Clock.now(), @progress, @settled)
  newest = @saved_returns.change(it => {
    signed = returns.draw_up(through, found, decided, it.returns()).signed(typed_name, now)
    it.add(signed)
    signed
  })

  // One that was claimed, and then lost at a reload, would have its days paid again.
  if @saved_returns.has_failed {
    _ = @saved_returns.change(it => it.withdraw(newest))
    fail Refusal.not_saved
  }
}

// Returns false if it's no longer the latest.
pub fn withdraw_return(chosen: Return) -> Bool { @saved_returns.change(it => it.withdraw(chosen)) }

// A name that's blank, or the same as the other school's, is turned down.
pub fn rename(side: Side, typed: Str) {
  name = typed.trim()
  if name.is_empty() or name == @loaded.folders.at(side.other()).name { return }
  @saved_records.change(it => it.folders.at(side).name = name)
}

pub fn start_over(files: Records) {
  @saved_records.set(files)
  @saved_decisions.set(Decisions {})
  @saved_returns.set(Cabinet())
  drafts.forget_all()
}
