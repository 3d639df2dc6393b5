// The form in which someone records where a child went.
import locale
import unicode
import widgets/dialog
import ../drafts { Form }
import ../office
import ../rules/departures { Departure, Explanation, Outcome, Words }

// The same person usually records several in a row.
var recorded_by = ""

pub view ExplainDialog(departure: Departure, on.close) {
  var form = drafts.form_for(departure.pupil.key)
  var was_refused = false

  task keep_form {
    restart on @form

    drafts.keep_form(departure.pupil.key, @form)
  }

  fn record() {
    (some(outcome), some(details), some(by)) = (
      @form.outcome,
      written(@form.details),
      written(@recorded_by),
    ) else {
      @was_refused = true
      return
    }

    today = locale.local_date(Clock.now()) else panic("the clock gives a date")
    office.explain(departure.pupil.key, Explanation {
      outcome,
      details,
      by,
      written: today.day_number(),
      last_seen: departure.last_seen?.day,
    })

    drafts.keep_form(departure.pupil.key, Form {})
  }

  <dialog.Dialog aria-label="Record an explanation" on.close={on.close()}>
    <h2>"Where is {departure.pupil.name}?"</h2>
    <form on.submit={record()}>
      <label>
        "What happened"
        <select value={edit @form.outcome}>
          <option value="">"Choose…"</option>
          for outcome in Outcome.all { <option value={outcome.name}>{outcome.label}</option> }
        </select>
      </label>
      <label>
        "How it was confirmed"
        <textarea
          rows="3"
          placeholder="Who you heard from, and what they said"
          value={edit @form.details}
        ></textarea>
      </label>
      <label>"Recorded by" <input autocomplete="name" value={edit @recorded_by}/></label>
      if @was_refused {
        <p class="danger" role="alert">
          "A child only leaves the list when all three are filled in."
        </p>
      }
      <footer>
        <button type="button" on.click={on.close()}>"Cancel"</button>
        <button class="primary">"Record"</button>
      </footer>
    </form>
  </dialog.Dialog>
}

fn written(typed: Str) -> Words? { Words.of(unicode.trim(typed)) }
