// The children who left without appearing elsewhere, and what's been learned of them.
import icons { Icon }
import widgets/toasts
import ./download { DownloadButton, save_csv }
import ./explain_dialog { ExplainDialog }
import ./frame { Frame }
import ./not_ready { NotReady }
import ./roll_notes { RollNotes }
import ../files/reports
import ../office
import ../rules/days
import ../rules/departures { Departure, Explanation }
import ../rules/wording
import ../rules/year { Year }

view UnconfirmedScreen() at "/unconfirmed" in Frame {
  <title>"Unconfirmed arrivals"</title>
  if office.progress is :blocked(obstacle) and office.findings.departed.is_empty() {
    <NotReady obstacle={obstacle}/>
  } else if office.findings.year is some(year) {
    <Lists year={year}/>
  }
}

view Lists(year: Year) {
  <main class="flow">
    <header>
      <hgroup>
        <h1>"Unconfirmed arrivals"</h1>
        <p>
          "These children left without appearing at the other school. Each stays here until someone records where they went."
        </p>
      </hgroup>
      <DownloadButton
        on.click={save_csv(
          "unconfirmed-arrivals.csv",
          reports.arrivals(office.unconfirmed, office.explained, year),
        )}
      >
        "Download the list"
      </DownloadButton>
    </header>
    if office.progress is :blocked(obstacle) {
      <p class="alert warning">
        "{wording.obstacle(obstacle, office.loaded)} Until that's put right, only those who were already listed are here."
      </p>
    } else if office.unconfirmed.is_empty() {
      <div class="empty">
        <Icon name={icons.circle_check_big}/><h2>"Every child is accounted for"</h2>
      </div>
    }
    <ul class="children unconfirmed" tabindex="-1">
      for departure in office.unconfirmed key departure.pupil.key {
        <Missing departure={departure} year={year}/>
      }
    </ul>
    if not office.explained.is_empty() {
      <section>
        <h2>"Explained"</h2>
        <ul class="children explained">
          for (departure, explanation) in office.explained key departure.pupil.key {
            <Explained departure={departure} explanation={explanation} year={year}/>
          }
        </ul>
      </section>
    }
  </main>
}

view Missing(departure: Departure, year: Year) {
  var is_explaining = false
  live unseen = departure.days_unseen(year)

  <li class="card">
    <p class="unseen">
      <strong>
        if @unseen is some(count) { "{count}" } else { "?" }
      </strong>
      if @unseen == 1 { " school day unseen" } else { " school days unseen" }
    </p>
    <div class="about">
      <Name departure={departure}/>
      <p class="concern">
        <strong>"{wording.last_seen(departure, year)}."</strong>
        " {wording.concern(departure, year)}"
      </p>
      if office.progress is :compared(compared)
          and compared.match_for(departure.pupil.key) is not none {
        <p>
          <a href="/?pupil={departure.pupil.key}">
            "A child at the other school may be the same one"
          </a>
        </p>
      }
      <RollNotes pupil={departure.pupil} year={year}/>
      for at, earlier in departures.on_file(departure.pupil, office.explanations) key at {
        <p class="muted">
          "Their records have changed since {earlier.by} wrote on {days.with_year(earlier.written)}: "
          "{earlier.outcome.label}. " <q>{earlier.details}</q>
        </p>
      }
    </div>
    <button
      aria-label="Record an explanation for {departure.pupil.name}"
      on.click={@is_explaining = true}
    >
      <Icon name={icons.pen_line}/>"Record an explanation"
    </button>
    if @is_explaining {
      <ExplainDialog departure={departure} on.close={@is_explaining = false}/>
    }
  </li>
}

view Explained(departure: Departure, explanation: Explanation, year: Year) {
  <li class="card">
    <span class="found"><Icon name={icons.circle_check_big}/></span>
    <div class="about">
      <Name departure={departure}/>
      <p class="explanation">
        <strong>"{explanation.outcome.label}."</strong> " {explanation.details}"
      </p>
      <p class="muted">
        "Recorded by {explanation.by} on {days.with_year(explanation.written)}. {wording.last_seen(departure, year)}."
      </p>
    </div>
    <button
      class="ghost"
      aria-label="Put {departure.pupil.name} back on the list"
      on.click={withdraw(departure.pupil.key, explanation)}
    >
      "Put back on the list"
    </button>
  </li>
}

view Name(departure: Departure) {
  <div class="row">
    <a class="name" href="/?pupil={departure.pupil.key}">{departure.pupil.name}</a>
    <small class="muted">{departure.pupil.particulars()}</small>
  </div>
}

action withdraw(key: Text, explanation: Explanation) {
  overlap if running

  office.explain(key, none)
  is_undone = await toasts.show_with_button("The explanation was removed.", "Undo")
  if is_undone and not office.explanations.has(key) { office.explain(key, explanation) }
}
