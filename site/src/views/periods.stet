// The fields in which a settlement's dates and shares are typed.
import icons { Icon }
import ../rules/cases { Case }
import ../rules/days
import ../rules/draft { Row }
import ../rules/year { Year }

pub view Periods(edit rows: List<Row>, case: Case, year: Year) {
  live choices = draft.choices(case, year)

  <div class="stack">
    <div class="row">
      <h2>"Periods to count"</h2>
      <div class="segmented end" role="group" aria-label="Ways to settle">
        for choice in @choices {
          <button
            class="small"
            aria-pressed={@rows == draft.rows_for(choice.stays)}
            on.click={@rows = draft.rows_for(choice.stays)}
          >
            {choice.label}
          </button>
        }
      </div>
    </div>
    <div class="periods" tabindex="-1">
      if @rows.is_empty() {
        <p class="muted">"There are none, so neither school counts this pupil."</p>
      }
      for at, row in @rows {
        <Period
          row={edit @rows[at]}
          number={at + 1}
          year={year}
          on.remove={@rows.retain(it => it.id != row.id)}
        />
      }
    </div>
    <div class="row">
      for side in case.pupil.schools() {
        <button class="small ghost" on.click={@rows.push(draft.blank_row(@rows, side))}>
          <Icon name={icons.plus}/>"Add a period at {year.names.at(side)}"
        </button>
      }
    </div>
  </div>
}

view Period(edit row: Row, number: Int, year: Year, on.remove) {
  live allowed = year.calendars.at(@row.side).span()
  live earliest = "{days.date(@allowed.from)}"
  live latest = "{days.date(@allowed.to)}"

  <div class="period side-{@row.side.name}" role="group" aria-label="Period {number}">
    <strong>{year.names.at(@row.side)}</strong>
    <input
      type="date"
      aria-label="First day of period {number}"
      min={@earliest}
      max={@latest}
      value={edit @row.from}
    />
    <span class="muted" aria-hidden="true">"to"</span>
    <input
      type="date"
      aria-label="Last day of period {number}"
      min={@earliest}
      max={@latest}
      value={edit @row.to}
    />
    <span class="input share">
      <input inputmode="numeric" aria-label="Share of period {number}" value={edit @row.share}/>
      "%"
    </span>
    <button class="icon ghost small" aria-label="Remove period {number}" on.click={on.remove()}>
      <Icon name={icons.x}/>
    </button>
  </div>
}
