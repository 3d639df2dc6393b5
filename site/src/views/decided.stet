// A case that has been settled, or that never needed to be.
import icons { Icon }
import ./counts { Counts }
import ../rules/cases { Case }
import ../rules/plan { Plan }
import ../rules/wording
import ../rules/year { Year }
import ../timeline/timeline { Timeline }

pub view Decided(
  case: Case,
  year: Year,
  plan: Plan,
  note: Str,
  next: Text?,
  is_settled: Bool,
  on.reopen,
) {
  live heading = if is_settled { "Settled" } else { "Counted" }

  <Timeline case={case} year={year} heading={@heading} counted={plan.stays}/>
  <div class="details">
    <div class="stack">
      <h2>"Periods counted"</h2>
      <PlanDetails plan={plan} note={note} year={year}/>
    </div>
    <Counts pupil={case.pupil} counted={plan.stays} year={year}/>
  </div>
  <footer class="verdict" class.settled={is_settled}>
    <div role="status">
      <small>{@heading}</small>
      <p class="outcome">{wording.outcome(plan.stays, year)}</p>
    </div>
    <button on.click={on.reopen()}>
      if is_settled { "Reopen" } else { "Correct anyway" }
    </button>
    <a class="button primary" href="/?pupil={next else ""}" autofocus={is_settled}>
      if next is none { "Finish" } else { "Next case" }
      <Icon name={icons.arrow_right}/>
    </a>
  </footer>
}

pub view PlanDetails(plan: Plan, note: Str, year: Year) {
  <ul class="counted-periods">
    for at, stay in plan.stays key at {
      <li class="side-{stay.side.name}">
        <strong>{year.names.at(stay.side)}</strong> " {stay.span.label()}, at {stay.share}%"
      </li>
    }
  </ul>
  if not note.is_empty() { <p class="note">"Note: {note}"</p> }
}
