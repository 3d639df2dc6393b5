// One case: what's wrong, the evidence, and the means to settle it.
import icons { Icon }
import router
import ./counts { Counts }
import ./match_sheet { PairingButton }
import ./periods { Periods }
import ./roll_notes { RollNotes }
import ../office
import ../rules/cases { Case }
import ../rules/draft { Row }
import ../rules/plan { Plan }
import ../rules/settlements { Settlement }
import ../rules/stays { Stay }
import ../rules/wording
import ../rules/year { Year }
import ../timeline/timeline { Timeline }

// Changes that haven't been settled yet, which last while the clerk looks at other cases.
data Work { from_proposal: List<Stay>, rows: List<Row>, note: Text }
var unsettled = Map<Text, Work>()

// `next` is the key of the case to go on to.
pub view CaseSheet(case: Case, year: Year, next: Text?) {
  var is_correcting = false
  live standing = office.standing(case)

  fn reopen(list: [Stay], note: Str) {
    @unsettled[case.pupil.key] = Work {
      from_proposal: case.proposal,
      rows: draft.rows_for(list),
      note,
    }

    @is_correcting = true
    office.reopen(case.pupil.key)
  }

  <article class="case">
    <Heading case={case} year={year}/>
    if @standing is :outdated(earlier) {
      <p class="alert warning">
        "The records have changed since this was settled, so it's open again. It was: {wording.outcome(earlier.plan.stays, year)}."
      </p>
    }
    if office.unconfirmed.any(it => it.pupil.key == case.pupil.key) {
      <p class="alert danger">
        <span>
          "Nobody has confirmed where this child is. Settling the days doesn't change that. "
          <a href="/unconfirmed">"See the list"</a>
        </span>
      </p>
    }
    match @standing {
      :settled(it) => <Decided
        case={case}
        year={year}
        plan={it.plan}
        note={it.note}
        next={next}
        is_settled={true}
        on.reopen={reopen(it.plan.stays, it.note)}
      />
      :agreed(plan) if not @is_correcting => <Decided
        case={case}
        year={year}
        plan={plan}
        note=""
        next={next}
        is_settled={false}
        on.reopen={reopen(plan.stays, "")}
      />
      else => <Settling key={"{case.proposal}"} case={case} year={year}/>
    }
  </article>
}

view Heading(case: Case, year: Year) {
  <header>
    <div class="title">
      <h1>{case.pupil.name}</h1>
      <span class="badge finding-{case.finding.name}">{case.finding.label}</span>
      <small class="muted">{case.pupil.particulars()}</small>
      <PairingButton pupil={case.pupil}/>
    </div>
    <p class="story">
      <strong>{wording.problem(case, year)}</strong> " {wording.evidence(case, year)}"
    </p>
    <RollNotes pupil={case.pupil} year={year}/>
  </header>
}

fn work_on(case: Case) -> Work {
  if @unsettled.get(case.pupil.key) is some(work) and work.from_proposal == case.proposal {
    return work
  }

  Work { from_proposal: case.proposal, rows: draft.rows_for(case.proposal), note: "" }
}

view Settling(case: Case, year: Year) {
  var work = work_on(case)
  live counted = draft.finished(@work.rows, year)
  live verdict = draft.check(@work.rows, year)
  live heading = if @counted == case.proposal { "Proposed" } else { "Your version" }

  task keep_work {
    restart on @work

    @unsettled[case.pupil.key] = @work
  }

  fn settle() {
    :fits(plan) = @verdict else return

    // The address holds this case in place, so that the clerk sees what was settled.
    router.replace("/?pupil={case.pupil.key}")
    office.settle(case.pupil.key, Settlement.of(case, plan, @work.note.trim()))
  }

  <Timeline
    case={case}
    year={year}
    heading={@heading}
    counted={@counted}
    can_move={@counted.size == @work.rows.size}
    on.move={@work.rows = draft.rows_for(value)}
  />
  <div class="details">
    <Periods rows={edit @work.rows} case={case} year={year}/>
    <div class="stack">
      <Counts pupil={case.pupil} counted={@counted} year={year}/>
      <label>"Note for the file" <input placeholder="Optional" value={edit @work.note}/></label>
    </div>
  </div>
  <footer class="verdict" class.refused={@verdict is :refused(_)}>
    <div role="status">
      match @verdict {
        :fits(plan) => <Outcome label={@heading} list={plan.stays} year={year}/>
        :refused(problem) => <p class="refusal">{problem.message(year)}</p>
      }
    </div>
    // This is where "Next case" was, and the second half of a double click mustn't settle anything.
    <button
      class="primary"
      disabled={@verdict is :refused(_)}
      on.click={if event.click_count <= 1 { settle() }}
    >
      <Icon name={icons.check}/>"Settle"
    </button>
  </footer>
}

view Decided(
  case: Case,
  year: Year,
  plan: Plan,
  note: Str,
  next: Text?,
  is_settled: Bool,
  on.reopen,
) {
  live heading = if is_settled { "Settled" } else { "Counted" }

  <Timeline case={case} year={year} heading={@heading} counted={plan.stays}/>
  <div class="details">
    <div class="stack">
      <h2>"Periods counted"</h2>
      <ul class="counted-periods">
        for at, stay in plan.stays key at {
          <li class="side-{stay.side.name}">
            <strong>{year.names.at(stay.side)}</strong> " {stay.span.label()}, at {stay.share}%"
          </li>
        }
      </ul>
      if not note.is_empty() { <p class="note">"Note: {note}"</p> }
    </div>
    <Counts pupil={case.pupil} counted={plan.stays} year={year}/>
  </div>
  <footer class="verdict" class.settled={is_settled}>
    <div role="status"><Outcome label={@heading} list={plan.stays} year={year}/></div>
    <button on.click={on.reopen()}>
      if is_settled { "Reopen" } else { "Correct anyway" }
    </button>
    <a class="button primary" href="/?pupil={next else ""}" autofocus={is_settled}>
      if next is none { "Finish" } else { "Next case" }
      <Icon name={icons.arrow_right}/>
    </a>
  </footer>
}

view Outcome(label: Str, list: [Stay], year: Year) {
  <small>{label}</small>
  <p class="outcome">{wording.outcome(list, year)}</p>
}
