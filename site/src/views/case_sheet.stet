// One case: what's wrong, the evidence, and the means to settle it.
import ./decided { Decided, PlanDetails }
import ./match_sheet { PairingButton }
import ./roll_notes { RollNotes }
import ./settling { Settling }
import ../drafts
import ../office
import ../rules/cases { Case }
import ../rules/draft
import ../rules/settlements { Settlement }
import ../rules/stays { Stay }
import ../rules/wording
import ../rules/year { Year }

// `next` is the key of the case to go on to.
pub view CaseSheet(case: Case, year: Year, next: Text?) {
  var is_correcting = false
  live standing = office.standing(case, year)

  fn correct(list: [Stay]) {
    if not drafts.has_work_on(case) { drafts.keep(case, draft.rows_for(list), "") }
    @is_correcting = true
  }

  fn reopen(list: [Stay], note: Str) {
    drafts.keep(case, draft.rows_for(list), note)
    @is_correcting = true
    office.reopen(case.pupil.key)
  }

  <article class="case">
    <Heading case={case} year={year}/>
    if @standing is :outdated(earlier) {
      for at, it in earlier key at { <Outdated earlier={it} year={year}/> }
    }
    if office.unconfirmed.any(it => it.pupil.key == case.pupil.key) {
      <p class="alert danger">
        <span>
          "Nobody has confirmed where this child is. Settling the days doesn't change that. "
          <a href="/unconfirmed">"See the list"</a>
        </span>
      </p>
    }
    match @standing {
      :settled(it) => <Decided
        case={case}
        year={year}
        plan={it.plan}
        note={it.note}
        next={next}
        is_settled={true}
        on.reopen={reopen(it.plan.stays, it.note)}
      />
      :agreed(plan) if not @is_correcting => <Decided
        case={case}
        year={year}
        plan={plan}
        note=""
        next={next}
        is_settled={false}
        on.reopen={correct(plan.stays)}
      />
      else => <Settling key={"{case.proposal}"} case={case} year={year}/>
    }
  </article>
}

view Heading(case: Case, year: Year) {
  <header>
    <div class="title">
      <h1>{case.pupil.name}</h1>
      <span class="badge finding-{case.finding.name}">{case.finding.label}</span>
      <small class="muted">{case.pupil.particulars()}</small>
      <PairingButton pupil={case.pupil}/>
    </div>
    <p class="story">
      <strong>{wording.problem(case, year)}</strong> " {wording.evidence(case, year)}"
    </p>
    <RollNotes pupil={case.pupil} year={year}/>
  </header>
}

view Outdated(earlier: Settlement, year: Year) {
  live reason = if earlier.is_withdrawn {
    "This was settled again after its records changed, and has been reopened."
  } else {
    "The records have changed since this was settled, so it's open again."
  }

  <div class="alert warning">
    <div class="stack earlier">
      <span>"{@reason} It was: {wording.outcome(earlier.plan.stays, year)}."</span>
      <PlanDetails plan={earlier.plan} note={earlier.note} year={year}/>
    </div>
  </div>
}
