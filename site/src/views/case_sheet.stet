// One case: what's wrong, the evidence, and the means to settle it.
import ../rules/cases { Case }
import ../rules/days
import ../rules/pupil { Pupil }
import ../rules/wording
import ../rules/year { Year }
import ../timeline/timeline { Timeline }

pub view CaseSheet(case: Case, year: Year) {
  <article class="case">
    <Heading case={case} year={year}/>
    <Timeline case={case} year={year} heading="Proposed" counted={case.proposal}/>
    <h2 class="outcome">{wording.outcome(case.proposal, year)}</h2>
  </article>
}

view Heading(case: Case, year: Year) {
  <header>
    <div class="title">
      <h1>{case.pupil.name}</h1>
      <span class="badge finding-{case.finding.name}">{case.finding.label}</span>
      <small class="muted">"Born {days.with_year(case.pupil.born)} · {ids(case.pupil)}"</small>
    </div>
    <p class="story">
      <strong>{wording.problem(case, year)}</strong> " {wording.evidence(case, year)}"
    </p>
  </header>
}

fn ids(pupil: Pupil) -> Text {
  pupil.schools().flat_map(side => pupil.records.at(side)?.ids else []).join(" · ")
}
