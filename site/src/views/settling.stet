// A case that's open, with a draft to change and then settle.
import icons { Icon }
import router
import ./counts { Counts }
import ./periods { Periods }
import ../drafts
import ../office
import ../rules/cases { Case }
import ../rules/draft
import ../rules/settlements { Settlement }
import ../rules/wording
import ../rules/year { Year }
import ../timeline/timeline { Timeline }

pub view Settling(case: Case, year: Year) {
  var work = drafts.work_on(case)
  live counted = draft.finished(@work.rows, year)
  live verdict = draft.check(@work.rows, year)
  live heading = if @counted == case.proposal { "Proposed" } else { "Your version" }

  task keep_work {
    restart on @work

    drafts.keep(case, @work.rows, @work.note)
  }

  fn settle() {
    :fits(plan) = @verdict else return

    // The address holds this case in place, so that the clerk sees what was settled.
    router.replace("/?pupil={case.pupil.key}")
    office.settle(case.pupil, Settlement.of(case, plan, @work.note.trim()))
  }

  <Timeline
    case={case}
    year={year}
    heading={@heading}
    counted={@counted}
    can_move={@counted.size == @work.rows.size}
    on.move={@work.rows = draft.rows_for(value)}
  />
  <div class="details">
    <Periods rows={edit @work.rows} case={case} year={year}/>
    <div class="stack">
      <Counts pupil={case.pupil} counted={@counted} year={year}/>
      <label>"Note for the file" <input placeholder="Optional" value={edit @work.note}/></label>
    </div>
  </div>
  <footer class="verdict" class.refused={@verdict is :refused(_)}>
    <div role="status">
      match @verdict {
        :fits(plan) => {
          <small>{@heading}</small>
          <p class="outcome">{wording.outcome(plan.stays, year)}</p>
        }
        :refused(problem) => <p class="refusal">{problem.message(year)}</p>
      }
    </div>
    <button class="primary" disabled={@verdict is :refused(_)} on.click={settle()}>
      <Icon name={icons.check}/>"Settle"
    </button>
  </footer>
}
