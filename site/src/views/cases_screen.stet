// The queue of cases, and beside it the one that's being settled.
import icons { Icon }
import ./case_sheet { CaseSheet }
import ./frame { Frame }
import ./match_sheet { MatchSheet }
import ./not_ready { NotReady }
import ./queue_list { QueueList }
import ../office
import ../rules/comparison { Comparison }
import ../rules/queue

view CasesScreen(pupil: Text = "") at "/" in Frame {
  <title>"Whose Pupil, Which Days"</title>
  match office.progress {
    :compared(compared) => <Desk compared={compared} chosen={pupil}/>
    :blocked(obstacle) => <NotReady obstacle={obstacle}/>
  }
}

view Desk(compared: Comparison, chosen: Str) {
  live current: Text = if chosen.is_empty() {
    queue.next_open(office.queued, "") else ""
  } else {
    chosen
  }

  <main class="desk" class.has-choice={not chosen.is_empty()}>
    <aside>
      if office.loaded.is_sample {
        <p class="welcome">
          "Two invented schools disagree about who had which child, and when. Settle each case here, or "
          <a href="/files">"load other files"</a>
          "."
        </p>
      }
      <QueueList items={office.queued} current={@current} year={compared.year.span()}/>
    </aside>
    <div class="sheet" key={@current}>
      <a class="back" href="/"><Icon name={icons.arrow_left}/>"All cases"</a>
      if compared.match_for(@current) is some(found) {
        <MatchSheet
          found={found}
          year={compared.year}
          next={queue.next_open(office.queued, found.together.pupil.key)}
        />
      } else if compared.cases.first_where(it => it.pupil.key == @current) is some(case) {
        <CaseSheet
          case={case}
          year={compared.year}
          next={queue.next_open(office.queued, @current)}
        />
      } else {
        <NoCase is_lost={not chosen.is_empty()}/>
      }
    </div>
  </main>
}

view NoCase(is_lost: Bool) {
  <div class="empty">
    if is_lost {
      <h1>"That pupil isn't in these records"</h1>
      <a class="button" href="/">"Go to the cases"</a>
    } else {
      <Icon name={icons.circle_check_big}/>
      <h1>"Nothing is left to settle"</h1>
      <p>"No pupil is counted for more than one enrollment on any date."</p>
      <a class="button primary" href="/funding">"See the corrected day counts"</a>
      if not office.unconfirmed.is_empty() {
        <a class="button" href="/unconfirmed">
          "{office.unconfirmed.size.with_noun("child is", "children are")} still unconfirmed"
        </a>
      }
    }
  </div>
}
