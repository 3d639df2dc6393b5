// The queue of cases, and beside it the one that's being settled.
import ./case_sheet { CaseSheet }
import ./frame { Frame }
import ./queue_list { QueueList }
import ../office
import ../rules/cases { Comparison }
import ../rules/queue

view CasesScreen(pupil: Text = "") at "/" in Frame {
  <title>"Whose Pupil, Which Days"</title>
  if office.progress is :compared(comparison) { <Desk comparison={comparison} chosen={pupil}/> }
}

view Desk(comparison: Comparison, chosen: Str) {
  live items = queue.items(comparison, office.settled)
  live current: Text = if chosen.is_empty() { queue.next_open(@items, "") else "" } else { chosen }

  <main class="desk" class.has-choice={not chosen.is_empty()}>
    <aside><QueueList items={@items} current={@current} year={comparison.year.span()}/></aside>
    <div class="sheet" key={@current}>
      if comparison.cases.first_where(it => it.pupil.key == @current) is some(case) {
        <CaseSheet case={case} year={comparison.year}/>
      }
    </div>
  </main>
}
