// The days on which one school has been closed, and the form that closes another.
import time
import unicode
import widgets/dialog
import ../office
import ../rules/closures { Closure }
import ../rules/days { Day }
import ../rules/records { Folder }
import ../rules/sides { Side }
import ../rules/wording

pub view ClosedDays(side: Side, folder: Folder) {
  var date: time.Date? = none
  var reason = ""

  // What was wrong when the button was last pressed.
  var mistake: Text? = none

  action close() {
    skip if running

    day = @date?.day_number() else {
      @mistake = "Give the date to close."
      return
    }

    closure = Closure { day, reason: unicode.trim(@reason) }
    {
      folder.check_can_close(day)
      if not await is_meant(folder, day) { return }
      office.close_day(side, closure)
    } catch refusal {
      @mistake = wording.cannot_close(refusal, folder.name, day)
      return
    }

    (@date, @reason, @mistake) = (none, "", none)
  }

  <div class="stack closed-days" tabindex="-1">
    <h2>"Closed days"</h2>
    if not folder.closed.is_empty() {
      <ul class="list">
        for it in closures.in_order(folder.closed) key it.day {
          <li>
            <div class="closed-day">
              <span>{days.in_full(it.day)}</span>
              if not it.reason.is_empty() { <small>{it.reason}</small> }
            </div>
            <button
              class="ghost small"
              aria-label="Open again on {days.with_year(it.day)} at the {side.name} school"
              on.click={
                office.open_day(side, it.day)
                @mistake = none
              }
            >
              "Open again"
            </button>
          </li>
        }
      </ul>
    }
    if folder.calendar is none {
      <p class="muted">"No day can be closed until this school's calendar is loaded."</p>
    } else {
      <form on.submit={close()} on.input={@mistake = none}>
        <label>
          "Date"
          <input type="date" aria-label="Date to close the {side.name} school" value={edit @date}/>
        </label>
        <label>
          "Reason (optional)"
          <input
            aria-label="Reason (optional) for closing the {side.name} school"
            placeholder="Such as snow"
            value={edit @reason}
          />
        </label>
        <button aria-label="Close the day at the {side.name} school">"Close the day"</button>
      </form>
    }
    if @mistake is some(mistake) { <p class="alert danger" role="alert">{mistake}</p> }
  </div>
}

// If pupils were there that day, the date or the school may be a slip.
fn is_meant(folder: Folder, day: Day) -> Bool {
  count = folder.pupils_present(day)
  if count == 0 { return true }
  await dialog.confirm(
    "Close {folder.name} on {days.in_full(day)}?",
    detail: "{count.with_noun("pupil was", "pupils were")} marked present or late that day. The marks are kept, and count again if you open the day.",
    accept: "Close the school",
  )
}
