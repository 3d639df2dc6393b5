// One filed return, which is shown as it was filed whatever files are loaded now.
import icons { Icon }
import locale
import router
import widgets/dialog
import widgets/toasts
import ./download { DownloadButton, save_csv }
import ./frame { Frame }
import ./return_lines { ReturnLines, SchoolTotals }
import ../files/reports
import ../office
import ../rules/days
import ../rules/returns { Return }
import ../rules/wording

view ReturnScreen(number: Size) at "/funding/{number}" in Frame {
  <title>"Return {number}"</title>
  <main class="flow">
    <a class="row back" href="/funding"><Icon name={icons.arrow_left}/>"All returns"</a>
    if office.filed.get(number - 1) is some(filed) {
      <header>
        <hgroup>
          <h1>"Return {number}"</h1>
          <p>"{wording.period(filed.statement.period)}. {signature(filed)}."</p>
        </hgroup>
        <ReturnButtons number={number} filed={filed}/>
      </header>
      <div class="stack">
        <SchoolTotals statement={filed.statement}/>
        <ReturnLines statement={filed.statement}/>
      </div>
    } else {
      <h1>"There's no return {number}"</h1>
    }
  </main>
}

pub fn signature(filed: Return) -> Text { "Filed by {filed.by} on {locale.date_time(filed.filed)}" }

pub view ReturnButtons(number: Int, filed: Return) {
  <div class="row">
    <DownloadButton
      aria-label="Download return {number}"
      on.click={save_csv(
        "return-{number}-{days.date(filed.statement.period.through)}.csv",
        reports.return_lines(filed.statement),
      )}
    >
      "Download"
    </DownloadButton>
    if number == office.filed.size {
      <button
        class="ghost"
        aria-label="Withdraw return {number}"
        on.click={withdraw(number, filed)}
      >
        "Withdraw"
      </button>
    }
  </div>
}

action withdraw(number: Int, chosen: Return) {
  skip if running

  is_confirmed = await dialog.confirm(
    "Withdraw return {number}?",
    detail: "It's erased, and the next return is worked out as if it had never been filed.",
    accept: "Withdraw it",
    is_destructive: true,
  )
  if not is_confirmed { return }
  if office.withdraw_return(chosen) {
    router.replace("/funding")
  } else {
    toasts.show("Nothing was withdrawn, since that's no longer the latest return.")
  }
}
