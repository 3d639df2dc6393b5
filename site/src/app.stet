// Each screen has a file in views/, and the rules that they all rely on are in rules/.
import calls { CallError }
import widgets/dialog
import ./office
import ./views/cases_screen
import ./views/files_screen
import ./views/frame { Frame }
import ./views/funding_screen
import ./views/return_screen
import ./views/unconfirmed_screen

// Nothing erases the clerk's work without asking first.
claim before office.start_over(_) { dialog.confirm returned true }
claim before office.remove_marks(_) { dialog.confirm returned true }
claim before office.withdraw_return(_) { dialog.confirm returned true }

view NotFound(error: CallError) at else in Frame {
  <main class="flow narrow">
    <h1>{error.message}</h1>
    <p><a href="/">"Go to the cases"</a></p>
  </main>
}
