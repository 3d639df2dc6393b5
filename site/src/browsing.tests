// Steps that the page tests share.
import test_tabs { BrowserTab, css, open_tab }
import ./helpers { on }
import ./rules/days
import ./rules/sides { Side }

pub fn choose(tab: BrowserTab, name: Str) { tab.click(css(".queue .name", text: name)) }

pub fn open_case(name: Str) -> BrowserTab {
  tab = open_tab("/")
  choose(tab, name)
  tab
}

pub fn go_to(tab: BrowserTab, screen: Str) {
  tab.click(css(".shell > header nav a[href='{screen}']"))
}

pub fn open_cases(tab: BrowserTab) -> List<Text> {
  tab.texts(css("[data-group=open] :is(.name, .detail)"))
}

pub fn settle(tab: BrowserTab, name: Str) {
  go_to(tab, "/")
  choose(tab, name)
  tab.click("Settle")
}

pub fn warnings(tab: BrowserTab) -> List<Text> {
  go_to(tab, "/files")
  tab.texts(css(".folder .warning"))
}

pub fn listed(tab: BrowserTab) -> List<Text> {
  go_to(tab, "/unconfirmed")
  tab.texts(css(".unconfirmed .name"))
}

pub fn explain(tab: BrowserTab, name: Str) {
  tab.click("Record an explanation for {name}")
  tab.type("What happened", "Moved out of the district")
  tab.type("How it was confirmed", "The new district asked for records.")
  tab.type("Recorded by", "Jo Clerk")
  tab.click("Record")
}

pub fn drop(tab: BrowserTab, side: Side, texts: [Text]) {
  names = List.filled_by(texts.size, at => "{side.name}-{at}.csv")
  for at, text in texts { tab.add_file(names[at], "text/csv", text.bytes) }
  tab.drop_files(css(".side-{side.name} .files"), names)
}

pub fn load_newer(tab: BrowserTab, side: Side, files: [Text]) {
  go_to(tab, "/files")
  drop(tab, side, files)
  if tab.is_visible("Load it") { tab.click("Load it") }
  go_to(tab, "/")
}

pub fn remove_marks(tab: BrowserTab, side: Side) {
  go_to(tab, "/files")
  tab.click("Remove marks for the {side.name} school")
  tab.click("Remove")
}

pub fn replace_marks(tab: BrowserTab, side: Side, file: Str) {
  remove_marks(tab, side)
  load_newer(tab, side, [file])
}

pub fn emptied() -> BrowserTab {
  tab = open_tab("/files")
  tab.click("Start afresh")
  tab.click("Erase")
  tab
}

// Fills in the form that closes a school for a day, and sends it.
pub fn ask_to_close(tab: BrowserTab, side: Side, date: Str, reason: Str = "") {
  go_to(tab, "/files")
  tab.type("Date to close the {side.name} school", date)
  tab.type("Reason (optional) for closing the {side.name} school", reason)
  tab.click("Close the day at the {side.name} school")
}

pub fn close_day(tab: BrowserTab, side: Side, month_and_day: Str, reason: Str = "") {
  ask_to_close(tab, side, "2026-{month_and_day}", reason: reason)
  if tab.is_visible("Close the school") { tab.click("Close the school") }
}

pub fn open_day(tab: BrowserTab, side: Side, month_and_day: Str) {
  go_to(tab, "/files")
  tab.click("Open again on {days.with_year(on(month_and_day))} at the {side.name} school")
}

// Each closed day's date, and then its reason if it has one.
pub fn closed_days(tab: BrowserTab, side: Side) -> List<Text> {
  go_to(tab, "/files")
  tab.texts(css(".side-{side.name} .closed-day > *"))
}

// How many school days each school's calendar is said to have.
pub fn school_days(tab: BrowserTab) -> List<Int> {
  go_to(tab, "/files")
  Side.all.filter_map(side => tab.texts(css(".folder.side-{side.name} dd"))[1].cut(' ').0.to_int())
}
