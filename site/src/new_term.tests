// What becomes of the days that returns have covered when a newer calendar is loaded.
import test_tabs { BrowserTab, css, open_tab }
import ./browsing { drop, go_to, listed, load_newer, remove_marks, settle }
import ./filing { figures, file_for, filed_totals, next_return, preview }
import ./helpers { span }
import ./rules/sides { Side }
import ./two_schools { add_marks, calendar_file, gil, marks_of, mover, open_with, regular, roll_of }

with test_tabs

const spring_term = "term,2027-01-04,2027-06-11"
const spring_alone = "kind,from,to\n{spring_term}"
const next_autumn = "kind,from,to\nterm,2027-09-06,2027-12-17"

// All the autumn's marks are in, and there's one return.
fn filed_through(count_date: Str) -> BrowserTab {
  tab = open_with([], span("09-07", "12-18"))
  file_for(tab, count_date)
  tab
}

// Loads a file, and gives what's said if it's refused.
fn refusals(tab: BrowserTab, side: Side, file: Str) -> List<Text> {
  go_to(tab, "/files")
  drop(tab, side, [file])
  tab.texts(css(".folder.side-{side.name} .danger"))
}

const new_year_advice =
  "For a new school year, download the returns and the unconfirmed list, and choose “Start afresh”."

fn leaving_out(count: Int, side: Side) -> Text {
  "{side.name}-0.csv wasn't loaded. It leaves out {count} school days, so the next return could take back what's been claimed for them. For a new term, load a calendar that has the earlier terms too. {new_year_advice}"
}

fn first_calendar(tab: BrowserTab) -> Text {
  go_to(tab, "/files")
  tab.texts(css(".folder.side-first dd"))[1]
}

fn all_saved(tab: BrowserTab) -> List<Text?> {
  ["records", "decisions", "returns"].map(key => tab.stored(:local, key))
}

test "the spring term alone is refused once the autumn is claimed, and changes nothing" {
  tab = filed_through("12-18")
  before = all_saved(tab)
  expect refusals(tab, :first, spring_alone) == [leaving_out(70, :first)]
  expect all_saved(tab) == before

  tab.reload()
  expect first_calendar(tab) == "70 school days, Sep 7 – Dec 18"
  expect next_return(tab, "12-18") == ["0, 0, 0", "0, 0, 0"]
}

test "a new term is added to the earlier one, and can't be dropped once it's claimed" {
  tab = filed_through("12-18")
  for side in Side.all {
    load_newer(tab, side, ["{calendar_file(side)}\n{spring_term}"])
  }

  add_marks(tab, [], span("01-04", "01-29", year: 2027))
  expect next_return(tab, "01-29", year: 2027) == ["20, 0, 20", "20, 0, 20"]
  tab.click("File the return")
  expect refusals(tab, :second, calendar_file(:second)) == [leaving_out(20, :second)]
}

test "a settled pupil whose enrollment runs on into a new term keeps what they were given" {
  set_time_limit(120s)
  tab = mover("Ann", "10-02").open()
  settle(tab, "Ann")
  file_for(tab, "12-18")
  for side in Side.all {
    load_newer(tab, side, ["{calendar_file(side)}\n{spring_term}"])
  }

  preview(tab, "12-18")
  expect figures(tab, "Ann") == ["Open case: 0, 0, 0", "Open case: 0, 0, 0"]

  settle(tab, "Ann")
  preview(tab, "12-18")
  expect figures(tab, "Ann") == ["Settled: 0, 0, 0", "Settled: 0, 0, 0"]
}

test "a new school year's calendar is refused until the clerk starts afresh" {
  set_time_limit(120s)
  tab = filed_through("12-18")
  expect refusals(tab, :first, next_autumn) == [leaving_out(70, :first)]
  remove_marks(tab, :first)
  expect refusals(tab, :first, next_autumn) == [leaving_out(70, :first)]

  tab.click("Start afresh")
  tab.click("Erase")
  september = span("09-06", "09-30", year: 2027)
  for side in Side.all {
    drop(tab, side, [roll_of([], side), next_autumn, marks_of([], side, september)])
  }

  expect next_return(tab, "09-30", year: 2027) == ["19, 0, 19", "19, 0, 19"]
}

fn beginning_on(month_and_day: Str) -> Text {
  calendar_file(:first).replace("2026-09-07", "2026-{month_and_day}")
}

test "a calendar may leave out ten days that were claimed, but not eleven" {
  tab = filed_through("12-18")
  expect refusals(tab, :first, beginning_on("09-22")) == [leaving_out(11, :first)]
  expect refusals(tab, :first, beginning_on("09-21")).is_empty()
  expect next_return(tab, "12-18") == ["0, −10, −10", "0, 0, 0"]
}

test "a holiday inside a term isn't left out, however long it is" {
  tab = filed_through("12-18")
  expect refusals(tab, :first, "{calendar_file(:first)}\nholiday,2026-11-02,2026-11-20").is_empty()
  expect next_return(tab, "12-18") == ["0, −15, −15", "0, 0, 0"]
}

test "days after the latest count date aren't left out" {
  tab = filed_through("09-30")
  expect refusals(tab, :first, "kind,from,to\nterm,2026-09-07,2026-09-30").is_empty()
  expect regular("first", "1").funding(tab) == ["As on the roll | 18 | 18"]
}

test "any calendar loads once the only return is withdrawn" {
  tab = filed_through("12-18")
  tab.click("Withdraw return 1")
  tab.click("Withdraw it")
  expect refusals(tab, :first, spring_alone).is_empty()
  expect first_calendar(tab) == "115 school days, Jan 4 – Jun 11"
}

test "next year's marks are refused, with advice that suits whether a return is filed" {
  set_time_limit(120s)
  tab = filed_through("12-18")
  september = marks_of([], :first, span("09-06", "09-30", year: 2027))
  reason = "first-0.csv wasn't loaded. This school's marks would run from Sep 7, 2026 to Sep 30, 2027, which is more than a year."
  expect refusals(tab, :first, september) == ["{reason} {new_year_advice}"]

  go_to(tab, "/funding")
  tab.click("Withdraw return 1")
  tab.click("Withdraw it")
  expect refusals(tab, :first, september)
    == ["{reason} For another school year, choose “Remove marks” first."]
}

test "a calendar is refused if another tab files a return while the clerk is asked about it" {
  set_time_limit(120s)
  (one, other) = (gil().open(), open_tab("/funding"))
  expect refusals(one, :first, spring_alone).is_empty()
  file_for(other, "12-18")
  before = all_saved(one)
  one.click("Load it")
  expect one.texts(css(".folder .danger")) == [leaving_out(70, :first)]
  expect all_saved(one) == before

  // Now that it's known to be refused, nothing is asked.
  expect refusals(one, :first, spring_alone) == [leaving_out(70, :first)]
  expect not one.is_visible("Load it") and listed(one) == ["Gil"]
  expect gil().funding(one) == ["Open case | 70 | –"]
}

test "a return that this tab hasn't yet heard of still guards the calendar" {
  set_time_limit(120s)
  tab = filed_through("12-18")
  saved = tab.stored(:local, "returns")
  tab.store(:local, "returns", none)
  expect filed_totals(tab).is_empty()
  tab.store(:local, "returns", saved, is_heard: false)
  expect refusals(tab, :first, spring_alone) == [leaving_out(70, :first)]
}

test "returns that can't be read are taken to cover every date" {
  set_time_limit(120s)
  tab = filed_through("09-30")
  tab.store(:local, "returns", "\{")
  tab.reload()
  expect refusals(tab, :first, spring_alone) == [leaving_out(70, :first)]
  expect refusals(tab, :first, "{calendar_file(:first)}\n{spring_term}").is_empty()
  expect first_calendar(tab) == "185 school days, Sep 7 – Jun 11"
}
