// What a closed day does to the returns, the cases, the timeline and the unconfirmed list.
import test_tabs { css, open_tab }
import ./browsing {
  ask_to_close, choose, close_day, drop, explain, go_to, listed, load_newer, open_cases, open_day,
  school_days, settle, warnings,
}
import ./filing { downloaded, file_for, filed_totals, next_return }
import ./helpers { span, stay }
import ./two_schools { Story, calendar_file, early, gil, marks_of, mover, open_with }

with test_tabs

test "a return needs no marks for a closed day" {
  set_time_limit(120s)
  tab = open_with([], span("09-07", "10-29"))
  load_newer(tab, :second, [marks_of([], :second, early())])
  file_for(tab, "10-30")
  expect tab.has_text(css(".returns [role=alert]"), "First school's marks stop before")

  ask_to_close(tab, :first, "2026-10-30")
  expect tab.count(css("dialog")) == 0
  expect next_return(tab, "10-30") == ["34, 0, 34", "35, 0, 35"]
  tab.click("File the return")
  expect filed_totals(tab) == ["34", "35"]
}

test "a filed return stays as it is, and the next one adjusts for a day that's closed or opened" {
  set_time_limit(120s)
  tab = open_with([], span("09-07", "12-18"))
  file_for(tab, "09-30")
  before = downloaded(tab, 1)
  close_day(tab, :first, "09-18")
  expect downloaded(tab, 1) == before
  expect next_return(tab, "10-30") == ["17, −1, 16", "17, 0, 17"]
  tab.click("File the return")

  open_day(tab, :first, "09-18")
  expect next_return(tab, "10-30") == ["0, 1, 1", "0, 0, 0"]
  expect filed_totals(tab) == ["18", "18", "16", "17"]
}

test "a closed day isn't one of the ten that a newer calendar may leave out" {
  set_time_limit(120s)
  tab = open_with([], span("09-07", "12-18"))
  file_for(tab, "12-18")
  close_day(tab, :first, "09-18")
  drop(tab, :first, [calendar_file(:first).replace("09-07", "09-23")])
  expect tab.has_text(css(".folder .danger"), "It leaves out 11 school days")
  drop(tab, :first, [calendar_file(:first).replace("09-07", "09-22")])
  expect next_return(tab, "12-18") == ["0, −11, −11", "0, 0, 0"]
}

test "a closed day is no gap" {
  set_time_limit(120s)
  moved = [stay(:first, "09-07", "10-01"), stay(:second, "10-05", "12-18")]
  ann = Story { name: "Ann", recorded: moved, attended: moved }
  tab = ann.open()
  expect open_cases(tab) == ["Ann", "Gap · 1 day"]
  close_day(tab, :second, "10-02")
  expect ann.funding(tab) == ["As on the roll | 19 | 19", "As on the roll | 50 | 50"]
  expect open_cases(tab).is_empty()

  open_day(tab, :second, "10-02")
  go_to(tab, "/")
  expect open_cases(tab) == ["Ann", "Gap · 1 day"]
}

test "a settlement stands unless a closed day changes its proposal, and is back once that's open" {
  set_time_limit(120s)
  ben = mover("Ben", "10-02")
  tab = ben.open()
  settle(tab, "Ben")
  close_day(tab, :first, "09-18")
  expect ben.funding(tab) == ["Settled | 39 | 19", "Settled | 50 | 50"]

  close_day(tab, :first, "10-02")
  expect ben.funding(tab) == ["Open case | 38 | –", "Open case | 50 | –"]
  expect open_cases(tab)[1].starts_with("Records changed")

  for day in ["09-18", "10-02"] { open_day(tab, :first, day) }
  expect ben.funding(tab) == ["Settled | 40 | 20", "Settled | 50 | 50"]
}

test "the timeline has a closed day as that school's holiday, without its marks" {
  set_time_limit(120s)
  tab = mover("Ben", "10-02").open()
  close_day(tab, :first, "10-01", reason: "Snow")
  go_to(tab, "/")
  choose(tab, "Ben")
  expect tab.count(css(".side-first .holiday[data-tip='Snow, Oct 1']")) == 1
  expect tab.count(css(".side-second .holiday")) == 1
  expect tab.count(css(".present[data-tip='Present Thu, Oct 1']")) == 0
  expect tab.count(css(".present[data-tip='Present Fri, Oct 2']")) == 1
  tab.click("The same in words")
  expect tab.is_visible("Holidays: Holiday, Oct 12 – Oct 16; Snow, Oct 1")
}

test "snow days in a row are named just once on the timeline, and each has its tooltip" {
  set_time_limit(120s)
  tab = open_tab("/files")
  for day in ["11-03", "11-04"] { close_day(tab, :first, day, reason: "Snow") }
  go_to(tab, "/")
  expect tab.texts(css(".holiday[data-tip^=Snow]")) == ["Snow", ""]
}

test "Files says that a closed day's marks are ignored, and misses none on it" {
  set_time_limit(120s)
  tab = open_with([], span("09-07", "10-29"))
  load_newer(tab, :first, [marks_of([], :first, two_schools.late())])
  expect warnings(tab) == ["Nobody was marked on some school days: Oct 30."]
  for day in ["10-30", "11-10"] { close_day(tab, :first, day) }
  expect warnings(tab) == ["Marks are ignored on days when the school was shut: Nov 10."]
}

test "a school whose only school day is closed can't be compared, and keeps its list" {
  set_time_limit(120s)
  tab = gil().open()
  load_newer(tab, :first, ["kind,from,to\nterm,2026-09-07,2026-09-07"])
  close_day(tab, :first, "09-07")
  expect school_days(tab) == [0, 70]
  expect tab.is_visible("None of First school's marks falls on one of its school days.")
  expect listed(tab) == ["Gil"]
  open_day(tab, :first, "09-07")
  expect tab.has_text(css(".alert.success"), "3 pupils compared.")
}

test "a child stays listed when one of the ten days that he missed is closed" {
  set_time_limit(120s)
  tab = Story { ..gil(), marks_end: "10-09" }.open()
  expect listed(tab) == ["Gil"]
  close_day(tab, :first, each("09-25", "10-01"))
  tab.reload()
  expect listed(tab) == ["Gil"]
  expect tab.has_text(css(".concern"), "Last seen at First school on Fri, Sep 25.")
}

fn back_for_a_day() -> Story {
  Story { ..gil(), attended: gil().attended + [stay(:first, "12-17", "12-17")] }
}

test "a child who's listed only because his day back was closed is off the list once it's open" {
  set_time_limit(120s)
  tab = back_for_a_day().open()
  close_day(tab, :first, "12-17")
  expect listed(tab) == ["Gil"]
  open_day(tab, :first, "12-17")
  expect listed(tab).is_empty()
}

test "a child who's listed while a day is closed stays so if opening it doesn't show him" {
  set_time_limit(120s)
  spells = [stay(:first, "09-07", "10-27"), stay(:first, "10-30", "12-18")]
  tab = Story { ..gil(), recorded: spells, attended: spells[..1], marks_end: "10-30" }.open()
  expect listed(tab).is_empty()
  close_day(tab, :first, "10-30")
  expect listed(tab) == ["Gil"]
  open_day(tab, :first, "10-30")
  expect listed(tab) == ["Gil"]
}

test "an explanation that has lapsed doesn't count again when the day he came back is closed" {
  set_time_limit(120s)
  tab = gil().open()
  go_to(tab, "/unconfirmed")
  explain(tab, "Gil")
  load_newer(tab, :first, [back_for_a_day().marks_file(:first)])
  close_day(tab, :first, "12-17")
  expect listed(tab) == ["Gil"]
}

test "a mark on a closed day ends an explanation only once the day is open, and then for good" {
  set_time_limit(120s)
  tab = gil().open()
  go_to(tab, "/unconfirmed")
  explain(tab, "Gil")
  close_day(tab, :first, "11-10")
  load_newer(tab, :first, ["id,date,mark\ng,2026-11-10,P"])
  expect listed(tab).is_empty() and tab.texts(css(".explained .name")) == ["Gil"]

  last_seen = "Last seen at First school on Tue, Nov 10."
  open_day(tab, :first, "11-10")
  expect listed(tab) == ["Gil"] and tab.is_visible(last_seen)
  expect tab.texts(css(".unconfirmed q")) == ["The new district asked for records."]

  close_day(tab, :first, "11-10")
  tab.reload()
  expect listed(tab) == ["Gil"] and tab.is_visible(last_seen)
}
