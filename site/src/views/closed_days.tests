import test_tabs { BrowserTab, css, open_tab }
import ../browsing {
  ask_to_close, close_day, closed_days, drop, load_newer, open_day, remove_marks, school_days,
}
import ../helpers { span, stay }
import ../two_schools { Story, calendar_file, marks_of, open_with, regular, roll_of }

with test_tabs

fn autumn() -> BrowserTab { open_with([], span("09-07", "12-18")) }

fn refusals(tab: BrowserTab) -> List<Text> { tab.texts(css(".closed-days [role=alert]")) }

test "a date that isn't one of the school's days is refused, with the reason" {
  tab = autumn()
  before = tab.stored(:local, "records")
  for (date, why) in [
    ("2026-10-14", "Oct 14, 2026. Its calendar has that day off already (Holiday)."),
    ("2026-11-14", "Nov 14, 2026. It doesn't teach on Saturdays in that term."),
    ("2026-12-21", "Dec 21, 2026. That date isn't in any of its terms."),
    ("9999-12-31", "Dec 31, 9999. That date isn't in any of its terms."),
  ] {
    ask_to_close(tab, :first, date)
    expect refusals(tab) == ["First school can't be closed on {why}"]
  }

  ask_to_close(tab, :first, "")
  expect refusals(tab) == ["Give the date to close."]
  expect tab.stored(:local, "records") == before
}

test "a school is closed just once on a date, whatever the other's calendar says" {
  tab = autumn()
  close_day(tab, :first, "11-10", reason: " Snow ")
  expect refusals(tab).is_empty() and tab.value("Date to close the first school") == ""
  ask_to_close(tab, :first, "2026-11-10", reason: "Ice")
  expect refusals(tab)
    == ["First school can't be closed on Nov 10, 2026. It's closed that day already."]
  expect school_days(tab) == [69, 70]

  close_day(tab, :second, "10-14")
  expect closed_days(tab, :first) == ["Tue, Nov 10, 2026", "Snow"]
  expect closed_days(tab, :second) == ["Wed, Oct 14, 2026"]
  expect school_days(tab) == [69, 69]
}

test "the clerk is told how many were present, and the day is closed only after a yes" {
  set_time_limit(120s)
  shared = [stay(:first, "09-07", "12-18", share: 60), stay(:second, "09-07", "12-18", share: 40)]
  cara = Story { name: "Cara", recorded: shared, attended: shared }
  tab = cara.open()
  before = tab.stored(:local, "records")
  ask_to_close(tab, :first, "2026-11-10", reason: "Snow")
  expect tab.is_visible("Close First school on Tue, Nov 10, 2026?")
  expect tab.has_text(css("dialog"), "2 pupils were marked present or late that day.")
  tab.click("Cancel")
  expect tab.stored(:local, "records") == before

  close_day(tab, :first, "11-10", reason: "Snow")
  for _ in 0..2 {
    expect school_days(tab) == [69, 70]
    expect regular("first", "1").funding(tab) == ["As on the roll | 69 | 69"]
    expect regular("second", "1").funding(tab) == ["As on the roll | 70 | 70"]
    expect cara.funding(tab) == ["As on the roll | 41.4 | 41.4", "As on the roll | 28 | 28"]
    tab.reload()
  }

  open_day(tab, :first, "11-10")
  expect tab.count(css("dialog")) == 0
  expect regular("first", "1").funding(tab) == ["As on the roll | 70 | 70"]
  expect cara.funding(tab) == ["As on the roll | 42 | 42", "As on the roll | 28 | 28"]
}

test "a date that's refused, or has only absences, is never asked about" {
  set_time_limit(120s)
  tab = autumn()
  load_newer(tab, :first, ["id,date,mark\n1,2026-11-13,A\n1,2026-11-14,P"])
  ask_to_close(tab, :first, "2026-11-14")
  expect tab.count(css("dialog")) == 0 and refusals(tab).size == 1
  ask_to_close(tab, :first, "2026-11-13")
  expect tab.count(css("dialog")) == 0 and school_days(tab) == [69, 70]
}

test "two tabs that close days at the same time lose none, and close none twice" {
  set_time_limit(120s)
  (one, other) = (autumn(), open_tab("/files"))
  ask_to_close(one, :first, "2026-11-10", reason: "Snow")
  close_day(other, :first, "11-11")
  one.click("Close the school")

  ask_to_close(one, :first, "2026-11-12", reason: "Snow")
  close_day(other, :first, "11-12", reason: "Ice")
  one.click("Close the school")
  expect refusals(one)
    == ["First school can't be closed on Nov 12, 2026. It's closed that day already."]
  expect closed_days(one, :first)
    == ["Tue, Nov 10, 2026", "Snow", "Wed, Nov 11, 2026", "Thu, Nov 12, 2026", "Ice"]
}

test "a day isn't closed if another tab erases the calendar while the clerk is asked" {
  tab = autumn()
  ask_to_close(tab, :first, "2026-11-10")
  _ = browsing.emptied()
  tab.click("Close the school")
  expect closed_days(tab, :first).is_empty()
  expect refusals(tab) == ["First school can't be closed on Nov 10, 2026. It has no calendar yet."]
}

test "closed days are shown in date order, and outlast newer calendars" {
  set_time_limit(120s)
  tab = autumn()
  close_day(tab, :first, "11-10", reason: "Snow")
  close_day(tab, :first, "09-18")
  both_days: List<Text> = ["Fri, Sep 18, 2026", "Tue, Nov 10, 2026", "Snow"]
  expect closed_days(tab, :first) == both_days

  with_spring = "{calendar_file(:first)}\nterm,2027-01-04,2027-06-11"
  for file in [with_spring, "{with_spring}\nholiday,2026-11-10,"] {
    load_newer(tab, :first, [file])
    expect school_days(tab) == [183, 70] and closed_days(tab, :first) == both_days
  }

  open_day(tab, :first, "11-10")
  expect school_days(tab) == [183, 70]
  open_day(tab, :first, "09-18")
  expect school_days(tab) == [184, 70] and closed_days(tab, :first).is_empty()
}

test "closed days outlast a reload, removing the marks, and a newer roll and marks" {
  set_time_limit(120s)
  tab = autumn()
  close_day(tab, :first, "11-10", reason: "Snow")
  remove_marks(tab, :first)
  close_day(tab, :first, "11-11")
  load_newer(tab, :first, [roll_of([], :first), marks_of([], :first, span("09-07", "12-18"))])
  tab.reload()
  expect closed_days(tab, :first) == ["Tue, Nov 10, 2026", "Snow", "Wed, Nov 11, 2026"]
  expect school_days(tab) == [68, 70]
}

test "starting afresh erases the closed days, and none can be closed without a calendar" {
  set_time_limit(120s)
  tab = autumn()
  close_day(tab, :first, "11-10")
  tab.click("Start afresh")
  expect tab.has_text(css("dialog"), "Every closed day")
  tab.click("Erase")
  expect tab.count(css(".closed-days form")) == 0
  expect tab.has_text(css(".side-first .closed-days"), "until this school's calendar is loaded")

  for side in Side.all {
    drop(tab, side, [calendar_file(side), roll_of([], side)])
    drop(tab, side, [marks_of([], side, span("09-07", "12-18"))])
  }

  expect school_days(tab) == [70, 70] and closed_days(tab, :first).is_empty()
}

test "restoring the sample erases the closed days" {
  tab = open_tab("/files")
  close_day(tab, :second, "11-10")
  expect school_days(tab) == [70, 70]
  tab.click("Restore the sample")
  tab.click("Erase")
  expect school_days(tab) == [70, 71] and closed_days(tab, :second).is_empty()
}
