import test_tabs { BrowserTab, css, open_tab, role }
import ../browsing { go_to, load_newer, settle }
import ../filing { figures, file_for, filed_totals, preview }
import ../helpers { span, stay }
import ../two_schools { Story, calendar_file, early, marks_of, mover, open_with }

with test_tabs

test "a pupil who's held back gets nothing, and the same date again makes it up" {
  tab = open_with([mover("Ann", "10-02")], early())
  preview(tab, "10-30")
  expect tab.texts(css(".held"))[0].starts_with("1 pupil is held back.")
  expect figures(tab, "Ann") == ["Open case: 0, 0, 0", "Open case: 0, 0, 0"]
  tab.click("File the return")

  settle(tab, "Ann")
  preview(tab, "10-30")
  expect tab.texts(css(".held")) == ["No pupils are held back."]
  expect figures(tab, "Ann") == ["Settled: 0, 20, 20", "Settled: 0, 15, 15"]
  expect figures(tab, "first") + figures(tab, "second")
    == ["As on the roll: 0, 0, 0", "As on the roll: 0, 0, 0"]
  tab.click("File the return")

  tab.reload()
  expect filed_totals(tab) == ["35", "35", "20", "15"]
  expect tab.texts(css(".filed .about span"))
    == ["From the start through Oct 30, 2026", "Adjustments alone, through Oct 30, 2026"]
  expect tab.texts(css(".filed small"))
    .all(it => it.starts_with("Filed by Jo Clerk on Mar 1, 2027"))
}

test "a holiday that's added later is taken back at each pupil's share" {
  shared = [stay(:first, "09-07", "12-18", share: 60), stay(:second, "09-07", "12-18", share: 40)]
  tab = open_with([Story { name: "Cara", recorded: shared, attended: shared }], early())
  preview(tab, "09-30")
  expect figures(tab, "Cara") == ["As on the roll: 10.8, 0, 10.8", "As on the roll: 7.2, 0, 7.2"]
  tab.click("File the return")

  load_newer(tab, :first, ["{calendar_file(:first)}\nholiday,2026-09-18,"])
  preview(tab, "10-30")
  expect tab.is_visible("From Oct 1, 2026 through Oct 30, 2026")
  expect figures(tab, "Cara") == ["As on the roll: 10.2, −0.6, 9.6", "As on the roll: 6.8, 0, 6.8"]
  expect figures(tab, "first") == ["As on the roll: 17, −1, 16"]

  tab.click("Only adjusted lines (2)")
  expect tab.texts(css(".return-lines .adjusted")) == ["−0.6", "−1"]
  expect tab.count(css(".return-lines tbody tr")) == 2
}

fn refusals(tab: BrowserTab) -> List<Text> { tab.texts(css(".returns [role=alert]")) }

test "a return needs a name, and a date that's marked and isn't before the previous one" {
  tab = open_with([], span("09-07", "10-16"))
  load_newer(tab, :first, [marks_of([], :first, early())])
  go_to(tab, "/funding")
  tab.click("File the return")
  expect refusals(tab) == ["A return needs a count date."]

  file_for(tab, "10-26")
  expect refusals(tab) == [
    "Second school's marks stop before its school day on Oct 26, 2026. Load newer marks, or choose an earlier date.",
  ]

  preview(tab, "10-25")
  tab.type("Your name", " ")
  tab.click("File the return")
  expect refusals(tab) == ["A return needs your name."] and filed_totals(tab).is_empty()
  file_for(tab, "10-25")
  expect refusals(tab).is_empty()

  file_for(tab, "10-09")
  expect refusals(tab)
    == ["The count date can't be before the previous return's, which is Oct 25, 2026."]
  expect filed_totals(tab) == ["30", "30"]
}

test "a refusal names each school whose marks are behind, with its own first unmarked day" {
  tab = open_with([], span("09-07", "10-09"))
  load_newer(tab, :second, [marks_of([], :second, span("09-07", "10-16"))])
  file_for(tab, "10-30")
  expect refusals(tab) == [
    "First school's marks stop before its school day on Oct 19, 2026. "
      + "Second school's marks stop before its school day on Oct 26, 2026. "
      + "Load newer marks, or choose an earlier date.",
  ]
  expect filed_totals(tab).is_empty()
}

test "a return that one tab files is allowed for in another's" {
  (one, other) = (open_with([], early()), open_tab("/funding"))
  preview(other, "10-30")
  file_for(one, "09-25")
  other.click("File the return")
  expect filed_totals(one) == ["15", "15", "20", "20"]
}

test "no return is filed while the earlier ones can't be read" {
  tab = open_tab("/funding")
  tab.store(:local, "returns", "\{")
  file_for(tab, "10-30")
  expect refusals(tab)[0].starts_with("The earlier returns can't be read")
  expect tab.stored(:local, "returns") == "\{"
}

test "a return that can't be saved isn't filed" {
  tab = open_tab("/funding")
  file_for(tab, "09-30")
  expect tab.has_text(css(".next"), "Return 1 was filed.")
  tab.set_storage_full(true)
  file_for(tab, "10-30")
  expect refusals(tab) == ["The return wasn't filed, since this browser couldn't save it."]
  expect filed_totals(tab).size == 2

  tab.set_storage_full(false)
  tab.click("File the return")
  tab.reload()
  expect filed_totals(tab).size == 4
}

test "any date that can be typed can be a count date" {
  tab = open_tab("/funding")
  tab.type("Count date", each("0001-01-01", "9999-12-31"))
  tab.type("Your name", "Jo")
  tab.click("File the return")
  file_for(tab, "10-30")
  tab.reload()
  expect tab.texts(css(".filed .about span"))[0].starts_with("From the start through")
}

test "erasing everything says that the returns go too, and they do" {
  tab = open_tab("/funding")
  file_for(tab, "10-30")
  expect filed_totals(tab).size == 2
  go_to(tab, "/files")
  tab.click(each("Start afresh", "Restore the sample"))
  expect tab.has_text(css("dialog"), "filed return goes too")
  tab.click("Erase")
  tab.reload()
  expect filed_totals(tab).is_empty() and tab.is_visible("None has been filed yet.")
}
