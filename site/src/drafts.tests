// What the clerk has typed, and not yet recorded, lasts while they look at something else.
import test_tabs { open_tab }
import ./browsing { choose, open_case }

with test_tabs

test "a correction to a pupil who's no case is still there after a look at another" {
  tab = open_case("Hugo Lindqvist")
  tab.click("Correct anyway")
  tab.type("Note for the file", "Phoned the office")
  choose(tab, "Priya Nair")
  choose(tab, "Hugo Lindqvist")
  tab.click("Correct anyway")
  expect tab.value("Note for the file") == "Phoned the office"
}

test "a half-written explanation is still there after a look at the child's case" {
  tab = open_tab("/unconfirmed")
  tab.click("Record an explanation for Noor Siddiqui")
  tab.type("How it was confirmed", "Left a message")
  tab.click("Cancel")
  tab.click("Noor Siddiqui")
  tab.click("See the list")
  tab.click("Record an explanation for Noor Siddiqui")
  expect tab.value("How it was confirmed") == "Left a message"
}
