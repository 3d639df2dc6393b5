// Steps that the page tests of returns share.
import test_tabs { BrowserTab, css }
import ./browsing { go_to }

pub fn preview(tab: BrowserTab, month_and_day: Str, year: Int = 2026) {
  go_to(tab, "/funding")
  tab.type("Count date", "{year}-{month_and_day}")
  tab.type("Your name", "Jo Clerk")
}

pub fn file_for(tab: BrowserTab, month_and_day: Str, year: Int = 2026) {
  preview(tab, month_and_day, year: year)
  tab.click("File the return")
}

// A pupil's status, days, adjustment and total at each school, in the return that's showing.
pub fn figures(tab: BrowserTab, name: Str) -> List<Text> {
  tab.texts(css(".return-lines tbody td"))
    .chunks(7)
    .filter(row => row[0] == name)
    .map(row => "{row[3]}: {row[4..].join(", ")}")
}

// Each school's total in each filed return.
pub fn filed_totals(tab: BrowserTab) -> List<Text> {
  go_to(tab, "/funding")
  tab.texts(css(".filed dd"))
}

pub fn open_return(tab: BrowserTab, number: Int) {
  go_to(tab, "/funding")
  tab.click("Return {number}")
}

pub fn downloaded(tab: BrowserTab, number: Int) -> Text {
  go_to(tab, "/funding")
  before = tab.downloads().size
  tab.click("Download return {number}")
  expect tab.downloads()[before..].size == 1
  (tab.downloads().last() else panic("it was downloaded")).text()
}
