// Steps that the page tests of returns share.
import test_tabs { BrowserTab, css }
import ./browsing { go_to }
import ./rules/sides { Side }

pub fn preview(tab: BrowserTab, month_and_day: Str, year: Int = 2026) {
  go_to(tab, "/funding")
  tab.type("Count date", "{year}-{month_and_day}")
  tab.type("Your name", "Jo Clerk")
}

pub fn file_for(tab: BrowserTab, month_and_day: Str, year: Int = 2026) {
  preview(tab, month_and_day, year: year)
  tab.click("File the return")
}

// A pupil's status, days, adjustment and total at each school, in the return that's showing.
pub fn figures(tab: BrowserTab, name: Str) -> List<Text> {
  tab.texts(css(".return-lines tbody td"))
    .chunks(7)
    .filter(row => row[0] == name)
    .map(row => "{row[3]}: {row[4..].join(", ")}")
}

// The days, adjustment and total of each school's own pupil, in the next return.
pub fn next_return(tab: BrowserTab, count_date: Str, year: Int = 2026) -> List<Text> {
  preview(tab, count_date, year: year)
  Side.all.flat_map(side => figures(tab, side.name)).map(it => it.trim_prefix("As on the roll: "))
}

// Each school's total in each filed return.
pub fn filed_totals(tab: BrowserTab) -> List<Text> {
  go_to(tab, "/funding")
  tab.texts(css(".filed dd"))
}

pub fn open_return(tab: BrowserTab, number: Int) {
  go_to(tab, "/funding")
  tab.click("Return {number}")
}

pub fn downloaded(tab: BrowserTab, number: Int) -> Text {
  go_to(tab, "/funding")
  before = tab.downloads().size
  tab.click("Download return {number}")
  expect tab.downloads()[before..].size == 1
  (tab.downloads().last() else panic("it was downloaded")).text()
}
