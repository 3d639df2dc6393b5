// Work that was saved by the version before ids were followed by date. Ann is a settled transfer,
// and a return for October 30 is filed. A roll then left out Gil, Kit and Wes, and gave Gil's id to
// Hal. Wes and Kit were settled as proposed, which was full time for Kit, and Wes was explained.
import test_tabs { BrowserTab, css, open_tab }
import ./browsing { go_to, listed, load_newer, open_cases, settle }
import ./filing { figures, filed_totals, preview }
import ./two_schools { hal, mover, roll_of }

with test_tabs

const records: [u8] = embed "earlier_work/records.json"
const decisions: [u8] = embed "earlier_work/decisions.json"
const returns: [u8] = embed "earlier_work/returns.json"

fn open_with_records(saved: Str) -> BrowserTab {
  tab = open_tab("/")
  tab.store(:local, "records", saved)
  tab.store(:local, "decisions", decisions.utf8_lossy())
  tab.store(:local, "returns", returns.utf8_lossy())
  tab.reload()
  tab
}

test "it opens with all that was decided and filed, and the wrong counts come back as cases" {
  set_time_limit(120s)
  tab = open_with_records(records.utf8_lossy())
  if each(false, true) {
    load_newer(tab, :first, [roll_of([mover("Ann", "10-02"), hal("11-02")], :first)])
  }

  expect tab.texts(css("[data-group=settled] .name")) == ["Ann", "Wes"]
  expect open_cases(tab)
    == ["Gil", "Dates don't match marks", "Kit", "Records changed · Dates don't match marks"]
  expect listed(tab) == ["Gil", "Kit"] and tab.texts(css(".explained .name")) == ["Wes"]
  expect filed_totals(tab) == ["95", "50"]

  settle(tab, "Gil")
  settle(tab, "Kit")
  preview(tab, "12-18")
  expect figures(tab, "Gil") + figures(tab, "Kit") + figures(tab, "Hal")
    == ["Settled: 0, 0, 0", "Settled: 0, 0, 0", "As on the roll: 35, 0, 35"]
}

test "where it lacks the dropped rows, the answers are what they were" {
  tab = open_with_records(records.utf8_lossy().replace("dropped_rows", "not_saved"))
  expect tab.texts(css("[data-group=settled] .name")) == ["Ann", "Kit", "Wes"]
  expect open_cases(tab) == ["Hal", "Dates don't match marks"]
  settle(tab, "Hal")
  expect hal("11-02").funding(tab) == ["Settled | 35 | 70"]
}
