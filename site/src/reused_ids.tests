// Whose marks are whose, once a roll has given one child's id to another.
import test_tabs { BrowserTab, css }
import ./browsing { go_to, listed, load_newer, open_cases, settle, warnings }
import ./filing { figures, file_for, preview }
import ./helpers { span }
import ./two_schools { Story, add_marks, early, hal, late, open_with, regular, roll_of }

with test_tabs

// Unlike `two_schools.gil`, he has a leaving date.
fn withdrawn_gil() -> Story { regular("Gil", "g", to: "09-25") }

fn load_roll(tab: BrowserTab, stories: [Story]) {
  load_newer(tab, :first, [roll_of(stories, :first)])
}

fn open_names(tab: BrowserTab) -> List<Text> {
  go_to(tab, "/")
  open_cases(tab).chunks(2).map(it => Text(it[0]))
}

// What comes between the first return and the roll that has Hal.
type Meanwhile = nothing | gil_is_dropped | hals_marks

test "a leaver keeps his days when a newcomer is given his id" {
  set_time_limit(120s)
  tab = open_with([withdrawn_gil()], early())
  file_for(tab, "10-30")
  meanwhile = each(Meanwhile.all)
  if meanwhile == :gil_is_dropped { load_roll(tab, []) }
  if meanwhile == :hals_marks { add_marks(tab, [hal("11-02")], late()) }
  load_roll(tab, [hal("11-02")])
  if meanwhile != :hals_marks { add_marks(tab, [hal("11-02")], late()) }

  tab.reload()
  expect open_names(tab) == ["Gil"] and listed(tab) == ["Gil"]
  expect tab.is_visible("Last seen at First school on Fri, Sep 25.")
  expect hal("11-02").funding(tab) == ["As on the roll | 35 | 35"]
  settle(tab, "Gil")
  expect withdrawn_gil().funding(tab) == ["Settled | 0 | 15"]
  preview(tab, "12-18")
  expect figures(tab, "Gil") + figures(tab, "Hal")
    == ["Settled: 0, 0, 0", "As on the roll: 35, 0, 35"]
}

test "so does a child who has come back under another id" {
  back = regular("Gil", "g2", from: "11-02")
  tab = open_with([withdrawn_gil()], early())
  load_roll(tab, [back])
  load_roll(tab, [back, hal("11-30")])
  add_marks(tab, [back, hal("11-30")], late())
  expect open_names(tab) == ["Gil"]
  settle(tab, "Gil")
  expect back.funding(tab) + hal("11-30").funding(tab)
    == ["Settled | 50 | 50", "As on the roll | 15 | 15"]
}

test "so does one who was renumbered, whenever the marks under his old id are loaded" {
  set_time_limit(120s)
  (before, after) = (regular("Gil", "g"), regular("Gil", "g2"))
  (is_loaded_before, is_loaded_after) = each((true, false), (false, true), (true, true))
  tab = open_with([before], if is_loaded_before { early() } else { span("09-07", "09-07") })
  load_roll(tab, [after])
  load_roll(tab, [after, hal("11-02")])
  if is_loaded_after { add_marks(tab, [before], early()) }
  add_marks(tab, [after, hal("11-02")], late())
  expect open_names(tab).is_empty() and warnings(tab).is_empty() and listed(tab).is_empty()
  expect after.funding(tab) + hal("11-02").funding(tab)
    == ["As on the roll | 70 | 70", "As on the roll | 35 | 35"]
}

test "a leaver whose marks can't be told from her twin's is an open case" {
  (ann, amy) = (regular("Ann Lee", "x", to: "09-25"), regular("Amy Lee", "t"))
  tab = open_with([ann, amy], early())
  renumbered = Story { ..amy, id: "x" }
  load_roll(tab, [renumbered])
  add_marks(tab, [renumbered], late())
  expect amy.funding(tab) == ["As on the roll | 70 | 70"] and listed(tab) == ["Ann Lee"]
  expect open_names(tab) == ["Ann Lee"] and ann.funding(tab) == ["Open case | 0 | –"]
  expect open_cases(tab) == ["Ann Lee", "Left off the roll"]
  expect tab.texts(css(".case .title small")) == ["Born Mar 14, 2016"]
  expect tab.texts(css(".story")) == [
    "A newer roll leaves this child out. Their last rows were: First school, Sep 7 – Sep 25, at 100%. "
      + "First school has given their id to another child, who may have their marks.",
  ]

  tab.click("Add a period at First school")
  tab.type("First day of period 1", "2026-09-07")
  tab.type("Last day of period 1", "2026-09-25")
  tab.click("Settle")
  expect ann.funding(tab) == ["Settled | 0 | 15"]
}

test "an older roll that's loaded again takes none of the newcomer's marks" {
  tab = open_with([withdrawn_gil()], early())
  load_roll(tab, [hal("11-02")])
  add_marks(tab, [hal("11-02")], late())
  load_roll(tab, [withdrawn_gil()])
  tab.reload()
  expect withdrawn_gil().funding(tab) == ["As on the roll | 15 | 15"] and open_names(tab) == ["Hal"]
  settle(tab, "Hal")
  expect hal("11-02").funding(tab) == ["Settled | 0 | 35"]
}
