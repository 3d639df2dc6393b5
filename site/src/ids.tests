// Whose marks are whose, when a roll changes a child's id, gives it to another, or never had it.
import test_tabs { BrowserTab, css }
import ./browsing { go_to, listed, load_newer, open_cases, settle, warnings }
import ./filing { figures, file_for, preview }
import ./helpers { span }
import ./two_schools { Story, add_marks, early, hal, late, marks_of, open_with, regular, roll_of }

with test_tabs

fn eli(id: Str) -> Story { regular("Eli Lee", id) }

test "an id that's only changed isn't shown" {
  tab = eli("a").open()
  renumbered = eli("b")
  load_newer(tab, :first, [renumbered.roll_file(:first), renumbered.marks_file(:first)])
  expect open_cases(tab).is_empty() and listed(tab).is_empty()
  expect renumbered.funding(tab) == ["As on the roll | 70 | 70"]
  go_to(tab, "/funding")
  expect tab.texts(css("tbody td")).chunks(7).any(row => row[0] == "Eli Lee" and row[1] == "b")
}

// The files that follow Eli's first roll, on which his id is a.
type Update = early_as_a | roll_as_b | late_as_b

test "a child's marks count under the id that he had and the one that he has, in any order" {
  set_time_limit(120s)
  tab = open_with([eli("a")], span("09-07", "09-07"))
  for update in each<List<Update>>(
    [:early_as_a, :roll_as_b, :late_as_b],
    [:late_as_b, :roll_as_b, :early_as_a],
  ) {
    match update {
      :early_as_a => add_marks(tab, [eli("a")], early())
      :roll_as_b => load_newer(tab, :first, [eli("b").roll_file(:first)])
      :late_as_b => add_marks(tab, [eli("b")], late())
    }
  }

  tab.reload()
  expect open_cases(tab).is_empty() and warnings(tab).is_empty() and listed(tab).is_empty()
  expect eli("b").funding(tab) == ["As on the roll | 70 | 70"]
}

test "marks under a child's new id correct those under his old one" {
  tab = open_with([eli("a")], early())
  load_newer(tab, :first, [eli("b").roll_file(:first)])
  absent = Story { ..eli("b"), attended: [] }
  load_newer(tab, :first, [marks_of([absent], :first, span("09-28", "10-30"))])
  settle(tab, "Eli Lee")
  expect absent.funding(tab) == ["Settled | 70 | 15"]
}

test "an old id's marks stay with him, whichever roll gives it to someone else" {
  set_time_limit(120s)
  zed = Story { ..regular("Zed Park", "a", from: "11-02"), born: "2017-06-01" }
  tab = open_with([eli("a")], early())
  is_later_roll = each(true, false)
  if is_later_roll { load_newer(tab, :first, [eli("b").roll_file(:first)]) }
  add_marks(tab, [eli("b"), zed], late())
  load_newer(tab, :first, [roll_of([eli("b"), zed], :first)])
  expect eli("b").funding(tab) + zed.funding(tab)
    == ["As on the roll | 70 | 70", "As on the roll | 35 | 35"]
}

// Unlike `two_schools.gil`, he has a leaving date.
fn withdrawn_gil() -> Story { regular("Gil", "g", to: "09-25") }

fn load_roll(tab: BrowserTab, stories: [Story]) {
  load_newer(tab, :first, [roll_of(stories, :first)])
}

fn open_names(tab: BrowserTab) -> List<Text> {
  go_to(tab, "/")
  open_cases(tab).chunks(2).map(it => Text(it[0]))
}

// What comes between the first return and the roll that has Hal.
type Meanwhile = nothing | gil_is_left_out | hals_marks

test "a leaver keeps his days when a newcomer is given his id" {
  set_time_limit(120s)
  tab = open_with([withdrawn_gil()], early())
  file_for(tab, "10-30")
  meanwhile = each(Meanwhile.all)
  if meanwhile == :gil_is_left_out { load_roll(tab, []) }
  if meanwhile == :hals_marks { add_marks(tab, [hal("11-02")], late()) }
  load_roll(tab, [hal("11-02")])
  if meanwhile != :hals_marks { add_marks(tab, [hal("11-02")], late()) }

  tab.reload()
  expect open_names(tab) == ["Gil"] and listed(tab) == ["Gil"]
  expect tab.is_visible("Last seen at First school on Fri, Sep 25.")
  expect hal("11-02").funding(tab) == ["As on the roll | 35 | 35"]
  settle(tab, "Gil")
  expect withdrawn_gil().funding(tab) == ["Settled | 0 | 15"]
  preview(tab, "12-18")
  expect figures(tab, "Gil") + figures(tab, "Hal")
    == ["Settled: 0, 0, 0", "As on the roll: 35, 0, 35"]
}

test "so does a child who has come back under another id" {
  back = regular("Gil", "g2", from: "11-02")
  tab = open_with([withdrawn_gil()], early())
  load_roll(tab, [back])
  load_roll(tab, [back, hal("11-30")])
  add_marks(tab, [back, hal("11-30")], late())
  expect open_names(tab) == ["Gil"]
  settle(tab, "Gil")
  expect back.funding(tab) + hal("11-30").funding(tab)
    == ["Settled | 50 | 50", "As on the roll | 15 | 15"]
}

test "so does one who was renumbered, whenever the marks under his old id are loaded" {
  set_time_limit(120s)
  (before, after) = (regular("Gil", "g"), regular("Gil", "g2"))
  (is_loaded_before, is_loaded_after) = each((true, false), (false, true), (true, true))
  tab = open_with([before], if is_loaded_before { early() } else { span("09-07", "09-07") })
  load_roll(tab, [after])
  load_roll(tab, [after, hal("11-02")])
  if is_loaded_after { add_marks(tab, [before], early()) }
  add_marks(tab, [after, hal("11-02")], late())
  expect open_names(tab).is_empty() and warnings(tab).is_empty() and listed(tab).is_empty()
  expect after.funding(tab) + hal("11-02").funding(tab)
    == ["As on the roll | 70 | 70", "As on the roll | 35 | 35"]
}

test "a leaver whose marks can't be told from her twin's is an open case" {
  (ann, amy) = (regular("Ann Lee", "x", to: "09-25"), regular("Amy Lee", "t"))
  tab = open_with([ann, amy], early())
  renumbered = Story { ..amy, id: "x" }
  load_roll(tab, [renumbered])
  add_marks(tab, [renumbered], late())
  expect amy.funding(tab) == ["As on the roll | 70 | 70"] and listed(tab) == ["Ann Lee"]
  expect open_names(tab) == ["Ann Lee"] and ann.funding(tab) == ["Open case | 0 | –"]
  expect open_cases(tab) == ["Ann Lee", "Left off the roll"]
  expect tab.texts(css(".case .title small")) == ["Born Mar 14, 2016"]
  expect tab.texts(css(".story")) == [
    "A newer roll leaves this child out. Their last rows were: First school, Sep 7 – Sep 25, at 100%. "
      + "First school has given their id to another child, who may have their marks.",
  ]

  tab.click("Add a period at First school")
  tab.type("First day of period 1", "2026-09-07")
  tab.type("Last day of period 1", "2026-09-25")
  tab.click("Settle")
  expect ann.funding(tab) == ["Settled | 0 | 15"]
}

test "an older roll that's loaded again takes none of the newcomer's marks" {
  tab = open_with([withdrawn_gil()], early())
  load_roll(tab, [hal("11-02")])
  add_marks(tab, [hal("11-02")], late())
  load_roll(tab, [withdrawn_gil()])
  tab.reload()
  expect withdrawn_gil().funding(tab) == ["As on the roll | 15 | 15"] and open_names(tab) == ["Hal"]
  settle(tab, "Hal")
  expect hal("11-02").funding(tab) == ["Settled | 0 | 35"]
}

// Second school's marks, whose only id has never been on First school's roll.
fn wrong_schools_marks() -> Text {
  marks_of([], :second, span("10-01", "10-30")).replace("\n1,", "\nQ1,")
}

test "marks under ids that no roll has had count for nothing, until one has them" {
  set_time_limit(120s)
  tab = open_with([], span("09-07", "09-30"))
  load_newer(tab, :second, [marks_of([], :second, early())])
  load_newer(tab, :first, [wrong_schools_marks()])
  expect open_cases(tab).is_empty() and listed(tab).is_empty()
  expect warnings(tab) == [
    "Marks are ignored for ids that aren't on the roll: Q1.",
    "Marks are ignored on days when the school was shut: Oct 12, Oct 13, Oct 14 and 2 more.",
    "Nobody was marked on some school days: Oct 1, Oct 2, Oct 5 and 13 more.",
  ]

  file_for(tab, "10-09")
  expect tab.has_text(
    css("main"),
    "First school's marks stop before its school day on Oct 1, 2026.",
  )
  expect filing.filed_totals(tab).is_empty()

  hal = regular("Hal", "h", from: "11-02")
  add_marks(tab, [hal], span("10-01", "12-18"))
  load_newer(tab, :first, [roll_of([hal], :first)])
  tab.reload()
  expect open_cases(tab).is_empty() and hal.funding(tab) == ["As on the roll | 35 | 35"]
}

test "a school that has only such marks can't be compared" {
  tab = open_with([], early())
  browsing.replace_marks(tab, :first, wrong_schools_marks())
  expect tab.is_visible("None of First school's marks is under an id on its roll.")
  expect listed(tab).is_empty()
}
