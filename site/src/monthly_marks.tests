// What becomes of a school's marks when more are loaded.
import test_tabs { css }
import ./browsing { drop, go_to, listed, load_newer, open_cases, settle, warnings }
import ./filing { figures, file_for, preview }
import ./helpers { span, stay }
import ./rules/days
import ./two_schools {
  Story, add_marks, early, gil, late, marks_of, mover, open_with, regular, roll_of,
}

with test_tabs

test "early and late marks add up, in either order" {
  set_time_limit(120s)
  ann = mover("Ann", "10-02")
  is_early_first = each(true, false)
  tab = open_with([ann, gil()], if is_early_first { early() } else { late() })
  if not is_early_first { add_marks(tab, [ann, gil()], early()) }
  settle(tab, "Ann")
  settle(tab, "Gil")
  if is_early_first { add_marks(tab, [ann, gil()], late()) }

  expect open_cases(tab).is_empty() and warnings(tab).is_empty()
  expect ann.funding(tab) == ["Settled | 40 | 20", "Settled | 50 | 50"]
  expect gil().funding(tab) == ["Settled | 70 | 15"] and listed(tab) == ["Gil"]
}

test "a file replaces only its own ids' marks, and only on its own dates" {
  set_time_limit(120s)
  wes = regular("Wes", "w", to: "09-25")
  tab = open_with([gil(), wes], early())
  add_marks(tab, [gil(), wes], late())
  load_newer(tab, :first, [roll_of([gil()], :first)])
  corrected = Story { ..gil(), attended: [stay(:first, "09-21", "09-21")] }
  load_newer(tab, :first, [marks_of([corrected], :first, span("09-21", "09-25"))])

  go_to(tab, "/files")
  drop(tab, :first, ["id,date,mark\n1,2025-09-08,P"])
  expect tab.has_text(css(".alert.danger"), "would run from Sep 8, 2025 to Dec 18, 2026")
  expect tab.texts(css(".folder.side-first dd"))[2] == "3 ids marked, Sep 7 – Dec 18"

  expect wes.funding(tab) == ["Open case | 0 | –"]
  settle(tab, "Wes")
  settle(tab, "Gil")
  expect wes.funding(tab) == ["Settled | 0 | 15"] and gil().funding(tab) == ["Settled | 70 | 11"]
  expect regular("first", "1").funding(tab) == ["As on the roll | 70 | 70"]
  expect listed(tab).has("Gil")
  expect tab.texts(css(".concern strong"))[listed(tab).find("Gil") else 0]
    == "Last seen at First school on Fri, Sep 25."
}

fn cara() -> Story { Story { ..regular("Cara", "c"), born: "2015-05-05" } }

test "a backdated row for one pupil leaves everyone's other marks alone" {
  set_time_limit(120s)
  pupils = [mover("Ann", "10-02"), cara()]
  tab = open_with(pupils, early())
  settle(tab, "Ann")
  preview(tab, "10-30")
  expect figures(tab, "Ann") == ["Settled: 20, 0, 20", "Settled: 15, 0, 15"]
  file_for(tab, "10-30")

  row = each("c,2026-09-14,excused", "c,2026-09-07,excused", "c,2026-09-14,late")
  load_newer(tab, :first, ["{marks_of(pupils, :first, late())}\n{row}"])
  load_newer(tab, :second, [marks_of(pupils, :second, late())])
  expect open_cases(tab).is_empty() and warnings(tab).is_empty()
  preview(tab, "12-18")
  expect figures(tab, "Ann") == ["Settled: 0, 0, 0", "Settled: 35, 0, 35"]
  expect figures(tab, "Cara") == ["As on the roll: 35, 0, 35"]
}

test "absences that are planned ahead erase nothing, and a later row corrects just its own day" {
  set_time_limit(120s)
  stopped = Story { ..gil(), attended: [stay(:first, "09-07", "11-06")] }
  away = Story {
    ..cara(),
    attended: [stay(:first, "09-07", "10-30"), stay(:first, "11-16", "12-18")],
  }

  planned = span("11-02", "11-13").days().filter(day => days.weekday(day) <= 5)
  files = [
    marks_of([stopped, away], :first, early())
      + planned.map(day => "\nc,{days.date(day)},excused").join(""),
    marks_of([stopped, away], :first, late()),
  ]

  tab = open_with([stopped, away], span("09-07", "09-07"))
  load_newer(tab, :second, [marks_of([], :second, span("09-07", "12-18"))])
  for at in each<List<Int>>([0, 1], [1, 0]) { load_newer(tab, :first, [files[at]]) }
  settle(tab, "Gil")
  expect stopped.funding(tab) == ["Settled | 70 | 40"]

  load_newer(tab, :first, ["id,date,mark\n1,2026-11-02,P\ng,2026-11-06,A"])
  settle(tab, "Gil")
  expect stopped.funding(tab) == ["Settled | 70 | 39"] and warnings(tab).is_empty()
  expect away.funding(tab) + regular("first", "1").funding(tab)
    == List.filled(2, Text("As on the roll | 70 | 70"))
}

test "a school's marks may span 366 dates, and no more" {
  tab = gil().open()
  go_to(tab, "/files")
  drop(tab, :first, ["id,date,mark\n1,2025-12-17,P", "id,date,mark\n1,2025-12-18,P"])
  expect tab.texts(css(".alert.danger")).map(it => it.starts_with("first-0.csv")) == [true]
  expect tab.texts(css(".folder.side-first dd"))[2] == "2 ids marked, Dec 18 – Dec 18"
}

fn eli(id: Str) -> Story { regular("Eli Lee", id) }

// The files that follow Eli's first roll, on which his id is a.
type Update = early_as_a | roll_as_b | late_as_b

test "a child's marks count under the id that he had and the one that he has, in any order" {
  set_time_limit(120s)
  tab = open_with([eli("a")], span("09-07", "09-07"))
  for update in each<List<Update>>(
    [:early_as_a, :roll_as_b, :late_as_b],
    [:late_as_b, :roll_as_b, :early_as_a],
  ) {
    match update {
      :early_as_a => add_marks(tab, [eli("a")], early())
      :roll_as_b => load_newer(tab, :first, [eli("b").roll_file(:first)])
      :late_as_b => add_marks(tab, [eli("b")], late())
    }
  }

  tab.reload()
  expect open_cases(tab).is_empty() and warnings(tab).is_empty() and listed(tab).is_empty()
  expect eli("b").funding(tab) == ["As on the roll | 70 | 70"]
}

test "marks under a child's new id correct those under his old one" {
  tab = open_with([eli("a")], early())
  load_newer(tab, :first, [eli("b").roll_file(:first)])
  absent = Story { ..eli("b"), attended: [] }
  load_newer(tab, :first, [marks_of([absent], :first, span("09-28", "10-30"))])
  settle(tab, "Eli Lee")
  expect absent.funding(tab) == ["Settled | 70 | 15"]
}

test "an old id's marks stay with him, whichever roll gives it to someone else" {
  set_time_limit(120s)
  zed = Story { ..regular("Zed Park", "a", from: "11-02"), born: "2017-06-01" }
  tab = open_with([eli("a")], early())
  is_later_roll = each(true, false)
  if is_later_roll { load_newer(tab, :first, [eli("b").roll_file(:first)]) }
  add_marks(tab, [eli("b"), zed], late())
  load_newer(tab, :first, [roll_of([eli("b"), zed], :first)])
  expect eli("b").funding(tab) + zed.funding(tab)
    == ["As on the roll | 70 | 70", "As on the roll | 35 | 35"]
}

// Second school's marks, whose only id has never been on First school's roll.
fn wrong_schools_marks() -> Text {
  marks_of([], :second, span("10-01", "10-30")).replace("\n1,", "\nQ1,")
}

test "marks under ids that no roll has had count for nothing, until one has them" {
  set_time_limit(120s)
  tab = open_with([], span("09-07", "09-30"))
  load_newer(tab, :second, [marks_of([], :second, early())])
  load_newer(tab, :first, [wrong_schools_marks()])
  expect open_cases(tab).is_empty() and listed(tab).is_empty()
  expect warnings(tab) == [
    "Marks are ignored for ids that aren't on the roll: Q1.",
    "Marks are ignored on days when the school was shut: Oct 12, Oct 13, Oct 14 and 2 more.",
    "Nobody was marked on some school days: Oct 1, Oct 2, Oct 5 and 13 more.",
  ]

  file_for(tab, "10-09")
  expect tab.has_text(
    css("main"),
    "First school's marks stop before its school day on Oct 1, 2026.",
  )
  expect filing.filed_totals(tab).is_empty()

  hal = regular("Hal", "h", from: "11-02")
  add_marks(tab, [hal], span("10-01", "12-18"))
  load_newer(tab, :first, [roll_of([hal], :first)])
  tab.reload()
  expect open_cases(tab).is_empty() and hal.funding(tab) == ["As on the roll | 35 | 35"]
}

test "a school that has only such marks can't be compared" {
  tab = open_with([], early())
  browsing.replace_marks(tab, :first, wrong_schools_marks())
  expect tab.is_visible("None of First school's marks is under an id on its roll.")
  expect listed(tab).is_empty()
}
