// What becomes of a school's marks when more are loaded.
import test_tabs { css }
import ./browsing { drop, go_to, listed, load_newer, open_cases, settle, warnings }
import ./filing { figures, file_for, preview }
import ./helpers { span, stay }
import ./rules/days
import ./two_schools {
  Story, add_marks, early, gil, late, marks_of, mover, open_with, regular, roll_of,
}

with test_tabs

test "early and late marks add up, in either order" {
  set_time_limit(120s)
  ann = mover("Ann", "10-02")
  is_early_first = each(true, false)
  tab = open_with([ann, gil()], if is_early_first { early() } else { late() })
  if not is_early_first { add_marks(tab, [ann, gil()], early()) }
  settle(tab, "Ann")
  settle(tab, "Gil")
  if is_early_first { add_marks(tab, [ann, gil()], late()) }

  expect open_cases(tab).is_empty() and warnings(tab).is_empty()
  expect ann.funding(tab) == ["Settled | 40 | 20", "Settled | 50 | 50"]
  expect gil().funding(tab) == ["Settled | 70 | 15"] and listed(tab) == ["Gil"]
}

test "a file replaces only its own ids' marks, and only on its own dates" {
  set_time_limit(120s)
  wes = regular("Wes", "w", to: "09-25")
  tab = open_with([gil(), wes], early())
  add_marks(tab, [gil(), wes], late())
  load_newer(tab, :first, [roll_of([gil()], :first)])
  corrected = Story { ..gil(), attended: [stay(:first, "09-21", "09-21")] }
  load_newer(tab, :first, [marks_of([corrected], :first, span("09-21", "09-25"))])

  go_to(tab, "/files")
  drop(tab, :first, ["id,date,mark\n1,2025-09-08,P"])
  expect tab.has_text(css(".alert.danger"), "would run from Sep 8, 2025 to Dec 18, 2026")
  expect tab.texts(css(".folder.side-first dd"))[2] == "3 ids marked, Sep 7 – Dec 18"

  expect wes.funding(tab) == ["Open case | 0 | –"]
  settle(tab, "Wes")
  settle(tab, "Gil")
  expect wes.funding(tab) == ["Settled | 0 | 15"] and gil().funding(tab) == ["Settled | 70 | 11"]
  expect regular("first", "1").funding(tab) == ["As on the roll | 70 | 70"]
  expect listed(tab).has("Gil")
  expect tab.texts(css(".concern strong"))[listed(tab).find("Gil") else 0]
    == "Last seen at First school on Fri, Sep 25."
}

fn cara() -> Story { Story { ..regular("Cara", "c"), born: "2015-05-05" } }

test "a backdated row for one pupil leaves everyone's other marks alone" {
  set_time_limit(120s)
  pupils = [mover("Ann", "10-02"), cara()]
  tab = open_with(pupils, early())
  settle(tab, "Ann")
  preview(tab, "10-30")
  expect figures(tab, "Ann") == ["Settled: 20, 0, 20", "Settled: 15, 0, 15"]
  file_for(tab, "10-30")

  row = each("c,2026-09-14,excused", "c,2026-09-07,excused", "c,2026-09-14,late")
  load_newer(tab, :first, ["{marks_of(pupils, :first, late())}\n{row}"])
  load_newer(tab, :second, [marks_of(pupils, :second, late())])
  expect open_cases(tab).is_empty() and warnings(tab).is_empty()
  preview(tab, "12-18")
  expect figures(tab, "Ann") == ["Settled: 0, 0, 0", "Settled: 35, 0, 35"]
  expect figures(tab, "Cara") == ["As on the roll: 35, 0, 35"]
}

test "absences that are planned ahead erase nothing, and a later row corrects just its own day" {
  set_time_limit(120s)
  stopped = Story { ..gil(), attended: [stay(:first, "09-07", "11-06")] }
  away = Story {
    ..cara(),
    attended: [stay(:first, "09-07", "10-30"), stay(:first, "11-16", "12-18")],
  }

  planned = span("11-02", "11-13").days().filter(day => days.weekday(day) <= 5)
  files = [
    marks_of([stopped, away], :first, early())
      + planned.map(day => "\nc,{days.date(day)},excused").join(""),
    marks_of([stopped, away], :first, late()),
  ]

  tab = open_with([stopped, away], span("09-07", "09-07"))
  load_newer(tab, :second, [marks_of([], :second, span("09-07", "12-18"))])
  for at in each<List<Int>>([0, 1], [1, 0]) { load_newer(tab, :first, [files[at]]) }
  settle(tab, "Gil")
  expect stopped.funding(tab) == ["Settled | 70 | 40"]

  load_newer(tab, :first, ["id,date,mark\n1,2026-11-02,P\ng,2026-11-06,A"])
  settle(tab, "Gil")
  expect stopped.funding(tab) == ["Settled | 70 | 39"] and warnings(tab).is_empty()
  expect away.funding(tab) + regular("first", "1").funding(tab)
    == List.filled(2, Text("As on the roll | 70 | 70"))
}

test "a school's marks may span 366 dates, and no more" {
  tab = gil().open()
  go_to(tab, "/files")
  drop(tab, :first, ["id,date,mark\n1,2025-12-17,P", "id,date,mark\n1,2025-12-18,P"])
  expect tab.texts(css(".alert.danger")).map(it => it.starts_with("first-0.csv")) == [true]
  expect tab.texts(css(".folder.side-first dd"))[2] == "2 ids marked, Dec 18 – Dec 18"
}
