// Work that earlier versions of the page saved, of which old_saves/ has copies.
import test_tabs { BrowserTab, css, open_tab }
import ./newer_roll { child, row_in, updated }
import ./mark_owners { NextFile, after, attendance, row }
import ../browsing { close_day, listed, load_newer, open_cases, school_days, settle, warnings }
import ../filing { figures, filed_totals, preview }
import ../two_schools { hal, load_into, mover, regular, roll_of }

with test_tabs

fn open_saved(
  screen: Str,
  records: Str,
  decisions: Str? = none,
  returns: Str? = none,
) -> BrowserTab {
  tab = open_tab(screen)
  tab.store(:local, "records", records)
  tab.store(:local, "decisions", decisions)
  tab.store(:local, "returns", returns)
  tab.reload()
  tab
}

// From before rows had ids, or the list was kept. Dee has left, and has only the id a.
const before_row_ids: [u8] = embed "old_saves/before_row_ids.json"

test "what an earlier version saved still opens, and keeps its rows, ids and missing children" {
  tab = open_saved("/", before_row_ids.utf8_lossy())
  expect listed(tab) == ["Dee"]

  load_newer(tab, :first, ["id,date,mark\na,2026-09-07,P\nz,2026-09-07,P"])
  rows = "b,Dee,2016-03-14,2026-12-14,\nz,Zed,2016-01-01,2026-09-07,"
  load_newer(tab, :first, ["id,name,born,from,to\n{rows}"])
  expect warnings(tab).is_empty() and listed(tab) == ["Dee"]
  expect tab.has_text(css(".unconfirmed"), "Last seen at First school on Tue, Sep 8.")
  expect regular("Dee", "a").funding(tab) == ["Open case | 7 | –"]
}

// From before days could be closed. Each school has one pupil, and a week of marks.
const before_closed_days: [u8] = embed "old_saves/before_closed_days.json"

test "work that an earlier version saved opens with no days closed" {
  tab = open_saved("/files", before_closed_days.utf8_lossy())
  expect tab.texts(css(".alert")) == ["2 pupils compared. 0 cases to settle"]
  expect school_days(tab) == [70, 70] and tab.count(css(".closed-day")) == 0
  close_day(tab, :first, "11-10")
  expect school_days(tab) == [69, 70]
}

// From before ids were followed by date. Ann is a settled transfer, and a return for October 30 is
// filed. A roll then left out Gil, Kit and Wes, and gave Gil's id to Hal. Wes and Kit were settled
// as proposed, which was full time for Kit, and Wes was explained.
const before_reuses: [u8] = embed "old_saves/before_reuses/records.json"
const its_decisions: [u8] = embed "old_saves/before_reuses/decisions.json"
const its_returns: [u8] = embed "old_saves/before_reuses/returns.json"

fn open_with_records(saved: Str) -> BrowserTab {
  open_saved("/", saved, decisions: its_decisions.utf8_lossy(), returns: its_returns.utf8_lossy())
}

test "it opens with all that was decided and filed, and the wrong counts come back as cases" {
  set_time_limit(120s)
  tab = open_with_records(before_reuses.utf8_lossy())
  if each(false, true) {
    load_newer(tab, :first, [roll_of([mover("Ann", "10-02"), hal("11-02")], :first)])
  }

  expect tab.texts(css("[data-group=settled] .name")) == ["Ann", "Wes"]
  expect open_cases(tab)
    == ["Gil", "Dates don't match marks", "Kit", "Records changed · Dates don't match marks"]
  expect listed(tab) == ["Gil", "Kit"] and tab.texts(css(".explained .name")) == ["Wes"]
  expect filed_totals(tab) == ["95", "50"]

  settle(tab, "Gil")
  settle(tab, "Kit")
  preview(tab, "12-18")
  expect figures(tab, "Gil") + figures(tab, "Kit") + figures(tab, "Hal")
    == ["Settled: 0, 0, 0", "Settled: 0, 0, 0", "As on the roll: 35, 0, 35"]
}

test "where it lacks the last rows, the answers are what they were" {
  tab = open_with_records(before_reuses.utf8_lossy().replace("dropped_rows", "not_saved"))
  expect tab.texts(css("[data-group=settled] .name")) == ["Ann", "Kit", "Wes"]
  expect open_cases(tab) == ["Hal", "Dates don't match marks"]
  settle(tab, "Hal")
  expect hal("11-02").funding(tab) == ["Settled | 35 | 70"]
}

test "rows that were saved without ids keep those that they may have had" {
  (ids, months, expected) = each<(List<Text>, List<Int>, List<Text>)>(
    (["a"], [8, 9, 11], ["a", "new"]),
    (["a", "b"], [9, 11], ["a", "new"]),
    (["b", "a"], [11, 9], ["a", "new"]),
    (["a", "b"], [8, 9, 11], ["a", "b", "new"]),
    (["a", "b"], [11, 11, 11], ["new"]),
  )

  dee = Child { ..child("a", "Dee"), ids, enrollments: months.map(month => row_in(month)) }
  newer = [Child { ..child("new", "Dee"), enrollments: [row_in(11, id: "new")] }]
  var folder = Folder { name: "Ash", roll: [dee] }
  bring_up_to_date(edit folder)
  merged = updated(folder.roll, newer)
  expect merged[0].ids == expected and updated(merged, newer) == merged
}

test "work that was saved without reuses gets them from its rows, if those show them" {
  rolls = [[row(:dee, 0, length: 0)], [row(:eli, 2, length: 0)], [row(:fay, 3)]]
  files = after(
    [:marks([(:a, 0, :present), (:a, 2, :present), (:a, 3, :present)])]
      + rolls.map(it => NextFile.roll(it))
  )
  var older = copy files
  older.folders.first.reuses = none
  older = read(json.encode(older)) else panic("it was just written")
  expect attendance(older) == attendance(files) and attendance(files).size == 3

  load_into(edit older, :first, [NextFile.roll(rolls[2]).text()])
  expect older == files
}
