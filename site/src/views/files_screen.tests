import test_tabs { css, open_tab, role }
import ../browsing {
  choose, drop, emptied, go_to, listed, load_newer, open_cases, remove_marks, replace_marks,
}
import ../filing
import ../helpers { on, span, stay }
import ../rules/days
import ../two_schools { Story, calendar_file, marks_of, open_with, regular, roll_of }

with test_tabs

fn without_rows_of(name: Str, file: Str) -> Text {
  file.lines().filter(line => not line.contains(name)).join("\n")
}

test "the sample's own downloads load into an empty page, in any order" {
  tab = emptied()
  go_to(tab, "/funding")
  tab.click("Load the schools' files")
  for side in Side.all {
    for kind in ["attendance", "roll", "calendar"] {
      tab.click("Download {sample.names.at(side)}'s sample {kind}")
    }
  }

  files = tab.downloads().map(file => file.text())
  drop(tab, :first, files[..3])
  expect tab.texts(css(".folder.side-first dd"))
    == ["26 pupils", "70 school days, Aug 31 – Dec 18", "26 ids marked, Aug 31 – Dec 18"]
  expect tab.has_text(role(:status), "Each school needs")
  drop(tab, :second, files[3..])
  tab.reload()
  expect tab.texts(css(".alert.success")) == ["41 pupils compared. 12 cases to settle"]
}

test "an office's own headings, tabs and marks are read, and its note is shown" {
  set_time_limit(120s)
  roll = [
    "Pupil ID\tFull name\tDate of birth\tStart date\tEnd date\tNote",
    "1\tfirst\t2010-01-01\t2026-09-07\t\t",
    "g\tGil\t2016-03-14\t2026-09-07\t\tMoving to Leeds",
  ].join("\n")
  marks = marks_of([regular("Gil", "g", to: "09-24")], :first, span("09-07", "12-18"))
    .replace("id,date,mark", "Student ID,Date,Attendance")
  tab = open_with([], span("09-07", "12-18"))
  load_newer(tab, :first, [roll, "{marks}\ng,2026-09-25,A\ng,2026-09-25,T"])

  note: List<Text> = ["First school's roll says: Moving to Leeds"]
  expect tab.texts(css(".outcome")) == ["Counted at First school, Sep 7 – Sep 25"]
  expect tab.texts(css(".counts strong")) == ["15"] and tab.texts(css(".roll-note")) == note
  expect listed(tab) == ["Gil"] and tab.texts(css(".unconfirmed .roll-note")) == note
  expect tab.is_visible("Last seen at First school on Fri, Sep 25.")
}

test "a calendar may span 366 dates, and a birth date may be as early as 1900" {
  tab = emptied()
  year = "kind,from,to\nterm,2026-09-07,2027-09-07"
  roll = "id,name,born,from,to\n1,Ann,1900-01-01,2026-09-07,"
  drop(tab, :first, [year, roll])
  loaded: List<Text> = ["1 pupil", "262 school days, Sep 7 – Sep 7", "Not loaded yet"]
  expect tab.texts(css(".folder.side-first dd")) == loaded

  drop(tab, :first, [
    year.replace("2027-09-07", "2027-09-08"), roll.replace("1900-01-01", "1899-12-31"),
  ])
  expect tab.texts(css(".alert.danger")) == [
    "first-0.csv wasn't loaded. The dates run from Sep 7, 2026 to Sep 8, 2027. Load one school year at a time.",
    "first-1.csv wasn't loaded. Row 2: “1899-12-31” isn't a date written like 2026-10-09.",
  ]
  expect tab.texts(css(".folder.side-first dd")) == loaded
}

test "a bad file says what's wrong, and the good one beside it still loads" {
  tab = emptied()
  drop(tab, :first, ["id,date,mark\n7,10/9/26,P", sample.calendar_file(:first)])
  expect tab.texts(css(".alert.danger"))
    == ["first-0.csv wasn't loaded. Row 2: “10/9/26” isn't a date written like 2026-10-09."]
  expect tab.count(css(".slot.filled")) == 1

  tab.add_file("old.csv", "text/csv", [0x4a, 0xe9, 0x0a])
  tab.drop_files(css(".side-first .files"), ["old.csv"])
  expect tab.texts(css(".alert.danger"))
    == ["old.csv wasn't loaded. It isn't UTF-8 text. Save it as “CSV UTF-8”."]
}

test "a term with no end is refused, and a holiday with none is one day" {
  tab = emptied()
  drop(tab, :first, [calendar_file(:first)])
  drop(tab, :first, ["kind,from,to\nterm,2026-09-07,"])
  expect tab.texts(css(".alert.danger"))
    == ["first-0.csv wasn't loaded. Row 2: a term needs its last day in “to”."]
  expect tab.texts(css(".folder.side-first dd"))[1] == "70 school days, Sep 7 – Dec 18"

  drop(tab, :first, ["{calendar_file(:first)}\nholiday,2026-11-11,"])
  expect tab.texts(css(".folder.side-first dd"))[1] == "69 school days, Sep 7 – Dec 18"
}

test "files that don't fit each other are pointed out" {
  tab = open_tab("/files")
  remove_marks(tab, :first)
  drop(tab, :first, ["id,date,mark\nM1040,2026-09-02,P\nX9,2026-09-05,P"])
  expect tab.texts(css(".folder .warning")) == [
    "Marks are ignored for ids that aren't on the roll: X9.",
    "Marks are ignored on days when the school was shut: Sep 5.",
    "Nobody was marked on some school days: Aug 31, Sep 1, Sep 3, Sep 4.",
  ]

  remove_marks(tab, :first)
  drop(tab, :first, ["id,date,mark\nM1040,2025-09-02,P"])
  expect tab.is_visible("None of Marlow Street's marks falls on one of its school days.")
  drop(tab, :first, ["kind,from,to\nterm,2025-09-01,2025-12-19"])
  expect tab.has_text(role(:status), "no dates in common")
}

test "marks that have only absences on a school's own days can't be compared" {
  tab = open_tab("/files")
  remove_marks(tab, :first)
  drop(tab, :first, ["id,date,mark\nM1040,2026-09-02,A\nM1040,2026-09-05,P"])
  expect tab.is_visible("Marlow Street's marks have nobody present on any of its school days.")
}

test "a pupil's absence that's entered ahead of time lists nobody, and opens no case" {
  all_term = [stay(:first, "09-07", "12-18")]
  cara = Story { name: "Cara", recorded: all_term, attended: all_term, marks_end: "10-30" }
  away = span("11-02", "11-13").days().filter(day => days.weekday(day) <= 5)
  planned = away.map(day => "\n2,{days.date(day)},excused").join("")
  tab = cara.open()
  load_newer(tab, :first, [cara.marks_file(:first) + planned])
  expect open_cases(tab).is_empty() and listed(tab).is_empty()
  expect cara.funding(tab) == ["As on the roll | 70 | 70"]
  expect Story { ..cara, name: "first" }.funding(tab) == ["As on the roll | 70 | 70"]

  go_to(tab, "/files")
  expect tab.texts(css(".folder .warning"))
    == ["Marks are ignored on school days that have only absences: Nov 2, Nov 3, Nov 4 and 7 more."]
  drop(tab, :first, ["id,date,mark{planned}"])
  expect tab.texts(css(".alert.danger")) == ["first-0.csv wasn't loaded. Nobody is marked present."]
  expect tab.texts(css(".folder.side-first dd"))[2] == "2 ids marked, Sep 7 – Nov 13"
}

test "a child whom a newer roll leaves out stays on the list" {
  tab = open_tab("/files")
  newer = without_rows_of("Isaac", sample.roll_file(:second))
  drop(tab, :second, [newer])
  expect tab.is_visible("This roll leaves out 1 child")
  tab.click("Cancel")
  expect tab.count(css(".folder .warning")) == 0

  drop(tab, :second, [newer])
  tab.click("Load it")
  expect tab.is_visible("1 child from an earlier roll is still being followed.")
  go_to(tab, "/unconfirmed")
  expect tab.texts(css(".unconfirmed .name"))[0] == "Isaac Mwangi"
  expect tab.texts(css(".concern"))[0]
    .ends_with("Missing from Quarry Hill's newest roll, with no leaving date.")
}

test "one question covers all that's surprising about a roll" {
  set_time_limit(120s)
  (ann, kit) = (regular("Ann Lee", "a"), regular("Kit", "k", to: "12-15"))
  tab = open_with([regular("Gil", "g", to: "09-25"), kit, ann], span("09-07", "12-18"))
  expect listed(tab) == ["Gil", "Kit"]

  go_to(tab, "/files")
  drop(tab, :first, [roll_of([regular("Kit", "k"), Story { ..ann, name: "Anne Lee" }], :first)])
  expect tab.texts(css("dialog h2")) == ["This roll leaves out 1 child"]
  expect tab.texts(css("dialog p")) == [
    [
      "The page will go on following them, and list any whom neither school is marking present.",
      "If this is a different school, cancel and choose “Start afresh”.",
      "This roll changes the name or birth date of 1 child:",
      "Ann Lee (Mar 14, 2016) becomes Anne Lee (Mar 14, 2016).",
      "If any is a different child, cancel, and give them an id of their own in the roll and the marks.",
      "This file doesn't show that 1 child is missing:",
      "It may be older than what it replaces, or from another year.",
      "The counts will follow it, but Kit will stay on the unconfirmed list.",
    ].join(" "),
  ]

  tab.click("Load it")
  expect tab.count(css("dialog")) == 0 and listed(tab) == ["Gil", "Kit"]
}

test "a newer roll reopens only the settlement that it touches" {
  tab = open_tab("/")
  tab.click("Settle")
  tab.click("Next case")
  tab.click("Settle")
  go_to(tab, "/files")
  drop(tab, :first, [sample.roll_file(:first).replace("2026-11-06", "2026-10-30")])
  go_to(tab, "/")
  expect tab.texts(css("[data-group=settled] .name")) == ["Dev Raman"]
  choose(tab, "Amara Okafor")
  expect tab.has_text(css(".alert"), "The records have changed since this was settled")
  expect tab.texts(css("[aria-current] .detail")) == ["Records changed · Double claim · 17 days"]
}

test "erasing asks first, and then takes the decisions too" {
  tab = open_tab("/")
  tab.type("First day of period 2", "2026-10-07")
  tab.click("Settle")
  go_to(tab, "/files")
  tab.click("Start afresh")
  tab.click("Cancel")
  expect tab.is_visible("11 cases to settle")
  tab.click("Restore the sample")
  tab.click("Erase")
  tab.click("12 cases to settle")
  expect tab.value("First day of period 2") == "2026-10-09"
}

test "removing marks asks first, and takes only that school's" {
  tab = open_tab("/files")
  before = tab.texts(css(".folder dd"))
  tab.click("Remove marks for the second school")
  expect tab.is_visible("Remove all of Quarry Hill's marks?")
  tab.click("Cancel")
  expect tab.texts(css(".folder dd")) == before

  remove_marks(tab, :second)
  tab.reload()
  expect tab.texts(css(".folder dd")) == before[..5] + ["Not loaded yet"]
  expect tab.has_text(role(:status), "Each school needs")
  expect tab.count(css(".side-first .remove")) == 1 and tab.count(css(".side-second .remove")) == 0
}

test "a school can be renamed, but not to nothing or to the other's name" {
  tab = open_tab("/files")
  for name in ["Ash Grove", " ", "Quarry Hill"] {
    tab.type("Name of the first school", name)
    tab.press("enter")
    expect tab.value("Name of the first school") == "Ash Grove"
  }

  go_to(tab, "/funding")
  expect tab.texts(css(".account h2")) == ["Ash Grove", "Quarry Hill"]
}

// A whole year of a school with `size` pupils. Every twentieth moves from the first school to the
// second on January 11, and the first goes on claiming them.
fn large_files(side: Side, size: Int) -> List<Text> {
  var roll = "id,name,born,from,to\n", marks = "id,date,mark\n"
  year = days.Span { from: on("08-31"), to: on("08-31") + 284 }
  dates = year.days().filter(day => days.weekday(day) <= 5).map(day => "{days.date(day)}")
  for id in 0..size {
    is_mover = id % 20 == 0
    name = if is_mover { "Mover{id}" } else { "{side.name}{id}" }
    from = if is_mover and side == :second { "2027-01-11" } else { "2026-08-31" }
    roll.add(
      "{id},{name},{days.date(16_000 + id * 2 + if is_mover { 0 } else { Int(side) })},{from},\n"
    )
    for date in dates {
      if not is_mover or (date < "2027-01-11") == (side == :first) { marks.add("{id},{date},P\n") }
    }
  }

  [roll, marks, "kind,from,to\nterm,2026-08-31,2027-06-11\nholiday,2026-12-21,2027-01-01"]
}

test "a whole year of two large schools is loaded, saved and counted" {
  set_time_limit(120s)
  tab = emptied()
  for side in Side.all { drop(tab, side, large_files(side, 800)) }
  tab.reload()
  tab.click("40 cases to settle")
  expect tab.texts(css(".outcome")) == ["Handover to Second school on Mon, Jan 11"]
  tab.click("Settle")

  // There are 195 school days, and 110 of them are from January 11 on.
  go_to(tab, "/funding")
  expect tab.texts(css(".account.side-first dd"))[..4] == ["156,000", "−110", "−7,605", "148,285"]

  // The movers have gone by January 12, so closing it changes none of their proposals.
  browsing.ask_to_close(tab, :first, "2027-01-12")
  expect tab.has_text(css("dialog"), "760 pupils were marked present")
  tab.click("Close the school")
  go_to(tab, "/funding")
  expect tab.texts(css(".account.side-first dd"))[..4] == ["155,200", "−109", "−7,566", "147,525"]
}

test "twelve returns for two large schools are saved, and add up to the year's count" {
  set_time_limit(240s)
  tab = emptied()
  for side in Side.all { drop(tab, side, large_files(side, 800)) }
  go_to(tab, "/funding")
  tab.type("Your name", "Jo Clerk")
  for period in 1..=12 {
    tab.type("Count date", "{days.date(on("08-30") + 24 * period)}")
    tab.click("File the return")
  }

  // The 760 who aren't held back have 195 days each, and the first period has 18 of those.
  tab.reload()
  totals = tab.texts(css(".filed .side-first dd")).filter_map(it => it.replace(",", "").to_int())
  expect totals.size == 12 and totals[0] == 760 * 18 and totals.sum() == 760 * 195
  expect filing.downloaded(tab, 12).lines().size == 1601

  go_to(tab, "/files")
  drop(tab, :first, ["kind,from,to\nterm,2027-08-30,2028-06-09"])
  expect tab.has_text(css(".alert.danger"), "It leaves out 195 school days")
}

test "a large school that's all on the list stays there, until its marks are back" {
  set_time_limit(120s)
  tab = emptied()
  for side in Side.all { drop(tab, side, large_files(side, 800)) }
  [roll, marks, _] = large_files(:first, 800) else panic("there are three")

  // The 40 who move are seen at the second school, and one other pupil is marked.
  badge = css("nav a[href='/unconfirmed'] .badge")
  only_one = marks.lines().filter(line => line.starts_with("id,") or line.starts_with("1,"))
  replace_marks(tab, :first, only_one.join("\n"))
  load_newer(tab, :first, [roll])
  replace_marks(tab, :first, "id,date,mark\n1,2025-09-01,P")
  expect tab.texts(badge) == ["759"]
  replace_marks(tab, :first, marks)
  expect tab.count(badge) == 0
}

test "loading newer files keeps the clerk's answers and explanations" {
  tab = open_tab("/")
  choose(tab, "Katherine Byrne / Kate Byrne")
  tab.click("Yes, one child")
  go_to(tab, "/unconfirmed")
  browsing.explain(tab, "Isaac Mwangi")

  go_to(tab, "/files")
  for side in Side.all {
    drop(tab, side, [sample.roll_file(side), sample.marks_file(side)])
  }

  go_to(tab, "/unconfirmed")
  expect tab.texts(css(".unconfirmed .name")) == ["Noor Siddiqui", "Ruby Castellano"]
  expect tab.texts(css(".explained .name")) == ["Isaac Mwangi"]
}
