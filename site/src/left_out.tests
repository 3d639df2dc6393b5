// What a child is proposed once a newer roll leaves them out.
import test_tabs { css }
import ./browsing { choose, listed, load_newer, open_cases, settle }
import ./filing { figures, file_for, preview }
import ./helpers { span, stay }
import ./two_schools { Story, open_with, regular, roll_of }

with test_tabs

// She's half time, and comes every day until October 2.
fn kit(row_ends: Str) -> Story {
  Story {
    ..regular("Kit", "k", to: "10-02"),
    born: "2015-05-05",
    recorded: [stay(:first, "09-07", row_ends, share: 50)],
  }
}

fn dee() -> Story {
  spells = [stay(:first, "09-07", "09-25"), stay(:first, "11-16", "12-04")]
  Story { name: "Dee", id: "d", recorded: spells, attended: spells }
}

test "a leaver whom a roll leaves out keeps to her share, and to the break between her spells" {
  set_time_limit(120s)
  tab = open_with([kit("10-02"), dee()], span("09-07", "12-18"))
  settle(tab, "Dee")
  preview(tab, "12-04")
  expect figures(tab, "Kit") + figures(tab, "Dee")
    == ["As on the roll: 10, 0, 10", "Settled: 30, 0, 30"]
  file_for(tab, "12-04")

  load_newer(tab, :first, [roll_of([], :first)])
  tab.reload()
  expect open_cases(tab).chunks(2).map(it => Text(it[0])) == ["Dee", "Kit"]
  choose(tab, "Dee")
  expect tab.texts(css(".outcome")) == ["Counted at First school, in 2 periods"]
  choose(tab, "Kit")
  expect tab.texts(css(".outcome")) == ["Counted at First school, Sep 7 – Oct 2"]
  expect tab.value("Share of period 1") == "50"
  expect listed(tab) == ["Kit", "Dee"]

  settle(tab, "Kit")
  settle(tab, "Dee")
  preview(tab, "12-18")
  expect figures(tab, "Kit") + figures(tab, "Dee") == ["Settled: 0, 0, 0", "Settled: 0, 0, 0"]
}

test "if her row had no end, she's proposed up to her last day attended" {
  tab = open_with([kit("12-18")], span("09-07", each("10-05", "12-18")))
  load_newer(tab, :first, [roll_of([], :first)])
  settle(tab, "Kit")
  expect kit("12-18").funding(tab) == ["Settled | 0 | 10"]
}

test "a child who was paid for is an open case, even if her marks go with her rows" {
  tab = open_with([kit("10-02")], span("09-07", "12-18"))
  file_for(tab, "10-30")
  browsing.replace_marks(tab, :first, two_schools.marks_of([], :first, span("09-07", "12-18")))
  load_newer(tab, :first, [roll_of([], :first)])
  preview(tab, "12-18")
  expect figures(tab, "Kit") == ["Open case: 0, 0, 0"]
}

test "her case then gives all her last rows and proposes nothing, and she's still listed" {
  set_time_limit(120s)
  spells = [stay(:first, "09-07", "09-25"), stay(:first, "11-16", "12-04", share: 50)]
  tab = open_with([Story { ..dee(), recorded: spells }], span("09-07", "12-18"))
  browsing.replace_marks(tab, :first, two_schools.marks_of([], :first, span("09-07", "12-18")))
  load_newer(tab, :first, [roll_of([], :first)])
  expect open_cases(tab) == ["Dee", "Left off the roll"]
  expect tab.has_text(
    css(".story"),
    "Their last rows were: First school, Sep 7 – Sep 25, at 100%; First school, Nov 16 – Dec 4, at 50%.",
  )
  expect tab.texts(css(".outcome")) == ["Counted at neither school"]
  expect listed(tab) == ["Dee"] and tab.is_visible("Last seen at First school on Fri, Dec 4.")
}

test "there's nothing to settle if a roll leaves out a child who was only ever marked absent" {
  tab = open_with([Story { ..kit("12-18"), attended: [] }], span("09-07", "10-30"))
  if each(false, true) { settle(tab, "Kit") }
  load_newer(tab, :first, [roll_of([], :first)])
  expect open_cases(tab).is_empty() and listed(tab) == ["Kit"]
}
