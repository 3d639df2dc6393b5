// What becomes of a settlement when newer files are loaded.
import test_tabs { css }
import ./browsing { choose, go_to, load_newer, open_cases }
import ./helpers { stay }
import ./rules/sides { Side }
import ./two_schools { Story, mover }

with test_tabs

fn gone_since_september() -> Story {
  Story {
    name: "Ann",
    recorded: [stay(:first, "09-07", "12-18")],
    attended: [stay(:first, "09-07", "09-25")],
    marks_end: "10-30",
  }
}

// The roll on which the first school has put Ben's leaving date right.
fn corrected_roll() -> Text {
  ben = mover("Ben", "10-02")
  Story { ..ben, recorded: ben.attended }.roll_file(:first)
}

test "a child who was settled as gone, and comes back, is a case again" {
  var ann = gone_since_september()
  tab = ann.open()
  tab.click("Settle")
  expect ann.funding(tab) == ["Settled | 70 | 15"]

  ann.attended.push(stay(:first, "11-16", "12-18"))
  ann.marks_end = "12-18"
  for side in Side.all { load_newer(tab, side, [ann.marks_file(side)]) }
  for _ in 0..2 {
    expect ann.funding(tab) == ["Open case | 70 | –"]
    expect open_cases(tab) == ["Ann", "Records changed"]
    expect tab.has_text(css(".alert"), "It was: Counted at First school, Sep 7 – Sep 25.")
    go_to(tab, "/funding")
    expect tab.texts(css(".account.side-first dd"))[..4] == ["140", "0", "−70", "70"]
    tab.reload()
  }

  go_to(tab, "/")
  tab.click("Settle")
  expect ann.funding(tab) == ["Settled | 70 | 70"]
}

test "a transfer whom the old school's newer files leave out is a case again" {
  ben = mover("Ben", "10-02")
  tab = ben.open()
  tab.click("Settle")
  expect ben.funding(tab) == ["Settled | 40 | 20", "Settled | 50 | 50"]

  without_ben = Story { ..ben, recorded: [], attended: [] }
  browsing.remove_marks(tab, :first)
  load_newer(tab, :first, [without_ben.marks_file(:first), without_ben.roll_file(:first)])
  expect ben.funding(tab) == ["Open case | 0 | –", "Open case | 50 | –"]
  expect open_cases(tab) == ["Ben", "Records changed · Left off the roll"]
  expect tab.has_text(css(".alert"), "It was: Handover to Second school on Mon, Oct 5.")
  expect tab.texts(css(".alert li"))
    == ["First school Sep 7 – Oct 2, at 100%", "Second school Oct 5 – Dec 18, at 100%"]

  tab.click("Add a period at First school")
  tab.type("First day of period 2", "2026-09-07")
  tab.type("Last day of period 2", "2026-10-02")
  tab.click("Settle")
  expect ben.funding(tab) == ["Settled | 0 | 20", "Settled | 50 | 50"]
}

test "a roll that's corrected to what was settled leaves nothing to do" {
  ben = mover("Ben", "10-02")
  tab = ben.open()
  tab.click("Settle")
  load_newer(tab, :first, [corrected_roll()])
  expect open_cases(tab).is_empty()
  expect ben.funding(tab) == ["As on the roll | 20 | 20", "As on the roll | 50 | 50"]
}

test "a roll that's corrected to something else opens the case again" {
  ben = mover("Ben", "10-02")
  tab = ben.open()
  tab.type("Last day of period 1", "2026-09-25")
  tab.type("First day of period 2", "2026-09-28")
  tab.click("Settle")
  expect ben.funding(tab) == ["Settled | 40 | 15", "Settled | 50 | 55"]
  load_newer(tab, :first, [corrected_roll()])
  expect ben.funding(tab) == ["Open case | 20 | –", "Open case | 50 | –"]
  expect open_cases(tab) == ["Ben", "Records changed"]
}

test "a settlement is remembered while the rolls agree with it, even if a correction is begun" {
  ben = mover("Ben", "10-02")
  tab = ben.open()
  tab.click("Settle")
  load_newer(tab, :first, [corrected_roll()])
  choose(tab, "Ben")
  tab.click("Correct anyway")

  without_ben = Story { ..ben, recorded: [], attended: [] }
  browsing.remove_marks(tab, :first)
  load_newer(tab, :first, [without_ben.marks_file(:first), without_ben.roll_file(:first)])
  expect ben.funding(tab) == ["Open case | 0 | –", "Open case | 50 | –"]
}

test "a settled child who turns up on the other school's roll is a case again" {
  tab = gone_since_september().open()
  tab.click("Settle")
  moved = mover("Ann", "10-02").attended
  ann = Story { name: "Ann", recorded: moved, attended: moved }
  for side in Side.all {
    load_newer(tab, side, [ann.marks_file(side), ann.roll_file(side)])
  }

  expect ann.funding(tab) == ["Open case | 20 | –", "Open case | 50 | –"]
  expect open_cases(tab) == ["Ann", "Records changed"]
  expect tab.texts(css(".alert li")) == ["First school Sep 7 – Sep 25, at 100%"]
  tab.click("Settle")
  tab.reload()
  expect ann.funding(tab) == ["Settled | 20 | 20", "Settled | 50 | 50"]
}

test "a settled child whose name is corrected, and then put back, is a case again each time" {
  ann = gone_since_september()
  tab = ann.open()
  tab.click("Settle")
  anne = Story { ..ann, name: "Anne", attended: ann.recorded }
  load_newer(tab, :first, [anne.marks_file(:first), anne.roll_file(:first)])
  expect anne.funding(tab) == ["Open case | 70 | –"]
  expect tab.texts(css(".alert li")) == ["First school Sep 7 – Sep 25, at 100%"]
  tab.click("Settle")

  load_newer(tab, :first, [ann.marks_file(:first), ann.roll_file(:first)])
  tab.reload()
  expect ann.funding(tab) == ["Open case | 70 | –"]
  expect tab.texts(css(".alert li")) == ["First school Sep 7 – Dec 18, at 100%"]
  tab.click("Settle")
  tab.reload()
  expect ann.funding(tab) == ["Settled | 70 | 15"]
}

test "two children who were settled apart, and turn out to be one, show both settlements" {
  tab = gone_since_september().open()
  tab.click("Settle")
  joined = stay(:second, "10-05", "12-18")
  nan = Story { name: "Nan", recorded: [joined], attended: [stay(:second, "11-02", "12-18")] }
  load_newer(tab, :second, [Story { ..nan, born: "2016-04-14" }.roll_file(:second)])
  load_newer(tab, :second, [nan.marks_file(:second)])
  tab.click("Settle")

  // A roll may correct the name or the birth date, though not both at once.
  for name in ["Nan", "Ann"] {
    load_newer(tab, :second, [Story { ..nan, name }.roll_file(:second)])
  }

  expect tab.texts(css(".alert li"))
    == ["First school Sep 7 – Sep 25, at 100%", "Second school Nov 2 – Dec 18, at 100%"]
}

test "a case that newer files brought back is open again if its new settlement is reopened" {
  ann = gone_since_september()
  tab = ann.open()
  tab.click("Settle")
  load_newer(tab, :first, [Story { ..ann, attended: ann.recorded }.marks_file(:first)])
  tab.type("Last day of period 1", "2026-10-02")
  tab.click("Settle")
  tab.click("Reopen")
  tab.reload()
  expect ann.funding(tab) == ["Open case | 70 | –"]
  expect tab.texts(css(".alert li")) == ["First school Sep 7 – Oct 2, at 100%"]
  tab.click("Settle")
  expect ann.funding(tab) == ["Settled | 70 | 70"]
}
