// What becomes of a child who's on both rolls, when one corrects their name or birth date.
import test_tabs { css }
import ./browsing { drop, go_to, load_newer, open_cases }
import ./helpers { span, stay }
import ./rules/sides { Side }
import ./two_schools { Story, mover }

with test_tabs

// Both schools claim the child in full, and each has them for part of every week.
fn claimed_twice(name: Str) -> Story {
  Story {
    name,
    recorded: Side.all.map(side => stay(side, "09-07", "12-18")),
    attended: [
      stay(:first, "09-07", "12-18", share: 60),
      stay(:second, "09-07", "12-18", share: 40),
    ],
  }
}

test "a child who was paired under two spellings is one child under either" {
  tab = claimed_twice("Kate Byrne").open()
  for name in ["Katherine Byrne", "Kathy Byrne"] {
    load_newer(tab, :first, [claimed_twice(name).roll_file(:first)])
    tab.click("Yes, one child")
  }

  katherine = claimed_twice("Katherine Byrne")
  load_newer(tab, :first, [katherine.roll_file(:first)])
  expect katherine.funding(tab) == ["Open case | 70 | –", "Open case | 70 | –"]
  expect open_cases(tab) == ["Katherine Byrne", "Shared, over 100% · 75 days"]
}

test "a pair that a corrected birth date parts is put to the clerk" {
  ann = claimed_twice("Ann Lee")
  tab = ann.open()
  load_newer(tab, :first, [Story { ..ann, born: "2015-09-02" }.roll_file(:first)])
  expect ann.funding(tab) == ["Open case | 70 | –", "Open case | 70 | –"]
  expect open_cases(tab) == ["Ann Lee / Ann Lee", "Same child?"]
  tab.click("Yes, one child")
  expect open_cases(tab) == ["Ann Lee", "Shared, over 100% · 75 days"]
}

test "a corrected birth date is still one child's, however the roll now writes her name" {
  set_time_limit(120s)
  moved = mover("Ann Lee", "10-02")
  ann = Story { ..moved, recorded: [stay(:first, "09-07", "10-09"), moved.recorded[1]] }
  at_second = Story { ..ann, id: "q" }
  tab = two_schools.open_with(
    [Story { ..ann, recorded: ann.recorded[..1], attended: ann.attended[..1] }],
    span("09-07", "12-18"),
  )
  load_newer(tab, :second, [at_second.roll_file(:second), at_second.marks_file(:second)])

  name = each("ANN LEE", "Lee, Ann", "Ánn Lée")
  go_to(tab, "/files")
  drop(tab, :first, [Story { ..ann, name: "\"{name}\"", born: "2016-03-15" }.roll_file(:first)])
  expect tab.has_text(css("dialog"), "Ann Lee (Mar 14, 2016) becomes {name} (Mar 15, 2016).")
  expect not tab.has_text(css("dialog"), "leaves out")
  tab.click("Load it")

  corrected = Story { ..ann, name }
  expect corrected.funding(tab) + ann.funding(tab) == ["Open case | 25 | –", "Open case | 50 | –"]
  expect open_cases(tab) == ["{name} / Ann Lee", "Same child?"]
  tab.click("Yes, one child")
  expect open_cases(tab) == [Text(name), "Double claim · 5 days"]
  browsing.settle(tab, name)
  expect corrected.funding(tab) == ["Settled | 25 | 20", "Settled | 50 | 50"]
}
