// What becomes of a child's earlier rows and ids when a newer roll doesn't have them.
import test_tabs { BrowserTab, css }
import ./browsing { go_to, listed, load_newer, open_cases }
import ./helpers { stay }
import ./two_schools { Story }

with test_tabs

fn spell(id: Str, from: Str, to: Str) -> Story {
  enrolled = [stay(:first, from, to)]
  Story { name: "Dee", id, recorded: enrolled, attended: enrolled }
}

fn september() -> Story { spell("a", "09-07", "09-25") }

// Loads a roll that has only her new row, and marks that have both of her spells.
fn bring_back(tab: BrowserTab, back: Story) {
  later = back.marks_file(:first).lines().filter(line => line.starts_with("{back.id},"))
  load_newer(tab, :first, [back.roll_file(:first)])
  load_newer(tab, :first, ["{september().marks_file(:first)}\n{later.join("\n")}"])
}

fn warnings(tab: BrowserTab) -> List<Text> {
  go_to(tab, "/files")
  tab.texts(css(".folder .warning"))
}

test "a child who comes back keeps her earlier days, under a new id or the same one" {
  set_time_limit(120s)
  back = spell(each("b", "a"), "11-16", "12-18")
  tab = september().open()
  bring_back(tab, back)
  expect listed(tab).is_empty() and warnings(tab).is_empty()
  go_to(tab, "/")
  expect open_cases(tab) == ["Dee", "Gap · 30 days"]
  tab.click("Settle")
  expect back.funding(tab) == ["Settled | 40 | 40"]

  load_newer(tab, :first, [back.roll_file(:first)])
  expect back.funding(tab) == ["Settled | 40 | 40"]
}

test "an id that's only changed isn't kept" {
  eli = Story { ..spell("a", "09-07", "12-18"), name: "Eli" }
  tab = eli.open()
  renumbered = Story { ..eli, id: "b" }
  load_newer(tab, :first, [renumbered.roll_file(:first), renumbered.marks_file(:first)])
  expect open_cases(tab).is_empty() and listed(tab).is_empty()
  expect eli.funding(tab) == ["As on the roll | 70 | 70"]
  go_to(tab, "/funding")
  expect tab.texts(css("tbody td")).chunks(7).any(row => row[0] == "Eli" and row[1] == "b")
}
