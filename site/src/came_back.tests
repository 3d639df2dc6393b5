// What becomes of a child's earlier rows when a newer roll doesn't have them.
import test_tabs { BrowserTab }
import ./browsing { go_to, listed, load_newer, open_cases, warnings }
import ./helpers { stay }
import ./two_schools { Story }

with test_tabs

fn spell(id: Str, from: Str, to: Str) -> Story {
  enrolled = [stay(:first, from, to)]
  Story { name: "Dee", id, recorded: enrolled, attended: enrolled }
}

fn september() -> Story { spell("a", "09-07", "09-25") }

// Loads a roll that has only her new row, and marks that have both of her spells.
fn bring_back(tab: BrowserTab, back: Story) {
  later = back.marks_file(:first).lines().filter(line => line.starts_with("{back.id},"))
  load_newer(tab, :first, [back.roll_file(:first)])
  load_newer(tab, :first, ["{september().marks_file(:first)}\n{later.join("\n")}"])
}

test "a child who comes back keeps her earlier days, under a new id or the same one" {
  set_time_limit(120s)
  back = spell(each("b", "a"), "11-16", "12-18")
  tab = september().open()
  bring_back(tab, back)
  expect listed(tab).is_empty() and warnings(tab).is_empty()
  go_to(tab, "/")
  expect open_cases(tab) == ["Dee", "Gap · 30 days"]
  tab.click("Settle")
  expect back.funding(tab) == ["Settled | 40 | 40"]

  load_newer(tab, :first, [back.roll_file(:first)])
  expect back.funding(tab) == ["Settled | 40 | 40"]
}

test "she keeps them even if a roll in between had left her out" {
  tab = september().open()
  load_newer(tab, :first, [Story { ..september(), recorded: [] }.roll_file(:first)])
  tab.reload()
  back = spell("b", "11-16", "12-18")
  bring_back(tab, back)
  expect open_cases(tab) == ["Dee", "Gap · 30 days"]
  tab.click("Settle")
  expect back.funding(tab) == ["Settled | 40 | 40"]
}
