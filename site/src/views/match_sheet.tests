import test_tabs { css }
import ../browsing { open_case }

with test_tabs

test "two records of one child become a case" {
  tab = open_case("Katherine Byrne / Kate Byrne")
  expect tab.has_text(css(".story"), "They were never marked present on the same day.")
  tab.click("Yes, one child")
  expect tab.texts(css("h1")) == ["Katherine Byrne"]
  expect tab.texts(css(".outcome")) == ["Handover to Quarry Hill on Mon, Nov 23"]
  tab.click("Undo")
  expect tab.texts(css("h1")) == ["Katherine Byrne and Kate Byrne"]
}

test "twins stay two children, with nothing to settle" {
  tab = open_case("Eli Sandoval / Ezra Sandoval")
  expect tab.has_text(css(".story"), "Both were marked present, each at their own school")
  tab.click("No, two children")
  tab.reload()
  expect tab.texts(css(".tally p")) == ["0 of 11 settled"]
  expect not tab.has_text(css(".queue"), "Sandoval")
}

test "a pair can be split, and its settlement comes back with it" {
  tab = open_case("Amara Okafor")
  tab.click("Settle")
  tab.click("Not the same child?")
  expect tab.count(css("[data-group=settled]")) == 0

  // On its own, the first school's record has a month of absence at its end.
  browsing.choose(tab, "Amara Okafor")
  expect tab.texts(css(".outcome")) == ["Counted at Marlow Street, Aug 31 – Oct 6"]
  tab.click("Look again at a possible match")
  expect tab.texts(css("[data-group=settled] .name")) == ["Amara Okafor"]
  expect tab.is_visible("Reopen")
}
