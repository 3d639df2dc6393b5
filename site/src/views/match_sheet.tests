import test_tabs { BrowserTab, css }
import ../browsing { drop, emptied, go_to, listed, open_case, open_cases }
import ../filing { figures, preview }
import ../helpers { span, stay }
import ../rules/sides { Side }
import ../two_schools { Story, open_with, regular }

with test_tabs

test "two records of one child become a case" {
  tab = open_case("Katherine Byrne / Kate Byrne")
  expect tab.has_text(css(".story"), "They were never marked present on the same day.")
  tab.click("Yes, one child")
  expect tab.texts(css("h1")) == ["Katherine Byrne"]
  expect tab.texts(css(".outcome")) == ["Handover to Quarry Hill on Mon, Nov 23"]
  tab.click("Undo")
  expect tab.texts(css("h1")) == ["Katherine Byrne and Kate Byrne"]
}

test "twins stay two children, with nothing to settle" {
  tab = open_case("Eli Sandoval / Ezra Sandoval")
  expect tab.has_text(css(".story"), "Both were marked present, each at their own school")
  tab.click("No, two children")
  tab.reload()
  expect tab.texts(css(".tally p")) == ["0 of 11 settled"]
  expect not tab.has_text(css(".queue"), "Sandoval")
}

test "a pair can be split, and its settlement comes back with it" {
  tab = open_case("Amara Okafor")
  tab.click("Settle")
  tab.click("Not the same child?")
  expect tab.count(css("[data-group=settled]")) == 0

  // On its own, the first school's record has a month of absence at its end.
  browsing.choose(tab, "Amara Okafor")
  expect tab.texts(css(".outcome")) == ["Counted at Marlow Street, Aug 31 – Oct 6"]
  tab.click("Look again at a possible match")
  expect tab.texts(css("[data-group=settled] .name")) == ["Amara Okafor"]
  expect tab.is_visible("Reopen")
}

// Fay Lee stops coming to the first school as a Fay Lee with quite another birth date joins the
// second.
fn fay(side: Side, id: Str = "a") -> Story {
  (from, to, born) = match side {
    :first => ("09-07", "10-02", "2015-02-03")
    :second => ("10-05", "12-18", "2014-11-20")
  }

  Story {
    name: "Fay Lee",
    id,
    born,
    recorded: [stay(side, from, "12-18")],
    attended: [stay(side, from, to)],
  }
}

fn open_fays(second_id: Str) -> BrowserTab {
  tab = emptied()
  for side in Side.all {
    story = fay(side, id: if side == :first { "a" } else { second_id })
    drop(tab, side, story.files(side))
  }

  go_to(tab, "/")
  tab
}

test "one name and id at both schools is asked about, however unlike the birth dates are" {
  set_time_limit(120s)
  tab = open_fays("a")
  expect open_cases(tab) == ["Fay Lee / Fay Lee", "Same child?"]
  expect tab.has_text(css(".story"), "They have the same name and the same id")
  expect fay(:first).funding(tab) == ["Open case | 70 | –", "Open case | 50 | –"]
  if each(true, false) {
    tab.click("Yes, one child")
    expect listed(tab).is_empty()
    go_to(tab, "/")
    tab.click("Settle")
    expect fay(:first).funding(tab) == ["Settled | 70 | 20", "Settled | 50 | 50"]
  } else {
    tab.click("No, two children")
    expect open_cases(tab) == ["Fay Lee", "Dates don't match marks"]
    expect fay(:first).funding(tab) == ["Open case | 70 | –", "As on the roll | 50 | 50"]
    expect listed(tab) == ["Fay Lee"] and tab.has_text(css(".unconfirmed"), "Born Feb 3, 2015")
  }
}

test "namesakes with other ids and unlike birth dates aren't asked about" {
  expect open_cases(open_fays("b")) == ["Fay Lee", "Dates don't match marks"]
}

test "look-alikes are held back until they're answered for, and then have one name in a return" {
  set_time_limit(120s)
  joined = [stay(:second, "10-05", "12-18")]
  katherine = Story { name: "Katherine Lee", id: "q", recorded: joined, attended: joined }
  tab = open_with([regular("Kate Lee", "k", to: "10-02"), katherine], span("09-07", "12-18"))
  preview(tab, "10-30")
  expect tab.has_text(css(".held"), "2 pupils are held back.")
  expect figures(tab, "Kate Lee") + figures(tab, "Katherine Lee")
    == ["Open case: 0, 0, 0", "Open case: 0, 0, 0"]
  tab.click("File the return")

  go_to(tab, "/")
  tab.click("Yes, one child")
  expect open_cases(tab).is_empty()
  preview(tab, "12-18")
  expect figures(tab, "Kate Lee") == ["As on the roll: 0, 20, 20", "As on the roll: 35, 15, 50"]
  lines = tab.texts(css(".return-lines tbody td")).chunks(7).filter(row => row[1] != "1")
  expect lines.map(row => row[..3].join(", "))
    == ["Kate Lee, k, First school", "Kate Lee, q, Second school"]
}
