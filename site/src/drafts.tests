// What the clerk has typed, and not yet recorded, lasts while they look at something else.
import test_tabs { BrowserTab, open_tab }
import ./browsing { choose, explain, go_to, open_case }

with test_tabs

test "a correction to a pupil who's no case is still there after a look at another" {
  tab = open_case("Hugo Lindqvist")
  tab.click("Correct anyway")
  tab.type("Note for the file", "Phoned the office")
  choose(tab, "Priya Nair")
  choose(tab, "Hugo Lindqvist")
  tab.click("Correct anyway")
  expect tab.value("Note for the file") == "Phoned the office"
}

test "a half-written explanation is still there after a look at the child's case" {
  tab = open_tab("/unconfirmed")
  tab.click("Record an explanation for Noor Siddiqui")
  tab.type("How it was confirmed", "Left a message")
  tab.click("Cancel")
  tab.click("Noor Siddiqui")
  tab.click("See the list")
  tab.click("Record an explanation for Noor Siddiqui")
  expect tab.value("How it was confirmed") == "Left a message"
}

// Every place where the clerk writes something before recording it.
table Place     | field: Str {
  open_case     | "Note for the file"
  reopened_case | "Note for the file"
  clean_pupil   | "Note for the file"
  explanation   | "How it was confirmed"
}

fn Place.go(self, tab: BrowserTab) {
  go_to(tab, if self == :explanation { "/unconfirmed" } else { "/" })
  match self {
    :open_case | :reopened_case => choose(tab, "Mei Tanaka")
    :clean_pupil => {
      choose(tab, "Hugo Lindqvist")
      tab.click("Correct anyway")
    }
    :explanation => tab.click("Record an explanation for Noor Siddiqui")
  }
}

test "wherever something is typed, it lasts through other screens, until all is erased" {
  (tab, place) = (open_tab("/"), each(Place.all))
  place.go(tab)
  if place == :reopened_case {
    tab.click("Settle")
    tab.click("Reopen")
  }

  tab.type(place.field, "Half done")
  for erases in [false, true] {
    tab.press("escape")
    go_to(tab, "/files")
    if erases {
      tab.click("Restore the sample")
      tab.click("Erase")
    }

    place.go(tab)
    expect tab.value(place.field) == if erases { "" } else { "Half done" }
  }
}

test "an explanation that was recorded isn't offered again as a draft" {
  tab = open_tab("/unconfirmed")
  explain(tab, "Noor Siddiqui")
  tab.click("Put Noor Siddiqui back on the list")
  tab.click("Record an explanation for Noor Siddiqui")
  expect tab.value("How it was confirmed") == ""
}
