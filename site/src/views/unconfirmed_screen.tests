import test_tabs { css, open_tab, role }
import ../browsing { explain, go_to, open_case }

with test_tabs

const everyone: List<Text> = ["Isaac Mwangi", "Noor Siddiqui", "Ruby Castellano", "Katherine Byrne"]

test "each child is listed with why, longest gone first" {
  tab = open_tab("/unconfirmed")
  expect tab.texts(css(".unconfirmed .name")) == everyone
  expect tab.texts(css(".unseen strong")) == ["49", "24", "22", "17"]
  expect tab.texts(css(".concern"))[..3] == [
    "Last seen at Quarry Hill on Fri, Oct 2. Left Quarry Hill's roll on Oct 2, and hasn't appeared at Marlow Street.",
    "Last seen at Marlow Street on Tue, Nov 10. Still on Marlow Street's roll, but no longer attending.",
    "Last seen at Marlow Street on Fri, Nov 13. Expected at Quarry Hill from Nov 16, and never marked present there.",
  ]
}

test "settling a child's days doesn't take them off the list" {
  tab = open_case("Ruby Castellano")
  tab.click("Settle")
  tab.click("See the list")
  expect tab.texts(css(".unconfirmed .name")) == everyone
}

test "a child who turns out to be at the other school leaves the list" {
  tab = open_tab("/unconfirmed")
  tab.click("A child at the other school may be the same one")
  tab.click("Yes, one child")
  go_to(tab, "/unconfirmed")
  expect tab.texts(css(".unconfirmed .name")) == everyone[..3]
}

test "an explanation takes one child off the list, and can be taken back" {
  tab = open_tab("/unconfirmed")
  explain(tab, "Isaac Mwangi")
  tab.reload()
  expect tab.texts(css(".unconfirmed .name")) == everyone[1..]
  expect tab.texts(css(".explanation"))
    == ["Moved out of the district. The new district asked for records."]

  tab.click("Put Isaac Mwangi back on the list")
  expect tab.texts(css(".unconfirmed .name")) == everyone
  tab.click("Undo")
  expect tab.texts(css(".explained .name")) == ["Isaac Mwangi"]
}

test "blanks aren't an explanation, and closing the form keeps what was typed" {
  tab = open_tab("/unconfirmed")
  tab.click("Record an explanation for Noor Siddiqui")
  tab.type("What happened", "Something else")
  tab.type("How it was confirmed", " \u{a0} ")
  tab.type("Recorded by", "Jo Clerk")
  tab.click("Record")
  expect tab.has_text(role(:alert), "all three")

  tab.type("How it was confirmed", "Left a message")
  tab.press("escape")
  expect tab.texts(css(".unconfirmed .name")) == everyone
  tab.click("Record an explanation for Noor Siddiqui")
  expect tab.value("How it was confirmed") == "Left a message"
}

test "the list says so when it's empty" {
  tab = open_tab("/unconfirmed")
  for name in everyone { explain(tab, name) }
  expect tab.is_visible("Every child is accounted for")
}

test "the downloaded list has the unconfirmed first, and then the explained" {
  tab = open_tab("/unconfirmed")
  explain(tab, "Isaac Mwangi")
  tab.click("Download the list")
  lines = tab.downloads()[0].text().lines().map(line => Text(line))
  expect lines.size == 5
  expect lines[1].starts_with("Noor Siddiqui,2018-06-09,") and lines[1].ends_with("Unconfirmed,,,")
  expect lines[4].contains(",2026-10-02,")
  expect lines[4].contains(
    "Moved out of the district,The new district asked for records.,Jo Clerk,"
  )
}
