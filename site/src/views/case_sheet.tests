import test_tabs { css, open_tab }
import ../browsing { choose, drop, go_to, open_case }
import ../helpers { stay }
import ../two_schools { Story, mover }

with test_tabs

test "a proposal is settled, kept, and followed by the next case" {
  tab = open_tab("/")
  expect tab.texts(css(".counts dd")) == ["26 (44 claimed, −18)", "45 (46 claimed, −1)", "2"]
  tab.type("Note for the file", "Phoned both offices")
  tab.click("Settle")
  tab.reload()
  expect tab.texts(css(".tally p")) == ["1 of 12 settled"]
  expect tab.texts(css(".counted-periods li"))
    == ["Marlow Street Aug 31 – Oct 6, at 100%", "Quarry Hill Oct 9 – Dec 22, at 100%"]
  expect tab.is_visible("Note: Phoned both offices")
  tab.click("Next case")
  expect tab.texts(css("h1")) == ["Dev Raman"]
}

test "more than one enrollment can't be settled" {
  tab = open_tab("/")
  tab.type("Last day of period 1", "2026-10-12")
  expect tab.texts(css(".refusal"))
    == ["That comes to 200% on Oct 9 – Oct 12. A pupil can't be counted for more than 100%."]
  expect tab.is_disabled("Settle") and tab.count(css(".counted .excess")) == 1

  tab.type("Share of period 1", "50")
  tab.type("Share of period 2", "51")
  expect tab.is_disabled("Settle")
  tab.type("Share of period 2", "50")
  expect tab.is_enabled("Settle")
}

test "a half-filled or mistyped period says what it needs" {
  tab = open_tab("/")
  tab.click("Add a period at Quarry Hill")
  expect tab.has_text(css(".refusal"), "Each period needs") and tab.is_disabled("Settle")
  tab.type("First day of period 3", "2026-10-08")
  tab.type("Last day of period 3", "2026-10-07")
  expect tab.is_visible("A period at Quarry Hill ends before it begins.")
  tab.type("First day of period 3", "0026-10-07")  // The field takes this for half typed.
  expect tab.has_text(css(".refusal"), "Each period needs")
  tab.type("First day of period 3", "2025-10-07")
  expect tab.is_visible("Quarry Hill's calendar only covers Sep 2 – Dec 22.")
  tab.click("Remove period 3")
  tab.type("Share of period 2", "120")
  expect tab.is_disabled("Settle")
}

test "the old school can keep the days before the handover" {
  tab = open_tab("/")
  expect not tab.is_visible("As on the rolls")
  tab.click("Old school until handover")
  expect tab.value("Last day of period 1") == "2026-10-08"
  expect tab.texts(css(".counts dd")) == ["28 (44 claimed, −16)", "45 (46 claimed, −1)"]
  choose(tab, "Omar Haddad")
  tab.click("As on the rolls")
  expect tab.texts(css(".counts dd")) == ["15 as claimed", "46 as claimed", "7"]
}

test "changes wait while another case is looked at, and don't leak into it" {
  tab = open_tab("/")
  tab.type("First day of period 2", "2026-10-07")
  choose(tab, "Dev Raman")
  expect tab.value("First day of period 2") == "2026-11-09"
  choose(tab, "Amara Okafor")
  expect tab.value("First day of period 2") == "2026-10-07"
}

test "reopening starts from what was settled" {
  tab = open_tab("/")
  tab.type("First day of period 2", "2026-10-07")
  tab.click("Settle")
  tab.reload()
  tab.click("Reopen")
  expect tab.texts(css(".tally p")) == ["0 of 12 settled"]
  expect tab.value("First day of period 2") == "2026-10-07"
}

test "a clean transfer can still be corrected" {
  tab = open_case("Hugo Lindqvist")
  expect tab.count(test_tabs.role(:button, "Settle")) == 0
  tab.click("Correct anyway")
  tab.type("First day of period 2", "2026-10-27")
  tab.click("Settle")
  expect tab.texts(css("[data-group=settled] .name")) == ["Hugo Lindqvist"]
  tab.click("Reopen")
  expect tab.texts(css("[data-group=agreed] .name")) == ["Hugo Lindqvist", "Priya Nair"]
}

test "a double click settles just the case that was on the screen" {
  tab = open_tab("/")
  settle = tab.bounding_box("Settle")
  tab.click("Settle")
  expect tab.bounding_box("Next case").overlaps(settle)
  tab.double_click("Next case")
  expect tab.texts(css("h1")) == ["Dev Raman"] and tab.texts(css(".tally p")) == ["1 of 12 settled"]
  tab.double_click("Settle")
  expect tab.texts(css(".tally p")) == ["2 of 12 settled"]
}

test "two tabs' settlements are both kept" {
  (one, other) = (open_case("Mei Tanaka"), open_case("Dev Raman"))
  one.click("Settle")
  other.click("Settle")
  expect one.texts(css("[data-group=settled] .name")) == ["Dev Raman", "Mei Tanaka"]
}

test "settling leaves the pupil's name in sight, and the focus on the way forward" {
  tab = open_tab("/")
  tab.resize(1100, 700)
  before = tab.bounding_box(css("h1"))
  tab.click("Settle")
  expect tab.bounding_box(css("h1")) == before and tab.is_focused("Next case")
}

test "a day on which both schools marked the child present is the day of the handover" {
  cara = mover("Cara", "10-05")
  tab = cara.open()
  expect tab.texts(css(".story"))[0].ends_with(
    "Last attended First school on Mon, Oct 5, and first attended Second school on Mon, Oct 5."
  )
  expect tab.texts(css(".outcome")) == ["Handover to Second school on Mon, Oct 5"]
  expect tab.texts(css(".handover")) == ["Oct 5"]
  tab.click("Settle")
  expect tab.texts(css(".outcome")) == ["Handover to Second school on Mon, Oct 5"]
  expect cara.funding(tab) == ["Settled | 40 | 20.5", "Settled | 50 | 49.5"]
}

test "a handover whose day is split can be moved" {
  tab = mover("Cara", "10-05").open()
  tab.press_in("Handover 1", "right")
  tab.press("right")
  expect tab.texts(css(".outcome")) == ["Handover to Second school on Wed, Oct 7"]
  expect tab.texts(css(".counts dd")) == ["22 (40 claimed, −18)", "48 (50 claimed, −2)"]
}

test "a few days' overlap is told with its end, when proposed, settled and open again" {
  dee = mover("Dee", "10-07")
  line = "Shared 50% First school, 50% Second school from Mon, Oct 5 to Wed, Oct 7, "
    + "then Second school full time from Thu, Oct 8"
  tab = dee.open()
  expect tab.texts(css(".outcome")) == [line]
  tab.click("Settle")
  expect tab.texts(css(".outcome")) == [line]
  expect dee.funding(tab) == ["Settled | 40 | 21.5", "Settled | 50 | 48.5"]

  go_to(tab, "/files")
  drop(tab, :first, [mover("Dee", "10-02").marks_file(:first)])
  go_to(tab, "/")
  expect tab.has_text(css(".alert"), "It was: {line}.")
}

test "a shared pupil who goes full time is told with both dates" {
  (part_time, full_time) =
    (stay(:second, "09-07", "10-30", share: 40), stay(:second, "11-02", "12-18"))
  eve = Story {
    name: "Eve",
    recorded: [stay(:first, "09-07", "12-18", share: 60), part_time, full_time],
    attended: [stay(:first, "09-07", "10-30", share: 60), part_time, full_time],
  }

  tab = eve.open()
  expect tab.texts(css(".outcome")) == [
    "Shared 60% First school, 40% Second school from Mon, Sep 7 to Wed, Oct 28, "
      + "then Second school full time from Mon, Nov 2",
  ]
  tab.click("Settle")
  expect eve.funding(tab) == ["Settled | 42 | 19.8", "Settled | 49 | 49"]
}
