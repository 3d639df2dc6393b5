import test_tabs { BrowserTab, css }
import ../browsing { choose, go_to, open_case }
import ../helpers { on }

with test_tabs

// Measures the pieces that are drawn, and turns them back into dates. With all dates shown, the
// timeline has the 114 from August 31 to December 22.
fn drawn(tab: BrowserTab, selector: Str) -> List<Text> {
  track = tab.bounding_box(css(".track.axis"))
  tab.bounding_boxes(css(selector)).map(box => {
    edges = [box.x, box.x + box.width].map(x => {
      on("08-31") + ((x - track.x) * 114.0 / track.width).round().to_int_clamped(0, 114)
    })

    days.Span { from: edges[0], to: edges[1] - 1 }.label()
  })
}

test "rolls, marks, the double claim and the proposal are each drawn on their own dates" {
  tab = open_case("Amara Okafor")
  tab.click("All dates")
  expect drawn(tab, ".roll .bar") == ["Aug 31 – Nov 6", "Oct 8 – Dec 22"]
  expect drawn(tab, ".side-first .present").last() == "Oct 6"
  expect drawn(tab, ".side-second .present").first() == "Oct 9"
  expect drawn(tab, ".side-second .absent").first() == "Oct 8"
  expect drawn(tab, ".recorded .excess") == ["Oct 8 – Nov 6"]
  expect drawn(tab, ".stays .bar") == ["Aug 31 – Oct 6", "Oct 9 – Dec 22"]
  expect drawn(tab, ".handover") == ["Oct 9"]
  expect drawn(tab, ".counted .gap") == ["Oct 7 – Oct 8"]
}

test "a gap is drawn on neither school's break" {
  tab = open_case("Mei Tanaka")
  tab.click("All dates")
  expect drawn(tab, ".recorded .gap") == ["Oct 8 – Oct 9", "Oct 26 – Oct 27"]
  expect drawn(tab, ".side-first .marks .day-off").has("Oct 10 – Oct 18")
  expect drawn(tab, ".side-second .marks .day-off").has("Oct 17 – Oct 25")
}

test "each kind of case is put into words" {
  tab = open_case("Amara Okafor")
  expect tab.texts(css(".story")) == [
    "The rolls add up to 200% on 22 school days, Oct 8 – Nov 6. Last attended Marlow Street on "
      + "Tue, Oct 6, and first attended Quarry Hill on Fri, Oct 9.",
  ]

  for (name, problem, outcome) in [
    (
      "Lena Fischer",
      "The rolls add up to 200% on 37 school days, Sep 24 – Nov 13.",
      "Handover to Quarry Hill on Thu, Sep 24, then to Marlow Street on Wed, Nov 4",
    ),
    (
      "Theo Baptiste",
      "The rolls add up to 140% on 58 school days, Sep 28 – Dec 18.",
      "Shared 60% Marlow Street, 40% Quarry Hill from Mon, Sep 28",
    ),
    (
      "Omar Haddad",
      "On neither roll for 7 school days, Nov 16 – Nov 24.",
      "Handover to Marlow Street on Mon, Nov 16",
    ),
    (
      "Ruby Castellano",
      "On a roll, but never marked present at that school.",
      "Counted at Marlow Street, Aug 31 – Nov 13",
    ),
  ] {
    choose(tab, name)
    expect tab.texts(css(".story strong")) == [problem]
    expect tab.texts(css(".outcome")) == [outcome]
  }
}

// Presses on a grip, and moves the pointer some days along without letting go.
fn pull(tab: BrowserTab, grip: Str, day_count: F64) {
  tab.click("All dates")
  (track, box) = (tab.bounding_box(css(".track.axis")), tab.bounding_box(grip))
  tab.point_at(grip, box.width / 2.0, 5.0)
  tab.pointer_down()
  tab.point_at(
    css(".track.axis"),
    box.x + box.width / 2.0 - track.x + day_count * track.width / 114.0,
    5.0,
  )
}

test "dragging the handover moves both schools' dates, until it's let go" {
  tab = open_case("Amara Okafor")
  pull(tab, "Handover 1", -4.0)
  tab.pointer_up()
  tab.point_at(css(".track.flags"), 500.0, 5.0)
  expect drawn(tab, ".stays .bar") == ["Aug 31 – Oct 2", "Oct 5 – Dec 22"]
  expect tab.value("First day of period 2") == "2026-10-05"
}

test "an end that's dragged too far is refused, and Escape puts it back" {
  tab = open_case("Amara Okafor")
  pull(tab, "End of period 1", 14.0)
  expect drawn(tab, ".counted .excess") == ["Oct 9 – Oct 20"] and tab.is_disabled("Settle")
  tab.press("escape")
  tab.pointer_up()
  expect tab.value("Last day of period 1") == "2026-10-06" and tab.is_enabled("Settle")
}

test "a touch that the browser takes over changes nothing" {
  tab = test_tabs.open_blank_tab()
  tab.add_touch_screen()
  tab.visit("/")
  tab.finger_down("End of period 1", 5.0, 5.0)
  tab.finger_move(css(".track.flags"), 20.0, 5.0)
  expect tab.value("Last day of period 1") != "2026-10-06"
  tab.cancel_touch()
  expect tab.value("Last day of period 1") == "2026-10-06"
}

test "the arrow keys move a date by school days, and a settled case has no grips" {
  tab = open_case("Amara Okafor")
  tab.press_in("Handover 1", "right")
  expect tab.texts(css(".outcome")) == ["Handover to Quarry Hill on Mon, Oct 12"]
  tab.press("left")
  tab.press("left")
  expect tab.texts(css(".outcome")) == ["Handover to Quarry Hill on Thu, Oct 8"]
  tab.click("Settle")
  expect tab.count(css(".grip")) == 0
}

test "the keyboard can find the dates that a timeline only shows under the pointer" {
  tab = open_case("Amara Okafor")
  tab.press_in("The same in words", "enter")
  expect tab.has_text(css(".in-words .side-first"), "On the roll: Aug 31 – Nov 6")
  expect tab.has_text(css(".in-words .side-first"), "Absent: Sep 18; Oct 7 – Nov 6")
  expect tab.has_text(css(".in-words .side-second"), "Present: Oct 9 – ")
}

// Expects each tooltip in these lanes to be in the figure's words too.
fn expect_tips_in_words(tab: BrowserTab, lanes: [Str]) {
  tab.press_in("The same in words", "enter")
  words = tab.texts(css(".in-words"))[0]
  var tip_count = 0
  for lane in lanes {
    for at in 1..=tab.count(css("{lane} > *")) {
      tip = tab.attribute(css("{lane} > :nth-child({at})"), "data-tip") else continue
      expect words.contains(tip)
      tip_count += 1
    }
  }

  expect tip_count > 0
}

test "every row, holiday, fault and column that has a tooltip is also told in words" {
  tab = open_case(
    each("Lena Fischer", "Theo Baptiste", "Mei Tanaka", "Eli Sandoval / Ezra Sandoval")
  )
  expect_tips_in_words(tab, [
    ".side-first .roll", ".side-second .roll", ".side-first .holidays", ".side-second .holidays",
    ".faults.recorded", ".counted .faults",
  ])

  go_to(tab, "/funding")
  expect_tips_in_words(tab, [".doubled .track", ".in-gap .track"])
}

test "a period's label is whole, and clear of the grips, however narrow the screen" {
  set_time_limit(120s)
  tab = open_case("Theo Baptiste")
  for width in [320, 360, 390, 430, 480, 600, 768, 1280] {
    tab.resize(width, 800)
    grips = tab.bounding_boxes(css(".grip"))
    for lane in [".roll", ".stays"] {
      (bars, labels) =
        (tab.bounding_boxes(css("{lane} .bar")), tab.bounding_boxes(css("{lane} .words")))
      expect labels.size == bars.size
      for at, label in labels {
        expect bars[at].x <= label.x and label.x + label.width <= bars[at].x + bars[at].width
        expect not grips.any(grip => grip.overlaps(label))
      }
    }
  }

  expect tab.texts(css(".stays .bar"))[1] == "60% · Sep 28 – Dec 18"
  tab.resize(390, 800)
  expect tab.texts(css(".stays .bar")) == ["Aug 31 – Sep 25", "60%", "40%"]
}
