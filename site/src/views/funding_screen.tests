import test_tabs { BrowserTab, css, open_tab }
import ../browsing { choose, go_to, open_case }

with test_tabs

fn figures(tab: BrowserTab, side: Str) -> List<Text> { tab.texts(css(".account.side-{side} dd")) }

// Marlow Street has 70 school days. Twelve pupils and Eli are there for all of them (910), Priya at
// 40% (28), and Hugo for 29, which makes 967 that nobody disputes, or 897 while Eli is in question.
// Its other claims are Amara 44, Dev 26, José 22, Lena 70, Theo 70, Mei 27, Omar 15, Wren 60,
// Ruby 48, Noor 70 and Katherine 60, which is 512.
//
// Quarry Hill has 71. Twelve pupils and Ezra (923), Priya at 60% (42.6), Hugo 39 and Isaac 22 make
// 1,026.6, or 955.6 without Ezra. Its other claims are Amara 46, Dev 71, José 54, Lena 31,
// Theo 21.6, Mei 37, Omar 46, Wren 12, Ruby 25 and Kate 20, which is 363.6.
test "open cases are held back from the corrected counts" {
  tab = open_tab("/funding")
  expect tab.texts(css(".account p"))
    == ["70 school days, Aug 31 – Dec 18", "71 school days, Sep 2 – Dec 22"]
  expect figures(tab, "first")[..4] == ["1,479", "0", "−582", "897"]
  expect figures(tab, "second")[..4] == ["1,390.2", "0", "−434.6", "955.6"]
}

// Marlow Street: Amara −18, José −3, Lena −25, Theo −20.4, Omar +7, Wren −5, Noor −24, Katherine
// −7.
// Quarry Hill: Amara −1, Dev −30, Lena −9, Wren +5, Ruby −25.
test "settling everything as proposed gives the final counts" {
  tab = open_case("Eli Sandoval / Ezra Sandoval")
  tab.click("No, two children")
  choose(tab, "Katherine Byrne / Kate Byrne")
  tab.click("Yes, one child")
  go_to(tab, "/funding")
  expect [figures(tab, "first")[4], figures(tab, "second")[4]] == ["1,383.6", "1,330.2"]

  tab.click("Go on settling")
  for done in 1..=11 {
    tab.click("Settle")
    tab.click(if done < 11 { "Next case" } else { "Finish" })
  }

  expect tab.is_visible("3 children are still unconfirmed")
  tab.click("See the corrected day counts")
  expect figures(tab, "first") == ["1,479", "−95.4", "0", "1,383.6"]
  expect figures(tab, "second") == ["1,390.2", "−60", "0", "1,330.2"]
  expect not tab.is_visible("Go on settling")
}

test "the table and the downloads have each pupil's own counts" {
  tab = open_case("Theo Baptiste")
  tab.click("Settle")
  choose(tab, "Ruby Castellano")
  tab.type("Note for the file", "=Never came")
  tab.click("Settle")
  go_to(tab, "/funding")
  tab.type(css("input[type=search]"), "theo")
  test_tabs.wait(1s)
  expect tab.texts(css("tbody td"))[..7]
    == ["Theo Baptiste", "M1043", "Marlow Street", "Settled", "70", "49.6", "−20.4"]

  tab.click("Day counts")
  counts = tab.downloads()[0].text()
  expect counts.contains("Marlow Street,M1043,Theo Baptiste,Settled,70.00,49.60\r\n")
  expect counts.contains("Quarry Hill,Q2216,Amara Okafor,Open case,46.00,\r\n")
  expect counts.contains("Priya Nair,As on the roll,42.60,42.60\r\n")

  tab.click("Settled dates")
  dates = tab.downloads()[1].text()
  expect dates.lines().size == 6
  expect dates.contains("Marlow Street,M1043,Theo Baptiste,2026-09-28,2026-12-18,60%,\r\n")

  // The note is escaped, so that a spreadsheet won't run it as a formula.
  expect dates.contains(`"Quarry Hill","Q2224","Ruby Castellano","","","0%","'=Never came"`)
}

// The queue's double claims are of 22, 28, 3, 37 and 58 days, and its gaps of 4 and 7. Settling
// Amara's takes 22 away, and leaves her two days at neither school.
test "the chart shows what's on the rolls, and what's left after settling" {
  tab = open_case("Amara Okafor")
  tab.click("Settle")
  go_to(tab, "/funding")
  expect tab.has_text(css(".year-chart"), "Days claimed twice: 148 on the rolls, 126 now.")
  expect tab.has_text(css(".year-chart"), "Days at neither school: 11 on the rolls, 13 now.")
  expect tab.count(css(".in-gap [data-tip='Thu, Oct 8: 1 on the rolls, 2 now']")) == 1

  // On October 9, Amara, Lena and Theo are all on both rolls.
  column = ".doubled [data-tip='Fri, Oct 9: 3 on the rolls, 2 now']"
  (before, now) =
    (tab.bounding_box(css("{column} .before")), tab.bounding_box(css("{column} .now")))
  expect (now.height / before.height - 2.0 / 3.0).abs() < 0.02
}
