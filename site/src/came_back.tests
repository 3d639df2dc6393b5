// What becomes of a child's earlier rows and ids when a newer roll doesn't have them.
import test_tabs { BrowserTab, css, open_tab }
import ./browsing { go_to, listed, load_newer, open_cases, warnings }
import ./helpers { stay }
import ./two_schools { Story }

with test_tabs

fn spell(id: Str, from: Str, to: Str) -> Story {
  enrolled = [stay(:first, from, to)]
  Story { name: "Dee", id, recorded: enrolled, attended: enrolled }
}

fn september() -> Story { spell("a", "09-07", "09-25") }

// Loads a roll that has only her new row, and marks that have both of her spells.
fn bring_back(tab: BrowserTab, back: Story) {
  later = back.marks_file(:first).lines().filter(line => line.starts_with("{back.id},"))
  load_newer(tab, :first, [back.roll_file(:first)])
  load_newer(tab, :first, ["{september().marks_file(:first)}\n{later.join("\n")}"])
}

test "a child who comes back keeps her earlier days, under a new id or the same one" {
  set_time_limit(120s)
  back = spell(each("b", "a"), "11-16", "12-18")
  tab = september().open()
  bring_back(tab, back)
  expect listed(tab).is_empty() and warnings(tab).is_empty()
  go_to(tab, "/")
  expect open_cases(tab) == ["Dee", "Gap · 30 days"]
  tab.click("Settle")
  expect back.funding(tab) == ["Settled | 40 | 40"]

  load_newer(tab, :first, [back.roll_file(:first)])
  expect back.funding(tab) == ["Settled | 40 | 40"]
}

test "she keeps them even if a roll in between had left her out" {
  tab = september().open()
  load_newer(tab, :first, [Story { ..september(), recorded: [] }.roll_file(:first)])
  tab.reload()
  back = spell("b", "11-16", "12-18")
  bring_back(tab, back)
  expect open_cases(tab) == ["Dee", "Gap · 30 days"]
  tab.click("Settle")
  expect back.funding(tab) == ["Settled | 40 | 40"]
}

// As the page saved them before it kept rows' ids, or who was listed. Dee has left, and has only
// the id a.
const older_records = """
  \{"folders":\{"first":\{"name":"First school","roll":[
  \{"key":"dee-2016-03-14","name":"Dee","born":16874,"ids":["a"],
  "enrollments":[\{"from":20703,"to":20704,"share":100,"note":""\}],"earlier_keys":[]\},
  \{"key":"zed-2016-01-01","name":"Zed","born":16801,"ids":["z"],
  "enrollments":[\{"from":20703,"share":100,"note":""\}],"earlier_keys":[]\}],
  "calendar":\{"terms":[\{"span":\{"from":20703,"to":20805\},"weekdays":[1,2,3,4,5]\}],"holidays":[]\},
  "register":\{"span":\{"from":20703,"to":20705\},"lines":\{"a":"PP.","z":"PPP"\}\}\},
  "second":\{"name":"Second school","roll":[
  \{"key":"yan-2015-01-01","name":"Yan","born":16436,"ids":["y"],
  "enrollments":[\{"from":20703,"share":100,"note":""\}],"earlier_keys":[]\}],
  "calendar":\{"terms":[\{"span":\{"from":20703,"to":20805\},"weekdays":[1,2,3,4,5]\}],"holidays":[]\},
  "register":\{"span":\{"from":20703,"to":20703\},"lines":\{"y":"P"\}\}\}\},"is_sample":false\}
  """

test "what an earlier version saved still opens, and keeps its rows, ids and missing children" {
  tab = open_tab("/")
  tab.store(:local, "records", older_records)
  tab.reload()
  expect listed(tab) == ["Dee"]

  load_newer(tab, :first, ["id,date,mark\na,2026-09-07,P\nz,2026-09-07,P"])
  rows = "b,Dee,2016-03-14,2026-12-14,\nz,Zed,2016-01-01,2026-09-07,"
  load_newer(tab, :first, ["id,name,born,from,to\n{rows}"])
  expect warnings(tab).is_empty() and listed(tab) == ["Dee"]
  expect tab.has_text(css(".unconfirmed"), "Last seen at First school on Tue, Sep 8.")
  expect september().funding(tab) == ["Open case | 7 | –"]
}

test "an id that's only changed isn't shown" {
  eli = Story { ..spell("a", "09-07", "12-18"), name: "Eli" }
  tab = eli.open()
  renumbered = Story { ..eli, id: "b" }
  load_newer(tab, :first, [renumbered.roll_file(:first), renumbered.marks_file(:first)])
  expect open_cases(tab).is_empty() and listed(tab).is_empty()
  expect eli.funding(tab) == ["As on the roll | 70 | 70"]
  go_to(tab, "/funding")
  expect tab.texts(css("tbody td")).chunks(7).any(row => row[0] == "Eli" and row[1] == "b")
}
