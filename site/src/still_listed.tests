// What becomes of the unconfirmed list, and its explanations, when newer files are loaded.
import test_tabs { BrowserTab, css }
import ./browsing { drop, explain, go_to, listed, load_newer, remove_marks, replace_marks }
import ./helpers { span, stay }
import ./rules/days
import ./rules/stays { Stay }
import ./two_schools { Story }

with test_tabs

// Ann came to school on just the dates that the rolls give.
fn ann(enrolled: [Stay]) -> Story {
  Story { name: "Ann Lee", recorded: enrolled, attended: enrolled }
}

fn leaver() -> Story { ann([stay(:first, "09-07", "10-02")]) }

fn never_withdrawn() -> Story {
  Story { ..leaver(), recorded: [stay(:first, "09-07", "12-18")] }
}

fn explained(story: Story) -> BrowserTab {
  tab = story.open()
  go_to(tab, "/unconfirmed")
  explain(tab, story.name)
  tab
}

fn load_story(tab: BrowserTab, story: Story) {
  replace_marks(tab, :first, story.marks_file(:first))
  load_newer(tab, :first, [story.roll_file(:first)])
}

test "a child who came back and left again stays listed when the files leave her out" {
  tab = explained(leaver())
  load_story(tab, ann(leaver().recorded + [stay(:first, "11-02", "11-20")]))
  expect listed(tab) == ["Ann Lee"]
  load_story(tab, ann([]))
  tab.reload()
  expect listed(tab) == ["Ann Lee"]
}

// The ways in which newer files can lose a child's marks.
type Loss = left_out | id_reused | december_only

fn load_without_her_marks(tab: BrowserTab, loss: Loss) {
  match loss {
    :left_out => load_story(tab, ann([]))
    :id_reused => {
      cy = Story { ..ann([stay(:first, "12-01", "12-18")]), name: "Cy Diaz", born: "2017-06-01" }

      // The roll goes first. Until it's in, Cy's marks would show Ann as having come back.
      load_newer(tab, :first, [cy.roll_file(:first)])
      load_newer(tab, :first, [cy.marks_file(:first)])
    }
    :december_only => replace_marks(tab, :first, "id,date,mark\n1,2026-12-18,P")
  }
}

test "however her marks are lost, an explanation lasts just if she wasn't seen after it" {
  set_time_limit(120s)
  (had_come, came_back) = each((true, true), (false, true), (true, false))
  tab = explained(if had_come { leaver() } else { Story { ..leaver(), attended: [] } })
  if came_back {
    load_story(tab, Story { ..ann([stay(:first, "11-02", "11-20")]), marks_end: "11-20" })
  }

  load_without_her_marks(tab, each(Loss.all))
  expect listed(tab).has("Ann Lee") == came_back
}

test "what was recorded of a child is still shown when her name is corrected" {
  tab = explained(leaver())
  load_newer(tab, :first, [Story { ..leaver(), name: "Anne Lee" }.roll_file(:first)])
  expect listed(tab) == ["Anne Lee"]
  expect tab.has_text(css(".unconfirmed"), "The new district asked for records.")
}

// The ways in which a newer roll gives a pupil another key.
type Change = renamed | birth_corrected | paired | parted

test "whatever a roll changes, a child who's listed again is shown with what was recorded" {
  set_time_limit(120s)
  expected = Story { ..leaver(), recorded: leaver().recorded + [stay(:second, "10-05", "12-18")] }
  change = each(Change.all)
  tab = explained(if change == :parted { expected } else { leaver() })
  match change {
    :renamed => load_story(tab, Story { ..leaver(), name: "Zoe Park" })
    :birth_corrected | :parted => load_story(tab, Story { ..leaver(), born: "2015-09-02" })
    :paired => load_newer(tab, :second, [expected.roll_file(:second)])
  }

  cards = listed(tab).size
  expect cards == if change == :parted { 2 } else { 1 }
  expect tab.texts(css(".unconfirmed q"))
    == List.filled(cards, Text("The new district asked for records."))
}

const not_shown = "The files now loaded don't show this departure."

fn reasons(tab: BrowserTab) -> List<Text> {
  go_to(tab, "/unconfirmed")
  tab.texts(css(".unconfirmed .concern"))
}

fn downloaded(tab: BrowserTab) -> List<Text> {
  tab.click("Download the list")
  (tab.downloads().last() else panic("it was downloaded")).text().lines()[1..].map(it => Text(it))
}

test "older marks leave a child on the list, where she can be explained" {
  gone = Story { ..never_withdrawn(), attended: [stay(:first, "09-07", "09-25")] }
  tab = gone.open()
  expect listed(tab) == ["Ann Lee"]
  replace_marks(tab, :first, Story { ..gone, marks_end: "09-30" }.marks_file(:first))
  for _ in 0..2 {
    expect gone.funding(tab) == ["As on the roll | 70 | 70"]
    expect reasons(tab) == ["Last seen at First school on Fri, Sep 25. {not_shown}"]
    expect downloaded(tab) == ["Ann Lee,2016-03-14,2,2026-09-25,{not_shown},Unconfirmed,,,"]
    tab.reload()
  }

  explain(tab, "Ann Lee")
  expect listed(tab).is_empty() and tab.texts(css(".explained .name")) == ["Ann Lee"]
  load_newer(tab, :first, [gone.marks_file(:first)])
  expect listed(tab).is_empty() and tab.texts(css(".explained .name")) == ["Ann Lee"]
}

test "a reopened roll leaves a child on the list, until he's marked present again" {
  ben = Story { ..ann([stay(:first, "09-07", "10-27")]), name: "Ben", marks_end: "10-30" }
  tab = ben.open()
  expect listed(tab) == ["Ben"]
  reopened = Story { ..ben, recorded: [stay(:first, "09-07", "12-18")] }
  load_newer(tab, :first, [reopened.roll_file(:first)])
  expect reasons(tab) == ["Last seen at First school on Tue, Oct 27. {not_shown}"]

  attended = ben.attended + [stay(:first, "11-02", "12-18")]
  load_newer(tab, :first, [Story { ..reopened, attended, marks_end: "12-18" }.marks_file(:first)])
  expect listed(tab).is_empty() and tab.count(css(".explained")) == 0
}

test "the clerk is warned of marks that hide a departure, and can keep the ones that show it" {
  tab = never_withdrawn().open()
  go_to(tab, "/files")
  drop(tab, :first, [NextFile.days_unmarked.file()])
  expect tab.is_visible("This file doesn't show that 1 child is missing")
  expect tab.has_text(css("dialog"), "Ann Lee will stay on the unconfirmed list.")
  tab.click("Cancel")
  expect reasons(tab)[0].ends_with("Still on First school's roll, but no longer attending.")
}

// Files that show a missing child again, or leave her missing, or only hide that she is.
table NextFile  | is_asked_about: Bool | finds_her: Bool {
  back_again    | false                | true
  newer_marks   | false                | false
  older_marks   | false                | false
  last_years    | false                | false
  days_unmarked | true                 | false
  roll_reopened | true                 | false
  shorter_term  | true                 | false
}

fn NextFile.file(self) -> Text {
  match self {
    :back_again => ann([stay(:first, "09-07", "12-18")]).marks_file(:first)
    :newer_marks => leaver().marks_file(:first)
    :older_marks => Story { ..leaver(), marks_end: "10-02" }.marks_file(:first)
    :last_years => leaver().marks_file(:first).replace("2026", "2025")
    :days_unmarked => {
      absences = span("10-05", "12-18").days().map(day => "\n1,{days.date(day)},A")
      "id,date,mark\n1,2026-10-02,P{absences.join("")}"
    }
    :roll_reopened => never_withdrawn().roll_file(:first)
    :shorter_term => "kind,from,to\nterm,2026-09-07,2026-10-02"
  }
}

test "whatever file is loaded, a child stays listed until she's seen" {
  set_time_limit(120s)
  next = each(NextFile.all)
  withdrawn = Story { ..leaver(), marks_end: "10-09" }
  tab = (if next == :roll_reopened { withdrawn } else { never_withdrawn() }).open()
  go_to(tab, "/files")
  drop(tab, :first, [next.file()])
  was_asked = tab.is_visible("Load it")
  if was_asked { tab.click("Load it") }
  expect listed(tab).is_empty() == next.finds_her
  expect was_asked == next.is_asked_about
  expect reasons(tab).has("Last seen at First school on Fri, Oct 2. {not_shown}") == was_asked
}

test "while the schools can't be compared, a listed child is still shown and can be explained" {
  tab = never_withdrawn().open()
  replace_marks(tab, :first, NextFile.last_years.file())
  tab.reload()
  expect listed(tab) == ["Ann Lee"] and tab.texts(css(".unseen strong")) == ["?"]
  expect tab.has_text(css(".alert.warning"), "None of First school's marks")
  expect downloaded(tab) == ["Ann Lee,2016-03-14,2,2026-10-02,{not_shown},Unconfirmed,,,"]
  explain(tab, "Ann Lee")
  expect not tab.is_visible("Every child is accounted for")

  // Her explanation can be taken back, however many files have come since.
  replace_marks(tab, :first, NextFile.older_marks.file())
  expect listed(tab).is_empty() and tab.is_visible("Every child is accounted for")
  tab.click("Put Ann Lee back on the list")
  expect listed(tab) == ["Ann Lee"]
}

test "a child stays listed when both schools' marks are removed, and a roll is then loaded" {
  tab = never_withdrawn().open()
  remove_marks(tab, :first)
  remove_marks(tab, :second)
  load_newer(tab, :first, [never_withdrawn().roll_file(:first)])
  tab.reload()
  expect reasons(tab) == ["Last seen at First school on Fri, Oct 2. {not_shown}"]
}

test "removing the marks that showed a child again doesn't bring back her explanation" {
  tab = explained(leaver())
  back = ann([stay(:first, "09-07", "12-18")])
  load_story(tab, back)
  load_story(tab, leaver())
  expect listed(tab) == ["Ann Lee"]
}

test "erasing everything forgets who was listed" {
  tab = never_withdrawn().open()
  replace_marks(tab, :first, NextFile.older_marks.file())
  go_to(tab, "/files")
  tab.click(each("Start afresh", "Restore the sample"))
  expect tab.stored(:local, "records") is some(saved) and saved.contains("ann-lee")
  tab.click("Erase")
  expect tab.stored(:local, "records") is some(left) and not left.contains("ann-lee")
  expect not listed(tab).has("Ann Lee")
}

test "a newcomer with a leaver's id and birth date doesn't replace her unless the clerk agrees" {
  tab = leaver().open()
  zed = Story { ..ann([stay(:first, "11-02", "12-18")]), name: "Zed Park" }
  go_to(tab, "/files")
  drop(tab, :first, [zed.roll_file(:first)])
  expect tab.has_text(css("dialog"), "Ann Lee (Mar 14, 2016) becomes Zed Park (Mar 14, 2016)")
  tab.click("Cancel")
  expect listed(tab) == ["Ann Lee"]
}

test "whoever is given her id, a child's name and birth date stay until the clerk says yes" {
  set_time_limit(120s)
  tab = leaver().open()
  was_left_out = each(false, true)
  if was_left_out { load_newer(tab, :first, [ann([]).roll_file(:first)]) }

  (name, born) = each(("Zed Park", "2016-03-14"), ("Ann Lee", "2017-06-01"))
  go_to(tab, "/files")
  drop(tab, :first, [Story { ..leaver(), name, born }.roll_file(:first)])
  if tab.is_visible("Load it") { tab.click("Cancel") }
  expect listed(tab) == ["Ann Lee"] and tab.has_text(css(".unconfirmed"), "Born Mar 14, 2016")
}
