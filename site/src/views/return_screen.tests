import test_tabs { css, open_tab, role }
import ../browsing { go_to, listed, load_newer, open_cases, remove_marks, settle, warnings }
import ../filing { downloaded, figures, file_for, filed_totals, open_return }
import ../helpers { span, stay }
import ../two_schools { Story, add_marks, early, gil, late, marks_of, mover, open_with, regular }

with test_tabs

// A download's rows, without the quotes that some of them have.
fn rows_of(file: Str) -> List<Text> {
  file.trim_prefix("\u{feff}").replace(`"`, "").lines().map(it => Text(it))
}

test "what was given follows a child to a new id and name, and the return keeps the old ones" {
  set_time_limit(120s)
  tab = open_with([regular("Eli Lee", "a")], early())
  file_for(tab, "10-30")
  load_newer(tab, :first, [regular("Eli Lee", "b").roll_file(:first)])
  add_marks(tab, [regular("Eli Lee", "b")], late())
  elias = regular("Elias Lee", "b")
  load_newer(tab, :first, [elias.roll_file(:first)])
  expect open_cases(tab).is_empty() and warnings(tab).is_empty()
  expect elias.funding(tab) == ["As on the roll | 70 | 70"]

  file_for(tab, "12-18")
  go_to(tab, "/files")
  tab.type("Name of the first school", "Ash Grove")
  tab.press("enter")
  for (number, eli) in [(1, "a,Eli Lee"), (2, "b,Elias Lee")] {
    expect rows_of(downloaded(tab, number)) == [
      "school,id,name,status,days,adjustment,total",
      "First school,{eli},As on the roll,35.00,0.00,35.00",
      "First school,1,first,As on the roll,35.00,0.00,35.00",
      "Second school,1,second,As on the roll,35.00,0.00,35.00",
    ]
  }

  open_return(tab, 1)
  expect tab.texts(css("tbody td"))[..7]
    == ["Eli Lee", "a", "First school", "As on the roll", "35", "0", "35"]
}

test "a departure that's recorded after a return is put right by the next" {
  set_time_limit(120s)
  var ben = Story { ..gil(), name: "Ben", attended: [stay(:first, "09-07", "10-23")] }
  tab = open_with([ben], early())
  file_for(tab, "10-30")
  first_download = downloaded(tab, 1)
  open_return(tab, 1)
  expect figures(tab, "Ben") == ["As on the roll: 35, 0, 35"]

  ben.recorded.push(stay(:second, "10-26", "12-18"))
  ben.attended.push(stay(:second, "10-26", "12-18"))
  load_newer(tab, :second, [ben.roll_file(:second)])
  load_newer(tab, :second, [marks_of([ben], :second, span("10-26", "12-18"))])
  load_newer(tab, :first, [marks_of([ben], :first, late())])
  file_for(tab, "12-18")
  open_return(tab, 2)
  expect figures(tab, "Ben") == ["Open case: 0, 0, 0", "Open case: 0, 0, 0"]

  tab.click("Withdraw return 2")
  tab.click("Cancel")
  tab.click("Withdraw return 2")
  tab.click("Withdraw it")
  expect tab.address() == "/funding" and filed_totals(tab) == ["70", "35"]
  expect tab.is_visible("Withdraw return 1")

  settle(tab, "Ben")
  file_for(tab, "12-18")
  expect filed_totals(tab) == ["70", "35", "30", "75"] and not tab.is_visible("Withdraw return 1")
  expect rows_of(downloaded(tab, 2)).filter(it => it.contains("Ben")) == [
    "First school,g,Ben,Settled,0.00,-5.00,-5.00",
    "Second school,g,Ben,Settled,35.00,5.00,40.00",
  ]
  expect downloaded(tab, 1) == first_download
}

test "a return can be read without the marks, and pays nothing twice when they're back" {
  set_time_limit(120s)
  children = [mover("Ann", "10-02"), gil()]
  tab = open_with(children, early())
  settle(tab, "Ann")
  settle(tab, "Gil")
  add_marks(tab, children, late())
  file_for(tab, "12-18")
  expect filed_totals(tab) == ["105", "120"]
  as_filed = downloaded(tab, 1)

  remove_marks(tab, :first)
  tab.reload()
  expect listed(tab) == ["Gil"] and downloaded(tab, 1) == as_filed
  open_return(tab, 1)
  expect figures(tab, "Ann") == ["Settled: 20, 0, 20", "Settled: 50, 0, 50"]
  file_for(tab, "12-18")
  expect tab.has_text(role(:alert), "while the schools can't be compared")
  expect filed_totals(tab) == ["105", "120"]

  for marked in [early(), late()] {
    load_newer(tab, :first, [marks_of(children, :first, marked)])
  }

  expect open_cases(tab).is_empty()
  file_for(tab, "12-18")
  expect rows_of(downloaded(tab, 2))[1..].map(it => it.ends_with(",0.00,0.00,0.00"))
    == List.filled(5, true)
}

test "a return isn't withdrawn if another tab files one while the clerk is asked" {
  (one, other) = (open_tab("/funding"), open_tab("/funding"))
  file_for(one, "09-30")
  one.click("Withdraw return 1")
  file_for(other, "10-30")
  one.click("Withdraw it")
  expect one.is_visible("Nothing was withdrawn, since that's no longer the latest return.")
  expect filed_totals(one).size == 4
}

test "an address that has no return says so" {
  number = each(0, 1)
  expect open_tab("/funding/{number}").is_visible("There's no return {number}")
}

test "returns fit a phone" {
  tab = open_tab("/funding")
  tab.resize(390, 800)
  file_for(tab, "09-30")
  filing.preview(tab, "10-30")
  expect not tab.overflows_horizontally(css("html"))
  open_return(tab, 1)
  expect not tab.overflows_horizontally(css("html"))
}
