import test_tabs { BrowserTab, css, open_tab }
import ./browsing { close_day, go_to, load_newer, open_day, remove_marks }
import ./helpers { on }
import ./sample/sample

with test_tabs

test "the first visit lists the sample's cases, with double claims first" {
  tab = open_tab("/")
  expect tab.texts(css(".tally p")) == ["0 of 12 settled"]
  expect tab.texts(css("[data-group=open] .name"))[..2] == ["Amara Okafor", "Dev Raman"]
  expect tab.texts(css("[data-group=open] .detail")) == [
    "Double claim · 22 days",
    "Double claim · 28 days",
    "Double claim · 3 days",
    "Double claim · 37 days",
    "Shared, over 100% · 58 days",
    "Gap · 4 days",
    "Gap · 7 days",
    "Never attended",
    "Dates don't match marks",
    "Dates don't match marks",
    "Same child?",
    "Same child?",
  ]
  expect tab.texts(css("[data-group=agreed] .name")) == ["Hugo Lindqvist", "Priya Nair"]
}

fn is_welcomed(tab: BrowserTab) -> Bool {
  go_to(tab, "/")
  tab.texts(css(".welcome")).any(it => it.starts_with("Two invented schools"))
}

test "the sample's welcome outlasts a closed day, but not a loaded file or removed marks" {
  set_time_limit(120s)
  tab = open_tab("/")
  expect is_welcomed(tab)
  close_day(tab, :first, "11-10")
  expect is_welcomed(tab)
  open_day(tab, :first, "11-10")
  expect is_welcomed(tab)

  if each(true, false) {
    load_newer(tab, :first, [sample.calendar_file(:first)])
    expect not is_welcomed(tab) and tab.count(css(".queue")) == 1
  } else {
    remove_marks(tab, :first)
    expect tab.stored(:local, "records") is some(saved) and saved.contains(`"is_sample":false`)
  }
}

test "an unknown address leads back to the cases" {
  tab = open_tab("/nowhere")
  tab.click("Go to the cases")
  expect tab.count(css(".queue")) == 1
}

test "a case's address leads back to it, and doesn't name the child" {
  tab = open_tab("/")
  tab.click(css(".queue .name", text: "Mei Tanaka"))
  expect not tab.address().contains("tanaka")
  expect open_tab(tab.address()).texts(css("h1")) == ["Mei Tanaka"]
  expect open_tab("/?pupil=nobody").is_visible("That pupil isn't in these records")
}

test "a saved settlement that was edited to count a child twice isn't loaded" {
  tab = open_tab("/")
  tab.click("Settle")
  saved = tab.stored(:local, "decisions") else panic("it was saved")
  tab.store(:local, "decisions", saved.replace("{on("10-06")}", "{on("10-20")}"))
  tab.reload()
  expect tab.texts(css(".tally p")) == ["0 of 12 settled"]
  expect tab.is_visible("Some of what this browser had saved can't be read, so it isn't shown.")
}

test "every screen fits a phone" {
  tab = open_tab("/")
  tab.resize(390, 800)
  tab.click(css(".queue .name", text: "Theo Baptiste"))
  expect not tab.overflows_horizontally(css("html"))
  expect not tab.bounding_box("Settle").overlaps(tab.bounding_box(css(".shell > header nav")))
  tab.click("All cases")
  expect tab.is_visible("Mei Tanaka")
  for screen in ["/", "/unconfirmed", "/funding", "/files"] {
    tab.visit(screen)
    expect not tab.overflows_horizontally(css("html"))
  }
}

test "on a phone, a screen's count is clear of its icon" {
  tab = open_tab("/")
  tab.resize(each(320, 390, 768), 800)
  for screen in ["/", "/unconfirmed"] {
    badge = tab.bounding_box(css("nav a[href='{screen}'] .badge"))
    expect not tab.bounding_boxes(css("nav svg")).any(icon => icon.overlaps(badge))
  }
}

test "nothing that's clicked or typed at random breaks the page" {
  set_time_limit(120s)
  open_tab(each("/", "/unconfirmed", "/funding", "/files")).run_random_steps(60)
}

// August 31 to November 6 is 68 dates, and to October 6 it's 37.
test "a case's thumbnail has the rolls' dates, and then the settled ones" {
  tab = open_tab("/")
  first_bar = css(".queue [aria-current] rect.side-first")
  expect tab.attribute(first_bar, "width") == "68"
  tab.click("Settle")
  expect tab.attribute(first_bar, "width") == "37"
}
