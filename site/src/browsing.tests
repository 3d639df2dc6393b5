// Steps that the page tests share.
import test_tabs { BrowserTab, css, open_tab }

pub fn choose(tab: BrowserTab, name: Str) { tab.click(css(".queue .name", text: name)) }

pub fn open_case(name: Str) -> BrowserTab {
  tab = open_tab("/")
  choose(tab, name)
  tab
}

pub fn go_to(tab: BrowserTab, screen: Str) {
  tab.click(css(".shell > header nav a[href='{screen}']"))
}

pub fn explain(tab: BrowserTab, name: Str) {
  tab.click("Record an explanation for {name}")
  tab.type("What happened", "Moved out of the district")
  tab.type("How it was confirmed", "The new district asked for records.")
  tab.type("Recorded by", "Jo Clerk")
  tab.click("Record")
}
