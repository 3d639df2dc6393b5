// Steps that the page tests share.
import test_tabs { BrowserTab, css, open_tab }

pub fn choose(tab: BrowserTab, name: Str) { tab.click(css(".queue .name", text: name)) }

pub fn open_case(name: Str) -> BrowserTab {
  tab = open_tab("/")
  choose(tab, name)
  tab
}
