// The steps that page tests share. Sam goes first, and Jo second.
import test_tabs { BrowserTab, open_tab }

pub fn begin() -> BrowserTab {
  tab = open_tab("/")
  tab.type("Who goes first", "Sam")
  tab.type("Who goes second", "Jo")
  tab.type("Baby’s surname", "Okafor")
  tab.click("Start the first round")
  tab
}
