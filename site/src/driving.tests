// Steps that the page tests share.
import test_tabs { BrowserTab, css, open_blank_tab }

// With motion reduced, a leak is shown at its end.
pub fn open_at_rest() -> BrowserTab {
  tab = open_blank_tab()
  tab.resize(1366, 800)
  tab.set_reduced_motion(true)
  tab.visit("/")
  tab
}

pub fn verdict(tab: BrowserTab) -> Text { tab.texts(css(".verdict h2")).join("") }

pub fn choose_from_menu(tab: BrowserTab, item: Str) {
  tab.click("Yard")
  tab.click(item)
}
