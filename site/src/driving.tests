// Steps that the page tests share.
import test_tabs { BrowserTab, css, open_blank_tab }

// With motion reduced, a leak is shown at its end.
pub fn open_at_rest() -> BrowserTab {
  tab = open_blank_tab()
  tab.resize(1366, 800)
  tab.set_reduced_motion(true)
  tab.visit("/")
  tab
}

pub fn verdict(tab: BrowserTab) -> Text { tab.texts(css(".verdict h2")).join("") }

pub fn choose_from_menu(tab: BrowserTab, item: Str) {
  tab.click("Yard")
  tab.click(item)
}

pub fn piece(name: Str) -> Text { css(".piece[aria-label='{name}']") }

pub fn select(tab: BrowserTab, name: Str) { tab.press_in(piece(name), "enter") }

pub fn enter(tab: BrowserTab, field: Str, text: Str) {
  tab.type(field, text)
  tab.press("enter")
}

// Where the plan draws a piece, as its x, y, width and depth in centimeters.
pub fn drawn(tab: BrowserTab, name: Str) -> List<Int> {
  body = css(".piece[aria-label='{name}'] .body")
  ["x", "y", "width", "height"].map(it => tab.attribute(body, it)?.to_int() else panic("no {it}"))
}
