// What the page tests share: ways to open the page, to work it and to read it back.
import json
import test_tabs { BrowserTab, css, open_blank_tab }
import ./rules/yard { Yard }

pub const phone_width = 390

pub const passed = "Design check passed: every bund meets the rule."
pub const one_short = "Design check failed: 1 bund falls short."

// With motion reduced, a leak is shown at its end.
pub fn open_at_rest(by_touch: Bool = false, width: Int = 1_366) -> BrowserTab {
  tab = open_blank_tab()
  if by_touch { tab.add_touch_screen() }
  tab.resize(width, 800)
  tab.set_reduced_motion(true)
  tab.visit("/")
  tab
}

pub fn open_yard(yard: Yard, by_touch: Bool = false, width: Int = 1_366) -> BrowserTab {
  tab = open_at_rest(by_touch: by_touch, width: width)
  tab.store(:local, "yard", json.encode(yard))
  tab.reload()
  tab
}

pub fn open_file(tab: BrowserTab, text: Str) {
  tab.add_file("yard.json", "application/json", text.bytes)
  tab.type(css("input[type=file]"), "yard.json")
}

pub fn choose_from_menu(tab: BrowserTab, item: Str) {
  tab.click("Yard")
  tab.click(item)
}

pub fn piece(name: Str) -> Text { css(".piece[aria-label='{name}']") }

pub fn select(tab: BrowserTab, name: Str) { tab.press_in(piece(name), "enter") }

pub fn enter(tab: BrowserTab, field: Str, text: Str) {
  tab.type(field, text)
  tab.press("enter")
}

// Where the plan draws a piece, as its x, y, width and depth in centimeters.
pub fn drawn(tab: BrowserTab, name: Str) -> List<Int> {
  body = css(".piece[aria-label='{name}'] .body")
  ["x", "y", "width", "height"].map(it => tab.attribute(body, it)?.to_int() else panic("no {it}"))
}

// The pixel of the plan at which a point of the yard is drawn.
pub fn pixel_of(tab: BrowserTab, x: Int, y: Int) -> (F64, F64) {
  transform = tab.attribute(css("#plan > g"), "transform") else panic("no plan")
  numbers =
    transform.replace("(", " ").replace(")", " ").words().list().filter_map(it => it.to_float())
  (numbers[0] + F64(x) * numbers[2], numbers[1] + F64(y) * numbers[2])
}

pub fn point(tab: BrowserTab, x: Int, y: Int) {
  (across, down) = pixel_of(tab, x, y)
  tab.point_at(css("#plan"), across, down)
}

// Leaves the pointer down.
pub fn pull(tab: BrowserTab, from: (Int, Int), to: (Int, Int)) {
  point(tab, from.0, from.1)
  tab.pointer_down()
  point(tab, to.0, to.1)
}

pub fn drag(tab: BrowserTab, from: (Int, Int), to: (Int, Int)) {
  pull(tab, from, to)
  tab.pointer_up()
}

// It's a tap if the two points are the same.
pub fn swipe(tab: BrowserTab, from: (Int, Int), to: (Int, Int)) {
  (start, end) = (pixel_of(tab, from.0, from.1), pixel_of(tab, to.0, to.1))
  tab.finger_down(css("#plan"), start.0, start.1)
  if from != to { tab.finger_move(css("#plan"), end.0, end.1) }
  tab.finger_up()
}

pub fn verdict(tab: BrowserTab) -> Text { tab.texts(css(".verdict h2")).join("") }

// What the verdict says under its heading.
pub fn advice(tab: BrowserTab) -> Text { tab.texts(css(".verdict [role=status] p")).join("") }

// The design check's line in the verdict.
pub fn result(tab: BrowserTab) -> Text { tab.texts(css(".verdict .design-result")).join("") }

// The heading and the words of each bund in the design check.
pub fn bunds(tab: BrowserTab) -> List<Text> {
  tab.texts(css(".bund h3, .bund p")).chunks(2).map(it => it.join(". "))
}

pub fn working(tab: BrowserTab) -> List<Text> { tab.texts(css(".bund .working li")) }

pub fn ledger(tab: BrowserTab) -> List<Text> { tab.texts(css(".ledger .line")) }

// The liters on each of the ledger's lines, with the total last.
pub fn ledger_liters(tab: BrowserTab) -> List<Int> {
  tab.texts(css(".ledger .line b"))
    .map(it => it.replace(",", "").replace(" L", "").to_int() else -1)
}

pub fn tank_table(tab: BrowserTab) -> List<Text> {
  tab.texts(css(".ranking td")).chunks(3).map(row => row.join(" | "))
}

// Everything that neither the four figures nor a tick may change.
pub fn leak_answers(tab: BrowserTab) -> List<Text> {
  tab.texts(
    css(".verdict .eyebrow, .verdict h2, .verdict h2 + p, .verdict button, .ranking, .ledger")
  )
}

pub fn wall_heights(tab: BrowserTab) -> Text {
  tab.texts(css(".wall-height")).join(" ").replace(" m", "")
}
