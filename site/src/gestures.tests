import test_tabs { css, open_blank_tab }
import ./driving { drag, drawn, open_at_rest, pixel_of, point, pull, select, verdict }

with test_tabs

const low_wines = [670, 50, 260, 260]

test "dragging an outer wall enlarges the bund as it goes, and is one step to undo" {
  tab = open_at_rest()
  pull(tab, (1510, 600), (1560, 620))
  point(tab, 1610, 640)

  // C gains 8 m² × 0.40 m.
  expect verdict(tab) == "Spirit vat 1 would lose 3,281 L"
  tab.pointer_up()
  expect drawn(tab, "East wall") == [1600, -20, 20, 840]
  expect drawn(tab, "North wall") == [-20, -20, 1640, 20]
  tab.press("ctrl+z")
  expect verdict(tab) == "Spirit vat 1 would lose 6,481 L" and tab.is_disabled("Undo")
}

test "a tank can be lifted over a wall, but not left on one" {
  tab = open_at_rest()
  pull(tab, (800, 180), (1110, 180))
  expect tab.count(css(".refused")) == 2
  tab.pointer_up()
  expect drawn(tab, "Low wines") == low_wines and tab.count(css(".refused")) == 0
  expect tab.has_text(css(".toast"), "Pump divider and Low wines would overlap.")
  drag(tab, (800, 180), (1300, 400))
  expect drawn(tab, "Low wines") == [1170, 270, 260, 260]

  // It is now behind the lowest wall, which makes it the worst.
  expect verdict(tab) == "Low wines would lose 17,174 L"
}

test "Escape abandons a drag, and other keys do nothing during one" {
  tab = open_at_rest()
  pull(tab, (800, 180), (900, 280))
  tab.press("delete")
  expect drawn(tab, "Low wines") == [770, 150, 260, 260]
  tab.press("escape")
  point(tab, 920, 300)
  tab.pointer_up()
  expect drawn(tab, "Low wines") == low_wines and tab.is_disabled("Undo")
}

test "shortening a divider by its handle joins two compartments" {
  tab = open_at_rest()
  select(tab, "Pump divider")
  drag(tab, (1110, 820), (1110, 600))
  expect tab.texts(css(".compartment .name")) == ["A", "B"]
}

test "the arrows move the selected item, unless they're meant for a field or the slider" {
  tab = open_at_rest()
  select(tab, "Low wines")
  tab.press("right")
  tab.press("down")
  tab.press_in("Name", "left")
  tab.press_in("Name", "backspace")
  tab.press_in("How far the leak has got", "left")
  expect drawn(tab, "Low wins") == [680, 60, 260, 260]
}

test "a touch that's canceled, or that turns into a pinch, moves nothing" {
  tab = open_blank_tab()
  tab.add_touch_screen()
  tab.set_reduced_motion(true)
  tab.visit("/")
  (plan, (x, y)) = (css("#plan"), pixel_of(tab, 800, 180))
  tab.finger_down(plan, x, y)
  tab.finger_move(plan, x + 20.0, y + 20.0)
  expect drawn(tab, "Low wines") != low_wines
  tab.cancel_touch()
  expect drawn(tab, "Low wines") == low_wines

  tab.finger_down(plan, x, y)
  tab.finger_move(plan, x + 20.0, y + 20.0)
  tab.finger_down(plan, x - 100.0, y, finger: 2)
  tab.finger_move(plan, x - 150.0, y, finger: 2)
  tab.finger_up(finger: 2)
  tab.finger_up()
  expect drawn(tab, "Low wines") == low_wines and pixel_of(tab, 800, 180) != (x, y)
}

test "the arrows can't slide a joined wall out of its corner" {
  tab = open_at_rest()
  select(tab, "East wall")
  for key in ["down", "down", "down", "right"] { tab.press(key) }
  expect drawn(tab, "East wall") == [1510, -20, 20, 840]
}

test "holding an arrow against a wall complains once" {
  tab = open_at_rest()
  select(tab, "Vat 1 plinth")
  for _ in 0..7 { tab.press("left") }
  expect drawn(tab, "Spirit vat 1") == [20, 50, 340, 340] and tab.count(css(".toast")) == 1
}

test "dragging the ground pans, and clicking it clears the selection" {
  tab = open_at_rest()
  select(tab, "Feints")
  before = pixel_of(tab, 0, 0)
  drag(tab, (1300, 400), (1200, 400))
  expect pixel_of(tab, 0, 0).0 < before.0 and tab.value("Name") == "Feints"
  tab.click("Show all")
  expect pixel_of(tab, 0, 0) == before
  drag(tab, (1300, 400), (1300, 400))
  expect tab.count(css(".inspector")) == 0 and tab.is_disabled("Undo")
}
