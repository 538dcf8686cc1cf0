// Moves and resizes things on the plan, by mouse, by touch and by the arrow keys.
import json
import test_tabs { BrowserTab, css, open_blank_tab }
import ./driving {
  drag, drawn, open_at_rest, open_yard, phone_width, pixel_of, point, pull, select, swipe, verdict,
}
import ./rules/helpers { block, bund, tank, yard_of }
import ./rules/item { Item }
import ./rules/rect { Rect }
import ./rules/yard { Yard }

with test_tabs

const low_wines = [670, 50, 260, 260]

test "dragging an outer wall enlarges the bund as it goes, and is one step to undo" {
  tab = open_at_rest()
  pull(tab, (1510, 600), (1560, 620))
  point(tab, 1610, 640)

  // C gains 8 m² × 0.40 m.
  expect verdict(tab) == "Spirit vat 1 would lose 3,281 L"
  tab.pointer_up()
  expect drawn(tab, "East wall") == [1600, -20, 20, 840]
  expect drawn(tab, "North wall") == [-20, -20, 1640, 20]
  tab.press("ctrl+z")
  expect verdict(tab) == "Spirit vat 1 would lose 6,481 L" and tab.is_disabled("Undo")
}

test "a tank can be lifted over a wall, but not left on one" {
  tab = open_at_rest()
  pull(tab, (800, 180), (1110, 180))
  expect tab.count(css(".refused")) == 2
  tab.pointer_up()
  expect drawn(tab, "Low wines") == low_wines and tab.count(css(".refused")) == 0
  expect tab.has_text(css(".toast"), "Pump divider and Low wines would overlap.")
  drag(tab, (800, 180), (1300, 400))
  expect drawn(tab, "Low wines") == [1170, 270, 260, 260]

  // It is now behind the lowest wall, which makes it the worst.
  expect verdict(tab) == "Low wines would lose 17,174 L"
}

test "Escape abandons a drag, and other keys do nothing during one" {
  tab = open_at_rest()
  pull(tab, (800, 180), (900, 280))
  tab.press("delete")
  expect drawn(tab, "Low wines") == [770, 150, 260, 260]
  tab.press("escape")
  point(tab, 920, 300)
  tab.pointer_up()
  expect drawn(tab, "Low wines") == low_wines and tab.is_disabled("Undo")
}

test "shortening a divider by its handle joins two compartments" {
  tab = open_at_rest()
  select(tab, "Pump divider")
  drag(tab, (1110, 820), (1110, 600))
  expect tab.texts(css(".compartment .name")) == ["A", "B"]
}

test "the arrows move the selected item, unless they're meant for a field or the slider" {
  tab = open_at_rest()
  select(tab, "Low wines")
  tab.press("right")
  tab.press("down")
  tab.press_in("Name", "left")
  tab.press_in("Name", "backspace")
  tab.press_in("How far the leak has got", "left")
  expect drawn(tab, "Low wins") == [680, 60, 260, 260]
}

test "a touch that's canceled, or that turns into a pinch, moves nothing" {
  tab = open_blank_tab()
  tab.add_touch_screen()
  tab.set_reduced_motion(true)
  tab.visit("/")
  (plan, (x, y)) = (css("#plan"), pixel_of(tab, 800, 180))
  tab.finger_down(plan, x, y)
  tab.finger_move(plan, x + 20.0, y + 20.0)
  expect drawn(tab, "Low wines") != low_wines
  tab.cancel_touch()
  expect drawn(tab, "Low wines") == low_wines

  tab.finger_down(plan, x, y)
  tab.finger_move(plan, x + 20.0, y + 20.0)
  tab.finger_down(plan, x - 100.0, y, finger: 2)
  tab.finger_move(plan, x - 150.0, y, finger: 2)
  tab.finger_up(finger: 2)
  tab.finger_up()
  expect drawn(tab, "Low wines") == low_wines and pixel_of(tab, 800, 180) != (x, y)
}

test "the arrows can't slide a joined wall out of its corner" {
  tab = open_at_rest()
  select(tab, "East wall")
  for key in ["down", "down", "down", "right"] { tab.press(key) }
  expect drawn(tab, "East wall") == [1510, -20, 20, 840]
}

test "holding an arrow against a wall complains once" {
  tab = open_at_rest()
  select(tab, "Vat 1 plinth")
  for _ in 0..7 { tab.press("left") }
  expect drawn(tab, "Spirit vat 1") == [20, 50, 340, 340] and tab.count(css(".toast")) == 1
}

test "dragging the ground pans, and clicking it clears the selection" {
  tab = open_at_rest()
  select(tab, "Feints")
  before = pixel_of(tab, 0, 0)
  drag(tab, (1300, 400), (1200, 400))
  expect pixel_of(tab, 0, 0).0 < before.0 and tab.value("Name") == "Feints"
  tab.click("Show all")
  expect pixel_of(tab, 0, 0) == before
  drag(tab, (1300, 400), (1300, 400))
  expect tab.count(css(".inspector")) == 0 and tab.is_disabled("Undo")
}

fn two_bunds(east: Int) -> Yard {
  yard_of(
    bund(0, 0, 400, 400, 50)
      + bund(east, 0, 1_000, 600, 100)
      + [Item { ..tank(100, 100, 200, 300), name: "T" }, tank(east + 150, 150, 300, 500)]
  )
}

test "a selected tank in a wide yard is moved by its middle, with a mouse" {
  tab = open_yard(two_bunds(7_000))
  drag(tab, (200, 200), (200, 200))
  drag(tab, (200, 200), (150, 200))
  expect drawn(tab, "T") == [50, 100, 200, 200] and verdict(tab) == "T would lose 1,425 L"
}

test "a selected tank in a wide yard is moved by its middle, with a finger on a phone" {
  set_time_limit(2m)
  tab = open_yard(two_bunds(1_400), by_touch: true, width: phone_width)
  swipe(tab, (200, 200), (200, 200))
  swipe(tab, (200, 200), (150, 200))
  expect drawn(tab, "T") == [50, 100, 200, 200] and verdict(tab) == "T would lose 1,425 L"
}

// These are small on the screen, and close together, with a wall just north of them and open ground
// to the south.
const crowd: List<Item> = [
  tank(0, 0, 200, 300),
  block(:pump, 220, 0, 120, 60, 60),
  block(:plinth, 360, 0, 100, 100, 30),
  block(:wall, 480, 0, 100, 20, 40),
]

// A wall that's far off sets the zoom.
fn open_crowd(by_touch: Bool, east: Int) -> BrowserTab {
  others = [block(:wall, -100, -40, 900, 20, 90), block(:wall, east, 0, 20, 1_000, 90)]
  yard = yard_of(crowd + others.map(it => Item { ..it, name: "Other" }))
  if by_touch { open_yard(yard, by_touch: true, width: phone_width) } else { open_yard(yard) }
}

// Where an item is drawn during a drag from a pixel of the plan, which is then given up.
fn during_drag(
  tab: BrowserTab,
  by_touch: Bool,
  item: Item,
  from: (F64, F64),
  by: (F64, F64),
) -> List<Int> {
  (plan, (x, y)) = (css("#plan"), from)
  if by_touch {
    tab.finger_down(plan, x, y)
    tab.finger_move(plan, x + by.0, y + by.1)
  } else {
    tab.point_at(plan, x, y)
    tab.pointer_down()
    tab.point_at(plan, x + by.0, y + by.1)
  }

  found = drawn(tab, item.name)
  tab.press("escape")
  if by_touch { tab.finger_up() } else { tab.pointer_up() }
  found
}

test "a drag from the middle moves anything, at any zoom, whatever is selected" {
  set_time_limit(5m)
  by_touch = each(false, true)
  tab = open_crowd(by_touch, each(900, 7_000, 19_000))
  for selected in crowd {
    for item in crowd {
      select(tab, selected.name)
      Rect { x, y, width, depth } = item.rect
      found =
        during_drag(tab, by_touch, item, pixel_of(tab, x + width / 2, y + depth / 2), (0.0, 20.0))
      expect (found[0], found[2], found[3]) == (x, width, depth) and found[1] > y
    }
  }
}

test "a drag from a handle resizes anything, at any zoom" {
  set_time_limit(5m)
  by_touch = each(false, true)
  tab = open_crowd(by_touch, each(900, 7_000, 19_000))
  for item in crowd {
    tab.store(:local, "yard", json.encode(yard_of([item])))
    select(tab, item.name)
    (plan, knob) = (tab.bounding_box(css("#plan")), tab.bounding_box(css("[data-grip=end] .knob")))
    from = (knob.x + knob.width / 2.0 - plan.x, knob.y + knob.height / 2.0 - plan.y)
    expect during_drag(tab, by_touch, item, from, (20.0, 0.0))[2] > item.rect.width
  }
}
