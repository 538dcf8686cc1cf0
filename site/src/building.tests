// Adds things to a yard with the drawing tools.
import json
import test_tabs { css }
import ./driving {
  choose_from_menu, drag, drawn, enter, open_at_rest, pixel_of, point, pull, select, verdict,
}
import ./rules/adding { Tool }
import ./rules/rect
import ./rules/yard { Yard }

with test_tabs

test "a yard is built from nothing, and then made safe" {
  tab = open_at_rest()
  choose_from_menu(tab, "Start an empty yard")
  origin = pixel_of(tab, 0, 0)
  tab.click("Tank tool")
  drag(tab, (400, 300), (400, 300))
  expect pixel_of(tab, 0, 0) == origin
  expect verdict(tab) == "Tank 1 would lose 12,566 L"

  // The floor is 6 × 4 m, so walls of 0.30 m hold 7,200 L, less one for rounding.
  tab.click("Bund tool")
  enter(tab, "Height (m)", "0.3")
  drag(tab, (200, 100), (820, 520))
  expect verdict(tab) == "Tank 1 would lose 5,367 L"

  // The plinth lifts the tank, and takes 5.76 m² × 0.30 m.
  tab.click("Plinth tool")
  drag(tab, (400, 300), (400, 300))
  expect verdict(tab) == "Tank 1 would lose 7,094 L"

  // The divider is higher than the outer walls, so the 2 × 4 m behind it are lost, as is its own
  // 0.8.
  tab.click("Wall tool")
  drag(tab, (600, 130), (605, 490))
  expect tab.texts(css(".compartment .name")) == ["A", "B"]
  expect verdict(tab) == "Tank 1 would lose 9,734 L"

  // 12,566 L, the plinth's 1,728 L and the divider's 320 L over 24 m² are 60.9 cm deep.
  tab.click("Raise 4 walls to 0.61 m")
  expect verdict(tab) == "The walls hold every tank"
}

test "a tank can't be put on a wall, and the tool stays in hand for another try" {
  tab = open_at_rest()
  tab.click("Tank tool")
  point(tab, 1110, 400)
  expect tab.count(css(".refused")) == 1
  drag(tab, (1110, 400), (1110, 400))
  expect tab.has_text(css(".toast"), "would overlap") and tab.is_disabled("Undo")
  drag(tab, (1300, 400), (1300, 400))
  expect drawn(tab, "Tank 5") == [1200, 300, 200, 200] and tab.value("Name") == "Tank 5"
}

test "Escape abandons a half-drawn wall, and then puts the tool down" {
  tab = open_at_rest()
  tab.press("w")
  pull(tab, (1130, 400), (1490, 400))
  expect tab.count(css(".sketch")) == 1
  tab.press("escape")
  tab.pointer_up()
  expect tab.is_disabled("Undo") and tab.is_visible("Add a wall")
  tab.press("escape")
  expect not tab.is_visible("Add a wall") and tab.count(css(".sketch")) == 0
}

test "things can be added and copied without a pointer" {
  tab = open_at_rest()
  tab.press("p")
  tab.press_in("Place it for me", "enter")
  expect tab.value("Name") == "Pump 3"
  select(tab, "Vat 2 plinth")
  tab.press("d")
  tab.press("d")
  expect tab.has_text(css(".verdict"), "6 tanks tried")
}

test "a second bund that's placed for someone is whole, and clear of the first" {
  tab = open_at_rest()
  choose_from_menu(tab, "Start an empty yard")
  for _ in 0..2 {
    tab.click("Bund tool")
    tab.click("Place it for me")
  }

  expect tab.count(css(".piece")) == 8 and tab.texts(css(".compartment .name")) == ["A", "B"]
}

test "whatever is placed for someone has its usual size, wherever the view is" {
  set_time_limit(2m)
  (tool, tab) = (each(Tool.all), open_at_rest())
  if each(true, false) { choose_from_menu(tab, "Start an empty yard") }
  for _ in 0..3 {
    count = tab.count(css(".piece"))
    tab.click("{tool.label} tool")
    tab.click("Place it for me")
    saved = json.decode<Yard>(tab.stored(:local, "yard") else "")
    added = saved.items[count..].map(it => it.rect)
    extent = rect.around(added) else panic("nothing was added")
    (pieces, walls) = if tool == :bund { (4, 40) } else { (1, 0) }
    expect (added.size, extent.width, extent.depth)
      == (pieces, tool.width + walls, tool.depth + walls)
  }
}
