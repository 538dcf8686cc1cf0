// The page with a far larger yard than usual, and in careless hands.
import json
import test_tabs { css }
import ./driving { drag, open_at_rest, verdict }
import ./rules/helpers { block, bund, tank, yard_of }
import ./rules/item { Item }

with test_tabs

// Twelve bunds, each with a divider and three tanks, none of which it can hold. No two are in
// line, which gives the plan as many cells as it could have.
fn tank_farm() -> List<Item> {
  var items = List<Item>()
  for i in 0..12 {
    (x, y) = (i % 4 * 1_500 + i * 30, i / 4 * 1_000 + i * 30)
    items.extend(bund(x, y, 1_000, 400, 40 + i))
    items.push(block(:wall, x + 650, y, 20, 400, 30))
    for offset in [10, 330, 690] { items.push(tank(x + offset, y + 50, 300, 500 + i * 10)) }
  }

  items
}

test "a tank farm of 36 tanks and 60 walls can be edited" {
  tab = open_at_rest()
  tab.store(:local, "yard", json.encode(yard_of(tank_farm())))
  tab.reload()
  expect tab.has_text(css(".verdict"), "36 tanks tried, 36 not held")

  // The last bund's tanks have 43,118 L each. It has 40 m² less two tanks of 7.069 m², × 0.51 m,
  // less 240 L for the divider.
  expect verdict(tab) == "Tank would lose 30,169 L"
  drag(tab, (160, 200), (1_250, 200))
  expect verdict(tab) == "Tank would lose 35,343 L"
}

// One bund has 36 bays, with a tank in each.
fn bays(outer_height: Int) -> List<Item> {
  var items = bund(0, 0, 2_500, 2_500, outer_height)
  for i in 0..5 {
    at = 400 + 420 * i
    items.extend([block(:wall, at, 0, 20, 2_500, 6 + i), block(:wall, 0, at, 2_500, 20, 6 + i)])
  }

  for i in 0..36 {
    (x, y) = (i % 6 * 420 + 30, i / 6 * 420 + 30)
    items.push(Item { ..tank(x, y, 300, 900 + 10 * i), name: "T{i + 1}" })
  }

  items
}

test "36 tanks in one bund each get their height" {
  tab = open_at_rest()
  tab.store(:local, "yard", json.encode(yard_of(bays(15))))
  expect tab.has_text(css(".verdict"), "36 tanks tried, 36 not held")

  // The bund has 625 m², less 247.4 m² for the other tanks and 3,920 L for the dividers. T36 has
  // 88,357 L, which is 24.4 cm deep, and T12 has 71,393 L, which is 19.9 cm.
  heights = tab.texts(css(".ranking td:last-child"))
  expect (heights[0], heights[24]) == ("0.25 m", "0.20 m")

  tab.store(:local, "yard", json.encode(yard_of(bays(60))))
  expect tab.has_text(css(".verdict"), "36 tanks tried, all held")
  expect tab.has_text(css(".verdict"), "0.25 m to hold every tank. That height is set by T36.")
}

test "nothing breaks at random" {
  set_time_limit(2m)
  open_at_rest().run_random_steps(80)
}
