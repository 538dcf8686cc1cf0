// Reads back the findings for yards that the first example says nothing about.
import json
import test_tabs { css }
import ./driving { advice, ledger, ledger_liters, open_yard, tank_table, verdict }
import ./rules/helpers { block, bund, tank, yard_of }
import ./rules/item { Item }
import ./rules/samples { low_wall_under_spill }
import ./rules/survey { Survey }
import ./rules/yard { Yard }
import ./rules/yards { drawn_yard }

with test_tabs

// The big tank has 9,424 L, and spills west, from B into A. Its bund is 24 m², less 80 L for the
// divider, and two of its walls are low. The small one has 2,356 L, in a bund of 4 m².
fn two_leaky_bunds() -> Yard {
  var walls = bund(0, 0, 600, 400, 90) + [block(:wall, 380, 0, 20, 400, 10)]
  (walls[2].height, walls[3].height) = (20, 30)
  tanks = [
    Item { ..tank(1_000, 0, 100, 300), name: "Small" },
    Item { ..tank(400, 0, 200, 300), name: "Big" },
  ]
  yard_of(tanks + walls + bund(1_000, 0, 200, 200, 50))
}

test "a spill that runs against the lettering is listed in the order that it goes" {
  tab = open_yard(two_leaky_bunds())
  expect ledger(tab) == [
    "Left in the tank 628 L",
    "Compartment B 0.20 m deep 971 L",
    "Compartment A 0.20 m deep 3,120 L",
    "Escaped 4,705 L",
    "The tank held 9,424 L",
  ]
  expect tab.has_text(
    css(".verdict"),
    "over the 0.20 m wall of compartment A. Raising the 2 lowest outer walls to 0.40 m would",
  )
}

test "each tank that isn't held has a wall height of its own" {
  tab = open_yard(two_leaky_bunds())
  expect tank_table(tab) == ["Big | 4,705 L escapes | 0.40 m", "Small | 357 L escapes | 0.59 m"]
  expect tab.texts(css(".section .needed")) == ["0.40 m needed"]
  tab.click("Fail Small")
  expect tab.texts(css(".section .needed")) == ["0.59 m needed"]
}

test "once the worst tank's walls are raised, the verdict goes on to the next" {
  tab = open_yard(two_leaky_bunds())
  tab.click("Raise 2 walls to 0.40 m")
  expect verdict(tab) == "Small would lose 357 L"
  tab.click("Raise 4 walls to 0.59 m")
  expect tab.has_text(css(".verdict"), "2 tanks tried, all held")
  expect tab.has_text(
    css(".verdict"),
    "Small, with 3 L to spare. Its outer walls need be no higher than 0.59 m",
  )
}

test "a height for the wall around a site isn't given as if it were for the tank's own bund" {
  // The tank's own 24 m² need 0.40 m. Nothing gets as far as the wall around them.
  walls = bund(0, 0, 600, 400, 70) + bund(-500, -500, 2_000, 2_000, 30)
  tab = open_yard(yard_of([tank(0, 0, 200, 300)] + walls))
  expect tab.has_text(
    css(".verdict"),
    "If the inner walls stay as they are, the outermost need be no higher than 0.01 m to hold every tank.",
  )
  expect not tab.has_text(css(".verdict"), "set by")
}

test "the height allows for a tank in a bund that's joined to the worst one's" {
  // The small tank has 829 L to spare, and needs 0.20 m. At that height the other loses 32,107 L.
  walls = bund(0, 0, 200, 400, 30) + bund(220, 0, 1_000, 800, 90)
  tab = open_yard(
    yard_of([tank(0, 0, 100, 200), Item { ..tank(250, 0, 350, 500), name: "Big" }] + walls)
  )
  expect tab.has_text(css(".verdict"), "0.61 m to hold every tank. That height is set by Big.")
}

test "walls that are cut down on the verdict's word hold every tank" {
  set_time_limit(2m)
  (own, next_door) = (bund(0, 0, 200, 400, 30), bund(220, 0, 1_000, 800, 90))
  small = Item { ..tank(0, 0, 100, 200), name: "Small" }
  others: List<Item> = if each(false, true) { [tank(250, 0, 350, 500)] + next_door } else { [] }
  site_wall: List<Item> = if each(false, true) { bund(-100, -100, 1_400, 1_000, 1) } else { [] }
  tab = open_yard(yard_of([small] + own + others + site_wall))
  figure = tab.texts(css(".verdict strong")).join("").replace(" m", "").replace(".", "")
  height = figure.to_int() else panic("no height")
  cut = ([small] + own + others).map(it => {
    is_cut = it.kind == :wall and not advice(tab).contains("inner walls stay")
    if is_cut { Item { ..it, height: min(it.height, height) } } else { it }
  })

  for trial in Survey(yard_of(cut + site_wall)).trials { expect trial.spill.escaped == 0 }
}

// Day is west of the divider, and has the least to spare. Vat is east of it.
fn day_and_vat(outer_height: Int) -> List<Item> {
  bund(0, 0, 2_020, 500, outer_height) + [
    block(:wall, 300, 0, 20, 500, 120),
    Item { ..tank(25, 125, 250, 280), name: "Day" },
    Item { ..tank(900, 10, 480, 460), name: "Vat" },
  ]
}

const day_and_vat_advice =
  "The worst case is Day, with 1,255 L to spare. Its outer walls need be no higher than 0.98 m "
    + "to hold every tank. That height is set by Vat."

test "when all are held, the height is enough for a tank that isn't the worst" {
  tab = open_yard(yard_of(day_and_vat(100)))
  expect advice(tab) == day_and_vat_advice
}

test "a centimeter under that height lets out the tank that sets it" {
  tab = open_yard(yard_of(day_and_vat(98)))
  expect tab.texts(css(".ranking td"))[..2] == ["Vat", "60 L spare"]
  tab.store(:local, "yard", json.encode(yard_of(day_and_vat(97))))
  expect verdict(tab) == "Vat would lose 790 L" and tab.is_visible("Raise 4 walls to 0.98 m")
}

test "a tank that needs more of another bund's walls doesn't set the height" {
  far = bund(3_000, 0, 800, 800, 200) + [Item { ..tank(3_200, 200, 400, 800), name: "Far" }]
  tab = open_yard(yard_of(day_and_vat(100) + far))
  expect advice(tab) == day_and_vat_advice
  expect tab.texts(css(".ranking td"))[4..] == ["Far", "27,468 L spare"]
}

test "the worst tank can be the one that sets the height" {
  tanks = [
    Item { ..tank(0, 0, 300, 500), name: "Big" },
    Item { ..tank(500, 0, 200, 300), name: "Little" },
  ]
  tab = open_yard(yard_of(bund(0, 0, 1_000, 600, 100) + tanks))
  expect advice(tab)
    == "The worst case is Big, with 21,514 L to spare. Its outer walls need be no higher than 0.63 m "
      + "to hold every tank. That height is set by Big."
}

test "the verdict and the table allow for a low wall that would be raised under the spill" {
  tab = open_yard(low_wall_under_spill(30, 457))
  expect tab.has_text(css(".verdict"), "Raising the 3 lowest outer walls to 0.31 m")
  expect tab.texts(css(".ranking td")) == ["Tank", "16 L escapes", "0.31 m"]
}

test "a bund that loses a single liter doesn't hold" {
  // It's 9,424 L to the brim, and a liter of that is lost to rounding.
  tab = open_yard(yard_of([tank(0, 0, 200, 300)] + bund(0, 0, 589, 400, 40)))
  expect verdict(tab) == "Tank would lose 1 L"
  expect tab.texts(css(".ranking td")) == ["Tank", "1 L escapes", "0.41 m"]
}

test "the ledger of a drawn yard has all of its worst tank's liters" {
  set_time_limit(2m)

  // Their worst tanks cross no wall, one, two and seven.
  yard = drawn_yard(each(7, 1, 9, 0))
  worst = Survey(yard).trials[0]
  tab = open_yard(yard)
  for progress in [350, 1_000] {
    tab.type("How far the leak has got", "{progress}")
    amounts = ledger_liters(tab)
    expect amounts[..amounts.size - 1].sum() == worst.tank.contents()
  }
}
