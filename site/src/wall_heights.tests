// Reads back the heights that the page gives, and which walls it says have to stay for them to
// work.
import json
import test_tabs { css }
import ./driving { advice, bunds, open_at_rest, open_yard, passed, result, tank_table, verdict }
import ./rules/helpers { block, bund, named, tank, yard_of }
import ./rules/item { Item }
import ./rules/samples { l_shaped_bund, low_wall_under_spill, two_leaky_bunds }
import ./rules/survey { Survey }
import ./rules/yard { Yard }

with test_tabs

test "each tank that isn't held has a wall height of its own" {
  tab = open_yard(two_leaky_bunds())
  expect tank_table(tab) == ["Big | 4,705 L escapes | 0.40 m", "Small | 357 L escapes | 0.59 m"]
  expect tab.texts(css(".section .needed")) == ["0.40 m needed"]
  tab.click("Fail Small")
  expect tab.texts(css(".section .needed")) == ["0.59 m needed"]
}

test "a height for the wall around a site isn't given as if it were for the tank's own bund" {
  // The tank's own 24 m² need 0.40 m. Nothing gets as far as the wall around them.
  walls = bund(0, 0, 600, 400, 70) + bund(-500, -500, 2_000, 2_000, 30)
  tab = open_yard(yard_of([tank(0, 0, 200, 300)] + walls))
  expect tab.has_text(
    css(".verdict"),
    "If the inner walls stay as they are, the outermost need be no higher than 0.01 m to hold every tank.",
  )
  expect not tab.has_text(css(".verdict"), "set by")
}

test "the height allows for a tank in a bund that's joined to the worst one's" {
  // The small tank has 829 L to spare, and needs 0.20 m. At that height the other loses 32,107 L.
  walls = bund(0, 0, 200, 400, 30) + bund(220, 0, 1_000, 800, 90)
  tab = open_yard(
    yard_of([tank(0, 0, 100, 200), Item { ..tank(250, 0, 350, 500), name: "Big" }] + walls)
  )
  expect tab.has_text(css(".verdict"), "0.61 m to hold every tank. That height is set by Big.")
}

test "walls that are cut down on the verdict's word hold every tank" {
  set_time_limit(2m)
  (own, next_door) = (bund(0, 0, 200, 400, 30), bund(220, 0, 1_000, 800, 90))
  small = Item { ..tank(0, 0, 100, 200), name: "Small" }
  others: List<Item> = if each(false, true) { [tank(250, 0, 350, 500)] + next_door } else { [] }
  site_wall: List<Item> = if each(false, true) { bund(-100, -100, 1_400, 1_000, 1) } else { [] }
  tab = open_yard(yard_of([small] + own + others + site_wall))
  figure = tab.texts(css(".verdict strong")).join("").replace(" m", "").replace(".", "")
  height = figure.to_int() else panic("no height")
  cut = ([small] + own + others).map(it => {
    is_cut = it.kind == :wall and not advice(tab).contains("inner walls stay")
    if is_cut { Item { ..it, height: min(it.height, height) } } else { it }
  })

  for trial in Survey(yard_of(cut + site_wall)).trials { expect trial.spill.escaped == 0 }
}

// Day is west of the divider, and has the least to spare. Vat is east of it.
fn day_and_vat(outer_height: Int) -> List<Item> {
  bund(0, 0, 2_020, 500, outer_height) + [
    block(:wall, 300, 0, 20, 500, 120),
    Item { ..tank(25, 125, 250, 280), name: "Day" },
    Item { ..tank(900, 10, 480, 460), name: "Vat" },
  ]
}

const day_and_vat_advice =
  "The worst case is Day, with 1,255 L to spare. Its outer walls need be no higher than 0.98 m "
    + "to hold every tank. That height is set by Vat."

test "when all are held, the height is enough for a tank that isn't the worst" {
  tab = open_yard(yard_of(day_and_vat(100)))
  expect advice(tab) == day_and_vat_advice
}

test "a centimeter under the verdict's height lets out the tank that sets it" {
  tab = open_yard(yard_of(day_and_vat(98)))
  expect tab.texts(css(".ranking td"))[..2] == ["Vat", "60 L spare"]
  tab.store(:local, "yard", json.encode(yard_of(day_and_vat(97))))
  expect verdict(tab) == "Vat would lose 790 L" and tab.is_visible("Raise 4 walls to 0.98 m")
}

test "a tank that needs more of another bund's walls doesn't set the height" {
  far = bund(3_000, 0, 800, 800, 200) + [Item { ..tank(3_200, 200, 400, 800), name: "Far" }]
  tab = open_yard(yard_of(day_and_vat(100) + far))
  expect advice(tab) == day_and_vat_advice
  expect tab.texts(css(".ranking td"))[4..] == ["Far", "27,468 L spare"]
}

test "the worst tank can be the one that sets the height" {
  tanks = [
    Item { ..tank(0, 0, 300, 500), name: "Big" },
    Item { ..tank(500, 0, 200, 300), name: "Little" },
  ]
  tab = open_yard(yard_of(bund(0, 0, 1_000, 600, 100) + tanks))
  expect advice(tab)
    == "The worst case is Big, with 21,514 L to spare. Its outer walls need be no higher than 0.63 m "
      + "to hold every tank. That height is set by Big."
}

test "the verdict and the table allow for a low wall that would be raised under the spill" {
  tab = open_yard(low_wall_under_spill(30, 457))
  expect tab.has_text(css(".verdict"), "Raising the 3 lowest outer walls to 0.31 m")
  expect tab.texts(css(".ranking td")) == ["Tank", "16 L escapes", "0.31 m"]
}

fn l_built_to(height: Int) -> Yard {
  var items = l_shaped_bund()
  for edit wall in items[..6] { wall.height = height }
  yard_of(items)
}

test "the design check's height works with a low outer wall built to it too" {
  tab = open_yard(yard_of(l_shaped_bund()))
  expect bunds(tab)
    == ["Bund A, B, C 40,592 L spare. Its worst tank is T. Its outer walls need 0.75 m."]
  expect open_yard(l_built_to(75)).texts(css(".bund h3 b")) == ["32 L spare"]
  expect open_yard(l_built_to(74)).texts(css(".bund h3 b")) == ["128 L short"]
}

test "the verdict names the low outer wall that its height depends on" {
  tab = open_yard(yard_of(l_shaped_bund()))
  expect advice(tab).ends_with(
    "Its outer walls need be no higher than 0.21 m to hold every tank. That height is set by T. "
      + "It only works if “Low” stays as it is, and isn't raised to it."
  )
  expect verdict(open_yard(l_built_to(21))) == "T would lose 6,065 L"
}

test "the verdict says that higher walls stay, but names no low one that could be raised" {
  tab = open_at_rest()
  expect advice(tab)
    .ends_with("0.59 m would contain it. The higher walls have to stay as they are.")
  tab.click("Raise 1 wall to 0.59 m")
  expect advice(tab).ends_with("0.71 m to hold every tank. That height is set by Spirit vat 1.")
}

const outermost = "If the inner walls stay as they are, the outermost"

fn t_at(x: Int, y: Int) -> Item { Item { ..tank(x - 125, y - 125, 250, 320), name: "T" } }

test "the verdict's height is for the outermost walls, if a tank's own bund touches them" {
  tab = open_yard(
    yard_of(bund(0, 0, 800, 600, 30) + bund(20, 20, 400, 400, 100) + [t_at(225, 225)])
  )
  expect advice(tab)
    == "The worst case is T, with 291 L to spare. {outermost} need be no higher than 0.01 m to hold every tank."
}

test "the design check's height is for the outermost walls too, on the screen and in a print" {
  tab = open_yard(
    yard_of(bund(0, 0, 1_000, 800, 30) + bund(20, 100, 500, 500, 100) + [t_at(225, 325)])
  )
  tab.set_printing(each(false, true))
  expect advice(tab).contains("{outermost} need be no higher than 0.01 m")
  expect bunds(tab) == ["Bund A, B 5,220 L spare. Its worst tank is T. {outermost} need 0.01 m."]
}

test "the verdict says that inner walls stay, even if the tank behind them isn't the worst" {
  small = Item { ..tank(800, 100, 150, 850), name: "Small" }
  tab = open_yard(
    yard_of(bund(0, 0, 1_000, 800, 30) + bund(20, 100, 500, 500, 200) + [t_at(225, 325), small])
  )
  expect advice(tab).starts_with("The worst case is Small") and advice(tab).contains(outermost)
}

test "a tank that gets out over its own bund and the site wall needs its own walls to stay" {
  tab = open_yard(
    yard_of(bund(0, 0, 800, 600, 5) + bund(100, 100, 300, 300, 100) + [t_at(250, 250)])
  )
  expect advice(tab)
    .ends_with("0.19 m would contain it. The higher walls have to stay as they are.")
}

test "pumps that close a tank in aren't spoken of as inner walls" {
  pumps = [
    block(:pump, 80, 80, 440, 20, 100),
    block(:pump, 80, 500, 440, 20, 100),
    block(:pump, 80, 100, 20, 400, 100),
    block(:pump, 500, 100, 20, 400, 100),
  ]
  tab = open_yard(yard_of(bund(0, 0, 800, 600, 30) + pumps + [t_at(300, 300)]))
  expect advice(tab).contains("8,883 L to spare. Its outer walls need be no higher than 0.01 m")
  expect bunds(tab)[0].contains("Its outer walls need")
}

// Left and Right are outer walls of the stem, and are dividers across the bar.
fn t_shaped_bund() -> List<Item> {
  [
    block(:wall, -1_040, -20, 2_480, 20, 100),
    block(:wall, -1_040, -20, 20, 440, 100),
    block(:wall, 1_420, -20, 20, 440, 100),
    block(:wall, -1_040, 400, 1_040, 20, 100),
    block(:wall, 400, 400, 1_040, 20, 100),
    block(:wall, -20, 820, 440, 20, 100),
    named("Left", block(:wall, -20, -20, 20, 860, 20)),
    named("Right", block(:wall, 400, -20, 20, 860, 20)),
    block(:wall, -20, 400, 440, 20, 100),
    named("T", tank(100, 100, 200, 600)),
  ]
}

test "the verdict names both of the low outer walls that its height depends on" {
  tab = open_yard(yard_of(t_shaped_bund()))
  expect advice(tab)
    == "The worst case is T, with 78,430 L to spare. Its outer walls need be no higher than 0.21 m "
      + "to hold every tank. That height is set by T. "
      + "It only works if “Left” and “Right” stay as they are, and aren't raised to it."
  expect result(tab) == passed
    and bunds(tab) == [
      "Bund A, B, C, D 66,785 L spare. Its worst tank is T. "
        + "It passes as it stands, but could fall short if its walls were raised. "
        + "Its outer walls need 1.11 m to be sure of any margin.",
    ]
}
