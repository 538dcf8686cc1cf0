// Reads back which walls the page says have to stay, for its heights to work.
import test_tabs { css }
import ./driving { advice, bunds, open_at_rest, open_yard, verdict }
import ./rules/helpers { block, bund, tank, yard_of }
import ./rules/item { Item }
import ./rules/samples { l_shaped_bund }
import ./rules/yard { Yard }

with test_tabs

fn l_built_to(height: Int) -> Yard {
  var items = l_shaped_bund()
  for edit wall in items[..6] { wall.height = height }
  yard_of(items)
}

test "the design check's height works with the low outer wall built to it too" {
  tab = open_yard(yard_of(l_shaped_bund()))
  expect bunds(tab)
    == ["Bund A, B, C 40,592 L spare. Its worst tank is T. Its outer walls need 0.75 m."]
  expect open_yard(l_built_to(75)).texts(css(".bund h3 b")) == ["32 L spare"]
  expect open_yard(l_built_to(74)).texts(css(".bund h3 b")) == ["128 L short"]
}

test "the verdict names the low outer wall that its height depends on" {
  tab = open_yard(yard_of(l_shaped_bund()))
  expect advice(tab).ends_with(
    "Its outer walls need be no higher than 0.21 m to hold every tank. That height is set by T. "
      + "It only works if “Low” stays as it is, and isn't raised to it."
  )
  expect verdict(open_yard(l_built_to(21))) == "T would lose 6,065 L"
}

test "the verdict says that higher walls stay, but names no low one that could be raised" {
  tab = open_at_rest()
  expect advice(tab)
    .ends_with("0.59 m would contain it. The higher walls have to stay as they are.")
  tab.click("Raise 1 wall to 0.59 m")
  expect advice(tab).ends_with("0.71 m to hold every tank. That height is set by Spirit vat 1.")
}

const outermost = "If the inner walls stay as they are, the outermost"

fn t_at(x: Int, y: Int) -> Item { Item { ..tank(x - 125, y - 125, 250, 320), name: "T" } }

test "the verdict's height is for the outermost walls, if a tank's own bund touches them" {
  tab = open_yard(
    yard_of(bund(0, 0, 800, 600, 30) + bund(20, 20, 400, 400, 100) + [t_at(225, 225)])
  )
  expect advice(tab)
    == "The worst case is T, with 291 L to spare. {outermost} need be no higher than 0.01 m to hold every tank."
}

test "so is the design check's, on the screen and in a print" {
  tab = open_yard(
    yard_of(bund(0, 0, 1_000, 800, 30) + bund(20, 100, 500, 500, 100) + [t_at(225, 325)])
  )
  tab.set_printing(each(false, true))
  expect advice(tab).contains("{outermost} need be no higher than 0.01 m")
  expect bunds(tab) == ["Bund A, B 5,220 L spare. Its worst tank is T. {outermost} need 0.01 m."]
}

test "it says so if the tank behind the inner walls isn't the worst" {
  small = Item { ..tank(800, 100, 150, 850), name: "Small" }
  tab = open_yard(
    yard_of(bund(0, 0, 1_000, 800, 30) + bund(20, 100, 500, 500, 200) + [t_at(225, 325), small])
  )
  expect advice(tab).starts_with("The worst case is Small") and advice(tab).contains(outermost)
}

test "a tank that gets out over its own bund and the site wall needs its own walls to stay" {
  tab = open_yard(
    yard_of(bund(0, 0, 800, 600, 5) + bund(100, 100, 300, 300, 100) + [t_at(250, 250)])
  )
  expect advice(tab)
    .ends_with("0.19 m would contain it. The higher walls have to stay as they are.")
}

test "a bund with no walls inside it reads as before, even if pumps close its tank in" {
  pumps = [
    block(:pump, 80, 80, 440, 20, 100),
    block(:pump, 80, 500, 440, 20, 100),
    block(:pump, 80, 100, 20, 400, 100),
    block(:pump, 500, 100, 20, 400, 100),
  ]
  tab = open_yard(yard_of(bund(0, 0, 800, 600, 30) + pumps + [t_at(300, 300)]))
  expect advice(tab).contains("8,883 L to spare. Its outer walls need be no higher than 0.01 m")
  expect bunds(tab)[0].contains("Its outer walls need")
}
