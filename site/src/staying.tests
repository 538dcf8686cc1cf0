// Reads back which walls the page says have to stay, for its heights to work.
import test_tabs { css }
import ./designing { bunds }
import ./driving { open_at_rest, open_yard, verdict }
import ./rules/cases { l_shaped_bund }
import ./rules/helpers { yard_of }
import ./rules/yard { Yard }
import ./verdicts { advice }

with test_tabs

fn l_built_to(height: Int) -> Yard {
  var items = l_shaped_bund()
  for edit wall in items[..6] { wall.height = height }
  yard_of(items)
}

test "the design check's height works with the low outer wall built to it too" {
  tab = open_yard(yard_of(l_shaped_bund()))
  expect bunds(tab)
    == ["Bund A, B, C 40,592 L spare. Its worst tank is T. Its outer walls need 0.75 m."]
  expect open_yard(l_built_to(75)).texts(css(".bund h3 b")) == ["32 L spare"]
  expect open_yard(l_built_to(74)).texts(css(".bund h3 b")) == ["128 L short"]
}

test "the verdict names the low outer wall that its height depends on" {
  tab = open_yard(yard_of(l_shaped_bund()))
  expect advice(tab).ends_with(
    "Its outer walls need be no higher than 0.21 m to hold every tank. That height is set by T. "
      + "It only works if “Low” stays as it is, and isn't raised to it."
  )
  expect verdict(open_yard(l_built_to(21))) == "T would lose 6,065 L"
}

test "the verdict says that higher walls stay, but names no low one that could be raised" {
  tab = open_at_rest()
  expect advice(tab)
    .ends_with("0.59 m would contain it. The higher walls have to stay as they are.")
  tab.click("Raise 1 wall to 0.59 m")
  expect advice(tab).ends_with("0.71 m to hold every tank. That height is set by Spirit vat 1.")
}
