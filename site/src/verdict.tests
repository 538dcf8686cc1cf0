// Reads back the verdict and the table of tanks. wall_heights.tests has more on their heights.
import test_tabs { css }
import ./driving { advice, bunds, open_at_rest, open_yard, passed, result, tank_table, verdict }
import ./rules/helpers { block, bund, named, tank, yard_of }
import ./rules/samples { drained, two_leaky_bunds }

with test_tabs

test "every tank is listed, the worst first" {
  tab = open_at_rest()
  expect tank_table(tab) == [
    "Spirit vat 1 | 6,481 L escapes | 0.59 m",
    "Low wines | 1,661 L spare | –",
    "Feints | 11,821 L spare | –",
    "Spirit vat 2 | 14,452 L spare | –",
  ]
}

test "raising the walls as advised contains the worst tank" {
  tab = open_at_rest()
  expect tab.has_text(
    css(".verdict"),
    "over the 0.40 m wall of compartment C. Raising “East wall” to 0.59 m would",
  )

  // B and C have to take 33,467 L on 56.616 m², with 64 L above the divider between them.
  tab.click("Raise 1 wall to 0.59 m")
  expect tab.texts(css(".verdict h2")) == ["The walls hold every tank"]
  expect tab.texts(css(".wall-height"))
    == ["0.90 m", "0.90 m", "0.90 m", "0.59 m", "0.70 m", "0.55 m"]
  expect tab.count(css(".puddle")) == 0

  // The spill still has to cross a divider of 0.70 m before it crosses an outer wall.
  expect tab.has_text(
    css(".verdict"),
    "Spirit vat 1, with 0 L to spare. Its outer walls need be no higher than 0.71 m",
  )
}

test "once the worst tank's walls are raised, the verdict goes on to the next" {
  tab = open_yard(two_leaky_bunds())
  tab.click("Raise 2 walls to 0.40 m")
  expect verdict(tab) == "Small would lose 357 L"
  tab.click("Raise 4 walls to 0.59 m")
  expect tab.has_text(css(".verdict"), "2 tanks tried, all held")
  expect tab.has_text(
    css(".verdict"),
    "Small, with 3 L to spare. Its outer walls need be no higher than 0.59 m",
  )
}

test "a bund that loses a single liter doesn't hold" {
  // It's 9,424 L to the brim, and a liter of that is lost to rounding.
  tab = open_yard(yard_of([tank(0, 0, 200, 300)] + bund(0, 0, 589, 400, 40)))
  expect verdict(tab) == "Tank would lose 1 L"
  expect tab.texts(css(".ranking td")) == ["Tank", "1 L escapes", "0.41 m"]
}

test "empty tanks get no height in the verdict, but the design check still tries them" {
  tab = open_yard(
    yard_of(bund(0, 0, 1_000, 600, 100) + [named("T", drained(tank(150, 150, 300, 500)))])
  )
  expect verdict(tab) == "The walls hold every tank"
  expect advice(tab) == "There's nothing in them to spill." and result(tab) == passed
  expect bunds(tab) == ["Bund A 15,121 L spare. Its worst tank is T. Its outer walls need 0.75 m."]
}

test "a tank that no wall could contain needs a bigger bund, and gets no height or button" {
  things = [block(:plinth, 10, 10, 380, 380, 3_000), named("T", tank(50, 50, 300, 900))]
  tab = open_yard(yard_of(bund(0, 0, 400, 400, 50) + things))
  expect verdict(tab) == "T would lose 62,837 L"
  expect advice(tab)
    .ends_with("No wall that can be built here would contain it, so it needs a bigger bund.")
  expect tab.count(css(".verdict button, .bund button")) == 0
  expect tank_table(tab) == ["T | 62,837 L escapes | –"]
  expect tab.texts(css(".bund h3")) == ["Bund A 69,355 L short"]
}
