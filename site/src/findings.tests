// Reads back the figures for the first example. They were worked out by hand, from its sizes.
import test_tabs { css }
import ./driving { ledger, ledger_liters, open_at_rest, tank_table }

with test_tabs

test "the ledger accounts for every liter" {
  tab = open_at_rest()

  // A is 48 m² × 0.70 m, less plinths of 14.44 and 10.24 m² × 0.30 m, and vats of 9.079 and
  // 6.158 m² × 0.40 m. B is 38.4 m² less 5.309 and 4.155, × 0.55 m. C is 30.4 less 2.72, × 0.40 m.
  expect ledger(tab) == [
    "Left in the tank 3,631 L",
    "Compartment A 0.70 m deep 20,101 L",
    "Compartment B 0.55 m deep 15,914 L",
    "Compartment C 0.40 m deep 11,072 L",
    "Escaped 6,481 L",
    "The tank held 57,199 L",
  ]
}

test "a compartment shows the working for its room" {
  tab = open_at_rest()
  tab.click(css(".ledger details:first-of-type summary"))
  expect tab.texts(css("details[open] li")) == [
    "48.00 m² of floor × 0.70 m 33,600 L",
    "Vat 1 plinth −4,332 L",
    "Spirit vat 1 −3,632 L",
    "Vat 2 plinth −3,072 L",
    "Spirit vat 2 −2,463 L",
    "Room up to 0.70 m 20,101 L",
  ]
}

test "the ledger adds up at any moment of the leak" {
  tab = open_at_rest()
  for progress in [0, 135, 500, 905] {
    tab.type("How far the leak has got", "{progress}")
    amounts = ledger_liters(tab)
    expect amounts[..5].sum() == 57_199
  }
}

test "every tank is listed, the worst first" {
  tab = open_at_rest()
  expect tank_table(tab) == [
    "Spirit vat 1 | 6,481 L escapes | 0.59 m",
    "Low wines | 1,661 L spare | –",
    "Feints | 11,821 L spare | –",
    "Spirit vat 2 | 14,452 L spare | –",
  ]
}

test "choosing another tank changes the ledger, but not the worst case" {
  tab = open_at_rest()
  tab.click("Fail Low wines")
  expect ledger(tab) == [
    "Left in the tank 2,920 L",
    "Compartment B 0.55 m deep 15,914 L",
    "Compartment C 0.34 m deep 9,411 L",
    "Escaped 0 L",
    "The tank held 28,245 L",
  ]
  expect tab.texts(css(".failed .name")) == ["Low wines"]
  expect tab.texts(css(".verdict h2")) == ["Spirit vat 1 would lose 6,481 L"]
  tab.click("Show this leak")
  expect tab.is_visible("If Spirit vat 1 fails")
}

test "raising the walls as advised contains the worst tank" {
  tab = open_at_rest()
  expect tab.has_text(
    css(".verdict"),
    "over the 0.40 m wall of compartment C. Raising “East wall” to 0.59 m would",
  )

  // B and C have to take 33,467 L on 56.616 m², with 64 L above the divider between them.
  tab.click("Raise 1 wall to 0.59 m")
  expect tab.texts(css(".verdict h2")) == ["The walls hold every tank"]
  expect tab.texts(css(".wall-height"))
    == ["0.90 m", "0.90 m", "0.90 m", "0.59 m", "0.70 m", "0.55 m"]
  expect tab.count(css(".puddle")) == 0

  // The spill still has to cross a divider of 0.70 m before it crosses an outer wall.
  expect tab.has_text(
    css(".verdict"),
    "Spirit vat 1, with 0 L to spare. Its outer walls need be no higher than 0.71 m",
  )
}

test "the section draws each level against the walls, to one scale" {
  tab = open_at_rest()
  expect tab.texts(css(".section .bay-label"))
    == ["A · 0.70 m deep", "B · 0.55 m deep", "C · 0.40 m deep", "6,481 L out"]
  expect tab.texts(css(".section .needed")) == ["0.59 m needed"] and tab.count(css(".stream")) == 3

  tab.click("Fail Low wines")
  expect tab.texts(css(".section .bay-label")) == ["B · 0.55 m deep", "C · 0.34 m deep", "Outside"]
  expect tab.count(css(".section .needed")) == 0 and tab.count(css(".stream")) == 1
  boxes = tab.bounding_boxes(css(".section :is(.liquid, .contents, .wall)"))

  // These are B, the failed tank, C, the divider and the east wall.
  expect boxes.map(it => (it.height / boxes[0].height * 55.0).round())
    == [55.0, 55.0, 34.0, 55.0, 40.0]
}

test "the bar, the tank's gauge and the covered plinths match the ledger" {
  tab = open_at_rest()
  widths = tab.bounding_boxes(css(".shares i")).map(it => it.width)
  whole = tab.bounding_box(css(".shares")).width
  expect widths.map(it => (it / whole * 100.0).round()) == [6.0, 35.0, 28.0, 19.0, 11.0]

  // There's 0.40 m left in a tank of 7 m.
  expect tab.attribute(css(".gauge"), "stroke-dasharray") == "5 100"
  expect tab.count(css("rect.film")) == 2
  tab.click("Fail Feints")
  expect tab.count(css("rect.film")) == 0 and tab.attribute(css(".pool"), "data-basin") == "B"
}

test "a covered divider is drawn under the liquid, and counted in the working" {
  tab = open_at_rest()
  expect tab.attribute(css("path.film"), "d") == ""
  tab.click("Raise 1 wall to 0.59 m")
  expect tab.attribute(css("path.film"), "d") == "M1100 0h20v800h-20z"
  tab.click(css("details:nth-of-type(2) summary"))
  expect tab.texts(css("details[open] li")) == [
    "38.40 m² of floor × 0.59 m 22,656 L",
    "Above covered walls +64 L",
    "Low wines −3,133 L",
    "Feints −2,451 L",
    "Room up to 0.59 m 17,136 L",
  ]
}

test "the section stands a tank on its plinth, and draws the needed wall to scale" {
  tab = open_at_rest()
  ground = tab.bounding_box(css(".section .earth")).y
  per_cm = tab.bounding_boxes(css(".section .wall"))[0].height / 70.0
  contents = tab.bounding_box(css(".section .contents"))
  edges = [contents.y + contents.height, contents.y, tab.bounding_box(css(".section .extension")).y]
  expect edges.map(y => ((ground - y) / per_cm).round()) == [30.0, 70.0, 59.0]
}
