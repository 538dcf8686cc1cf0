// Reads back yards in which plinths or pumps hold liquid back.
import test_tabs { css }
import ./driving {
  advice, bunds, ledger, one_short, open_yard, passed, result, select, verdict, wall_heights,
}
import ./rules/helpers { block, yard_of }
import ./rules/item { Item }
import ./rules/samples { long_bund }

with test_tabs

fn plinth(width: Int, height: Int) -> Item { block(:plinth, 400, 0, width, 500, height) }

const west_side_short = "Bund A, B 8,200 L short. Its worst tank is T. Its outer walls need 0.71 m."

test "plinths or a pump from wall to wall keep the far side dry" {
  set_time_limit(2m)
  half = block(:plinth, 400, 0, 100, 250, 60)
  halves: List<Item> = [half, Item { ..half, name: "Other", rect: half.rect.moved(0, 250) }]
  things: List<Item> = each([plinth(100, 60)], [Item { ..plinth(100, 60), kind: :pump }], halves)
  tab = open_yard(yard_of(long_bund(things)))
  expect verdict(tab) == "T would lose 4,727 L" and result(tab) == one_short
  expect bunds(tab) == [west_side_short]
  expect tab.count(css(".pool")) == 1 and tab.count(css("rect.film")) == 0
  expect tab.texts(css(".compartment .name")) == ["A", "B"]
  expect tab.texts(css(".section .bay-label")) == ["A · 0.50 m deep", "4,727 L out"]

  tab.click("Raise 4 walls to 0.61 m")
  expect verdict(tab) == "The walls hold every tank" and wall_heights(tab) == "0.61 0.61 0.61 0.61"
  expect tab.texts(css(".section .bay-label"))
    == ["A · 0.60 m deep", things[0].kind.label, "B · 0.08 m deep", "Outside"]
  tab.click("Raise 4 walls to 0.71 m")
  expect result(tab) == passed
  select(tab, "Plinth")
  expect tab.value("Height (m)") == "0.60"
}

test "the spill has to get over a low plinth before it gets over the walls" {
  tab = open_yard(yard_of(long_bund([plinth(100, 30)])))
  expect advice(tab).contains("13,773 L to spare. Its outer walls need be no higher than 0.31 m")
  expect bunds(tab)
    == ["Bund A, B 6,300 L spare. Its worst tank is T. Its outer walls need 0.41 m."]
  expect ledger(tab) == [
    "Left in the tank 1,472 L",
    "Compartment A 0.30 m deep 4,527 L",
    "Compartment B 0.25 m deep 8,727 L",
    "Escaped 0 L",
    "The tank held 14,726 L",
  ]
}

test "liquid gets past a plinth through a gap of a centimeter" {
  tab = open_yard(yard_of(long_bund([block(:plinth, 400, 0, 100, 499, 60)])))
  expect advice(tab).contains("12,778 L to spare. Its outer walls need be no higher than 0.27 m")
  expect bunds(tab) == ["Bund A 5,804 L spare. Its worst tank is T. Its outer walls need 0.40 m."]
}

test "a tank on a plinth from wall to wall leaks to the worse side" {
  tab = open_yard(yard_of(long_bund([plinth(300, 60)], east: 550)))
  expect verdict(tab) == "T would lose 4,726 L"
    and bunds(tab) == [west_side_short.replace("8,200", "8,199")]
  expect ledger(tab) == [
    "Left in the tank 0 L",
    "Compartment A 0.50 m deep 10,000 L",
    "Escaped 4,726 L",
    "The tank held 14,726 L",
  ]
}

test "a spill covers a low plinth that runs from wall to wall under its tank" {
  tab = open_yard(yard_of(long_bund([plinth(300, 30)], east: 550)))
  expect advice(tab).contains("10,773 L to spare. Its outer walls need be no higher than 0.33 m")
  expect bunds(tab)
    == ["Bund A, B 3,300 L spare. Its worst tank is T. Its outer walls need 0.45 m."]
  expect tab.count(css("rect.film")) == 1
}

test "a plinth keeps the spill from a low divider that it hides" {
  tab = open_yard(yard_of(long_bund([plinth(100, 60), block(:wall, 500, -20, 20, 540, 20)])))
  expect verdict(tab) == "T would lose 4,727 L" and tab.count(css(".pool")) == 1
}

test "the verdict doesn't take a plinth that hides a low outer wall for that wall" {
  var items = long_bund([block(:plinth, 1_100, 0, 100, 500, 25)])
  items[3].height = 20
  tab = open_yard(yard_of(items))
  expect verdict(tab) == "T would lose 977 L"
  expect advice(tab).contains("over a plinth or a pump, at 0.25 m, and the lower wall behind that.")
}

test "a pump across a plinth keeps the plinth's far end dry, until it's deleted" {
  tab = open_yard(yard_of(long_bund([plinth(300, 20), block(:pump, 500, 0, 100, 500, 40)])))
  expect ledger(tab)[1..3] == ["Compartment A 0.50 m deep 7,545 L", "On Plinth 0.30 m deep 1,500 L"]
  expect tab.attribute(css("path.film:not([d=''])"), "d") == "M400 0h100v500h-100z"
  for name in ["Pump", "Plinth"] {
    select(tab, name)
    tab.click("Delete")
    expect verdict(tab) == "The walls hold every tank"
  }

  expect tab.texts(css(".section .bay-label")) == ["A · 0.25 m deep", "Outside"]
}

test "the top of a pump that the spill covers has a line in the ledger, and a bay in the side view" {
  tab = open_yard(yard_of(long_bund([block(:pump, 400, 0, 100, 500, 20)])))
  expect ledger(tab) == [
    "Left in the tank 1,286 L",
    "Compartment A 0.27 m deep 3,956 L",
    "On Pump 0.07 m deep 310 L",
    "Compartment B 0.27 m deep 9,174 L",
    "Escaped 0 L",
    "The tank held 14,726 L",
  ]
  expect tab.texts(css(".section .bay-label"))
    == ["A · 0.27 m deep", "Pump · 0.07 m deep", "B · 0.27 m deep", "Outside"]
  expect tab.texts(css(".section .wall-label")) == ["0.20 m", "0.20 m", "from A, 0.50 m"]
}
