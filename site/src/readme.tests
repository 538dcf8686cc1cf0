// Follows README.md's worked example step by step, so that it keeps running as it's shown.
import test_tabs { css }
import ./driving {
  bunds, choose_from_menu, enter, ledger, one_short, open_at_rest, passed, result, verdict, working,
}

with test_tabs

test "the worked example goes from an empty yard to a design check that passes" {
  tab = open_at_rest(width: each(390, 1_366))
  choose_from_menu(tab, "Start an empty yard")
  for tool in ["Bund tool", "Tank tool"] {
    tab.click(tool)
    tab.click("Place it for me")
  }

  enter(tab, "Diameter (m)", "3")
  enter(tab, "Height (m)", "5")
  expect verdict(tab) == "Tank 1 would lose 6,544 L"
  expect ledger(tab) == [
    "Left in the tank 4,241 L",
    "Compartment A 0.60 m deep 24,558 L",
    "Escaped 6,544 L",
    "The tank held 35,343 L",
  ]

  tab.click("Raise 4 walls to 0.74 m")
  expect verdict(tab) == "The walls hold every tank" and result(tab) == one_short

  enter(tab, "Rain (mm)", "75")
  tab.click(css(".bund summary"))
  expect working(tab) == [
    "Room, below 0.10 m of freeboard 30,719 L",
    "Rain, 75 mm on 48.00 m² −3,600 L",
    "Test leak, 110% of 35,343 L in this tank −38,878 L",
    "Short 11,759 L",
  ]

  tab.click("Raise 4 walls to 0.99 m")
  expect result(tab) == passed
  expect bunds(tab)
    == ["Bund A 241 L spare. Its worst tank is Tank 1. Its outer walls need 0.99 m."]
}
