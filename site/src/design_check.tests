// Reads back the design check: its result, and each bund's margin, height and working.
import json
import test_tabs { css }
import ./driving {
  bunds, choose_from_menu, enter, one_short, open_at_rest, open_yard, passed, result, select,
  verdict, wall_heights, working,
}
import ./rules/helpers { bund, tank, yard_of }
import ./rules/item { Item }
import ./rules/samples {
  big_and_little, day_and_six_vats, divided_vat, eight_tanks, loose, mine_in_a_site,
  plinth_next_door,
}

with test_tabs

test "a bund that passes has its worst tank, its height and its working, however full the tank is" {
  tab = open_yard(yard_of(big_and_little(percent_full: each(100, 50, 0))))
  expect result(tab) == passed and tab.count(css(".bund button")) == 0
  expect bunds(tab)
    == ["Bund A 12,293 L spare. Its worst tank is Big. Its outer walls need 0.79 m."]
  expect working(tab).is_empty()
  tab.click(css(".bund summary"))
  expect working(tab) == [
    "Room, below 0.10 m of freeboard 51,171 L",
    "Rain, 0 mm on 60.00 m² 0 L",
    "Test leak, 110% of 35,343 L in this tank −38,878 L",
    "To spare 12,293 L",
  ]
}

test "a bund that holds every tank can be short, until its walls are raised in one step" {
  tab = open_yard(yard_of(big_and_little()))
  enter(tab, "Rain (mm)", "75")
  enter(tab, "Freeboard (m)", "0.25")
  tab.click(css(".bund summary"))
  expect bunds(tab) == ["Bund A 735 L short. Its worst tank is Big. Its outer walls need 1.02 m."]
  expect working(tab) == [
    "Room, below 0.25 m of freeboard 42,643 L",
    "Rain, 75 mm on 60.00 m² −4,500 L",
    "Test leak, 110% of 35,343 L in this tank −38,878 L",
    "Short 735 L",
  ]
  expect tab.has_text(css(".verdict"), "2 tanks tried, all held") and result(tab) == one_short
  expect tab.has_text(
    css(".verdict"),
    "21,514 L to spare. Its outer walls need be no higher than 0.63 m",
  )

  tab.click("Raise 4 walls to 1.02 m")
  expect bunds(tab) == ["Bund A 402 L spare. Its worst tank is Big. Its outer walls need 1.02 m."]
  expect result(tab) == passed and wall_heights(tab) == "1.02 1.02 1.02 1.02"
  tab.click("Undo")
  expect result(tab) == one_short and wall_heights(tab) == "1.00 1.00 1.00 1.00"
  expect (tab.value("Rain (mm)"), tab.value("Freeboard (m)")) == ("75", "0.25")
}

test "the working says which share set the test leak" {
  tab = open_yard(yard_of(eight_tanks()))
  tab.click(css(".bund summary"))
  expect bunds(tab) == ["Bund A 4,845 L short. Its worst tank is T1. Its outer walls need 0.78 m."]
  expect working(tab)[2] == "Test leak, 25% of 75,392 L in all tanks no larger −18,848 L"
  enter(tab, "Share of all tanks (%)", "0")
  expect bunds(tab) == ["Bund A 3,636 L spare. Its worst tank is T1. Its outer walls need 0.48 m."]
  expect working(tab)[2] == "Test leak, 110% of 9,424 L in this tank −10,367 L"
}

test "a divided bund is listed once, by all of its letters" {
  tab = open_yard(yard_of(divided_vat()))
  enter(tab, "Rain (mm)", "50")
  enter(tab, "Freeboard (m)", "0.19")
  expect bunds(tab)
    == ["Bund A, B 2,507 L spare. Its worst tank is Vat. Its outer walls need 0.80 m."]
  enter(tab, "Freeboard (m)", "0.2")
  expect bunds(tab)
    == ["Bund A, B 17,353 L short. Its worst tank is Vat. Its outer walls need 0.81 m."]
  tab.store(:local, "yard", json.encode(yard_of(day_and_six_vats())))
  expect bunds(tab)
    == ["Bund A, B 3,132 L spare. Its worst tank is Day. Its outer walls need 0.80 m."]
}

const mine = "Bund B 3,968 L short. Its worst tank is Mine. Its outer walls need 0.75 m."

test "an inner bund is listed by itself, and its button raises only its own walls" {
  tab = open_yard(yard_of(mine_in_a_site()))
  expect verdict(tab) == "The walls hold every tank"
    and tab.texts(css(".verdict strong")) == ["0.01 m"]
  expect bunds(tab) == [mine] and result(tab) == one_short
  tab.click("Raise 4 walls to 0.75 m")
  expect wall_heights(tab) == "0.75 0.75 0.75 0.75 0.30 0.30 0.30 0.30" and result(tab) == passed

  // The button has gone, but the keys still reach the page.
  tab.press("ctrl+z")
  expect bunds(tab) == [mine]
}

test "the site is listed while it has a tank of its own, and a tank outside it is named" {
  tab = open_yard(yard_of(mine_in_a_site() + [loose(1_000)]))
  expect bunds(tab)
    == [mine, "Bund A 25,760 L spare. Its worst tank is Loose. Its outer walls need 0.16 m."]
  select(tab, "Loose")
  enter(tab, "East (m)", "22")
  expect bunds(tab) == [mine] and tab.is_visible("In no bund, and so failing the check: Loose.")
  expect result(tab) == "Design check failed: 1 bund falls short, and 1 tank is in no bund."
  tab.click("Raise 4 walls to 0.75 m")
  expect result(tab) == "Design check failed: 1 tank is in no bund."
}

test "a height to raise the lower walls to isn't given as if the higher ones could come down" {
  var items = eight_tanks()
  items[0].height = 100
  tab = open_yard(yard_of(items))
  expect tab.has_text(css(".bund"), "need 0.78 m, with the higher ones left as they are.")
  tab.click("Raise 3 walls to 0.78 m")
  expect result(tab) == passed and wall_heights(tab) == "1.00 0.78 0.78 0.78"
}

test "a bund that needs walls of over 30 m says so, and has no button" {
  tab = open_yard(yard_of(bund(0, 0, 200, 200, 100) + [tank(0, 0, 200, 3_000)]))
  enter(tab, "Share of one tank (%)", "200")
  expect tab.has_text(css(".bund"), "Outer walls of 30 m wouldn't do.")
  expect result(tab) == one_short and tab.count(css(".bund button")) == 0
}

test "a bund that passes says why it needs higher walls than it has" {
  tab = open_yard(yard_of(plinth_next_door(65)))
  enter(tab, "Rain (mm)", "100")
  expect result(tab) == passed and tab.count(css(".bund button")) == 0
  expect tab.has_text(
    css(".bund"),
    "could fall short if its walls were raised. Its outer walls need 0.94 m to be sure of any margin.",
  )
}

test "a yard with no tanks is never said to pass" {
  tab = open_at_rest()
  choose_from_menu(tab, "Start an empty yard")
  expect result(tab) == "" and tab.is_visible("Each bund is checked once it has a tank.")
}

test "on a phone, the result is with the verdict, and the longest names fit" {
  name = "W".repeat(40)
  items = day_and_six_vats().map(it => Item { ..it, name }) + [Item { ..loose(3_000), name }]
  tab = open_yard(yard_of(items))
  tab.resize(each(320, 390), 740)
  tab.click(css(".bund summary"))
  expect result(tab) == "Design check failed: 1 tank is in no bund." and working(tab).size == 4
  expect not tab.overflows_horizontally(css(".design"))
}
