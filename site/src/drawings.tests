// Reads back a leak as it's drawn on the plan and from the side.
import test_tabs { css, open_tab, wait }
import ./driving { open_at_rest }

with test_tabs

test "the plan shows the first example at its real sizes" {
  tab = open_tab("/")
  vat = css(`[aria-label="Spirit vat 1"] .body`)
  expect (tab.attribute(vat, "width"), tab.attribute(vat, "rx")) == (some("340"), some("170"))
  expect tab.texts(css(".wall-height"))
    == ["0.90 m", "0.90 m", "0.90 m", "0.40 m", "0.70 m", "0.55 m"]
}

test "the leak fills each compartment in turn, and then gets out" {
  tab = open_tab("/")
  tab.type("How far the leak has got", "300")
  expect tab.count(css(".pool")) == 1 and tab.count(css(".spout")) == 0
  tab.type("How far the leak has got", "600")
  expect tab.count(css(".pool")) == 2 and tab.count(css(".spout")) == 1
  expect tab.count(css(".puddle")) == 0
  tab.set_frame_rate(5)
  tab.click("Play the leak")
  wait(3s)
  expect tab.is_visible("At rest") and tab.count(css(".puddle")) == 1
  expect tab.texts(css(".compartment text"))
    == ["A", "0.70 m deep", "B", "0.55 m deep", "C", "0.40 m deep"]
  expect tab.attribute(css(".lip.escaping"), "d") == "M1500 0h20v800h-20z"
}

test "the arrows and the escape are drawn at the walls that are crossed" {
  tab = open_at_rest()
  marks =
    [1, 2, 3].map(i => tab.attribute(css(".spout:nth-child({i} of .spout)"), "transform") else "")
  expect marks.map(it => it.cut(')').0.replace("translate(", ""))
    == ["610 400", "1110 400", "1510 400"]
  expect marks.all(it => it.ends_with("rotate(0)"))
  expect tab.texts(css("#plan .escaped")) == ["6,481 L out"]
}

test "the bar, the tank's gauge and the covered plinths match the ledger" {
  tab = open_at_rest()
  widths = tab.bounding_boxes(css(".shares i")).map(it => it.width)
  whole = tab.bounding_box(css(".shares")).width
  expect widths.map(it => (it / whole * 100.0).round()) == [6.0, 35.0, 28.0, 19.0, 11.0]

  // There's 0.40 m left in a tank of 7 m.
  expect tab.attribute(css(".gauge"), "stroke-dasharray") == "5 100"
  expect tab.count(css("rect.film")) == 2
  tab.click("Fail Feints")
  expect tab.count(css("rect.film")) == 0 and tab.attribute(css(".pool"), "data-basin") == "B"
}

test "a covered divider is drawn under the liquid, and counted in the working" {
  tab = open_at_rest()
  expect tab.attribute(css("path.film"), "d") == ""
  tab.click("Raise 1 wall to 0.59 m")
  expect tab.attribute(css("path.film"), "d") == "M1100 0h20v800h-20z"
  tab.click(css("details:nth-of-type(2) summary"))
  expect tab.texts(css("details[open] li")) == [
    "38.40 m² of floor × 0.59 m 22,656 L",
    "Above covered walls +64 L",
    "Low wines −3,133 L",
    "Feints −2,451 L",
    "Room up to 0.59 m 17,136 L",
  ]
}

test "the section draws each level against the walls, to one scale" {
  tab = open_at_rest()
  expect tab.texts(css(".section .bay-label"))
    == ["A · 0.70 m deep", "B · 0.55 m deep", "C · 0.40 m deep", "6,481 L out"]
  expect tab.texts(css(".section .needed")) == ["0.59 m needed"] and tab.count(css(".stream")) == 3

  tab.click("Fail Low wines")
  expect tab.texts(css(".section .bay-label")) == ["B · 0.55 m deep", "C · 0.34 m deep", "Outside"]
  expect tab.count(css(".section .needed")) == 0 and tab.count(css(".stream")) == 1
  boxes = tab.bounding_boxes(css(".section :is(.liquid, .contents, .wall)"))

  // These are B, the failed tank, C, the divider and the east wall.
  expect boxes.map(it => (it.height / boxes[0].height * 55.0).round())
    == [55.0, 55.0, 34.0, 55.0, 40.0]
}

test "the section stands a tank on its plinth, and draws the needed wall to scale" {
  tab = open_at_rest()
  ground = tab.bounding_box(css(".section .earth")).y
  per_cm = tab.bounding_boxes(css(".section .wall"))[0].height / 70.0
  contents = tab.bounding_box(css(".section .contents"))
  edges = [contents.y + contents.height, contents.y, tab.bounding_box(css(".section .extension")).y]
  expect edges.map(y => ((ground - y) / per_cm).round()) == [30.0, 70.0, 59.0]
}
