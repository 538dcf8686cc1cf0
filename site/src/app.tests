import test_tabs { css, open_tab, wait }
import ./driving { open_at_rest, select }

with test_tabs

test "the plan shows the first example at its real sizes" {
  tab = open_tab("/")
  vat = css(`[aria-label="Spirit vat 1"] .body`)
  expect (tab.attribute(vat, "width"), tab.attribute(vat, "rx")) == (some("340"), some("170"))
  expect tab.texts(css(".wall-height"))
    == ["0.90 m", "0.90 m", "0.90 m", "0.40 m", "0.70 m", "0.55 m"]
}

test "the leak fills each compartment in turn, and then gets out" {
  tab = open_tab("/")
  tab.type("How far the leak has got", "300")
  expect tab.count(css(".pool")) == 1 and tab.count(css(".spout")) == 0
  tab.type("How far the leak has got", "600")
  expect tab.count(css(".pool")) == 2 and tab.count(css(".spout")) == 1
  expect tab.count(css(".puddle")) == 0
  tab.set_frame_rate(5)
  tab.click("Play the leak")
  wait(3s)
  expect tab.is_visible("At rest") and tab.count(css(".puddle")) == 1
  expect tab.texts(css(".compartment text"))
    == ["A", "0.70 m deep", "B", "0.55 m deep", "C", "0.40 m deep"]
  expect tab.attribute(css(".lip.escaping"), "d") == "M1500 0h20v800h-20z"
}

test "the help says what's left out, and its keys don't reach the yard" {
  tab = open_at_rest()
  select(tab, "Feints")
  tab.click("How it works")
  expect tab.has_text(css("dialog"), "rain, firefighting water")
  tab.press("delete")
  tab.click("Close")
  expect tab.count(css("dialog")) == 0 and tab.is_disabled("Undo")
}

test "the note about margins says which heights have one" {
  tab = open_at_rest()
  expect tab.has_text(css(".caveat"), "The verdict and the tank table have no margin for rain")
  expect tab.has_text(css(".caveat"), "The design check has just the rain and the freeboard")
}

test "the page fits a phone, and the plan stays put when something is selected" {
  tab = open_at_rest()
  tab.resize(each(360, 980, 1_366), 740)
  top = tab.bounding_box(css("#plan")).y
  select(tab, "East wall")
  expect not tab.overflows_horizontally(css("html")) and tab.bounding_box(css("#plan")).y == top
  expect tab.bounding_box(css(".ranking table")).width
    <= tab.bounding_box(css(".ranking")).width + 1.0
}

test "the arrows and the escape are drawn at the walls that are crossed" {
  tab = open_at_rest()
  marks =
    [1, 2, 3].map(i => tab.attribute(css(".spout:nth-child({i} of .spout)"), "transform") else "")
  expect marks.map(it => it.cut(')').0.replace("translate(", ""))
    == ["610 400", "1110 400", "1510 400"]
  expect marks.all(it => it.ends_with("rotate(0)"))
  expect tab.texts(css("#plan .escaped")) == ["6,481 L out"]
}
