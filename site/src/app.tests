import test_tabs { css, open_tab, wait }

with test_tabs

test "the plan shows the first example at its real sizes" {
  tab = open_tab("/")
  vat = css(`[aria-label="Spirit vat 1"] .body`)
  expect (tab.attribute(vat, "width"), tab.attribute(vat, "rx")) == (some("340"), some("170"))
  expect tab.texts(css(".wall-height"))
    == ["0.90 m", "0.90 m", "0.90 m", "0.40 m", "0.70 m", "0.55 m"]
}

test "the leak fills each compartment in turn, and then gets out" {
  tab = open_tab("/")
  tab.type("How far the leak has got", "300")
  expect tab.count(css(".pool")) == 1 and tab.count(css(".spout")) == 0
  tab.type("How far the leak has got", "600")
  expect tab.count(css(".pool")) == 2 and tab.count(css(".spout")) == 1
  expect tab.count(css(".puddle")) == 0
  tab.set_frame_rate(5)
  tab.click("Play the leak")
  wait(3s)
  expect tab.is_visible("At rest") and tab.count(css(".puddle")) == 1
  expect tab.texts(css(".compartment text")) == ["A", "0.70 m", "B", "0.55 m", "C", "0.40 m"]
  expect tab.attribute(css(".lip.escaping"), "d") == "M1500 0h20v800h-20z"
}
