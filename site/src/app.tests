import test_tabs { css, open_tab }

with test_tabs

test "the plan shows the first example at its real sizes" {
  tab = open_tab("/")
  vat = css(`[aria-label="Spirit vat 1"] .body`)
  expect (tab.attribute(vat, "width"), tab.attribute(vat, "rx")) == (some("340"), some("170"))
  expect tab.texts(css(".wall-height"))
    == ["0.90 m", "0.90 m", "0.90 m", "0.40 m", "0.70 m", "0.55 m"]
}
