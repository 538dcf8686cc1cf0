// The page as a whole: its help, its note about margins, and how it fits a screen.
import test_tabs { css }
import ./driving { open_at_rest, select }

with test_tabs

test "the help says what's left out, and its keys don't reach the yard" {
  tab = open_at_rest()
  select(tab, "Feints")
  tab.click("How it works")
  expect tab.has_text(css("dialog"), "rain, firefighting water")
  tab.press("delete")
  tab.click("Close")
  expect tab.count(css("dialog")) == 0 and tab.is_disabled("Undo")
}

test "the note about margins says which heights have one" {
  tab = open_at_rest()
  expect tab.has_text(css(".caveat"), "The verdict and the tank table have no margin for rain")
  expect tab.has_text(css(".caveat"), "The design check has just the rain and the freeboard")
}

test "the page fits a phone, and the plan stays put when something is selected" {
  tab = open_at_rest()
  tab.resize(each(360, 980, 1_366), 740)
  top = tab.bounding_box(css("#plan")).y
  select(tab, "East wall")
  expect not tab.overflows_horizontally(css("html")) and tab.bounding_box(css("#plan")).y == top
  expect tab.bounding_box(css(".ranking table")).width
    <= tab.bounding_box(css(".ranking")).width + 1.0
}
