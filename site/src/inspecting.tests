import test_tabs { css }
import ./driving { drawn, enter, open_at_rest, piece, select, verdict }

with test_tabs

test "clicking a tank fails it, and shows its sizes" {
  tab = open_at_rest()
  tab.click(piece("Low wines"))
  expect tab.is_visible("If Low wines fails")
  fields = ["Name", "Diameter (m)", "Height (m)", "East (m)", "South (m)", "Full (%)"]
  expect fields.map(it => tab.value(it)) == ["Low wines", "2.60", "5.60", "8.00", "1.80", "95"]
}

test "a typed height changes the verdict" {
  tab = open_at_rest()
  select(tab, "East wall")
  enter(tab, "Height (m)", "0.5")

  // C gains 0.10 m on 27.68 m².
  expect verdict(tab) == "Spirit vat 1 would lose 3,713 L"
}

test "taking a pump away gives its room back" {
  tab = open_at_rest()
  select(tab, "Tanker pump")
  tab.click("Delete")
  expect verdict(tab) == "Spirit vat 1 would lose 5,937 L" and not tab.is_visible("Name")
}

test "the worst case moves to another tank when the first is emptied" {
  tab = open_at_rest()
  select(tab, "Spirit vat 1")
  enter(tab, "Full (%)", "0")
  expect tab.has_text(css(".verdict"), "The worst case is Low wines, with 1,661 L to spare.")
  expect tab.texts(css(".ledger .line b")) == ["0 L", "0 L", "0 L", "0 L"]
}

test "deleting an outer wall lets the whole tank out" {
  tab = open_at_rest()
  select(tab, "West wall")
  tab.click("Delete")
  expect verdict(tab) == "Spirit vat 1 would lose 57,199 L"
  expect tab.has_text(css(".verdict"), "no walls close it in") and tab.count(css(".puddle")) == 1
}

test "a size that doesn't fit is explained, and the field goes back" {
  tab = open_at_rest()
  select(tab, "Low wines")
  enter(tab, "Diameter (m)", "3.7")
  expect tab.has_text(css(".toast"), "would overlap") and tab.value("Diameter (m)") == "2.60"
  enter(tab, "Full (%)", "101")
  enter(tab, "Height (m)", "")
  enter(tab, "Name", "  ")
  expect drawn(tab, "Low wines") == [670, 50, 260, 260] and tab.is_disabled("Undo")
}

test "a height that's typed in millimeters is refused for being too high" {
  tab = open_at_rest()
  select(tab, "East wall")
  enter(tab, "Height (m)", "600")
  expect tab.has_text(css(".toast"), "East wall can't be more than 30.00 m high.")
}

test "a half-typed entry goes to the item that it was typed for" {
  tab = open_at_rest()
  select(tab, "Feints")
  tab.type("Diameter (m)", "2")
  tab.click(piece("Low wines"))
  expect drawn(tab, "Feints") == [825, 535, 200, 200] and tab.value("Diameter (m)") == "2.60"
}
