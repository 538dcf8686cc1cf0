// Ticks tanks as out of service.
import json
import test_tabs { BrowserTab, css }
import ./driving {
  choose_from_menu, drag, drawn, enter, open_at_rest, open_file, open_yard, select,
}
import ./rules/cases { old_vat_and_little }
import ./rules/helpers { yard_of }

with test_tabs

const tick = "Out of service"

fn toggle(tab: BrowserTab, name: Str) {
  select(tab, name)
  tab.click(tick)
}

fn is_ticked(tab: BrowserTab, name: Str) -> Bool {
  select(tab, name)
  tab.is_checked(tick)
}

test "only a tank has the tick, and a new one's is off" {
  tab = open_at_rest()
  toggle(tab, "Feints")
  for name in ["East wall", "Vat 1 plinth", "Tanker pump"] {
    select(tab, name)
    expect tab.value("Name") == name and not tab.is_visible(tick)
  }

  tab.press("t")
  tab.click("Place it for me")
  expect not is_ticked(tab, "Tank 5") and is_ticked(tab, "Feints")
}

test "a tick is undone and redone in one step, and is someone's own work" {
  tab = open_at_rest()
  toggle(tab, "Feints")
  tab.press("ctrl+z")
  expect not tab.is_checked(tick) and tab.is_disabled("Undo")
  tab.click("Redo")
  choose_from_menu(tab, "Start an empty yard")
  tab.click("Cancel")
  expect tab.is_checked(tick)
  tab.click(tick)
  tab.reload()
  expect not is_ticked(tab, "Feints")
}

test "a tick is kept by a reload, a move, a new name, a duplicate and a saved file" {
  tab = open_yard(yard_of(old_vat_and_little()))
  toggle(tab, "Old vat")
  tab.reload()
  drag(tab, (150, 150), (200, 250))
  enter(tab, "Name", "Relic")
  tab.click("Duplicate")
  choose_from_menu(tab, "Start an empty yard")
  tab.click("Save and replace")
  open_file(tab, tab.downloads()[0].text())
  expect drawn(tab, "Relic") == [50, 100, 300, 300]
  expect ["Relic", "Tank 3", "Little"].map(it => is_ticked(tab, it)) == [true, true, false]
}

test "a yard from before the tick has none, from a file or from the browser" {
  old_file = json.encode(yard_of(old_vat_and_little())).replace(`,"is_out_of_service":false`, "")
  expect not old_file.contains("service")
  tab = open_at_rest()
  if each(true, false) { open_file(tab, old_file) } else { tab.store(:local, "yard", old_file) }
  tab.reload()
  expect not is_ticked(tab, "Old vat") and not is_ticked(tab, "Little")
}

test "a tick changes nothing in the verdict's answer, the table or the ledger" {
  tab = open_at_rest()
  if each(false, true) { tab.click("Raise 1 wall to 0.59 m") }
  select(tab, "Spirit vat 1")
  answers =
    css(".verdict .eyebrow, .verdict h2, .verdict h2 + p, .verdict button, .ranking, .ledger")
  before = tab.texts(answers)
  tab.click(tick)
  expect before.size >= 5 and tab.is_checked(tick) and tab.texts(answers) == before
}

test "the tick can be reached on a phone or in a narrow window, and doesn't move the plan" {
  tab = open_at_rest()
  tab.resize(each(320, 961, 1_366), 740)
  plan = tab.bounding_box(css("#plan"))
  toggle(tab, "Feints")
  expect tab.is_checked(tick) and tab.bounding_box(css("#plan")) == plan
  expect not tab.overflows_horizontally(css(".workbar"))
  expect not tab.overflows_horizontally(css("html"))
}
