// Changes, keeps and refuses the four figures of the design rule.
import json
import test_tabs { BrowserTab, css }
import ./driving { choose_from_menu, drag, enter, leak_answers, open_at_rest, open_file, select }
import ./rules/yard { Yard }

with test_tabs

const fields = ["Share of one tank (%)", "Share of all tanks (%)", "Rain (mm)", "Freeboard (m)"]
const at_first: List<Text> = ["110", "25", "0", "0.10"]
const with_rain: List<Text> = ["110", "25", "75", "0.10"]

fn shown(tab: BrowserTab) -> List<Text> { fields.map(it => tab.value(it)) }

const old_file = `{"items":[{"id":1,"kind":"tank","name":"Old",`
  + `"rect":{"x":0,"y":0,"width":200,"depth":200},"height":300,"percent_full":100}]}`

test "a yard from before there were figures has the first ones, from a file or from the browser" {
  tab = open_at_rest()
  enter(tab, "Rain (mm)", "75")
  if each(true, false) {
    open_file(tab, old_file)
    tab.click("Replace")
  } else {
    tab.store(:local, "yard", old_file)
    tab.reload()
  }

  expect shown(tab) == at_first and tab.is_visible("Old would lose 9,424 L")
}

test "each figure can be at either end of its range, and each change is undone by itself" {
  tab = open_at_rest()
  least: List<Text> = ["100", "0", "0", "0.00"]
  most: List<Text> = ["200", "100", "500", "1.00"]
  for ends in [most, least] {
    for at, field in fields { enter(tab, field, ends[at]) }
    expect shown(tab) == ends
  }

  tab.click("Undo")
  expect shown(tab) == ["100", "0", "0", "1.00"]
  tab.click("Redo")
  expect shown(tab) == least
}

test "a figure that's out of range or too fine is refused with a message, and changes nothing" {
  set_time_limit(2m)
  tab = open_at_rest()
  (field, entries, message) = each(
    (0, ["99", "201", "110.5"], "Share of one tank has to be from 100% to 200%, in whole percent."),
    (1, ["12.5", "-1", "101"], "Share of all tanks has to be from 0% to 100%, in whole percent."),
    (2, ["501", "", "1e30"], "Rain has to be from 0 mm to 500 mm, in whole millimeters."),
    (
      3,
      ["0.105", "1.01", "-1"],
      "Freeboard has to be from 0.00 m to 1.00 m, in whole centimeters.",
    ),
  )

  for entry in entries {
    enter(tab, fields[field], entry)
    expect tab.has_text(css(".toast"), message)
    expect shown(tab) == at_first and tab.is_disabled("Undo")
    tab.reload()
  }
}

test "a figure is there after a reload and in a saved file, and is someone's own work" {
  tab = open_at_rest()
  if each(false, true) { choose_from_menu(tab, "Start an empty yard") }
  enter(tab, "Rain (mm)", "75")
  tab.reload()
  expect shown(tab) == with_rain
  choose_from_menu(tab, "Start an empty yard")
  tab.click("Save and replace")
  expect shown(tab) == at_first
  open_file(tab, tab.downloads()[0].text())
  expect shown(tab) == with_rain
}

test "a file with a figure out of range is refused" {
  tab = open_at_rest()
  open_file(tab, json.encode(Yard.empty()).replace(`"rain":0`, `"rain":501`))
  expect tab.has_text(css(".toast"), "Nothing was changed") and tab.is_disabled("Undo")
}

test "no edit to the yard's items changes the figures" {
  tab = open_at_rest()
  enter(tab, "Rain (mm)", "75")
  tab.click("Raise 1 wall to 0.59 m")
  drag(tab, (800, 180), (820, 200))
  select(tab, "Feints")
  enter(tab, "Full (%)", "50")
  tab.click("Duplicate")
  tab.click("Delete")
  expect shown(tab) == with_rain
  for _ in 0..5 { tab.click("Undo") }
  expect shown(tab) == with_rain
  tab.click("Undo")
  expect shown(tab) == at_first and tab.is_disabled("Undo")
}

test "the figures change nothing in the verdict's answer, the table or the ledger" {
  tab = open_at_rest()
  if each(false, true) { tab.click("Raise 1 wall to 0.59 m") }
  before = leak_answers(tab)
  expect before.size >= 5
  for at, entry in ["200", "100", "500", "1"] {
    enter(tab, fields[at], entry)
    expect leak_answers(tab) == before
  }
}
