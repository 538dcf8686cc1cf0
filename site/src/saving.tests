// Keeps a yard through Undo, reloads, files and other tabs.
import test_tabs { css, open_tab }
import ./driving { choose_from_menu, open_at_rest, verdict }

with test_tabs

const leaking = "Spirit vat 1 would lose 6,481 L"
const holding = "The walls hold every tank"

test "a change can be undone and redone, and is there after a reload" {
  tab = open_at_rest()
  expect tab.is_disabled("Undo")
  tab.click("Raise 1 wall to 0.59 m")
  tab.click("Undo")
  expect verdict(tab) == leaking and tab.is_disabled("Undo")
  tab.click("Redo")
  tab.reload()
  expect verdict(tab) == holding
}

test "the examples do what their titles say, and opening one can be undone" {
  tab = open_at_rest()
  choose_from_menu(tab, "Example: Four bays that hold")
  expect verdict(tab) == holding

  // It has 11,404 L. The annex is 23 m² × 0.5 m, less a plinth of 3.042 m³ and a pump of 0.68.
  choose_from_menu(tab, "Example: The small tank is the trouble")
  expect verdict(tab) == "Day tank would lose 3,627 L"
  choose_from_menu(tab, "Start an empty yard")
  expect verdict(tab) == "There are no tanks yet" and tab.count(css(".piece")) == 0
  tab.click("Undo")
  expect verdict(tab) == "Day tank would lose 3,627 L"
}

test "a saved file opens again, and one with things overlapping is refused" {
  tab = open_at_rest()
  choose_from_menu(tab, "Save as a file")
  text = tab.downloads()[0].text()
  choose_from_menu(tab, "Start an empty yard")
  tab.add_file("bad.json", "application/json", text.replace(`"x":670`, `"x":590`).bytes)
  tab.type(css("input[type=file]"), "bad.json")
  expect tab.has_text(css(".toast"), "Nothing was changed") and tab.count(css(".piece")) == 0
  tab.add_file("yard.json", "application/json", text.bytes)
  tab.type(css("input[type=file]"), "yard.json")
  expect verdict(tab) == leaking
}

test "Undo can't erase what another tab has done" {
  (first, second) = (open_tab("/"), open_tab("/"))
  first.click("Raise 1 wall to 0.59 m")
  choose_from_menu(second, "Start an empty yard")
  second.click("Replace")
  expect verdict(first) == "There are no tanks yet" and first.is_disabled("Undo")
}

test "a saved yard that's damaged is owned up to" {
  tab = open_at_rest()
  tab.store(:local, "yard", `{"items": [`)
  tab.reload()
  expect tab.has_text(css(".alert"), "couldn't be read") and verdict(tab) == leaking
}

test "the yard can still be changed when storage is full" {
  tab = open_at_rest()
  tab.set_storage_full(true)
  tab.click("Raise 1 wall to 0.59 m")
  expect verdict(tab) == holding
}
