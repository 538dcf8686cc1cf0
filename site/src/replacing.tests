// Opens another yard over the one that's there.
import json
import test_tabs { BrowserTab, css, open_tab }
import ./driving { choose_from_menu, open_at_rest, open_file, open_yard, pull, select, verdict }
import ./rules/examples { Example }
import ./rules/helpers { bund, tank, yard_of }
import ./rules/item { Item }
import ./rules/yard { Yard }

with test_tabs

const four_bays = "Example: Four bays that hold"
const mine_leaks = "Mine would lose 1,425 L"

fn my_yard() -> Yard {
  yard_of(bund(0, 0, 400, 400, 50) + [Item { ..tank(100, 100, 200, 300), name: "Mine" }])
}

test "a look at an example and a reload don't lose a yard" {
  tab = open_yard(my_yard())
  choose_from_menu(tab, four_bays)
  tab.reload()
  expect verdict(tab) == mine_leaks
}

fn is_asking(tab: BrowserTab) -> Bool { tab.count(css("dialog")) == 1 }

fn stored(tab: BrowserTab) -> Yard? { json.try_decode<Yard>(try tab.stored(:local, "yard")) }

// An example in which nothing but one name has been changed.
fn renamed_example() -> Yard {
  var items = copy Example.four_bays.yard().items
  items[0].name = "My wall"
  Yard.of(items)
}

type Opening = empty | example | file_of_mine

fn start(tab: BrowserTab, opening: Opening) -> Yard {
  match opening {
    :empty => {
      choose_from_menu(tab, "Start an empty yard")
      Yard.empty()
    }
    :example => {
      choose_from_menu(tab, four_bays)
      Example.four_bays.yard()
    }
    :file_of_mine => {
      open_file(tab, json.encode(my_yard()))
      my_yard()
    }
  }
}

test "however another yard is opened, own work stays until the answer, which is then obeyed" {
  set_time_limit(2m)
  own = each(my_yard(), renamed_example(), yard_of(bund(0, 0, 400, 400, 50)[..1]))
  opening = each(Opening.all)
  if own == my_yard() and opening == :file_of_mine { return }
  tab = open_yard(own)
  for answer in ["Cancel", "Replace", "Save and replace"] {
    next = start(tab, opening)
    expect is_asking(tab) and stored(tab) == own and tab.count(css(".piece")) == own.items.size
    expect tab.is_disabled("Undo")
    tab.click(answer)
    expect not is_asking(tab) and stored(tab) == if answer == "Cancel" { own } else { next }
    saved = tab.downloads().filter_map(file => json.try_decode<Yard>(file.text()))
    expect saved == if answer == "Save and replace" { [own].list() } else { [] }
    if answer != "Cancel" { tab.click("Undo") }
    expect stored(tab) == own and tab.is_disabled("Undo")
  }
}

test "nothing is asked if there's no work to lose" {
  set_time_limit(2m)
  tab = open_yard(my_yard())
  open_file(tab, json.encode(my_yard()))
  expect not is_asking(tab) and tab.is_disabled("Undo")
  for present in [Yard.empty()] + Example.all.map(it => it.yard()) {
    for opening in Opening.all {
      tab.store(:local, "yard", json.encode(present))
      next = start(tab, opening)
      expect not is_asking(tab) and stored(tab) == next
    }
  }
}

test "keys don't reach the plan during the question, and Escape cancels it" {
  tab = open_yard(my_yard())
  select(tab, "Mine")
  choose_from_menu(tab, four_bays)

  // A click outside the question doesn't answer it, but may take the focus.
  if each(false, true) {
    tab.point_at(css("dialog"), -30.0, -30.0)
    tab.pointer_down()
    tab.pointer_up()
  }

  for key in ["delete", "backspace", "left", "d", "t", "ctrl+z"] { tab.press(key) }
  expect is_asking(tab)
  tab.press("escape")
  expect not is_asking(tab) and stored(tab) == my_yard() and tab.value("Name") == "Mine"
  tab.reload()
  expect verdict(tab) == mine_leaks
}

test "a yard that was saved on the way to an example opens again, with no question" {
  tab = open_yard(my_yard())
  choose_from_menu(tab, four_bays)
  tab.click("Save and replace")
  expect tab.downloads().size == 1 and tab.has_text(css(".verdict"), "4 tanks tried, all held")
  open_file(tab, tab.downloads()[0].text())
  expect not is_asking(tab) and verdict(tab) == mine_leaks
}

test "the first example is own work once it's changed, but a bad file still asks nothing" {
  tab = open_at_rest()
  tab.click("Raise 1 wall to 0.59 m")
  open_file(tab, "not a yard")
  expect tab.has_text(css(".toast"), "Nothing was changed") and not is_asking(tab)
  choose_from_menu(tab, "Start an empty yard")
  tab.click("Replace")
  expect verdict(tab) == "There are no tanks yet" and tab.downloads().is_empty()
  tab.click("Undo")
  expect tab.texts(css(".wall-height"))[3] == "0.59 m"
}

test "a drag that's under way when the question comes changes nothing" {
  tab = open_yard(my_yard())
  pull(tab, (200, 200), (250, 250))
  tab.press_in("Yard", "enter")
  tab.press_in(four_bays, "enter")
  tab.pointer_up()
  expect is_asking(tab) and stored(tab) == my_yard() and tab.is_disabled("Undo")
}

test "what another tab does during the question is saved too" {
  (first, second) = (open_yard(my_yard()), open_tab("/"))
  choose_from_menu(first, four_bays)
  second.click("Raise 4 walls to 0.59 m")
  raised = stored(second)
  first.click("Save and replace")
  expect json.try_decode<Yard>(first.downloads()[0].text()) == raised and raised != my_yard()
}
