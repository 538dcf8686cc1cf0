// Reads back what a print has.
import test_tabs { BrowserTab, css }
import ./driving { choose_from_menu, enter, open_yard }
import ./rules/helpers { bund, tank, yard_of }
import ./rules/item { Item }
import ./rules/yard { Yard }
import ./words { letter }

with test_tabs

// Each tank is in a bund of its own, and is 10 cm higher than the last.
fn leaking_tanks(count: Int) -> Yard {
  var items = List<Item>()
  for i in 0..count {
    (x, y) = (i % 6 * 600, i / 6 * 600)
    items.extend(bund(x, y, 400, 400, 50))
    items.push(Item { ..tank(x + 100, y + 100, 200, 300 + 10 * i), name: "T{i + 1}" })
  }

  yard_of(items)
}

fn rows(tab: BrowserTab) -> List<Text> { tab.texts(css(".ranking tbody tr")) }

test "a print of 30 tanks has 30 rows" {
  tab = open_yard(leaking_tanks(30))
  tab.set_printing(true)
  printed = rows(tab)
  expect printed.size == 30
  expect (printed[0], printed[29]) == ("T30 10,536 L escapes 1.16 m", "T1 1,425 L escapes 0.59 m")
}

fn names(tab: BrowserTab) -> List<Text> { tab.texts(css(".ranking td:first-child")) }

// It's printed as the browser's own command would, without a word to the page's menu.
fn check_print(tab: BrowserTab, expected: [Text]) {
  screen = tab.screen()
  tab.set_printing(true)
  expect names(tab) == expected and not tab.is_visible(css(".table-footer"))
  tab.set_printing(false)
  expect tab.screen() == screen
}

fn worst_first(count: Int) -> List<Text> { List.filled_by(count, i => "T{count - i}") }

test "a print lists every tank once, whichever page of the table is on the screen" {
  set_time_limit(2m)
  count = each(1, 25, 26, 30, 101)
  tab = open_yard(leaking_tanks(count))
  all = worst_first(count)
  for i, page in all.chunks(25) {
    if i > 0 { tab.click("Next page") }
    expect names(tab) == page and tab.is_visible(css(".table-footer")) == (count > 25)
    check_print(tab, all)
  }
}

test "a print lists every tank in the screen's order, with any number of rows to a page" {
  tab = open_yard(leaking_tanks(30))
  tab.type("Rows per page", "10")
  for _ in 0..2 { tab.click(css(".table-sort", text: "If it fails")) }
  expect names(tab) == worst_first(10).reversed()
  check_print(tab, worst_first(30).reversed())
}

test "a print lists every tank while a dialog is open, and leaves the dialog out" {
  tab = open_yard(leaking_tanks(30))
  if each(true, false) {
    tab.click("How it works")
  } else {
    choose_from_menu(tab, "Start an empty yard")
  }

  check_print(tab, worst_first(30))
  expect tab.is_visible(css("dialog"))
  tab.set_printing(true)
  expect not tab.is_visible(css("dialog"))
}

test "a print has the four figures, and each of 30 bunds with its working, open or not" {
  tab = open_yard(leaking_tanks(30))
  enter(tab, "Rain (mm)", "75")
  tab.click(css(".bund:first-of-type summary"))
  tab.set_printing(true)
  expect tab.texts(css(".figures li"))
    == ["Share of one tank 110%", "Share of all tanks 25%", "Rain 75 mm", "Freeboard 0.10 m"]
  expect tab.is_visible("Design check failed: 30 bunds fall short.")
  expect tab.texts(css(".bund h3 span")) == List.filled_by(30, i => "Bund {letter(30 - i)}")
  workings = tab.texts(css(".bund .working li")).chunks(4).map(it => it.join("; "))
  expect workings.size == 30
  expect workings[29]
    == "Room, below 0.10 m of freeboard 6,399 L; Rain, 75 mm on 16.00 m² −1,200 L; "
      + "Test leak, 110% of 9,424 L in this tank −10,367 L; Short 5,168 L"
  expect not tab.is_visible(css(".design :is(button, input, summary)"))
}
