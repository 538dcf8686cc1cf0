// Reads back what a print has.
import test_tabs { BrowserTab, css }
import ./driving { open_yard }
import ./rules/helpers { bund, tank, yard_of }
import ./rules/item { Item }
import ./rules/yard { Yard }

with test_tabs

// Each tank is in a bund of its own, and is 10 cm higher than the last.
fn leaking_tanks(count: Int) -> Yard {
  var items = List<Item>()
  for i in 0..count {
    (x, y) = (i % 6 * 600, i / 6 * 600)
    items.extend(bund(x, y, 400, 400, 50))
    items.push(Item { ..tank(x + 100, y + 100, 200, 300 + 10 * i), name: "T{i + 1}" })
  }

  yard_of(items)
}

fn rows(tab: BrowserTab) -> List<Text> { tab.texts(css(".ranking tbody tr")) }

test "a print of 30 tanks has 30 rows" {
  tab = open_yard(leaking_tanks(30))
  tab.set_printing(true)
  printed = rows(tab)
  expect printed.size == 30
  expect (printed[0], printed[29]) == ("T30 10,536 L escapes 1.16 m", "T1 1,425 L escapes 0.59 m")
}
