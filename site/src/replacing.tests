// Opens another yard over the one that's there.
import test_tabs { css }
import ./driving { choose_from_menu, open_yard, select, verdict }
import ./rules/helpers { bund, tank, yard_of }
import ./rules/item { Item }
import ./rules/yard { Yard }

with test_tabs

const four_bays = "Example: Four bays that hold"
const mine_leaks = "Mine would lose 1,425 L"

fn my_yard() -> Yard {
  yard_of(bund(0, 0, 400, 400, 50) + [Item { ..tank(100, 100, 200, 300), name: "Mine" }])
}

test "a look at an example and a reload don't lose a yard" {
  tab = open_yard(my_yard())
  choose_from_menu(tab, four_bays)
  tab.reload()
  expect verdict(tab) == mine_leaks
}
