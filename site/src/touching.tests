// Types an entry, and then touches something else without pressing Enter.
import test_tabs { css }
import ./designing { one_short, result }
import ./driving { open_by_touch, select, swipe, verdict }
import ./rules/helpers { bund, tank, yard_of }
import ./rules/item { Item }
import ./rules/yard { Yard }

with test_tabs

const on_t = (300, 300)
const on_u = (750, 300)
const on_floor = (550, 100)

fn t_and_u() -> Yard {
  tanks = [
    Item { ..tank(150, 150, 300, 500), name: "T" },
    Item { ..tank(650, 200, 200, 300), name: "U" },
  ]
  yard_of(bund(0, 0, 1_000, 600, 100) + tanks)
}

test "a tank's typed height is taken when the plan is tapped, and is one step to undo" {
  set_time_limit(2m)
  tab = open_by_touch(t_and_u())
  swipe(tab, on_t, on_t)
  tab.type("Height (m)", "9")
  next = each(on_u, on_floor)
  swipe(tab, next, next)
  expect verdict(tab) == "T would lose 6,760 L" and result(tab) == one_short
  select(tab, "U")
  expect tab.value("Height (m)") == "3.00"
  tab.tap("Undo")
  select(tab, "T")
  expect tab.value("Height (m)") == "5.00" and tab.is_disabled("Undo")
}

test "a tool's typed height is the one that it builds to" {
  set_time_limit(2m)
  tab = open_by_touch(Yard.empty())
  tab.tap("Bund tool")
  tab.type("Height (m)", "0.3")
  swipe(tab, (800, 450), (800, 450))
  expect tab.texts(css(".wall-height")) == List.filled(4, "0.30 m")
}
