// Drags things that are small on the screen, by their middles and by their handles.
import test_tabs
import ./driving { drag, drawn, open_by_touch, open_yard, swipe, verdict }
import ./rules/helpers { bund, tank, yard_of }
import ./rules/item { Item }
import ./rules/yard { Yard }

with test_tabs

fn two_bunds(east: Int) -> Yard {
  yard_of(
    bund(0, 0, 400, 400, 50)
      + bund(east, 0, 1_000, 600, 100)
      + [Item { ..tank(100, 100, 200, 300), name: "T" }, tank(east + 150, 150, 300, 500)]
  )
}

test "a selected tank in a wide yard is moved by its middle, with a mouse" {
  tab = open_yard(two_bunds(7_000))
  drag(tab, (200, 200), (200, 200))
  drag(tab, (200, 200), (150, 200))
  expect drawn(tab, "T") == [50, 100, 200, 200] and verdict(tab) == "T would lose 1,425 L"
}

test "and so it is with a finger, on a phone" {
  tab = open_by_touch(two_bunds(1_400))
  swipe(tab, (200, 200), (200, 200))
  swipe(tab, (200, 200), (150, 200))
  expect drawn(tab, "T") == [50, 100, 200, 200] and verdict(tab) == "T would lose 1,425 L"
}
