// Drags things that are small on the screen, by their middles and by their handles.
import json
import test_tabs { BrowserTab, css }
import ./driving { drag, drawn, open_yard, phone_width, pixel_of, select, swipe, verdict }
import ./rules/helpers { block, bund, tank, yard_of }
import ./rules/item { Item }
import ./rules/rect { Rect }
import ./rules/yard { Yard }

with test_tabs

fn two_bunds(east: Int) -> Yard {
  yard_of(
    bund(0, 0, 400, 400, 50)
      + bund(east, 0, 1_000, 600, 100)
      + [Item { ..tank(100, 100, 200, 300), name: "T" }, tank(east + 150, 150, 300, 500)]
  )
}

test "a selected tank in a wide yard is moved by its middle, with a mouse" {
  tab = open_yard(two_bunds(7_000))
  drag(tab, (200, 200), (200, 200))
  drag(tab, (200, 200), (150, 200))
  expect drawn(tab, "T") == [50, 100, 200, 200] and verdict(tab) == "T would lose 1,425 L"
}

test "and so it is with a finger, on a phone" {
  set_time_limit(2m)
  tab = open_yard(two_bunds(1_400), by_touch: true, width: phone_width)
  swipe(tab, (200, 200), (200, 200))
  swipe(tab, (200, 200), (150, 200))
  expect drawn(tab, "T") == [50, 100, 200, 200] and verdict(tab) == "T would lose 1,425 L"
}

// They're close together, with a wall just north of them and open ground to the south.
const crowd: List<Item> = [
  tank(0, 0, 200, 300),
  block(:pump, 220, 0, 120, 60, 60),
  block(:plinth, 360, 0, 100, 100, 30),
  block(:wall, 480, 0, 100, 20, 40),
]

// A wall that's far off sets the zoom.
fn open_crowd(by_touch: Bool, east: Int) -> BrowserTab {
  others = [block(:wall, -100, -40, 900, 20, 90), block(:wall, east, 0, 20, 1_000, 90)]
  yard = yard_of(crowd + others.map(it => Item { ..it, name: "Other" }))
  if by_touch { open_yard(yard, by_touch: true, width: phone_width) } else { open_yard(yard) }
}

// Where an item is drawn during a drag from a pixel of the plan, which is then given up.
fn during_drag(
  tab: BrowserTab,
  by_touch: Bool,
  item: Item,
  from: (F64, F64),
  by: (F64, F64),
) -> List<Int> {
  (plan, (x, y)) = (css("#plan"), from)
  if by_touch {
    tab.finger_down(plan, x, y)
    tab.finger_move(plan, x + by.0, y + by.1)
  } else {
    tab.point_at(plan, x, y)
    tab.pointer_down()
    tab.point_at(plan, x + by.0, y + by.1)
  }

  found = drawn(tab, item.name)
  tab.press("escape")
  if by_touch { tab.finger_up() } else { tab.pointer_up() }
  found
}

test "a drag from the middle moves anything, at any zoom, whatever is selected" {
  set_time_limit(5m)
  by_touch = each(false, true)
  tab = open_crowd(by_touch, each(900, 7_000, 19_000))
  for selected in crowd {
    for item in crowd {
      select(tab, selected.name)
      Rect { x, y, width, depth } = item.rect
      found =
        during_drag(tab, by_touch, item, pixel_of(tab, x + width / 2, y + depth / 2), (0.0, 20.0))
      expect (found[0], found[2], found[3]) == (x, width, depth) and found[1] > y
    }
  }
}

test "a drag from a handle resizes it, at any zoom" {
  set_time_limit(5m)
  by_touch = each(false, true)
  tab = open_crowd(by_touch, each(900, 7_000, 19_000))
  for item in crowd {
    tab.store(:local, "yard", json.encode(yard_of([item])))
    select(tab, item.name)
    (plan, knob) = (tab.bounding_box(css("#plan")), tab.bounding_box(css("[data-grip=end] .knob")))
    from = (knob.x + knob.width / 2.0 - plan.x, knob.y + knob.height / 2.0 - plan.y)
    expect during_drag(tab, by_touch, item, from, (20.0, 0.0))[2] > item.rect.width
  }
}
