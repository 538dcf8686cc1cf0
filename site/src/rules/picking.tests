import ./helpers { block, tank, yard_of }
import ./yards { obstructed_yard }

// From the closest zoom to the farthest.
const pixels = [0.25, 2.0, 11.0, 40.0, 125.0]

test "the middle of a thing holds that, or what's on top of it" (seed: Int) {
  yard = obstructed_yard(seed)
  for item in yard.items {
    hold = hold_at(yard, none, item.rect.center(), pixels[seed.floor_mod(pixels.size)])
    held = yard.find(hold?.id else panic("nothing is held")) else panic("it's not in the yard")
    is_crossing = (held.kind, item.kind) == (:wall, :wall) and held.rect.touches(item.rect)
    expect held == item or held.stands_on(item) or is_crossing
  }
}

test "no handle takes over a middle that's in sight, but for a knob on another wall" (seed: Int) {
  yard = obstructed_yard(seed)
  pixel = pixels[seed.floor_mod(pixels.size)]
  for item in yard.items {
    (middle, whole) = (item.rect.center(), Hold { id: item.id, grip: :whole })
    if hold_at(yard, none, middle, pixel) != whole { continue }
    for selected in yard.items {
      is_on_knob = handles(selected, pixel).any(it => distance(it.at, middle) < 6.0 * pixel)
      if item.kind == :wall and selected != item and is_on_knob { continue }
      expect hold_at(yard, selected, middle, pixel) == whole
    }
  }
}

test "a divider's knob can be held where it ends at the middle of a wall" {
  yard = yard_of([block(:wall, -500, -20, 1_000, 20, 90), block(:wall, -10, -20, 20, 500, 40)])
  ids = [0.0, 50.0, 100.0].map(x => hold_at(yard, yard.items[1], (x, -10.0), 10.0)?.id)
  expect ids == [2, 2, 1]
}

test "a press that's a little off a tiny tank still moves it, and one near its handle resizes it" {
  yard = yard_of([tank(-100, -100, 200, 300)])
  pixel = each(11.0, 125.0)
  grips = [-5.0, 5.0, 9.0, 29.0, 31.0].map(
    x => hold_at(yard, yard.items[0], (x * pixel, 0.0), pixel)?.grip
  )
  expect grips == [:whole, :whole, :end, :end, none]
}

test "a wall is held from a few pixels away, but not from the middle of a plinth beside it" {
  yard = yard_of([block(:wall, 0, -20, 900, 20, 90), block(:plinth, 0, 0, 100, 100, 30)])
  ids = [-90.0, -70.0, 10.0, 40.0].map(y => hold_at(yard, none, (50.0, y), 10.0)?.id)
  expect ids == [none, 1, 1, 2]
}
