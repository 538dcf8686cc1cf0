import ./helpers { block, tank, yard_of }

fn after(item: Item, grip: Grip, by: (Int, Int)) -> List<Int> {
  yard = yard_of([item])
  Rect { x, y, width, depth } = dragged(yard, yard.items[0], grip, by).items[0].rect
  [x, y, width, depth]
}

test "a drag goes to the nearest step, in either direction" {
  expect after(tank(0, 0, 100, 100), :whole, (26, -14)) == [30, -10, 100, 100]
}

test "a handle resizes a tank about its center, and a block from its corner" {
  expect after(tank(0, 0, 100, 100), :end, (20, 70)) == [-20, -20, 140, 140]
  expect after(block(:pump, 0, 0, 100, 50, 40), :end, (20, 70)) == [0, 0, 120, 120]
}

test "a wall's end only moves along it" {
  expect after(block(:wall, 0, 0, 300, 20, 40), :start, (50, 70)) == [50, 0, 250, 20]
  expect after(block(:wall, 0, 0, 20, 300, 40), :end, (50, 70)) == [0, 0, 20, 370]
}
