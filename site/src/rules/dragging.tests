import ./helpers { block, tank, yard_of }

fn after(item: Item, grip: Grip, by: (Int, Int)) -> List<Int> {
  yard = yard_of([item])
  Rect { x, y, width, depth } = dragged(yard, yard.items[0], grip, by).items[0].rect
  [x, y, width, depth]
}

test "a drag goes to the nearest step, in either direction" {
  expect after(tank(0, 0, 100, 100), :whole, (26, -14)) == [30, -10, 100, 100]
}

test "a handle resizes a tank about its center, and a block from its corner" {
  expect after(tank(0, 0, 100, 100), :end, (20, 70)) == [-20, -20, 140, 140]
  expect after(block(:pump, 0, 0, 100, 50, 40), :end, (20, 70)) == [0, 0, 120, 120]
}

test "a wall's end only moves along it" {
  expect after(block(:wall, 0, 0, 300, 20, 40), :start, (50, 70)) == [50, 0, 250, 20]
  expect after(block(:wall, 0, 0, 20, 300, 40), :end, (50, 70)) == [0, 0, 20, 370]
}

test "the middle length of a wall only goes sideways, if the wall is joined at its end" {
  lengths = [0, 200, 400].map(x => block(:wall, x, 0, 200, 20, 40))
  yard = yard_of(lengths + [block(:wall, 0, 0, 20, 300, 40)])
  expect dragged(yard, yard.items[1], :whole, (50, -30)).items.map(it => (it.rect.x, it.rect.y))
    == [(0, -30), (200, -30), (400, -30), (0, -30)]
}
