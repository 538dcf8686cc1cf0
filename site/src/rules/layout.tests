import ./helpers { block, bund, floors, tank, yard_of }

fn floor_areas(items: [Item]) -> List<Int> { floors(yard_of(items)) }

test "four walls make a compartment, and three don't" {
  walls = bund(0, 0, 600, 400, 50)
  expect floor_areas(walls) == [240_000]
  expect floor_areas(walls[..3]) == [] and floor_areas([]) == []
}

test "a dividing wall takes up floor, and only divides if it goes all the way across" {
  walls = bund(0, 0, 600, 400, 50)
  expect floor_areas(walls + [block(:wall, 200, 0, 20, 400, 30)]) == [80_000, 152_000]
  expect floor_areas(walls + [block(:wall, 200, 0, 20, 399, 30)]) == [240_000 - 7_980]
}

test "a bund inside another is left out of its floor" {
  expect floor_areas(bund(0, 0, 900, 900, 20) + bund(100, 100, 160, 160, 90)) == [770_000, 25_600]
}

test "everything is counted in the compartment that it stands in, at its own height" {
  walls = bund(0, 0, 600, 400, 50) + [block(:wall, 200, 0, 20, 400, 30)]
  things = [
    block(:plinth, 220, 0, 200, 200, 30),
    tank(220, 0, 100, 200),
    block(:pump, 0, 0, 50, 40, 60),
    tank(700, 0, 100, 200),
  ]
  basins = Layout(yard_of(things + walls)).basins
  expect basins.map(basin => basin.solids.map(it => (it.id, it.area, it.base, it.top)))
    == [[(4, 7_854, 0, 200)], [(3, 2_000, 0, 60)], [(1, 40_000, 0, 30), (2, 7_854, 30, 230)]]
}

test "the outer walls leave out dividers, strays and other bunds" {
  others = [block(:wall, 200, -90, 20, 600, 90), block(:wall, 0, 900, 300, 20, 10)]
  yard = yard_of(bund(0, 0, 600, 400, 50) + others + bund(1_000, 500, 200, 200, 50))
  expect Layout(yard).outer_walls(yard.items, [1, 2]).map(wall => wall.id) == [1, 2, 3, 4]
}
