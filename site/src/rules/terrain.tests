import ./helpers { block, bund, yard_of }

fn terrain_of(walls: [Item]) -> Terrain {
  yard = yard_of(walls)
  Terrain(Layout(yard), yard.items)
}

fn sills_of(walls: [Item]) -> List<(Int, Int, Int)> {
  terrain_of(walls).network.sills.map(sill => (Int(sill.a), Int(sill.b), Int(sill.height))).sorted()
}

test "a compartment is only as good as its lowest wall" {
  var walls = bund(0, 0, 600, 400, 90)
  walls[3].height = 40
  expect sills_of(walls) == [(0, 1, 40)]
  expect terrain_of(walls).lips(Crossing { from: 1, to: 0, height: 40 })
    == [Lip { rect: Rect { x: 600, y: 0, width: 20, depth: 400 }, direction: (1, 0) }]
}

test "a divider has a sill of its own, whether it's lower or higher than the outer walls" {
  for height in [30, 90, 120] {
    walls = bund(0, 0, 600, 400, 90) + [block(:wall, 200, -20, 20, 440, height)]
    expect sills_of(walls) == [(0, 1, 90), (0, 2, 90), (1, 2, height)]
  }
}

test "of two walls that stand back to back, the higher one holds" {
  var walls = bund(0, 0, 600, 400, 90)
  walls[3].height = 40
  expect sills_of(walls + [block(:wall, 620, -20, 20, 440, 70)]) == [(0, 1, 70)]
}

test "liquid gets out along the top of a low wall that plugs a gap" {
  sides = bund(0, 0, 600, 400, 90)[1..]
  north = [block(:wall, -20, -20, 220, 20, 90), block(:wall, 220, -20, 400, 20, 90)]
  expect sills_of(sides + north + [block(:wall, 200, -20, 20, 200, 30)]) == [(0, 1, 30)]
}

test "the top of a covered divider is counted once" {
  walls = bund(0, 0, 600, 400, 90) + [block(:wall, 200, -20, 20, 440, 30)]
  expect terrain_of(walls).network.basins[1..].sum(basin => basin.room(900_000)) == 21_600 - 240
}

test "a low wall behind a higher one is only covered once that one is" {
  inner = [block(:wall, 560, 0, 20, 400, 50), block(:wall, 580, 0, 20, 400, 10)]
  basin = terrain_of(bund(0, 0, 600, 400, 90) + inner).network.basins[1]
  expect basin.room(500_000) == 11_200
  expect basin.room(900_000) == 21_600 - 400 - 80
}
