import ./helpers { block, bund, tank, yard_of }

// Each bund's compartments, and the ids of its tanks.
fn sorted_out(items: [Item]) -> List<Text> {
  yard = yard_of(items)
  enclosures(yard, Layout(yard))
    .map(it => "{spaced(it.compartments)}: {spaced(it.tanks.map(tank => tank.id))}")
}

fn spaced(numbers: [Int]) -> Text { numbers.map(it => "{it}").join(" ") }

const site_wall = bund(-500, -500, 3_000, 2_000, 30)

test "compartments that share a divider are one bund, however high it is" {
  walls = bund(0, 0, 600, 400, 50) + [block(:wall, 300, 0, 20, 400, each(10, 50, 150))]
  expect sorted_out([tank(400, 0, 100, 100), tank(0, 0, 100, 100)] + walls) == ["1 2: 1 2"]
}

test "a tank belongs to the innermost bund, and one with no tanks of its own isn't listed" {
  walls = site_wall + bund(-200, -200, 1_000, 1_000, 30) + bund(0, 0, 400, 400, 50)
  (inner, outer) = (tank(0, 0, 100, 100), tank(1_500, 0, 100, 100))
  expect sorted_out([inner] + walls) == ["3: 1"]
  expect sorted_out([inner, outer, tank(-900, 0, 100, 100)] + walls) == ["3: 1", "1: 2"]
}

test "a bund that touches the walls around it, even by a corner, is part of theirs" {
  (gap, expected) = each((0, "1 2: 1"), (1, "2: 1"))
  spur = each(block(:wall, -500, 0, 480 - gap, 20, 5), block(:wall, -500, -40, 480 - gap, 20, 5))
  expect sorted_out([tank(0, 0, 100, 100), spur] + site_wall + bund(0, 0, 400, 400, 50))
    == [expected]
}

test "bunds that share only a length of wall are apart, inside a site wall too" {
  walls = [block(:wall, -20, -20, 1_040, 20, 50)]
    + bund(0, 0, 200, 200, 50)[1..]
    + bund(600, 0, 400, 400, 50)[1..]
  items = [tank(0, 0, 100, 100), tank(600, 0, 100, 100)] + walls
  expect sorted_out(items) == ["1: 1", "2: 2"]
  expect sorted_out(items + site_wall) == ["2: 1", "3: 2"]
}

test "a bund that stands in the crook of another isn't part of it" {
  corner = bund(0, 0, 1_000, 200, 50) + bund(0, 220, 200, 780, 50)
  tanks = [tank(0, 0, 100, 100), tank(500, 500, 100, 100), tank(300, 300, 100, 100)]
  expect sorted_out(tanks + corner + bund(500, 500, 200, 200, 50)) == ["1 2: 1", "3: 2"]
}
