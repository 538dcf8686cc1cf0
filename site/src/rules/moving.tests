import ./helpers { block, bund, tank, yard_of }
import ./layout { Layout }
import ./measure { with_measure }

fn floors(yard: Yard) -> List<Int> { Layout(yard).basins[1..].map(basin => basin.floor) }

test "moving an outer wall stretches the walls that end at it" {
  yard = yard_of(bund(0, 0, 600, 400, 50) + [block(:wall, 200, 0, 20, 400, 30)])
  expect floors(moved(yard, yard.items[0], 0, -100)) == [200 * 500, 380 * 500]
  expect floors(moved(yard, yard.items[1], 0, -100)) == [200 * 300, 380 * 300]
  expect floors(moved(yard, yard.items[2], -100, 0)) == [300 * 400, 380 * 400]
  expect floors(moved(yard, yard.items[3], 100, 0)) == [200 * 400, 480 * 400]
}

test "a divider slides along the walls that run past it" {
  yard = yard_of(bund(0, 0, 600, 400, 50) + [block(:wall, 200, -20, 20, 440, 30)])
  after = moved(yard, yard.items[4], 100, 0)
  expect floors(after) == [300 * 400, 280 * 400] and after.items[..4] == yard.items[..4]
}

test "a wall that's built in two lengths moves as one" {
  north = [block(:wall, -20, -20, 300, 20, 50), block(:wall, 280, -20, 340, 20, 70)]
  yard = yard_of(north + bund(0, 0, 600, 400, 50)[1..])
  expect floors(moved(yard, yard.items[0], 0, -100)) == [600 * 500]
}

test "a wall can't be pushed through a tank, or shrink its neighbors to nothing" {
  yard = yard_of(bund(0, 0, 600, 400, 50) + [tank(300, 0, 200, 300)])
  expect moved(yard, yard.items[3], -110, 0) fails Refusal.clash(_, _)
  expect moved(yard, yard.items[3], -630, 0) fails Refusal.flawed(_, :too_short)
}

test "a plinth carries its tank, but a tank leaves its plinth behind" {
  yard = yard_of([block(:plinth, 0, 0, 200, 200, 30), tank(50, 50, 100, 300)])
  expect moved(yard, yard.items[0], 500, 0).items.map(it => it.rect.x) == [500, 550]
  expect moved(yard, yard.items[1], 500, 0).items.map(it => it.rect.x) == [0, 550]
}

test "a wall that's been made thinner still takes its corners with it" {
  yard = yard_of(bund(0, 0, 600, 400, 50))
  thinned = with_measure(yard, yard.items[3], :thickness, 15)
  expect floors(moved(thinned, thinned.items[3], 100, 0)) == [700 * 400]
}

test "making a bund smaller doesn't open the one that shares its wall" {
  annex = bund(620, 100, 300, 200, 50)
  yard = yard_of(bund(0, 0, 600, 400, 50) + annex[..2] + annex[3..])
  expect floors(moved(yard, yard.items[0], 0, 200)) == [300 * 200, 600 * 200]
}

test "a wall that's made thinner stays joined to one that ends at its face" {
  yard = yard_of(bund(0, 0, 600, 400, 50) + [block(:wall, 200, 0, 20, 400, 30)])
  expect floors(with_measure(yard, yard.items[0], :thickness, 15)) == [200 * 405, 380 * 405]
}
