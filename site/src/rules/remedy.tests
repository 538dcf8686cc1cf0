import ./helpers { block, bund, tank, yard_of }

fn height_needed(items: [Item]) -> Int? {
  yard = yard_of(items)
  survey = Survey(yard)
  if survey.trials[0].spill.escaped == 0 { return deepest_cut(yard, survey)?.height }
  remedies(yard, survey)[0]?.height
}

test "the height is the same whether the walls are now too low or too high" {
  // 9,424 liters over 24 m² are 39.3 cm deep.
  expect height_needed([tank(0, 0, 200, 300)] + bund(0, 0, 600, 400, each(10, 39, 40, 200))) == 40
}

test "the other tanks and the plinths push the height up" {
  // 9.424 m³ and a plinth of 1.2 m³ spread over 24 m² less a tank of 3.14 m², 50.9 cm deep.
  things = [
    tank(0, 0, 200, 300),
    Item { ..tank(200, 0, 200, 300), percent_full: 10 },
    block(:plinth, 400, 0, 200, 200, 30),
  ]
  expect height_needed(things + bund(0, 0, 600, 400, 20)) == 51
}

test "the outer walls have to be higher than a divider that the spill must cross" {
  // The tank's own 8 m² hold 5,600 liters at 70 cm, and the rest lies shallow next door.
  walls = bund(0, 0, 600, 400, 20) + [block(:wall, 200, 0, 20, 400, 70)]
  expect height_needed([tank(0, 0, 200, 300)] + walls) == 71
}

test "no height helps a bund that has a gap in it" {
  expect height_needed([tank(0, 0, 200, 300)] + bund(0, 0, 600, 400, 50)[1..]) is none
}

test "only the low outer walls of the tank's own bund are raised" {
  var walls = bund(0, 0, 600, 400, 20) + [block(:wall, 400, 0, 20, 400, 10)]
  walls[0].height = 90
  yard = yard_of(walls + bund(900, 0, 100, 100, 15) + [tank(0, 0, 200, 300)])
  survey = Survey(yard)
  fix = remedies(yard, survey)[0] else panic("no remedy")
  expect fix.applied_to(yard).map(it => it.height) == [90, 40, 40, 40, 10, 15, 15, 15, 15, 300]
}

test "a low wall isn't raised if a high one stands right behind it" {
  yard =
    yard_of(bund(0, 0, 600, 400, 20) + [block(:wall, 620, -20, 20, 440, 90), tank(0, 0, 200, 300)])
  survey = Survey(yard)
  fix = remedies(yard, survey)[0] else panic("no remedy")
  expect fix.low_walls(yard).map(wall => wall.id) == [1, 2, 3]
}

test "the height allows for a wall that cuts off a compartment as it's raised" {
  // The wall east of the tank is an outer wall farther south. From 0.40 to 0.49 m it lets the
  // spill into 24 m², which is enough. From 0.50 m, the 15,708 liters go west instead, and have
  // only 20.8 m², less 400 liters for the divider.
  var own = bund(-120, 0, 520, 400, 90)[..3] + [block(:wall, -20, 0, 20, 400, 50)]
  own[2].height = 20
  east = bund(420, 0, 300, 800, 20)
  expect height_needed([tank(0, 0, 200, 500)] + own + east) == 78
}

test "a bund inside another gets the height of the outermost walls" {
  // The inner 8 m² hold 5,599 liters at 70 cm, and the rest is 4.3 cm deep on the 89.44 m² around.
  inner = [tank(0, 0, 200, 300)] + bund(0, 0, 200, 400, 70)
  expect height_needed(inner + bund(-100, -100, 1_000, 1_000, each(2, 50))) == 5
}

test "a tank sets the height from another bund that shares only a length of wall" {
  // One north wall runs along both. The worst tank's 2,356 liters are 58.9 cm deep on 4 m², and the
  // other's 94,248 are 94.2 cm deep on 100 m².
  walls = [block(:wall, -20, -20, 1_640, 20, 100)]
    + bund(0, 0, 200, 200, 100)[1..]
    + bund(600, 0, 1_000, 1_000, 100)[1..]
  yard = yard_of([tank(0, 0, 100, 300), tank(600, 0, 400, 750)] + walls)
  staying = Staying { higher: false, inner: false, lower: [] }
  expect deepest_cut(yard, Survey(yard))
    == Cut { height: 95, walls: [3, 4, 5, 6], staying, set_by: yard.items[1] }
}

test "of two tanks that would lose alike, the height is set by the one that would be the worst" {
  yard = yard_of([tank(300, 0, 200, 300), tank(0, 0, 200, 300)] + bund(0, 0, 600, 400, 90))
  expect deepest_cut(yard, Survey(yard))?.set_by == yard.items[0]
}
