import ./helpers { block, bund, tank, yard_of }

fn ranking(items: [Item]) -> List<(Int, Int, Int)> {
  Survey(yard_of(items)).trials.map(it => (it.tank.id, it.spill.escaped, it.spare))
}

test "the worst tank needn't be the biggest, nor the first" {
  tanks = [tank(0, 0, 200, 300), tank(1_000, 0, 100, 300)]
  walls = bund(0, 0, 600, 400, 50) + bund(1_000, 0, 200, 200, 50)
  expect ranking(tanks + walls) == [(2, 2_356 - 1_999, 0), (1, 0, 11_999 - 9_424)]
}

test "if every tank is held, the worst is the one with the least to spare" {
  // Each fails into 24 m² × 0.5 m, less half a meter of the other.
  tanks = [tank(0, 0, 100, 300), tank(300, 0, 200, 300)]
  expect ranking(tanks + bund(0, 0, 600, 400, 50))
    == [(2, 0, 11_606 - 9_424), (1, 0, 10_428 - 2_356)]
}

test "a tank that's raised above the spill drains dry, and its plinth still takes up room" {
  items = [tank(0, 0, 200, 300), block(:plinth, 0, 0, 300, 300, 60)] + bund(0, 0, 600, 400, 50)
  spill = Survey(yard_of(items)).trials[0].spill
  expect (spill.held, spill.in_tank, spill.escaped) == ([0, 7_500], 0, 1_924)
}

test "an empty tank spills nothing, even with no wall around it" {
  expect ranking([Item { ..tank(0, 0, 200, 300), percent_full: 0 }]) == [(1, 0, 0)]
  expect ranking([]) == []
}

test "an empty tank isn't the worst for having no room to spare" {
  tanks = [Item { ..tank(900, 0, 200, 300), percent_full: 0 }, tank(0, 0, 200, 300)]
  expect ranking(tanks + bund(0, 0, 600, 400, 50)).map(it => it.0) == [2, 1]
}

test "the largest tank in the largest bund is worked out to the liter" {
  items = [tank(-19_000, -19_000, 38_000, 3_000)] + bund(-19_900, -19_900, 39_800, 39_800, 1_000)
  expect ranking(items)[0].1 == items[0].contents() - 1_584_040_000
}

test "a leak that's partway through has the rest still in its tank" {
  survey = Survey(yard_of([tank(0, 0, 200, 300)] + bund(0, 0, 600, 400, 20)))
  trial = survey.trials[0]
  expect survey.partway(trial, 0).in_tank == 9_424
  expect survey.partway(trial, 500).escaped == 0
  expect survey.partway(trial, 1_000) == trial.spill
}

test "a gap behind a wall is filled by the overflow, and not out of the compartment before it" {
  // The tank's 8 m² hold 5,599 liters at 70 cm. The 14 m² to the west hold 2,800 at 20 cm, and the
  // last 73 liters go over a wall of that height, into a gap that has room for 152.
  walls = bund(0, 0, 610, 400, 90) + [
    block(:wall, 350, 0, 20, 400, 20),
    block(:wall, 370, 0, 20, 400, 1),
    block(:wall, 390, 0, 20, 400, 70),
  ]
  spill =
    Survey(yard_of(walls + [Item { ..tank(410, 0, 200, 310), percent_full: 87 }])).trials[0].spill
  expect (spill.held, spill.in_tank) == ([0, 2_873, 3_400], 2_199)
}

test "a wall that's far away doesn't change the way that a spill goes" {
  // The tank is southwest, and only the southeast bay has a low outer wall. The spill gets there
  // round the end of the high divider, so its own 6 m² fill to 0.40 m, and the last to 0.20 m.
  walls = bund(0, 0, 620, 420, 90)[..3] + [
    block(:wall, 620, -20, 20, 240, 90),
    block(:wall, 620, 220, 20, 220, 20),
    block(:wall, 0, 200, 620, 20, 40),
    block(:wall, 300, 0, 20, 200, 90),
    block(:wall, 300, 220, 20, 200, 90),
  ]
  stray = block(:wall, 5_000, each(210, 5_000), 300, 20, 10)
  expect ranking([tank(0, 220, 200, 300), stray] + walls) == [(1, 9_424 - 3_599, 0)]
}

test "a spill may be sent along the top of a wall, where that's the worse way" {
  // It's the yard above, with north and south swapped.
  walls = bund(0, 0, 620, 420, 90)[..3] + [
    block(:wall, 620, -20, 20, 220, 20),
    block(:wall, 620, 200, 20, 240, 90),
    block(:wall, 0, 200, 620, 20, 40),
    block(:wall, 300, 0, 20, 200, 90),
    block(:wall, 300, 220, 20, 200, 90),
  ]
  expect ranking([tank(0, 0, 200, 300)] + walls) == [(1, 9_424 - 3_599, 0)]
}

test "a divider is crossed directly, even if its end is open to a third compartment" {
  // The high walls only meet the divider at its corners. The tank's 12 m² fill to 0.40 m, and the
  // 12 m² across the divider to 0.10 m. The compartment to the north stays dry.
  walls = bund(0, 0, 620, 620, 90)[..3] + [
    block(:wall, 620, -20, 20, 240, 90),
    block(:wall, 620, 220, 20, 420, 10),
    block(:wall, 0, 200, 300, 20, 90),
    block(:wall, 320, 200, 300, 20, 90),
    block(:wall, 300, 220, 20, 400, 40),
  ]
  expect ranking([tank(0, 220, 200, 300)] + walls) == [(1, 9_424 - 5_999, 0)]
}

test "a spill gets out at the open end of a divider, whichever side of it the tank is on" {
  // The north wall stops on each side of a divider of 0.40 m, whose top runs through to the
  // outside. So the tank has its own 12 m² × 0.40 m, and the 12 m² across the divider save nothing.
  walls = bund(0, 0, 620, 400, 90)[1..] + [
    block(:wall, -20, -20, 320, 20, 90),
    block(:wall, 320, -20, 320, 20, 90),
    block(:wall, 300, -20, 20, 440, 40),
  ]
  expect ranking([tank(each(0, 420), 0, 200, 300)] + walls) == [(1, 9_424 - 4_799, 0)]
}

test "a divider is crossed directly, even if another wall is in line with its middle" {
  // It's the yard with the third compartment, and a buttress against the outside of its south wall.
  walls = bund(0, 0, 620, 620, 90)[..3] + [
    block(:wall, 620, -20, 20, 240, 90),
    block(:wall, 620, 220, 20, 420, 10),
    block(:wall, 0, 200, 300, 20, 90),
    block(:wall, 320, 200, 300, 20, 90),
    block(:wall, 300, 220, 20, 400, 40),
    block(:wall, 310, 640, 20, 100, 90),
  ]
  expect ranking([tank(0, 220, 200, 300)] + walls) == [(1, 9_424 - 5_999, 0)]
}

test "a spill that drops onto a lower wall gets out at that wall's open end" {
  // A wall of 0.30 m stands behind the divider, and runs through to the outside. So the tank has
  // its own 12 m² × 0.40 m, and what's beyond saves nothing.
  walls = bund(0, 0, 620, 400, 90)[1..] + [
    block(:wall, -20, -20, 340, 20, 90),
    block(:wall, 340, -20, 300, 20, 90),
    block(:wall, 300, 0, 20, 400, 40),
    block(:wall, 320, -20, 20, 420, 30),
  ]
  expect ranking([tank(0, 0, 200, 300)] + walls) == [(1, 9_424 - 4_799, 0)]
}

test "where equal dividers cross, a spill doesn't skip to the bay that's diagonal" {
  // Only the southeast bay has a low outer wall. The tank's 6 m² and those next door fill to
  // 0.40 m first.
  walls = bund(0, 0, 620, 420, 90)[..3] + [
    block(:wall, 620, -20, 20, 240, 90),
    block(:wall, 620, 220, 20, 220, 20),
    block(:wall, 0, 200, 620, 20, 40),
    block(:wall, 300, 0, 20, 420, 40),
  ]
  expect ranking([tank(0, 0, 200, 300)] + walls) == [(1, 9_424 - 5_999, 0)]
}
