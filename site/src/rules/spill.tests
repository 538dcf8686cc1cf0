import ./basin { Basin }

const cm = 10_000
const equal_reserves = [0; 4]

// The tank takes 2 m² of the first bay's 10, and the others are empty, with 5 m² and 20 m².
const tank = Solid { id: 1, area: 20_000, base: 0, top: 2_000 }

fn three_bays(sills: List<Sill>) -> Network {
  bays = [Basin(100_000, [tank]), Basin(50_000, []), Basin(200_000, [])]
  Network { basins: [Basin(0, [])] + bays, sills }
}

// The bays are in a row, inside an outer wall of 1 m.
fn leak_into_row(liters: Size, first_wall: Size, second_wall: Size) -> Spill {
  network = three_bays([
    Sill { a: 0, b: 1, height: 100 },
    Sill { a: 0, b: 2, height: 100 },
    Sill { a: 0, b: 3, height: 100 },
    Sill { a: 1, b: 2, height: first_wall },
    Sill { a: 2, b: 3, height: second_wall },
  ])
  pour(network, Leak { tank, basin: 1, liters }, equal_reserves)
}

test "a small leak stays put, and stands as high in the tank as around it" {
  spill = leak_into_row(3_000, 50, 80)
  expect (spill.held, spill.in_tank, spill.escaped) == ([0, 2_400, 0, 0], 600, 0)
  expect spill.levels == [0, 30 * cm, 0, 0] and spill.crossings.is_empty()
}

test "a compartment that's exactly full doesn't overflow, and one more liter does" {
  expect leak_into_row(5_000, 50, 80).crossings.is_empty()
  spill = leak_into_row(5_001, 50, 80)
  expect spill.held == [0, 4_000, 1, 0]
  expect spill.crossings == [Crossing { from: 1, to: 2, height: 50 }]
}

test "two compartments rise together once the wall between them is covered" {
  spill = leak_into_row(9_000, 50, 80)
  expect spill.levels == [0, 60 * cm, 60 * cm, 0]
  expect (spill.held, spill.in_tank) == ([0, 4_800, 3_000, 0], 1_200)
}

test "a spill runs on down over a lower wall before it backs up" {
  spill = leak_into_row(11_000, 80, 20)
  expect spill.levels == [0, 80 * cm, 20 * cm, 10 * cm]
  expect spill.held == [0, 6_400, 1_000, 2_000]
}

test "what doesn't fit below the outer wall escapes" {
  spill = leak_into_row(36_000, 50, 80)
  expect (spill.held, spill.in_tank, spill.escaped) == ([0, 8_000, 5_000, 20_000], 2_000, 1_000)
}

test "a compartment behind a wall that's higher than the outer one is no help" {
  spill = leak_into_row(16_000, 50, 120)
  expect (spill.held, spill.in_tank, spill.escaped) == ([0, 8_000, 5_000, 0], 2_000, 1_000)
}

test "a tank with no wall around it loses everything" {
  spill = pour(three_bays([]), Leak { tank, basin: outside, liters: 700 }, equal_reserves)
  expect (spill.held, spill.in_tank, spill.escaped) == ([0, 0, 0, 0], 0, 700)
}
