const cm = microns_per_cm

// It's 20 m², and has a 4 m² plinth that's 30 cm high, with a tank of 3 m² on it.
const bay = Basin {
  floor: 200_000,
  solids: [
    Solid { id: 1, area: 40_000, base: 0, top: 30 },
    Solid { id: 2, area: 30_000, base: 30, top: 130 },
  ],
}

test "only the part of a solid that's under the liquid takes up room" {
  expect bay.room(0) == 0
  expect bay.room(20 * cm) == 4_000 - 800
  expect bay.room(50 * cm) == 10_000 - 1_200 - 600
  expect bay.room(200 * cm) == 40_000 - 1_200 - 3_000
}

test "there's room above a low wall, once it's covered" {
  basin = Basin { floor: 200_000, ledges: [Ledge { area: 10_000, top: 40, rim: 40 }] }
  expect basin.room(40 * cm) == 8_000
  expect basin.room(50 * cm) == 10_000 + 100
}

test "part of a liter is never counted as room" {
  basin = Basin { floor: 10_000, solids: [Solid { id: 1, area: 1, base: 0, top: 9 }] }
  expect basin.room(1 * cm) == 9
}

test "the working has a line for each solid" {
  expect bay.working(50 * cm)
    == Working { over_floor: 10_000, over_walls: 0, taken: [1_200, 600], room: 8_200 }
}

test "a floor can be covered by a plinth, and again by what's on the plinth" {
  solids: List<Solid> = [
    Solid { id: 1, area: 40_000, base: 0, top: 30 },
    Solid { id: 2, area: 40_000, base: 30, top: 50 },
  ]
  expect [50, 60].map(it => Basin(40_000, solids).room(it * cm)) == [0, 400]
}
