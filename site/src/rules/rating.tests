import ./basin { Solid }
import ./helpers { network_of, tank }
import ./network { Sill }

test "a test leak is the greater share, of the tanks that are no larger, however full they are" {
  (day, vat) =
    (Item { ..tank(0, 0, 200, 300), percent_full: each(0, 50, 100) }, tank(0, 0, 300, 500))
  tanks = [day] + List.filled(6, vat)
  expect test_leak(day, tanks, Figures {})
    == TestLeak { liters: 10_367, share: :one_tank, capacity: 9_424 }
  expect test_leak(vat, tanks, Figures {})
    == TestLeak { liters: 55_371, share: :all_tanks, capacity: 221_482 }
}

fn room_and_rain(network: Network, figures: Figures, basin: Size) -> (Int, Int) {
  leak = Leak { tank: Solid { id: 1, area: 0, base: 0, top: 0 }, basin, liters: 0 }
  rating = ratings(network, figures, [leak])[0]
  (rating.room, rating.rain)
}

test "a divider that ties with the way out is crossed just if it brings more rain than room" {
  sills = [
    Sill { a: 0, b: 1, height: 30 },
    Sill { a: 0, b: 2, height: 30 },
    Sill { a: 1, b: 2, height: 20 },
  ]
  network = network_of([10, 30], sills)
  expect room_and_rain(network, Figures { rain: 199 }, 1) == (2_000, 1_990)
  expect room_and_rain(network, Figures { rain: 201 }, 1) == (8_000, 8_040)
}

test "a way out goes down to nothing, and the rain on the way to it still counts" {
  sills = [
    Sill { a: 0, b: 1, height: 90 },
    Sill { a: 0, b: 2, height: 5 },
    Sill { a: 1, b: 2, height: 20 },
  ]
  network = network_of([10, 30], sills)
  expect room_and_rain(network, Figures { rain: 10 }, 1) == (2_000, 400)
  expect room_and_rain(network, Figures { rain: 10 }, 2) == (0, 300)
}

// Tries every choice at every tie, and gives the least room after rain when the first drop leaves.
fn least_left(floors: [Int], sills: [Sill], figures: Figures, depths: Map<Int, Int>) -> Int {
  ways = sills
    .filter(sill => depths.has(sill.a) != depths.has(sill.b))
    .map(
      sill => (
        if sill.a == 0 { max(0, sill.height - figures.freeboard) } else { Int(sill.height) },
        if depths.has(sill.a) { sill.b } else { sill.a },
      )
    )

  (lowest, _) = ways.min() else panic("no walls")
  filled = Map.of(depths.keys(), basin => (basin, max(depths[basin], lowest)))
  var least = Int.max_value()
  for (_, next) in ways.filter(it => it.0 == lowest) {
    var onward = copy filled
    onward[next] = 0
    least = min(
      least,
      if next == 0 {
        filled.keys().sum(it => floors[it - 1] * (filled[it] * 10 - figures.rain))
      } else {
        least_left(floors, sills, figures, onward)
      },
    )
  }

  least
}

type Few = Int where 0 <= it <= 3

test "no way of settling ties leaves less to spare" (
  sizes: [Few; 5],
  heights: [Few; 15],
  wet: Few,
) {
  floors = sizes.map(size => 1 + size * size)
  figures = Figures { rain: 150 * wet, freeboard: each(0, 10, 20) }
  var sills = List<Sill>()
  for b in 1..=5 {
    for a in 0..b {
      height = heights[b * (b - 1) / 2 + a]
      if a == outside or height > 0 { sills.push(Sill { a, b, height: 10 + 10 * height }) }
    }
  }

  for start in 1..=5 {
    (room, rain) = room_and_rain(network_of(floors, sills), figures, start)
    expect room - rain == least_left(floors, sills, figures, Map.of([start], it => (it, 0)))
  }
}
