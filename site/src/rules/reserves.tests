import ./basin { Solid }
import ./helpers { network_of }
import ./network { Sill }
import ./spill { Leak, pour }

fn escaped_from(network: Network, liters: Size) -> Int {
  leak = Leak { tank: Solid { id: 1, area: 0, base: 0, top: 0 }, basin: 1, liters }
  pour(network, leak, find_reserves(network)).escaped
}

test "a divider that's as high as the outer wall doesn't save a spill" {
  sills = [
    Sill { a: 1, b: 2, height: 50 },
    Sill { a: 0, b: 1, height: 50 },
    Sill { a: 0, b: 2, height: 50 },
  ]
  expect escaped_from(network_of([10, 10], sills), 6_000) == 1_000
}

test "of two equal walls, a spill takes the one that lets it out sooner" {
  // The third bay has the higher outer wall, but is so small that it's the worse way to go.
  sills = [
    Sill { a: 0, b: 1, height: 100 },
    Sill { a: 1, b: 2, height: 80 },
    Sill { a: 1, b: 3, height: 80 },
    Sill { a: 0, b: 2, height: 30 },
    Sill { a: 0, b: 3, height: 40 },
  ]
  expect escaped_from(network_of([10, 50, 1], sills), 9_000) == 9_000 - 8_000 - 400
}

// Tries every choice at every tie, and gives the least that's stored when the first drop escapes.
fn least_stored(floors: [Int], sills: [Sill], depths: Map<Int, Int>) -> Int {
  ways = sills.filter(sill => depths.has(sill.a) != depths.has(sill.b))
  lowest = ways.map(sill => sill.height).min() else panic("no walls")
  filled = Map.of(depths.keys(), basin => (basin, max(depths[basin], lowest)))
  var least = Int.max_value()
  for sill in ways.filter(it => it.height == lowest) {
    next = if filled.has(sill.a) { sill.b } else { sill.a }
    if next == outside {
      return filled.keys().sum(it => floors[it - 1] * filled[it] * 10)
    }

    var onward = copy filled
    onward[next] = 0
    least = min(least, least_stored(floors, sills, onward))
  }

  least
}

type Few = Int where 0 <= it <= 3

test "no way of settling ties lets more escape" (sizes: [Few; 5], heights: [Few; 15]) {
  floors = sizes.map(size => 1 + size * size)
  var sills = List<Sill>(), pair = 0
  for b in 1..=5 {
    for a in 0..b {
      // The tank's own bay has a high outer wall, so that the ties between the others matter.
      if a == outside or heights[pair] > 0 {
        sills.push(Sill { a, b, height: if pair == 0 { 50 } else { 10 + 10 * heights[pair] } })
      }

      pair += 1
    }
  }

  least = least_stored(floors, sills, Map.of([1], basin => (basin, 0)))
  expect escaped_from(network_of(floors, sills), 100_000) == 100_000 - least
}
