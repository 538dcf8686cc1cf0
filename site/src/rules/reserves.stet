// Two walls of the same height can't tell a spill which way to go, so the page assumes the worse.
// This works out which that is.
import ./basin { microns_per_cm }
import ./network { Network, outside }

const unknown = Int.max_value()

// For each basin, the fewest liters that could be poured into it before any more would escape.
pub fn find_reserves(network: Network) -> List<Int> {
  claim result.size == network.basins.size

  drains = drain_heights(network)
  stored = stored_below(network, drains)

  // A basin shares its reserve with those that fill along with it. Then they overflow together.
  least_cost(network, (basin, height, beyond) => {
    if height < drains[basin] { return beyond }
    if height == drains[basin] { stored[basin] + beyond } else { unknown }
  })
}

// For each basin, how high it has to be filled for the liquid to find a way outside.
pub fn drain_heights(network: Network) -> List<Int> {
  claim result.size == network.basins.size and result[outside] <= 0
  claim every sill in network.sills {
    result[sill.a] <= max(sill.height, result[sill.b])
      and result[sill.b] <= max(sill.height, result[sill.a])
  }

  least_cost(network, (_, height, beyond) => max(height, beyond))
}

// The cheapest way outside from each basin. `step` gives the cost from a basin by way of a sill of
// some height, given the cost from the far side.
fn least_cost(network: Network, step: fn(Int, Int, Int) -> Int) -> List<Int> {
  var costs = List.filled(network.basins.size, unknown), has_changed = true
  costs[outside] = 0
  while has_changed {
    has_changed = false
    for sill in network.sills {
      for (from, to) in [(sill.a, sill.b), (sill.b, sill.a)] {
        if costs[to] == unknown { continue }
        cost = step(from, sill.height, costs[to])
        if cost < costs[from] { (costs[from], has_changed) = (cost, true) }
      }
    }
  }

  costs
}

// The liters in each basin when it starts to drain, and in all those that it covers a wall to
// reach. Those all drain at the same height, so they're added up once.
fn stored_below(network: Network, drains: [Int]) -> List<Int> {
  var stored = List.filled(drains.size, unknown)
  for start, height in drains {
    if stored[start] != unknown { continue }
    pool = network.pool_below(start, height)
    liters = pool.sum(basin => network.basins[basin].room(height * microns_per_cm))
    for basin in pool { stored[basin] = liters }
  }

  stored
}
