// How far the design check's leak gets before any of it leaves a bund.
import ./basin { microns_per_cm }
import ./network { Network, Sill, outside }
import ./tie { Tie }

// This many cm² × mm of rain make a liter.
pub const rain_per_liter = 10_000

// The same compartments, with every way out lower by the freeboard, down to nothing.
pub fn lowered(network: Network, freeboard: Size) -> Network {
  claim result.basins == network.basins and result.sills.size == network.sills.size
  claim every i, sill in network.sills {
    spec drop = if sill.a == outside or sill.b == outside { freeboard } else { 0 }
    (result.sills[i].a, result.sills[i].b) == (sill.a, sill.b)
      and result.sills[i].height == max(0, sill.height - drop)
  }

  sills = network.sills.map(sill => if sill.a == outside or sill.b == outside {
    Sill { ..sill, height: max(0, sill.height - freeboard) }
  } else {
    sill
  })

  Network { ..network, sills }
}

// For a leak in each basin, the compartments on its way out. Each of them fills to its height in
// `drains`. At a tie, they're the ones that leave the least room after the rain.
pub fn worst_reaches(network: Network, drains: [Int], rain: Int) -> List<List<Int>> {
  costs = List.filled_by(drains.size, at => {
    basin = network.basins[at]
    basin.room(drains[at] * microns_per_cm) * rain_per_liter - basin.catchment() * rain
  })

  // Liquid that drops to a lower level never comes back, so the lowest levels are settled first.
  var reaches = List.filled(drains.size, List<Int>())
  for level in Set.of(drains[1..]).keys().sorted() {
    pools = pools_at(network, drains, level)
    var links = List.filled(pools.size, List<Int>()), beyond = copy links
    for pool, basins in pools {
      for to in ways_from(network, basins, level) {
        match pools.find_where(it => it.has(to)) {
          some(next) => links[pool].push(next)
          none => beyond[pool].push(to)
        }
      }
    }

    exits = beyond.map(basins => basins.map(to => (reaches[to].sum(it => costs[it]), to)).min())
    tie = Tie {
      costs: pools.map(basins => basins.sum(it => costs[it])),
      links,
      exits: exits.map(exit => exit.map(it => it.0)),
    }

    for pool, course in tie.courses() {
      (_, onward) = exits[course.exit] else panic("a course has no exit")
      reach = course.pools.flat_map(it => pools[it]) + copy reaches[onward]
      for basin in pools[pool] { reaches[basin] = reach }
    }
  }

  reaches
}

// The compartments that drain at this level, in groups that cover the walls between them.
fn pools_at(network: Network, drains: [Int], level: Int) -> List<List<Int>> {
  var pools = List<List<Int>>()
  for start in 1..drains.size {
    if drains[start] != level or pools.any(pool => pool.has(start)) { continue }
    pools.push(network.pool_below(start, level))
  }

  pools
}

// The basins that are next to these, over a wall that's no higher than `height`.
fn ways_from(network: Network, basins: [Int], height: Int) -> List<Int> {
  var reached = List.filled(network.basins.size, false)
  for basin in basins { reached[basin] = true }
  Set.of(network.ways_out(reached).filter(it => it.height <= height).map(it => Int(it.to))).keys()
}
