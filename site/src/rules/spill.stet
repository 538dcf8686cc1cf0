// Where a leak ends up once it has stopped moving.
import ./basin { Solid, free_liters, submerged }
import ./network { Crossing, Network, Sill, outside }

// A tank that has split at its base, the basin that it stands in, and what it had in it.
pub data Leak { tank: Solid, basin: Size, liters: Size }

// `levels` and `held` have an entry for each basin, in micrometers and in liters.
pub data Spill {
  levels: List<Int>,
  held: List<Int>,
  in_tank: Int,
  escaped: Int,
  crossings: List<Crossing> = [],
}

// Every liter is in a compartment, in the failed tank or escaped, and none is counted twice.
pub spec fn accounts_for(spill: Spill, liters: Int) -> Bool {
  spill.held.sum() + spill.in_tank + spill.escaped == liters
    and spill.in_tank >= 0
    and spill.escaped >= 0
    and every held in spill.held { held >= 0 }
}

// No compartment is given liquid that would have to be inside something that stands there.
pub spec fn has_room(network: Network, spill: Spill) -> Bool {
  spill.levels.size == network.basins.size
    and spill.held.size == network.basins.size
    and every i in 0..spill.held.size {
      spill.held[i] <= free_liters(network.basins[i], spill.levels[i])
    }
}

// Liquid never stands above a wall unless it's just as high on the other side, and it never stands
// outside at all.
pub spec fn is_at_rest(network: Network, levels: [Int]) -> Bool {
  levels.size == network.basins.size and levels[outside] == 0 and every sill in network.sills {
    levels[sill.a] == levels[sill.b] or max(levels[sill.a], levels[sill.b]) <= sill.level()
  }
}

spec fn is_full(network: Network, spill: Spill) -> Bool {
  every i in 0..spill.held.size {
    spill.held[i] == free_liters(network.basins[i], spill.levels[i])
  }
}

// The failed tank drains until it's level with the liquid around it.
pub spec fn is_drained(leak: Leak, spill: Spill) -> Bool {
  leak.basin < spill.levels.size
    and spill.in_tank
      == min(leak.liters, submerged(leak.tank, spill.levels[leak.basin]) / 10_000_000)
}

spec fn is_shared_out(network: Network, leak: Leak, spill: Spill) -> Bool {
  accounts_for(spill, leak.liters)
    and has_room(network, spill)
    and is_drained(leak, spill)
    and (spill.escaped == 0 or is_full(network, spill))
}

// Fills the tank's compartment up to its lowest wall, and then the one beyond that wall, and so on.
// Compartments that are full to the wall between them rise together.
//
// Where several walls are equally low, the liquid goes to the basin that has the least in
// `reserves`.
pub fn pour(network: Network, leak: Leak, reserves: [Int]) -> Spill {
  require leak.basin < network.basins.size
  claim accounts_for(result, leak.liters)
  claim has_room(network, result) and is_at_rest(network, result.levels)
  claim is_drained(leak, result)
  claim every crossing in result.crossings { result.levels[crossing.from] >= crossing.level() }

  // Nothing escapes from a bund before it's full, and then only over a wall that leads outside.
  claim if result.escaped > 0 and leak.basin != outside {
    is_full(network, result) and result.crossings.last()?.to == outside
  }

  var reached = List.filled(network.basins.size, false)
  var spill = share_out(network, leak, List.filled(network.basins.size, 0))
  var crossings = List<Crossing>()
  reached[leak.basin] = true

  while spill.escaped > 0 and not reached[outside] {
    invariant is_shared_out(network, leak, spill) and is_at_rest(network, spill.levels)
    invariant reached.size == network.basins.size
    invariant every i in 0..reached.size {
      spill.levels[i] >= 0 and (reached[i] or spill.levels[i] == 0)
    }

    invariant every crossing in crossings {
      crossing.from < reached.size and spill.levels[crossing.from] >= crossing.level()
    }

    invariant not reached[outside] or leak.basin == outside or crossings.last()?.to == outside

    way = network.ways_out(reached).min_by(it => (it.height, reserves[it.to]))
      else panic("a compartment has no walls")
    spill = rise(network, leak, spill.levels, reached, way.level())
    if spill.escaped > 0 {
      crossings.push(way)
      reached[way.to] = true
    }
  }

  Spill { ..spill, crossings }
}

// Raises the liquid in the basins that it has reached until it's all held, or it's at the `brim`.
fn rise(network: Network, leak: Leak, levels: [Int], reached: [Bool], brim: Size) -> Spill {
  require leak.basin < network.basins.size
    and levels.size == network.basins.size
    and reached.size == levels.size
  claim is_shared_out(network, leak, result)
  claim any level in 0..=brim {
    are_raised(levels, reached, level, result.levels) and (result.escaped == 0 or level == brim)
  }

  var low = 0, high = brim
  var spill = share_out(network, leak, raised(levels, reached, brim))
  while spill.escaped == 0 and high - low > 1 {
    invariant is_shared_out(network, leak, spill)
      and are_raised(levels, reached, high, spill.levels)

    middle = (low + high) / 2
    lower = share_out(network, leak, raised(levels, reached, middle))
    if lower.escaped == 0 { (high, spill) = (middle, lower) } else { low = middle }
  }

  spill
}

spec fn are_raised(before: [Int], reached: [Bool], level: Int, after: [Int]) -> Bool {
  after.size == before.size and every i in 0..before.size {
    after[i] == if reached[i] { max(before[i], level) } else { before[i] }
  }
}

fn raised(levels: [Int], reached: [Bool], level: Int) -> List<Int> {
  require reached.size == levels.size
  claim are_raised(levels, reached, level, result)

  List.filled_by(levels.size, i => if reached[i] { max(levels[i], level) } else { levels[i] })
}

// Fills the tank and each basin up to its level, for as long as the liquid lasts.
fn share_out(network: Network, leak: Leak, take levels: List<Int>) -> Spill {
  require leak.basin < network.basins.size and levels.size == network.basins.size
  claim is_shared_out(network, leak, result) and result.levels == old levels

  in_tank = min(leak.liters, leak.tank.retained(levels[leak.basin]))
  var held = List<Int>(), rest = leak.liters - in_tank
  for i, basin in network.basins {
    liters = min(rest, basin.room(levels[i]))
    held.push(liters)
    rest -= liters
  }

  Spill { levels, held, in_tank, escaped: rest }
}
