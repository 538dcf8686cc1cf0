// Where a leak ends up once it has stopped moving.
import ./basin { Solid, free_liters, room_grows, submerged }
import ./network { Crossing, Network, Sill, outside }

// A tank that has split at its base, the basin that it stands in, and what it had in it.
pub data Leak { tank: Solid, basin: Size, liters: Size }

// `levels` and `held` have an entry for each basin, in micrometers and in liters.
pub data Spill {
  levels: List<Int>,
  held: List<Int>,
  in_tank: Int,
  escaped: Int,
  crossings: List<Crossing> = [],
}

// Every liter is in a compartment, in the failed tank or escaped, and none is counted twice.
pub spec fn accounts_for(spill: Spill, liters: Int) -> Bool {
  spill.held.sum() + spill.in_tank + spill.escaped == liters
    and spill.in_tank >= 0
    and spill.escaped >= 0
    and every held in spill.held { held >= 0 }
}

// No compartment is given liquid that would have to be inside something that stands there.
pub spec fn has_room(network: Network, spill: Spill) -> Bool {
  spill.levels.size == network.basins.size
    and spill.held.size == network.basins.size
    and every i in 0..spill.held.size {
      spill.held[i] <= free_liters(network.basins[i], spill.levels[i])
    }
}

// Liquid never stands above a wall unless it's just as high on the other side, and it never stands
// outside at all.
pub spec fn is_at_rest(network: Network, levels: [Int]) -> Bool {
  levels.size == network.basins.size and levels[outside] == 0 and every sill in network.sills {
    levels[sill.a] == levels[sill.b] or max(levels[sill.a], levels[sill.b]) <= sill.level()
  }
}

spec fn is_full(network: Network, spill: Spill) -> Bool {
  every i in 0..spill.held.size {
    spill.held[i] == free_liters(network.basins[i], spill.levels[i])
  }
}

spec fn is_on_route(start: Int, crossings: [Crossing], basin: Int) -> Bool {
  basin == start or any crossing in crossings { crossing.to == basin }
}

// Each step is over a wall that's there, from a basin that has been reached to one that hasn't.
spec fn is_route(network: Network, start: Int, crossings: [Crossing]) -> Bool {
  every at, crossing in crossings {
    network.has_sill(crossing)
      and is_on_route(start, crossings[..at], crossing.from)
      and not is_on_route(start, crossings[..at], crossing.to)
  }
}

// Liquid lies only in the compartments on its route, which are the ones that the ledger lists.
pub spec fn keeps_to_route(network: Network, start: Int, spill: Spill) -> Bool {
  is_route(network, start, spill.crossings)
    and spill.held.size == spill.levels.size
    and every i in 0..spill.held.size {
      (i != outside and is_on_route(start, spill.crossings, i))
        or (spill.held[i] == 0 and spill.levels[i] == 0)
    }
}

// The failed tank drains until it's level with the liquid around it.
pub spec fn is_drained(leak: Leak, spill: Spill) -> Bool {
  leak.basin < spill.levels.size
    and spill.in_tank
      == min(leak.liters, submerged(leak.tank, spill.levels[leak.basin]) / 10_000_000)
}

// The liters that fit below these levels, in the basins and in the failed tank.
pub spec fn storage(network: Network, leak: Leak, levels: [Int]) -> Int {
  require leak.basin < levels.size and levels.size == network.basins.size

  submerged(leak.tank, levels[leak.basin]) / 10_000_000
    + range_list(0, levels.size).sum(i => free_liters(network.basins[i], levels[i]))
}

// The lowest liquid is the last to come to rest. These are the levels when it had a micrometer
// still to rise.
spec fn just_before(levels: [Int]) -> [Int] {
  levels.map(level => if level > 0 and levels.all(it => it <= 0 or it >= level) {
    level - 1
  } else {
    level
  })
}

// No level is higher than the liquid needs, and each compartment holds what its level says, but for
// that last micrometer. A tank of over 1,000 m² can take a few liters more than its share of it.
pub spec fn is_level_true(network: Network, leak: Leak, spill: Spill) -> Bool {
  before = just_before(spill.levels)
  leak.basin < before.size
    and before.size == network.basins.size
    and spill.held.size == before.size
    and if leak.liters == 0 {
      every level in spill.levels { level == 0 }
    } else {
      storage(network, leak, before) < leak.liters and every i in 0..before.size {
        spill.held[i] >= free_liters(network.basins[i], before[i]) - leak.tank.area / 10_000_000
      }
    }
}

// The most that can leak from this tank before any escapes. It doesn't depend on the leak's liters.
pub spec fn capacity(network: Network, leak: Leak, reserves: [Int]) -> Int {
  require leak.basin < network.basins.size

  basins = range_list(0, network.basins.size)
  storage(
    network,
    leak,
    brim_levels(network, reserves, basins.map(it => it == leak.basin), basins.map(_ => 0)),
  )
}

// The levels at which the first drop gets outside, if the liquid keeps coming.
spec fn brim_levels(network: Network, reserves: [Int], reached: [Bool], levels: [Int]) -> [Int] {
  require reached.size == network.basins.size and levels.size == reached.size
  claim result.size == levels.size and every i in 0..levels.size { result[i] >= levels[i] }
  decreases reached.count(it => not it)

  if reached[outside] { return levels }
  way = network.lowest_way(reached, reserves) else return levels
  brim_levels(
    network,
    reserves,
    reached.with_item_at(way.to, true),
    raised_to(levels, reached, way.height * 10_000),
  )
}

// Fills the tank's compartment up to its lowest wall, and then the one beyond that wall, and so on.
// Compartments that are full to the wall between them rise together.
//
// Where several walls are equally low, the liquid goes to the basin that has the least in
// `reserves`.
pub fn pour(network: Network, leak: Leak, reserves: [Int]) -> Spill {
  require leak.basin < network.basins.size
  claim accounts_for(result, leak.liters)
  claim has_room(network, result) and is_at_rest(network, result.levels)
  claim is_drained(leak, result) and is_level_true(network, leak, result)
  claim result.escaped == max(0, leak.liters - capacity(network, leak, reserves))
  claim keeps_to_route(network, leak.basin, result)
  claim every crossing in result.crossings { result.levels[crossing.from] >= crossing.level() }

  // Nothing escapes from a bund before it's full, and then only over a wall that leads outside.
  claim if result.escaped > 0 and leak.basin != outside {
    is_full(network, result) and result.crossings.last()?.to == outside
  }

  var reached = List.filled(network.basins.size, false)
  var levels = List.filled(network.basins.size, 0)
  var crossings = List<Crossing>(), is_held = holds(network, leak, levels)
  reached[leak.basin] = true
  spec brim = brim_levels(network, reserves, reached, levels)
  prove capacity(network, leak, reserves) == storage(network, leak, brim)
  proof storage_grows(network, leak, levels, brim)

  while not is_held and not reached[outside] {
    invariant is_at_rest(network, levels) and reached.size == network.basins.size
    invariant is_held == (storage(network, leak, levels) >= leak.liters)
    invariant if leak.liters == 0 {
      every level in levels { level == 0 }
    } else {
      storage(network, leak, just_before(levels)) < leak.liters
    }

    invariant every i in 0..reached.size { levels[i] >= 0 and (reached[i] or levels[i] == 0) }
    invariant is_route(network, leak.basin, crossings)
    invariant every i in 0..reached.size { reached[i] == is_on_route(leak.basin, crossings, i) }
    invariant every crossing in crossings {
      crossing.from < reached.size and levels[crossing.from] >= crossing.level()
    }

    invariant if is_held {
      storage(network, leak, brim) >= leak.liters
    } else {
      brim == brim_levels(network, reserves, reached, levels)
    }

    invariant not reached[outside] or leak.basin == outside or crossings.last()?.to == outside

    way = network.lowest_way(reached, reserves) else panic("a compartment has no walls")
    spec full = raised_to(levels, reached, way.level())
    prove brim == brim_levels(network, reserves, reached.with_item_at(way.to, true), full)
    levels = rise(network, leak, levels, reached, way.level())
    proof storage_grows(network, leak, levels, brim)
    is_held = holds(network, leak, levels)
    if not is_held {
      crossings.push(way)
      reached[way.to] = true
    }
  }

  prove every basin in network.basins { free_liters(basin, 0) == 0 }
  Spill { ..share_out(network, leak, levels), crossings }
}

// The liters that `pour` would let escape. It's much quicker, since it doesn't find the depths.
pub fn overflow(network: Network, leak: Leak, reserves: [Int]) -> Int {
  require leak.basin < network.basins.size
  claim result == max(0, leak.liters - capacity(network, leak, reserves))

  var reached = List.filled(network.basins.size, false)
  var levels = List.filled(network.basins.size, 0)
  reached[leak.basin] = true
  spec brim = brim_levels(network, reserves, reached, levels)

  while not reached[outside] {
    invariant brim == brim_levels(network, reserves, reached, levels)

    way = network.lowest_way(reached, reserves) else panic("a compartment has no walls")
    levels = raised(levels, reached, way.level())
    reached[way.to] = true
  }

  max(0, leak.liters - liters_below(network, leak, levels))
}

// Whether the whole leak fits below these levels.
fn holds(network: Network, leak: Leak, levels: [Int]) -> Bool {
  require leak.basin < network.basins.size and levels.size == network.basins.size
  claim result == (storage(network, leak, levels) >= leak.liters)

  liters_below(network, leak, levels) >= leak.liters
}

pub fn liters_below(network: Network, leak: Leak, levels: [Int]) -> Int {
  require leak.basin < network.basins.size and levels.size == network.basins.size
  claim result == storage(network, leak, levels)

  var liters = leak.tank.retained(levels[leak.basin])
  for i, basin in network.basins { liters += basin.room(levels[i]) }
  liters
}

proof fn storage_grows(network: Network, leak: Leak, low: [Int], high: [Int]) {
  require leak.basin < low.size and low.size == network.basins.size and high.size == low.size
  require every i in 0..low.size { low[i] <= high[i] }
  claim storage(network, leak, low) <= storage(network, leak, high)

  prove every i in 0..low.size {
    free_liters(network.basins[i], low[i]) <= free_liters(network.basins[i], high[i])
  } by {
    room_grows(network.basins[i], low[i], high[i])
  }
}

// Raises the liquid in the basins that it has reached until it's all held, or it's at the `brim`.
fn rise(network: Network, leak: Leak, levels: [Int], reached: [Bool], brim: Size) -> List<Int> {
  require leak.basin < network.basins.size
    and levels.size == network.basins.size
    and reached.size == levels.size
  proved require storage(network, leak, levels) < leak.liters
  proved require every i in 0..levels.size { levels[i] >= 0 and (reached[i] or levels[i] == 0) }
  claim storage(network, leak, just_before(result)) < leak.liters
  claim any level in 0..=brim {
    are_raised(levels, reached, level, result)
      and (storage(network, leak, result) >= leak.liters or level == brim)
  }

  var low = 0, high = brim
  spec var too_low = levels
  is_held = holds(network, leak, raised(levels, reached, brim))
  while is_held and high - low > 1 {
    invariant 0 <= low <= high <= brim and are_raised(levels, reached, low, too_low)
    invariant storage(network, leak, too_low) < leak.liters
    invariant if is_held {
      storage(network, leak, raised_to(levels, reached, high)) >= leak.liters
    } else {
      high == brim
    }

    middle = (low + high) / 2
    tried = raised(levels, reached, middle)
    if holds(network, leak, tried) {
      high = middle
    } else {
      low = middle
      spec too_low = tried
    }
  }

  risen = raised(levels, reached, high)
  proof storage_grows(network, leak, just_before(risen), if is_held { too_low } else { risen })
  risen
}

spec fn raised_to(levels: [Int], reached: [Bool], level: Int) -> [Int] {
  require reached.size == levels.size

  range_list(0, levels.size).map(i => if reached[i] { max(levels[i], level) } else { levels[i] })
}

spec fn are_raised(before: [Int], reached: [Bool], level: Int, after: [Int]) -> Bool {
  after.size == before.size and every i in 0..before.size {
    after[i] == if reached[i] { max(before[i], level) } else { before[i] }
  }
}

fn raised(levels: [Int], reached: [Bool], level: Int) -> List<Int> {
  require reached.size == levels.size
  claim are_raised(levels, reached, level, result) and result == raised_to(levels, reached, level)

  List.filled_by(levels.size, i => if reached[i] { max(levels[i], level) } else { levels[i] })
}

// Fills the tank and each basin up to its level, for as long as the liquid lasts. The last
// micrometer is filled last, since it can take a lot, when it opens a gap behind a wall.
fn share_out(network: Network, leak: Leak, take levels: List<Int>) -> Spill {
  require leak.basin < network.basins.size and levels.size == network.basins.size
  claim result.levels == old levels and accounts_for(result, leak.liters)
  claim has_room(network, result) and is_drained(leak, result)
  claim result.escaped == max(0, leak.liters - storage(network, leak, result.levels))
  claim result.escaped == 0 or is_full(network, result)
  claim if storage(network, leak, just_before(result.levels)) < leak.liters {
    is_level_true(network, leak, result)
  }

  lowest = levels.filter(it => it > 0).min()
  before = levels.map(level => if level == lowest { level - 1 } else { level })
  prove before == just_before(levels)
  in_tank = min(leak.liters, leak.tank.retained(levels[leak.basin]))
  var held = List.filled(levels.size, 0), rest = leak.liters - in_tank
  fill(network, before, edit held, edit rest)
  proof shortfall_is_shared(network, before, held)
  prove every i in 0..levels.size {
    free_liters(network.basins[i], before[i]) <= free_liters(network.basins[i], levels[i])
  } by {
    room_grows(network.basins[i], before[i], levels[i])
  }

  fill(network, levels, edit held, edit rest)
  Spill { levels, held, in_tank, escaped: rest }
}

// No basin lacks more than they all do together.
proof fn shortfall_is_shared(network: Network, levels: [Int], held: [Int]) {
  require levels.size == network.basins.size and held.size == levels.size
  require every i in 0..held.size { held[i] <= free_liters(network.basins[i], levels[i]) }
  claim every at in 0..held.size {
    free_liters(network.basins[at], levels[at]) - held[at]
      <= range_list(0, levels.size).sum(i => free_liters(network.basins[i], levels[i])) - held.sum()
  }

  // Each basin's shortfall is one term of a sum that has none below zero.
  prove every at in 0..held.size {
    free_liters(network.basins[at], levels[at]) - held[at]
      <= range_list(0, levels.size).sum(i => free_liters(network.basins[i], levels[i]) - held[i])
  } by {
    sum_without(
      range_list(0, levels.size),
      at,
      i => free_liters(network.basins[i], levels[i]) - held[i],
    )
  }
}

// Tops up each basin in turn, out of the `rest`.
fn fill(network: Network, levels: [Int], edit held: List<Int>, edit rest: Int) {
  require levels.size == network.basins.size and held.size == levels.size
  proved require rest >= 0
    and every i in 0..held.size { held[i] <= free_liters(network.basins[i], levels[i]) }
  claim held.size == levels.size and rest >= 0 and held.sum() + rest == (old held).sum() + old rest
  claim every i in 0..held.size {
    (old held)[i] <= held[i] <= free_liters(network.basins[i], levels[i])
  }

  claim rest == 0
    or every i in 0..held.size { held[i] == free_liters(network.basins[i], levels[i]) }

  for i, basin in network.basins {
    liters = min(rest, basin.room(levels[i]) - held[i])
    held[i] += liters
    rest -= liters
  }
}
