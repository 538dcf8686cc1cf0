// Compares each leak in a drawn yard with the model in flood.tests.
import ./flood { Depths, Ground, Way, filled_to, with_dry }
import ./item { Item }
import ./spill { Spill }
import ./survey { Survey, Trial }
import ./yard { Yard }
import ./yards {
  drawn_yard, obstructed_yard, patchwork_yard, reflections, with_buttresses, with_strays,
}

fn either_yard(seed: Int) -> Yard {
  each(drawn_yard(seed), patchwork_yard(seed), obstructed_yard(seed))
}

// The depths at which this many liters come to rest. The trial's route only settles the ties.
fn settled(ground: Ground, trial: Trial, liters: Int) -> Depths {
  var depths = with_dry(Depths(), ground.bay_of(trial.tank))
  for crossing in trial.route {
    way = Way { from: crossing.from, to: crossing.to, height: crossing.height }
    expect ground.lowest_ways(depths).has(way)
    if ground.stored(trial.tank, filled_to(depths, way.height)) >= liters {
      var depth = 0
      while ground.stored(trial.tank, filled_to(depths, depth)) < liters { depth += 1 }
      return filled_to(depths, depth)
    }

    depths = with_dry(filled_to(depths, way.height), way.to)
  }

  expect depths.has(0)
  depths
}

fn capacity(ground: Ground, trial: Trial) -> Int {
  ground.stored(trial.tank, settled(ground, trial, Int.max_value()))
}

test "each compartment is as deep as the model says" (seed: Int) {
  yard = either_yard(seed)
  ground = Ground(yard)
  for trial in Survey(yard).trials {
    depths = settled(ground, trial, trial.tank.contents())
    expect trial.spill.levels.map(it => it.ceil_div(10_000))
      == List.filled_by(ground.rims.size, bay => depths.get(bay) else 0)
  }
}

test "a tank loses, or has to spare, just what the model says" (seed: Int) {
  yard = either_yard(seed)
  ground = Ground(yard)
  for trial in Survey(yard).trials {
    margin = capacity(ground, trial) - trial.tank.contents()
    expect (trial.spill.escaped, trial.spare) == (max(0, -margin), max(0, margin))
  }
}

// Tries every choice between equally low walls. If the only ways are far along the tops of walls,
// which of them is taken is left open.
fn can_store_less(ground: Ground, tank: Item, depths: Depths, liters: Int) -> Bool {
  if ground.stored(tank, depths) >= liters { return false }
  if depths.has(0) { return true }
  ways = ground.lowest_ways(depths)
  filled = filled_to(depths, ways[0].height)
  close = ways.filter(it => ground.is_close(it.from, it.to, it.height))
  if not leads_out(ground, filled, ways[0].height) {
    return can_store_less(ground, tank, with_dry(filled, ways[0].to), liters)
  }

  if close.is_empty() {
    ways.all(way => can_store_less(ground, tank, with_dry(filled, way.to), liters))
  } else {
    close.any(way => can_store_less(ground, tank, with_dry(filled, way.to), liters))
  }
}

// If nothing gets out at a height, all that's joined at it fills, whichever way is taken first.
fn leads_out(ground: Ground, depths: Depths, height: Int) -> Bool {
  if depths.has(0) { return true }
  way = ground.lowest_ways(depths)[0]
  way.height <= height and leads_out(ground, with_dry(depths, way.to), height)
}

fn check_ties(yard: Yard) {
  ground = Ground(yard)
  for trial in Survey(yard).trials {
    start = with_dry(Depths(), ground.bay_of(trial.tank))
    expect not can_store_less(ground, trial.tank, start, capacity(ground, trial))
  }
}

test "no other way over an equally low wall would store less" (seed: Int) {
  check_ties(either_yard(seed))
}

// Few yards have a doubled wall whose lower half is open at its end, as these do.
test "no way off the end of a lower wall would store less than the way that's taken" {
  check_ties(patchwork_yard(each(765, 1_346, 524_289)))
}

test "each compartment has the liters that its depth says" (seed: Int) {
  yard = either_yard(seed)
  ground = Ground(yard)
  for trial in Survey(yard).trials {
    Spill { levels, held, in_tank, .. } = trial.spill
    depths = settled(ground, trial, trial.tank.contents())
    for bay, level in levels {
      // The last micrometer may be partly filled, and a wall's top may be counted on either side.
      pool = Map.of(depths.keys().filter(it => levels[it] == level), it => (it, depths[it]))
      expect ground.on_floor(bay, max(level - 1, 0)) <= held[bay]
      expect held[bay] <= ground.on_floor(bay, level) + ground.on_walls(pool)
    }

    around = levels[ground.bay_of(trial.tank)]
    expect in_tank == min(trial.tank.contents(), ground.in_tank(trial.tank, around))
  }
}

// The ledger has a line for each compartment that the whole leak gets to, at every moment of it.
test "a leak that's partway through is on its way to where it ends up" (seed: Int, moment: u8) {
  survey = Survey(either_yard(seed))
  for trial in survey.trials {
    early = survey.partway(trial, Int(moment) * 1_000 / 255)
    expect early.crossings == trial.spill.crossings[..early.crossings.size]
    expect trial.spill.crossings == trial.route[..trial.spill.crossings.size]
    for bay, level in early.levels { expect level <= trial.spill.levels[bay] }
    expect survey.partway(trial, 1_000) == trial.spill
  }
}

test "walls that touch nothing change no leak, whatever they're in line with" (seed: Int) {
  yard = either_yard(seed)
  spills = Survey(yard).trials.map(it => (it.tank.id, it.spill, it.spare))
  expect Survey(with_strays(yard)).trials.map(it => (it.tank.id, it.spill, it.spare)) == spills
}

// Each tank's liters to spare, less those that escape.
fn margins(yard: Yard) -> List<(Int, Int)> {
  Survey(yard).trials.map(it => (it.tank.id, it.spare - it.spill.escaped)).sorted()
}

test "a yard's mirror image loses the same liters, and has the same to spare" (seed: Int) {
  yard = either_yard(seed)
  expected = margins(yard)
  for image in reflections(yard) { expect margins(image) == expected }
}

test "a buttress changes no leak, whatever it's in line with" (seed: Int) {
  yard = patchwork_yard(seed)
  expect margins(with_buttresses(yard)) == margins(yard)
}

test "each overflow has a stretch of wall to be drawn on" (seed: Int) {
  survey = Survey(either_yard(seed))
  for crossing in survey.trials.flat_map(it => it.route) {
    expect not survey.terrain.lips(crossing).is_empty()
  }
}
