// How much liquid a basin has room for. That's any stretch of floor that fills to one level.
//
// Areas are in cm² and the heights of things in centimeters. A liquid's level is in micrometers,
// which is fine enough to tell one liter from the next.

pub const microns_per_cm = 10_000

// This many cm² × µm make a liter.
const liter = 10_000_000

// An upright tank, plinth or pump, from its `base` to its `top`.
pub data Solid { id: Int, area: Int, base: Int, top: Int } where area >= 0 and 0 <= base <= top

// The top of a low wall, which becomes floor once the liquid is over `rim`. That's the same as
// `top`, unless the wall is hidden behind a higher one.
pub data Ledge { area: Int, top: Int, rim: Int } where area >= 0 and 0 <= top <= rim

// `runoff` is the area whose rain drains in from above. It's negative if its own drains away.
pub type Basin {
  pub readonly floor: Int,
  pub readonly runoff: Int = 0,
  pub readonly ledges: List<Ledge> = [],
  pub readonly solids: List<Solid> = [],
}
  claim fit_on(@floor, @solids)

// The area that these solids take out of a liquid's surface.
spec fn cut_area(solids: [Solid], level: Int) -> Int {
  solids.sum(it => if it.base * 10_000 <= level < it.top * 10_000 { it.area } else { 0 })
}

// They never take up more than the floor's area, at any height where one of them starts.
spec fn fit_on(floor: Int, solids: [Solid]) -> Bool {
  floor >= 0 and every solid in solids { cut_area(solids, solid.base * 10_000) <= floor }
}

// Nothing in a yard overlaps, so only a mistake in finding a compartment can overfill one.
pub fn Basin.new(floor: Size, take solids: List<Solid>, runoff: Int = 0) -> Basin {
  claim result.floor == floor and result.runoff == runoff and result.solids == old solids

  for solid in solids {
    taken = solids.sum(it => if it.base <= solid.base < it.top { it.area } else { 0 })
    if taken > floor {
      panic("more stands in a compartment than its floor has room for")
    }
  }

  Basin { floor, runoff, solids }
}

// The area whose rain ends up here.
pub fn Basin.catchment(self) -> Int { @floor + @runoff }

pub fn Basin.add_ledge(edit self, ledge: Ledge) { @ledges.push(ledge) }

// The exact volume of the part of a solid that's below a level.
pub spec fn submerged(solid: Solid, level: Int) -> Int {
  solid.area * max(0, min(level, solid.top * 10_000) - solid.base * 10_000)
}

// The exact volume between a compartment's walls and below a level, as if it were empty.
pub spec fn enclosed(basin: Basin, level: Int) -> Int {
  basin.floor * level + basin.ledges.sum(ledge => if level > ledge.rim * 10_000 {
    ledge.area * (level - ledge.top * 10_000)
  } else {
    0
  })
}

fn Solid.volume_below(self, level: Int) -> Int {
  claim result == submerged(self, level)

  (base, top) = (@base * microns_per_cm, @top * microns_per_cm)
  @area * (level.clamp(base, top) - base)
}

// The liters that stay in it, if it's a tank that has failed.
pub fn Solid.retained(self, level: Int) -> Int {
  claim result >= 0 and result == submerged(self, level) / liter

  @volume_below(level) / liter
}

fn Basin.volume_below(self, level: Int) -> Int {
  claim result == enclosed(self, level)

  var volume = @floor * level
  for ledge in @ledges {
    if level > ledge.rim * microns_per_cm {
      volume += ledge.area * (level - ledge.top * microns_per_cm)
    }
  }

  volume
}

// The whole liters that fit below a level, together with everything that stands there.
pub spec fn free_liters(basin: Basin, level: Int) -> Int {
  taken = basin.solids.sum(solid => submerged(solid, level))
  max(0, enclosed(basin, level) - taken) / 10_000_000
}

// A higher level never has less room.
pub proof fn room_grows(basin: Basin, low: Int, high: Int) {
  require low <= high
  claim free_liters(basin, low) <= free_liters(basin, high)
  decreases high - low

  if low < high {
    room_grows(basin, low, high - 1)
    surface_is_open(basin.floor, basin.solids, high - 1)

    // A micrometer adds at least the floor's area, and the solids take no more than that.
    prove enclosed(basin, high) >= enclosed(basin, high - 1) + basin.floor
    prove basin.solids.sum(it => submerged(it, high))
      == basin.solids.sum(it => submerged(it, high - 1)) + cut_area(basin.solids, high - 1)
  }
}

proof fn surface_is_open(floor: Int, solids: [Solid], level: Int) {
  require fit_on(floor, solids)
  claim cut_area(solids, level) <= floor
  decreases level + 1

  if level >= 0 and not solids.any(it => it.base * 10_000 == level) {
    surface_is_open(floor, solids, level - 1)
  }
}

pub fn Basin.room(self, level: Int) -> Int {
  claim result == free_liters(self, level)

  // Most of a large site stays dry.
  if level == 0 { return 0 }
  var volume = @volume_below(level)
  for solid in @solids { volume -= solid.volume_below(level) }
  max(volume, 0) / liter
}

// The sum that gives a compartment's room, in whole liters, for someone to check by hand.
// `taken` has an entry for each solid.
pub data Working { over_floor: Int, over_walls: Int, taken: List<Int>, room: Int }

// Each line is the change in a rounded running total, so that the lines add up exactly.
pub fn Basin.working(self, level: Int) -> Working {
  claim result.room == free_liters(self, level)
  claim result.over_floor + result.over_walls - result.taken.sum() == result.room

  var volume = @volume_below(level), taken = List<Int>()
  (over_floor, gross) = (@floor * level / liter, max(volume, 0) / liter)
  for solid in @solids {
    before = max(volume, 0) / liter
    volume -= solid.volume_below(level)
    taken.push(before - max(volume, 0) / liter)
  }

  Working { over_floor, over_walls: gross - over_floor, taken, room: max(volume, 0) / liter }
}
