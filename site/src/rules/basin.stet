// How much liquid a compartment has room for.
//
// Areas are in cm² and the heights of things in centimeters. A liquid's level is in micrometers,
// which is fine enough to tell one liter from the next.

pub const microns_per_cm = 10_000

// This many cm² × µm make a liter.
const liter = 10_000_000

// An upright tank, plinth or pump, from its `base` to its `top`.
pub data Solid { id: Int, area: Int, base: Int, top: Int } where area >= 0 and 0 <= base <= top

// The top of a low wall, which becomes floor once the liquid is over it.
pub data Ledge { area: Int, top: Int }

pub data Basin { floor: Int, ledges: List<Ledge> = [], solids: List<Solid> = [] }

// The exact volume of the part of a solid that's below a level.
pub spec fn submerged(solid: Solid, level: Int) -> Int {
  solid.area * max(0, min(level, solid.top * 10_000) - solid.base * 10_000)
}

// The exact volume between a compartment's walls and below a level, as if it were empty.
pub spec fn enclosed(basin: Basin, level: Int) -> Int {
  basin.floor * level + basin.ledges.sum(ledge => ledge.area * max(0, level - ledge.top * 10_000))
}

fn Solid.volume_below(self, level: Int) -> Int {
  claim result == submerged(self, level)

  (base, top) = (@base * microns_per_cm, @top * microns_per_cm)
  @area * (level.clamp(base, top) - base)
}

// The liters that it pushes aside. Everything here is rounded toward less storage.
pub fn Solid.displaced(self, level: Int) -> Int {
  claim result * liter >= submerged(self, level)

  @volume_below(level).ceil_div(liter)
}

// The liters that stay in it, if it's a tank that has failed.
pub fn Solid.retained(self, level: Int) -> Int {
  claim result >= 0 and result == submerged(self, level) / liter

  @volume_below(level) / liter
}

// The liters that it would hold if nothing stood in it.
pub fn Basin.gross(self, level: Int) -> Int {
  claim result * liter <= enclosed(self, level)

  var volume = @floor * level
  for ledge in @ledges {
    volume += ledge.area * max(0, level - ledge.top * microns_per_cm)
  }

  volume.floor_div(liter)
}

// Whether these liters fit below a level together with everything that stands there.
pub spec fn fits(basin: Basin, level: Int, liters: Int) -> Bool {
  taken = basin.solids.sum(solid => submerged(solid, level))
  liters == 0 or liters * 10_000_000 + taken <= enclosed(basin, level)
}

// The liters that it can store below a level.
pub fn Basin.room(self, level: Int) -> Int {
  claim result >= 0 and fits(self, level, result)

  var room = @gross(level)
  for solid in @solids { room -= solid.displaced(level) }
  max(room, 0)
}
