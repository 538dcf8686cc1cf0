// A yard as the liquid meets it: basins, and the sills between them.
import ./basin { Basin, microns_per_cm }

// Basin 0 is all the ground that no wall surrounds. Each of the others is a compartment, or the top
// of a plinth or a pump that holds liquid back. surface.stet tells them apart.
pub const outside = 0

// The lowest place at which liquid can pass between two basins. Its height is in centimeters.
pub data Sill { a: Size, b: Size, height: Size }

pub fn Sill.level(self) -> Int { @height * microns_per_cm }

pub data Network { basins: List<Basin>, sills: List<Sill> }
  where basins.size > 0 and sills.all(sill => sill.a < basins.size and sill.b < basins.size)

// Liquid going over a sill.
pub data Crossing { from: Size, to: Size, height: Size }

pub fn Crossing.level(self) -> Int { @height * microns_per_cm }

pub spec fn Network.has_sill(self, crossing: Crossing) -> Bool {
  Crossing { from, to, height } = crossing
  @sills.has(Sill { a: from, b: to, height }) or @sills.has(Sill { a: to, b: from, height })
}

// Every way out of the basins that have been reached, into one that hasn't.
pub fn Network.ways_out(self, reached: [Bool]) -> List<Crossing> {
  require reached.size == @basins.size
  claim every way in result {
    way.from < reached.size and way.to < reached.size and reached[way.from] and not reached[way.to]
  }

  claim every way in result { @has_sill(way) }
  claim every sill in @sills {
    reached[sill.a] == reached[sill.b] or any way in result { way.height == sill.height }
  }

  var ways = List<Crossing>()
  for sill in @sills {
    Sill { a, b, height } = sill
    if reached[a] and not reached[b] { ways.push(Crossing { from: a, to: b, height }) }
    if reached[b] and not reached[a] { ways.push(Crossing { from: b, to: a, height }) }
  }

  ways
}

// A basin, and then all those that can be reached from it by ways of some kind.
fn Network.spread(self, start: Int, can_take: fn(Crossing) -> Bool) -> List<Int> {
  var reached = List.filled(@basins.size, false), found: List<Int> = [start]
  reached[start] = true
  loop {
    ways = @ways_out(reached).filter(can_take)
    if ways.is_empty() { return found }
    for way in ways {
      if reached[way.to] { continue }
      reached[way.to] = true
      found.push(way.to)
    }
  }
}

// A basin, and those that share walls with it, directly or through others.
pub fn Network.bund_around(self, start: Int) -> List<Int> {
  @spread(start, way => way.to != outside)
}

// A basin, and those that its liquid gets to over anything that's lower than the height.
pub fn Network.pool_below(self, start: Int, height: Int) -> List<Int> {
  @spread(start, way => way.height < height)
}

// Of several ways that are equally low, it's the one to the basin that has the least in `reserves`.
pub fn Network.lowest_way(self, reached: [Bool], reserves: [Int]) -> Crossing? {
  require reached.size == @basins.size
  claim if result is some(way) {
    way.from < reached.size
      and way.to < reached.size
      and reached[way.from]
      and not reached[way.to]
      and @has_sill(way)
      and every sill in @sills {
        reached[sill.a] == reached[sill.b] or way.height <= sill.height
      }
  }

  // This runs at every step of every leak, so it makes no list of the ways.
  var best: Crossing? = none
  for at, sill in @sills {
    invariant every it in @sills[..at] {
      reached[it.a] == reached[it.b] or (best is some(way) and way.height <= it.height)
    }

    Sill { a, b, height } = sill
    if reached[a] == reached[b] { continue }
    (from, to) = if reached[a] { (a, b) } else { (b, a) }
    if best is some(way) and (way.height, reserves[way.to]) <= (height, reserves[to]) { continue }
    best = Crossing { from, to, height }
  }

  best
}

// Whether a basin has others all around it, as one in an inner bund does.
pub fn Network.is_inner(self, basin: Int) -> Bool {
  not @sills.any(sill => sill.a == outside and sill.b == basin)
}

pub fn Network.lowest_wall(self, basin: Int) -> Int {
  heights = @sills.filter(sill => sill.a == basin or sill.b == basin).map(sill => Int(sill.height))
  heights.min() else panic("a compartment has no walls")
}
