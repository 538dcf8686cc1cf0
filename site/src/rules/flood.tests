// A plain model of a leak, worked out square by square and centimeter by centimeter. All that it
// shares with the page is a tank's area and contents, and which plinths and pumps get bays of their
// own. solidity.tests checks that the others hold nothing back.
import ./item { Item }
import ./layout { Layout }
import ./rect { Rect }
import ./yard { Yard }
import ./yards { square, squares }

// The squares are in reading order, with a border of open ground.
const side = squares + 2
const unreached = 9_999

// `tops` has the height of wall on each square, and `bays` has its compartment if it's open. The
// outside is 0. `floors` has the height of those plinths and pumps, and `perches` has the bays that
// liquid runs off. `rims` has, for each compartment, how deep it has to be to reach each square.
pub data Ground {
  yard: Yard,
  tops: List<Int>,
  floors: List<Int>,
  perches: Set<Int>,
  bays: List<Int?>,
  rims: List<List<Int>>,
}

pub fn square_at(x: Int, y: Int) -> Int { (y / square + 1) * side + x / square + 1 }

pub fn beside(at: Int) -> List<Int> {
  var found = List<Int>()
  for (x, y) in [(1, 0), (-1, 0), (0, 1), (0, -1)] {
    if 0 <= at % side + x < side and 0 <= at / side + y < side { found.push(at + y * side + x) }
  }

  found
}

fn heights_of(yard: Yard, items: [Item]) -> List<Int> {
  var heights = List.filled(side * side, 0)
  for item in items {
    Rect { x, y, width, depth } = item.rect
    for south in y..y + depth by square {
      for east in x..x + width by square {
        at = square_at(east, south)
        heights[at] = max(heights[at], base_of(yard, item) + item.height)
      }
    }
  }

  heights
}

fn base_of(yard: Yard, item: Item) -> Int {
  plinths = yard.items.filter(it => it.kind == :plinth and it.rect.overlaps(item.rect))
  if item.kind == :plinth { 0 } else { plinths.sum(it => it.height) }
}

// The open squares that can be reached from this one by steps of some kind.
fn spread(tops: [Int], start: Int, can_step: fn(Int, Int) -> Bool) -> List<Int> {
  var found: List<Int> = [start], is_found = List.filled(tops.size, false), done = 0
  is_found[start] = true
  while done < found.size {
    at = found[done]
    for next in beside(at) {
      if tops[next] > 0 or is_found[next] or not can_step(at, next) { continue }
      is_found[next] = true
      found.push(next)
    }

    done += 1
  }

  found
}

pub fn Ground.new(yard: Yard) -> Ground {
  tops = heights_of(yard, yard.all(:wall))
  floors = heights_of(yard, Layout(yard).barriers)
  var bays: List<Int?> = List.filled(tops.size, none), firsts = List<Int>(), perches = Set<Int>()
  for corner in 0..tops.size {
    if tops[corner] > 0 or bays[corner] is not none { continue }
    for start in spread(tops, corner, (_, _) => true).sorted() {
      if bays[start] is not none { continue }
      for at in spread(tops, start, (from, to) => floors[from] == floors[to]) {
        bays[at] = firsts.size
        if beside(at).any(it => tops[it] == 0 and floors[it] < floors[at]) {
          perches.add(firsts.size)
        }
      }

      firsts.push(start)
    }
  }

  ground = Ground { yard, tops, floors, bays, perches, rims: [] }
  Ground { ..ground, rims: firsts.map(it => ground.rims_from(it)) }
}

// Liquid goes along the tops of walls and over perches, and stops where it drops onto another
// floor.
fn Ground.rims_from(self, start: Int) -> List<Int> {
  var rim = List.filled(@tops.size, unreached), waiting = Deque<Int>()
  rim[start] = @floors[start]
  waiting.push_back(start)
  while waiting.pop_front() is some(at) {
    for next in beside(at) {
      height = max(rim[at], max(@tops[next], @floors[next]))
      if height >= rim[next] { continue }
      rim[next] = height
      stops = @bays[next] is some(bay) and bay != @bays[start] and not @perches.has(bay)
      if not stops { waiting.push_back(next) }
    }
  }

  rim
}

pub fn Ground.bay_of(self, item: Item) -> Int {
  @bays[square_at(item.rect.x, item.rect.y)] else panic("it's on a wall")
}

// For each square, the bay that's charged its rain. A perch's goes to the bay below, if it has just
// one.
pub fn Ground.rain_bays(self) -> List<Int?> {
  charged = List.filled_by(@rims.size, bay => {
    if not @perches.has(bay) { return bay }
    start = @bays.find(bay) else panic("no such bay")
    below = spread(@tops, start, (from, to) => @floors[to] <= @floors[from])
    sides = Set.of(below.filter_map(at => @bays[at]).filter(it => not @perches.has(it))).keys()
    if sides.size == 1 { sides[0] } else { bay }
  })

  @bays.map(bay => bay.map(it => charged[it]))
}

pub fn Ground.is_around(self, item: Item) -> Bool {
  @bays[square_at(item.rect.x, item.rect.y)] is some(bay) and bay != 0
}

// How far the liquid has to rise in one compartment to get straight into another.
pub fn Ground.pass(self, from: Int, to: Int) -> Int {
  var lowest = unreached
  for at, bay in @bays {
    if bay == to { lowest = min(lowest, @rims[from][at]) }
  }

  lowest
}

// Whether liquid at this height gets from one compartment to another over no more than two squares
// of wall. That's straight over a wall, even a doubled one, or off its open end. A perch is only
// close to the bays that it touches.
pub fn Ground.is_close(self, from: Int, to: Int, height: Int) -> Bool {
  if @perches.has(from) or @perches.has(to) {
    return List
      .filled_by(@bays.size, at => at)
      .any(at => @bays[at] == from and beside(at).any(it => @bays[it] == to))
  }

  for at, top in @tops {
    if not (0 < top <= height and beside(at).any(it => @bays[it] == from)) { continue }
    for next in [at] + beside(at).filter(it => 0 < @tops[it] <= height) {
      if beside(next).any(it => @bays[it] == to) { return true }
    }
  }

  false
}

// In cm² × µm, of which a liter is ten million.
fn Ground.submerged(self, item: Item, microns: Int) -> Int {
  item.area() * (microns - base_of(@yard, item) * 10_000).clamp(0, item.height * 10_000)
}

// The whole liters that lie on a compartment's floor, around what stands there.
pub fn Ground.on_floor(self, bay: Int, microns: Int) -> Int {
  things = @yard.items
    .filter(it => it.kind != :wall and @bay_of(it) == bay)
    .filter(it => it.kind == :tank or @floors[square_at(it.rect.x, it.rect.y)] == 0)
  floor = @bays.count(it => it == bay) * square * square
  depth = max(0, microns - @floors[@bays.find(bay) else panic("no such bay")] * 10_000)
  (floor * depth - things.sum(it => @submerged(it, microns))) / 10_000_000
}

pub fn Ground.in_tank(self, tank: Item, microns: Int) -> Int {
  @submerged(tank, microns) / 10_000_000
}

// How deep the liquid is, in centimeters, in each compartment that it has got to.
pub type Depths = Map<Int, Int>

// The liters that lie on top of walls. A square takes ten for each centimeter.
pub fn Ground.on_walls(self, depths: Depths) -> Int {
  var liters = 0
  for at, top in @tops {
    var depth = top
    for bay, level in depths {
      if top > 0 and @rims[bay][at] < level { depth = level }
    }

    liters += 10 * (depth - top)
  }

  liters
}

pub fn Ground.stored(self, tank: Item, depths: Depths) -> Int {
  @in_tank(tank, depths[@bay_of(tank)] * 10_000)
    + depths.keys().sum(bay => @on_floor(bay, depths[bay] * 10_000))
    + @on_walls(depths)
}

pub data Way { from: Int, to: Int, height: Int }

// There are several if they tie.
pub fn Ground.lowest_ways(self, depths: Depths) -> List<Way> {
  var ways = List<Way>()
  for from, _ in depths {
    for to in 0..@rims.size {
      if not depths.has(to) { ways.push(Way { from, to, height: @pass(from, to) }) }
    }
  }

  lowest = ways.map(it => it.height).min()
  ways.filter(it => it.height == lowest)
}

pub fn filled_to(depths: Depths, height: Int) -> Depths {
  Map.of(depths.keys(), bay => (bay, max(depths[bay], height)))
}

pub fn with_dry(depths: Depths, bay: Int) -> Depths {
  var more = copy depths
  more[bay] = 0
  more
}
