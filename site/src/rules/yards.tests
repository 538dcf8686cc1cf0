// Draws yards at random, on a grid of one-meter squares. Their bunds are often joined, nested or
// crossed, and there are few wall heights, so that walls often tie.
import random { Rng }
import ./helpers { block, tank, yard_of }
import ./item { Item, Kind }
import ./layout { is_divided }
import ./rect { Rect }
import ./survey { Survey, Trial }
import ./yard { Yard }

pub const square = 100

// Everything stands within this many squares east and south of (0, 0).
pub const squares = 22

// Most walls are on these lines, so that they meet.
const lines = [0, 4, 8, 12, 16, 20]

pub fn drawn_yard(seed: Int) -> Yard {
  var rng = random.new(seed), items = List<Item>()
  if rng.chance(0.7) { items.extend(drawn_bund(edit rng, (0, 20), (0, 20))) }
  if rng.chance(0.3) { items.extend(drawn_bund(edit rng, (4, 12), (8, 16))) }
  for _ in 0..=rng.below(2) {
    (xs, ys) = (drawn_span(edit rng), drawn_span(edit rng))
    items.extend(drawn_bund(edit rng, xs, ys))
  }

  for _ in 0..rng.below(5) { items.push(drawn_divider(edit rng)) }
  for _ in 0..30 {
    things = drawn_things(edit rng)
    is_clear = things.all(thing => not items.any(it => it.rect.overlaps(thing.rect)))
    if is_clear { items.extend(things) }
  }

  rng.shuffle(edit items)
  yard_of(items)
}

// A bund of nine bays, built one short length at a time. Each length has its own height, and may
// stop at a junction or run through it, so the top of a low wall is often open at its end.
pub fn patchwork_yard(seed: Int) -> Yard {
  var rng = random.new(seed), items = List<Item>()
  edges = [0, 7, 14, 21]
  for i in 0..4 {
    for j in 0..3 {
      for runs_east in [true, false] {
        is_outer = i == 0 or i == 3
        from = edges[j] + if rng.chance(0.4) or (is_outer and j == 0) { 0 } else { 1 }
        to = edges[j + 1] - if rng.chance(0.4) or is_outer { 0 } else { 1 }
        height = drawn_height(edit rng) + if is_outer and rng.chance(0.7) { 60 } else { 0 }
        items.push(wall(runs_east, edges[i], (from, to), 1, height))
        if i < 3 and rng.chance(0.1) {
          items.push(wall(runs_east, edges[i] + 1, (from, to), 1, drawn_height(edit rng)))
        }
      }
    }
  }

  for bay in rng.sample(List.filled_by(9, it => it), 3) {
    (x, y) = (edges[bay % 3] + 3, edges[bay / 3] + 3)
    items.push(tank(x * square, y * square, 3 * square, 100 + rng.below(2_000)))
  }

  yard_of(items)
}

// A drawn yard with few things in it, and then plinths and pumps that run on until they meet
// something. A plinth may carry a pump, which may go from side to side, and a tank.
pub fn obstructed_yard(seed: Int) -> Yard {
  var rng = random.new(seed)
  yard = if rng.chance(0.7) { drawn_yard(seed) } else { patchwork_yard(seed) }
  var items = yard.all(:wall) + rng.sample(yard.all(:tank), min(2, yard.all(:tank).size))
  for _ in 0..4 + rng.below(14) {
    kind = if rng.chance(0.7) { Kind.plinth } else { :pump }
    rect = drawn_strip(edit rng, items) else continue
    strip = block(kind, rect.x, rect.y, rect.width, rect.depth, drawn_height(edit rng))
    items.push(strip)
    if kind == :pump { continue }
    if rng.chance(0.5) {
      items.push(tank(rect.x, rect.y, square, 500 + rng.below(2_500)))
    }

    rest =
      rect.shared_with(if rng.chance(0.5) { rect.moved(square, 0) } else { rect.moved(0, square) })
    if rest.area() > 0 and rng.chance(0.3) {
      items.push(Item { ..strip, kind: :pump, rect: rest, height: drawn_height(edit rng) })
    }
  }

  yard_of(items)
}

// It's none if it would start on something else.
fn drawn_strip(edit rng: Rng, items: [Item]) -> Rect? {
  size = (1 + rng.below(2)) * square
  (x, y) = (rng.below(squares - 2) * square, rng.below(squares - 2) * square)
  var strip = Rect { x, y, width: size, depth: size }
  if not is_free(items, strip) { return none }
  (dx, dy) = if rng.chance(0.5) { (square, 0) } else { (0, square) }
  for toward in [-1, 1].filter(_ => rng.chance(0.9)) {
    while is_free(items, strip.moved(toward * dx, toward * dy)) {
      strip = try rect.around([strip, strip.moved(toward * dx, toward * dy)])
    }
  }

  strip
}

fn is_free(items: [Item], rect: Rect) -> Bool {
  Rect { x: 0, y: 0, width: squares * square, depth: squares * square }.contains(rect)
    and not items.any(it => it.rect.overlaps(rect))
}

// The same yard, with east and west swapped, or north and south, or east and south.
pub fn reflections(yard: Yard) -> List<Yard> {
  size = squares * square
  [
    reshaped(yard, it => Rect { ..it, x: size - it.right() }),
    reshaped(yard, it => Rect { ..it, y: size - it.bottom() }),
    reshaped(yard, it => Rect { x: it.y, y: it.x, width: it.depth, depth: it.width }),
  ]
}

fn reshaped(yard: Yard, change: fn(Rect) -> Rect) -> Yard {
  Yard.of(yard.items.map(it => Item { ..it, rect: change(it.rect) }))
}

// Adds low walls against the outside of a patchwork, in line with the middle of each divider.
pub fn with_buttresses(yard: Yard) -> Yard {
  var items = copy yard.items
  for at in [730, 1_430] {
    items.extend([block(:wall, at, -200, 30, 200, 1), block(:wall, -200, at, 200, 30, 1)])
  }

  yard_of(items)
}

// Adds walls that stand well clear, with faces in line with the middle of every square.
pub fn with_strays(yard: Yard) -> Yard {
  var items = copy yard.items
  for at in 30..squares * square by square {
    items.extend([block(:wall, at, -900, 30, 200, 10), block(:wall, -900, at, 200, 30, 10)])
  }

  yard_of(items)
}

fn drawn_height(edit rng: Rng) -> Int { 10 + 10 * rng.below(6) }

fn drawn_span(edit rng: Rng) -> (Int, Int) {
  from = rng.below(lines.size - 1)
  to = from + 1 + rng.below(lines.size - 1 - from)
  if rng.chance(0.4) { (lines[from / 2], lines[5 - from / 2]) } else { (lines[from], lines[to]) }
}

// `at` is across the wall, and `span` is along it, with both ends included.
fn wall(runs_east: Bool, at: Int, span: (Int, Int), thickness: Int, height: Int) -> Item {
  (across, along, length) = (at * square, span.0 * square, (span.1 - span.0 + 1) * square)
  if runs_east {
    block(:wall, along, across, length, thickness * square, height)
  } else {
    block(:wall, across, along, thickness * square, length, height)
  }
}

fn drawn_bund(edit rng: Rng, xs: (Int, Int), ys: (Int, Int)) -> List<Item> {
  usual = drawn_height(edit rng)
  var walls = List<Item>()
  for (runs_east, at) in [(true, ys.0), (true, ys.1), (false, xs.0), (false, xs.1)] {
    height = if rng.chance(0.6) { usual } else { drawn_height(edit rng) }
    walls.push(wall(runs_east, at, if runs_east { xs } else { ys }, 1, height))
  }

  walls
}

// It may stop short, stick out of its bund, or stand back to back with another wall.
fn drawn_divider(edit rng: Rng) -> Item {
  at = if rng.chance(0.6) { lines[rng.below(lines.size)] } else { rng.below(squares - 1) }
  span = if rng.chance(0.5) { (0, 20) } else { drawn_span(edit rng) }
  wall(rng.chance(0.5), at, span, if rng.chance(0.2) { 2 } else { 1 }, drawn_height(edit rng))
}

// A tank or a pump, which may be on a plinth.
fn drawn_things(edit rng: Rng) -> List<Item> {
  (x, y) = (rng.below(squares - 3) * square, rng.below(squares - 3) * square)
  size = [1, 2, 3, 3, 3][rng.below(5)] * square
  load = if rng.chance(0.6) {
    height = if rng.chance(0.1) { drawn_height(edit rng) } else { 100 + rng.below(2_900) }
    Item {
      ..tank(x, y, size, height),
      percent_full: [100, 100, 100, 100, 90, 35, 1, 0][rng.below(8)],
    }
  } else {
    block(:pump, x, y, size, square, drawn_height(edit rng))
  }

  if rng.chance(0.7) { return [load] }
  [load, block(:plinth, x, y, size, size, drawn_height(edit rng) - 5)]
}

// The tests that use these yards would still pass if they were all empty.
test "drawn yards have every kind of leak" {
  var kinds = Map<Text, Int>()
  for seed in 0..200 {
    survey = Survey(drawn_yard(seed))
    for trial in survey.trials {
      for kind in kinds_of(survey, trial) { kinds.get_or_insert(kind, 0) += 1 }
    }
  }

  expect kinds.size == 7 and kinds.all((_, count) => count >= 10)
}

test "obstructed yards have tanks on barriers, spills over them, and plinths that are divided" {
  var on = 0, over = 0, divided = 0
  for seed in 0..100 {
    survey = Survey(obstructed_yard(seed))
    (tiers, barriers) = (survey.layout.tiers, survey.layout.barriers)
    on += survey.trials.count(it => tiers[it.leak.basin].sides.size > 1)
    over += survey.trials.count(it => it.spill.crossings.any(way => tiers[way.to].is_top()))
    divided += barriers.count(it => is_divided(barriers, it))
  }

  expect min(on, min(over, divided)) >= 10
}

fn kinds_of(survey: Survey, trial: Trial) -> List<Text> {
  first = trial.spill.crossings.first() else return []
  (basins, last) = (survey.layout.basins, trial.route[trial.route.size - 1])
  walls = survey.terrain.network.sills.filter(it => it.a == first.from or it.b == first.from)
  solids = basins[first.from].solids
  kinds = [
    ("is held after it overflows", trial.spill.escaped == 0),
    ("crosses three walls", trial.spill.crossings.size >= 3),
    ("first crosses a higher divider", first.height > last.height),
    ("has a choice of walls", walls.count(it => it.height == first.height) > 1),
    ("starts in an inner bund", walls.all(it => it.a != 0)),
    ("starts on a plinth", trial.leak.tank.base > 0),
    ("covers something", solids.any(it => it.top < first.height)),
  ]
  kinds.filter(it => it.1).map(it => Text(it.0))
}
