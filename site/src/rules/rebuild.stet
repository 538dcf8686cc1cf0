// Reruns leaks with a bund's outer walls at other heights, to find the least that holds them.
part of remedy

// A bund that leaks has its low walls raised. One that holds has its high walls cut down, to find
// how much of them it needs. To level them is to do both, though those that are staying aren't
// raised.
type Work = raise | cut_down | level(staying: List<Int>)

// The leaks have to be held, or else to pass the design check with these figures. In that case
// `undrained` has what's still in the tanks that are out of service, which only has to be held.
type Goal = held | passed(figures: Figures, undrained: List<Leak>)

// `yard` is the part of the site that's around a bund, and `outer` has the ids of its outer walls.
type Bund { yard: Yard, layout: Layout, outer: List<Int> }
  claim Layout(@yard) returns _ and @layout == Layout(@yard)

// A bund with its outer walls at one height.
data Built { network: Network, reserves: List<Int> }

// The tanks in a bund try many of the same heights, so what's been built is kept.
type Search { bund: Bund, work: Work, goal: Goal, turns: List<Int>, built: Map<Int, Built> = Map() }
  claim every height, kept in @built { as_built(@bund, @work, height) == kept }
  claim has_turns(@bund, @turns)

fn Search.new(bund: Bund, work: Work, goal: Goal) -> Search {
  claim result.bund == bund and result.work == work and result.goal == goal
  claim if goal is :passed(figures, _) {
    every height: Int {
      if is_turn(bund, figures.freeboard, height) { result.turns.has(height) }
    }
  }

  var turns = bund.turns() + List.filled_by(bund.submerged_depth(work), cm => cm + 1)
  if goal is :passed(figures, _) { turns += bund.turns_with(figures.freeboard) }

  Search { bund, work, goal, turns }
}

// `basins` has the bund's own, which its outer walls keep from the outside.
fn Bund.new(take yard: Yard, take layout: Layout, basins: [Int]) -> Bund {
  proved require Layout(yard) returns _ and layout == Layout(yard)
  claim result.yard == old yard and has_walls(old yard, result.outer)

  outer = layout.outer_walls(yard.all(:wall), basins).map(wall => wall.id)
  Bund { yard, layout, outer }
}

// The verdict's bund for a tank, which reaches to the outermost walls. Leaks are run a dozen times,
// so this leaves out the rest of a large site. Those walls can't matter to a tank that's any
// farther off.
fn Bund.around(yard: Yard, survey: Survey, trial: Trial) -> Bund {
  claim every item in result.yard.items { yard.items.has(item) }
  claim has_walls(yard, result.outer)

  nearby = neighborhood(yard, survey, trial.leak.basin)
  layout = Layout(nearby)
  basins = Terrain(layout, nearby.all(:wall)).network.bund_around(layout.basin_of(trial.tank))
  Bund(nearby, layout, basins)
}

// The design check's bund, with no wall that's around it.
fn Bund.alone(enclosure: Enclosure) -> Bund {
  Bund(enclosure.yard, enclosure.layout, enclosure.basins)
}

// A compartment's bund, with everything that's in it or joined to it.
fn neighborhood(yard: Yard, survey: Survey, basin: Int) -> Yard {
  claim every item in result.items { yard.items.has(item) }

  cells = survey.terrain.network.bund_around(basin).flat_map(it => survey.layout.floors[it])
  var covered = cells.map(cell => survey.layout.grid.rect_of(cell)), found = Yard.empty()
  loop {
    extent = rect.around(covered) else panic("a compartment has no floor")
    touching = yard.only(item => item.rect.touches(extent))
    if touching.items.size == found.items.size { break }
    found = touching
    covered = found.items.map(item => item.rect)
  }

  found
}

fn Bund.outer_walls(self) -> List<Item> { @yard.items.filter(item => @outer.has(item.id)) }

fn Bund.leak_of(self, tank: Item) -> Leak {
  claim as_failed(self, tank) == result

  leak_of(@yard, @layout, tank)
}

fn Bund.walls_at(self, work: Work, height: Int) -> List<Item> {
  claim changed(@yard.all(:wall), @outer, work, height) == result

  @yard.all(:wall).map(wall => after_work(wall, @outer, work, height))
}

fn after_work(item: Item, outer: [Int], work: Work, height: Int) -> Item {
  if not outer.has(item.id) { return item }
  match work {
    :raise => Item { ..item, height: max(item.height, height) }
    :cut_down => Item { ..item, height: min(item.height, height) }
    :level(staying) => if staying.has(item.id) {
      Item { ..item, height: min(item.height, height) }
    } else {
      Item { ..item, height }
    }
  }
}

fn Bund.at(self, work: Work, height: Int) -> Built {
  claim as_built(self, work, height) == result

  network = Terrain(@layout, @walls_at(work, height)).network
  Built { network, reserves: find_reserves(network) }
}

// A wall can be an outer wall in one place and a divider in another. Raising that past some other
// wall can cut off a compartment, so that a tank which was held gets out. These are the heights at
// which that can happen.
fn Bund.turns(self) -> List<Int> {
  claim has_turns(self, result)

  @tops().flat_map(top => [top, top + 1])
}

// The heights of its walls, and of the plinths and pumps that hold liquid back.
fn Bund.tops(self) -> List<Int> {
  @yard.all(:wall).map(wall => wall.height)
    + @layout.tiers.map(it => Int(it.height)).filter(it => it > 0)
}

// A way out that's lower by the freeboard ties with the dividers at other heights too.
fn Bund.turns_with(self, freeboard: Int) -> List<Int> {
  claim every height: Int {
    if is_turn(self, freeboard, height) { result.has(height) }
  }

  @tops().flat_map(top => {
    (less, more) = (top - freeboard, top + freeboard)
    [less, less + 1, top, top + 1, more, more + 1]
  })
}

// An outer wall can also run on into an inner bund, and lie under the spill there. Each centimeter
// of it then takes room away, so any height could be trouble. This is the deepest that such a spill
// could be, or 0 if no outer wall does that.
fn Bund.submerged_depth(self, work: Work) -> Int {
  terrain = Terrain(@layout, @walls_at(work, 1))
  drains = drain_heights(terrain.network)
  covered = terrain.covered(drains.map(cm => cm * microns_per_cm))
  if not @outer_walls().any(wall => covered.any(it => wall.rect.contains(it))) { return 0 }
  drains.max() else panic("there are no basins")
}

// The least height from `bottom` to `top` at which all these leaks meet the goal, and that's above
// any trouble at the turns, since the real wall will be built with a margin.
fn Search.least_height(edit self, leaks: [Leak], bottom: Int, top: Int) -> Int? {
  require 1 <= bottom <= top
  claim is_same_search(self, old self)
  claim match result {
    some(height) => meets(@bund, @work, @goal, leaks, height) == true
      and (height == bottom or meets(@bund, @work, @goal, leaks, height - 1) == false)
    none => meets(@bund, @work, @goal, leaks, top) == false
  }

  claim if result is some(height) { bottom <= height <= top }
  claim if result is some(height) {
    every turn in @turns {
      if height <= turn <= top { meets(@bund, @work, @goal, leaks, turn) == true }
    }
  }

  if not @try_height(leaks, top) { return none }
  rising = @turns.sorted()
  var too_low = bottom - 1, enough = top
  for at, turn in reverse rising {
    invariant too_low == bottom - 1
      and bottom <= enough <= top
      and meets(@bund, @work, @goal, leaks, enough) == true
    invariant enough == top or rising[at..].has(enough)
    invariant every it in rising[at..] {
      it < bottom or it > top or (it >= enough and meets(@bund, @work, @goal, leaks, it) == true)
    }

    if not (bottom <= turn < enough) { continue }

    if not @try_height(leaks, turn) {
      too_low = turn
      break
    }

    enough = turn
  }

  while enough - too_low > 1 {
    middle = (too_low + enough) / 2
    if @try_height(leaks, middle) { enough = middle } else { too_low = middle }
  }

  enough
}

// Each leak is run again from the start, since a higher wall can send it another way.
fn Search.try_height(edit self, leaks: [Leak], height: Int) -> Bool {
  claim is_same_search(self, old self)
  claim meets(@bund, @work, @goal, leaks, height) == result

  @build(height)
  @built[height].achieves(@goal, leaks)
}

fn Search.build(edit self, height: Int) {
  claim is_same_search(self, old self) and @built.has(height)

  if not @built.has(height) { @built[height] = @bund.at(@work, height) }
}

fn Built.achieves(self, goal: Goal, leaks: [Leak]) -> Bool {
  claim is_met(self, goal, leaks) == result

  match goal {
    :held => leaks.all(leak => @overflow(leak) == 0)
    :passed(figures, undrained) => undrained.all(leak => @overflow(leak) == 0)
      and ratings(@network, figures, leaks).all(it => it.spare() >= 0)
  }
}

fn Built.overflow(self, leak: Leak) -> Int {
  claim escape(self, leak) == result

  overflow(@network, leak, @reserves)
}

// Only claims call the rest of this file. It checks the code above, so keep the two apart. To a
// proof, each result is none if working it out would panic.

spec fn is_same_search(a: Search, b: Search) -> Bool {
  a.bund == b.bund and a.work == b.work and a.goal == b.goal and a.turns == b.turns
}

spec fn has_turns(bund: Bund, turns: [Int]) -> Bool {
  every top in sill_heights(bund) { turns.has(top) and turns.has(top + 1) }
}

spec fn sill_heights(bund: Bund) -> [Int] {
  bund.yard.all(:wall).map(wall => wall.height)
    + bund.layout.tiers.map(it => Int(it.height)).filter(it => it > 0)
}

// What a tank loses once the outer walls are raised to a height, cut down to it, or both.
spec fn loss(bund: Bund, work: Work, tank: Item, height: Int) -> Int? {
  escape(try as_built(bund, work, height), try as_failed(bund, tank))
}

spec fn meets(bund: Bund, work: Work, goal: Goal, leaks: [Leak], height: Int) -> Bool? {
  is_met(try as_built(bund, work, height), goal, leaks)
}

spec fn is_met(built: Built, goal: Goal, leaks: [Leak]) -> Bool? {
  if goal is :passed(figures, undrained) {
    if not try are_held(built, undrained) { return false }
    rated = try as_rated(built, figures, leaks)
    return every it in rated { it.leak.liters + it.rain <= it.room }
  }

  are_held(built, leaks)
}

spec fn are_held(built: Built, leaks: [Leak]) -> Bool? {
  if every leak in leaks { escape(built, leak) == 0 } { return true }
  if any leak in leaks { escape(built, leak) is some(liters) and liters > 0 } { return false }
  none
}

spec fn escape(built: Built, leak: Leak) -> Int? {
  if leak.basin >= built.network.basins.size { return none }
  max(0, leak.liters - capacity(built.network, leak, built.reserves))
}

fn as_failed(bund: Bund, tank: Item) -> Leak? { leak_of(bund.yard, bund.layout, tank) }

fn as_rated(built: Built, figures: Figures, leaks: [Leak]) -> List<Rating>? {
  ratings(built.network, figures, leaks)
}

fn as_built(bund: Bund, work: Work, height: Int) -> Built? {
  network =
    Terrain(bund.layout, try changed(bund.yard.all(:wall), bund.outer, work, height)).network
  Built { network, reserves: find_reserves(network) }
}

fn changed(walls: [Item], ids: [Int], work: Work, height: Int) -> List<Item>? {
  walls.map(wall => {
    is_changed = match work {
      :raise => wall.height < height
      :cut_down => wall.height > height
      :level(staying) => wall.height > height or not staying.has(wall.id)
    }

    if ids.has(wall.id) and is_changed { Item { ..wall, height } } else { wall }
  })
}

// Leveling is just cutting down, if no wall is to be raised.
proof fn level_is_cut(bund: Bund, staying: List<Int>, height: Int) {
  require every wall in bund.outer_walls() { wall.height >= height or staying.has(wall.id) }
  claim as_built(bund, :level(staying), height) == as_built(bund, :cut_down, height)

  walls = bund.yard.all(:wall)
  prove changed(walls, bund.outer, :level(staying), height)
    == changed(walls, bund.outer, :cut_down, height)
}
