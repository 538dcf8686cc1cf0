// The height of outer wall that would contain a tank, or all of them.
import ./basin { microns_per_cm }
import ./item { Item, max_height }
import ./layout { Layout }
import ./network { Network, outside }
import ./rect
import ./reserves { drain_heights, reserves }
import ./spill { Leak, pour }
import ./survey { Survey, Trial, leak_of }
import ./terrain { Terrain }
import ./yard { Yard }

// `walls` has the ids of the outer walls of the tank's bund.
pub data Remedy { height: Int, walls: List<Int> }

// How low the outer walls of the worst tank's bund could be, in a yard that holds every tank.
// `set_by` would be the worst case at a centimeter less.
pub data Cut { height: Int, walls: List<Int>, set_by: Item? }

// A bund that leaks has its low walls raised. One that holds has its high walls cut down, to find
// how much of them it needs.
type Work = raise | cut_down
data Rebuild { layout: Layout, walls: List<Item>, outer: List<Int>, work: Work }

// The remedy for each tank, by its id.
pub fn remedies(yard: Yard, survey: Survey) -> Map<Int, Remedy?> {
  // This runs at every edit. However many tanks leak in a bund, it's laid out once and built once
  // at each height, and no time goes on finding where a leak comes to rest.
  tested claim Layout.new.calls.size
    <= Set.of(
      survey.trials.map(it => bund_around(survey.terrain.network, it.leak.basin).sorted())
    ).size
  tested claim before Rebuild.at(rebuild, height) { Rebuild.at(rebuild, height).calls.size == 1 }
  claim pour never called

  Map.of(survey.trials, it => (it.tank.id, remedy(yard, survey, it)))
}

// It's none if the tank is held or has no bund around it, or if no wall could be high enough.
fn remedy(yard: Yard, survey: Survey, trial: Trial) -> Remedy? {
  claim if trial.leak.basin == outside or trial.spill.escaped == 0 {
    result is none
  } else {
    spec nearby = neighborhood(yard, survey, trial.leak.basin)
    match result {
      some(fix) => loss(nearby, trial.tank, fix.walls, :raise, fix.height) == 0
        and (fix.height == 1 or loss(nearby, trial.tank, fix.walls, :raise, fix.height - 1) > 0)
      none => loss(
        nearby,
        trial.tank,
        outer_ids(Layout(nearby), nearby.all(:wall), Layout(nearby).basin_of(trial.tank)),
        :raise,
        max_height,
      ) > 0
    }
  }

  claim if result is some(fix) {
    1 <= fix.height <= max_height and every id in fix.walls {
      any item in yard.items { item.id == id and item.kind == :wall }
    }
  }

  if trial.leak.basin == outside or trial.spill.escaped == 0 { return none }

  // The leak is run a dozen times, so leave out the rest of a large site.
  nearby = neighborhood(yard, survey, trial.leak.basin)
  rebuild = Rebuild(nearby, trial.tank, :raise)
  leak = leak_of(nearby, rebuild.layout, trial.tank)
  height = try rebuild.least_height([leak], rebuild.turns(), max_height)
  Remedy { height, walls: rebuild.outer }
}

// It's none if the worst tank escapes, or if there's nothing to spill.
pub fn deepest_cut(yard: Yard, survey: Survey) -> Cut? {
  claim (result is not none)
    == (survey.trials.first() is some(worst) and worst.spill.escaped == 0 and worst.leak.liters > 0)
  claim if result is some(cut) {
    spec nearby = neighborhood(yard, survey, survey.trials[0].leak.basin)
    (every tank in nearby.all(:tank) { loss(nearby, tank, cut.walls, :cut_down, cut.height) == 0 })
      and match cut.set_by {
        none => cut.height == 1
        some(setter) => {
          spec most = loss(nearby, setter, cut.walls, :cut_down, cut.height - 1)
          cut.height > 1
            and most > 0
            and nearby.all(:tank).has(setter)
            and every tank in nearby.all(:tank) {
              loss(nearby, tank, cut.walls, :cut_down, cut.height - 1) <= most
            }
        }
      }
  }

  worst = try survey.trials.first()
  if worst.spill.escaped != 0 or worst.leak.liters == 0 { return none }

  // The walls can't matter to a tank that's any farther off.
  nearby = neighborhood(yard, survey, worst.leak.basin)
  rebuild = Rebuild(nearby, worst.tank, :cut_down)
  tanks = nearby.all(:tank)
  leaks = tanks.map(tank => leak_of(nearby, rebuild.layout, tank))
  top = rebuild.outer_walls().map(wall => wall.height).max() else panic("a bund has no walls")
  turns = rebuild.turns() + List.filled_by(rebuild.submerged_depth(), cm => cm + 1)
  height = rebuild.least_height(leaks, turns, top) else panic("a tank that was held gets out")
  if height == 1 { return Cut { height, walls: rebuild.outer, set_by: none } }

  lower = rebuild.at(height - 1)
  losses = leaks.map(leak => lower.escape_of(leak))
  most = losses.find(losses.max() else panic("no tanks")) else panic("no tanks")
  Cut { height, walls: rebuild.outer, set_by: tanks[most] }
}

// What a tank loses once these walls are raised to a height, or cut down to it. Only claims call
// this. It checks `Rebuild`, so keep the two apart.
fn loss(yard: Yard, tank: Item, ids: [Int], work: Work, height: Int) -> Int {
  walls = yard.all(:wall).map(wall => {
    is_changed = if work == :raise { wall.height < height } else { wall.height > height }
    if ids.has(wall.id) and is_changed { Item { ..wall, height } } else { wall }
  })

  layout = Layout(yard)
  network = Terrain(layout, walls).network
  pour(network, leak_of(yard, layout, tank), reserves(network)).escaped
}

fn Rebuild.new(yard: Yard, tank: Item, work: Work) -> Rebuild {
  (layout, walls) = (Layout(yard), yard.all(:wall))
  Rebuild { layout, walls, outer: outer_ids(layout, walls, layout.basin_of(tank)), work }
}

fn Rebuild.outer_walls(self) -> List<Item> { @walls.filter(wall => @outer.has(wall.id)) }

fn outer_ids(layout: Layout, walls: [Item], basin: Int) -> List<Int> {
  claim every id in result {
    any wall in walls { wall.id == id }
  }

  bund = bund_around(Terrain(layout, walls).network, basin)
  layout.outer_walls(walls, bund).map(wall => wall.id)
}

// A compartment's bund, with everything that's in it or joined to it.
fn neighborhood(yard: Yard, survey: Survey, basin: Int) -> Yard {
  claim every item in result.items { yard.items.has(item) }

  cells = bund_around(survey.terrain.network, basin).flat_map(it => survey.layout.floors[it])
  var covered = cells.map(cell => survey.layout.grid.rect_of(cell)), found = List<Item>()
  loop {
    extent = rect.around(covered) else panic("a compartment has no floor")
    touching = yard.items.filter(item => item.rect.touches(extent))
    if touching.size == found.size { break }
    found = touching
    covered = found.map(item => item.rect)
  }

  Yard.of(found) catch _ { panic("part of a yard can't be built") }
}

// The compartments that share walls with this one, directly or through others.
fn bund_around(network: Network, start: Int) -> List<Int> {
  var reached = List.filled(network.basins.size, false), found: List<Int> = [start]
  reached[start] = true
  while network.ways_out(reached).first_where(way => way.to != outside) is some(way) {
    reached[way.to] = true
    found.push(way.to)
  }

  found
}

// A wall can be an outer wall in one place and a divider in another. Raising that past some other
// wall can cut off a compartment, so that a tank which was held gets out. These are the heights at
// which that can happen.
fn Rebuild.turns(self) -> List<Int> {
  claim every wall in @walls { result.has(wall.height) and result.has(wall.height + 1) }

  @walls.flat_map(wall => [wall.height, wall.height + 1])
}

// An outer wall can also run on into an inner bund, and lie under the spill there. Each centimeter
// of it then takes room away, so any height could be trouble. This is the deepest that such a spill
// could be, or 0 if no outer wall does that.
fn Rebuild.submerged_depth(self) -> Int {
  terrain = @terrain_at(1)
  drains = drain_heights(terrain.network)
  covered = terrain.covered(drains.map(cm => cm * microns_per_cm))
  if not @outer_walls().any(wall => covered.any(it => wall.rect.contains(it))) { return 0 }
  drains.max() else panic("there are no basins")
}

// The least height up to `top` that holds all these leaks, and is above any trouble at the `turns`,
// since the real wall will be built with a margin.
fn Rebuild.least_height(self, leaks: [Leak], turns: [Int], top: Int) -> Int? {
  require top >= 1
  claim match result {
    some(height) => @holds_at(leaks, height) and (height == 1 or not @holds_at(leaks, height - 1))
    none => not @holds_at(leaks, top)
  }

  claim if result is some(height) { 1 <= height <= top }
  claim if result is some(height) {
    every turn in turns {
      if height <= turn <= top { @holds_at(leaks, turn) }
    }
  }

  if not @holds_at(leaks, top) { return none }
  rising = turns.sorted()
  var too_low = 0, enough = top
  for at, turn in reverse rising {
    invariant too_low == 0 and 1 <= enough <= top and @holds_at(leaks, enough)
    invariant enough == top or rising[at..].has(enough)
    invariant every it in rising[at..] {
      it <= 0 or it > top or (it >= enough and @holds_at(leaks, it))
    }

    if not (0 < turn < enough) { continue }

    if not @holds_at(leaks, turn) {
      too_low = turn
      break
    }

    enough = turn
  }

  while enough - too_low > 1 {
    middle = (too_low + enough) / 2
    if @holds_at(leaks, middle) { enough = middle } else { too_low = middle }
  }

  enough
}

// Each leak is run again from the start, since a higher wall can send it another way.
fn Rebuild.holds_at(self, leaks: [Leak], height: Int) -> Bool {
  built = @at(height)
  leaks.all(leak => built.escape_of(leak) == 0)
}

fn Rebuild.terrain_at(self, height: Int) -> Terrain {
  Terrain(@layout, @walls.map(wall => rebuilt(wall, @outer, @work, height)))
}

// A bund with its outer walls at one height.
data Built { network: Network, reserves: List<Int> }

fn Rebuild.at(self, height: Int) -> Built {
  network = @terrain_at(height).network
  Built { network, reserves: reserves(network) }
}

fn Built.escape_of(self, leak: Leak) -> Int { pour(@network, leak, @reserves).escaped }

fn rebuilt(item: Item, outer: [Int], work: Work, height: Int) -> Item {
  if not outer.has(item.id) { return item }
  match work {
    :raise => Item { ..item, height: max(item.height, height) }
    :cut_down => Item { ..item, height: min(item.height, height) }
  }
}

pub fn Remedy.low_walls(self, yard: Yard) -> List<Item> {
  claim every item in yard.items {
    result.has(item) == (@walls.has(item.id) and item.height < @height)
  }

  yard.items.filter(item => @walls.has(item.id) and item.height < @height)
}

// The yard's items, with the walls that were too low built up.
pub fn Remedy.applied_to(self, yard: Yard) -> List<Item> {
  claim result.size == yard.items.size and every i, item in yard.items {
    result[i] == if @low_walls(yard).has(item) { Item { ..item, height: @height } } else { item }
  }

  yard.items.map(item => rebuilt(item, @walls, :raise, @height))
}
