// The height of outer wall that would contain a tank, or all of them.
import ./basin { microns_per_cm }
import ./item { Item, max_height }
import ./layout { Layout }
import ./network { Network, outside }
import ./rect
import ./reserves { drain_heights, reserves }
import ./spill { Leak, overflow, pour }
import ./survey { Survey, Trial, leak_of }
import ./terrain { Terrain }
import ./yard { Yard }

// `walls` has the ids of the outer walls of the tank's bund.
pub data Remedy { height: Int, walls: List<Int> }

// How low the outer walls of the worst tank's bund could be, in a yard that holds every tank.
// `set_by` would be the worst case at a centimeter less.
pub data Cut { height: Int, walls: List<Int>, set_by: Item? }

// A bund that leaks has its low walls raised. One that holds has its high walls cut down, to find
// how much of them it needs.
type Work = raise | cut_down

// `yard` is just the part of the site that's around the bund.
type Rebuild { yard: Yard, layout: Layout, walls: List<Item>, outer: List<Int>, work: Work }
  claim @layout == Layout(@yard) and @walls == @yard.all(:wall)

// A bund with its outer walls at one height.
data Built { network: Network, reserves: List<Int> }

// The tanks in a bund try many of the same heights, so what's been built is kept.
type Search { rebuild: Rebuild, built: Map<Int, Built> = Map() }
  claim every height, kept in @built { kept == @rebuild.at(height) }

// Each trial's remedy. That's none if the tank is held or has no bund around it, or if no wall
// could be high enough.
pub fn remedies(yard: Yard, survey: Survey) -> List<Remedy?> {
  claim result.size == survey.trials.size
  claim every at, trial in survey.trials { is_remedy(yard, survey, trial, result[at]) }

  // This runs at every edit. However many tanks leak in a bund, it's laid out once and built once
  // at each height, and no time goes on finding where a leak comes to rest.
  tested claim Layout.new.calls.size
    <= Set.of(
      survey.trials.map(it => bund_around(survey.terrain.network, it.leak.basin).sorted())
    ).size
  tested claim before Rebuild.at(rebuild, height) { Rebuild.at(rebuild, height) never called }
  claim pour never called

  var found = List<Remedy?>(), searches = Map<Int, Search>()
  for trial in survey.trials {
    if trial.leak.basin == outside or trial.spill.escaped == 0 {
      found.push(none)
      continue
    }

    first = first_in_bund(survey, trial)
    if not searches.has(first) {
      searches[first] = Search { rebuild: Rebuild(yard, survey, survey.trials[first], :raise) }
    }

    found.push(searches[first].remedy(trial.tank))
  }

  found
}

spec fn is_remedy(yard: Yard, survey: Survey, trial: Trial, found: Remedy?) -> Bool {
  if trial.leak.basin == outside or trial.spill.escaped == 0 { return found is none }
  first = survey.trials[first_in_bund(survey, trial)]
  nearby = neighborhood(yard, survey, first.leak.basin)
  match found {
    some(fix) => 1 <= fix.height <= max_height
      and loss(nearby, trial.tank, fix.walls, :raise, fix.height) == 0
      and (fix.height == 1 or loss(nearby, trial.tank, fix.walls, :raise, fix.height - 1) > 0)
      and every id in fix.walls {
        any item in yard.items { item.id == id and item.kind == :wall }
      }
    none => loss(
      nearby,
      trial.tank,
      outer_ids(Layout(nearby), nearby.all(:wall), Layout(nearby).basin_of(first.tank)),
      :raise,
      max_height,
    ) > 0
  }
}

// Where a tank's bund first comes in the trials.
fn first_in_bund(survey: Survey, trial: Trial) -> Size {
  bund = bund_around(survey.terrain.network, trial.leak.basin)
  survey.trials.find_where(it => bund.has(it.leak.basin)) else panic("a tank wasn't tried")
}

fn Search.remedy(edit self, tank: Item) -> Remedy? {
  (leak, turns) = (leak_of(@rebuild.yard, @rebuild.layout, tank), @rebuild.turns())
  Remedy { height: try @least_height([leak], turns, max_height), walls: @rebuild.outer }
}

// It's none if the worst tank escapes, or if there's nothing to spill.
pub fn deepest_cut(yard: Yard, survey: Survey) -> Cut? {
  claim (result is not none)
    == (survey.trials.first() is some(worst) and worst.spill.escaped == 0 and worst.leak.liters > 0)
  claim if result is some(cut) {
    spec nearby = neighborhood(yard, survey, survey.trials[0].leak.basin)
    (every tank in nearby.all(:tank) { loss(nearby, tank, cut.walls, :cut_down, cut.height) == 0 })
      and match cut.set_by {
        none => cut.height == 1
        some(setter) => {
          spec most = loss(nearby, setter, cut.walls, :cut_down, cut.height - 1)
          cut.height > 1
            and most > 0
            and nearby.all(:tank).has(setter)
            and every tank in nearby.all(:tank) {
              loss(nearby, tank, cut.walls, :cut_down, cut.height - 1) <= most
            }
        }
      }
  }

  worst = try survey.trials.first()
  if worst.spill.escaped != 0 or worst.leak.liters == 0 { return none }

  rebuild = Rebuild(yard, survey, worst, :cut_down)
  tanks = rebuild.yard.all(:tank)
  leaks = tanks.map(tank => leak_of(rebuild.yard, rebuild.layout, tank))
  top = rebuild.outer_walls().map(wall => wall.height).max() else panic("a bund has no walls")
  turns = rebuild.turns() + List.filled_by(rebuild.submerged_depth(), cm => cm + 1)
  var search = Search { rebuild }
  height = search.least_height(leaks, turns, top) else panic("a tank that was held gets out")
  if height == 1 { return Cut { height, walls: rebuild.outer, set_by: none } }

  lower = rebuild.at(height - 1)
  losses = leaks.map(leak => lower.escape_of(leak))
  most = losses.find(losses.max() else panic("no tanks")) else panic("no tanks")
  Cut { height, walls: rebuild.outer, set_by: tanks[most] }
}

// What a tank loses once these walls are raised to a height, or cut down to it. Only claims call
// this. It checks `Rebuild`, so keep the two apart.
fn loss(yard: Yard, tank: Item, ids: [Int], work: Work, height: Int) -> Int {
  walls = yard.all(:wall).map(wall => {
    is_changed = if work == :raise { wall.height < height } else { wall.height > height }
    if ids.has(wall.id) and is_changed { Item { ..wall, height } } else { wall }
  })

  layout = Layout(yard)
  network = Terrain(layout, walls).network
  pour(network, leak_of(yard, layout, tank), reserves(network)).escaped
}

// Leaks are run a dozen times, so this leaves out the rest of a large site. The bund's walls can't
// matter to a tank that's any farther off.
fn Rebuild.new(yard: Yard, survey: Survey, trial: Trial, work: Work) -> Rebuild {
  nearby = neighborhood(yard, survey, trial.leak.basin)
  (layout, walls) = (Layout(nearby), nearby.all(:wall))
  outer = outer_ids(layout, walls, layout.basin_of(trial.tank))
  Rebuild { yard: nearby, layout, walls, outer, work }
}

fn Rebuild.outer_walls(self) -> List<Item> { @walls.filter(wall => @outer.has(wall.id)) }

fn outer_ids(layout: Layout, walls: [Item], basin: Int) -> List<Int> {
  claim every id in result {
    any wall in walls { wall.id == id }
  }

  bund = bund_around(Terrain(layout, walls).network, basin)
  layout.outer_walls(walls, bund).map(wall => wall.id)
}

// A compartment's bund, with everything that's in it or joined to it.
fn neighborhood(yard: Yard, survey: Survey, basin: Int) -> Yard {
  claim every item in result.items { yard.items.has(item) }

  cells = bund_around(survey.terrain.network, basin).flat_map(it => survey.layout.floors[it])
  var covered = cells.map(cell => survey.layout.grid.rect_of(cell)), found = List<Item>()
  loop {
    extent = rect.around(covered) else panic("a compartment has no floor")
    touching = yard.items.filter(item => item.rect.touches(extent))
    if touching.size == found.size { break }
    found = touching
    covered = found.map(item => item.rect)
  }

  Yard.of(found) catch _ { panic("part of a yard can't be built") }
}

// The compartments that share walls with this one, directly or through others.
fn bund_around(network: Network, start: Int) -> List<Int> {
  var reached = List.filled(network.basins.size, false), found: List<Int> = [start]
  reached[start] = true
  while network.ways_out(reached).first_where(way => way.to != outside) is some(way) {
    reached[way.to] = true
    found.push(way.to)
  }

  found
}

// A wall can be an outer wall in one place and a divider in another. Raising that past some other
// wall can cut off a compartment, so that a tank which was held gets out. These are the heights at
// which that can happen.
fn Rebuild.turns(self) -> List<Int> {
  claim every wall in @walls { result.has(wall.height) and result.has(wall.height + 1) }

  @walls.flat_map(wall => [wall.height, wall.height + 1])
}

// An outer wall can also run on into an inner bund, and lie under the spill there. Each centimeter
// of it then takes room away, so any height could be trouble. This is the deepest that such a spill
// could be, or 0 if no outer wall does that.
fn Rebuild.submerged_depth(self) -> Int {
  terrain = @terrain_at(1)
  drains = drain_heights(terrain.network)
  covered = terrain.covered(drains.map(cm => cm * microns_per_cm))
  if not @outer_walls().any(wall => covered.any(it => wall.rect.contains(it))) { return 0 }
  drains.max() else panic("there are no basins")
}

// The least height up to `top` that holds all these leaks, and is above any trouble at the `turns`,
// since the real wall will be built with a margin.
fn Search.least_height(edit self, leaks: [Leak], turns: [Int], top: Int) -> Int? {
  require top >= 1
  claim @rebuild == old @rebuild
  claim match result {
    some(height) =>
      @rebuild.holds_at(leaks, height) and (height == 1 or not @rebuild.holds_at(leaks, height - 1))
    none => not @rebuild.holds_at(leaks, top)
  }

  claim if result is some(height) { 1 <= height <= top }
  claim if result is some(height) {
    every turn in turns {
      if height <= turn <= top { @rebuild.holds_at(leaks, turn) }
    }
  }

  if not @try_height(leaks, top) { return none }
  rising = turns.sorted()
  var too_low = 0, enough = top
  for at, turn in reverse rising {
    invariant too_low == 0 and 1 <= enough <= top and @rebuild.holds_at(leaks, enough)
    invariant enough == top or rising[at..].has(enough)
    invariant every it in rising[at..] {
      it <= 0 or it > top or (it >= enough and @rebuild.holds_at(leaks, it))
    }

    if not (0 < turn < enough) { continue }

    if not @try_height(leaks, turn) {
      too_low = turn
      break
    }

    enough = turn
  }

  while enough - too_low > 1 {
    middle = (too_low + enough) / 2
    if @try_height(leaks, middle) { enough = middle } else { too_low = middle }
  }

  enough
}

// Each leak is run again from the start, since a higher wall can send it another way.
fn Search.try_height(edit self, leaks: [Leak], height: Int) -> Bool {
  claim @rebuild == old @rebuild and result == @rebuild.holds_at(leaks, height)

  if not @built.has(height) { @built[height] = @rebuild.at(height) }
  built = @built[height]
  leaks.all(leak => built.escape_of(leak) == 0)
}

spec fn Rebuild.holds_at(self, leaks: [Leak], height: Int) -> Bool {
  every leak in leaks { @at(height).escape_of(leak) == 0 }
}

fn Rebuild.terrain_at(self, height: Int) -> Terrain {
  Terrain(@layout, @walls.map(wall => rebuilt(wall, @outer, @work, height)))
}

fn Rebuild.at(self, height: Int) -> Built {
  network = @terrain_at(height).network
  Built { network, reserves: reserves(network) }
}

fn Built.escape_of(self, leak: Leak) -> Int { overflow(@network, leak, @reserves) }

fn rebuilt(item: Item, outer: [Int], work: Work, height: Int) -> Item {
  if not outer.has(item.id) { return item }
  match work {
    :raise => Item { ..item, height: max(item.height, height) }
    :cut_down => Item { ..item, height: min(item.height, height) }
  }
}

pub fn Remedy.low_walls(self, yard: Yard) -> List<Item> {
  claim every item in yard.items {
    result.has(item) == (@walls.has(item.id) and item.height < @height)
  }

  yard.items.filter(item => @walls.has(item.id) and item.height < @height)
}

// The yard's items, with the walls that were too low built up.
pub fn Remedy.applied_to(self, yard: Yard) -> List<Item> {
  claim result.size == yard.items.size and every i, item in yard.items {
    result[i] == if @low_walls(yard).has(item) { Item { ..item, height: @height } } else { item }
  }

  yard.items.map(item => rebuilt(item, @walls, :raise, @height))
}
