// The height of outer wall that would contain a tank.
import ./item { Item, max_height }
import ./layout { Layout }
import ./network { Network, outside }
import ./rect
import ./reserves { reserves }
import ./spill { Leak, pour }
import ./survey { Survey, Trial, leak_of }
import ./terrain { Terrain }
import ./yard { Yard }

// `walls` has the ids of the outer walls of the tank's bund.
pub data Remedy { height: Int, walls: List<Int> }

// A bund that leaks has its low walls raised. One that holds has its high walls cut down, to find
// how much of them it needs.
type Work = raise | cut_down
data Rebuild { layout: Layout, walls: List<Item>, outer: List<Int>, work: Work, leak: Leak }

// It's none if the tank is empty or has no bund around it, or if no wall could be high enough.
pub fn remedy(yard: Yard, survey: Survey, trial: Trial) -> Remedy? {
  claim if trial.leak.basin == outside or trial.leak.liters == 0 {
    result is none
  } else {
    spec nearby = neighborhood(yard, survey, trial.leak.basin)
    match result {
      some(fix) => is_held(nearby, trial, fix.walls, fix.height)
        and (fix.height == 1 or not is_held(nearby, trial, fix.walls, fix.height - 1))
      none => not is_held(
        nearby,
        trial,
        outer_ids(Layout(nearby), nearby.all(:wall), Layout(nearby).basin_of(trial.tank)),
        max_height,
      )
    }
  }

  claim if result is some(fix) {
    1 <= fix.height <= max_height and every id in fix.walls {
      any item in yard.items { item.id == id and item.kind == :wall }
    }
  }

  if trial.leak.basin == outside or trial.leak.liters == 0 { return none }

  // The leak is run a dozen times, so leave out the rest of a large site.
  nearby = neighborhood(yard, survey, trial.leak.basin)
  (layout, walls) = (Layout(nearby), nearby.all(:wall))
  leak = leak_of(nearby, layout, trial.tank)
  outer = outer_ids(layout, walls, leak.basin)
  work: Work = if trial.spill.escaped > 0 { :raise } else { :cut_down }
  Remedy { height: try Rebuild { layout, walls, outer, work, leak }.least_height(), walls: outer }
}

// What `remedy` claims: the tank loses nothing once these walls are raised to a height, or cut down
// to it if the tank was held. Only claims call this. It checks `Rebuild`, so keep the two apart.
fn is_held(yard: Yard, trial: Trial, ids: [Int], height: Int) -> Bool {
  walls = yard.all(:wall).map(wall => {
    is_changed = if trial.spill.escaped > 0 { wall.height < height } else { wall.height > height }
    if ids.has(wall.id) and is_changed { Item { ..wall, height } } else { wall }
  })

  layout = Layout(yard)
  network = Terrain(layout, walls).network
  pour(network, leak_of(yard, layout, trial.tank), reserves(network)).escaped == 0
}

fn outer_ids(layout: Layout, walls: [Item], basin: Int) -> List<Int> {
  claim every id in result {
    any wall in walls { wall.id == id }
  }

  bund = bund_around(Terrain(layout, walls).network, basin)
  layout.outer_walls(walls, bund).map(wall => wall.id)
}

// A compartment's bund, with everything that's in it or joined to it.
fn neighborhood(yard: Yard, survey: Survey, basin: Int) -> Yard {
  claim every item in result.items { yard.items.has(item) }

  cells = bund_around(survey.terrain.network, basin).flat_map(it => survey.layout.floors[it])
  var covered = cells.map(cell => survey.layout.grid.rect_of(cell)), found = List<Item>()
  loop {
    extent = rect.around(covered) else panic("a compartment has no floor")
    touching = yard.items.filter(item => item.rect.touches(extent))
    if touching.size == found.size { break }
    found = touching
    covered = found.map(item => item.rect)
  }

  Yard.of(found) catch _ { panic("part of a yard can't be built") }
}

// The compartments that share walls with this one, directly or through others.
fn bund_around(network: Network, start: Int) -> List<Int> {
  var reached = List.filled(network.basins.size, false), found: List<Int> = [start]
  reached[start] = true
  while network.ways_out(reached).first_where(way => way.to != outside) is some(way) {
    reached[way.to] = true
    found.push(way.to)
  }

  found
}

// A wall can be an outer wall in one place and a divider in another. Raising that past some other
// wall can cut off a compartment, so that a tank which was held gets out. This gives the least
// height that's above all such trouble, since the real wall will be built with a margin.
fn Rebuild.least_height(self) -> Int? {
  claim match result {
    some(height) => @holds_at(height) and (height == 1 or not @holds_at(height - 1))
    none => not @holds_at(max_height)
  }

  claim if result is some(height) { 1 <= height <= max_height }
  claim if result is some(height) {
    every wall in @walls {
      every turn in [wall.height, wall.height + 1] {
        if height <= turn <= max_height { @holds_at(turn) }
      }
    }
  }

  if not @holds_at(max_height) { return none }
  turns = @walls.flat_map(wall => [wall.height, wall.height + 1]).sorted()
  prove every wall in @walls { turns.has(wall.height) and turns.has(wall.height + 1) }
  var too_low = 0, enough = max_height
  for at, turn in reverse turns {
    invariant too_low == 0 and 1 <= enough <= max_height and @holds_at(enough)
    invariant enough == max_height or turns[at..].has(enough)
    invariant every it in turns[at..] {
      it <= 0 or it > max_height or (it >= enough and @holds_at(it))
    }

    if not (0 < turn < enough) { continue }

    if not @holds_at(turn) {
      too_low = turn
      break
    }

    enough = turn
  }

  while enough - too_low > 1 {
    middle = (too_low + enough) / 2
    if @holds_at(middle) { enough = middle } else { too_low = middle }
  }

  enough
}

// The leak is run again from the start, since a higher wall can send it another way.
fn Rebuild.holds_at(self, height: Int) -> Bool {
  walls = @walls.map(wall => rebuilt(wall, @outer, @work, height))
  network = Terrain(@layout, walls).network
  pour(network, @leak, reserves(network)).escaped == 0
}

fn rebuilt(item: Item, outer: [Int], work: Work, height: Int) -> Item {
  if not outer.has(item.id) { return item }
  match work {
    :raise => Item { ..item, height: max(item.height, height) }
    :cut_down => Item { ..item, height: min(item.height, height) }
  }
}

pub fn Remedy.low_walls(self, yard: Yard) -> List<Item> {
  claim every item in yard.items {
    result.has(item) == (@walls.has(item.id) and item.height < @height)
  }

  yard.items.filter(item => @walls.has(item.id) and item.height < @height)
}

// The yard's items, with the walls that were too low built up.
pub fn Remedy.applied_to(self, yard: Yard) -> List<Item> {
  claim result.size == yard.items.size and every i, item in yard.items {
    result[i] == if @low_walls(yard).has(item) { Item { ..item, height: @height } } else { item }
  }

  yard.items.map(item => rebuilt(item, @walls, :raise, @height))
}
