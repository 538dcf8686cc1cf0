// Sorts the tanks into the bunds that the design check tries them in.
import ./item { Item, gather_touching }
import ./layout { Layout }
import ./network { Network, outside }
import ./rect { Rect }
import ./terrain { Terrain }
import ./yard { Yard }

// A bund as if it stood alone: `yard` has it and whatever is inside it, but no wall that's around
// it. `basins` has its own in that `layout`, and `basins_in_yard` has the same ones in the whole
// yard's. `compartments` has the numbers of those that are compartments there. `tanks` has its own
// that are in service, and `undrained` has its others that aren't empty.
pub type Enclosure {
  pub readonly yard: Yard,
  pub readonly layout: Layout,
  pub readonly network: Network,
  pub readonly basins: List<Int>,
  pub readonly basins_in_yard: List<Int>,
  pub readonly compartments: List<Int>,
  pub readonly tanks: List<Item>,
  pub readonly undrained: List<Item>,
}
  claim Layout(@yard) returns _ and @layout == Layout(@yard)
  claim Terrain(@layout, @yard.all(:wall)) returns _
  claim @network == Terrain(@layout, @yard.all(:wall)).network
  claim every tank in @undrained { @yard.items.has(tank) }

// Every bund that has a tank of its own in service.
pub fn enclosures(yard: Yard, layout: Layout) -> List<Enclosure> {
  claim is_permutation(
    result.flat_map(it => it.tanks),
    yard.all(:tank).filter(it => not it.is_out_of_service and not layout.is_home(outside, it)),
  )

  var waiting =
    yard.all(:tank).filter(it => not it.is_out_of_service and layout.basin_of(it) != outside)
  var found = List<Enclosure>()
  spec inside = waiting
  while waiting.first() is some(tank) {
    invariant is_permutation(found.flat_map(it => it.tanks) + waiting, inside)

    found.push(Enclosure(yard, layout, copy tank, edit waiting))
  }

  found
}

// The innermost bund around this tank, which takes its own tanks from those that are `waiting`.
fn Enclosure.new(whole: Yard, plan: Layout, tank: Item, edit waiting: List<Item>) -> Enclosure {
  claim is_permutation(result.tanks + waiting, old waiting)

  joined = joined_walls(whole, plan.wall_beside(plan.basin_of(tank)))
  extent = rect.around(joined) else panic("a compartment has no walls")
  yard = whole.only(it => extent.contains(it.rect))
  layout = Layout(yard)
  network = copy Terrain(layout, yard.all(:wall)).network
  basins = behind_dividers(yard, layout, network, layout.basin_of(tank))
    .filter(basin => joined.any(wall => wall.overlaps(layout.wall_beside(basin))))
  in_yard = basins.map(basin => same_basin(layout, basin, plan)).sorted()
  compartments = in_yard.filter_map(basin => plan.surfaces[basin].number())
  tanks = waiting.filter(it => in_yard.has(plan.basin_of(it)))
  waiting.retain(it => not in_yard.has(plan.basin_of(it)))
  undrained = yard.all(:tank)
    .filter(it => it.is_out_of_service and it.contents() > 0 and in_yard.has(plan.basin_of(it)))
  Enclosure {
    yard,
    layout,
    network,
    basins,
    basins_in_yard: in_yard,
    compartments,
    tanks,
    undrained,
  }
}

// The basins that share dividers with this one. That goes by the walls alone, since plinths on both
// sides of a divider can keep any liquid from crossing it.
fn behind_dividers(yard: Yard, layout: Layout, network: Network, start: Int) -> List<Int> {
  // With no barriers, this layout is already that of the walls alone, which saves making another.
  if layout.barriers.is_empty() { return network.bund_around(start) }

  walls = yard.only(it => it.kind == :wall)
  joined = Terrain(Layout(walls), walls.items).network.bund_around(layout.tiers[start].walled)
  List.filled_by(layout.tiers.size, it => it).filter(it => joined.has(layout.tiers[it].walled))
}

// The basin that's in the same place in another layout.
fn same_basin(layout: Layout, basin: Int, other: Layout) -> Int {
  Rect { x, y, .. } = layout.grid.rect_of(layout.floors[basin][0])
  cell = other.grid.cell_at(x, y)
  other.floors.find_where(cells => cells.has(cell)) else panic("a floor is under a wall")
}

// The walls that are on this spot, and all that touch them, directly or through others.
fn joined_walls(yard: Yard, spot: Rect) -> List<Rect> {
  walls = yard.all(:wall)
  var rest = walls.filter(it => not it.rect.overlaps(spot))
  gather_touching(walls.filter(it => it.rect.overlaps(spot)), edit rest).map(it => it.rect)
}
