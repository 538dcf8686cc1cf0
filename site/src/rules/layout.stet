// Finds the compartments that a yard's walls close off, and the parts of them that its plinths and
// pumps do. Nothing here depends on a wall's height.
import ./barriers { cell_tops, find_barriers }
import ./basin { Basin, Solid }
import ./grid { Grid }
import ./item { Item }
import ./network { Crossing, outside }
import ./patches { Patch, find_patches }
import ./rect { Rect }
import ./surface { Surface, find_surfaces }
import ./tiers { Tier, find_runoffs, find_tiers, level_tiers }
import ./yard { Yard }

// `floors`, `basins`, `tiers` and `surfaces` each have an entry for every basin: its cells, what
// stands in it, where it drains and what it is. The outside is first, and the rest are in reading
// order, with those that the same walls close off together. `patches` has the tops of the walls,
// and `barriers` has the plinths and pumps that hold liquid back.
pub type Layout {
  pub readonly grid: Grid,
  pub readonly floors: List<List<Int>>,
  pub readonly basins: List<Basin>,
  pub readonly tiers: List<Tier>,
  pub readonly surfaces: List<Surface>,
  pub readonly patches: List<Patch>,
  pub readonly barriers: List<Item>,
}
  claim @basins.size == @floors.size and are_apart(@floors)

// An item's center is on the floor of this basin.
pub spec fn Layout.is_home(self, basin: Int, item: Item) -> Bool {
  is_on_floor(@grid, @floors, basin, item)
}

spec fn is_on_floor(grid: Grid, floors: [List<Int>], basin: Int, item: Item) -> Bool {
  Rect { x, y, width, depth } = item.rect
  0 <= basin < floors.size
    and any cell in floors[basin] { grid.is_in(cell, x + width / 2, y + depth / 2) }
}

spec fn are_apart(floors: [List<Int>]) -> Bool {
  every later in 0..floors.size {
    every earlier in 0..later {
      every cell in floors[later] { not floors[earlier].has(cell) }
    }
  }
}

// It has the item's area and height, and starts at the top of the plinth that it's on, if any.
pub spec fn is_solid_of(yard: Yard, item: Item, solid: Solid) -> Bool {
  solid.id == item.id
    and solid.area == item.area()
    and solid.top - solid.base == item.height
    and (solid.base == 0 or any plinth in yard.items { item.stands_on(plinth) })
    and every plinth in yard.items {
      if item.stands_on(plinth) { solid.base == plinth.height }
    }
}

spec fn lists(yard: Yard, items: [Item], solids: [Solid]) -> Bool {
  solids.size == items.size and every i in 0..items.size { is_solid_of(yard, items[i], solids[i]) }
}

// Each tank, plinth and pump stands in just one basin. A basin lists those that stand in it, once
// each, then its parts of any plinths that are divided, and nothing else. The parts of each of
// those make up the whole of it.
pub spec fn Layout.lists_everything(self, yard: Yard) -> Bool {
  (every item in yard.items {
    not is_whole(@barriers, item) or has_one_home(@grid, @floors, item)
  })
    and (every item in yard.items { not is_divided(@barriers, item) or is_made_up(@basins, item) })
    and every basin in 0..@basins.size {
      standing = yard.items.filter(it => is_whole(@barriers, it) and @is_home(basin, it))
      solids = @basins[basin].solids
      standing.size <= solids.size
        and lists(yard, standing, solids[..standing.size])
        and are_parts(
          @grid,
          @floors[basin],
          yard.items.filter(it => is_divided(@barriers, it)),
          solids[standing.size..],
        )
    }
}

// Each has the plinth's height, and just as much of its area as is on this floor.
spec fn are_parts(grid: Grid, floor: [Int], plinths: [Item], parts: [Solid]) -> Bool {
  here = plinths.filter(it => area_on(grid, floor, it) > 0)
  parts.size == here.size and every i, part in parts {
    (part.id, part.area, part.base, part.top)
      == (here[i].id, area_on(grid, floor, here[i]), 0, here[i].height)
  }
}

spec fn is_made_up(basins: [Basin], plinth: Item) -> Bool {
  basins.sum(basin => basin.solids.filter(it => it.id == plinth.id).sum(it => it.area))
    == plinth.rect.width * plinth.rect.depth
}

// A pump on a barrier is a basin of its own, so the plinth under it lies in several.
pub fn is_divided(barriers: [Item], item: Item) -> Bool {
  item.kind == :plinth and barriers.any(it => it.stands_on(item))
}

fn is_whole(barriers: [Item], item: Item) -> Bool {
  item.kind != :wall and not is_divided(barriers, item)
}

fn area_on(grid: Grid, floor: [Int], item: Item) -> Int {
  floor.sum(cell => {
    rect = grid.rect_of(cell)
    if item.rect.contains(rect) { rect.area() } else { 0 }
  })
}

spec fn has_one_home(grid: Grid, floors: [List<Int>], item: Item) -> Bool {
  any home in 0..floors.size { is_only_home(grid, floors, home, item) }
}

spec fn is_only_home(grid: Grid, floors: [List<Int>], home: Int, item: Item) -> Bool {
  every basin in 0..floors.size { is_on_floor(grid, floors, basin, item) == (basin == home) }
}

pub fn Layout.new(yard: Yard) -> Layout {
  claim result.lists_everything(yard)

  Ground { grid, floors, patches, tiers, barriers } = take ground_of(yard)
  var solids = List.filled(floors.size, List<Solid>())
  for at, item in yard.items {
    invariant every it in yard.items[..at] {
      not is_whole(barriers, it) or has_one_home(grid, floors, it)
    }

    invariant every basin in 0..solids.size {
      done = yard.items[..at].filter(
        it => is_whole(barriers, it) and is_on_floor(grid, floors, basin, it)
      )
      lists(yard, done, solids[basin])
    }

    if is_whole(barriers, item) {
      solids[basin_under(grid, floors, item)].push(solid_of(yard, item))
    }
  }

  areas = floors.map(cells => cells.sum(cell => grid.rect_of(cell).area()))
  runoffs = find_runoffs(tiers, areas)
  divided = yard.items.filter(it => is_divided(barriers, it))
  basins = List.filled_by(
    floors.size,
    basin => Basin(
      areas[basin],
      solids[basin] + parts_on(grid, floors[basin], divided),
      runoff: runoffs[basin],
    ),
  )
  check_parts(basins, divided)
  surfaces = find_surfaces(tiers, basins, barriers)
  Layout { grid, floors, basins, tiers, surfaces, patches, barriers }
}

fn parts_on(grid: Grid, floor: [Int], plinths: [Item]) -> List<Solid> {
  claim are_parts(grid, floor, plinths, result)

  plinths
    .filter(it => area_on(grid, floor, it) > 0)
    .map(it => Solid { id: it.id, area: area_on(grid, floor, it), base: 0, top: it.height })
}

// The grid is cut along a divided plinth's faces, so only a mistake in the floors can lose part of
// one.
fn check_parts(basins: [Basin], plinths: [Item]) {
  claim every plinth in plinths { is_made_up(basins, plinth) }

  for plinth in plinths {
    counted =
      basins.sum(basin => basin.solids.sum(it => if it.id == plinth.id { it.area } else { 0 }))
    if counted != plinth.rect.area() { panic("a plinth's parts don't make up the whole of it") }
  }
}

// A layout with nothing counted in it yet.
data Ground {
  grid: Grid,
  floors: List<List<Int>>,
  patches: List<Patch>,
  tiers: List<Tier>,
  barriers: List<Item>,
}

fn ground_of(yard: Yard) -> Ground {
  claim are_apart(result.floors)

  walls = yard.all(:wall).map(wall => wall.rect)
  grid = Grid(walls)
  floors = open_floors(grid, walls)
  patches = find_patches(grid, floors, walls)

  // A plinth or a pump is never an outer wall, so one that's in no bund holds nothing back.
  barriers = find_barriers(yard, patches.map(it => it.rect))
    .filter(it => basin_under(grid, floors, it) != outside)

  // With nothing to split it by, the ground would come out the same again, and take twice as long.
  if barriers.is_empty() {
    return Ground { grid, floors, patches, tiers: level_tiers(floors), barriers }
  }

  split_ground(yard, walls, barriers)
}

fn split_ground(yard: Yard, walls: [Rect], take barriers: List<Item>) -> Ground {
  claim are_apart(result.floors)

  grid = Grid(walls + barriers.map(it => it.rect))
  (walled, tops) = (open_floors(grid, walls), cell_tops(yard, grid, barriers))
  floors = flat_floors(grid, walls, walled.flat_map(it => it.sorted()), tops)
  patches = find_patches(grid, floors, walls)
  Ground { grid, floors, patches, tiers: find_tiers(grid, walled, floors, tops), barriers }
}

pub fn solid_of(yard: Yard, item: Item) -> Solid {
  claim if yard.items.has(item) { is_solid_of(yard, item, result) }

  base = yard.base_of(item)
  Solid { id: item.id, area: item.area(), base, top: base + item.height }
}

fn open_floors(grid: Grid, walls: [Rect]) -> List<List<Int>> {
  claim are_apart(result)

  count = grid.cell_count()
  flat_floors(grid, walls, List.filled_by(count, cell => cell), List.filled(count, 0))
}

// Each stretch of floor that's all one height, in the order that `starts` first has a cell of it.
fn flat_floors(grid: Grid, walls: [Rect], starts: [Int], tops: [Size]) -> List<List<Int>> {
  claim are_apart(result)

  var is_marked = walled_cells(grid, walls), floors = List<List<Int>>()
  for cell in starts {
    invariant every cells in floors {
      every it in cells { 0 <= it < is_marked.size and is_marked[it] }
    }

    if is_marked[cell] { continue }
    floors.push(grid.flood(cell, edit is_marked, (from, to) => tops[from] == tops[to]))
  }

  floors
}

fn walled_cells(grid: Grid, walls: [Rect]) -> List<Bool> {
  var is_walled = List.filled(grid.cell_count(), false)
  for wall in walls {
    for cell in grid.cells_under(wall) { is_walled[cell] = true }
  }

  is_walled
}

// Nothing overlaps a wall, so the whole of an item is in the same basin as its center.
fn basin_under(grid: Grid, floors: [List<Int>], item: Item) -> Size {
  proved require are_apart(floors)
  claim result < floors.size and is_only_home(grid, floors, result, item)

  Rect { x, y, width, depth } = item.rect
  cell = grid.cell_at(x + width / 2, y + depth / 2)
  floors.find_where(cells => cells.has(cell)) else panic("an item stands on a wall")
}

pub fn Layout.basin_of(self, item: Item) -> Size {
  claim result < @basins.size
  claim every basin in 0..@basins.size { @is_home(basin, item) == (basin == result) }

  basin_under(@grid, @floors, item)
}

// The basins that are compartments.
pub fn Layout.compartments(self) -> List<Int> {
  List.filled_by(@surfaces.size, it => it).filter(it => @surfaces[it] is :compartment(_))
}

// The plinth or pump that liquid goes up onto or down from here. It's none for a wall.
pub fn Layout.edge_at(self, crossing: Crossing) -> Item? {
  for basin in [crossing.from, crossing.to] {
    if @surfaces[basin] is :top(block, height) and height == crossing.height { return block }
  }

  none
}

// A square centimeter of the walls that are around a basin. It's just north of their first corner,
// so it can't be on a wall that only stands inside them, or on a plinth.
pub fn Layout.wall_beside(self, basin: Int) -> Rect {
  Rect { x, y, .. } = @grid.rect_of(@tiers[basin].corner)
  Rect { x, y: y - 1, width: 1, depth: 1 }
}

// The walls that keep these basins from the outside, as opposed to dividing them. Each wall
// is knocked down in turn, lowest first, and put back if that lets the outside in.
pub fn Layout.outer_walls(self, walls: [Item], basins: [Int]) -> List<Item> {
  claim every wall in result { walls.has(wall) }

  var standing = walls.list()
  for wall in walls.sorted_by(it => it.height) {
    others = standing.filter(it => it.id != wall.id)
    if @is_sealed(others, basins) { standing = others }
  }

  standing
}

fn Layout.is_sealed(self, walls: [Item], basins: [Int]) -> Bool {
  var is_marked = walled_cells(@grid, walls.map(wall => wall.rect))
  _ = @grid.flood(0, edit is_marked, (_, _) => true)
  basins.all(basin => not is_marked[@floors[basin][0]])
}
