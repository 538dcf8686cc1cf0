// Finds the compartments that a yard's walls close off. Nothing here depends on a wall's height.
import ./basin { Basin, Solid }
import ./grid { Grid }
import ./item { Item }
import ./patches { Patch, find_patches }
import ./rect { Rect }
import ./yard { Yard }

// `floors` has the open cells of each basin: first the outside, and then the compartments in
// reading order. `basins` has what stands in each, and `patches` has the tops of the walls.
pub type Layout {
  pub readonly grid: Grid,
  pub readonly floors: List<List<Int>>,
  pub readonly basins: List<Basin>,
  pub readonly patches: List<Patch>,
}
  claim @basins.size == @floors.size and are_apart(@floors)

// An item's center is on the floor of this basin.
pub spec fn Layout.is_home(self, basin: Int, item: Item) -> Bool {
  is_on_floor(@grid, @floors, basin, item)
}

spec fn is_on_floor(grid: Grid, floors: [List<Int>], basin: Int, item: Item) -> Bool {
  Rect { x, y, width, depth } = item.rect
  0 <= basin < floors.size
    and any cell in floors[basin] { grid.is_in(cell, x + width / 2, y + depth / 2) }
}

spec fn are_apart(floors: [List<Int>]) -> Bool {
  every later in 0..floors.size {
    every earlier in 0..later {
      every cell in floors[later] { not floors[earlier].has(cell) }
    }
  }
}

// It has the item's area and height, and starts at the top of the plinth that it's on, if any.
pub spec fn is_solid_of(yard: Yard, item: Item, solid: Solid) -> Bool {
  solid.id == item.id
    and solid.area == item.area()
    and solid.top - solid.base == item.height
    and (solid.base == 0 or any plinth in yard.items { item.stands_on(plinth) })
    and every plinth in yard.items {
      if item.stands_on(plinth) { solid.base == plinth.height }
    }
}

spec fn lists(yard: Yard, items: [Item], solids: [Solid]) -> Bool {
  solids.size == items.size and every i in 0..items.size { is_solid_of(yard, items[i], solids[i]) }
}

// Each tank, plinth and pump stands in just one basin. A basin lists those that stand in it, once
// each, and nothing else.
pub spec fn Layout.lists_everything(self, yard: Yard) -> Bool {
  (every item in yard.items { item.kind == :wall or has_one_home(@grid, @floors, item) })
    and every basin in 0..@basins.size {
      standing = yard.items.filter(it => it.kind != :wall and @is_home(basin, it))
      lists(yard, standing, @basins[basin].solids)
    }
}

spec fn has_one_home(grid: Grid, floors: [List<Int>], item: Item) -> Bool {
  any home in 0..floors.size { is_only_home(grid, floors, home, item) }
}

spec fn is_only_home(grid: Grid, floors: [List<Int>], home: Int, item: Item) -> Bool {
  every basin in 0..floors.size { is_on_floor(grid, floors, basin, item) == (basin == home) }
}

pub fn Layout.new(yard: Yard) -> Layout {
  claim result.lists_everything(yard)

  walls = yard.all(:wall).map(wall => wall.rect)
  grid = Grid(walls)
  floors = open_floors(grid, walls)
  var solids = List.filled(floors.size, List<Solid>())
  for at, item in yard.items {
    invariant every it in yard.items[..at] { it.kind == :wall or has_one_home(grid, floors, it) }
    invariant every basin in 0..solids.size {
      done =
        yard.items[..at].filter(it => it.kind != :wall and is_on_floor(grid, floors, basin, it))
      lists(yard, done, solids[basin])
    }

    if item.kind != :wall {
      solids[basin_under(grid, floors, item)].push(solid_of(yard, item))
    }
  }

  areas = floors.map(cells => cells.sum(cell => grid.rect_of(cell).area()))
  basins = List.filled_by(floors.size, basin => Basin(areas[basin], solids[basin]))
  Layout { grid, floors, basins, patches: find_patches(grid, floors, walls) }
}

pub fn solid_of(yard: Yard, item: Item) -> Solid {
  claim if yard.items.has(item) { is_solid_of(yard, item, result) }

  base = yard.base_of(item)
  Solid { id: item.id, area: item.area(), base, top: base + item.height }
}

fn open_floors(grid: Grid, walls: [Rect]) -> List<List<Int>> {
  claim are_apart(result)

  var is_marked = walled_cells(grid, walls), floors = List<List<Int>>()
  for cell in 0..grid.cell_count() {
    invariant every cells in floors {
      every it in cells { 0 <= it < is_marked.size and is_marked[it] }
    }

    if not is_marked[cell] { floors.push(grid.flood(cell, edit is_marked)) }
  }

  floors
}

fn walled_cells(grid: Grid, walls: [Rect]) -> List<Bool> {
  var is_walled = List.filled(grid.cell_count(), false)
  for wall in walls {
    for cell in grid.cells_under(wall) { is_walled[cell] = true }
  }

  is_walled
}

// Nothing overlaps a wall, so the whole of an item is in the same basin as its center.
fn basin_under(grid: Grid, floors: [List<Int>], item: Item) -> Size {
  proved require are_apart(floors)
  claim result < floors.size and is_only_home(grid, floors, result, item)

  Rect { x, y, width, depth } = item.rect
  cell = grid.cell_at(x + width / 2, y + depth / 2)
  floors.find_where(cells => cells.has(cell)) else panic("an item stands on a wall")
}

pub fn Layout.basin_of(self, item: Item) -> Size {
  claim result < @basins.size
  claim every basin in 0..@basins.size { @is_home(basin, item) == (basin == result) }

  basin_under(@grid, @floors, item)
}

// The walls that keep these compartments from the outside, as opposed to dividing them. Each wall
// is knocked down in turn, lowest first, and put back if that lets the outside in.
pub fn Layout.outer_walls(self, walls: [Item], compartments: [Int]) -> List<Item> {
  claim every wall in result { walls.has(wall) }

  var standing = walls.list()
  for wall in walls.sorted_by(it => it.height) {
    others = standing.filter(it => it.id != wall.id)
    if @is_sealed(others, compartments) { standing = others }
  }

  standing
}

fn Layout.is_sealed(self, walls: [Item], compartments: [Int]) -> Bool {
  var is_marked = walled_cells(@grid, walls.map(wall => wall.rect))
  _ = @grid.flood(0, edit is_marked)
  compartments.all(basin => not is_marked[@floors[basin][0]])
}
