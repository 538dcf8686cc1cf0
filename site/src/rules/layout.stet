// Finds the compartments that a yard's walls close off. Nothing here depends on a wall's height.
import ./basin { Basin, Solid }
import ./grid { Grid }
import ./item { Item }
import ./rect { Rect }
import ./yard { Yard }

// `floors` has the open cells of each basin: first the outside, and then the compartments in
// reading order. `basins` has what stands in each.
pub type Layout {
  pub readonly grid: Grid,
  pub readonly floors: List<List<Int>>,
  pub readonly basins: List<Basin>,
}

pub fn Layout.new(yard: Yard) -> Layout {
  walls = yard.all(:wall).map(wall => wall.rect)
  grid = Grid(walls)
  floors = open_floors(grid, walls)
  var basins = floors.map(cells => Basin { floor: cells.sum(cell => grid.rect_of(cell).area()) })
  for item in yard.items {
    if item.kind != :wall {
      basins[basin_under(grid, floors, item)].solids.push(solid_of(yard, item))
    }
  }

  Layout { grid, floors, basins }
}

pub fn solid_of(yard: Yard, item: Item) -> Solid {
  base = yard.base_of(item)
  Solid { id: item.id, area: item.area(), base, top: base + item.height }
}

fn open_floors(grid: Grid, walls: [Rect]) -> List<List<Int>> {
  var is_marked = walled_cells(grid, walls), floors = List<List<Int>>()
  for cell in 0..grid.cell_count() {
    if not is_marked[cell] { floors.push(grid.flood(cell, edit is_marked)) }
  }

  floors
}

fn walled_cells(grid: Grid, walls: [Rect]) -> List<Bool> {
  var is_walled = List.filled(grid.cell_count(), false)
  for wall in walls {
    for cell in grid.cells_under(wall) { is_walled[cell] = true }
  }

  is_walled
}

// Nothing overlaps a wall, so the whole of an item is in the same basin as its center.
fn basin_under(grid: Grid, floors: [List<Int>], item: Item) -> Size {
  Rect { x, y, width, depth } = item.rect
  cell = grid.cell_at(x + width / 2, y + depth / 2)
  floors.find_where(cells => cells.has(cell)) else panic("an item stands on a wall")
}

pub fn Layout.basin_of(self, item: Item) -> Size { basin_under(@grid, @floors, item) }

// The walls that keep these compartments from the outside, as opposed to dividing them. Each wall
// is knocked down in turn, lowest first, and put back if that lets the outside in.
pub fn Layout.outer_walls(self, walls: [Item], compartments: [Int]) -> List<Item> {
  var standing = walls.list()
  for wall in walls.sorted_by(it => it.height) {
    others = standing.filter(it => it.id != wall.id)
    if @is_sealed(others, compartments) { standing = others }
  }

  standing
}

fn Layout.is_sealed(self, walls: [Item], compartments: [Int]) -> Bool {
  var is_marked = walled_cells(@grid, walls.map(wall => wall.rect))
  _ = @grid.flood(0, edit is_marked)
  compartments.all(basin => not is_marked[@floors[basin][0]])
}
