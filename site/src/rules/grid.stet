// The plan, cut along every face of every wall, so that each cell is all wall or all ground.
import ./item { site }
import ./rect { Rect }

// The cells are numbered in reading order, and those around the edge are always open ground.
pub type Grid { xs: List<Int>, ys: List<Int> }

pub fn Grid.new(walls: [Rect]) -> Grid {
  rects = [site.grown(1)] + walls
  Grid {
    xs: in_order(rects.flat_map(it => [it.x, it.right()])),
    ys: in_order(rects.flat_map(it => [it.y, it.bottom()])),
  }
}

fn in_order(lines: [Int]) -> List<Int> {
  var distinct = List<Int>()
  for line in lines.sorted() {
    if distinct.last() != line { distinct.push(line) }
  }

  distinct
}

fn Grid.columns(self) -> Int { @xs.size - 1 }

pub fn Grid.cell_count(self) -> Int { @columns() * (@ys.size - 1) }

pub fn Grid.rect_of(self, cell: Int) -> Rect {
  (column, row) = (cell % @columns(), cell / @columns())
  (x, y) = (@xs[column], @ys[row])
  Rect { x, y, width: @xs[column + 1] - x, depth: @ys[row + 1] - y }
}

// A point on a line belongs to the cell that's south or east of it.
pub fn Grid.cell_at(self, x: Int, y: Int) -> Int {
  (line_before(@ys, y)) * @columns() + line_before(@xs, x)
}

fn line_before(lines: [Int], position: Int) -> Int {
  lines.partition_point(it => it <= position) - 1
}

pub fn Grid.cells_under(self, wall: Rect) -> List<Int> {
  var cells = List<Int>()
  for row in line_before(@ys, wall.y)..line_before(@ys, wall.bottom()) {
    for column in line_before(@xs, wall.x)..line_before(@xs, wall.right()) {
      cells.push(row * @columns() + column)
    }
  }

  cells
}

// North, west, east and south.
pub const sides = [(0, -1), (-1, 0), (1, 0), (0, 1)]

// The cell on each of this one's `sides`. At the grid's edge, it's given as its own neighbor.
pub fn Grid.neighbors(self, cell: Int) -> [Int; 4] {
  columns = @columns()
  column = cell % columns
  [
    if cell >= columns { cell - columns } else { cell },
    if column > 0 { cell - 1 } else { cell },
    if column < columns - 1 { cell + 1 } else { cell },
    if cell + columns < @cell_count() { cell + columns } else { cell },
  ]
}

// Marks every cell that can be reached from `start` without crossing one that's already marked,
// and returns them.
pub fn Grid.flood(self, start: Int, edit is_marked: List<Bool>) -> List<Int> {
  var found: List<Int> = [start], next = 0
  is_marked[start] = true
  while next < found.size {
    for cell in @neighbors(found[next]) {
      if is_marked[cell] { continue }
      is_marked[cell] = true
      found.push(cell)
    }

    next += 1
  }

  found
}
