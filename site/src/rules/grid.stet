// The plan, cut along every face of every wall or barrier, so that each cell is all one thing.
import ./item { site }
import ./rect { Rect }

// The cells are numbered in reading order, and those around the edge are always open ground.
pub type Grid { xs: List<Int>, ys: List<Int> }
  claim is_rising(@xs) and is_rising(@ys)

spec fn is_rising(lines: [Int]) -> Bool {
  every later in 0..lines.size {
    every earlier in 0..later { lines[earlier] < lines[later] }
  }
}

pub fn Grid.new(walls: [Rect]) -> Grid {
  rects = [site.grown(1)] + walls
  Grid {
    xs: in_order(rects.flat_map(it => [it.x, it.right()])),
    ys: in_order(rects.flat_map(it => [it.y, it.bottom()])),
  }
}

fn in_order(lines: [Int]) -> List<Int> {
  claim is_rising(result)

  var distinct = List<Int>()
  for line in lines.sorted() {
    if distinct.last() != line { distinct.push(line) }
  }

  distinct
}

fn Grid.columns(self) -> Int { @xs.size - 1 }

pub fn Grid.cell_count(self) -> Int { @columns() * (@ys.size - 1) }

// A point on a line belongs to the cell that's south or east of it.
pub spec fn Grid.is_in(self, cell: Int, x: Int, y: Int) -> Bool {
  columns = @xs.size - 1
  if columns <= 0 or cell < 0 or cell / columns >= @ys.size - 1 { return false }
  (column, row) = (cell % columns, cell / columns)
  @xs[column] <= x < @xs[column + 1] and @ys[row] <= y < @ys[row + 1]
}

// No point is in two cells.
pub proof fn cells_are_apart(grid: Grid, a: Int, b: Int, x: Int, y: Int) {
  require grid.is_in(a, x, y) and grid.is_in(b, x, y)
  claim a == b
}

pub fn Grid.rect_of(self, cell: Int) -> Rect {
  claim every x: Int, y: Int {
    if cell >= 0 {
      @is_in(cell, x, y)
        == (result.x <= x < result.x + result.width and result.y <= y < result.y + result.depth)
    }
  }

  (column, row) = (cell % @columns(), cell / @columns())
  (x, y) = (@xs[column], @ys[row])
  Rect { x, y, width: @xs[column + 1] - x, depth: @ys[row + 1] - y }
}

pub fn Grid.cell_at(self, x: Int, y: Int) -> Int {
  claim @is_in(result, x, y)

  (column, row) = (line_before(@xs, x), line_before(@ys, y))
  if not (0 <= column < @columns() and 0 <= row < @ys.size - 1) { panic("it's off the site") }
  row * @columns() + column
}

fn line_before(lines: [Int], position: Int) -> Int {
  lines.partition_point(it => it <= position) - 1
}

pub fn Grid.cells_under(self, wall: Rect) -> List<Int> {
  var cells = List<Int>()
  for row in line_before(@ys, wall.y)..line_before(@ys, wall.bottom()) {
    for column in line_before(@xs, wall.x)..line_before(@xs, wall.right()) {
      cells.push(row * @columns() + column)
    }
  }

  cells
}

// North, west, east and south.
pub const sides = [(0, -1), (-1, 0), (1, 0), (0, 1)]

// The cell on each of this one's `sides`. At the grid's edge, it's given as its own neighbor.
pub fn Grid.neighbors(self, cell: Int) -> [Int; 4] {
  columns = @columns()
  column = cell % columns
  [
    if cell >= columns { cell - columns } else { cell },
    if column > 0 { cell - 1 } else { cell },
    if column < columns - 1 { cell + 1 } else { cell },
    if cell + columns < @cell_count() { cell + columns } else { cell },
  ]
}

// Marks every cell that can be reached from `start` without crossing one that's already marked,
// and returns them. `can_step` says whether it may go from a cell to the next.
pub fn Grid.flood(
  self,
  start: Int,
  edit is_marked: List<Bool>,
  can_step: fn(Int, Int) -> Bool,
) -> List<Int> {
  claim is_marked.size == (old is_marked).size and result.has(start)
  claim every cell in result {
    0 <= cell < is_marked.size and (cell == start or not (old is_marked)[cell])
  }

  claim every cell in 0..is_marked.size {
    is_marked[cell] == ((old is_marked)[cell] or result.has(cell))
  }

  claim every cell in result { result.count(it => it == cell) == 1 }

  var found: List<Int> = [start], next = 0
  is_marked[start] = true
  while next < found.size {
    from = found[next]
    for cell in @neighbors(from) {
      if is_marked[cell] or not can_step(from, cell) { continue }
      is_marked[cell] = true
      found.push(cell)
    }

    next += 1
  }

  found
}
