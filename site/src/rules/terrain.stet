// Adds the walls' heights to a layout, to find where liquid would pass from one basin to the next.
import ./basin { Ledge, microns_per_cm }
import ./grid { Grid }
import ./item { Item }
import ./layout { Layout }
import ./network { Crossing, Network, Sill, outside }
import ./rect { Rect }

// Each cell belongs to the basin whose liquid would cover it at the lowest level, which is its
// `height`. Going by cells deals with doubled walls, corners and notches without a rule for each.
pub data Shore { basin: Size, height: Size }

pub type Terrain {
  pub readonly grid: Grid,
  pub readonly shores: List<Shore>,
  pub readonly network: Network,
}

// The walls' heights change nothing about a basin's floor, or what stands on it.
pub spec fn Terrain.is_over(self, layout: Layout) -> Bool {
  @network.basins.size == layout.basins.size and every i, basin in @network.basins {
    basin.floor == layout.basins[i].floor and basin.solids == layout.basins[i].solids
  }
}

pub fn Terrain.new(layout: Layout, walls: [Item]) -> Terrain {
  claim result.is_over(layout)

  grid = layout.grid
  tops = wall_tops(grid, walls)
  shores = find_shores(layout, tops)
  var basins = copy layout.basins
  for cell, shore in shores {
    if shore.height == 0 { continue }
    ledge = Ledge { area: grid.rect_of(cell).area(), top: tops[cell], rim: shore.height }
    basins[shore.basin].add_ledge(ledge)
  }

  Terrain { grid, shores, network: Network { basins, sills: find_sills(grid, shores) } }
}

fn wall_tops(grid: Grid, walls: [Item]) -> List<Int> {
  var tops = List.filled(grid.cell_count(), 0)
  for wall in walls {
    for cell in grid.cells_under(wall.rect) { tops[cell] = max(tops[cell], wall.height) }
  }

  tops
}

// Floods every basin at once, through each of the walls' heights in turn. The nearest basin gets to
// a cell first, and the outside wins a tie. It takes the cell's whole patch, so that no wall
// elsewhere can change which basin has what.
fn find_shores(layout: Layout, tops: [Int]) -> List<Shore> {
  var shores = List.filled(tops.size, Shore { basin: 0, height: 0 })
  var is_seen = tops.map(top => top == 0)
  var waiting = Map<Int, Deque<Int>>()
  for basin, cells in layout.floors {
    for cell in cells {
      shores[cell].basin = basin
      waiting.get_or_insert(0, Deque()).push_back(cell)
    }
  }

  for level in Set.of(tops).keys().sorted() {
    while waiting.get_or_insert(level, Deque()).pop_front() is some(cell) {
      for next in layout.grid.neighbors(cell) {
        if is_seen[next] { continue }
        shore = Shore { basin: shores[cell].basin, height: max(level, tops[next]) }
        patch = layout.patches[next]
        if is_between_others(layout.grid, shores, tops, patch, shore.basin) { continue }
        for part in patch {
          (is_seen[part], shores[part]) = (true, shore)
          waiting.get_or_insert(shore.height, Deque()).push_back(part)
        }
      }
    }
  }

  shores
}

// Whether a patch of wall has other floors along both its long sides. A compartment that took it
// from its end would hide the way straight across.
fn is_between_others(grid: Grid, shores: [Shore], tops: [Int], patch: [Int], basin: Int) -> Bool {
  if basin == outside { return false }
  (first, last) = (patch[0], patch[patch.size - 1])
  (northwest, southeast) = (grid.rect_of(first), grid.rect_of(last))
  side = if southeast.right() - northwest.x < southeast.bottom() - northwest.y { 1 } else { 0 }
  flanks = [grid.neighbors(first)[side], grid.neighbors(last)[3 - side]]
  flanks.all(cell => tops[cell] == 0 and shores[cell].basin != basin)
}

fn find_sills(grid: Grid, shores: [Shore]) -> List<Sill> {
  var lowest = Map<(Size, Size), Size>()
  for cell, here in shores {
    for next in grid.neighbors(cell) {
      there = shores[next]
      if here.basin >= there.basin { continue }
      height = max(here.height, there.height)
      edit least = lowest.get_or_insert((here.basin, there.basin), height)
      least = min(least, height)
    }
  }

  // The order picks between ways that are just as bad, so it mustn't depend on the grid.
  lowest.map(((a, b), height) => Sill { a, b, height }).sorted_by(sill => (sill.a, sill.b))
}

// The tops of the walls that are under the liquid.
pub fn Terrain.covered(self, levels: [Int]) -> List<Rect> {
  var rects = List<Rect>()
  for cell, shore in @shores {
    if shore.height > 0 and levels[shore.basin] > shore.height * microns_per_cm {
      rects.push(@grid.rect_of(cell))
    }
  }

  rects
}

// A stretch of wall that liquid pours over, and the way that it's going, such as (1, 0) for east.
pub data Lip { rect: Rect, direction: (Int, Int) }

pub fn Terrain.lips(self, crossing: Crossing) -> List<Lip> {
  var lips = List<Lip>()
  for cell, here in @shores {
    if here.basin != crossing.from { continue }
    for side, next in @grid.neighbors(cell) {
      there = @shores[next]
      if there.basin != crossing.to or max(here.height, there.height) != crossing.height {
        continue
      }

      rect = @grid.rect_of(if here.height == crossing.height { cell } else { next })
      lips.push(Lip { rect, direction: grid.sides[side] })
    }
  }

  lips
}
