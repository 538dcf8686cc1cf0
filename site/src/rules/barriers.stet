// Finds the plinths and pumps that hold liquid back. Most stand clear, and only take up room.
import ./grid { Grid }
import ./item { Item, gather_touching }
import ./rect { Rect }
import ./yard { Yard }

// `patches` has the rectangles that the walls are cut into.
pub fn find_barriers(yard: Yard, patches: [Rect]) -> List<Item> {
  blocks = yard.items.filter(it => it.kind is :plinth | :pump)
  clusters(blocks).filter(it => holds_back(yard, it, patches)).flat_map(it => it)
}

// Those that touch, or stand on one another, go together.
fn clusters(take blocks: List<Item>) -> List<List<Item>> {
  var found = List<List<Item>>()
  while blocks.pop() is some(first) { found.push(gather_touching([first], edit blocks)) }
  found
}

// A cluster holds nothing back if liquid can get all around it, up onto every part of it without
// going over a higher part, and to each wall that it stands against. The centimeter of floor around
// it is enough to tell.
fn holds_back(yard: Yard, cluster: [Item], patches: [Rect]) -> Bool {
  rects = cluster.map(it => it.rect)
  rims = rects.map(it => it.grown(1))
  walls = patches.filter(patch => rims.any(it => it.overlaps(patch)))
  if cluster.size == 1 and walls.is_empty() { return false }

  grid = Grid(rects + rims + walls)
  tops = cell_tops(yard, grid, cluster)
  near = rims.flat_map(it => grid.cells_under(it))
  var is_marked = List.filled(grid.cell_count(), true)
  for cell in near { is_marked[cell] = false }
  for cell in walls.flat_map(it => grid.cells_under(it)) { is_marked[cell] = true }

  open = near.filter(cell => tops[cell] == 0 and not is_marked[cell])
  start = open.first() else return true
  _ = grid.flood(start, edit is_marked, (from, to) => tops[from] <= tops[to])
  is_marked.has(false)
    or walls.any(
      wall => rects.any(it => it.borders(wall))
        and not open.any(it => grid.rect_of(it).borders(wall))
    )
}

// How high these plinths and pumps come in each cell.
pub fn cell_tops(yard: Yard, grid: Grid, blocks: [Item]) -> List<Size> {
  var tops: List<Size> = List.filled(grid.cell_count(), 0)
  for block in blocks {
    top = yard.base_of(block) + block.height
    for cell in grid.cells_under(block.rect) { tops[cell] = max(tops[cell], top) }
  }

  tops
}
