// Cuts the walls into patches, each of which is all one height whatever the walls' heights are. A
// wall is cut only where another meets it, so that no wall elsewhere can change a spill's way.
import ./grid { Grid, sides }
import ./rect { Rect }

// The floor of a basin, or a patch, by its number.
pub type Place = floor(Size) | patch(Size)

// What's next to a patch, in a direction such as (1, 0) for east.
pub data Border { direction: (Int, Int), place: Place }

pub data Patch { rect: Rect, borders: List<Border> }

// A stretch of wall that liquid pours over, and the way that it's going, such as (1, 0) for east.
pub data Lip { rect: Rect, direction: (Int, Int) }

pub fn Lip.reversed(self) -> Lip { Lip { ..self, direction: (-@direction.0, -@direction.1) } }

// `floors` has the open cells of each basin.
pub fn find_patches(grid: Grid, floors: [List<Int>], walls: [Rect]) -> List<Patch> {
  rects = cut_up(grid, walls)
  var places = List.filled(grid.cell_count(), Place.floor(0))
  for basin, cells in floors {
    for cell in cells { places[cell] = :floor(basin) }
  }

  for at, rect in rects {
    for cell in grid.cells_under(rect) { places[cell] = :patch(at) }
  }

  rects.map(rect => Patch { rect, borders: borders_of(grid, places, rect) })
}

fn borders_of(grid: Grid, places: [Place], rect: Rect) -> List<Border> {
  var borders = Set<Border>()
  for cell in grid.cells_under(rect) {
    for side, next in grid.neighbors(cell) {
      if places[next] == places[cell] { continue }
      borders.add(Border { direction: sides[side], place: places[next] })
    }
  }

  borders.keys()
}

// Where walls overlap, a patch is what their pieces have in common.
fn cut_up(grid: Grid, walls: [Rect]) -> List<Rect> {
  var by_cell = Map<Int, Rect>()
  for piece in walls.flat_map(wall => pieces_of(wall, walls.filter(it => it.touches(wall)))) {
    for cell in grid.cells_under(piece) {
      edit patch = by_cell.get_or_insert(cell, piece)
      patch = patch.shared_with(piece)
    }
  }

  Set.of(by_cell.values()).keys()
}

// A wall is cut across at the faces of those that it meets, and lengthwise where they overlap it.
fn pieces_of(wall: Rect, met: [Rect]) -> List<Rect> {
  if wall.width < wall.depth {
    return pieces_of(wall.flipped(), met.map(it => it.flipped())).map(it => it.flipped())
  }

  slices(wall, met).flat_map(slice => {
    overlapping = met.filter(it => it.overlaps(slice)).map(it => it.flipped())
    slices(slice.flipped(), overlapping).map(it => it.flipped())
  })
}

// Cuts a rectangle in line with the west and east faces of the others.
fn slices(rect: Rect, others: [Rect]) -> List<Rect> {
  faces = others.flat_map(it => [it.x, it.right()]).filter(x => rect.x < x < rect.right())
  xs = Set.of(faces + [rect.x, rect.right()]).keys().sorted()
  List.filled_by(xs.size - 1, i => Rect { ..rect, x: xs[i], width: xs[i + 1] - xs[i] })
}
