// Where plinths or pumps hold liquid back, the floor between walls is split into a basin for each
// stretch that's all one height. So a leak on top of a plinth is one that has a choice of ways
// down.
import ./grid { Grid, sides }
import ./patches { Lip }

// How far in from its edge a plinth is drawn as overflowing.
const lip_width = 10

// A stretch of a floor's edge, and the lower floor that it drops to.
pub data Drop { to: Size, lip: Lip }

// `walled` numbers the ground that the walls alone close off around a basin, as the basins of a
// yard with only those walls would be numbered. `corner` is that ground's first cell in reading
// order. `height` is that of the basin's floor, and `sides` has the compartments that liquid runs
// down to from there, or else just itself.
pub data Tier {
  walled: Size,
  corner: Int,
  height: Size = 0,
  drops: List<Drop> = [],
  sides: List<Size>,
}

// The top of a plinth or a pump is no compartment, if liquid runs off it.
pub fn Tier.is_top(self) -> Bool { not @drops.is_empty() }

// With no barriers, each basin is all of the ground that its walls close off.
pub fn level_tiers(floors: [List<Int>]) -> List<Tier> {
  List.filled_by(floors.size, basin => Tier {
    walled: basin,
    corner: first_cell(floors[basin]),
    sides: [basin],
  })
}

fn first_cell(cells: [Int]) -> Int { cells.min() else panic("a floor has no cells") }

// `walled` has the cells that each set of walls closes off, and `floors` has those of each basin.
pub fn find_tiers(
  grid: Grid,
  walled: [List<Int>],
  floors: [List<Int>],
  tops: [Size],
) -> List<Tier> {
  (homes, basins) = (owners(grid, walled), owners(grid, floors))
  corners = walled.map(it => first_cell(it))
  var tiers = floors.map(cells => {
    (home, height) = (homes[cells[0]] else panic("a floor is under a wall"), tops[cells[0]])
    drops: List<Drop> = if height == 0 {
      []
    } else {
      cells.flat_map(it => drops_from(grid, basins, tops, it))
    }

    Tier { walled: home, corner: corners[home], height, drops, sides: [] }
  })

  for basin in List.filled_by(tiers.size, it => it).sorted_by(it => tiers[it].height) {
    below = tiers[basin].drops.flat_map(it => tiers[it.to].sides)
    tiers[basin].sides = if below.is_empty() { [basin] } else { Set.of(below).keys().sorted() }
  }

  tiers
}

// A plinth or a pump with just one side sheds its rain there, however low the spill is. For each
// basin, this is the area that it gains by that, or less than nothing if it loses its own.
pub fn find_runoffs(tiers: [Tier], areas: [Int]) -> List<Int> {
  var runoffs = List.filled(tiers.size, 0)
  for basin, tier in tiers {
    if not tier.is_top() or tier.sides.size > 1 { continue }
    runoffs[basin] -= areas[basin]
    runoffs[tier.sides[0]] += areas[basin]
  }

  runoffs
}

fn owners(grid: Grid, floors: [List<Int>]) -> List<Size?> {
  var found: List<Size?> = List.filled(grid.cell_count(), none)
  for owner, cells in floors {
    for cell in cells { found[cell] = owner }
  }

  found
}

fn drops_from(grid: Grid, basins: [Size?], tops: [Size], cell: Int) -> List<Drop> {
  var drops = List<Drop>()
  for side, next in grid.neighbors(cell) {
    to = basins[next] else continue
    if tops[next] >= tops[cell] { continue }
    rect = grid.rect_of(cell).shared_with(grid.rect_of(next).grown(lip_width))
    drops.push(Drop { to, lip: Lip { rect, direction: sides[side] } })
  }

  drops
}
