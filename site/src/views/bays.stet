// Lays out the section: the compartments on a spill's route, side by side, in pixels. A thing
// covers the same share of its bay as it does of the real floor.
import ../rules/item { Item }
import ../rules/network { Crossing }
import ../rules/survey { Survey, Trial }
import ../rules/yard { Yard }

pub const wall_width = 10.0

const least_width = 68.0

pub data Span { left: F64, width: F64 }

pub fn Span.right(self) -> F64 { @left + @width }
pub fn Span.middle(self) -> F64 { @left + @width / 2.0 }

// A tank, plinth or pump as it's drawn. `base` is the height of the plinth under it, if any.
pub data Shape { item: Item, span: Span, base: Int }

// `area` is as much of it as is in one bay.
data Thing { item: Item, area: Int }

// `exit` is the wall that's crossed after this compartment has filled.
pub data Bay { key basin: Size, span: Span, exit: Crossing, shapes: List<Shape> }

// The bays share out `space`, but run past its end sooner than get too narrow to label.
pub fn bays(yard: Yard, survey: Survey, trial: Trial, space: Span) -> List<Bay> {
  route = trial.route
  basins = List.filled_by(route.size, i => if i == 0 { trial.leak.basin } else { route[i - 1].to })
  floors = basins.map(basin => survey.layout.basins[basin].floor)
  spare = max(0.0, space.width - F64(basins.size) * (least_width + wall_width))
  var found = List<Bay>(), left = space.left
  for i, basin in basins {
    span = Span { left, width: least_width + spare * F64(floors[i]) / F64(floors.sum()) }
    things = survey.layout.basins[basin].solids.filter_map(solid => Thing {
      item: try yard.find(solid.id),
      area: solid.area,
    })

    shapes = stacked(yard, things, span, span.width / F64(floors[i]))
    found.push(Bay { basin, span, exit: route[i], shapes })
    left = span.right() + wall_width
  }

  found
}

fn stacked(yard: Yard, things: [Thing], span: Span, scale: F64) -> List<Shape> {
  grounded = spaced(things.filter(it => yard.base_of(it.item) == 0), span, scale, 0)
  grounded + grounded.flat_map(
    below => spaced(
      things.filter(it => it.item.stands_on(below.item)),
      below.span,
      scale,
      below.item.height,
    )
  )
}

fn spaced(things: [Thing], span: Span, scale: F64, base: Int) -> List<Shape> {
  gap = (span.width - F64(things.sum(it => it.area)) * scale) / F64(things.size + 1)
  var shapes = List<Shape>(), left = span.left + gap
  for thing in things {
    width = F64(thing.area) * scale
    shapes.push(Shape { item: thing.item, span: Span { left, width }, base })
    left += width + gap
  }

  shapes
}
