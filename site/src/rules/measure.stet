// The sizes and positions that an engineer types in. They're all in centimeters.
import ./item { Item, Kind, site }
import ./moving { moved, rejoined, replaced, runs_east }
import ./rect { Rect }
import ./yard { Refusal, Yard }

pub table Measure | label: Str {
  diameter        | "Diameter"
  width           | "Width"
  depth           | "Depth"
  length          | "Length"
  thickness       | "Thickness"
  height          | "Height"
  east            | "East"
  south           | "South"
}

pub fn measures_of(kind: Kind) -> List<Measure> {
  match kind {
    :tank => [:diameter, :height, :east, :south]
    :plinth | :pump => [:width, :depth, :height, :east, :south]
    :wall => [:height, :length, :thickness, :east, :south]
  }
}

fn is_east_to_west(item: Item, measure: Measure) -> Bool {
  measure == :width or measure == if runs_east(item) { :length } else { :thickness }
}

// A tank is placed by its center, and anything else by its northwest corner.
pub fn measured(item: Item, measure: Measure) -> Int {
  Rect { x, y, width, depth } = item.rect
  to_center = if item.kind == :tank { width / 2 } else { 0 }
  match measure {
    :height => item.height
    :east => x + to_center
    :south => y + to_center
    else => if is_east_to_west(item, measure) { width } else { depth }
  }
}

pub fn with_measure(yard: Yard, item: Item, measure: Measure, cm: Int) -> Yard fails Refusal {
  if measure is :east | :south and not (-site.width <= cm <= site.width) {
    fail Refusal.flawed(item, :off_site)
  }

  match measure {
    :east => moved(yard, item, cm - measured(item, :east), 0)
    :south => moved(yard, item, 0, cm - measured(item, :south))
    :height => replaced(yard, Item { ..item, height: cm })
    :thickness => rejoined(yard, replaced(yard, Item { ..item, rect: resized(item, measure, cm) }))
    else => replaced(yard, Item { ..item, rect: resized(item, measure, cm) })
  }
}

fn resized(item: Item, measure: Measure, cm: Int) -> Rect {
  if measure == :diameter {
    (x, y) = (measured(item, :east) - cm / 2, measured(item, :south) - cm / 2)
    return Rect { x, y, width: cm, depth: cm }
  }

  if is_east_to_west(item, measure) {
    Rect { ..item.rect, width: cm }
  } else {
    Rect { ..item.rect, depth: cm }
  }
}
