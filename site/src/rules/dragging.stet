// What a drag on the plan does to an item.
import ./item { Item }
import ./measure { measured, with_measure }
import ./moving { has_joint, moved, replaced, runs_east }
import ./rect { Rect }
import ./yard { Refusal, Yard }

// Whatever is done with a pointer goes in steps of this many centimeters.
pub const step = 10

// A wall can be held by either end. Other things have one handle, which counts as their `end`.
pub type Grip = whole | start | end

pub fn snapped(cm: Int) -> Int { (cm + step / 2).floor_div(step) * step }

pub fn dragged(yard: Yard, item: Item, grip: Grip, by: (Int, Int)) -> Yard fails Refusal {
  (dx, dy) = (snapped(by.0), snapped(by.1))
  if grip != :whole { return resized(yard, item, grip, dx, dy) }

  // A joined wall only goes sideways, or an unsteady hand would open a gap at its end.
  if not has_joint(yard, item) { return moved(yard, item, dx, dy) }
  if runs_east(item) { moved(yard, item, 0, dy) } else { moved(yard, item, dx, 0) }
}

fn resized(yard: Yard, item: Item, grip: Grip, dx: Int, dy: Int) -> Yard fails Refusal {
  if item.kind == :tank {
    return with_measure(yard, item, :diameter, measured(item, :diameter) + 2 * dx)
  }

  (east, south) = if item.kind != :wall {
    (dx, dy)
  } else if runs_east(item) {
    (dx, 0)
  } else {
    (0, dy)
  }

  Rect { x, y, width, depth } = item.rect
  rect = if grip == :start {
    Rect { x: x + east, y: y + south, width: width - east, depth: depth - south }
  } else {
    Rect { x, y, width: width + east, depth: depth + south }
  }

  replaced(yard, Item { ..item, rect })
}
