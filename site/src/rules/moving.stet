// Moving an item, along with whatever is joined to it or stands on it.
import ./item { Item }
import ./rect { Rect }
import ./yard { Refusal, Yard }

pub fn runs_east(wall: Item) -> Bool { wall.rect.width > wall.rect.depth }

// The yard with one item swapped for a changed copy of it.
pub fn replaced(yard: Yard, changed: Item) -> Yard fails Refusal {
  rebuilt(yard, item => if item.id == changed.id { changed } else { item })
}

pub fn moved(yard: Yard, item: Item, dx: Int, dy: Int) -> Yard fails Refusal {
  group = if item.kind == :wall { wall_line(yard, item) } else { with_load(yard, item) }
  joints = group.filter(it => it.kind == :wall)
  rebuilt(yard, other => {
    if group.has(other) { return Item { ..other, rect: other.rect.moved(dx, dy) } }
    joint = joints.first_where(wall => is_joined(other, wall)) else return other
    Item { ..other, rect: stretched(other, joint.rect, dx, dy) }
  })
}

// A wall that got shorter than it's thick would pass for one that runs the other way.
fn rebuilt(yard: Yard, change: fn(Item) -> Item) -> Yard fails Refusal {
  items = yard.items.map(change)
  for i, item in items {
    if item.kind == :wall and runs_east(item) != runs_east(yard.items[i]) {
      fail Refusal.flawed(item, :too_short)
    }
  }

  Yard.of(items)
}

pub fn with_load(yard: Yard, item: Item) -> List<Item> {
  [item] + yard.items.filter(other => other.stands_on(item))
}

// Walls that carry on from each other in a straight line move as one, so that no gap opens.
fn wall_line(yard: Yard, wall: Item) -> List<Item> {
  var line: List<Item> = [wall]
  while yard.items.first_where(it => not line.has(it) and line.any(part => carries_on(it, part)))
      is some(next) {
    line.push(next)
  }

  line
}

fn carries_on(item: Item, wall: Item) -> Bool {
  is_in_line = if runs_east(wall) { item.rect.y == wall.rect.y } else { item.rect.x == wall.rect.x }
  item.kind == :wall
    and runs_east(item) == runs_east(wall)
    and is_in_line
    and item.rect.touches(wall.rect)
}

fn is_joined(item: Item, wall: Item) -> Bool {
  item.kind == :wall and runs_east(item) != runs_east(wall) and item.rect.touches(wall.rect)
}

// Whether another wall meets this one, so that it should only be dragged sideways.
pub fn has_joint(yard: Yard, item: Item) -> Bool {
  item.kind == :wall and yard.items.any(other => is_joined(other, item))
}

// An end that's at the joint follows it. A wall that runs right through the joint stays as it is.
fn stretched(wall: Item, joint: Rect, dx: Int, dy: Int) -> Rect {
  rect = wall.rect
  if runs_east(wall) {
    if rect.x >= joint.x {
      return Rect { ..rect, x: rect.x + dx, width: rect.width - dx }
    }

    if rect.right() <= joint.right() { return Rect { ..rect, width: rect.width + dx } }
  } else {
    if rect.y >= joint.y {
      return Rect { ..rect, y: rect.y + dy, depth: rect.depth - dy }
    }

    if rect.bottom() <= joint.bottom() { return Rect { ..rect, depth: rect.depth + dy } }
  }

  rect
}
