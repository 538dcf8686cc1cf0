// Moving an item, along with whatever is joined to it or stands on it.
import ./item { Item }
import ./rect { Rect }
import ./yard { Refusal, Yard }

pub fn runs_east(wall: Item) -> Bool { wall.rect.width > wall.rect.depth }

// The yard with one item swapped for a changed copy of it.
pub fn replaced(yard: Yard, changed: Item) -> Yard fails Refusal {
  with_each_changed(yard, item => if item.id == changed.id { changed } else { item })
}

pub fn moved(yard: Yard, item: Item, dx: Int, dy: Int) -> Yard fails Refusal {
  group = if item.kind == :wall { wall_line(yard, item) } else { with_load(yard, item) }
  joints = group.filter(it => it.kind == :wall)
  after = with_each_changed(yard, other => {
    if group.has(other) { return Item { ..other, rect: other.rect.moved(dx, dy) } }
    joint = joints.first_where(wall => is_joined(other, wall)) else return other
    Item { ..other, rect: stretched(other, joint.rect, dx, dy) }
  })

  // Sliding a wall along its own length is a way to take it out of a joint.
  is_sliding = if runs_east(item) { dx != 0 } else { dy != 0 }
  if is_sliding { after } else { rejoined(yard, after) }
}

// Lengthens each wall that an edit has left short of one that it was joined to.
pub fn rejoined(before: Yard, after: Yard) -> Yard fails Refusal {
  var yard = after
  for at, wall in before.items {
    for across, other in before.items {
      if wall.kind != :wall or not is_joined(other, wall) { continue }
      joint = yard.items[across].rect
      if yard.items[at].rect.touches(joint) { continue }

      // The joint may have moved on to another length of the same wall.
      nearest = wall_line(yard, yard.items[at]).min_by(it => shortfall(it, joint))
        else panic("a wall is in its own line")
      if shortfall(nearest, joint) > 0 {
        yard = replaced(yard, Item { ..nearest, rect: lengthened(nearest, joint) })
      }
    }
  }

  yard
}

// How far a wall would have to carry on to meet one that runs across it.
fn shortfall(wall: Item, joint: Rect) -> Int {
  if runs_east(wall) {
    max(joint.x - wall.rect.right(), wall.rect.x - joint.right())
  } else {
    max(joint.y - wall.rect.bottom(), wall.rect.y - joint.bottom())
  }
}

// It ends flush with the joint's far face.
fn lengthened(wall: Item, joint: Rect) -> Rect {
  both = rect.around([wall.rect, joint]) else panic("there are two")
  if runs_east(wall) {
    Rect { ..wall.rect, x: both.x, width: both.width }
  } else {
    Rect { ..wall.rect, y: both.y, depth: both.depth }
  }
}

// A wall that got shorter than it's thick would pass for one that runs the other way.
fn with_each_changed(yard: Yard, change: fn(Item) -> Item) -> Yard fails Refusal {
  items = yard.items.map(change)
  for i, item in items {
    if item.kind == :wall and runs_east(item) != runs_east(yard.items[i]) {
      fail Refusal.flawed(item, :too_short)
    }
  }

  yard.with_items(items)
}

pub fn with_load(yard: Yard, item: Item) -> List<Item> {
  [item] + yard.items.filter(other => other.stands_on(item))
}

// Walls that carry on from each other in a straight line move as one, so that no gap opens.
fn wall_line(yard: Yard, wall: Item) -> List<Item> {
  var line: List<Item> = [wall]
  while yard.items.first_where(it => not line.has(it) and line.any(part => carries_on(it, part)))
      is some(next) {
    line.push(next)
  }

  line
}

fn carries_on(item: Item, wall: Item) -> Bool {
  is_in_line = if runs_east(wall) { item.rect.y == wall.rect.y } else { item.rect.x == wall.rect.x }
  item.kind == :wall
    and runs_east(item) == runs_east(wall)
    and is_in_line
    and item.rect.touches(wall.rect)
}

fn is_joined(item: Item, wall: Item) -> Bool {
  item.kind == :wall and runs_east(item) != runs_east(wall) and item.rect.touches(wall.rect)
}

// Whether another wall meets this one's line, so that it should only be dragged sideways.
pub fn has_joint(yard: Yard, item: Item) -> Bool {
  item.kind == :wall
    and wall_line(yard, item).any(part => yard.items.any(other => is_joined(other, part)))
}

// An end that's at the joint follows it. A wall that runs right through the joint stays as it is.
fn stretched(wall: Item, joint: Rect, dx: Int, dy: Int) -> Rect {
  rect = wall.rect
  if runs_east(wall) {
    if rect.x >= joint.x {
      return Rect { ..rect, x: rect.x + dx, width: rect.width - dx }
    }

    if rect.right() <= joint.right() { return Rect { ..rect, width: rect.width + dx } }
  } else {
    if rect.y >= joint.y {
      return Rect { ..rect, y: rect.y + dy, depth: rect.depth - dy }
    }

    if rect.bottom() <= joint.bottom() { return Rect { ..rect, depth: rect.depth + dy } }
  }

  rect
}
