// Putting new things in the yard.
import ./dragging { snapped }
import ./item { Item, Kind }
import ./moving { runs_east, with_load }
import ./rect { Rect }
import ./yard { Refusal, Yard }

const thickness = 20

// A wall's end jumps to another wall that's this close, and a shorter drag counts as a click.
const reach = 40

// Each tool's usual size. A bund is four walls, and its size is that of the floor inside them.
pub table Tool | label: Str | kind: Kind | width: Int | depth: Int | height: Int {
  bund         | "Bund"     | :wall      | 800        | 600        | 60
  wall         | "Wall"     | :wall      | 400        | 20         | 40
  tank         | "Tank"     | :tank      | 200        | 200        | 400
  plinth       | "Plinth"   | :plinth    | 240        | 240        | 30
  pump         | "Pump"     | :pump      | 120        | 60         | 60
}

// What a tool makes of a drag between two points, or of a click if they're close together.
pub fn sketch(yard: Yard, tool: Tool, from: (Int, Int), to: (Int, Int)) -> List<Item> {
  (x, y) = (snapped(from.0), snapped(from.1))
  (dx, dy) = (snapped(to.0) - x, snapped(to.1) - y)
  rect = if max(dx.abs(), dy.abs()) < reach {
    Rect { x: x - tool.width / 2, y: y - tool.depth / 2, width: tool.width, depth: tool.depth }
  } else {
    spanned(tool, x, y, dx, dy)
  }

  rects: List<Rect> = match tool {
    :bund =>
      sides_of(rect).filter(side => not yard.all(:wall).any(wall => wall.rect.contains(side)))
    :wall => [joined_up(rect, yard.all(:wall))]
    else => [rect]
  }

  named(yard, rects.map(it => Item {
    id: 0,
    kind: tool.kind,
    name: "",
    rect: it,
    height: tool.height,
  }))
}

// A thing of the usual size that isn't fitted to the walls around it, so that it can go anywhere.
pub fn freestanding(yard: Yard, tool: Tool, at: (Int, Int)) -> List<Item> {
  named(yard, sketch(Yard.empty(), tool, at, at))
}

fn spanned(tool: Tool, x: Int, y: Int, dx: Int, dy: Int) -> Rect {
  corners = Rect { x: min(x, x + dx), y: min(y, y + dy), width: dx.abs(), depth: dy.abs() }
  match tool {
    :tank => Rect { x, y, width: 0, depth: 0 }.grown(max(dx.abs(), dy.abs()))
    :wall if dx.abs() >= dy.abs() => Rect { ..corners, y, depth: 0 }.grown(thickness / 2)
    :wall => Rect { ..corners, x, width: 0 }.grown(thickness / 2)
    :bund => corners.grown(-thickness / 2)
    :plinth | :pump => corners
  }
}

fn sides_of(floor: Rect) -> List<Rect> {
  outer = floor.grown(thickness)
  [
    Rect { ..outer, depth: thickness },
    Rect { ..outer, y: floor.bottom(), depth: thickness },
    Rect { ..outer, width: thickness },
    Rect { ..outer, x: floor.right(), width: thickness },
  ]
}

// Brings each end flush with the far face of any wall that it nearly meets, so that it leaves no
// gap.
fn joined_up(rect: Rect, walls: [Item]) -> Rect {
  if rect.width > rect.depth {
    return joined_east(rect, walls.filter(it => not runs_east(it)).map(it => it.rect))
  }

  joined_east(rect.flipped(), walls.filter(runs_east).map(it => it.rect.flipped())).flipped()
}

fn joined_east(rect: Rect, across: [Rect]) -> Rect {
  in_line = across.filter(it => it.y <= rect.bottom() and rect.y <= it.bottom())
  left = nearest(in_line.map(it => it.x), rect.x)
  Rect { ..rect, x: left, width: nearest(in_line.map(it => it.right()), rect.right()) - left }
}

fn nearest(faces: [Int], end: Int) -> Int {
  faces.filter(face => (face - end).abs() <= reach + thickness).min_by(face => (face - end).abs())
    else end
}

// Gives each item an id of its own, and a name such as "Tank 3".
fn named(yard: Yard, items: [Item]) -> List<Item> {
  var all = copy yard.items
  for item in items {
    var number = all.count(it => it.kind == item.kind) + 1
    while all.any(it => it.name == "{item.kind.label} {number}") { number += 1 }
    var id = all.size + 1
    while all.any(it => it.id == id) { id += 1 }
    all.push(Item { ..item, id, name: "{item.kind.label} {number}" })
  }

  all[yard.items.size..].list()
}

pub fn with_added(yard: Yard, items: [Item]) -> Yard fails Refusal {
  yard.with_items(yard.items + items)
}

// A copy of an item, and of whatever stands on it.
pub fn copy_of(yard: Yard, item: Item) -> List<Item> { named(yard, with_load(yard, item)) }

// Moves these to the nearest place where they're clear of everything, searching in growing squares.
pub fn in_free_spot(yard: Yard, items: [Item]) -> List<Item>? {
  stride = max(50, snapped(max(items[0].rect.width, items[0].rect.depth) / 4))
  for ring in 0..60 {
    for row in -ring..=ring {
      for column in -ring..=ring {
        if max(row.abs(), column.abs()) < ring { continue }
        placed = items.map(it => Item { ..it, rect: it.rect.moved(column * stride, row * stride) })
        if placed.all(it => is_clear(yard, it)) { return placed }
      }
    }
  }

  none
}

fn is_clear(yard: Yard, item: Item) -> Bool {
  item.flaw() is none and not yard.items.any(other => other.rect.overlaps(item.rect))
}
