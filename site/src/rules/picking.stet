// What a press on the plan takes hold of. Thin and tiny things get a margin for the pointer, so
// this depends on the zoom. `pixel` is how many centimeters one pixel covers.
import ./dragging { Grip }
import ./item { Item }
import ./moving { runs_east }
import ./yard { Yard }

// In pixels, how near a press has to be to a handle, and to a wall or a tiny thing.
pub const handle_reach = 14.0
const reach = 6.0

// A handle stands off from a tiny thing, so that it's this many pixels from the middle.
const clearance = 16.0

pub type Point = (F64, F64)

pub data Handle { key grip: Grip, at: Point }

pub data Hold { id: Int, grip: Grip }

pub fn handles(item: Item, pixel: F64) -> List<Handle> {
  (east, south) = (F64(item.rect.width) / 2.0, F64(item.rect.depth) / 2.0)
  ends: List<(Grip, F64, F64)> = match item.kind {
    :tank => [(:end, east, 0.0)]
    :plinth | :pump => [(:end, east, south)]
    :wall if runs_east(item) => [(:start, -east, 0.0), (:end, east, 0.0)]
    :wall => [(:start, 0.0, -south), (:end, 0.0, south)]
  }

  (x, y) = item.rect.center()
  ends.map(((grip, dx, dy)) => {
    stretch = max(1.0, clearance * pixel / dx.hypot(dy))
    Handle { grip, at: (x + dx * stretch, y + dy * stretch) }
  })
}

// A handle gives way to any thing whose middle is as near.
pub fn hold_at(yard: Yard, selected: Item?, at: Point, pixel: F64) -> Hold? {
  under = item_at(yard, at, pixel)
  if selected is some(item)
      and handles(item, pixel).min_by(it => distance(it.at, at)) is some(handle) {
    away = distance(handle.at, at)
    is_nearer = under.map(it => away < limit_over(it, at, pixel)) else true
    if away <= handle_reach * pixel and is_nearer { return Hold { id: item.id, grip: handle.grip } }
  }

  Hold { id: (try under).id, grip: :whole }
}

// How near a handle has to be, to be held in place of this item. A divider often ends at the middle
// of a long wall, which can be held elsewhere, so the knob that's drawn there still counts.
fn limit_over(item: Item, at: Point, pixel: F64) -> F64 {
  to_middle = distance(item.rect.center(), at)
  is_long = F64(max(item.rect.width, item.rect.depth)) > 4.0 * handle_reach * pixel
  if item.kind == :wall and is_long { max(to_middle, reach * pixel) } else { to_middle }
}

// The thing that's drawn on top. Over a plinth or bare ground, a wall or a tiny thing may be
// nearer.
fn item_at(yard: Yard, at: Point, pixel: F64) -> Item? {
  from_the_top = (low_items(yard) + high_items(yard)).reversed()
  top = from_the_top.first_where(it => covers(it, at))
  if top is some(item) and item.kind != :plinth { return item }
  from_the_top
    .filter(it => it == top or remoteness(it, at) <= reach * pixel)
    .min_by(it => remoteness(it, at))
}

// They're drawn in this order, so that a higher wall covers a lower one where they meet.
pub fn low_items(yard: Yard) -> List<Item> {
  yard.all(:plinth) + yard.all(:wall).sorted_by(wall => wall.height)
}

// These are drawn over the others.
pub fn high_items(yard: Yard) -> List<Item> { yard.all(:pump) + yard.all(:tank) }

fn covers(item: Item, at: Point) -> Bool {
  if item.kind != :tank { return gap(item, at) == 0.0 }
  distance(item.rect.center(), at) <= F64(item.rect.width) / 2.0
}

// A wall can be held anywhere along it.
fn remoteness(item: Item, at: Point) -> F64 {
  if item.kind == :wall { gap(item, at) } else { distance(item.rect.center(), at) }
}

fn gap(item: Item, at: Point) -> F64 {
  rect = item.rect
  distance(
    (at.0.clamp(F64(rect.x), F64(rect.right())), at.1.clamp(F64(rect.y), F64(rect.bottom()))),
    at,
  )
}

pub fn distance(a: Point, b: Point) -> F64 { (a.0 - b.0).hypot(a.1 - b.1) }
