import json { Json }

// A rectangle on the plan, in centimeters. `x` grows to the east and `y` to the south.
pub data Rect { x: Int, y: Int, width: Int, depth: Int }
Rect is Json

pub fn Rect.right(self) -> Int { @x + @width }
pub fn Rect.bottom(self) -> Int { @y + @depth }
pub fn Rect.area(self) -> Int { @width * @depth }

pub fn Rect.center(self) -> (F64, F64) {
  (F64(@x) + F64(@width) / 2.0, F64(@y) + F64(@depth) / 2.0)
}

// Rectangles that only share an edge don't overlap.
pub fn Rect.overlaps(self, other: Rect) -> Bool {
  @x < other.right() and other.x < @right() and @y < other.bottom() and other.y < @bottom()
}

pub fn Rect.touches(self, other: Rect) -> Bool { @grown(1).overlaps(other) }

// Whether two rectangles that don't overlap meet along a side, and not just at a corner.
pub fn Rect.borders(self, other: Rect) -> Bool {
  common = @shared_with(other)
  min(common.width, common.depth) == 0 and max(common.width, common.depth) > 0
}

pub fn Rect.contains(self, other: Rect) -> Bool {
  @x <= other.x and other.right() <= @right() and @y <= other.y and other.bottom() <= @bottom()
}

pub fn Rect.grown(self, margin: Int) -> Rect {
  Rect { x: @x - margin, y: @y - margin, width: @width + 2 * margin, depth: @depth + 2 * margin }
}

pub fn Rect.moved(self, dx: Int, dy: Int) -> Rect { Rect { ..self, x: @x + dx, y: @y + dy } }

// Its mirror image, with east and south swapped.
pub fn Rect.flipped(self) -> Rect { Rect { x: @y, y: @x, width: @depth, depth: @width } }

// The part that two overlapping rectangles have in common.
pub fn Rect.shared_with(self, other: Rect) -> Rect {
  (x, y) = (max(@x, other.x), max(@y, other.y))
  Rect { x, y, width: min(@right(), other.right()) - x, depth: min(@bottom(), other.bottom()) - y }
}

// The smallest rectangle that holds all of these.
pub fn around(rects: [Rect]) -> Rect? {
  x = try rects.map(rect => rect.x).min()
  y = try rects.map(rect => rect.y).min()
  right = try rects.map(rect => rect.right()).max()
  bottom = try rects.map(rect => rect.bottom()).max()
  Rect { x, y, width: right - x, depth: bottom - y }
}
