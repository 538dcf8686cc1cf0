// Proves that the test for a clash misses no overlap.
part of item

// Whether a point, in half centimeters, is inside an item's footprint and not just on its edge.
spec fn covers(item: Item, x: Int, y: Int) -> Bool {
  Rect { x: west, y: north, width, depth } = item.rect
  (dx, dy) = (x - 2 * west - width, y - 2 * north - depth)
  if item.kind == :tank {
    dx * dx + dy * dy < width * width
  } else {
    -width < dx < width and -depth < dy < depth
  }
}

// If two things that may stand in one yard share a point, they're walls or one carries the other.
pub proof fn no_ground_is_shared(a: Item, b: Item, x: Int, y: Int) {
  require a.flaw() is none and b.flaw() is none and not a.clashes_with(b)
  require covers(a, x, y) and covers(b, x, y)
  claim (a.kind == :wall and b.kind == :wall) or is_carried(a, b) or is_carried(b, a)

  (a_x, a_y) = (x - 2 * a.rect.x - a.rect.width, y - 2 * a.rect.y - a.rect.depth)
  (b_x, b_y) = (x - 2 * b.rect.x - b.rect.width, y - 2 * b.rect.y - b.rect.depth)
  if a.kind == :tank { is_in_square(a_x, a_y, a.rect.width) }
  if b.kind == :tank { is_in_square(b_x, b_y, b.rect.width) }
  (p, q) = (a.doubled_core(), b.doubled_core())
  dx = max(0, max(p.x - q.right(), q.x - p.right()))
  dy = max(0, max(p.y - q.bottom(), q.y - p.bottom()))
  if a.kind == :tank and b.kind == :tank {
    circles_meet(a_x, a_y, a.rect.width, b_x, b_y, b.rect.width)
    is_no_farther(dx, dy, a_x - b_x, a_y - b_y)
  } else if a.kind == :tank {
    is_no_farther(dx, dy, a_x, a_y)
  } else if b.kind == :tank {
    is_no_farther(dx, dy, b_x, b_y)
  }
}

proof fn is_in_square(x: Int, y: Int, radius: Int) {
  require radius > 0 and x * x + y * y < radius * radius
  claim -radius < x < radius and -radius < y < radius
}

proof fn is_no_farther(dx: Int, dy: Int, x: Int, y: Int) {
  require 0 <= dx <= max(x, -x) and 0 <= dy <= max(y, -y)
  claim dx * dx + dy * dy <= x * x + y * y
}

// The triangle inequality, for a point that's inside two circles.
proof fn circles_meet(a_x: Int, a_y: Int, r: Int, b_x: Int, b_y: Int, s: Int) {
  require r > 0 and s > 0 and a_x * a_x + a_y * a_y < r * r and b_x * b_x + b_y * b_y < s * s
  claim (a_x - b_x) * (a_x - b_x) + (a_y - b_y) * (a_y - b_y) < (r + s) * (r + s)

  (u, v) = (s * a_x + r * b_x, s * a_y + r * b_y)
  (a, b, dot) = (a_x * a_x + a_y * a_y, b_x * b_x + b_y * b_y, a_x * b_x + a_y * b_y)

  // The left side is never negative, so `dot` is more than -r × s.
  prove u * u + v * v == s * s * a + r * r * b + 2 * r * s * dot
  prove s * s * a < s * s * r * r and r * r * b < r * r * s * s
  prove u * u >= 0 and v * v >= 0
}
