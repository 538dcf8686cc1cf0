// Where to put the marks and labels that describe a spill.
import ../rules/patches { Lip }
import ../rules/rect { Rect }

const samples = 16

// SVG path data that fills all of these.
pub fn path_of(rects: [Rect]) -> Text {
  rects.map(it => "M{it.x} {it.y}h{it.width}v{it.depth}h{-it.width}z").join("")
}

// A point of the floor, and how far it is from anything else.
pub data Clearing { at: (F64, F64), room: Int }

// The point of a floor that's farthest from the obstacles, or the most central of several.
pub fn clearing(floor: [Rect], obstacles: [Rect]) -> Clearing {
  extent = rect.around(floor) else panic("a compartment has no floor")
  nearby = obstacles.filter(it => it.touches(extent))
  var best = Clearing { at: floor[0].center(), room: 0 }, best_score = (0, Int.min_value())
  for row in 1..samples {
    for column in 1..samples {
      (x, y) = (extent.x + extent.width * column / samples, extent.y + extent.depth * row / samples)
      if not floor.any(it => gap(it, x, y) == 0) { continue }
      room = nearby.map(it => gap(it, x, y)).min() else 0
      score = (room, -(row - samples / 2).abs() - (column - samples / 2).abs())
      if score > best_score {
        (best, best_score) = (Clearing { at: (F64(x), F64(y)), room }, score)
      }
    }
  }

  best
}

fn gap(rect: Rect, x: Int, y: Int) -> Int {
  max(0, max(max(rect.x - x, x - rect.right()), max(rect.y - y, y - rect.bottom())))
}

// Where to mark an overflow, and its direction in degrees clockwise from east.
pub data Spout { at: (F64, F64), turn: Int }

// It's as near as it can be to the middle of the side that most of the liquid goes over. Of equal
// sides it takes the one that faces away from the middle of the yard, where there's room to draw.
pub fn spout(lips: [Lip], middle: (F64, F64)) -> Spout {
  main = lips.max_by(
    lip => (lips.filter(it => it.direction == lip.direction).sum(length), outward(lip, middle))
  ) else panic("a crossing has no lip")
  side = lips.filter(it => it.direction == main.direction).map(it => it.rect)
  (x, y) = (rect.around(side) else main.rect).center()
  nearest = side.min_by(it => gap(it, x.to_int_clamped(), y.to_int_clamped())) else main.rect
  (middle_x, middle_y) = nearest.center()
  at = if main.direction.0 == 0 {
    (x.clamp(F64(nearest.x), F64(nearest.right())), middle_y)
  } else {
    (middle_x, y.clamp(F64(nearest.y), F64(nearest.bottom())))
  }

  Spout { at, turn: turn_of(main.direction.0, main.direction.1) }
}

fn length(lip: Lip) -> Int {
  if lip.direction.0 == 0 { lip.rect.width } else { lip.rect.depth }
}

fn outward(lip: Lip, middle: (F64, F64)) -> Int {
  (x, y) = lip.rect.center()
  ((x - middle.0) * F64(lip.direction.0) + (y - middle.1) * F64(lip.direction.1)).to_int_clamped()
}

table turn_of(east: Int, south: Int) -> Int {
  1 | _ => 0
  _ | 1 => 90
  0 | _ => 270
  _ | _ => 180
}
