// Short ways to lay out a yard in a test. Lengths are in centimeters.
import ./item { Item, Kind }
import ./rect { Rect }
import ./yard { Yard }

pub fn block(kind: Kind, x: Int, y: Int, width: Int, depth: Int, height: Int) -> Item {
  Item { id: 0, kind, name: kind.label, rect: Rect { x, y, width, depth }, height }
}

pub fn tank(x: Int, y: Int, diameter: Int, height: Int) -> Item {
  block(:tank, x, y, diameter, diameter, height)
}

// The items get the ids 1, 2, 3 and so on.
pub fn yard_of(items: [Item]) -> Yard {
  Yard.of(List.filled_by(items.size, i => Item { ..items[i], id: i + 1 }))
}

// Four walls that are 20 cm thick, around a clear floor of this size. They're in the order north,
// south, west and east.
pub fn bund(x: Int, y: Int, width: Int, depth: Int, height: Int) -> List<Item> {
  [
    block(:wall, x - 20, y - 20, width + 40, 20, height),
    block(:wall, x - 20, y + depth, width + 40, 20, height),
    block(:wall, x - 20, y - 20, 20, depth + 40, height),
    block(:wall, x + width, y - 20, 20, depth + 40, height),
  ]
}
