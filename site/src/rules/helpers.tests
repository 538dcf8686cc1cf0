// Short ways to lay out a yard in a test, change it and read it. Lengths are in centimeters.
import ./basin { Basin }
import ./design { Design }
import ./item { Item, Kind }
import ./layout { Layout }
import ./network { Network, Sill }
import ./rect { Rect }
import ./survey { Survey }
import ./yard { Yard }

pub fn block(kind: Kind, x: Int, y: Int, width: Int, depth: Int, height: Int) -> Item {
  Item { id: 0, kind, name: kind.label, rect: Rect { x, y, width, depth }, height }
}

pub fn tank(x: Int, y: Int, diameter: Int, height: Int) -> Item {
  block(:tank, x, y, diameter, diameter, height)
}

// The items get the ids 1, 2, 3 and so on.
pub fn yard_of(items: [Item]) -> Yard {
  Yard.of(List.filled_by(items.size, i => Item { ..items[i], id: i + 1 }))
}

// Four walls that are 20 cm thick, around a clear floor of this size. They're in the order north,
// south, west and east.
pub fn bund(x: Int, y: Int, width: Int, depth: Int, height: Int) -> List<Item> {
  [
    block(:wall, x - 20, y - 20, width + 40, 20, height),
    block(:wall, x - 20, y + depth, width + 40, 20, height),
    block(:wall, x - 20, y - 20, 20, depth + 40, height),
    block(:wall, x + width, y - 20, 20, depth + 40, height),
  ]
}

// The yard with a new height for each of these walls, given the height that it has.
pub fn with_heights(yard: Yard, walls: [Int], change: fn(Int) -> Int) -> Yard {
  yard.with_items(yard.items.map(it => if walls.has(it.id) {
    Item { ..it, height: change(it.height) }
  } else {
    it
  }))
}

// The yard with these walls at one height, and no others.
pub fn with_only(yard: Yard, walls: [Int], height: Int) -> Yard {
  kept = yard.with_items(yard.items.filter(it => it.kind != :wall or walls.has(it.id)))
  with_heights(kept, walls, _ => height)
}

// The area of each basin but the outside.
pub fn floors(yard: Yard) -> List<Int> { Layout(yard).basins[1..].map(basin => basin.floor) }

pub fn design_of(yard: Yard) -> Design { Design(yard, Survey(yard)) }

// Each area is in square meters, so a centimeter of depth is ten liters for each.
pub fn network_of(areas: [Int], sills: List<Sill>) -> Network {
  Network { basins: [Basin(0, [])] + areas.map(it => Basin(it * 10_000, [])), sills }
}

pub fn named(name: Str, item: Item) -> Item { Item { ..item, name } }
