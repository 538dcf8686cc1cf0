// Yards to start from.
import ./item { Item, Kind }
import ./rect { Rect }
import ./yard { Yard }

pub table Example | title: Str {
  still_house     | "Still house yard"
  small_bund      | "The small tank is the trouble"
  four_bays       | "Four bays that hold"
}

pub fn Example.yard(self) -> Yard {
  items = match self {
    :still_house => still_house()
    :small_bund => small_bund()
    :four_bays => four_bays()
  }

  numbered = List.filled_by(items.size, i => Item { ..items[i], id: i + 1 })
  Yard.of(numbered) catch _ { panic("an example couldn't be built") }
}

// The walls step down to the east, and the last of them is too low.
fn still_house() -> List<Item> {
  [
    block(:wall, "North wall", -20, -20, 1540, 20, 90),
    block(:wall, "South wall", -20, 800, 1540, 20, 90),
    block(:wall, "West wall", -20, -20, 20, 840, 90),
    block(:wall, "East wall", 1500, -20, 20, 840, 40),
    block(:wall, "Vat divider", 600, -20, 20, 840, 70),
    block(:wall, "Pump divider", 1100, -20, 20, 840, 55),
    block(:plinth, "Vat 1 plinth", 30, 30, 380, 380, 30),
    tank("Spirit vat 1", 50, 50, 340, 700, 90),
    block(:plinth, "Vat 2 plinth", 250, 450, 320, 320, 30),
    tank("Spirit vat 2", 270, 470, 280, 600, 95),
    tank("Low wines", 670, 50, 260, 560, 95),
    tank("Feints", 810, 520, 230, 420, 100),
    block(:pump, "Filling pump", 1180, 70, 170, 80, 60),
    block(:pump, "Tanker pump", 1180, 660, 170, 80, 60),
  ]
}

fn small_bund() -> List<Item> {
  bund("Main", 0, 0, 900, 800, 110) + bund("Annex", 1100, 300, 460, 500, 50) + [
    tank("Grain spirit", 50, 50, 380, 500, 90),
    tank("Malt spirit", 520, 420, 330, 500, 90),
    block(:pump, "Blending pump", 620, 80, 190, 80, 60),
    block(:plinth, "Day tank plinth", 1130, 330, 260, 260, 45),
    tank("Day tank", 1150, 350, 220, 300, 100),
    block(:pump, "Bottling pump", 1150, 680, 170, 80, 60),
  ]
}

fn four_bays() -> List<Item> {
  bund("Bund", 0, 0, 1420, 920, 80) + [
    block(:wall, "Long divider", -20, 450, 1460, 20, 60),
    block(:wall, "Cross divider", 700, -20, 20, 960, 40),
    tank("New make", 50, 50, 350, 650, 90),
    tank("Gin base", 1070, 50, 300, 500, 90),
    tank("Rum", 50, 570, 300, 450, 80),
    block(:plinth, "Heads plinth", 1110, 610, 270, 270, 50),
    tank("Heads", 1135, 635, 220, 300, 100),
  ]
}

fn block(kind: Kind, name: Str, x: Int, y: Int, width: Int, depth: Int, height: Int) -> Item {
  Item { id: 0, kind, name, rect: Rect { x, y, width, depth }, height }
}

fn tank(name: Str, x: Int, y: Int, diameter: Int, height: Int, percent_full: Int) -> Item {
  Item { ..block(:tank, name, x, y, diameter, diameter, height), percent_full }
}

fn bund(name: Str, x: Int, y: Int, width: Int, depth: Int, height: Int) -> List<Item> {
  [
    block(:wall, "{name} north wall", x - 20, y - 20, width + 40, 20, height),
    block(:wall, "{name} south wall", x - 20, y + depth, width + 40, 20, height),
    block(:wall, "{name} west wall", x - 20, y - 20, 20, depth + 40, height),
    block(:wall, "{name} east wall", x + width, y - 20, 20, depth + 40, height),
  ]
}
