// Small yards that several suites use, and whose answers were worked out by hand.
import ./helpers { block, bund, named, tank, yard_of }
import ./item { Item }
import ./yard { Yard }

pub fn drained(item: Item) -> Item { Item { ..item, percent_full: 0 } }

pub fn out_of_service(item: Item) -> Item { Item { ..item, is_out_of_service: true } }

pub fn big_and_little(percent_full: Int = 100) -> List<Item> {
  bund(0, 0, 1_000, 600, 100) + [
    named("Big", Item { ..tank(0, 0, 300, 500), percent_full }),
    named("Little", tank(500, 0, 200, 300)),
  ]
}

pub fn old_vat_and_little() -> List<Item> {
  bund(0, 0, 1_000, 600, 100)
    + [named("Old vat", drained(tank(0, 0, 300, 500))), named("Little", tank(500, 0, 200, 300))]
}

pub fn eight_tanks() -> List<Item> {
  bund(0, 0, 1_000, 500, 60)
    + List.filled_by(8, i => named("T{i + 1}", tank(i % 4 * 250, i / 4 * 250, 200, 300)))
}

pub fn divided_vat() -> List<Item> {
  bund(0, 0, 1_220, 500, 80)
    + [block(:wall, 500, 0, 20, 500, 60), named("Vat", tank(100, 100, 300, 400))]
}

pub fn day_and_six_vats() -> List<Item> {
  bund(0, 0, 2_820, 500, 100)
    + List.filled_by(6, i => named("Vat {i + 1}", tank(400 + i * 400, 100, 300, 500)))
    + [block(:wall, 300, 0, 20, 500, 150), named("Day", tank(50, 100, 200, 300))]
}

// The inner bund's walls come first.
pub fn mine_in_a_site() -> List<Item> {
  bund(200, 200, 400, 400, 50)
    + bund(0, 0, 2_000, 1_000, 30)
    + [named("Mine", tank(300, 300, 200, 300))]
}

// It's on the site at 1,000, and off it at 2,100.
pub fn loose(x: Int) -> Item { named("Loose", tank(x, 300, 200, 300)) }

// Behind a divider of 0.60 m is a bay that's all plinth, which has rain but no room until 0.80 m.
pub fn plinth_next_door(outer_height: Int) -> List<Item> {
  bund(0, 0, 3_020, 500, outer_height) + [
    block(:wall, 500, 0, 20, 500, 60),
    block(:plinth, 520, 0, 2_500, 500, 80),
    tank(0, 0, 200, 300),
  ]
}

// A tank of 14,726 L in a floor of 12 × 5 m. It's centered this far east, and may be on a plinth.
pub fn long_bund(things: [Item], east: Int = 200) -> List<Item> {
  bund(0, 0, 1_200, 500, 50) + things + [named("T", tank(east - 125, 125, 250, 300))]
}

// An L-shaped bund, whose six outer walls come first. The sixth is low, and is a divider too.
pub fn l_shaped_bund() -> List<Item> {
  [
    block(:wall, -20, -20, 1_460, 20, 100),
    block(:wall, -20, -20, 20, 860, 100),
    block(:wall, 1_420, -20, 20, 440, 100),
    block(:wall, 400, 400, 1_040, 20, 100),
    block(:wall, -20, 820, 440, 20, 100),
    named("Low", block(:wall, 400, -20, 20, 860, 20)),
    block(:wall, -20, 400, 440, 20, 100),
    named("T", tank(100, 100, 200, 300)),
  ]
}

// The yard's high walls are outer walls too, and one of its low ones runs on under the spill.
pub fn low_wall_under_spill(plinth_height: Int, tank_height: Int) -> Yard {
  yard_of([
    block(:wall, -20, -20, 440, 20, 100),
    block(:wall, -20, 400, 440, 20, 100),
    block(:wall, -20, -20, 20, 440, 100),
    block(:wall, 400, -20, 20, 140, 100),
    block(:wall, 400, 120, 20, 260, 90),
    block(:wall, 400, 380, 20, 40, 100),
    block(:wall, 200, 80, 440, 20, 15),
    block(:wall, 420, 400, 220, 20, 1),
    block(:wall, 620, 80, 20, 340, 15),
    block(:plinth, 420, 100, 200, 290, plinth_height),
    tank(0, 200, 200, tank_height),
  ])
}

// The big tank has 9,424 L, and spills west, from B into A. Its bund is 24 m², less 80 L for the
// divider, and two of its walls are low. The small one has 2,356 L, in a bund of 4 m².
pub fn two_leaky_bunds() -> Yard {
  var walls = bund(0, 0, 600, 400, 90) + [block(:wall, 380, 0, 20, 400, 10)]
  (walls[2].height, walls[3].height) = (20, 30)
  tanks = [
    Item { ..tank(1_000, 0, 100, 300), name: "Small" },
    Item { ..tank(400, 0, 200, 300), name: "Big" },
  ]
  yard_of(tanks + walls + bund(1_000, 0, 200, 200, 50))
}
