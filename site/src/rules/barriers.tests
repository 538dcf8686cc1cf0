import ./figures { Figures }
import ./helpers { block, bund, design_of, tank, yard_of }
import ./item { Kind }
import ./layout { Layout }
import ./remedy { remedies }
import ./samples { long_bund }
import ./survey { Survey }
import ./yards { obstructed_yard }

fn barrier_count(things: [Item]) -> Int { Layout(yard_of(long_bund(things))).barriers.size }

// T's liters to spare, less those that escape.
fn margin(items: [Item]) -> Int {
  trial = Survey(yard_of(items)).trials[0]
  trial.spare - trial.spill.escaped
}

test "a plinth that liquid can get all around is no barrier, wherever it stands" {
  (x, y) = each((600, 100), (600, 0), (1_000, 0), (1_000, 300))
  plinth = block(:plinth, x, y, 200, 200, 60)
  expect barrier_count([plinth]) == 0
  expect barrier_count([plinth, block(:pump, x + 50, y + 50, 100, 100, 60)]) == 0
  expect barrier_count([plinth, block(:plinth, x - 100, y, 100, 100, 30)]) == 0
}

test "plinths that meet only at a corner hold liquid back, as walls would" {
  gap = each(0, 1)
  things = [block(:plinth, 400, 0, 100, 250, 60), block(:plinth, 500 + gap, 250, 100, 250, 60)]
  expect margin(long_bund(things)) == if gap == 0 { 11_249 - 14_726 } else { 27_499 - 14_726 }
}

test "liquid gets past a tank that touches both walls" {
  // The other tank takes 19.635 m² of the 60.
  expect margin(long_bund([Item { ..tank(400, 0, 500, 100), percent_full: 0 }])) == 20_182 - 14_726
}

test "a pump on a plinth holds liquid back to its own top, and from the plinth beyond it" {
  // The west side has 20 m² × 0.50 m, and 5 m² × 0.20 m on the plinth.
  things = [block(:plinth, 400, 0, 300, 500, 30), block(:pump, 500, 0, 100, 500, 30)]
  expect margin(long_bund(things)) == 10_999 - 14_726
}

test "a ring of pumps in the open keeps its floor dry" {
  ring = bund(620, 120, 200, 200, 60)
  pumps = (
    ring[..2] + ring[2..].map(it => Item { ..it, rect: Rect { ..it.rect, y: 120, depth: 200 } })
  ).map(it => Item { ..it, kind: :pump })
  expect margin(long_bund(pumps)) == 29_999 - 2_880 - 14_726
}

test "the worse side is the one that holds less, whichever is larger" {
  var items = long_bund([block(:plinth, 400, 0, 300, 500, 60)], east: 550)
  items[3].height = 20
  expect margin(items) == 5_000 - 14_726
}

test "a leak on a plinth stays in its bund, inside a site wall too" {
  items = long_bund([block(:plinth, 400, 0, 300, 500, 60)], east: 550)
  yard = yard_of(items + bund(-100, -100, 1_400, 700, 1))
  expect Survey(yard).trials[0].spill.held.max() == 10_000
}

test "the far side of a divider that a plinth hides is one of its sides" {
  // It has 19 m² × 0.50 m, and 1 m² × 0.30 m on the divider.
  things = [block(:plinth, 400, 0, 300, 500, 60), block(:wall, 380, 0, 20, 500, 20)]
  expect margin(long_bund(things, east: 550)) == 9_800 - 14_726
}

test "a plinth keeps a spill from a low outer wall, unless the tank is on it" {
  (east, room) = each((200, 22_499), (1_050, 0))
  var items = long_bund([block(:plinth, 900, 0, 300, 500, 60)], east: east)
  items[3].height = 20
  expect margin(items) == room - 14_726
}

test "a plinth that plugs a gap in a bund, or stands outside a low wall, is no outer wall" {
  var items = long_bund([block(:plinth, 1_200, 0, 100, 500, 60)])
  _ = items.remove(3)
  expect margin(items) == -14_726

  items = long_bund([block(:plinth, 1_220, -20, 100, 540, 60)])
  items[3].height = 20
  expect margin(items) == 11_999 - 14_726
}

test "only walls are raised, even where a plinth is higher than the wall behind it" {
  yard =
    yard_of(bund(0, 0, 500, 500, 20) + [block(:plinth, 400, 0, 100, 500, 30), tank(0, 0, 250, 300)])
  expect remedies(yard, Survey(yard))[0]?.walls == [1, 2, 3, 4]
}

test "a top is told from a compartment, and isn't counted in their lettering" {
  yard =
    yard_of(long_bund([block(:plinth, 400, 0, 300, 500, 20), block(:pump, 400, 0, 100, 500, 40)]))
  (plinth, pump) = (yard.items[4], yard.items[5])
  expect Layout(yard).surfaces
    == [:open_ground, :compartment(1), :top(pump, 60), :top(plinth, 20), :compartment(2)]
}

fn design_sums(kind: Kind, height: Int, east: Int = 400) -> (Int, Int) {
  yard =
    yard_of(long_bund([block(kind, east, 0, 100, 500, height)])).with_figures(Figures { rain: 100 })
  rating = design_of(yard).findings[0].worst().rating
  (rating.room, rating.rain)
}

test "a plinth isn't lowered by the freeboard, and its rain counts once the leak gets onto it" {
  expect design_sums(:plinth, each(45, 60)) == design_sums(:wall, 60)
  expect design_sums(:plinth, 30) == (22_499, 6_000)
}

test "the rain on a plinth along one side of a bund counts, even if the leak stays below it" {
  expect design_sums(:plinth, 60, east: 1_100) == (21_999, 6_000)
}

test "the parts of each thing make up the whole of it" (seed: Int) {
  yard = obstructed_yard(seed)
  solids = Layout(yard).basins.flat_map(it => it.solids)
  for item in yard.items.filter(it => it.kind != :wall) {
    expect solids.filter(it => it.id == item.id).sum(it => it.area) == item.area()
  }
}
