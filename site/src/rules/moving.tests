import random { Rng }
import ./adding { sketch, with_added }
import ./helpers { block, bund, floors, tank, yard_of }
import ./item { site }
import ./layout { Layout }
import ./measure { with_measure }
import ./network { outside }

test "moving an outer wall stretches the walls that end at it" {
  yard = yard_of(bund(0, 0, 600, 400, 50) + [block(:wall, 200, 0, 20, 400, 30)])
  expect floors(moved(yard, yard.items[0], 0, -100)) == [200 * 500, 380 * 500]
  expect floors(moved(yard, yard.items[1], 0, -100)) == [200 * 300, 380 * 300]
  expect floors(moved(yard, yard.items[2], -100, 0)) == [300 * 400, 380 * 400]
  expect floors(moved(yard, yard.items[3], 100, 0)) == [200 * 400, 480 * 400]
}

test "a divider slides along the walls that run past it" {
  yard = yard_of(bund(0, 0, 600, 400, 50) + [block(:wall, 200, -20, 20, 440, 30)])
  after = moved(yard, yard.items[4], 100, 0)
  expect floors(after) == [300 * 400, 280 * 400] and after.items[..4] == yard.items[..4]
}

test "a wall that's built in two lengths moves as one" {
  north = [block(:wall, -20, -20, 300, 20, 50), block(:wall, 280, -20, 340, 20, 70)]
  yard = yard_of(north + bund(0, 0, 600, 400, 50)[1..])
  expect floors(moved(yard, yard.items[0], 0, -100)) == [600 * 500]
}

test "a wall can't be pushed through a tank, or shrink its neighbors to nothing" {
  yard = yard_of(bund(0, 0, 600, 400, 50) + [tank(300, 0, 200, 300)])
  expect moved(yard, yard.items[3], -110, 0) fails Refusal.clash(_, _)
  expect moved(yard, yard.items[3], -630, 0) fails Refusal.flawed(_, :too_short)
}

test "a plinth carries its tank, but a tank leaves its plinth behind" {
  yard = yard_of([block(:plinth, 0, 0, 200, 200, 30), tank(50, 50, 100, 300)])
  expect moved(yard, yard.items[0], 500, 0).items.map(it => it.rect.x) == [500, 550]
  expect moved(yard, yard.items[1], 500, 0).items.map(it => it.rect.x) == [0, 550]
}

test "a wall that's been made thinner still takes its corners with it" {
  yard = yard_of(bund(0, 0, 600, 400, 50))
  thinned = with_measure(yard, yard.items[3], :thickness, 15)
  expect floors(moved(thinned, thinned.items[3], 100, 0)) == [700 * 400]
}

test "making a bund smaller doesn't open the one that shares its wall" {
  annex = bund(620, 100, 300, 200, 50)
  yard = yard_of(bund(0, 0, 600, 400, 50) + annex[..2] + annex[3..])
  expect floors(moved(yard, yard.items[0], 0, 200)) == [300 * 200, 600 * 200]
}

test "a wall that's made thinner stays joined to one that ends at its face" {
  yard = yard_of(bund(0, 0, 600, 400, 50) + [block(:wall, 200, 0, 20, 400, 30)])
  expect floors(with_measure(yard, yard.items[0], :thickness, 15)) == [200 * 405, 380 * 405]
}

test "a divider that slides on to the next length of a wall stretches neither" {
  north = [block(:wall, -20, -20, 300, 20, 50), block(:wall, 280, -20, 340, 20, 70)]
  yard = yard_of(north + bund(0, 0, 600, 400, 50)[1..] + [block(:wall, 100, -20, 20, 440, 30)])
  expect moved(yard, yard.items[5], 300, 0).items[..5] == yard.items[..5]
}

// Bunds of a few sizes, drawn with the tool, so that they cross, nest and share walls.
fn drawn_bunds(seed: Int) -> Yard {
  var rng = random.new(seed), yard = Yard.empty()
  for _ in 0..=rng.below(4) {
    (x, y) = (rng.below(4) * 200, rng.below(4) * 200)
    to = (x + rng.between(1, 3) * 200, y + rng.between(1, 3) * 200)
    yard = with_added(yard, sketch(yard, :bund, (x, y), to))
  }

  yard
}

// Moves a wall sideways, or changes its thickness. It's none if that's refused.
fn after_an_edit(edit rng: Rng, yard: Yard, wall: Item) -> Yard? {
  shift = rng.between(-60, 60) * 5
  (if rng.chance(0.4) {
    with_measure(yard, wall, :thickness, rng.between(5, 40))
  } else if runs_east(wall) {
    moved(yard, wall, 0, shift)
  } else {
    moved(yard, wall, shift, 0)
  }) catch _ {
    return none
  }
}

// Points all over the bunds' floors.
fn sheltered(yard: Yard) -> List<Rect> {
  layout = Layout(yard)
  cells = layout.floors[1..].flat_map(it => it).map(cell => layout.grid.rect_of(cell))
  cells.map(it => Rect { ..it, width: 1, depth: 1 })
}

test "moving or thinning a wall opens no ground to the outside, but what it passes over" (
  seed: Int,
) {
  var rng = random.new(seed), yard = drawn_bunds(seed)
  for _ in 0..8 {
    at = rng.below(yard.items.size)
    after = after_an_edit(edit rng, yard, yard.items[at]) else continue
    span = rect.around([yard.items[at].rect, after.items[at].rect]) else panic("no wall")
    path = if runs_east(yard.items[at]) {
      Rect { ..span, x: site.x, width: site.width }
    } else {
      Rect { ..span, y: site.y, depth: site.depth }
    }

    layout = Layout(after)
    for point in sheltered(yard).filter(it => not it.overlaps(path.grown(40))) {
      expect not layout.floors[outside].has(layout.grid.cell_at(point.x, point.y))
    }

    yard = after
  }
}
