// Compares the survey with a plain model, which floods a yard square by square and knows nothing
// of compartments or sills.
import ./helpers { block, bund, tank, yard_of }
import ./item { Item, Kind }
import ./rect { Rect }
import ./remedy { Remedy, remedies }
import ./survey { Survey }
import ./yard { Yard }

const square = 20
const squares = 16
const floor = Rect { x: 0, y: 0, width: squares * square, depth: squares * square }

type Square = Int where 0 <= it < squares
type Step = Int where 1 <= it <= 8

data Divider { runs_east: Bool, position: Square, short_by: Square?, height: Step }
data Thing { x: Square, y: Square, size: Step, height: Step, is_tank: Bool }

fn divider_item(divider: Divider) -> Item {
  (at, length) = (divider.position * square, (squares + 1 - (divider.short_by else 0)) * square)
  height = divider.height * 10 + 5
  if divider.runs_east {
    block(:wall, -square, at, length, square, height)
  } else {
    block(:wall, at, -square, square, length, height)
  }
}

fn thing_item(thing: Thing) -> Item {
  (x, y, size) = (thing.x * square, thing.y * square, thing.size * square)
  if thing.is_tank { return tank(x, y, size, thing.height * 90) }
  block(:plinth, x, y, size, size, thing.height * 10)
}

fn yard_with(dividers: [Divider], things: [Thing], outer: Step) -> Yard {
  var items = bund(0, 0, floor.width, floor.depth, outer * 10) + dividers.map(divider_item)
  for item in things.map(thing_item) {
    if floor.contains(item.rect) and not items.any(it => it.clashes_with(item)) { items.push(item) }
  }

  yard_of(items)
}

// Plinths and pumps run across the floor until they meet something. A plinth may carry a pump from
// side to side, and a tank.
data Strip { runs_east: Bool, x: Square, y: Square, height: Step, load: Load }

type Load = bare | is_a_pump | pump(Step) | tank(Step) | both(Step)

fn with_strips(yard: Yard, strips: [Strip]) -> Yard {
  var items = copy yard.items
  for strip in strips {
    Strip { runs_east, x, y, height, load } = strip
    kind = if load == :is_a_pump { Kind.pump } else { :plinth }
    var piece = block(kind, x * square, y * square, 2 * square, 2 * square, height * 10)
    if not has_room(items, piece) { continue }
    for toward in [-1, 1] {
      while has_room(items, longer(piece, runs_east, toward)) {
        piece = longer(piece, runs_east, toward)
      }
    }

    items.push(piece)
    if load is :pump(step) | :both(step) {
      items.push(Item {
        ..piece,
        kind: :pump,
        rect: across(piece.rect, runs_east),
        height: step * 10,
      })
    }

    if load is :tank(step) | :both(step) {
      items.push(tank(piece.rect.x, piece.rect.y, square, step * 350))
    }
  }

  yard_of(items)
}

fn has_room(items: [Item], item: Item) -> Bool {
  floor.contains(item.rect) and not items.any(it => it.rect.overlaps(item.rect))
}

fn longer(item: Item, runs_east: Bool, toward: Int) -> Item {
  (dx, dy) = if runs_east { (toward * square, 0) } else { (0, toward * square) }
  Item { ..item, rect: rect.around([item.rect, item.rect.moved(dx, dy)]) else panic("no rects") }
}

// It's the south or the east half of a strip.
fn across(strip: Rect, runs_east: Bool) -> Rect {
  strip.shared_with(if runs_east { strip.moved(0, square) } else { strip.moved(square, 0) })
}

type At = (Int, Int)

fn square_under(item: Item) -> At {
  Rect { x, y, width, depth } = item.rect
  ((x + width / 2) / square, (y + depth / 2) / square)
}

fn beside(at: At) -> List<At> {
  (x, y) = at
  [(x - 1, y), (x + 1, y), (x, y - 1), (x, y + 1)]
}

fn rect_of(at: At) -> Rect {
  Rect { x: at.0 * square, y: at.1 * square, width: square, depth: square }
}

fn things_on(yard: Yard, at: At) -> List<Item> {
  yard.items.filter(it => it.kind != :tank and it.rect.overlaps(rect_of(at)))
}

// Walls, plinths and pumps are all solid.
fn top_of(yard: Yard, at: At) -> Int {
  things_on(yard, at).map(it => yard.base_of(it) + it.height).max() else 0
}

// The liters that fit below the outer wall's top, for a spill that starts on a square. It's none if
// the spill never gets to that wall.
fn capacity_from(yard: Yard, failed: Item, start: At, brim: Int) -> F64? {
  var wet = Set.of([start]), stack: List<At> = [start]
  var cubic_cm = 0.0, is_at_edge = false
  while stack.pop() is some(at) {
    cubic_cm += F64(square * square * (brim - top_of(yard, at)))
    for next in beside(at) {
      top = top_of(yard, next)
      if top == brim and not floor.contains(rect_of(next)) { is_at_edge = true }
      if top < brim and not wet.has(next) {
        wet.add(next)
        stack.push(next)
      }
    }
  }

  for item in yard.all(:tank) {
    if item.id == failed.id or not wet.has(square_under(item)) { continue }
    area = F64(item.rect.area()) * 3.14159265 / 4.0
    cubic_cm -= area * F64((brim - yard.base_of(item)).clamp(0, item.height))
  }

  if is_at_edge { cubic_cm / 1_000.0 } else { none }
}

// The squares that a leak runs down over from this one, as far as the first that are below the
// brim.
fn runs_over(yard: Yard, start: At, brim: Int, over_dividers: Bool) -> List<At> {
  var passed = Set.of([start]), stack: List<At> = [start]
  while stack.pop() is some(at) {
    if top_of(yard, at) < brim { continue }
    for next in beside(at).filter(it => floor.contains(rect_of(it))) {
      is_wall = things_on(yard, next).any(it => it.kind == :wall)
      if passed.has(next) or top_of(yard, next) > top_of(yard, at) { continue }
      if is_wall and not over_dividers { continue }
      passed.add(next)
      stack.push(next)
    }
  }

  passed.keys()
}

// The room on each side that a leak can run down to. A hollow that's above the brim has none, if
// the outer wall is beside it.
fn capacities(yard: Yard, failed: Item, brim: Int, over_dividers: Bool) -> List<F64?> {
  var found = List<F64?>(), is_done = Set<At>()
  for at in runs_over(yard, square_under(failed), brim, over_dividers) {
    if top_of(yard, at) < brim {
      found.push(capacity_from(yard, failed, at, brim))
      continue
    }

    if is_done.has(at) or things_on(yard, at).any(it => it.kind == :wall) { continue }
    onward = runs_over(yard, at, brim, false)
    flat = onward.filter(it => top_of(yard, it) == top_of(yard, at))
    if flat.size < onward.size { continue }
    for it in flat { is_done.add(it) }
    is_at_edge =
      flat.flat_map(beside).any(it => not floor.contains(rect_of(it)) and top_of(yard, it) == brim)
    found.push(if is_at_edge { 0.0 } else { none })
  }

  found
}

fn check_losses(yard: Yard, brim: Int) {
  for trial in Survey(yard).trials {
    sides = capacities(yard, trial.tank, brim, false)
    farther = capacities(yard, trial.tank, brim, true)
    if farther.has(none) { continue }
    room = F64(trial.tank.contents() - trial.spill.escaped + trial.spare)

    // The leak takes the worse side, unless it's worse still beyond a divider that the plinth
    // hides. The survey rounds down, by up to a liter for the tank and for each compartment.
    expect sides.all(side => side is some(liters) and room <= liters + 0.1)
    expect farther.any(
      side => side is some(liters)
        and liters - F64(trial.spill.held.size + 1) < room <= liters + 0.1
    )
    expect trial.spill.escaped == 0 or trial.spare == 0
  }
}

test "each tank loses what a flood of small squares says" (
  dividers: [Divider; 4],
  things: [Thing; 6],
  outer: Step,
) {
  check_losses(yard_with(dividers, things, outer), outer * 10)
}

test "each tank loses what a flood of small squares says, with plinths and pumps across the floor" (
  dividers: [Divider; 1],
  things: [Thing; 3],
  strips: [Strip; 4],
  outer: Step,
) {
  set_time_limit(2m)
  check_losses(with_strips(yard_with(dividers, things, outer), strips), outer * 10)
}

test "a leak can run along a pump, into a hollow that's as high as the outer wall" {
  strips = [
    Strip { runs_east: true, x: 0, y: 0, height: 1, load: :pump(1) },
    Strip { runs_east: false, x: 0, y: 2, height: 2, load: :both(1) },
  ]
  yard = with_strips(yard_with([], [], 1), strips)
  expect Survey(yard).trials.map(it => it.leak.liters - it.spill.escaped + it.spare) == [0]
  check_losses(yard, 10)
}

fn escaped_after(fix: Remedy, yard: Yard, tank_id: Int) -> Int? {
  trials = Survey(Yard.of(fix.applied_to(yard))).trials
  trials.first_where(trial => trial.tank.id == tank_id)?.spill.escaped
}

test "walls that are raised as advised hold the tank, and a centimeter less wouldn't" (
  dividers: [Divider; 4],
  things: [Thing; 6],
  outer: Step,
) {
  yard = yard_with(dividers, things, outer)
  survey = Survey(yard)
  fixes = remedies(yard, survey)
  for at, trial in survey.trials {
    if trial.spill.escaped == 0 { continue }
    fix = fixes[at] else panic("no remedy")
    expect escaped_after(fix, yard, trial.tank.id) == 0
    expect escaped_after(Remedy { ..fix, height: fix.height - 1 }, yard, trial.tank.id) != 0
  }
}
