// Compares the survey with a plain model, which floods a yard square by square and knows nothing
// of compartments or sills.
import ./helpers { block, bund, tank, yard_of }
import ./item { Item }
import ./rect { Rect }
import ./remedy { Remedy, remedies }
import ./survey { Survey }
import ./yard { Yard }

const square = 20
const squares = 16

type Square = Int where 0 <= it < squares
type Step = Int where 1 <= it <= 8

data Divider { runs_east: Bool, position: Square, short_by: Square?, height: Step }
data Thing { x: Square, y: Square, size: Step, height: Step, is_tank: Bool }

fn divider_item(divider: Divider) -> Item {
  (at, length) = (divider.position * square, (squares + 1 - (divider.short_by else 0)) * square)
  height = divider.height * 10 + 5
  if divider.runs_east {
    block(:wall, -square, at, length, square, height)
  } else {
    block(:wall, at, -square, square, length, height)
  }
}

fn thing_item(thing: Thing) -> Item {
  (x, y, size) = (thing.x * square, thing.y * square, thing.size * square)
  if thing.is_tank { return tank(x, y, size, thing.height * 90) }
  block(:plinth, x, y, size, size, thing.height * 10)
}

fn yard_with(dividers: [Divider], things: [Thing], outer: Step) -> Yard {
  floor = Rect { x: 0, y: 0, width: squares * square, depth: squares * square }
  var items = bund(0, 0, floor.width, floor.depth, outer * 10) + dividers.map(divider_item)
  for item in things.map(thing_item) {
    if floor.contains(item.rect) and not items.any(it => it.clashes_with(item)) { items.push(item) }
  }

  yard_of(items)
}

fn square_under(item: Item) -> (Int, Int) {
  Rect { x, y, width, depth } = item.rect
  ((x + width / 2) / square, (y + depth / 2) / square)
}

fn wall_top(walls: [Item], at: (Int, Int)) -> Int {
  rect = Rect { x: at.0 * square, y: at.1 * square, width: square, depth: square }
  walls.filter(wall => wall.rect.overlaps(rect)).map(wall => wall.height).max() else 0
}

// The liters that fit below the outer wall's top. It's none if the spill never gets to that wall.
fn model_capacity(yard: Yard, failed: Item, brim: Int) -> F64? {
  walls = yard.all(:wall)
  var wet = Set.of([square_under(failed)]), stack: List<(Int, Int)> = [square_under(failed)]
  var cubic_cm = 0.0, is_at_edge = false
  while stack.pop() is some((x, y)) {
    cubic_cm += F64(square * square * (brim - wall_top(walls, (x, y))))
    for next in [(x - 1, y), (x + 1, y), (x, y - 1), (x, y + 1)] {
      top = wall_top(walls, next)
      if top == brim { is_at_edge = true }
      if top < brim and not wet.has(next) {
        wet.add(next)
        stack.push(next)
      }
    }
  }

  for item in yard.items {
    if item.kind == :wall or item.id == failed.id or not wet.has(square_under(item)) { continue }
    area = F64(item.rect.area()) * (if item.kind == :tank { 3.14159265 / 4.0 } else { 1.0 })
    cubic_cm -= area * F64((brim - yard.base_of(item)).clamp(0, item.height))
  }

  if is_at_edge { cubic_cm / 1_000.0 } else { none }
}

test "each tank loses what a flood of small squares says" (
  dividers: [Divider; 4],
  things: [Thing; 6],
  outer: Step,
) {
  yard = yard_with(dividers, things, outer)
  for trial in Survey(yard).trials {
    capacity = model_capacity(yard, trial.tank, outer * 10) else continue
    room = F64(trial.tank.contents() - trial.spill.escaped + trial.spare)

    // The survey rounds down, by up to a liter for the tank and for each compartment.
    expect capacity - F64(trial.spill.held.size + 1) < room <= capacity + 0.1
    expect trial.spill.escaped == 0 or trial.spare == 0
  }
}

fn escaped_after(fix: Remedy, yard: Yard, tank_id: Int) -> Int? {
  trials = Survey(Yard.of(fix.applied_to(yard))).trials
  trials.first_where(trial => trial.tank.id == tank_id)?.spill.escaped
}

test "walls that are raised as advised hold the tank, and a centimeter less wouldn't" (
  dividers: [Divider; 4],
  things: [Thing; 6],
  outer: Step,
) {
  yard = yard_with(dividers, things, outer)
  survey = Survey(yard)
  fixes = remedies(yard, survey)
  for at, trial in survey.trials {
    if trial.spill.escaped == 0 { continue }
    fix = fixes[at] else panic("no remedy")
    expect escaped_after(fix, yard, trial.tank.id) == 0
    expect escaped_after(Remedy { ..fix, height: fix.height - 1 }, yard, trial.tank.id) != 0
  }
}
