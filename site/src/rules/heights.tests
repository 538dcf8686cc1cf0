// Tries the advised wall heights on drawn yards, by rebuilding the whole yard and surveying it
// again.
import ./flood { Ground }
import ./helpers { block, bund, tank, with_heights, with_only, yard_of }
import ./item { Item, max_height }
import ./remedy { Cut, Remedy, deepest_cut, remedies }
import ./samples { low_wall_under_spill }
import ./survey { Survey, Trial }
import ./yard { Yard }
import ./yards { drawn_yard, obstructed_yard, patchwork_yard }

data Advice { trial: Trial, fix: Remedy }

// Every tank that gets out of a bund should get a height.
fn advice_for(yard: Yard) -> List<Advice> {
  survey = Survey(yard)
  fixes = remedies(yard, survey)
  var found = List<Advice>()
  for at, trial in survey.trials {
    fix = fixes[at]
    expect (fix is none) == (trial.leak.basin == 0 or trial.spill.escaped == 0)
    if fix is some(it) { found.push(Advice { trial, fix: it }) }
  }

  found
}

fn loses_at(yard: Yard, advice: Advice, height: Int) -> Bool {
  raised = with_heights(yard, advice.fix.walls, it => max(it, height))
  Survey(raised).trials.any(it => it.tank.id == advice.trial.tank.id and it.spill.escaped > 0)
}

test "walls that are raised as advised hold, and a centimeter less wouldn't" (seed: Int) {
  yard = each(drawn_yard(seed), obstructed_yard(seed))
  for advice in advice_for(yard) {
    height = advice.fix.height
    expect not loses_at(yard, advice, height)
    expect height == 1 or loses_at(yard, advice, height - 1)
  }
}

test "a margin on top of the advised height never lets the tank out" (seed: Int, margin: u8) {
  yard = each(drawn_yard(seed), obstructed_yard(seed))
  for advice in advice_for(yard) {
    // Every wall in these yards is a multiple of 10 cm high.
    for height in [advice.fix.height + margin, 10, 11, 20, 21, 30, 31, 40, 41, 50, 51, 60, 61] {
      if advice.fix.height < height <= max_height { expect not loses_at(yard, advice, height) }
    }
  }
}

test "a tank gets the height that it would if no other tank leaked" (seed: Int) {
  yard = each(drawn_yard(seed), patchwork_yard(seed))
  for advice in advice_for(yard) {
    items = yard.items.map(it => if it == advice.trial.tank {
      it
    } else {
      Item { ..it, percent_full: 0 }
    })

    expect advice_for(Yard.of(items)).map(it => it.fix) == [advice.fix]
  }
}

// Drains each tank that would escape until it's held, with up to a third of its room to spare.
fn all_held(yard: Yard) -> Yard {
  var items = copy yard.items
  for trial in Survey(yard).trials.filter(it => it.spill.escaped > 0) {
    percent =
      trial.tank.percent_full * (trial.leak.liters - trial.spill.escaped) / trial.leak.liters
    for edit item in items {
      if item.id == trial.tank.id { item.percent_full = percent * (9 - item.id % 4) / 9 }
    }
  }

  Yard.of(items)
}

fn worst_when_cut(yard: Yard, walls: [Int], height: Int) -> Trial {
  Survey(with_heights(yard, walls, it => min(it, height))).trials[0]
}

fn holds_when_built(yard: Yard, walls: [Int], height: Int) -> Bool {
  Survey(with_heights(yard, walls, _ => height)).trials[0].spill.escaped == 0
}

fn check_cut(yard: Yard) {
  survey = Survey(yard)
  expect survey.trials.all(it => it.spill.escaped == 0)
  cut = deepest_cut(yard, survey)
  expect (cut is none) == survey.trials.all(it => it.leak.liters == 0)
  Cut { height, walls, set_by, staying, .. } = cut else return
  expect holds_when_built(yard, walls.filter(it => not staying.lower.has(it)), height)
  expect staying.lower.is_empty() == holds_when_built(yard, walls, height)
  highest = yard.all(:wall).map(it => it.height).max() else panic("no walls")
  for tried in height..=highest { expect worst_when_cut(yard, walls, tried).spill.escaped == 0 }
  if height == 1 {
    expect set_by is none
  } else {
    worst = worst_when_cut(yard, walls, height - 1)
    expect worst.spill.escaped > 0 and set_by == worst.tank
  }
}

test "when all are held, no tank gets out at the height given or any above it" (seed: Int) {
  set_time_limit(2m)
  check_cut(all_held(each(drawn_yard(seed), patchwork_yard(seed), obstructed_yard(seed))))
}

test "unless the inner walls are said to stay, the outer ones hold their tanks without them" (
  seed: Int,
) {
  yard = all_held(each(drawn_yard(seed), patchwork_yard(seed)))
  cut = deepest_cut(yard, Survey(yard)) else return
  if cut.staying.inner or not cut.staying.lower.is_empty() { return }
  for trial in Survey(with_only(yard, cut.walls, cut.height)).trials {
    expect trial.leak.basin == 0 or trial.spill.escaped == 0
  }
}

test "inner walls are said to stay if they turn a leak aside, though it gets no deeper" {
  // A wall that's drawn over an outer one keeps the leak from it, and sends it over another.
  yard = all_held(drawn_yard(43_622_337_291))
  expect deepest_cut(yard, Survey(yard))?.staying.inner == true
}

type PlinthHeight = Int where 1 <= it <= 89
type TankHeight = Int where 400 <= it <= 460

// A wall that plugs a gap in the outer bund runs on into the inner one, where the spill covers it.
// The higher it's left, the less room there is, until the overflow is above the plinth next door.
fn submerged_outer_wall(plinth_height: Int, tank_height: Int) -> Yard {
  var inner = bund(0, 0, 400, 400, 100)
  inner[3].height = 90
  yard_of(
    inner + bund(-20, -20, 640, 440, 200)[1..] + [
      block(:wall, -40, -40, 290, 20, 200),
      block(:wall, 250, -40, 100, 340, 200),
      block(:wall, 350, -40, 290, 20, 200),
      block(:plinth, 420, 0, 200, 400, plinth_height),
      tank(0, 0, 200, tank_height),
    ]
  )
}

test "no tank gets out at or above the height given, though an outer wall is under the spill" (
  plinth_height: PlinthHeight,
  tank_height: TankHeight,
) {
  set_time_limit(2m)
  check_cut(submerged_outer_wall(plinth_height, tank_height))
}

test "a tank that's held at 0.26 m and at 0.32 m, but not between them, needs 0.32 m" {
  yard = submerged_outer_wall(30, 440)
  expect deepest_cut(yard, Survey(yard))?.height == 32
}

test "a tank that escapes, and is held at 0.09 m but not at 0.25 m, needs 0.31 m" {
  yard = low_wall_under_spill(30, 457)
  [advice] = advice_for(yard) else panic("no advice")
  expect (advice.trial.spill.escaped, advice.fix.height) == (16, 31)
  expect not loses_at(yard, advice, 9) and loses_at(yard, advice, 25)
}

test "a tank that escapes is held at every centimeter from its height up" {
  set_time_limit(2m)
  yard = low_wall_under_spill(each(20, 30, 60), each(452..=462))
  for advice in advice_for(yard) {
    expect loses_at(yard, advice, advice.fix.height - 1)
    for height in advice.fix.height..=102 { expect not loses_at(yard, advice, height) }
  }
}

// How many squares of the yard's floors these walls would keep from the outside.
fn floor_inside(ground: Ground, walls: [Item]) -> Int {
  bays = Ground(Yard.of(walls)).bays
  List.filled_by(bays.size, at => ground.tops[at] == 0 and bays[at] != 0).count(it => it)
}

fn check_outer(yard: Yard, failed: Item, ids: [Int]) {
  ground = Ground(yard)
  walls = yard.items.filter(it => ids.has(it.id))
  expect walls.all(it => it.kind == :wall) and Ground(Yard.of(walls)).bay_of(failed) != 0
  enclosed = floor_inside(ground, walls)
  for wall in walls {
    expect floor_inside(ground, walls.filter(it => it != wall)) < enclosed
  }
}

test "the outer walls close the tank in by themselves, and it takes all of them" (seed: Int) {
  yard = drawn_yard(seed)
  for advice in advice_for(yard) { check_outer(yard, advice.trial.tank, advice.fix.walls) }

  held = all_held(yard)
  survey = Survey(held)
  if deepest_cut(held, survey) is some(cut) { check_outer(held, survey.trials[0].tank, cut.walls) }
}
