// Tries the advised wall heights on drawn yards, by rebuilding the whole yard and surveying it
// again.
import ./flood { Ground }
import ./item { Item, max_height }
import ./remedy { Remedy, remedy }
import ./survey { Survey, Trial }
import ./yard { Yard }
import ./yards { drawn_yard }

data Advice { trial: Trial, fix: Remedy }

// Every tank that has something in it and a bund around it should get a height.
fn advice_for(yard: Yard) -> List<Advice> {
  survey = Survey(yard)
  var found = List<Advice>()
  for trial in survey.trials {
    fix = remedy(yard, survey, trial)
    expect (fix is none) == (trial.leak.basin == 0 or trial.tank.contents() == 0)
    if fix is some(it) { found.push(Advice { trial, fix: it }) }
  }

  found
}

fn loses_at(yard: Yard, advice: Advice, height: Int) -> Bool {
  Advice { trial, fix } = advice
  var items = copy yard.items
  for edit item in items {
    is_changed = if trial.spill.escaped > 0 { item.height < height } else { item.height > height }
    if fix.walls.has(item.id) and is_changed { item.height = height }
  }

  Survey(Yard.of(items)).trials.any(it => it.tank.id == trial.tank.id and it.spill.escaped > 0)
}

test "walls that are raised or cut down as advised hold, and a centimeter less wouldn't" (
  seed: Int,
) {
  yard = drawn_yard(seed)
  for advice in advice_for(yard) {
    height = advice.fix.height
    expect not loses_at(yard, advice, height)
    expect height == 1 or loses_at(yard, advice, height - 1)
  }
}

test "a margin on top of the advised height never lets the tank out" (seed: Int, margin: u8) {
  yard = drawn_yard(seed)
  for advice in advice_for(yard) {
    // Every wall in these yards is a multiple of 10 cm high.
    for height in [advice.fix.height + margin, 10, 11, 20, 21, 30, 31, 40, 41, 50, 51, 60, 61] {
      if advice.fix.height < height <= max_height { expect not loses_at(yard, advice, height) }
    }
  }
}

// How many squares of the yard's floors these walls would keep from the outside.
fn floor_inside(ground: Ground, walls: [Item]) -> Int {
  bays = Ground(Yard.of(walls)).bays
  List.filled_by(bays.size, at => ground.tops[at] == 0 and bays[at] != 0).count(it => it)
}

test "the outer walls close the tank in by themselves, and it takes all of them" (seed: Int) {
  yard = drawn_yard(seed)
  ground = Ground(yard)
  for advice in advice_for(yard) {
    tank = advice.trial.tank
    walls = yard.items.filter(it => advice.fix.walls.has(it.id))
    expect walls.all(it => it.kind == :wall) and Ground(Yard.of(walls)).bay_of(tank) != 0
    enclosed = floor_inside(ground, walls)
    for wall in walls {
      expect floor_inside(ground, walls.filter(it => it != wall)) < enclosed
    }
  }
}
