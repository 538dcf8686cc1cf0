// Compares the design check of drawn yards with a plain model of the rule, and tries its heights.
import random
import ./design { Design, Finding }
import ./enclosure { enclosures }
import ./figures { Figures }
import ./flood { Depths, Ground, filled_to, with_dry }
import ./helpers { design_of, with_heights, with_only, yard_of }
import ./item { Item, max_height }
import ./layout { Layout }
import ./network { Sill }
import ./remedy { Remedy }
import ./samples { l_shaped_bund }
import ./survey { Survey }
import ./yard { Yard }
import ./yards { drawn_yard, obstructed_yard, patchwork_yard }

// The walls are multiples of 10 cm high, and so is the freeboard often, so that ways out tie. The
// tanks are cut short in half of the yards, so that some bunds pass. Half of the yards have tanks
// that are out of service.
fn yard_with_figures(seed: Int) -> Yard {
  var rng = random.new(seed)
  yard = each(drawn_yard(seed), patchwork_yard(seed), obstructed_yard(seed))
  shrink = [1, 10][rng.below(2)]
  share_ticked = [0.0, 0.4][rng.below(2)]
  items = yard.items.map(it => if it.kind == :tank {
    Item { ..it, height: it.height / shrink, is_out_of_service: rng.chance(share_ticked) }
  } else {
    it
  })

  Yard.of(items).with_figures(Figures {
    one_tank: [100, 100, 110, 200][rng.below(4)],
    all_tanks: [0, 25, 100][rng.below(3)],
    rain: [0, 0, 33, 150, 280, 500][rng.below(6)],
    freeboard: [0, 0, 7, 10, 10, 20, 30][rng.below(7)],
  })
}

// Each set of walls that touch one another, standing by itself.
fn rings(yard: Yard) -> List<Ground> {
  var groups = List<List<Item>>()
  for wall in yard.all(:wall) {
    met = groups.filter(group => group.any(it => it.rect.touches(wall.rect)))
    groups.retain(group => not met.has(group))
    groups.push(met.flat_map(it => it) + [wall])
  }

  groups.map(walls => Ground(Yard.of(walls)))
}

fn innermost(all: [Ground], tank: Item) -> Ground? {
  all.filter(it => it.bay_of(tank) != 0).min_by(ring => ring.bays.count(it => it != 0))
}

// The least room after rain, in liters, over every choice at every tie.
fn least_left(
  ground: Ground,
  sills: [Sill],
  figures: Figures,
  tank: Item,
  depths: Depths,
  edit tried: Set<List<(Int, Int)>>,
) -> Int {
  state = depths.map((bay, depth) => (bay, depth)).sorted()
  if tried.has(state) { return Int.max_value() }
  tried.add(state)
  ways = sills
    .filter(sill => depths.has(sill.a) != depths.has(sill.b))
    .map(
      sill => (
        if sill.a == 0 { max(0, sill.height - figures.freeboard) } else { Int(sill.height) },
        if depths.has(sill.a) { sill.b } else { sill.a },
      )
    )

  (lowest, _) = ways.min() else panic("no walls")
  filled = filled_to(depths, lowest)
  var least = Int.max_value()
  for (_, next) in ways.filter(it => it.0 == lowest) {
    least = min(
      least,
      if next == 0 {
        // A millimeter of rain on a square is a liter.
        ground.stored(tank, filled)
          - figures.rain * ground.rain_bays().count(it => filled.has(it else 0))
      } else {
        least_left(ground, sills, figures, tank, with_dry(filled, next), edit tried)
      },
    )
  }

  least
}

fn joined_to(sills: [Sill], start: Int) -> Set<Int> {
  var bays = Set.of([start])
  while sills.first_where(it => it.a != 0 and bays.has(it.a) != bays.has(it.b)) is some(sill) {
    bays.add(sill.a)
    bays.add(sill.b)
  }

  bays
}

// It's none for a tank in no bund. The sills are the survey's, which leaks.tests checks.
fn modeled_spare(yard: Yard, all: [Ground], tank: Item) -> Int? {
  ring = try innermost(all, tank)
  alone = Yard.of(yard.items.filter(it => ring.yard.items.has(it) or ring.is_around(it)))
  (ground, sills) = (Ground(alone), copy Survey(alone).terrain.network.sills)
  bays = joined_to(sills, ground.bay_of(tank))
  sizes = alone.all(:tank)
    .filter(it => not it.is_out_of_service)
    .filter(it => innermost(all, it) == ring and bays.has(ground.bay_of(it)))
    .map(it => Item { ..it, percent_full: 100 }.contents())
  own = Item { ..tank, percent_full: 100 }.contents()
  figures = yard.figures
  leak = max(own * figures.one_tank, sizes.filter(it => it <= own).sum() * figures.all_tanks)
  var tried = Set<List<(Int, Int)>>()
  start = with_dry(Depths(), ground.bay_of(tank))
  least_left(ground, sills, figures, tank, start, edit tried) - (leak + 99) / 100
}

test "each tank has to spare, or is short by, just what the model says" (seed: Int) {
  set_time_limit(2m)
  yard = yard_with_figures(seed)
  (design, all) = (design_of(yard), rings(yard))
  outcomes = design.findings.flat_map(it => it.outcomes)
  named = outcomes.map(it => it.tank) + design.loose + design.out_of_service
  expect named.sorted_by(it => it.id) == yard.all(:tank)
  expect named.all(it => it.is_out_of_service == design.out_of_service.has(it))
  for outcome in outcomes {
    expect modeled_spare(yard, all, outcome.tank) == outcome.rating.spare()
  }

  for tank in design.loose { expect innermost(all, tank) is none }
}

test "a tank has no more room than in today's leak, so none in a bund that passes loses any" (
  seed: Int,
) {
  yard = yard_with_figures(seed)
  trials = Survey(yard).trials
  for finding in design_of(yard).findings {
    for outcome in finding.outcomes {
      trial = trials.first_where(it => it.tank == outcome.tank) else panic("it wasn't tried")
      today = trial.leak.liters - trial.spill.escaped + trial.spare
      expect outcome.rating.room - outcome.rating.rain <= today
      expect finding.spare() < 0 or trial.spill.escaped == 0
    }
  }
}

test "no tank loses a liter from a bund that passes, even if it's out of service" (seed: Int) {
  yard = yard_with_figures(seed)
  passing = design_of(yard).findings
    .filter(it => it.spare() >= 0)
    .flat_map(it => it.enclosure.basins_in_yard)
  expect Survey(yard).trials.all(it => it.spill.escaped == 0 or not passing.has(it.leak.basin))
}

test "the check never passes while a tank would lose a liter, however many are ticked" (seed: Int) {
  drawn = yard_with_figures(seed)
  ticked = drawn.with_items(drawn.items.map(it => Item { ..it, is_out_of_service: true }))
  for yard in [drawn, ticked] {
    survey = Survey(yard)
    expect not Design(yard, survey).passes() or survey.trials.all(it => it.spill.escaped == 0)
  }
}

test "a tick never leaves a bund with less to spare" (seed: Int) {
  yard = yard_with_figures(seed)
  unticked =
    design_of(yard.with_items(yard.items.map(it => Item { ..it, is_out_of_service: false })))
  for finding in design_of(yard).findings {
    before = unticked.findings.first_where(
      it => it.enclosure.basins_in_yard == finding.enclosure.basins_in_yard
    )
    expect before is some(it) and it.spare() <= finding.spare()
  }
}

test "plinths and pumps never change which tanks share a bund" (seed: Int) {
  yard = obstructed_yard(seed)
  bare = Yard.of(yard.items.filter(it => it.kind is :wall | :tank))
  expect enclosures(yard, Layout(yard)).map(it => it.tanks)
    == enclosures(bare, Layout(bare)).map(it => it.tanks)
}

test "the figures change no leak" (seed: Int) {
  yard = yard_with_figures(seed)
  expect Survey(yard) == Survey(Yard.of(yard.items))
}

// Whether all of a bund's tanks pass when the whole yard is checked again, with its walls changed.
fn passes_with(yard: Yard, finding: Finding, fix: Remedy, change: fn(Int) -> Int) -> Bool {
  design_of(with_heights(yard, fix.walls, change)).findings
    .filter(it => it.enclosure.tanks.any(tank => finding.enclosure.tanks.has(tank)))
    .all(it => it.spare() >= 0)
}

fn check_heights(yard: Yard, heights: [Int]) {
  for finding in design_of(yard).findings {
    (fix, is_cut) = match finding.need {
      :cut_to(found) => (found, true)
      :raise_to(found) => (found, false)
      :out_of_reach => continue
    }

    less = fix.height - 1
    expect less == 0
      or if is_cut {
        not (passes_with(yard, finding, fix, it => min(it, less))
          and passes_with(yard, finding, fix, _ => less))
      } else {
        not passes_with(yard, finding, fix, it => max(it, less))
      }

    for height in ([fix.height] + heights).filter(it => fix.height <= it <= max_height) {
      expect passes_with(yard, finding, fix, it => max(it, height))
      expect finding.spare() < 0 or passes_with(yard, finding, fix, it => min(it, height))
      expect not is_cut or passes_with(yard, finding, fix, _ => height)
    }
  }
}

test "a bund passes at its height and above it, but not a centimeter under it" (
  seed: Int,
  other: u8,
) {
  set_time_limit(2m)
  yard = yard_with_figures(seed)
  ties = List.filled_by(6, it => 10 + 10 * it + yard.figures.freeboard)
  check_heights(yard, ties + [Int(other), max_height])
}

test "an L-shaped bund whose low outer wall is a divider passes from its height up, and not under" (
  low: u8,
  divider: u8,
  other: u8,
) {
  set_time_limit(2m)
  var items = l_shaped_bund()
  (items[5].height, items[6].height) = (1 + low % 40, 1 + divider % 120)
  check_heights(yard_of(items), [Int(other), items[6].height + 10])
}

// Without those walls more floor is rained on, so this has no rain.
test "unless the inner walls are said to stay, a height that's cut down to passes without them" (
  seed: Int,
) {
  set_time_limit(2m)
  drawn = yard_with_figures(seed)
  yard = drawn.with_figures(Figures { ..drawn.figures, rain: 0 })
  for finding in design_of(yard).findings {
    :cut_to(fix) = finding.need else continue
    if fix.staying.inner { continue }
    outcomes =
      design_of(with_only(yard, fix.walls, fix.height)).findings.flat_map(it => it.outcomes)
    for own in finding.outcomes {
      expect outcomes.any(it => it.tank == own.tank and it.rating.room >= own.test.liters)
    }
  }
}
