// The height of outer wall that would contain a tank, or all of them.
import ./basin { microns_per_cm }
import ./enclosure { Enclosure }
import ./figures { Figures }
import ./item { Item, max_height }
import ./layout { Layout }
import ./network { Network, outside }
import ./rating { Rating, ratings }
import ./reach { lowered }
import ./rect
import ./reserves { drain_heights, find_reserves }
import ./spill { Leak, capacity, overflow, pour }
import ./survey { Survey, Trial, leak_of }
import ./terrain { Terrain }
import ./yard { Yard }

part rebuild
part sizing
part staying

// `walls` has the ids of the outer walls of the tank's bund.
pub data Remedy { height: Int, walls: List<Int>, staying: Staying }

// How low the outer walls of the worst tank's bund could be, in a yard that holds every tank.
// `set_by` would be the worst case at a centimeter less.
pub data Cut { height: Int, walls: List<Int>, staying: Staying, set_by: Item? }

// Each trial's remedy. That's none if the tank is held or has no bund around it, or if no wall
// could be high enough.
pub fn remedies(yard: Yard, survey: Survey) -> List<Remedy?> {
  claim result.size == survey.trials.size
  claim every at, trial in survey.trials { is_remedy(yard, survey, trial, result[at]) }

  // This runs at every edit. However many tanks leak in a bund, it's laid out once and built once
  // at each height, and no time goes on finding where a leak comes to rest.
  tested claim Layout.new.calls.size
    <= Set.of(
      survey.trials.map(it => survey.terrain.network.bund_around(it.leak.basin).sorted())
    ).size
  tested claim before Bund.at(bund, work, height) { Bund.at(bund, work, height) never called }
  claim pour never called

  var found = List<Remedy?>(), searches = Map<Int, Search>()
  for at, trial in survey.trials {
    invariant found.size == at
    invariant every i in 0..at { is_remedy(yard, survey, survey.trials[i], found[i]) }
    invariant every i, search in searches {
      search.work == :raise
        and search.goal == :held
        and bund_of(yard, survey, i) == search.bund
        and has_walls(yard, search.bund.outer)
    }

    if trial.leak.basin == outside or trial.spill.escaped == 0 {
      found.push(none)
      continue
    }

    first = first_in_bund(survey, trial) else panic("a tank wasn't tried")
    if not searches.has(first) {
      searches[first] = Search(Bund.around(yard, survey, survey.trials[first]), :raise, :held)
    }

    found.push(searches[first].remedy(survey, trial))
  }

  found
}

// Where a tank's bund first comes in the trials.
fn first_in_bund(survey: Survey, trial: Trial) -> Size? {
  basins = survey.terrain.network.bund_around(trial.leak.basin)
  survey.trials.find_where(it => basins.has(it.leak.basin))
}

fn Search.remedy(edit self, survey: Survey, trial: Trial) -> Remedy? {
  proved require @work == :raise and @goal == :held
  claim is_same_search(self, old self) and is_least_raise(@bund, trial.tank, result)

  leak = @bund.leak_of(trial.tank)
  height = try @least_height([leak], 1, max_height)
  Remedy { height, walls: @bund.outer, staying: @bund.staying_for_escape(survey, trial, height) }
}

spec fn is_remedy(yard: Yard, survey: Survey, trial: Trial, found: Remedy?) -> Bool {
  if trial.leak.basin == outside or trial.spill.escaped == 0 { return found is none }
  first = first_in_bund(survey, trial) else return false
  bund = bund_of(yard, survey, first) else return false
  has_walls(yard, bund.outer) and is_least_raise(bund, trial.tank, found)
}

spec fn is_least_raise(bund: Bund, tank: Item, found: Remedy?) -> Bool {
  match found {
    some(fix) => fix.walls == bund.outer
      and 1 <= fix.height <= max_height
      and loss(bund, :raise, tank, fix.height) == 0
      and (fix.height == 1
        or loss(bund, :raise, tank, fix.height - 1) is some(liters) and liters > 0)
      and is_held_at_turns(bund, :raise, tank, fix.height, max_height)
    none => loss(bund, :raise, tank, max_height) is some(liters) and liters > 0
  }
}

// The tank is held at each height in this range that equals a wall's or a barrier's, or is a
// centimeter over it.
spec fn is_held_at_turns(bund: Bund, work: Work, tank: Item, low: Int, high: Int) -> Bool {
  every top in sill_heights(bund) {
    every turn in [top, top + 1] {
      if low <= turn <= high { loss(bund, work, tank, turn) == 0 }
    }
  }
}

spec fn has_walls(yard: Yard, ids: [Int]) -> Bool {
  every id in ids {
    any item in yard.items { item.id == id and item.kind == :wall }
  }
}

// The bund of the tank that has this place in the trials. Only claims call this.
fn bund_of(yard: Yard, survey: Survey, at: Int) -> Bund? {
  Bund.around(yard, survey, try survey.trials.get(at))
}

// It's none if the worst tank escapes, or if there's nothing to spill.
pub fn deepest_cut(yard: Yard, survey: Survey) -> Cut? {
  claim (result is not none)
    == (survey.trials.first() is some(worst) and worst.spill.escaped == 0 and worst.leak.liters > 0)
  claim if result is some(cut) {
    bund_of(yard, survey, 0) is some(bund)
      and is_deepest(bund, cut)
      and can_be_built_to(bund, cut.height, cut.staying.lower)
  }

  worst = try survey.trials.first()
  if worst.spill.escaped != 0 or worst.leak.liters == 0 { return none }
  Bund.around(yard, survey, worst).deepest_cut(survey, worst)
}

fn Bund.deepest_cut(self, survey: Survey, worst: Trial) -> Cut {
  claim is_deepest(self, result) and can_be_built_to(self, result.height, result.staying.lower)

  tanks = @yard.all(:tank)
  leaks = tanks.map(tank => @leak_of(tank))
  top = @outer_walls().map(wall => wall.height).max() else panic("a bund has no walls")
  var search = Search(self, :cut_down, :held)
  height = search.least_height(leaks, 1, top) else panic("a tank that was held gets out")
  prove has_turns(self, search.turns)
  prove every tank in tanks { is_held_at_turns(self, :cut_down, tank, height, top) }
  staying = @staying_for_cut(survey, worst, leaks, height)
  prove can_be_built_to(self, height, staying.lower)
  if height == 1 { return Cut { height, walls: @outer, staying, set_by: none } }

  search.build(height - 1)
  lower = search.built[height - 1]
  prove as_built(self, :cut_down, height - 1) == lower
  losses = leaks.map(leak => lower.overflow(leak))
  most = losses.max() else panic("a bund has no tanks")
  set_by = tanks[losses.find(most) else panic("no tank loses the most")]
  Cut { height, walls: @outer, staying, set_by }
}

// No tank loses anything at the height, or at a turn between that and the walls as they stand. A
// centimeter lower, the one that sets it loses the most.
spec fn is_deepest(bund: Bund, cut: Cut) -> Bool {
  tanks = bund.yard.all(:tank)
  cut.walls == bund.outer
    and (every tank in tanks { loss(bund, :cut_down, tank, cut.height) == 0 })
    and (every tank in tanks {
      every wall in bund.outer_walls() {
        is_held_at_turns(bund, :cut_down, tank, cut.height, wall.height)
      }
    })
    and match cut.set_by {
      none => cut.height == 1
      some(setter) => cut.height > 1
        and tanks.has(setter)
        and loss(bund, :cut_down, setter, cut.height - 1) is some(most)
        and most > 0
        and every tank in tanks {
          loss(bund, :cut_down, tank, cut.height - 1) is some(liters) and liters <= most
        }
    }
}

// No tank loses anything with every outer wall built to the height, but for those that are named as
// staying. They're lower than that, and are only named if a tank would get out otherwise.
spec fn can_be_built_to(bund: Bund, height: Int, staying: List<Int>) -> Bool {
  tanks = bund.yard.all(:tank)
  (every tank in tanks { loss(bund, :level(staying), tank, height) == 0 })
    and (every id in staying {
      any wall in bund.outer_walls() { wall.id == id and wall.height < height }
    })
    and (staying.is_empty() or any tank in tanks {
      loss(bund, :level([]), tank, height) is some(liters) and liters > 0
    })
}

pub fn Remedy.low_walls(self, yard: Yard) -> List<Item> {
  claim every item in yard.items {
    result.has(item) == (@walls.has(item.id) and item.height < @height)
  }

  yard.items.filter(item => @walls.has(item.id) and item.height < @height)
}

// The yard's items, with the walls that were too low built up.
pub fn Remedy.applied_to(self, yard: Yard) -> List<Item> {
  claim result.size == yard.items.size and every i, item in yard.items {
    result[i] == if @low_walls(yard).has(item) { Item { ..item, height: @height } } else { item }
  }

  yard.items.map(item => after_work(item, @walls, :raise, @height))
}
