// The height of outer wall that a bund needs to pass the design check.
part of remedy

// A bund that passes could have its outer walls cut down. But if raising them could make it fall
// short, then it needs a height that's above that, like one that's short already.
pub type Need = cut_to(Remedy) | raise_to(Remedy) | out_of_reach

// `leaks` has the test leaks of the bund's own tanks in service, and `leftovers` has today's leaks
// of its others.
pub fn need_of(
  enclosure: Enclosure,
  figures: Figures,
  leaks: [Leak],
  leftovers: List<Leak>,
  passes: Bool,
) -> Need {
  claim is_need_of(enclosure, figures, leaks, leftovers, result)
  claim passes or result is not :cut_to(_)

  bund = Bund.alone(enclosure)
  goal = Goal.passed(figures, leftovers)
  heights = bund.outer_walls().map(wall => wall.height).sorted()
  (lowest, highest) = (heights[0], heights[heights.size - 1])
  var cut: Int? = none
  if passes {
    var cutting = Search(bund, :cut_down, goal)
    cut = cutting.least_height(leaks, 1, highest) else panic("a bund that passed falls short")
  }

  // Raising the walls to less than the lowest of them changes nothing.
  bottom = max(lowest, cut else 1)
  var raising = Search(bund, :raise, goal)
  raised = raising.least_height(leaks, bottom, max_height) else return :out_of_reach
  if raised > bottom {
    staying = bund.staying_for_design(:raise, leaks + leftovers, figures.freeboard, raised)
    return :raise_to(Remedy { height: raised, walls: bund.outer, staying })
  }

  least = cut else panic("a bund that fell short passes")
  prove every wall in bund.outer_walls() { lowest <= wall.height <= highest }
  prove passes_at_turns(bund, :cut_down, goal, leaks, least, highest)
  prove passes_at_turns(bund, :raise, goal, leaks, bottom, max_height)
  if lowest < highest {
    height = level_height(bund, goal, leaks, least, highest)
    staying = bund.staying_for_design(:cut_down, leaks + leftovers, figures.freeboard, height)
    return :cut_to(Remedy { height, walls: bund.outer, staying })
  }

  prove every height in least..=highest {
    as_built(bund, :level([]), height) == as_built(bund, :cut_down, height)
  } by {
    level_is_cut(bund, [], height)
  }

  prove passes_at_turns(bund, :level([]), goal, leaks, least, highest)
  staying = bund.staying_for_design(:cut_down, leaks + leftovers, figures.freeboard, least)
  :cut_to(Remedy { height: least, walls: bund.outer, staying })
}

// A bund passes with its higher walls cut down to `least`, but that may depend on a lower one
// staying low. This is the least height from there up that works whether or not the lower ones are
// raised.
fn level_height(bund: Bund, goal: Goal, leaks: [Leak], least: Int, top: Int) -> Int {
  require 1 <= least <= top
  proved require goal is :passed(_, _) and meets(bund, :cut_down, goal, leaks, least) == true
  claim least <= result <= top and passes_both_ways(bund, goal, leaks, result)
  claim result == least or falls_short_one_way(bund, goal, leaks, result - 1)
  claim passes_at_turns(bund, :level([]), goal, leaks, result, top)

  var leveling = Search(bund, :level([]), goal), bottom = least
  loop {
    invariant least <= bottom <= top and meets(bund, :cut_down, goal, leaks, bottom) == true
    invariant bottom == least or falls_short_one_way(bund, goal, leaks, bottom - 1)

    height = leveling.least_height(leaks, bottom, top) else panic("a bund can't be leveled")
    if height == bottom { return height }

    var cutting = Search(bund, :cut_down, goal)
    bottom = cutting.least_height(leaks, height, top) else panic("a bund that passed falls short")
  }
}

// Only claims call this.
fn bund_alone(enclosure: Enclosure) -> Bund? { Bund.alone(enclosure) }

// The leaks pass at the height, and not a centimeter under it. They also pass at each turn above
// it, up to the walls as they stand if they're cut down, and from there on if they're raised. A
// height to cut down to has to work whether or not the lower walls are raised to it.
pub spec fn is_need_of(
  enclosure: Enclosure,
  figures: Figures,
  leaks: [Leak],
  leftovers: List<Leak>,
  need: Need,
) -> Bool {
  bund = bund_alone(enclosure) else return false
  goal = Goal.passed(figures, leftovers)
  match need {
    :out_of_reach => meets(bund, :raise, goal, leaks, max_height) == false
    :raise_to(fix) => fix.walls == bund.outer
      and 1 < fix.height <= max_height
      and meets(bund, :raise, goal, leaks, fix.height) == true
      and meets(bund, :raise, goal, leaks, fix.height - 1) == false
      and passes_at_turns(bund, :raise, goal, leaks, fix.height, max_height)
    :cut_to(fix) => fix.walls == bund.outer
      and fix.height >= 1
      and meets(bund, :cut_down, goal, leaks, fix.height) == true
      and meets(bund, :level([]), goal, leaks, fix.height) == true
      and (fix.height == 1
        or meets(bund, :cut_down, goal, leaks, fix.height - 1) == false
        or meets(bund, :level([]), goal, leaks, fix.height - 1) == false)
      and every wall in bund.outer_walls() {
        passes_at_turns(bund, :cut_down, goal, leaks, fix.height, wall.height)
          and passes_at_turns(bund, :level([]), goal, leaks, fix.height, wall.height)
          and passes_at_turns(bund, :raise, goal, leaks, max(fix.height, wall.height), max_height)
      }
  }
}

spec fn passes_both_ways(bund: Bund, goal: Goal, leaks: [Leak], height: Int) -> Bool {
  meets(bund, :cut_down, goal, leaks, height) == true
    and meets(bund, :level([]), goal, leaks, height) == true
}

spec fn falls_short_one_way(bund: Bund, goal: Goal, leaks: [Leak], height: Int) -> Bool {
  meets(bund, :cut_down, goal, leaks, height) == false
    or meets(bund, :level([]), goal, leaks, height) == false
}

// They pass at each height in this range that equals a wall's or a barrier's, or is a centimeter
// over it, and at those that are the freeboard above or below these.
spec fn passes_at_turns(
  bund: Bund,
  work: Work,
  goal: Goal,
  leaks: [Leak],
  low: Int,
  high: Int,
) -> Bool {
  :passed(figures, _) = goal else return false
  every height: Int {
    if low <= height <= high and is_turn(bund, figures.freeboard, height) {
      meets(bund, work, goal, leaks, height) == true
    }
  }
}

spec fn is_turn(bund: Bund, freeboard: Int, height: Int) -> Bool {
  any top in sill_heights(bund) {
    0 <= height - top <= 1
      or 0 <= height - freeboard - top <= 1
      or 0 <= height + freeboard - top <= 1
  }
}
