// The height of outer wall that a bund needs to pass the design check.
part of remedy

// A bund that passes could have its outer walls cut down. But if raising them could make it fall
// short, then it needs a height that's above that, like one that's short already.
pub type Need = cut_to(Remedy) | raise_to(Remedy) | out_of_reach

// `leaks` has the test leaks of the bund's own tanks in service, and `undrained` has today's leaks
// of its others.
pub fn need_of(
  enclosure: Enclosure,
  figures: Figures,
  leaks: [Leak],
  undrained: List<Leak>,
  passes: Bool,
) -> Need {
  claim is_need_of(enclosure, figures, leaks, undrained, result)
  claim passes or result is not :cut_to(_)

  bund = Bund.alone(enclosure)
  goal = Goal.passed(figures, undrained)
  (lowest, highest) = bund.lowest_and_highest()
  cut: Int? = if passes { cut_height(bund, goal, leaks, 1, highest) } else { none }

  // Raising the walls to less than the lowest of them changes nothing.
  bottom = max(lowest, cut else 1)
  raised = raised_height(bund, goal, leaks, bottom) else return :out_of_reach
  if raised > bottom {
    staying = bund.staying_for_design(:raise, leaks + undrained, figures.freeboard, raised)
    return :raise_to(Remedy { height: raised, walls: bund.outer, staying })
  }

  height = level_height(bund, goal, leaks, cut else panic("a bund that fell short passes"), highest)
  staying = bund.staying_for_design(:cut_down, leaks + undrained, figures.freeboard, height)
  :cut_to(Remedy { height, walls: bund.outer, staying })
}

fn Bund.lowest_and_highest(self) -> (Int, Int) {
  claim every wall in @outer_walls() { result.0 <= wall.height <= result.1 }
  claim every end in [result.0, result.1] {
    any wall in @outer_walls() { wall.height == end }
  }

  heights = @outer_walls().map(wall => wall.height).sorted()
  (heights[0], heights[heights.size - 1])
}

// How low the higher walls of a bund that passes could be cut, going no lower than `bottom`.
fn cut_height(bund: Bund, goal: Goal, leaks: [Leak], bottom: Int, top: Int) -> Int {
  require 1 <= bottom <= top
  proved require goal is :passed(_, _)
  claim is_least_to_pass(bund, :cut_down, goal, leaks, bottom, top, result)

  var cutting = Search(bund, :cut_down, goal)
  cutting.least_height(leaks, bottom, top) else panic("a bund that passed falls short")
}

// How high the lower walls have to be raised for it to pass with any margin on top. It's at least
// `bottom`, and is none if 30 m wouldn't do.
fn raised_height(bund: Bund, goal: Goal, leaks: [Leak], bottom: Int) -> Int? {
  require 1 <= bottom <= max_height
  proved require goal is :passed(_, _)
  claim match result {
    some(height) => is_least_to_pass(bund, :raise, goal, leaks, bottom, max_height, height)
    none => meets(bund, :raise, goal, leaks, max_height) == false
  }

  var raising = Search(bund, :raise, goal)
  raising.least_height(leaks, bottom, max_height)
}

// A bund passes with its higher walls cut down to `least`, but that may depend on a lower one
// staying low. This is the least height from there up that works whether or not the lower ones are
// raised.
fn level_height(bund: Bund, goal: Goal, leaks: [Leak], least: Int, top: Int) -> Int {
  require 1 <= least <= top
  proved require goal is :passed(_, _) and meets(bund, :cut_down, goal, leaks, least) == true
  proved require passes_at_turns(bund, :cut_down, goal, leaks, least, top)
  claim least <= result <= top and passes_both_ways(bund, goal, leaks, result)
  claim result == least or falls_short_one_way(bund, goal, leaks, result - 1)
  claim passes_at_turns(bund, :level([]), goal, leaks, result, top)

  // Walls of one height have no lower ones among them, so another search would only take time.
  if bund.outer_walls().all(wall => wall.height >= top) {
    proof level_walls_are_cut(bund, goal, leaks, least, top)
    return least
  }

  var leveling = Search(bund, :level([]), goal), bottom = least
  loop {
    invariant least <= bottom <= top and meets(bund, :cut_down, goal, leaks, bottom) == true
    invariant bottom == least or falls_short_one_way(bund, goal, leaks, bottom - 1)

    height = leveling.least_height(leaks, bottom, top) else panic("a bund can't be leveled")
    if height == bottom { return height }
    bottom = cut_height(bund, goal, leaks, height, top)
  }
}

// Only claims call the rest of this file.

fn bund_alone(enclosure: Enclosure) -> Bund? { Bund.alone(enclosure) }

// The leaks pass at the height, and not a centimeter under it. They also pass at each turn above
// it, up to the walls as they stand if they're cut down, and from there on if they're raised. A
// height to cut down to has to work whether or not the lower walls are raised to it.
pub spec fn is_need_of(
  enclosure: Enclosure,
  figures: Figures,
  leaks: [Leak],
  undrained: List<Leak>,
  need: Need,
) -> Bool {
  bund = bund_alone(enclosure) else return false
  goal = Goal.passed(figures, undrained)
  match need {
    :out_of_reach => meets(bund, :raise, goal, leaks, max_height) == false
    :raise_to(fix) => fix.walls == bund.outer
      and 1 < fix.height <= max_height
      and meets(bund, :raise, goal, leaks, fix.height) == true
      and meets(bund, :raise, goal, leaks, fix.height - 1) == false
      and passes_at_turns(bund, :raise, goal, leaks, fix.height, max_height)
    :cut_to(fix) => fix.walls == bund.outer
      and fix.height >= 1
      and meets(bund, :cut_down, goal, leaks, fix.height) == true
      and meets(bund, :level([]), goal, leaks, fix.height) == true
      and (fix.height == 1
        or meets(bund, :cut_down, goal, leaks, fix.height - 1) == false
        or meets(bund, :level([]), goal, leaks, fix.height - 1) == false)
      and every wall in bund.outer_walls() {
        passes_at_turns(bund, :cut_down, goal, leaks, fix.height, wall.height)
          and passes_at_turns(bund, :level([]), goal, leaks, fix.height, wall.height)
          and passes_at_turns(bund, :raise, goal, leaks, max(fix.height, wall.height), max_height)
      }
  }
}

spec fn is_least_to_pass(
  bund: Bund,
  work: Work,
  goal: Goal,
  leaks: [Leak],
  bottom: Int,
  top: Int,
  height: Int,
) -> Bool {
  bottom <= height <= top
    and meets(bund, work, goal, leaks, height) == true
    and (height == bottom or meets(bund, work, goal, leaks, height - 1) == false)
    and passes_at_turns(bund, work, goal, leaks, height, top)
}

spec fn passes_both_ways(bund: Bund, goal: Goal, leaks: [Leak], height: Int) -> Bool {
  meets(bund, :cut_down, goal, leaks, height) == true
    and meets(bund, :level([]), goal, leaks, height) == true
}

spec fn falls_short_one_way(bund: Bund, goal: Goal, leaks: [Leak], height: Int) -> Bool {
  meets(bund, :cut_down, goal, leaks, height) == false
    or meets(bund, :level([]), goal, leaks, height) == false
}

// They pass at each height in this range that equals a wall's or a barrier's, or is a centimeter
// over it, and at those that are the freeboard above or below these.
spec fn passes_at_turns(
  bund: Bund,
  work: Work,
  goal: Goal,
  leaks: [Leak],
  low: Int,
  high: Int,
) -> Bool {
  :passed(figures, _) = goal else return false
  every height: Int {
    if low <= height <= high and is_turn(bund, figures.freeboard, height) {
      meets(bund, work, goal, leaks, height) == true
    }
  }
}

spec fn is_turn(bund: Bund, freeboard: Int, height: Int) -> Bool {
  any top in sill_heights(bund) {
    0 <= height - top <= 1
      or 0 <= height - freeboard - top <= 1
      or 0 <= height + freeboard - top <= 1
  }
}

// Up to the lowest outer wall, a bund passes when it's leveled just as it does when it's cut down.
proof fn level_walls_are_cut(bund: Bund, goal: Goal, leaks: [Leak], low: Int, high: Int) {
  require low <= high and every wall in bund.outer_walls() { wall.height >= high }
  claim meets(bund, :level([]), goal, leaks, low) == meets(bund, :cut_down, goal, leaks, low)
  claim if passes_at_turns(bund, :cut_down, goal, leaks, low, high) {
    passes_at_turns(bund, :level([]), goal, leaks, low, high)
  }

  prove every height in low..=high {
    as_built(bund, :level([]), height) == as_built(bund, :cut_down, height)
  } by {
    level_is_cut(bund, [], height)
  }
}
