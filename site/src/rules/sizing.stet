// The height of outer wall that a bund needs to pass the design check.
part of remedy

// A bund that passes could have its outer walls cut down. But if raising them could make it fall
// short, then it needs a height that's above that, like one that's short already.
pub type Need = cut_to(Remedy) | raise_to(Remedy) | out_of_reach

// `leaks` has the test leaks of the bund's own tanks.
pub fn need_of(enclosure: Enclosure, figures: Figures, leaks: [Leak], passes: Bool) -> Need {
  claim bund_alone(enclosure) is some(bund) and is_needed(bund, figures, leaks, result)
  claim passes or result is not :cut_to(_)

  bund = Bund.alone(enclosure)
  heights = bund.outer_walls().map(wall => wall.height).sorted()
  var cut: Int? = none
  if passes {
    var cutting = Search(bund, :cut_down, :passed(figures))
    cut = cutting.least_height(leaks, 1, heights[heights.size - 1])
      else panic("a bund that passed falls short")
  }

  // Raising the walls to less than the lowest of them changes nothing.
  bottom = max(heights[0], cut else 1)
  var raising = Search(bund, :raise, :passed(figures))
  raised = raising.least_height(leaks, bottom, max_height) else return :out_of_reach
  if raised > bottom {
    return :raise_to(Remedy { height: raised, walls: bund.outer })
  }

  :cut_to(Remedy { height: cut else panic("a bund that fell short passes"), walls: bund.outer })
}

fn Bund.alone(enclosure: Enclosure) -> Bund {
  (yard, layout) = (enclosure.yard, enclosure.layout)
  outer = layout.outer_walls(yard.all(:wall), enclosure.basins)
  Bund { yard, layout, outer: outer.map(wall => wall.id) }
}

// Only claims call this.
fn bund_alone(enclosure: Enclosure) -> Bund? { Bund.alone(enclosure) }

// It passes at the height and not a centimeter under it, and at each turn that's above it.
spec fn is_needed(bund: Bund, figures: Figures, leaks: [Leak], need: Need) -> Bool {
  goal = Goal.passed(figures)
  match need {
    :out_of_reach => meets(bund, :raise, goal, leaks, max_height) == false
    :raise_to(fix) => fix.walls == bund.outer
      and fix.height <= max_height
      and meets(bund, :raise, goal, leaks, fix.height) == true
      and meets(bund, :raise, goal, leaks, fix.height - 1) == false
    :cut_to(fix) => fix.walls == bund.outer
      and meets(bund, :cut_down, goal, leaks, fix.height) == true
      and (fix.height == 1 or meets(bund, :cut_down, goal, leaks, fix.height - 1) == false)
  }
}
