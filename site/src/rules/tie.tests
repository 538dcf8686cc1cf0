import random

// A square of pools, each linked to those beside it. Any along its edge can be left by.
fn drawn_tie(seed: Int, side: Int, least_cost: Int) -> Tie {
  var rng = random.new(seed), tie = Tie { costs: [], links: [], exits: [] }
  for pool in 0..side * side {
    beside = [(1, 0), (-1, 0), (0, 1), (0, -1)].filter(
      ((x, y)) => 0 <= pool % side + x < side and 0 <= pool / side + y < side
    )
    is_exit = pool == 0 or (beside.size < 4 and rng.chance(0.3))
    tie.costs.push(least_cost + rng.below(100))
    tie.links.push(beside.map(((x, y)) => pool + y * side + x))
    tie.exits.push(if is_exit { rng.below(100) - 50 } else { none })
  }

  tie
}

fn is_joined(tie: Tie, start: Int, pools: [Int]) -> Bool {
  var found: List<Int> = [start]
  while pools.first_where(it => not found.has(it) and tie.links[it].any(next => found.has(next)))
      is some(pool) {
    found.push(pool)
  }

  found.sorted() == pools.sorted()
}

fn check_course(tie: Tie, start: Int, course: Course) {
  expect is_joined(tie, start, course.pools) and course.pools.has(course.exit)
  expect tie.exits[course.exit] == course.cost - course.pools.sum(it => tie.costs[it])
}

test "no set of pools that could be filled is cheaper" (seed: Int) {
  tie = drawn_tie(seed, 3, each(-70, -40, 0))
  courses = tie.courses()
  for start, course in courses { check_course(tie, start, course) }
  for set in 0..512 {
    pools = List.filled_by(9, it => it).filter(it => (set >> it) & 1 == 1)
    leaving = pools.filter_map(it => tie.exits[it]).min() else continue
    cost = pools.sum(it => tie.costs[it]) + leaving
    if pools.any(start => cost < courses[start].cost) { expect not is_joined(tie, pools[0], pools) }
  }
}

test "two pools are worth a detour that neither is worth alone" {
  tie = Tie {
    costs: [1, 5, -3, -3],
    links: [[1], [0, 2, 3], [1], [1]],
    exits: [0, none, none, none],
  }

  expect tie.courses()[0] == Course { pools: [0, 1, 2, 3], exit: 0, cost: 0 }
}

test "64 pools are far too many to try every set of, but are still settled" {
  tie = drawn_tie(each(1, 2, 3), 8, each(-70, -40, -20, 0))
  for start, course in tie.courses() { check_course(tie, start, course) }
}
