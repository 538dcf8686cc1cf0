// Finds the cheapest way through pools that are parted by walls of one height.
//
// A pool that catches more rain than it has room for costs less than nothing, so the cheapest way
// may branch off to fill it. No shortest path finds that. Each choice is tried, unless a bound
// shows that it can't be the cheapest.

// For each pool, what it costs to fill, the pools next to it, and the cost of leaving by it.
pub data Tie { costs: List<Int>, links: List<List<Int>>, exits: List<Int?> }

// The pools that are filled, and the one that the liquid leaves by.
pub data Course { pools: List<Int>, exit: Int, cost: Int }

type Choice = undecided | filled | dry

// The cheapest course from each pool.
pub fn Tie.courses(self) -> List<Course> {
  var courses = List<Course>()
  for start in 0..@costs.size { courses.push(@cheapest(start, courses)) }
  courses
}

// `earlier` has the courses from the pools before this one. Any that fills this pool is one to
// beat, and none that fills an earlier pool can be cheaper than that pool's own.
fn Tie.cheapest(self, start: Int, earlier: [Course]) -> Course {
  var best: Course? = copy earlier.filter(it => it.pools.has(start)).min_by(it => it.cost)
  var at_first = List.filled(@costs.size, Choice.undecided)
  for pool, course in earlier {
    if not is_cheaper(course.cost, best) { at_first[pool] = :dry }
  }

  var waiting = List.filled(1, @filling(at_first, start))
  while waiting.pop() is some(choices) {
    if @course_of(choices) is some(course) and is_cheaper(course.cost, best) { best = course }
    next = chosen(choices, :filled)
      .flat_map(pool => @links[pool].filter(it => choices[it] == :undecided))
    if next.is_empty() { continue }

    (bound, tolls) = @lower_bound(choices) else continue
    if not is_cheaper(bound, best) { continue }

    // Filling a pool adds the rest of its toll to the bound, which rules out most of them.
    var narrowed = copy choices
    for pool in chosen(choices, :undecided) {
      if not is_cheaper(bound + tolls[pool], best) { narrowed[pool] = :dry }
    }

    open = next.filter(pool => narrowed[pool] == :undecided)
    likeliest = open.min_by(pool => (tolls[pool], @costs[pool])) else continue
    with_it = @filling(narrowed, likeliest)
    narrowed[likeliest] = :dry
    waiting.extend([narrowed, with_it])
  }

  best else panic("a pool has no way out")
}

fn is_cheaper(cost: Int, best: Course?) -> Bool { best.map(it => cost < it.cost) else true }

fn chosen(choices: [Choice], choice: Choice) -> List<Int> {
  List.filled_by(choices.size, pool => pool).filter(pool => choices[pool] == choice)
}

// Fills a pool, and all those beyond it that cost nothing or less, since that can only be cheaper.
fn Tie.filling(self, take choices: List<Choice>, start: Int) -> List<Choice> {
  var waiting: List<Int> = [start]
  while waiting.pop() is some(pool) {
    if choices[pool] != :undecided { continue }
    choices[pool] = :filled
    waiting.extend(@links[pool].filter(it => @costs[it] <= 0))
  }

  choices
}

fn Tie.course_of(self, choices: [Choice]) -> Course? {
  pools = chosen(choices, :filled)
  (leaving, exit) = try pools.filter_map(pool => (try @exits[pool], pool)).min()
  Course { pools, exit, cost: pools.sum(pool => @costs[pool]) + leaving }
}

// No course that keeps to these choices costs less. Each pool's cost is a toll that's paid only
// once: first toward each pool that's worth going to, and then toward getting out. The tolls that
// are left come with the bound, which is none if there's no way out.
fn Tie.lower_bound(self, choices: [Choice]) -> (Int, List<Int>)? {
  var tolls = List.filled_by(choices.size, pool => if choices[pool] == :undecided {
    max(0, @costs[pool])
  } else {
    0
  })

  var bound = chosen(choices, :filled).sum(pool => @costs[pool])
  for prize in chosen(choices, :undecided).filter(pool => @costs[pool] < 0) {
    goals: List<Int?> = List.filled_by(choices.size, pool => if pool == prize { 0 } else { none })
    paid = @pay_toward(goals, -@costs[prize], choices, edit tolls) else continue
    bound += @costs[prize] + paid
  }

  bound += try @pay_toward(@exits, none, choices, edit tolls)
  (bound, tolls)
}

// Pays for getting from the filled pools to a goal, or as much of that as the `limit` allows. It's
// taken off the tolls of every way there. It's none if there's no such way.
fn Tie.pay_toward(
  self,
  goals: [Int?],
  limit: Int?,
  choices: [Choice],
  edit tolls: List<Int>,
) -> Int? {
  onward = @costs_onward(goals, choices, tolls)
  fare = try chosen(choices, :filled).filter_map(pool => onward[pool]).min()
  paid = min(fare, limit else fare)
  for pool, rest in onward {
    if rest is some(cost) { tolls[pool] -= (paid - cost).clamp(0, tolls[pool]) }
  }

  paid
}

// The least that's left to pay from each pool, after its own toll. A goal starts with its own cost.
fn Tie.costs_onward(self, goals: [Int?], choices: [Choice], tolls: [Int]) -> List<Int?> {
  var onward = goals.list(), waiting = Deque<Int>()
  for pool, goal in goals {
    if goal is not none { waiting.push_back(pool) }
  }

  while waiting.pop_front() is some(pool) {
    if choices[pool] != :undecided { continue }
    cost = tolls[pool] + (onward[pool] else panic("a pool that's waiting has a cost"))
    for before in @links[pool] {
      if onward[before] is some(known) and known <= cost { continue }
      onward[before] = cost
      waiting.push_back(before)
    }
  }

  onward
}
