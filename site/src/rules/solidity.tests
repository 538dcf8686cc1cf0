// Looks for liquid that has got through something solid, in drawn yards. It goes by the height of
// each square, and takes nothing from the page but its compartments and routes.
import ./flood { Ground, beside, square_at }
import ./rect { Rect }
import ./survey { Survey }
import ./yard { Yard }
import ./yards { drawn_yard, obstructed_yard, square, squares }

fn squares_of(rect: Rect) -> List<Int> {
  var found = List<Int>()
  for y in max(rect.y, -square)..min(rect.bottom(), squares * square) by square {
    for x in max(rect.x, -square)..min(rect.right(), squares * square) by square {
      found.push(square_at(x, y))
    }
  }

  found
}

// A plinth or a pump that's in no bund is no outer wall, so it isn't here.
fn heights_of(yard: Yard) -> List<Int> {
  walled = Ground(Yard.of(yard.all(:wall)))
  var heights = copy walled.tops
  for item in yard.items.filter(it => it.kind is :plinth | :pump and walled.is_around(it)) {
    for at in squares_of(item.rect) {
      heights[at] = max(heights[at], yard.base_of(item) + item.height)
    }
  }

  heights
}

// How high liquid from one square has to rise to get to each of the others.
fn climbs_from(heights: [Int], start: Int) -> List<Int> {
  var climbs = List.filled(heights.size, Int.max_value()), waiting = Deque<Int>()
  climbs[start] = heights[start]
  waiting.push_back(start)
  while waiting.pop_front() is some(at) {
    for next in beside(at) {
      if max(climbs[at], heights[next]) >= climbs[next] { continue }
      climbs[next] = max(climbs[at], heights[next])
      waiting.push_back(next)
    }
  }

  climbs
}

fn floors_of(survey: Survey) -> List<List<Int>> {
  layout = survey.layout
  layout.floors.map(cells => cells.flat_map(cell => squares_of(layout.grid.rect_of(cell))))
}

test "no liquid gets through a plinth or a pump, within a compartment or into the next" (
  seed: Int,
) {
  set_time_limit(2m)
  yard = each(drawn_yard(seed), obstructed_yard(seed))
  (survey, heights) = (Survey(yard), heights_of(yard))
  floors = floors_of(survey)
  lowest = floors.map(floor => floor.min_by(at => heights[at]) else panic("no floor"))
  climbs = lowest.map(at => climbs_from(heights, at))

  // A compartment has one level, so whatever is below that has to be in reach.
  for basin in 1..floors.size {
    expect floors[basin].all(at => climbs[basin][at] == heights[at])
  }

  for crossing in survey.trials.flat_map(it => it.route) {
    expect climbs[crossing.from][lowest[crossing.to]] <= crossing.height
  }
}

test "a spill on the ground rises just as high as it must to get out" (seed: Int) {
  set_time_limit(2m)
  yard = each(drawn_yard(seed), obstructed_yard(seed))
  climbs = climbs_from(heights_of(yard), 0)
  for trial in Survey(yard).trials.filter(it => it.leak.tank.base == 0) {
    peak = trial.route.map(it => Int(it.height)).max() else 0
    expect peak == climbs[square_at(trial.tank.rect.x, trial.tank.rect.y)]
  }
}
