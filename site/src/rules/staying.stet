// Which walls have to stay as they are, for a height to work.
part of remedy

// It's what the page has to say along with a height. With `higher`, walls that are above the height
// are to be left, and not cut down to it. With `inner`, it relies on walls that are inside the
// outer ones. `lower` has the ids of the outer walls that mustn't be raised to it.
pub data Staying { higher: Bool, inner: Bool, lower: List<Int> }

// For a tank that gets out, the lower outer walls are raised and all the rest are left. The higher
// ones may be outer walls, or inner ones that the spill fills up to on its way.
fn Bund.staying_for_escape(self, survey: Survey, trial: Trial, height: Int) -> Staying {
  tiers = survey.layout.tiers
  crosses_higher_wall = trial.spill.crossings.any(
    it => it.height > height and tiers[it.from].walled != tiers[it.to].walled
  )
  Staying { higher: @has_higher_walls(height) or crosses_higher_wall, inner: false, lower: [] }
}

// When every tank is held, the higher outer walls are cut down. `leaks` has every tank's.
fn Bund.staying_for_cut(self, survey: Survey, worst: Trial, leaks: [Leak], height: Int) -> Staying {
  proved require meets(self, :cut_down, :held, leaks, height) == true

  Staying {
    higher: false,
    inner: @relies_on_inner_walls(survey, worst, height),
    lower: @must_stay_low(leaks, height),
  }
}

// The design check's height never needs a wall to stay low. `leaks` has all of the bund's own.
fn Bund.staying_for_design(
  self,
  work: Work,
  leaks: [Leak],
  freeboard: Size,
  height: Int,
) -> Staying {
  Staying {
    higher: work == :raise and @has_higher_walls(height),
    inner: @is_shut_in(leaks.map(it => it.basin), height, freeboard),
    lower: [],
  }
}

fn Bund.has_higher_walls(self, height: Int) -> Bool {
  @outer_walls().any(wall => wall.height > height)
}

// The verdict's height relies on them if they keep some tank's leak from the way out over the outer
// ones, or if they go all around the worst tank.
fn Bund.relies_on_inner_walls(self, survey: Survey, worst: Trial, height: Int) -> Bool {
  if @inner_walls().is_empty() { return false }
  network = survey.terrain.network
  if survey.layout.tiers[worst.leak.basin].sides.any(it => network.is_inner(it)) { return true }

  basins = network.bund_around(worst.leak.basin)
  own = survey.trials.filter(it => basins.has(it.leak.basin) and it.leak.liters > 0)
  @is_shut_in(own.map(it => @layout.basin_of(it.tank)), height, 0)
}

fn Bund.inner_walls(self) -> List<Item> {
  extent = rect.around(@outer_walls().map(it => it.rect)) else panic("a bund has no walls")
  @yard.all(:wall).filter(it => not @outer.has(it.id) and it.rect.overlaps(extent))
}

// Whether inner walls would keep a leak in one of these basins from the way out, with every outer
// wall built to the height.
fn Bund.is_shut_in(self, basins: [Size], height: Int, freeboard: Size) -> Bool {
  brim = max(0, height - freeboard)
  if not @inner_walls().any(it => it.height > brim) { return false }
  network = lowered(Terrain(@layout, @walls_at(:level([]), height)).network, freeboard)
  exits = network.sills.filter(it => it.a == outside and it.height <= brim).map(it => Int(it.b))
  sides = basins.flat_map(it => @layout.tiers[it].sides).filter(it => not exits.has(it))
  Set.of(sides).keys().any(side => not network.pool_below(side, brim).any(it => exits.has(it)))
}

// The lower outer walls are raised to the height all together, or else one by one, and these are
// the ones that would let a tank out.
fn Bund.must_stay_low(self, leaks: [Leak], height: Int) -> List<Int> {
  proved require meets(self, :cut_down, :held, leaks, height) == true
  claim meets(self, :level(result), :held, leaks, height) == true
  claim result.is_empty() or meets(self, :level([]), :held, leaks, height) == false
  claim every id in result {
    any wall in @outer_walls() { wall.id == id and wall.height < height }
  }

  lower = @outer_walls().filter(wall => wall.height < height).map(wall => wall.id)
  proof level_is_cut(self, lower, height)
  if lower.is_empty() or @at(:level([]), height).achieves(:held, leaks) { return [] }

  var staying = copy lower
  for id in lower {
    others = staying.filter(it => it != id)
    if not others.is_empty() and @at(:level(others), height).achieves(:held, leaks) {
      staying = others
    }
  }

  staying
}
