// Whether a height for a bund's outer walls relies on the walls inside them.
part of remedy

// It does if they keep some tank's leak from the way out over the outer ones, or if they go all
// around the worst tank.
fn Bund.needs_inner_walls(self, survey: Survey, worst: Trial, height: Int) -> Bool {
  if @inner_walls().is_empty() { return false }
  network = survey.terrain.network
  if survey.layout.tiers[worst.leak.basin].sides.any(it => network.is_inner(it)) { return true }

  basins = bund_around(network, worst.leak.basin)
  own = survey.trials.filter(it => basins.has(it.leak.basin) and it.leak.liters > 0)
  @is_shut_in(own.map(it => @layout.basin_of(it.tank)), height, 0)
}

// The same for the design check, with `leaks` from the bund's own tanks.
pub fn needs_inner_walls(enclosure: Enclosure, need: Need, leaks: [Leak], freeboard: Size) -> Bool {
  match need {
    :cut_to(fix) | :raise_to(fix) => {
      bund = Bund { yard: enclosure.yard, layout: enclosure.layout, outer: fix.walls }
      bund.is_shut_in(leaks.map(it => it.basin), fix.height, freeboard)
    }
    :out_of_reach => false
  }
}

fn Bund.inner_walls(self) -> List<Item> {
  extent = rect.around(@outer_walls().map(it => it.rect)) else panic("a bund has no walls")
  @yard.all(:wall).filter(it => not @outer.has(it.id) and it.rect.overlaps(extent))
}

// Whether inner walls would keep a leak in one of these basins from the way out, with every outer
// wall built to the height.
fn Bund.is_shut_in(self, basins: [Size], height: Int, freeboard: Size) -> Bool {
  brim = max(0, height - freeboard)
  if not @inner_walls().any(it => it.height > brim) { return false }
  network = lowered(Terrain(@layout, @walls_at(:level([]), height)).network, freeboard)
  exits = network.sills.filter(it => it.a == outside and it.height <= brim).map(it => Int(it.b))
  sides = basins.flat_map(it => @layout.tiers[it].sides).filter(it => not exits.has(it))
  Set.of(sides).keys().any(side => not pool_below(network, side, brim).any(it => exits.has(it)))
}
