// Fails each tank in turn, and finds the worst.
import ./item { Item }
import ./layout { Layout, is_solid_of, solid_of }
import ./network { Crossing, Network }
import ./reserves { find_reserves }
import ./spill {
  Leak, Spill, accounts_for, capacity, has_room, is_at_rest, is_drained, is_level_true,
  keeps_to_route, pour,
}
import ./terrain { Terrain }
import ./yard { Yard }

// It's far more than the whole site could hold.
const endless = 1_000_000_000_000

// `spare` is how many more liters it would have taken for some to escape, and `route` is the way
// that they'd have gone.
pub data Trial { tank: Item, leak: Leak, spill: Spill, spare: Int, route: List<Crossing> }

// `trials` has the worst first.
pub type Survey {
  pub readonly layout: Layout,
  pub readonly terrain: Terrain,
  pub readonly reserves: List<Int>,
  pub readonly trials: List<Trial>,
}
  claim @reserves.size == @terrain.network.basins.size

// The leak is all that's in the tank, and comes from that tank, in the basin where it stands.
pub spec fn is_leak_of(yard: Yard, layout: Layout, tank: Item, leak: Leak) -> Bool {
  leak.liters == tank.contents()
    and is_solid_of(yard, tank, leak.tank)
    and layout.is_home(leak.basin, tank)
}

spec fn is_sound(terrain: Terrain, trial: Trial) -> Bool {
  accounts_for(trial.spill, trial.leak.liters)
    and has_room(terrain.network, trial.spill)
    and is_at_rest(terrain.network, trial.spill.levels)
    and is_drained(trial.leak, trial.spill)
    and is_level_true(terrain.network, trial.leak, trial.spill)
    and keeps_to_route(terrain.network, trial.leak.basin, trial.spill)
}

// What escapes, or else what's to spare, is the whole difference between the leak and its room.
spec fn is_measured(network: Network, reserves: [Int], trial: Trial) -> Bool {
  if trial.leak.basin >= network.basins.size { return false }
  room = capacity(network, trial.leak, reserves)
  trial.spill.escaped == max(0, trial.leak.liters - room)
    and trial.spare == max(0, min(room, endless) - trial.leak.liters)
}

// The worse of two tanks is the one that lets more escape, or else has less room to spare.
// An empty tank is no danger, however little room it has.
spec fn is_no_better(a: Trial, b: Trial) -> Bool {
  if a.spill.escaped != b.spill.escaped { return a.spill.escaped > b.spill.escaped }
  b.leak.liters == 0 or (a.leak.liters > 0 and a.spare <= b.spare)
}

pub fn Survey.new(yard: Yard) -> Survey {
  claim is_permutation(result.trials.map(it => it.tank), yard.items.filter(it => it.kind == :tank))
  claim result.layout.lists_everything(yard) and result.terrain.is_over(result.layout)
  claim every trial in result.trials { is_leak_of(yard, result.layout, trial.tank, trial.leak) }
  claim every trial in result.trials { is_sound(result.terrain, trial) }
  claim every trial in result.trials { is_measured(result.terrain.network, result.reserves, trial) }
  claim every trial in result.trials { is_no_better(result.trials[0], trial) }

  layout = Layout(yard)
  terrain = Terrain(layout, yard.all(:wall))
  reserves = find_reserves(terrain.network)
  var trials = List<Trial>()
  for tank in yard.all(:tank) {
    trials.push(try_tank(terrain, reserves, tank, leak_of(yard, layout, tank)))
  }

  trials.sort_by(trial => (-trial.spill.escaped, trial.leak.liters == 0, trial.spare))
  Survey { layout, terrain, reserves, trials }
}

pub fn leak_of(yard: Yard, layout: Layout, tank: Item) -> Leak {
  claim if yard.items.has(tank) { is_leak_of(yard, layout, tank, result) }

  Leak { tank: solid_of(yard, tank), basin: layout.basin_of(tank), liters: tank.contents() }
}

fn try_tank(terrain: Terrain, reserves: [Int], tank: Item, leak: Leak) -> Trial {
  claim result.tank == tank and result.leak == leak and is_sound(terrain, result)
  claim is_measured(terrain.network, reserves, result)

  spill = pour(terrain.network, leak, reserves)
  flood = pour(terrain.network, Leak { ..leak, liters: endless }, reserves)
  Trial {
    tank,
    leak,
    spill,
    spare: max(0, endless - flood.escaped - leak.liters),
    route: flood.crossings,
  }
}

// A tank that's held could have had its liters to spare as well, and not one more.
pub proof fn spare_is_exact(network: Network, reserves: [Int], trial: Trial, liters: Size) {
  require is_measured(network, reserves, trial) and trial.spill.escaped == 0 and liters <= endless
  claim if pour(network, Leak { ..trial.leak, liters }, reserves) returns spill {
    (spill.escaped == 0) == (liters <= trial.leak.liters + trial.spare)
  }
}

// Whether a crossing's height is that of a plinth or a pump, and not of any wall that it goes over.
pub fn Survey.is_over_barrier(self, yard: Yard, crossing: Crossing) -> Bool {
  lips = @terrain.lips(crossing)
  is_over_wall = yard.all(:wall)
    .any(wall => wall.height == crossing.height and lips.any(it => it.rect.touches(wall.rect)))
  not is_over_wall and @layout.tiers.any(it => it.height == crossing.height)
}

// How things stand when this many thousandths of the tank have gone. The rest is still in the tank.
pub fn Survey.partway(self, trial: Trial, thousandths: Int) -> Spill {
  require 0 <= thousandths <= 1_000
  claim accounts_for(result, trial.leak.liters)
  claim has_room(@terrain.network, result) and is_at_rest(@terrain.network, result.levels)
  claim keeps_to_route(@terrain.network, trial.leak.basin, result)
  claim result.escaped == max(
    0,
    trial.leak.liters * thousandths / 1_000 - capacity(@terrain.network, trial.leak, @reserves),
  )

  liters = trial.leak.liters * thousandths / 1_000
  spill = pour(@terrain.network, Leak { ..trial.leak, liters }, @reserves)
  Spill { ..spill, in_tank: spill.in_tank + trial.leak.liters - liters }
}
