// Rates a bund's tanks against the design rule.
import ./basin { microns_per_cm }
import ./figures { Figure, Figures }
import ./item { Item }
import ./network { Network, outside }
import ./reach { lowered, rain_per_liter, worst_reaches }
import ./reserves { drain_heights }
import ./spill { Leak, liters_below, storage }

// It's the `share` of a capacity that's this many liters, rounded up.
pub data TestLeak { liters: Int, share: Figure, capacity: Int }

// `tanks` has all of the bund's own that are in service, with this one among them.
pub fn test_leak(tank: Item, tanks: [Item], figures: Figures) -> TestLeak {
  claim is_test_leak(tank, tanks, figures, result)

  // No tank has more in it today than its test leak.
  claim if tank.flaw() is none { result.liters >= tank.contents() }

  own = tank.capacity()
  total = tanks.sum(it => if it.capacity() <= own { it.capacity() } else { 0 })
  (share, capacity) = if own * figures.one_tank >= total * figures.all_tanks {
    (Figure.one_tank, own)
  } else {
    (Figure.all_tanks, total)
  }

  TestLeak { liters: (capacity * figures.get(share)).ceil_div(100), share, capacity }
}

pub spec fn is_test_leak(tank: Item, tanks: [Item], figures: Figures, found: TestLeak) -> Bool {
  own = tank.capacity()
  total = tanks.filter(it => it.capacity() <= own).sum(it => it.capacity())
  hundredths = max(own * figures.one_tank, total * figures.all_tanks)
  hundredths <= found.liters * 100 < hundredths + 100
    and (found.share, found.capacity)
      == if hundredths == own * figures.one_tank {
        (Figure.one_tank, own)
      } else {
        (Figure.all_tanks, total)
      }
}

// `depths` has how deep each compartment on the leak's way out gets, in centimeters, and `floor` is
// the area whose rain they catch.
pub data Rating { leak: Leak, depths: List<Int?>, room: Int, floor: Int, rain: Int }

// It's negative if the tank is short.
pub fn Rating.spare(self) -> Int { @room - @rain - @leak.liters }

// The room is what fits below the depths, the rain is what falls on their catchments, and no liquid
// stands within the freeboard of a way out.
pub spec fn is_rated(network: Network, figures: Figures, rating: Rating) -> Bool {
  depths = rating.depths
  depths.size == network.basins.size
    and rating.leak.basin < depths.size
    and rating.room == storage(network, rating.leak, depths.map(it => (it else 0) * 10_000))
    and rating.floor == range_list(0, depths.size)
      .sum(i => if depths[i] is none { 0 } else { network.basins[i].catchment() })
    and rating.floor * figures.rain <= rating.rain * 10_000 < rating.floor * figures.rain + 10_000
    and is_below_freeboard(network, figures.freeboard, depths)
}

spec fn is_below_freeboard(network: Network, freeboard: Int, depths: [Int?]) -> Bool {
  depths.size == network.basins.size and every sill in network.sills {
    if sill.a == outside or sill.b == outside {
      max(depths[sill.a] else 0, depths[sill.b] else 0) <= max(0, sill.height - freeboard)
    }
  }
}

// A rating for each of these test leaks.
pub fn ratings(network: Network, figures: Figures, leaks: [Leak]) -> List<Rating> {
  claim result.size == leaks.size
  claim every i, rating in result {
    rating.leak == leaks[i] and is_rated(network, figures, rating)
  }

  low = lowered(network, figures.freeboard)
  drains = drain_heights(low)
  reaches = worst_reaches(low, drains, figures.rain)
  leaks.map(leak => rate(network, figures, leak, depths_of(reaches[leak.basin], drains)))
}

fn depths_of(reach: [Int], drains: [Int]) -> List<Int?> {
  claim result.size == drains.size
  claim every i, depth in result { depth is none or depth == drains[i] }

  var depths: List<Int?> = List.filled(drains.size, none)
  for basin in reach { depths[basin] = drains[basin] }
  depths
}

fn rate(network: Network, figures: Figures, leak: Leak, take depths: List<Int?>) -> Rating {
  proved require is_below_freeboard(network, figures.freeboard, depths)
  claim result.leak == leak and is_rated(network, figures, result)

  room = liters_below(network, leak, depths.map(it => (it else 0) * microns_per_cm))
  var floor = 0
  for i, basin in network.basins {
    if depths[i] is not none { floor += basin.catchment() }
  }

  Rating { leak, depths, room, floor, rain: (floor * figures.rain).ceil_div(rain_per_liter) }
}
