// Adds the walls' heights to a layout, to find where liquid would pass from one basin to the next.
import ./basin { Ledge, microns_per_cm }
import ./item { Item }
import ./layout { Layout }
import ./network { Crossing, Network, Sill, outside }
import ./patches { Border, Lip, Patch, Place }
import ./rect { Rect }
import ./tiers { Tier }

// Each patch of wall belongs to the basins whose liquid would cover it first, at `height`. Going by
// patches deals with doubled walls, corners and notches without a rule for each. `sources` has
// those same basins, grouped by the side that they come from.
data Shore { basins: List<Size>, height: Size, sources: List<List<Size>> = [] }

// Every way from one basin to another, with the stretches of wall that it goes over.
type Spillways = Map<Crossing, Set<Lip>>

pub type Terrain {
  patches: List<Patch>,
  shores: List<Shore>,
  spillways: Spillways,
  pub readonly network: Network,
}

// The walls' heights change nothing about a basin's floor, its rain or what stands on it.
pub spec fn Terrain.is_over(self, layout: Layout) -> Bool {
  @network.basins.size == layout.basins.size and every i, basin in @network.basins {
    basin.floor == layout.basins[i].floor
      and basin.runoff == layout.basins[i].runoff
      and basin.solids == layout.basins[i].solids
  }
}

pub fn Terrain.new(layout: Layout, walls: [Item]) -> Terrain {
  claim result.is_over(layout)

  patches = layout.patches
  tops = patches.map(patch => top_of(patch, walls))
  shores = find_shores(patches, layout.tiers, tops)
  var basins = copy layout.basins
  for at, shore in shores {
    ledge = Ledge { area: patches[at].rect.area(), top: tops[at], rim: shore.height }
    basins[shore.basins[0]].add_ledge(ledge)
  }

  var spillways = find_spillways(patches, layout.tiers, shores)

  // Only a barrier has ways down. Looking for none would slow every height that a search tries.
  if not layout.barriers.is_empty() { add_ways_down(edit spillways, patches, layout.tiers, shores) }
  Terrain {
    patches,
    shores,
    spillways,
    network: Network { basins, sills: lowest(spillways.keys()) },
  }
}

fn top_of(patch: Patch, walls: [Item]) -> Size {
  heights =
    walls.filter_map(wall => if wall.rect.contains(patch.rect) { wall.height } else { none })
  heights.max() else panic("a patch has no wall")
}

// Liquid from these basins covers a patch once it has risen to `height`, and then run `distance`.
data Front { height: Size, distance: Int, patch: Size, basins: List<Size> }

fn is_sooner(a: Front, b: Front) -> Bool {
  (a.height, a.distance, a.patch) < (b.height, b.distance, b.patch)
}

fn length(patch: Patch, direction: (Int, Int)) -> Int {
  if direction.0 == 0 { patch.rect.depth } else { patch.rect.width }
}

// Floods every basin at once. Compartments that get to a patch together share it, so that neither
// their lettering nor the way that the yard faces decides anything. The outside wins a tie.
fn find_shores(patches: [Patch], tiers: [Tier], tops: [Size]) -> List<Shore> {
  var shores: List<Shore?> = List.filled(patches.size, none), fronts = Heap<Front>()
  for at, patch in patches {
    for border in patch.borders {
      :floor(basin) = border.place else continue
      distance = length(patch, border.direction)
      height = max(tops[at], tiers[basin].height)
      fronts.push(Front { height, distance, patch: at, basins: tiers[basin].sides }, is_sooner)
    }
  }

  while fronts.pop(is_sooner) is some(front) {
    if shores[front.patch] is not none { continue }
    var sources: List<List<Size>> = [front.basins]
    while fronts.peek() is some(tied) and not is_sooner(front, tied) {
      sources.push(copy tied.basins)
      fronts.pop(is_sooner)
    }

    arrived = Set.of(sources.flat_map(it => it)).keys().sorted()
    basins: List<Size> = if arrived.has(outside) { [outside] } else { arrived }
    for border in patches[front.patch].borders {
      :patch(next) = border.place else continue
      if shores[next] is not none { continue }
      run = if tops[next] > front.height { 0 } else { front.distance }
      height = max(front.height, tops[next])
      distance = run + length(patches[next], border.direction)
      fronts.push(Front { height, distance, patch: next, basins }, is_sooner)
    }

    shores[front.patch] = Shore { basins, height: front.height, sources }
  }

  shores.map(it => it else panic("no liquid can get to a wall"))
}

// Whether two basins have met before they get here, or have both met a third. So where dividers
// cross, a spill doesn't skip the compartments beside it to get to the one that's diagonal.
fn Shore.have_met(self, a: Size, b: Size) -> Bool {
  @basins.any(
    third => [a, b].all(basin => @sources.any(source => source.has(basin) and source.has(third)))
  )
}

fn find_spillways(patches: [Patch], tiers: [Tier], shores: [Shore]) -> Spillways {
  var spillways = Spillways()
  for at, here in shores {
    for border in patches[at].borders {
      there = shore_at(tiers, shores, border.place)
      higher = if border.place is :patch(next) and there.height > here.height { next } else { at }
      lip = Lip { rect: patches[higher].rect, direction: border.direction }
      height = max(here.height, there.height)
      beyond = there.basins
        + off_the_ends(patches, tiers, shores, border, height).filter(it => not here.basins.has(it))
      for from in here.basins {
        for to in beyond {
          if there.basins.has(from) or here.have_met(from, to) { continue }
          add_way(edit spillways, Crossing { from, to, height }, lip)
        }
      }
    }
  }

  spillways
}

// The top of a plinth or a pump meets a wall as a divider's would, for the compartments beside it.
// So a leak that starts up there comes down into one of those, and doesn't jump the wall.
fn shore_at(tiers: [Tier], shores: [Shore], place: Place) -> Shore {
  match place {
    :floor(basin) => Shore { basins: tiers[basin].sides, height: tiers[basin].height }
    :patch(at) => shores[at]
  }
}

// Liquid that drops onto the wall next door can also turn, and run off either end of that.
fn off_the_ends(
  patches: [Patch],
  tiers: [Tier],
  shores: [Shore],
  entry: Border,
  height: Int,
) -> List<Size> {
  :patch(at) = entry.place else return []
  if shores[at].basins.has(outside) { return [] }
  turns = patches[at].borders.filter(it => (it.direction.0 == 0) != (entry.direction.0 == 0))
  turns
    .map(it => shore_at(tiers, shores, it.place))
    .filter(it => it.height <= height)
    .flat_map(it => it.basins)
}

// Liquid runs off a plinth or a pump onto the floors beside it. If that hides a wall, which is
// lower than any other way from those floors to what's beyond it, then that's one more side to run
// off.
fn add_ways_down(edit spillways: Spillways, patches: [Patch], tiers: [Tier], shores: [Shore]) {
  over_walls = spillways.keys()
  for from, tier in tiers {
    for drop in tier.drops {
      add_way(edit spillways, Crossing { from, to: drop.to, height: tier.height }, drop.lip)
    }
  }

  for at, shore in shores {
    for border in patches[at].borders {
      :floor(from) = border.place else continue
      tier = tiers[from]
      if not tier.is_top() or shore.height >= tier.height { continue }
      for to in shore.basins.filter(it => not tier.sides.has(it)) {
        is_hidden = not over_walls.any(
          way => way.height <= shore.height
            and tier.sides.has(way.from)
            and tiers[way.to].walled == tiers[to].walled
        )
        lip = Lip { rect: patches[at].rect, direction: border.direction }.reversed()
        if is_hidden {
          add_way(edit spillways, Crossing { from, to, height: tier.height }, lip)
        }
      }
    }
  }
}

// Each way can be taken in either direction.
fn add_way(edit spillways: Spillways, way: Crossing, lip: Lip) {
  spillways.get_or_insert(way, Set()).add(lip)
  spillways.get_or_insert(Crossing { ..way, from: way.to, to: way.from }, Set()).add(lip.reversed())
}

// The order picks between ways that are just as bad, so it mustn't depend on the patches.
fn lowest(ways: [Crossing]) -> List<Sill> {
  var heights = Map<(Size, Size), Size>()
  for way in ways.filter(it => it.from < it.to) {
    edit least = heights.get_or_insert((way.from, way.to), way.height)
    least = min(least, way.height)
  }

  heights.map(((a, b), height) => Sill { a, b, height }).sorted_by(sill => (sill.a, sill.b))
}

// The tops of the walls that are under the liquid.
pub fn Terrain.covered(self, levels: [Int]) -> List<Rect> {
  var rects = List<Rect>()
  for at, shore in @shores {
    if levels[shore.basins[0]] > shore.height * microns_per_cm { rects.push(@patches[at].rect) }
  }

  rects
}

pub fn Terrain.lips(self, crossing: Crossing) -> List<Lip> {
  @spillways.get(crossing)?.keys() else []
}
