// The things that stand in a yard. Every length is in centimeters.
import json { Json }
import ./rect { Rect }

part overlaps

// These limits keep every volume well inside an Int. A site is 400 m square.
pub const site = Rect { x: -20_000, y: -20_000, width: 40_000, depth: 40_000 }
pub const max_height = 3_000
pub const min_width = 5

pub table Kind | label: Str {
  tank         | "Tank"
  plinth       | "Plinth"
  pump         | "Pump"
  wall         | "Wall"
}

// A tank is an upright cylinder that just fits its `rect`, and everything else is a block. `height`
// is the item's own, without any plinth under it. The last two fields only matter for a tank.
pub data Item {
  key id: Int,
  kind: Kind,
  name: Text,
  rect: Rect,
  height: Int,
  percent_full: Int = 100,
  is_out_of_service: Bool = false,
}

Item is Json

pub type Flaw = too_narrow | too_low | too_high | off_site | not_round | too_short | overfilled

pub fn Item.flaw(self) -> Flaw? {
  claim (result is none)
    == (@rect.width >= 5
      and @rect.depth >= 5
      and 1 <= @height <= 3_000
      and 0 <= @percent_full <= 100
      and -20_000 <= @rect.x
      and @rect.x + @rect.width <= 20_000
      and -20_000 <= @rect.y
      and @rect.y + @rect.depth <= 20_000
      and (@kind != :tank or @rect.width == @rect.depth)
      and (@kind != :wall or @rect.width != @rect.depth))

  Rect { x, y, width, depth } = @rect
  if width < min_width or depth < min_width { return :too_narrow }
  if @height < 1 { return :too_low }
  if @height > max_height { return :too_high }
  if x < site.x or y < site.y or width > site.right() - x or depth > site.bottom() - y {
    return :off_site
  }

  if @kind == :tank and width != depth { return :not_round }
  if @kind == :wall and width == depth { return :too_short }
  if not (0 <= @percent_full <= 100) { return :overfilled }
  none
}

// The ground that it covers, in cm². A circle is rounded up, so that no part of a tank is left over
// to count as storage. 355/113 is a little more than π.
pub fn Item.area(self) -> Int {
  claim if @kind != :tank { result == @rect.width * @rect.depth }

  // π is a little less than 3.1415927.
  claim if @kind == :tank and @rect.width == @rect.depth {
    spec square = @rect.width * @rect.width
    square * 31_415_927 <= result * 40_000_000 < square * 31_415_930 + 40_000_000
  }

  if @kind == :tank { (@rect.area() * 355).ceil_div(4 * 113) } else { @rect.area() }
}

// The whole liters that a tank has in it.
pub fn Item.contents(self) -> Int { @area() * @height * @percent_full / 100_000 }

// The whole liters that a tank holds when it's full.
pub fn Item.capacity(self) -> Int { @area() * @height / 1_000 }

pub fn Item.stands_on(self, other: Item) -> Bool {
  claim result == is_carried(self, other)

  @kind is :tank | :pump and other.kind == :plinth and other.rect.contains(@rect)
}

// Walls may meet and cross, and a tank or a pump may stand wholly on a plinth. Nothing else may
// share any ground.
pub fn Item.clashes_with(self, other: Item) -> Bool {
  if @kind == :wall and other.kind == :wall { return false }
  if @stands_on(other) or other.stands_on(self) { return false }
  @shares_ground_with(other)
}

// Moves into the group all of the rest that touch it, directly or through others.
pub fn gather_touching(take group: List<Item>, edit rest: List<Item>) -> List<Item> {
  var next = 0
  while next < group.size {
    reach = group[next].rect.grown(1)
    met = rest.filter(it => it.rect.overlaps(reach))
    if not met.is_empty() { rest.retain(it => not it.rect.overlaps(reach)) }
    group.extend(met)
    next += 1
  }

  group
}

spec fn is_carried(load: Item, plinth: Item) -> Bool {
  (inner, outer) = (load.rect, plinth.rect)
  load.kind is :tank | :pump
    and plinth.kind == :plinth
    and outer.x <= inner.x
    and inner.x + inner.width <= outer.x + outer.width
    and outer.y <= inner.y
    and inner.y + inner.depth <= outer.y + outer.depth
}

// Any footprint is all the points within some radius of a core, which is one point for a tank. The
// numbers here are in half centimeters, so that a tank's center is a whole number.
fn Item.shares_ground_with(self, other: Item) -> Bool {
  if not @rect.overlaps(other.rect) { return false }
  reach = @doubled_radius() + other.doubled_radius()
  (a, b) = (@doubled_core(), other.doubled_core())
  dx = max(0, max(a.x - b.right(), b.x - a.right()))
  dy = max(0, max(a.y - b.bottom(), b.y - a.bottom()))
  reach == 0 or dx * dx + dy * dy < reach * reach
}

fn Item.doubled_radius(self) -> Int {
  if @kind == :tank { @rect.width } else { 0 }
}

fn Item.doubled_core(self) -> Rect {
  Rect { x, y, width, depth } = @rect
  Rect { x: 2 * x, y: 2 * y, width: 2 * width, depth: 2 * depth }.grown(-@doubled_radius())
}
