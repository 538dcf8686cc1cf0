// What each basin is to someone who's looking at the yard. The liquid treats them all alike.
import ./basin { Basin, microns_per_cm }
import ./item { Item }
import ./network { outside }
import ./tiers { Tier }

// The compartments are numbered from 1, and are lettered by that. A top is that of a plinth or a
// pump that holds liquid back, and its height is from the ground.
pub type Surface = open_ground | compartment(number: Int) | top(block: Item, height: Size)

pub fn find_surfaces(tiers: [Tier], basins: [Basin], barriers: [Item]) -> List<Surface> {
  var surfaces = List<Surface>(), count = 0
  for basin, tier in tiers {
    if basin == outside {
      surfaces.push(:open_ground)
    } else if tier.is_top() {
      id = basins[basin].solids.first_where(it => it.top == tier.height)?.id
      block = barriers.first_where(it => it.id == id) else panic("a top has nothing under it")
      surfaces.push(:top(block, tier.height))
    } else {
      count += 1
      surfaces.push(:compartment(count))
    }
  }

  surfaces
}

// It's none for anything but a compartment.
pub fn Surface.number(self) -> Int? {
  if self is :compartment(number) { number } else { none }
}

// In micrometers. A compartment's depth is from the ground, and that on a top is from there.
pub fn Surface.depth(self, level: Int) -> Int {
  if self is :top(_, height) { max(0, level - height * microns_per_cm) } else { level }
}
