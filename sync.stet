// Finds the channel raster's points that a sync limit allows.
import ./grid { Hertz, Width }
import ./strides

// A center has to be within `reach` of a point of the sync raster that has this origin and step.
pub data Limit { origin: Hertz, step: Width, reach: Hertz }

pub spec fn allows(limit: Limit?, center: Int) -> Bool {
  given = limit else return true
  grid.is_near(center, given.origin, given.step, given.reach)
}

// Whether the center is on the channel raster, and within the limit if there is one.
pub spec fn is_usable(center: Int, origin: Hertz, step: Width, limit: Limit?) -> Bool {
  grid.is_point(center, origin, step) and allows(limit, center)
}

// The lowest usable center from `low` to `high`.
pub fn lowest(origin: Hertz, step: Width, limit: Limit?, low: Hertz, high: Hertz) -> Hertz? {
  claim if result is some(found) {
    low <= found <= high and is_usable(found, origin, step, limit)
  }

  claim every center in low..=high {
    if is_usable(center, origin, step, limit) { result is some(found) and found <= center }
  }

  gap = (origin - low).floor_mod(step)
  if gap > high - low { return none }
  first = low + gap
  given = limit else return first
  most = (high - first) / step
  first + step * try strides.until_near(first - given.origin, step, given.step, given.reach, most)
}

// The highest usable center from `low` to `high`.
pub fn highest(origin: Hertz, step: Width, limit: Limit?, low: Hertz, high: Hertz) -> Hertz? {
  claim if result is some(found) {
    low <= found <= high and is_usable(found, origin, step, limit)
  }

  claim every center in low..=high {
    if is_usable(center, origin, step, limit) { result is some(found) and found >= center }
  }

  gap = (high - origin).floor_mod(step)
  if gap > high - low { return none }
  last = high - gap
  given = limit else return last
  most = (last - low) / step

  // A walk down is a walk up in a mirror.
  last - step * try strides.until_near(given.origin - last, step, given.step, given.reach, most)
}
