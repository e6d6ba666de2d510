// Finds the channel raster's points that a sync limit allows.
import ./grid { Hertz, Width }
import ./strides

part proofs/sync

// A center has to be within `reach` of a point of the sync raster that has this origin and step.
pub data Limit { origin: Hertz, step: Width, reach: Hertz }

pub spec fn allows(limit: Limit?, center: Int) -> Bool {
  given = limit else return true
  grid.is_near(center, given.origin, given.step, given.reach)
}

// Whether the center is on the channel raster, and within the limit if there is one.
pub spec fn is_usable(center: Int, origin: Hertz, step: Width, limit: Limit?) -> Bool {
  grid.is_point(center, origin, step) and allows(limit, center)
}

// The lowest usable center from `low` to `high`.
pub fn lowest(origin: Hertz, step: Width, limit: Limit?, low: Hertz, high: Hertz) -> Hertz? {
  claim if result is some(found) {
    low <= found <= high and is_usable(found, origin, step, limit)
  }

  claim every center in low..=high {
    if is_usable(center, origin, step, limit) { result is some(found) and found <= center }
  }

  gap = (origin - low).floor_mod(step)
  if gap > high - low { return none }
  first = low + gap
  given = limit else return first
  start = first - given.origin
  most = (high - first) / step
  prove every center in low..=high {
    if is_usable(center, origin, step, limit) {
      any count in 0..=most {
        center == first + count * step
          and grid.is_near(start + count * step, 0, given.step, given.reach)
      }
    }
  } by {
    steps_between(first, center, origin, step)
    spec count = (center - first).floor_div(step)
    prove 0 <= count <= most and grid.is_near(start + count * step, 0, given.step, given.reach)
  }

  first + step * try strides.until_near(start, step, given.step, given.reach, most)
}

// The highest usable center from `low` to `high`.
pub fn highest(origin: Hertz, step: Width, limit: Limit?, low: Hertz, high: Hertz) -> Hertz? {
  claim if result is some(found) {
    low <= found <= high and is_usable(found, origin, step, limit)
  }

  claim every center in low..=high {
    if is_usable(center, origin, step, limit) { result is some(found) and found >= center }
  }

  gap = (high - origin).floor_mod(step)
  if gap > high - low { return none }
  last = high - gap
  given = limit else return last
  start = given.origin - last  // A walk down is a walk up in a mirror.
  most = (last - low) / step
  prove every center in low..=high {
    if is_usable(center, origin, step, limit) {
      any count in 0..=most {
        center == last - count * step
          and grid.is_near(start + count * step, 0, given.step, given.reach)
      }
    }
  } by {
    steps_between(center, last, origin, step)
    spec count = (last - center).floor_div(step)
    prove 0 <= count <= most and grid.is_near(start + count * step, 0, given.step, given.reach)
  }

  last - step * try strides.until_near(start, step, given.step, given.reach, most)
}
