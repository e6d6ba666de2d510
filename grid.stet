// Arithmetic on evenly spaced points, which both rasters are.

pub type Hertz = Int where it >= 0
pub type Width = Int where it >= 1

// Whether a frequency is a whole number of steps above or below the origin.
pub spec fn is_point(frequency: Int, origin: Int, step: Width) -> Bool {
  (frequency - origin).floor_mod(step) == 0
}

// Whether there's a point at this distance from the frequency, and none that's nearer.
pub spec fn is_distance_to_nearest(
  distance: Int,
  frequency: Int,
  origin: Int,
  step: Width,
) -> Bool {
  (is_point(frequency - distance, origin, step) or is_point(frequency + distance, origin, step))
    and every nearer in frequency - distance + 1..frequency + distance {
      not is_point(nearer, origin, step)
    }
}

// Whether there's a point within `reach` of the frequency.
pub spec fn is_near(frequency: Int, origin: Int, step: Width, reach: Hertz) -> Bool {
  past = (frequency - origin).floor_mod(step)
  past <= reach or step - past <= reach
}

pub fn has_point(frequency: Hertz, origin: Hertz, step: Width) -> Bool {
  claim result == is_point(frequency, origin, step)

  (frequency - origin) % step == 0
}

pub fn distance_to_nearest(frequency: Hertz, origin: Hertz, step: Width) -> Hertz {
  claim is_distance_to_nearest(result, frequency, origin, step)
  claim 2 * result <= step

  past = (frequency - origin).floor_mod(step)
  min(past, step - past)
}
