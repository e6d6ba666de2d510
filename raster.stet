// Decides whether a radio may tune to a carrier. All frequencies are whole numbers of hertz.

pub module

must be proved
must not panic
must terminate

import ./grid

// A frequency, or a distance between two. For a number from outside, use `Hertz.of(n)`.
pub type Hertz = grid.Hertz

// A bandwidth or a raster's step, which can't be zero.
pub type Width = grid.Width

// Both rasters have a point at `origin`, and run in both directions from it.
pub data Rasters { origin: Hertz, channel_step: Width, sync_step: Width }

// Whether a center is a whole number of channel steps from the origin.
pub fn Rasters.has_center(self, center: Hertz) -> Bool {
  claim result == grid.is_point(center, @origin, @channel_step)

  grid.has_point(center, @origin, @channel_step)
}

// The distance from a center to the nearest sync point.
pub fn Rasters.sync_offset(self, center: Hertz) -> Hertz {
  claim grid.is_distance_to_nearest(result, center, @origin, @sync_step)
  claim 2 * result <= @sync_step

  grid.distance_to_nearest(center, @origin, @sync_step)
}
