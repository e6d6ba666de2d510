part of rasters

// Two points of a raster are a whole number of steps apart, and a whole number of steps from a
// point is another point.
proof fn steps_between(lower: Int, upper: Int, origin: Int, step: Width) {
  require grid.is_point(lower, origin, step), grid.is_point(upper, origin, step)
  claim upper == lower + (upper - lower).floor_div(step) * step
}
