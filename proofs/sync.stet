part of raster

// Each usable center from `first` to `end` is some count of channel steps from `first`, at which
// the walk in `first_usable` comes near a sync point.
proof fn walk_meets_each_center(rasters: Rasters, first: Int, end: Int, sign: Sign, limit: Hertz) {
  require grid.is_point(first, rasters.origin, rasters.channel_step), rasters.sync_limit == limit

  spec step = rasters.channel_step
  spec past_sync = sign * (first - rasters.sync_start())
  claim every center: Hertz {
    if sign * first <= sign * center <= sign * end and rasters.is_usable(center) {
      any count in 0..=sign * (end - first) / step {
        center == first + sign * (count * step)
          and grid.is_near(past_sync + count * step, 0, rasters.sync_step, limit)
      }
    }
  } by {
    steps_between(min(first, center), max(first, center), rasters.origin, step)
    spec count = (max(first, center) - min(first, center)).floor_div(step)
    prove grid.is_near(past_sync + count * step, 0, rasters.sync_step, limit)
  }
}

// Two points of a raster are a whole number of steps apart.
proof fn steps_between(lower: Int, upper: Int, origin: Int, step: Width) {
  require grid.is_point(lower, origin, step), grid.is_point(upper, origin, step)
  claim upper == lower + (upper - lower).floor_div(step) * step
}
