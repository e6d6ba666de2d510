// Finds the channel raster's points that a sync limit allows.
part of raster

// Where the sync raster starts.
fn Rasters.sync_start(self) -> Hertz {
  // Other claims call this, so a slip here would change them along with the code.
  claim if @sync_origin is some(given) { result == given } else { result == @origin }

  @sync_origin else @origin
}

// Whether a sync point is within the limit of the center, or there's no limit.
spec fn Rasters.is_near_sync(self, center: Int) -> Bool {
  limit = @sync_limit else return true
  grid.is_near(center, @sync_start(), @sync_step, limit)
}

// Whether the center is on the channel raster, and within any sync limit.
spec fn Rasters.is_usable(self, center: Int) -> Bool {
  grid.is_point(center, @origin, @channel_step) and @is_near_sync(center)
}

// The lowest usable center from `low` to `high`.
fn Rasters.lowest_usable(self, low: Hertz, high: Hertz) -> Hertz? {
  claim if result is some(found) { low <= found <= high and @is_usable(found) }
  claim every center in low..=high {
    if @is_usable(center) { result is some(found) and found <= center }
  }

  @first_usable(low, high, 1)
}

// The highest usable center from `low` to `high`.
fn Rasters.highest_usable(self, low: Hertz, high: Hertz) -> Hertz? {
  claim if result is some(found) { low <= found <= high and @is_usable(found) }
  claim every center in low..=high {
    if @is_usable(center) { result is some(found) and found >= center }
  }

  @first_usable(high, low, -1)
}

// Which way a walk goes: 1 is up, and -1 is down.
type Sign = Int where it == 1 or it == -1

// The first usable center on a walk from `start` to `end`. A walk down is a walk up in a mirror.
// It's inline so that each caller's sign is a constant, and costs nothing.
inline fn Rasters.first_usable(self, start: Hertz, end: Hertz, sign: Sign) -> Hertz? {
  gap = (sign * (@origin - start)).floor_mod(@channel_step)
  if gap > sign * (end - start) { return none }
  first = start + sign * gap
  limit = @sync_limit else return first
  past_sync = sign * (first - @sync_start())
  most = sign * (end - first) / @channel_step
  proof walk_meets_each_center(self, first, end, sign, limit)
  count = try strides.until_near(past_sync, @channel_step, @sync_step, limit, most)
  first + sign * (count * @channel_step)
}
