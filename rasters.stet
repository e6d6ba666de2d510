// The channel raster and the sync raster, and the centers that they allow between them.
import ./grid { Hertz, Width }
import ./strides

part proofs/rasters

// The channel raster has a point at `origin`. The sync raster has one at `sync_origin`, or at
// `origin` if that's left out. Each runs in both directions from its point. If there's a
// `sync_limit`, a center may be at most that far from a sync point.
pub data Rasters {
  origin: Hertz,
  channel_step: Width,
  sync_step: Width,
  sync_origin: Hertz? = none,
  sync_limit: Hertz? = none,
}

// Where the sync raster starts.
internal fn Rasters.sync_start(self) -> Hertz {
  // Other claims call this, so a slip here would change them along with the code.
  claim if @sync_origin is some(given) { result == given } else { result == @origin }

  @sync_origin else @origin
}

// Whether a center is a whole number of channel steps from the origin.
pub fn Rasters.has_center(self, center: Hertz) -> Bool {
  claim result == grid.is_point(center, @origin, @channel_step)

  grid.has_point(center, @origin, @channel_step)
}

// The distance from a center to the nearest sync point.
pub fn Rasters.sync_offset(self, center: Hertz) -> Hertz {
  claim grid.is_distance_to_nearest(result, center, @sync_start(), @sync_step)
  claim 2 * result <= @sync_step

  grid.distance_to_nearest(center, @sync_start(), @sync_step)
}

// Whether a sync point is within the limit of the center, or there's no limit.
internal spec fn Rasters.is_near_sync(self, center: Int) -> Bool {
  limit = @sync_limit else return true
  grid.is_near(center, @sync_start(), @sync_step, limit)
}

// Whether the center is on the channel raster, and within any sync limit.
internal spec fn Rasters.is_usable(self, center: Int) -> Bool {
  grid.is_point(center, @origin, @channel_step) and @is_near_sync(center)
}

// The lowest usable center from `low` to `high`.
internal fn Rasters.lowest_usable(self, low: Hertz, high: Hertz) -> Hertz? {
  claim if result is some(found) { low <= found <= high and @is_usable(found) }
  claim every center in low..=high {
    if @is_usable(center) { result is some(found) and found <= center }
  }

  @first_usable(low, high, 1)
}

// The highest usable center from `low` to `high`.
internal fn Rasters.highest_usable(self, low: Hertz, high: Hertz) -> Hertz? {
  claim if result is some(found) { low <= found <= high and @is_usable(found) }
  claim every center in low..=high {
    if @is_usable(center) { result is some(found) and found >= center }
  }

  @first_usable(high, low, -1)
}

// Which way a walk goes: 1 is up, and -1 is down.
type Sign = Int where it == 1 or it == -1

// The first usable center on a walk from `start` to `end`. A walk down is a walk up in a mirror.
// It's inline so that each caller's sign is a constant, and costs nothing.
inline fn Rasters.first_usable(self, start: Hertz, end: Hertz, sign: Sign) -> Hertz? {
  gap = (sign * (@origin - start)).floor_mod(@channel_step)
  if gap > sign * (end - start) { return none }
  first = start + sign * gap
  limit = @sync_limit else return first
  past_sync = sign * (first - @sync_start())
  most = sign * (end - first) / @channel_step
  proof walk_meets_each_center(self, first, end, sign, limit)
  count = try strides.until_near(past_sync, @channel_step, @sync_step, limit, most)
  first + sign * (count * @channel_step)
}
