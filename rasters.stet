// The channel raster and the sync raster, and the centers that they allow between them.
import ./grid { Hertz, Width }
import ./strides

part proofs/rasters

// The channel raster has a point at `origin`. The sync raster has one at `sync_origin`, or at
// `origin` if that's left out. Each runs in both directions from its point. If there's a
// `sync_limit`, a center may be at most that far from a sync point.
pub data Rasters {
  origin: Hertz,
  channel_step: Width,
  sync_step: Width,
  sync_origin: Hertz? = none,
  sync_limit: Hertz? = none,
}

// Where the sync raster starts.
internal fn Rasters.sync_start(self) -> Hertz {
  // Other claims call this, so a slip here would change them along with the code.
  claim if @sync_origin is some(given) { result == given } else { result == @origin }

  @sync_origin else @origin
}

// Whether a center is a whole number of channel steps from the origin.
pub fn Rasters.has_center(self, center: Hertz) -> Bool {
  claim result == grid.is_point(center, @origin, @channel_step)

  grid.has_point(center, @origin, @channel_step)
}

// The distance from a center to the nearest sync point.
pub fn Rasters.sync_offset(self, center: Hertz) -> Hertz {
  claim grid.is_distance_to_nearest(result, center, @sync_start(), @sync_step)
  claim 2 * result <= @sync_step

  grid.distance_to_nearest(center, @sync_start(), @sync_step)
}

// Whether a sync point is within the limit of the center, or there's no limit.
internal spec fn Rasters.is_near_sync(self, center: Int) -> Bool {
  limit = @sync_limit else return true
  grid.is_near(center, @sync_start(), @sync_step, limit)
}

// Whether the center is on the channel raster, and within any sync limit.
internal spec fn Rasters.is_usable(self, center: Int) -> Bool {
  grid.is_point(center, @origin, @channel_step) and @is_near_sync(center)
}

// The lowest usable center from `low` to `high`.
internal fn Rasters.lowest_usable(self, low: Hertz, high: Hertz) -> Hertz? {
  claim if result is some(found) { low <= found <= high and @is_usable(found) }

  claim every center in low..=high {
    if @is_usable(center) { result is some(found) and found <= center }
  }

  gap = (@origin - low).floor_mod(@channel_step)
  if gap > high - low { return none }
  first = low + gap
  limit = @sync_limit else return first
  start = first - @sync_start()
  most = (high - first) / @channel_step
  prove every center in low..=high {
    if @is_usable(center) {
      any count in 0..=most {
        center == first + count * @channel_step
          and grid.is_near(start + count * @channel_step, 0, @sync_step, limit)
      }
    }
  } by {
    steps_between(first, center, @origin, @channel_step)
    spec count = (center - first).floor_div(@channel_step)
    prove 0 <= count <= most and grid.is_near(start + count * @channel_step, 0, @sync_step, limit)
  }

  first + @channel_step * try strides.until_near(start, @channel_step, @sync_step, limit, most)
}

// The highest usable center from `low` to `high`.
internal fn Rasters.highest_usable(self, low: Hertz, high: Hertz) -> Hertz? {
  claim if result is some(found) { low <= found <= high and @is_usable(found) }

  claim every center in low..=high {
    if @is_usable(center) { result is some(found) and found >= center }
  }

  gap = (high - @origin).floor_mod(@channel_step)
  if gap > high - low { return none }
  last = high - gap
  limit = @sync_limit else return last
  start = @sync_start() - last  // A walk down is a walk up in a mirror.
  most = (last - low) / @channel_step
  prove every center in low..=high {
    if @is_usable(center) {
      any count in 0..=most {
        center == last - count * @channel_step
          and grid.is_near(start + count * @channel_step, 0, @sync_step, limit)
      }
    }
  } by {
    steps_between(center, last, @origin, @channel_step)
    spec count = (last - center).floor_div(@channel_step)
    prove 0 <= count <= most and grid.is_near(start + count * @channel_step, 0, @sync_step, limit)
  }

  last - @channel_step * try strides.until_near(start, @channel_step, @sync_step, limit, most)
}
