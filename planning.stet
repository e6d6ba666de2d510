// Lists legal centers a run at a time, so that unlicensed spectrum costs nothing to pass over.
part of raster

spec fn is_rising(centers: [Hertz]) -> Bool {
  every later in 0..centers.size {
    every earlier in 0..later { centers[earlier] < centers[later] }
  }
}

// All the work of a list. It takes a slice, so that its claims are proved for a table of any size.
fn list_centers(
  licensed: [Block],
  channel: Channel,
  rasters: Rasters,
  from: Hertz,
  to: Hertz,
) -> List<Hertz> {
  proved require runs.are_apart(licensed)
  claim is_rising(result)
  claim every center: Hertz {
    result.has(center) == (from <= center <= to and is_legal(center, channel, rasters, licensed))
  }

  var found = List<Hertz>()
  for at, run in licensed {
    // The list has exactly the legal centers of the runs so far.
    invariant every center: Hertz {
      found.has(center)
        == (from <= center <= to and is_legal(center, channel, rasters, licensed[..at]))
    }

    (low, high) = edges.centers_in(run, channel, from, to) else continue
    if rasters.sync_limit is none {
      push_points(edit found, low, high, rasters)
    } else {
      push_usable(edit found, low, high, rasters)
    }
  }

  found
}

// Appends the raster's points from `low` to `high`. With no sync limit, `push_usable` would give
// the same list, but it divides for each center where this only adds, and takes about 7 times as
// long.
fn push_points(edit found: List<Hertz>, low: Hertz, high: Hertz, rasters: Rasters) {
  proved require is_rising(found) and every center in found { center < low }
  claim is_rising(found)
  claim every center: Hertz {
    found.has(center)
      == ((old found).has(center)
        or (low <= center <= high and grid.is_point(center, rasters.origin, rasters.channel_step)))
  }

  // The step past the last point may not fit in an Int.
  var next = i128(low) + (rasters.origin - low).floor_mod(rasters.channel_step)
  while next <= high {
    invariant low <= next and grid.is_point(next, rasters.origin, rasters.channel_step)

    found.push(Int(next))
    next += rasters.channel_step
  }
}

// Appends the raster's points from `low` to `high` that are within the limit. It jumps from each to
// the next, so the points that are ruled out are never visited.
fn push_usable(edit found: List<Hertz>, low: Hertz, high: Hertz, rasters: Rasters) {
  proved require is_rising(found) and every center in found { center < low }
  claim is_rising(found)
  claim every center: Hertz {
    found.has(center)
      == ((old found).has(center) or (low <= center <= high and rasters.is_usable(center)))
  }

  var from = low
  while rasters.lowest_usable(from, high) is some(next) {
    decreases high - from
    invariant every center: Hertz {
      found.has(center)
        == ((old found).has(center)
          or (low <= center < from and center <= high and rasters.is_usable(center)))
    }

    found.push(next)
    if next == high { return }  // There may be no hertz above it.
    from = next + 1
  }
}
