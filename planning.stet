// Lists legal centers a run at a time, so that unlicensed spectrum costs nothing to pass over.
import ./edges { Channel }
import ./grid { Hertz, Width }
import ./runs { Block }
import ./sync { Limit }

pub spec fn is_rising(centers: [Hertz]) -> Bool {
  every later in 0..centers.size {
    every earlier in 0..later { centers[earlier] < centers[later] }
  }
}

// Lists the raster's points from `from` to `to` that are within any sync limit, and at which the
// channel fits in a run.
pub fn centers(
  licensed: [Block],
  channel: Channel,
  origin: Hertz,
  step: Width,
  limit: Limit?,
  from: Hertz,
  to: Hertz,
) -> List<Hertz> {
  proved require runs.are_apart(licensed)
  claim is_rising(result)
  claim every center: Hertz {
    result.has(center)
      == (from <= center <= to
        and sync.is_usable(center, origin, step, limit)
        and runs.spans(licensed, channel.lower_edge(center), channel.upper_edge(center)))
  }

  var found = List<Hertz>()
  for at, run in licensed {
    // The list has exactly the centers that fit in the runs so far.
    invariant every center: Hertz {
      found.has(center)
        == (from <= center <= to
          and sync.is_usable(center, origin, step, limit)
          and runs.spans(licensed[..at], channel.lower_edge(center), channel.upper_edge(center)))
    }

    (low, high) = edges.centers_in(run, channel, from, to) else continue
    if limit is none {
      push_points(edit found, low, high, origin, step)
    } else {
      push_usable(edit found, low, high, origin, step, limit)
    }
  }

  found
}

// Appends the raster's points from `low` to `high`.
fn push_points(edit found: List<Hertz>, low: Hertz, high: Hertz, origin: Hertz, step: Width) {
  proved require is_rising(found) and every center in found { center < low }
  claim is_rising(found)
  claim every center: Hertz {
    found.has(center)
      == ((old found).has(center)
        or (low <= center <= high and grid.is_point(center, origin, step)))
  }

  // The step past the last point may not fit in an Int.
  var next = i128(low) + (origin - low).floor_mod(step)
  while next <= high {
    invariant low <= next and grid.is_point(next, origin, step)

    found.push(Int(next))
    next += step
  }
}

// Appends the raster's points from `low` to `high` that are within the limit. It jumps from each to
// the next, so the points that are ruled out are never visited.
fn push_usable(
  edit found: List<Hertz>,
  low: Hertz,
  high: Hertz,
  origin: Hertz,
  step: Width,
  limit: Limit?,
) {
  proved require is_rising(found) and every center in found { center < low }
  claim is_rising(found)
  claim every center: Hertz {
    found.has(center)
      == ((old found).has(center)
        or (low <= center <= high and sync.is_usable(center, origin, step, limit)))
  }

  var from = low
  while sync.lowest(origin, step, limit, from, high) is some(next) {
    decreases high - from
    invariant every center: Hertz {
      found.has(center)
        == ((old found).has(center)
          or (low <= center < from
            and center <= high
            and sync.is_usable(center, origin, step, limit)))
    }

    found.push(next)
    if next == high { return }  // There may be no hertz above it.
    from = next + 1
  }
}
