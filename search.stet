// Finds the legal center that's nearest a wanted frequency, or else falls back on the home center.
part of raster

// All the work of a search. It takes a slice, so that its claims are proved for a table of any
// size.
fn find_nearest(
  licensed: [Block],
  wanted: Hertz,
  channel: Channel,
  rasters: Rasters,
  from: Hertz,
  to: Hertz,
  direction: Direction,
  home: Hertz?,
) -> Found? {
  proved require runs.are_apart(licensed)
  claim never allocates
  claim never frees
  claim never panics
  claim terminates
  claim if result is some(found) { found.sync_offset == rasters.sync_offset(found.center) }
  claim match result {
    some(found) if found.is_fallback =>
      home == found.center and is_legal(found.center, channel, rasters, licensed)
    some(found) =>
      is_candidate(found.center, wanted, channel, rasters, from, to, direction, licensed)
    none => not (home is some(given) and is_legal(given, channel, rasters, licensed))
  }

  claim every other: Hertz {
    if is_candidate(other, wanted, channel, rasters, from, to, direction, licensed) {
      result is some(found) and not found.is_fallback and is_as_good(found.center, other, wanted)
    }
  }

  var below: Hertz? = none, above: Hertz? = none
  if direction is not :up {
    below = highest_legal(licensed, channel, rasters, from, min(to, wanted))
  }

  if direction is not :down {
    above = lowest_legal(licensed, channel, rasters, max(from, wanted), to)
  }

  center = if below is some(low) and above is some(high) {
    if wanted - low <= high - wanted { low } else { high }
  } else {
    (below else above) else return fall_back(licensed, try home, channel, rasters)
  }

  Found { center, sync_offset: rasters.sync_offset(center) }
}

// The licenses, the channel or the rasters may have changed since the home center was chosen, so it
// has to pass a check like any other center. It's inline to save a call.
inline fn fall_back(licensed: [Block], home: Hertz, channel: Channel, rasters: Rasters) -> Found? {
  proved require runs.are_apart(licensed)

  answer = decide(licensed, home, channel, rasters)
  if answer.verdict is not :accepted { return none }
  Found { center: home, sync_offset: answer.sync_offset, is_fallback: true }
}

// The lowest legal center from `from` to `to`, found a run at a time. This and `highest_legal` are
// inline since calling them adds about a tenth to a search's instructions.
inline fn lowest_legal(
  licensed: [Block],
  channel: Channel,
  rasters: Rasters,
  from: Hertz,
  to: Hertz,
) -> Hertz? {
  proved require runs.are_apart(licensed)
  claim if result is some(found) {
    from <= found <= to and is_legal(found, channel, rasters, licensed)
  }

  claim every center: Hertz {
    if from <= center <= to and is_legal(center, channel, rasters, licensed) {
      result is some(found) and found <= center
    }
  }

  for at in licensed.partition_point(run => run.high < from)..licensed.size {
    if licensed[at].low > to { break }
    (low, high) = edges.centers_in(licensed[at], channel, from, to) else continue
    if rasters.lowest_usable(low, high) is some(found) { return found }
  }

  none
}

// The highest, by the same walk from the top down.
inline fn highest_legal(
  licensed: [Block],
  channel: Channel,
  rasters: Rasters,
  from: Hertz,
  to: Hertz,
) -> Hertz? {
  proved require runs.are_apart(licensed)
  claim if result is some(found) {
    from <= found <= to and is_legal(found, channel, rasters, licensed)
  }

  claim every center: Hertz {
    if from <= center <= to and is_legal(center, channel, rasters, licensed) {
      result is some(found) and found >= center
    }
  }

  for at in reverse 0..licensed.partition_point(run => run.low <= to) {
    if licensed[at].high < from { break }
    (low, high) = edges.centers_in(licensed[at], channel, from, to) else continue
    if rasters.highest_usable(low, high) is some(found) { return found }
  }

  none
}
