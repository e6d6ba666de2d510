// Finds the lowest or the highest legal center in a band, a run at a time.
import ./edges { Channel }
import ./grid { Hertz }
import ./rasters { Rasters }
import ./runs { Block }

// Whether the center is usable, and the channel fits in a run there.
pub spec fn works(center: Hertz, licensed: [Block], channel: Channel, rasters: Rasters) -> Bool {
  rasters.is_usable(center)
    and runs.spans(licensed, channel.lower_edge(center), channel.upper_edge(center))
}

// This and `highest` are inline since calling them adds about a tenth to a search's instructions.
pub inline fn lowest(
  licensed: [Block],
  channel: Channel,
  rasters: Rasters,
  from: Hertz,
  to: Hertz,
) -> Hertz? {
  proved require runs.are_apart(licensed)
  claim if result is some(found) {
    from <= found <= to and works(found, licensed, channel, rasters)
  }

  claim every center: Hertz {
    if from <= center <= to and works(center, licensed, channel, rasters) {
      result is some(found) and found <= center
    }
  }

  for at in licensed.partition_point(run => run.high < from)..licensed.size {
    if licensed[at].low > to { break }
    (low, high) = edges.centers_in(licensed[at], channel, from, to) else continue
    if rasters.lowest_usable(low, high) is some(found) { return found }
  }

  none
}

pub inline fn highest(
  licensed: [Block],
  channel: Channel,
  rasters: Rasters,
  from: Hertz,
  to: Hertz,
) -> Hertz? {
  proved require runs.are_apart(licensed)
  claim if result is some(found) {
    from <= found <= to and works(found, licensed, channel, rasters)
  }

  claim every center: Hertz {
    if from <= center <= to and works(center, licensed, channel, rasters) {
      result is some(found) and found >= center
    }
  }

  for at in reverse 0..licensed.partition_point(run => run.low <= to) {
    if licensed[at].high < from { break }
    (low, high) = edges.centers_in(licensed[at], channel, from, to) else continue
    if rasters.highest_usable(low, high) is some(found) { return found }
  }

  none
}
