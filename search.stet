// Finds the lowest or the highest legal center in a band, a run at a time.
import ./edges { Channel }
import ./grid { Hertz, Width }
import ./runs { Block }
import ./sync { Limit }

// Whether the center is usable, and the channel fits in a run there.
pub spec fn works(
  center: Hertz,
  licensed: [Block],
  channel: Channel,
  origin: Hertz,
  step: Width,
  limit: Limit?,
) -> Bool {
  sync.is_usable(center, origin, step, limit)
    and runs.spans(licensed, channel.lower_edge(center), channel.upper_edge(center))
}

pub fn lowest(
  licensed: [Block],
  channel: Channel,
  origin: Hertz,
  step: Width,
  limit: Limit?,
  from: Hertz,
  to: Hertz,
) -> Hertz? {
  proved require runs.are_apart(licensed)
  claim if result is some(found) {
    from <= found <= to and works(found, licensed, channel, origin, step, limit)
  }

  claim every center: Hertz {
    if from <= center <= to and works(center, licensed, channel, origin, step, limit) {
      result is some(found) and found <= center
    }
  }

  for at in licensed.partition_point(run => run.high < from)..licensed.size {
    if licensed[at].low > to { break }
    (low, high) = edges.centers_in(licensed[at], channel, from, to) else continue
    if sync.lowest(origin, step, limit, low, high) is some(found) { return found }
  }

  none
}

pub fn highest(
  licensed: [Block],
  channel: Channel,
  origin: Hertz,
  step: Width,
  limit: Limit?,
  from: Hertz,
  to: Hertz,
) -> Hertz? {
  proved require runs.are_apart(licensed)
  claim if result is some(found) {
    from <= found <= to and works(found, licensed, channel, origin, step, limit)
  }

  claim every center: Hertz {
    if from <= center <= to and works(center, licensed, channel, origin, step, limit) {
      result is some(found) and found >= center
    }
  }

  for at in reverse 0..licensed.partition_point(run => run.low <= to) {
    if licensed[at].high < from { break }
    (low, high) = edges.centers_in(licensed[at], channel, from, to) else continue
    if sync.highest(origin, step, limit, low, high) is some(found) { return found }
  }

  none
}
