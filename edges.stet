// The rules about a carrier's edges. These work on a slice of runs, so that they're proved for a
// table of any size.
import ./grid { Hertz, Width }
import ./runs { Block }

// A carrier's shape, wherever it's centered.
pub data Channel { bandwidth: Width, lower_guard: Hertz, upper_guard: Hertz }

// The edges are i128s since one may be below zero, or past the largest Int. An odd bandwidth puts
// them on a half hertz, and they're rounded outward.
pub fn Channel.lower_edge(self, center: Hertz) -> i128 {
  claim 2 * result <= 2 * center - @bandwidth - 2 * @lower_guard <= 2 * result + 1

  i128(center) - @bandwidth.ceil_div(2) - @lower_guard
}

pub fn Channel.upper_edge(self, center: Hertz) -> i128 {
  claim 2 * result - 1 <= 2 * center + @bandwidth + 2 * @upper_guard <= 2 * result

  i128(center) + @bandwidth.ceil_div(2) + @upper_guard
}

pub type Edge = lower | upper

// Where the edge that a verdict names is.
pub fn Channel.edge(self, side: Edge, center: Hertz) -> i128 {
  claim result == if side is :lower { @lower_edge(center) } else { @upper_edge(center) }

  match side {
    :lower => @lower_edge(center)
    :upper => @upper_edge(center)
  }
}

// The rules are tried in this order, and the lower edge before the upper.
pub type Verdict =
  | unchecked  // No check has written to this Answer yet.
  | accepted
  | off_raster             // The center isn't a whole number of steps from the origin.
  | unlicensed_edge(Edge)  // This edge isn't in any block.
  | crosses_gap(Edge)      // Both edges are licensed, but a gap cuts this one off from the center.
  | too_far_from_sync      // The sync offset is more than the sync limit.

// What the edge and run rules say of a carrier. It works in half hertz, so nothing is rounded.
pub spec fn expected(licensed: [Block], channel: Channel, center: Hertz) -> Verdict {
  lower = 2 * (center - channel.lower_guard) - channel.bandwidth
  upper = 2 * (center + channel.upper_guard) + channel.bandwidth
  if not spans_halves(licensed, lower, lower) { return :unlicensed_edge(:lower) }
  if not spans_halves(licensed, upper, upper) { return :unlicensed_edge(:upper) }
  if not spans_halves(licensed, lower, 2 * center) { return :crosses_gap(:lower) }
  if not spans_halves(licensed, 2 * center, upper) { return :crosses_gap(:upper) }
  :accepted
}

pub spec fn spans_halves(licensed: [Block], low: Int, high: Int) -> Bool {
  any run in licensed { 2 * run.low <= low and high <= 2 * run.high }
}

// It's inline for the same reason as its caller, `decide` in raster.stet.
pub inline fn judge(licensed: [Block], channel: Channel, center: Hertz) -> Verdict {
  proved require runs.are_apart(licensed)
  claim result == expected(licensed, channel, center)
  claim (result is :accepted)
    == runs.spans(licensed, channel.lower_edge(center), channel.upper_edge(center))

  // An edge on a half hertz is only licensed if the whole numbers on both sides of it are in a run.
  odd = channel.bandwidth % 2
  lower = channel.lower_edge(center)
  upper = channel.upper_edge(center)
  run = runs.find(licensed, lower, lower + odd) else return :unlicensed_edge(:lower)
  if upper <= run.high { return :accepted }
  if runs.find(licensed, upper - odd, upper) is none { return :unlicensed_edge(:upper) }
  :crosses_gap(if center <= run.high { :upper } else { :lower })
}

// The lowest and highest frequencies from `from` to `to` at which the channel fits in the run.
pub fn centers_in(run: Block, channel: Channel, from: Hertz, to: Hertz) -> (Hertz, Hertz)? {
  low = max(run.low - channel.lower_edge(0), i128(from))
  high = min(run.high - channel.upper_edge(0), i128(to))
  if low <= high { (Int(low), Int(high)) } else { none }
}
