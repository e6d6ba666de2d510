// The rules about a carrier's edges. These work on a slice of runs, so that they're proved for a
// table of any size.
import ./grid { Hertz, Width }
import ./runs { Block }

// A carrier's shape, wherever it's centered.
pub data Channel { bandwidth: Width, lower_guard: Hertz, upper_guard: Hertz }

// The edges are i128s since one may be below zero, or past the largest Int. An odd bandwidth puts
// them on a half hertz, and they're rounded outward. Blocks end on whole numbers, so that gives the
// same verdict as the exact edges would.
pub fn Channel.lower_edge(self, center: Hertz) -> i128 {
  claim 2 * result <= 2 * center - @bandwidth - 2 * @lower_guard <= 2 * result + 1

  i128(center) - @bandwidth.ceil_div(2) - @lower_guard
}

pub fn Channel.upper_edge(self, center: Hertz) -> i128 {
  claim 2 * result - 1 <= 2 * center + @bandwidth + 2 * @upper_guard <= 2 * result

  i128(center) + @bandwidth.ceil_div(2) + @upper_guard
}

pub type Edge = lower | upper

// The rules are tried in this order, and the lower edge before the upper.
pub type Verdict =
  | unchecked  // No check has written to this Answer yet.
  | accepted
  | off_raster             // The center isn't a whole number of steps from the origin.
  | unlicensed_edge(Edge)  // This edge isn't in any block.
  | crosses_gap(Edge)      // Both edges are licensed, but a gap cuts this one off from the center.

// What the edge and run rules say of a carrier.
pub spec fn expected(licensed: [Block], lower: Int, center: Int, upper: Int) -> Verdict {
  if not runs.holds(licensed, lower) { return :unlicensed_edge(:lower) }
  if not runs.holds(licensed, upper) { return :unlicensed_edge(:upper) }
  if not runs.spans(licensed, lower, center) { return :crosses_gap(:lower) }
  if not runs.spans(licensed, center, upper) { return :crosses_gap(:upper) }
  :accepted
}

pub fn judge(licensed: [Block], channel: Channel, center: Hertz) -> Verdict {
  proved require runs.are_apart(licensed)
  spec low = channel.lower_edge(center)
  spec high = channel.upper_edge(center)
  claim result == expected(licensed, low, center, high)
  claim (result is :accepted) == runs.spans(licensed, low, high)

  run = runs.find(licensed, channel.lower_edge(center)) else return :unlicensed_edge(:lower)
  upper = channel.upper_edge(center)
  if upper <= run.high { return :accepted }
  if runs.find(licensed, upper) is none { return :unlicensed_edge(:upper) }
  :crosses_gap(if center <= run.high { :upper } else { :lower })
}
