// Where a carrier's guard-widened edges are.
import ./grid { Hertz, Width }
import ./runs { Block }

part verdict

// A carrier's shape, wherever it's centered.
pub data Channel { bandwidth: Width, lower_guard: Hertz, upper_guard: Hertz }

// The edges are i128s since one may be below zero, or past the largest Int. An odd bandwidth puts
// them on a half hertz, and they're rounded outward.
pub fn Channel.lower_edge(self, center: Hertz) -> i128 {
  claim 2 * result <= 2 * center - @bandwidth - 2 * @lower_guard <= 2 * result + 1

  i128(center) - @bandwidth.ceil_div(2) - @lower_guard
}

pub fn Channel.upper_edge(self, center: Hertz) -> i128 {
  claim 2 * result - 1 <= 2 * center + @bandwidth + 2 * @upper_guard <= 2 * result

  i128(center) + @bandwidth.ceil_div(2) + @upper_guard
}

pub type Edge = lower | upper

// Where the edge that a verdict names is.
pub fn Channel.edge(self, side: Edge, center: Hertz) -> i128 {
  claim result == if side is :lower { @lower_edge(center) } else { @upper_edge(center) }

  match side {
    :lower => @lower_edge(center)
    :upper => @upper_edge(center)
  }
}

// The lowest and highest frequencies from `from` to `to` at which the channel fits in the run.
pub fn centers_in(run: Block, channel: Channel, from: Hertz, to: Hertz) -> (Hertz, Hertz)? {
  low = max(run.low - channel.lower_edge(0), i128(from))
  high = min(run.high - channel.upper_edge(0), i128(to))
  if low <= high { (Int(low), Int(high)) } else { none }
}
