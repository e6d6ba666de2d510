// Decides one retune, by trying each rule in turn.
part of raster

// All the work of a check. It takes a slice, so that its claims are proved for a table of any size.
// It's inline so that a check doesn't pay for a call just because a fallback uses it too.
inline fn decide(licensed: [Block], center: Hertz, channel: Channel, rasters: Rasters) -> Answer {
  proved require runs.are_apart(licensed)
  claim never allocates
  claim never frees
  claim never panics
  claim terminates
  claim (result.verdict is :accepted) == is_legal(center, channel, rasters, licensed)
  claim result.verdict == expected(center, channel, rasters, licensed)
  claim grid.is_distance_to_nearest(
    result.sync_offset,
    center,
    rasters.sync_start(),
    rasters.sync_step,
  )
  claim 2 * result.sync_offset <= rasters.sync_step

  var verdict: Verdict = if rasters.has_center(center) {
    judge_edges(licensed, channel, center)
  } else {
    :off_raster
  }

  sync_offset = rasters.sync_offset(center)
  if rasters.sync_limit is some(limit) and sync_offset > limit and verdict is :accepted {
    verdict = :too_far_from_sync
  }

  Answer { verdict, sync_offset }
}

// What the edge and run rules say of a carrier. It works in half hertz, so nothing is rounded.
internal spec fn expected_of_edges(licensed: [Block], channel: Channel, center: Hertz) -> Verdict {
  lower = 2 * (center - channel.lower_guard) - channel.bandwidth
  upper = 2 * (center + channel.upper_guard) + channel.bandwidth
  if not spans_halves(licensed, lower, lower) { return :unlicensed_edge(:lower) }
  if not spans_halves(licensed, upper, upper) { return :unlicensed_edge(:upper) }
  if not spans_halves(licensed, lower, 2 * center) { return :crosses_gap(:lower) }
  if not spans_halves(licensed, 2 * center, upper) { return :crosses_gap(:upper) }
  :accepted
}

internal spec fn spans_halves(licensed: [Block], low: Int, high: Int) -> Bool {
  any run in licensed { 2 * run.low <= low and high <= 2 * run.high }
}

// Tries the edge and run rules. It's inline for the same reason as `decide`.
inline fn judge_edges(licensed: [Block], channel: Channel, center: Hertz) -> Verdict {
  proved require runs.are_apart(licensed)
  claim result == expected_of_edges(licensed, channel, center)
  claim (result is :accepted)
    == runs.spans(licensed, channel.lower_edge(center), channel.upper_edge(center))

  // An edge on a half hertz is only licensed if the whole numbers on both sides of it are in a run.
  odd = channel.bandwidth % 2
  lower = channel.lower_edge(center)
  upper = channel.upper_edge(center)
  run = runs.find(licensed, lower, lower + odd) else return :unlicensed_edge(:lower)
  if upper <= run.high { return :accepted }
  if runs.find(licensed, upper - odd, upper) is none { return :unlicensed_edge(:upper) }
  :crosses_gap(if center <= run.high { :upper } else { :lower })
}
