part of proved

proof fn points_are_whole_steps(frequency: Int, origin: Int, step: grid.Width) {
  about is_whole_steps(frequency, origin, step)
  claim grid.is_point(frequency, origin, step) == is_whole_steps(frequency, origin, step)

  steps = Steps { count: (frequency - origin).floor_div(step) }
  prove if grid.is_point(frequency, origin, step) { frequency == origin + steps.count * step }
}

// A sync point is within the limit exactly when the one just below the center is, or the one above.
proof fn findable_means_near(center: Hertz, rasters: Rasters) {
  about is_findable(center, rasters)
  claim if rasters.sync_limit is some(limit) {
    is_findable(center, rasters)
      == grid.is_near(center, rasters.sync_origin else rasters.origin, rasters.sync_step, limit)
  }

  below = center - (center - (rasters.sync_origin else rasters.origin)).floor_mod(rasters.sync_step)
  prove is_sync_point(below, rasters) and is_sync_point(below + rasters.sync_step, rasters)
}

// A carrier fits in one run exactly when each hertz of it is in a block, for a table of any size.
proof fn one_run_means_all_licensed(
  joined: [Block],
  blocks: [Block],
  center: Hertz,
  channel: Channel,
) {
  require runs.are_apart(joined)
  require every hertz: Hertz { runs.covers(joined, hertz) == runs.covers(blocks, hertz) }
  claim runs.spans(joined, channel.lower_edge(center), channel.upper_edge(center))
    == uses_only(blocks, center, channel)

  prove every hertz: Int { is_licensed(blocks, hertz) == runs.covers(joined, hertz) }

  if uses_only(blocks, center, channel) {
    if joined.first_where(run => run.low <= center < run.high) is some(run) {
      // The hertz just below the center's run is unlicensed, so the carrier stops short of it.
      prove not runs.covers(joined, run.low - 1) and not occupies(center, channel, run.low - 1)

      // So is the hertz just above.
      prove not runs.covers(joined, run.high) and not occupies(center, channel, run.high)
    }
  }
}

// Joining blocks never changes which rule a carrier fails first, or at which edge.
proof fn runs_give_the_blocks_verdict(
  joined: [Block],
  blocks: [Block],
  center: Hertz,
  channel: Channel,
) {
  require runs.are_apart(joined)
  require every hertz: Hertz { runs.covers(joined, hertz) == runs.covers(blocks, hertz) }
  claim raster.expected_of_edges(joined, channel, center) == edge_verdict(blocks, center, channel)

  lower = twice_edge(center, channel, :lower)
  upper = twice_edge(center, channel, :upper)
  prove every hertz: Int { is_licensed(blocks, hertz) == runs.covers(joined, hertz) }

  // The lower edge is in a run exactly when it's in a block.
  point_is_in_both(joined, blocks, lower)
  point_is_in_both(blocks, joined, lower)

  // So is the upper edge.
  point_is_in_both(joined, blocks, upper)
  point_is_in_both(blocks, joined, upper)
}

// If two lists cover the same spectrum, a point that's in one is in the other. It's in half hertz.
proof fn point_is_in_both(these: [Block], those: [Block], point: Int) {
  require every hertz: Hertz { runs.covers(these, hertz) == runs.covers(those, hertz) }
  claim if raster.spans_halves(these, point, point) { raster.spans_halves(those, point, point) }

  if these.first_where(block => 2 * block.low <= point <= 2 * block.high) is some(block) {
    // The point is in this hertz of the block, or at one end of it.
    hertz = min(point / 2, block.high - 1)
    prove runs.covers(these, hertz) and runs.covers(those, hertz)
  }
}
