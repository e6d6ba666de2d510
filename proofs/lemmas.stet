part of proved

proof fn points_are_whole_steps(frequency: Int, origin: Int, step: grid.Width) {
  about is_whole_steps(frequency, origin, step)
  claim grid.is_point(frequency, origin, step) == is_whole_steps(frequency, origin, step)

  steps = Steps { count: (frequency - origin).floor_div(step) }
  prove if grid.is_point(frequency, origin, step) { frequency == origin + steps.count * step }
}

// A carrier fits in one run exactly when each hertz of it is in a block, for a table of any size.
proof fn one_run_means_all_licensed(
  joined: [Block],
  blocks: [Block],
  center: Hertz,
  channel: Channel,
) {
  require runs.are_apart(joined)
  require every hertz: Hertz { runs.covers(joined, hertz) == runs.covers(blocks, hertz) }
  claim runs.spans(joined, channel.lower_edge(center), channel.upper_edge(center))
    == uses_only(blocks, center, channel)

  prove every hertz: Int { is_licensed(blocks, hertz) == runs.covers(joined, hertz) }

  if uses_only(blocks, center, channel) {
    if joined.first_where(run => run.low <= center < run.high) is some(run) {
      // The hertz just below the center's run is unlicensed, so the carrier stops short of it.
      prove not runs.covers(joined, run.low - 1) and not occupies(center, channel, run.low - 1)

      // So is the hertz just above.
      prove not runs.covers(joined, run.high) and not occupies(center, channel, run.high)
    }
  }
}
