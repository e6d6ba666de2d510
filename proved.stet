// The package's rules, stated about the blocks as the operator gave them. The claims don't use the
// package's own runs, edges or spec functions, so a slip in those can't hide here. Users can't
// import this file.

must be proved  // raster.stet's line doesn't reach this file.

import ./grid
import ./raster {
  Answer, Block, Channel, Direction, Edge, Found, Hertz, Licenses, Rasters, Verdict,
}
import ./runs

part proofs/lemmas

spec fn share_hertz(a: Block, b: Block) -> Bool { max(a.low, b.low) < min(a.high, b.high) }

spec fn has_shared_hertz(blocks: [Block]) -> Bool {
  any i, a in blocks {
    any j, b in blocks { i != j and share_hertz(a, b) }
  }
}

// Whether the spectrum from `hertz` to `hertz + 1` is in a block.
spec fn is_licensed(blocks: [Block], hertz: Int) -> Bool {
  any block in blocks { block.low <= hertz and hertz + 1 <= block.high }
}

// Where a guard-widened edge is. It's doubled, so that half a bandwidth is exact.
spec fn twice_edge(center: Hertz, channel: Channel, side: Edge) -> Int {
  match side {
    :lower => 2 * center - channel.bandwidth - 2 * channel.lower_guard
    :upper => 2 * center + channel.bandwidth + 2 * channel.upper_guard
  }
}

// Whether the carrier or its guards take any of the spectrum from `hertz` to `hertz + 1`.
spec fn occupies(center: Hertz, channel: Channel, hertz: Int) -> Bool {
  2 * (hertz + 1) > twice_edge(center, channel, :lower)
    and 2 * hertz < twice_edge(center, channel, :upper)
}

spec fn uses_only(blocks: [Block], center: Hertz, channel: Channel) -> Bool {
  every hertz: Int {
    if occupies(center, channel, hertz) { is_licensed(blocks, hertz) }
  }
}

spec fn is_edge_in_a_block(blocks: [Block], center: Hertz, channel: Channel, side: Edge) -> Bool {
  any block in blocks {
    2 * block.low <= twice_edge(center, channel, side) <= 2 * block.high
  }
}

// Whether the carrier takes an unlicensed hertz on this side of its center.
spec fn has_gap(blocks: [Block], center: Hertz, channel: Channel, side: Edge) -> Bool {
  any hertz: Int {
    occupies(center, channel, hertz)
      and (hertz < center) == (side is :lower)
      and not is_licensed(blocks, hertz)
  }
}

// The first of README.md's rules for edges that a carrier breaks.
spec fn edge_verdict(blocks: [Block], center: Hertz, channel: Channel) -> Verdict {
  if not is_edge_in_a_block(blocks, center, channel, :lower) { return :unlicensed_edge(:lower) }
  if not is_edge_in_a_block(blocks, center, channel, :upper) { return :unlicensed_edge(:upper) }
  if has_gap(blocks, center, channel, :lower) { return :crosses_gap(:lower) }
  if has_gap(blocks, center, channel, :upper) { return :crosses_gap(:upper) }
  :accepted
}

// A whole number of any size or sign.
spec data Steps { count: Int }

spec fn is_whole_steps(frequency: Int, origin: Int, step: Int) -> Bool {
  any steps: Steps { frequency == origin + steps.count * step }
}

// A sync origin that's given counts alone, and the channel raster's origin has no part.
spec fn is_sync_point(frequency: Int, rasters: Rasters) -> Bool {
  match rasters.sync_origin {
    some(given) => is_whole_steps(frequency, given, rasters.sync_step)
    none => is_whole_steps(frequency, rasters.origin, rasters.sync_step)
  }
}

// Whether a handset can find the carrier: there's no limit, or a sync point is within it.
spec fn is_findable(center: Hertz, rasters: Rasters) -> Bool {
  limit = rasters.sync_limit else return true
  any point in center - limit..=center + limit { is_sync_point(point, rasters) }
}

// The first of README.md's rules that a carrier breaks.
spec fn first_verdict(
  blocks: [Block],
  center: Hertz,
  channel: Channel,
  rasters: Rasters,
) -> Verdict {
  if not is_whole_steps(center, rasters.origin, rasters.channel_step) { return :off_raster }
  verdict = edge_verdict(blocks, center, channel)
  if verdict is not :accepted { return verdict }
  if is_findable(center, rasters) { :accepted } else { :too_far_from_sync }
}

// The terms on which a carrier is accepted, listed or found.
spec fn is_allowed(blocks: [Block], center: Hertz, channel: Channel, rasters: Rasters) -> Bool {
  is_whole_steps(center, rasters.origin, rasters.channel_step)
    and uses_only(blocks, center, channel)
    and is_findable(center, rasters)
}

// Loads a table and checks one carrier, as a radio does.
fn load_then_check<n>(
  blocks: [Block],
  center: Hertz,
  channel: Channel,
  rasters: Rasters,
) -> Answer {
  claim never panics
  claim terminates

  // A table that fits is only refused if some hertz is in two of its blocks.
  claim fails == (blocks.size > n or has_shared_hertz(blocks))

  // The error sends the operator to the right place: the table's room, or else the first block
  // that reuses a hertz.
  claim (fails :too_many_blocks) == (blocks.size > n)
  claim if fails :overlapping_block(index) {
    index < blocks.size
      and not has_shared_hertz(blocks[..index])
      and any earlier in blocks[..index] { share_hertz(earlier, blocks[index]) }
  }

  // Not one hertz of anyone else's spectrum is used, so no gap is ever bridged. And a carrier on
  // the raster that keeps to the operator's spectrum is only turned away if handsets can't find it.
  claim if succeeds {
    (result.verdict is :accepted) == is_allowed(blocks, center, channel, rasters)
  }

  // The limit is on the very offset that's reported.
  claim if succeeds {
    is_findable(center, rasters)
      == if rasters.sync_limit is some(limit) { result.sync_offset <= limit } else { true }
  }

  // A rejection names the first rule that failed, and the edge that failed it.
  claim if succeeds {
    result.verdict == first_verdict(blocks, center, channel, rasters)
  }

  // Some sync point is exactly this far away, and none is nearer.
  claim if succeeds {
    is_sync_point(center - result.sync_offset, rasters)
      or is_sync_point(center + result.sync_offset, rasters)
  }

  claim if succeeds {
    every nearer in center - result.sync_offset + 1..center + result.sync_offset {
      not is_sync_point(nearer, rasters)
    }
  }

  claim if succeeds { 2 * result.sync_offset <= rasters.sync_step }

  licenses = Licenses<n>.load(blocks)
  var answer = Answer {}
  licenses.check(center, channel, rasters, edit answer)
  proof one_run_means_all_licensed(licenses.runs(), blocks, center, channel)
  proof runs_give_the_blocks_verdict(licenses.runs(), blocks, center, channel)
  answer
}

// Loads a table and lists a band, as a planning tool does.
fn load_then_list<n>(
  blocks: [Block],
  channel: Channel,
  rasters: Rasters,
  from: Hertz,
  to: Hertz,
) -> List<Hertz> {
  claim never panics
  claim terminates
  claim fails == (blocks.size > n or has_shared_hertz(blocks))

  // These are the terms on which `load_then_check` accepts. So a planner is never offered a center
  // that the radio would refuse, and never misses one.
  claim if succeeds {
    every center: Hertz {
      result.has(center) == (from <= center <= to and is_allowed(blocks, center, channel, rasters))
    }
  }

  // The list rises, so nothing is in it twice.
  claim if succeeds {
    every at in 1..result.size { result[at - 1] < result[at] }
  }

  licenses = Licenses<n>.load(blocks)
  prove every center: Hertz {
    runs.spans(licenses.runs(), channel.lower_edge(center), channel.upper_edge(center))
      == uses_only(blocks, center, channel)
  } by {
    one_run_means_all_licensed(licenses.runs(), blocks, center, channel)
  }

  licenses.legal_centers(channel, rasters, from, to)
}

spec fn is_toward(center: Hertz, wanted: Hertz, direction: Direction) -> Bool {
  match direction {
    :up => center >= wanted
    :down => center <= wanted
    :either => true
  }
}

spec fn distance(a: Hertz, b: Hertz) -> Int { max(a, b) - min(a, b) }

// Loads a table and searches a band, as a radio does after a rejection.
fn load_then_search<n>(
  blocks: [Block],
  wanted: Hertz,
  channel: Channel,
  rasters: Rasters,
  from: Hertz,
  to: Hertz,
  direction: Direction,
  home: Hertz?,
) -> Found? {
  claim never panics
  claim terminates
  claim fails == (blocks.size > n or has_shared_hertz(blocks))

  // Whatever the home center is, the radio is never steered off the raster, onto anyone else's
  // spectrum, or to where handsets can't find it.
  claim if succeeds and result is some(found) { is_allowed(blocks, found.center, channel, rasters) }

  // It only leaves its band or goes the wrong way to go home, and then the answer says so.
  claim if succeeds and result is some(found) {
    if found.is_fallback {
      home == found.center
    } else {
      from <= found.center <= to and is_toward(found.center, wanted, direction)
    }
  }

  // A cell whose home center would do is never left off the air.
  claim if succeeds and home is some(given) and is_allowed(blocks, given, channel, rasters) {
    result is not none
  }

  // If any center in the band and direction would do, one is found, and isn't called a fallback. No
  // other is nearer, or as near and lower.
  claim if succeeds {
    every other: Hertz {
      if from <= other <= to
          and is_toward(other, wanted, direction)
          and is_allowed(blocks, other, channel, rasters) {
        result is some(found)
          and not found.is_fallback
          and distance(found.center, wanted) <= distance(other, wanted)
          and (distance(found.center, wanted) < distance(other, wanted) or found.center <= other)
      }
    }
  }

  licenses = Licenses<n>.load(blocks)
  prove every center: Hertz {
    raster.is_legal(center, channel, rasters, licenses.runs())
      == is_allowed(blocks, center, channel, rasters)
  } by {
    one_run_means_all_licensed(licenses.runs(), blocks, center, channel)
  }

  licenses.nearest_center(wanted, channel, rasters, from, to, direction, home)
}

// A check of the center that a search found or fell back on accepts it, and reports the same
// offset.
fn check_agrees_with_search<n>(
  licenses: Licenses<n>,
  wanted: Hertz,
  channel: Channel,
  rasters: Rasters,
  from: Hertz,
  to: Hertz,
  direction: Direction,
  home: Hertz?,
) -> Bool {
  claim result

  found =
    licenses.nearest_center(wanted, channel, rasters, from, to, direction, home) else return true
  var answer = Answer {}
  licenses.check(found.center, channel, rasters, edit answer)
  answer.verdict is :accepted and answer.sync_offset == found.sync_offset
}

// If a search with no home center finds something, giving one changes no part of the answer.
// Otherwise, any answer is marked as a fallback.
fn home_comes_last<n>(
  licenses: Licenses<n>,
  wanted: Hertz,
  channel: Channel,
  rasters: Rasters,
  from: Hertz,
  to: Hertz,
  direction: Direction,
  home: Hertz,
) -> Bool {
  claim result

  with_home = licenses.nearest_center(wanted, channel, rasters, from, to, direction, home)
  match licenses.nearest_center(wanted, channel, rasters, from, to, direction) {
    some(found) => with_home == found and not found.is_fallback
    none => if with_home is some(found) { found.is_fallback } else { true }
  }
}

// With no sync limit, giving a sync origin, moving it or taking it away changes no verdict and no
// planner's list.
fn no_limit_ignores_sync_origin<n>(
  licenses: Licenses<n>,
  center: Hertz,
  channel: Channel,
  rasters: Rasters,
  sync_origin: Hertz?,
  from: Hertz,
  to: Hertz,
) -> Bool {
  claim result

  given = Rasters { ..rasters, sync_limit: none }
  moved = Rasters { ..given, sync_origin }
  var first = Answer {}, second = Answer {}
  licenses.check(center, channel, given, edit first)
  licenses.check(center, channel, moved, edit second)
  given_list = licenses.legal_centers(channel, given, from, to)
  moved_list = licenses.legal_centers(channel, moved, from, to)

  // Without this step, the proof takes ten times as long.
  proof same_members_sorted(given_list, moved_list, (a, b) => a < b)
  first.verdict == second.verdict and given_list == moved_list
}

// The frequency that's reported for an edge is exact, or else half a hertz further out.
pub proof fn edges_round_outward(center: Hertz, channel: Channel) {
  claim 0 <= twice_edge(center, channel, :lower) - 2 * channel.edge(:lower, center) <= 1
  claim 0 <= 2 * channel.edge(:upper, center) - twice_edge(center, channel, :upper) <= 1
}

// Stet proves a generic function only at the sizes that some code calls it with. So the rest of
// this file calls the six above, and through them each method of `Licenses`, at the sizes that a
// radio is likely to have. It never runs. For the other sizes, see test/sizes.sh.

// The arguments of those calls. They only make the calls compile, and narrow nothing: once a call
// has named a size, the function's claims are proved for all arguments at that size.
pub data Inputs {
  blocks: List<Block>,
  center: Hertz,
  channel: Channel,
  rasters: Rasters,
  from: Hertz,
  to: Hertz,
  direction: Direction,
  home: Hertz,
  sync_origin: Hertz?,
}

pub fn at_likely_sizes(inputs: Inputs) {
  at_sizes_up_to<64>(inputs)
  at_powers_of_two_up_to<65_536>(inputs)
}

pub fn at_sizes_up_to<n>(inputs: Inputs) {
  at_size<n>(inputs)
  if n > 0 { at_sizes_up_to<n - 1>(inputs) }
}

pub fn at_powers_of_two_up_to<n>(inputs: Inputs) {
  at_size<n>(inputs)
  if n > 1 { at_powers_of_two_up_to<n / 2>(inputs) }
}

// Has every rule in this file proved for a table with room for n blocks.
pub fn at_size<n>(inputs: Inputs) {
  Inputs { blocks, center, channel, rasters, from, to, direction, home, sync_origin } = inputs
  _ = load_then_check<n>(blocks, center, channel, rasters)
  _ = load_then_list<n>(blocks, channel, rasters, from, to)
  _ = load_then_search<n>(blocks, center, channel, rasters, from, to, direction, home)

  licenses = Licenses<n>.load(blocks)
  _ = check_agrees_with_search(licenses, center, channel, rasters, from, to, direction, home)
  _ = home_comes_last(licenses, center, channel, rasters, from, to, direction, home)
  _ = no_limit_ignores_sync_origin(licenses, center, channel, rasters, sync_origin, from, to)
}
