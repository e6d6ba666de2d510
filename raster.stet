// Decides whether a radio may tune to a carrier. All frequencies are whole numbers of hertz.
//
// This file is the interface. The work of a check, a list and a search is in its parts.

pub module

must be proved
must not panic
must terminate

import ./edges
import ./grid
import ./runs
import ./strides

part checking, planning, search, sync, proofs/sync

// A frequency, or a distance between two. For a number from outside, use `Hertz.of(n)`.
pub type Hertz = grid.Hertz

// A bandwidth or a raster's step, which can't be zero.
pub type Width = grid.Width

// The channel raster has a point at `origin`. The sync raster has one at `sync_origin`, or at
// `origin` if that's left out. Each runs in both directions from its point. If there's a
// `sync_limit`, a center may be at most that far from a sync point.
pub data Rasters {
  origin: Hertz,
  channel_step: Width,
  sync_step: Width,
  sync_origin: Hertz? = none,
  sync_limit: Hertz? = none,
}

// Whether a center is a whole number of channel steps from the origin.
pub fn Rasters.has_center(self, center: Hertz) -> Bool {
  claim result == grid.is_point(center, @origin, @channel_step)

  grid.has_point(center, @origin, @channel_step)
}

// The distance from a center to the nearest sync point.
pub fn Rasters.sync_offset(self, center: Hertz) -> Hertz {
  claim grid.is_distance_to_nearest(result, center, @sync_start(), @sync_step)
  claim 2 * result <= @sync_step

  grid.distance_to_nearest(center, @sync_start(), @sync_step)
}

// The spectrum from `low` to `high`. Two blocks touch if one's `high` is the other's `low`.
pub type Block = runs.Block

// `:overlapping_block` has the index of the first block that overlaps an earlier one.
pub type LoadError = runs.LoadError

// An operator's licensed spectrum, with room for n blocks. It's a plain value that owns no memory.
pub type Licenses<n> { slots: [Block; n], run_count: Size } where run_count <= n
  claim runs.are_apart(@runs())

// Builds the table from blocks in any order, and joins those that touch.
pub fn Licenses.load<n>(blocks: [Block]) -> Licenses<n> fails LoadError {
  claim never allocates
  claim never frees
  claim fails == (blocks.size > n or runs.has_overlap(blocks))
  claim (fails :too_many_blocks) == (blocks.size > n)
  claim if fails :overlapping_block(index) { runs.is_first_overlap(blocks, index) }
  claim if succeeds { is_same_spectrum(result.runs(), blocks) }

  var slots = [Block { low: 0, high: 1 }; n]  // Nothing reads the slots that are left over.
  run_count = runs.join(blocks, edit slots)
  Licenses { slots, run_count }
}

// The runs of touching blocks, each as one block, in rising order.
pub fn Licenses.runs<n>(self) -> [Block] { @slots[..@run_count] }

// A carrier's bandwidth and guards. Its `lower_edge(center)` and `upper_edge(center)` give the
// guard-widened edges.
pub type Channel = edges.Channel

pub type Edge = edges.Edge

// `:accepted`, or the first rule that a carrier failed. verdict.stet lists them.
pub type Verdict = edges.Verdict

// Make one with `Answer {}` before the tuning loop. Each check overwrites all of it.
pub data Answer { verdict: Verdict = :unchecked, sync_offset: Hertz = 0 }

// Decides one retune. The sync offset is reported whatever the verdict is.
pub fn Licenses.check<n>(
  self,
  center: Hertz,
  channel: Channel,
  rasters: Rasters,
  edit answer: Answer,
) {
  claim never allocates
  claim never frees
  claim never panics
  claim terminates
  claim (answer.verdict is :accepted) == is_legal(center, channel, rasters, @runs())
  claim answer.verdict == expected(center, channel, rasters, @runs())
  claim grid.is_distance_to_nearest(
    answer.sync_offset,
    center,
    rasters.sync_start(),
    rasters.sync_step,
  )
  claim 2 * answer.sync_offset <= rasters.sync_step

  answer = decide(@runs(), center, channel, rasters)
}

// Lists, in rising order, every center from `from` to `to` inclusive that `check` would accept.
// This is for planning tools. It allocates, so keep it out of the tuning loop.
pub fn Licenses.legal_centers<n>(
  self,
  channel: Channel,
  rasters: Rasters,
  from: Hertz,
  to: Hertz,
) -> List<Hertz> {
  claim is_rising(result)
  claim every center: Hertz {
    result.has(center) == (from <= center <= to and is_legal(center, channel, rasters, @runs()))
  }

  list_centers(@runs(), channel, rasters, from, to)
}

// Where a search looks. Each direction includes the wanted frequency itself.
pub type Direction = up | down | either

// A center that a check accepts, and the sync offset that the check reports. It's a fallback if
// the search found nothing, and gave the home center instead.
pub data Found { center: Hertz, sync_offset: Hertz, is_fallback: Bool = false }

// Finds the center from `from` to `to` inclusive that `check` would accept and that's nearest the
// wanted frequency in that direction. Of two that are equally near, it gives the lower. If there
// isn't one, it falls back on `home`, wherever that is, so long as `check` would accept it.
// Otherwise it gives none. Like a check, it's for the tuning loop.
pub fn Licenses.nearest_center<n>(
  self,
  wanted: Hertz,
  channel: Channel,
  rasters: Rasters,
  from: Hertz,
  to: Hertz,
  direction: Direction,
  home: Hertz? = none,
) -> Found? {
  claim never allocates
  claim never frees
  claim never panics
  claim terminates
  claim if result is some(found) { found.sync_offset == rasters.sync_offset(found.center) }
  claim match result {
    some(found) if found.is_fallback =>
      home == found.center and is_legal(found.center, channel, rasters, @runs())
    some(found) =>
      is_candidate(found.center, wanted, channel, rasters, from, to, direction, @runs())
    none => not (home is some(given) and is_legal(given, channel, rasters, @runs()))
  }

  claim every other: Hertz {
    if is_candidate(other, wanted, channel, rasters, from, to, direction, @runs()) {
      result is some(found) and not found.is_fallback and is_as_good(found.center, other, wanted)
    }
  }

  find_nearest(@runs(), wanted, channel, rasters, from, to, direction, home)
}

// The rest are the terms that the claims above use, and that a caller's claims may use too.

// Whether each hertz is in both lists or in neither.
pub spec fn is_same_spectrum(these: [Block], those: [Block]) -> Bool {
  every hertz: Hertz { runs.covers(these, hertz) == runs.covers(those, hertz) }
}

// Whether the center is on the raster and within any sync limit, with both guard-widened edges
// inside one run. A check, a list and a search are each proved against this one definition.
pub spec fn is_legal(center: Hertz, channel: Channel, rasters: Rasters, licensed: [Block]) -> Bool {
  rasters.is_usable(center)
    and runs.spans(licensed, channel.lower_edge(center), channel.upper_edge(center))
}

// The first rule that a carrier fails.
pub spec fn expected(
  center: Hertz,
  channel: Channel,
  rasters: Rasters,
  licensed: [Block],
) -> Verdict {
  if not grid.is_point(center, rasters.origin, rasters.channel_step) { return :off_raster }
  verdict = expected_of_edges(licensed, channel, center)
  if verdict is not :accepted { return verdict }
  if rasters.is_near_sync(center) { :accepted } else { :too_far_from_sync }
}

// Whether a search may give this center: it's legal, in the band and in the right direction.
pub spec fn is_candidate(
  center: Hertz,
  wanted: Hertz,
  channel: Channel,
  rasters: Rasters,
  from: Hertz,
  to: Hertz,
  direction: Direction,
  licensed: [Block],
) -> Bool {
  from <= center <= to
    and (direction is not :up or center >= wanted)
    and (direction is not :down or center <= wanted)
    and is_legal(center, channel, rasters, licensed)
}

// Whether `center` is nearer the wanted frequency than `other`, or as near and no higher.
pub spec fn is_as_good(center: Hertz, other: Hertz, wanted: Hertz) -> Bool {
  (center - wanted).abs() < (other - wanted).abs()
    or ((center - wanted).abs() == (other - wanted).abs() and center <= other)
}
