// Compares the package with a slow model that's written from the spec's words. The model follows
// touching blocks one by one, works in half hertz, and searches for raster points.
import raster { Answer, Block, Channel, Direction, Found, Hertz, Licenses, Rasters, Verdict }

// These are small, so that edges often land on or beside a boundary.
type Small = Int where 0 <= it <= 3
type Step = Int where 1 <= it <= 9
type Spot = Int where 0 <= it <= 60

// A block that starts `gap` hertz after the one before it, and is loaded in order of `rank`.
data Piece { gap: Small, width: Step, rank: u8 }

data Setup {
  bandwidth: Step,
  guards: (Small, Small),
  origin: Spot,
  sync_origin: Spot?,
  sync_limit: Small?,
  steps: (Small, Step),
}

fn lay_out(pieces: [Piece]) -> List<Block> {
  var ranked = List<(u8, Block)>(), high: Hertz = 0
  for piece in pieces {
    low = high + piece.gap
    high = low + piece.width
    ranked.push((piece.rank, Block { low, high }))
  }

  ranked.sorted_by(((rank, _)) => rank).map(((_, block)) => block)
}

// Whether blocks that touch end to end lead from `from` to `to`, which are in half hertz.
fn has_run(blocks: [Block], from: Int, to: Int) -> Bool {
  blocks.any(first => 2 * first.low <= from <= 2 * first.high and to <= 2 * run_end(blocks, first))
}

fn run_end(blocks: [Block], first: Block) -> Int {
  var end = first.high
  while blocks.first_where(next => next.low == end) is some(next) { end = next.high }
  end
}

fn distance_to_point(center: Int, origin: Int, step: Int) -> Int {
  var point = origin
  while point > center { point -= step }
  while point + step <= center { point += step }
  min(center - point, point + step - center)
}

fn model_verdict(blocks: [Block], center: Int, channel: Channel, rasters: Rasters) -> Verdict {
  lower = 2 * (center - channel.lower_guard) - channel.bandwidth
  upper = 2 * (center + channel.upper_guard) + channel.bandwidth
  if distance_to_point(center, rasters.origin, rasters.channel_step) != 0 { return :off_raster }
  if has_run(blocks, lower, upper) {
    limit = rasters.sync_limit else return :accepted
    offset = distance_to_point(center, rasters.sync_origin else rasters.origin, rasters.sync_step)
    return if offset > limit { :too_far_from_sync } else { :accepted }
  }

  if not has_run(blocks, lower, lower) { return :unlicensed_edge(:lower) }
  if not has_run(blocks, upper, upper) { return :unlicensed_edge(:upper) }
  :crosses_gap(if has_run(blocks, lower, 2 * center) { :upper } else { :lower })
}

// The list rises, and `min_by` takes the first of equals, so the lower wins a tie.
fn model_nearest(legal: [Hertz], wanted: Hertz, direction: Direction) -> Hertz? {
  ahead = legal.filter(center => match direction {
    :up => center >= wanted
    :down => center <= wanted
    :either => true
  })

  ahead.min_by(center => (center - wanted).abs())
}

// A home center only counts if a check accepts it. The band and the direction have no say in that.
fn model_fallback(blocks: [Block], home: Hertz, channel: Channel, rasters: Rasters) -> Found? {
  if model_verdict(blocks, home, channel, rasters) is not :accepted { return none }
  sync_offset = distance_to_point(home, rasters.sync_origin else rasters.origin, rasters.sync_step)
  Found { center: home, sync_offset, is_fallback: true }
}

test "checks, lists and searches agree with the model" (
  pieces: [Piece; 6],
  setup: Setup,
  from: Spot,
  to: Spot,
  wanted_with_home: Spot,
) {
  blocks = lay_out(pieces)
  licenses = Licenses<6>.load(blocks)
  channel = Channel {
    bandwidth: setup.bandwidth,
    lower_guard: setup.guards.0,
    upper_guard: setup.guards.1,
  }

  rasters = Rasters {
    origin: setup.origin,
    channel_step: setup.steps.0 + 1,
    sync_step: setup.steps.1,
    sync_origin: setup.sync_origin,
    sync_limit: setup.sync_limit.map(limit => Hertz(limit)),
  }

  sync_origin = setup.sync_origin else setup.origin
  var answer = Answer {}, legal = List<Hertz>()
  for center in 0..80 {
    verdict = model_verdict(blocks, center, channel, rasters)
    sync_offset = distance_to_point(center, sync_origin, rasters.sync_step)
    licenses.check(center, channel, rasters, edit answer)
    expect answer == Answer { verdict, sync_offset }
    if verdict is :accepted and from <= center <= to { legal.push(center) }
  }

  expect licenses.legal_centers(channel, rasters, from, to) == legal

  for wanted in 0..80 {
    for direction in Direction.all {
      expect licenses.nearest_center(wanted, channel, rasters, from, to, direction)
        == model_nearest(legal, wanted, direction).map(center => Found {
          center,
          sync_offset: distance_to_point(center, sync_origin, rasters.sync_step),
        })
    }
  }

  // Those were the answers with no home center. Giving one changes only a search that found none.
  for direction in Direction.all {
    found = licenses.nearest_center(wanted_with_home, channel, rasters, from, to, direction)
    for home in 0..80 {
      expect licenses.nearest_center(wanted_with_home, channel, rasters, from, to, direction, home)
        == (found else model_fallback(blocks, home, channel, rasters))
    }
  }
}

test "loading names the first block that reuses a hertz" (spots: [(Spot, Step); 5]) {
  blocks = spots.map(((low, width)) => Block { low, high: low + width })
  var used = Set<Int>()
  for index, block in blocks {
    for hertz in block.low..block.high {
      if used.has(hertz) {
        expect Licenses<5>.load(blocks) fails :overlapping_block(index)
        return
      }

      used.add(hertz)
    }
  }

  expect Licenses<5>.load(blocks).runs().sum(run => run.high - run.low) == used.size
}
