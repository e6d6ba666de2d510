// Searches that are given a home center. test/misuse.sh tries a negative one.
import raster { Answer, Block, Channel, Direction, Found, Hertz, Licenses, Rasters, Verdict }

const mhz = 1_000_000
const top = Int.max_value()

const blocks = [
  Block { low: 3400 * mhz, high: 3460 * mhz },
  Block { low: 3460 * mhz, high: 3520 * mhz },
  Block { low: 3600 * mhz, high: 3710 * mhz },
]

const channel = Channel { bandwidth: 100 * mhz, lower_guard: 845_000, upper_guard: 845_000 }
const plain = Rasters { origin: 3000 * mhz, channel_step: 30_000, sync_step: 1_440_000 }
const strict = Rasters { ..plain, sync_limit: 0 }

fn search(
  wanted: Hertz,
  direction: Direction,
  home: Hertz?,
  from: Hertz = 3300 * mhz,
  to: Hertz = 3800 * mhz,
  rasters: Rasters = strict,
) -> Found? {
  Licenses<8>.load(blocks).nearest_center(wanted, channel, rasters, from, to, direction, home)
}

// This band is between the two runs, so the search itself never finds anything.
fn search_in_gap(home: Hertz, rasters: Rasters) -> Found? {
  search(3555 * mhz, :either, home, 3550 * mhz, 3560 * mhz, rasters)
}

fn found(center: Hertz) -> Found { Found { center, sync_offset: 0, is_fallback: false } }

fn fallback(center: Hertz, sync_offset: Hertz = 0) -> Found {
  Found { center, sync_offset, is_fallback: true }
}

test "a search that finds a center doesn't fall back, even on a home center that's nearer" {
  expect search(3460 * mhz, :either, 3_658_080_000) == found(3_459_360_000)
  expect search(3_460_800_001, :up, 3_460_800_000) == found(3_462_240_000)
}

test "finding the home center isn't falling back on it" {
  expect search(3_460_800_000, :up, 3_460_800_000) == found(3_460_800_000)
}

test "a search falls back if its band has no center, or is backward" {
  (from, to) = each((3_460_800_001, 3_462_239_999), (3800 * mhz, 3300 * mhz))
  expect search(3461 * mhz, :either, none, from, to) is none
  expect search(3461 * mhz, :either, 3_658_080_000, from, to) == fallback(3_658_080_000)
}

test "the home center may be on the other side of the wanted frequency" {
  expect search(3700 * mhz, :up, 3_452_160_000) == fallback(3_452_160_000)
  expect search(3700 * mhz, :down, 3_452_160_000) == found(3_658_080_000)
}

test "a fallback has the home center's own sync offset" {
  expect search_in_gap(3_460_830_000, Rasters { ..plain, sync_limit: 90_000 })
    == fallback(3_460_830_000, 30_000)
  expect search_in_gap(3_459_990_000, plain) == fallback(3_459_990_000, 630_000)

  shifted = Rasters { ..plain, sync_origin: 3_000_010_000, sync_limit: 10_000 }
  expect search_in_gap(3_459_360_000, shifted) == fallback(3_459_360_000, 10_000)
}

const rejected: List<(Hertz, Verdict)> = [
  (3_460_810_000, :off_raster),
  (3_450_720_000, :unlicensed_edge(:lower)),
  (3_469_440_000, :unlicensed_edge(:upper)),
  (3_555_840_000, :crosses_gap(:lower)),
  (3_460_830_000, :too_far_from_sync),
  (0, :unlicensed_edge(:lower)),
  (top, :off_raster),
]

test "a home center that a check rejects is never given, and doesn't stop a search" {
  (home, verdict) = each(rejected)
  var answer = Answer {}
  Licenses<8>.load(blocks).check(home, channel, strict, edit answer)
  expect answer.verdict == verdict
  expect search_in_gap(home, strict) is none
  expect search(3460 * mhz, :either, home) == found(3_459_360_000)
}

test "a home center stops working when its block is given up" {
  fewer = Licenses<8>.load(each(blocks[..2], blocks[..0]))
  expect search(3700 * mhz, :up, 3_658_080_000) == fallback(3_658_080_000)
  expect fewer.nearest_center(3700 * mhz, channel, strict, 0, top, :up, home: 3_658_080_000) is none
}

test "a home center may be the lowest or the highest center that fits" {
  licenses = Licenses<8>.load([Block { low: 0, high: top }])
  thin = Channel { bandwidth: 2, lower_guard: 0, upper_guard: 0 }
  rasters = Rasters { origin: 0, channel_step: 1, sync_step: top }
  (fits, too_far) = each((1, 0), (top - 1, top))
  expect licenses.nearest_center(5, thin, rasters, top, 0, :either, fits) == fallback(fits, 1)
  expect licenses.nearest_center(5, thin, rasters, top, 0, :either, too_far) is none
}
