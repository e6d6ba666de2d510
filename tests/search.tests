// Searching for the nearest center, and falling back on a home center.
import raster { Channel, Direction, Found, Hertz, Licenses, Rasters, Verdict }
import ./helpers {
  answer_for, any_center, block, everything, limited, mhz, mid_band, mid_blocks, narrow_odd, plain,
  rare, shifted, small_band, thin, top, wide,
}

// Searches the mid band. The arguments are in the order that `nearest_center` takes them.
fn search(
  wanted: Hertz,
  rasters: Rasters,
  direction: Direction,
  from: Hertz = 3300 * mhz,
  to: Hertz = 3800 * mhz,
  home: Hertz? = none,
) -> Found? {
  mid_band().nearest_center(wanted, wide, rasters, from, to, direction, home)
}

fn found(center: Hertz, sync_offset: Hertz = 0) -> Found {
  Found { center, sync_offset, is_fallback: false }
}

fn fallback(center: Hertz, sync_offset: Hertz = 0) -> Found {
  Found { center, sync_offset, is_fallback: true }
}

test "a search gives the nearest center and its offset, with a limit or without" {
  expect search(3460 * mhz, plain, each(:either, :down)) == found(3_459_990_000, 630_000)
  expect search(3460 * mhz, plain, :up) == found(3_460_020_000, 660_000)
  expect search(3460 * mhz, limited(90_000), each(:either, :down)) == found(3_459_450_000, 90_000)
  expect search(3460 * mhz, limited(90_000), :up) == found(3_460_710_000, 90_000)
}

test "a wanted center that works is the answer in each direction" {
  expect search(3_460_800_000, limited(0), each(Direction.all)) == found(3_460_800_000)
}

test "the lower center wins a tie" {
  expect search(3_461_520_000, limited(0), :either) == found(3_460_800_000)
  expect search(3_461_520_001, limited(0), :either) == found(3_462_240_000)
}

test "the lower center wins a tie between two runs" {
  (wanted, center) = each((300, 286), (301, 314))
  expect small_band().nearest_center(wanted, narrow_odd, any_center, 0, 1000, :either)
    == found(center, 14)
}

test "a search from unlicensed spectrum reaches the runs on each side, but not past the band" {
  expect search(3560 * mhz, limited(0), each(:either, :up)) == found(3_650_880_000)
  expect search(3560 * mhz, limited(0), :down) == found(3_468_000_000)
  expect search(3560 * mhz, limited(0), :either, to: 3650 * mhz) == found(3_468_000_000)
  expect search(3560 * mhz, limited(0), :up, to: 3650 * mhz) is none
}

test "the wanted frequency may be anywhere outside the band" {
  expect search(0, limited(0), :up) == found(3_452_160_000)
  expect search(0, limited(0), :down) is none
  expect search(top, limited(0), :either) == found(3_658_080_000)
  expect search(top, limited(0), :up) is none
}

test "a search's band includes both ends, and is empty if it's backward" {
  expect search(3460 * mhz, limited(0), :either, 3_460_800_000, 3_460_800_000)
    == found(3_460_800_000)
  expect search(3460 * mhz, limited(0), :either, 3_460_800_001, 3_462_239_999) is none
  expect search(3460 * mhz, limited(0), :either, 3800 * mhz, 3300 * mhz) is none
}

test "a search's limit is measured from the sync origin" {
  expect search(each(0, 3460 * mhz, 3560 * mhz, top), shifted(9_999), each(Direction.all)) is none
  expect search(3460 * mhz, shifted(10_000), :either) == found(3_459_360_000, 10_000)
}

test "a search passes over billions of centers that the limit rules out" {
  licenses = Licenses<8>.load(everything)
  expect licenses.nearest_center(0, thin, rare, 0, top, :up) == found(500_000_007_500_000_028)
  expect licenses.nearest_center(top, thin, rare, 0, top, :down) == found(8_500_000_135_500_000_532)
}

test "a search passes over runs that have no center, however many" {
  // Only the run from 204,800 to 204,810 has a center on a sync point.
  licenses = Licenses<4096>.load(List.filled_by(4096, i => block(100 * i, 100 * i + 10)))
  rasters = Rasters { origin: 204_805, channel_step: 1, sync_step: top, sync_limit: 0 }
  expect licenses.nearest_center(0, thin, rasters, 0, top, each(:up, :either)) == found(204_805)
  expect licenses.nearest_center(top, thin, rasters, 0, top, each(:down, :either)) == found(204_805)
}

test "a search finds nothing in an empty table, or for a carrier that's too wide" {
  huge = Channel { bandwidth: top, lower_guard: top, upper_guard: top }
  wanted = each(0, top)
  expect Licenses<8>.load([]).nearest_center(wanted, thin, plain, 0, top, :either) is none
  expect Licenses<8>.load(everything).nearest_center(wanted, huge, plain, 0, top, :either) is none
}

test "a search that finds a center doesn't fall back, even on a home center that's nearer" {
  expect search(3460 * mhz, limited(0), :either, home: 3_658_080_000) == found(3_459_360_000)
  expect search(3_460_800_001, limited(0), :up, home: 3_460_800_000) == found(3_462_240_000)
}

test "finding the home center isn't falling back on it" {
  expect search(3_460_800_000, limited(0), :up, home: 3_460_800_000) == found(3_460_800_000)
}

test "a search falls back if its band has no center, or is backward" {
  (from, to) = each((3_460_800_001, 3_462_239_999), (3800 * mhz, 3300 * mhz))
  expect search(3461 * mhz, limited(0), :either, from, to) is none
  expect search(3461 * mhz, limited(0), :either, from, to, home: 3_658_080_000)
    == fallback(3_658_080_000)
}

test "the home center may be on the other side of the wanted frequency" {
  expect search(3700 * mhz, limited(0), :up, home: 3_452_160_000) == fallback(3_452_160_000)
  expect search(3700 * mhz, limited(0), :down, home: 3_452_160_000) == found(3_658_080_000)
}

// This band is between the two runs, so the search itself never finds anything.
fn search_in_gap(home: Hertz, rasters: Rasters) -> Found? {
  search(3555 * mhz, rasters, :either, 3550 * mhz, 3560 * mhz, home)
}

test "a fallback has the home center's own sync offset" {
  expect search_in_gap(3_460_830_000, limited(90_000)) == fallback(3_460_830_000, 30_000)
  expect search_in_gap(3_459_990_000, plain) == fallback(3_459_990_000, 630_000)
  expect search_in_gap(3_459_360_000, shifted(10_000)) == fallback(3_459_360_000, 10_000)
}

const rejected: List<(Hertz, Verdict)> = [
  (3_460_810_000, :off_raster),
  (3_450_720_000, :unlicensed_edge(:lower)),
  (3_469_440_000, :unlicensed_edge(:upper)),
  (3_555_840_000, :crosses_gap(:lower)),
  (3_460_830_000, :too_far_from_sync),
  (0, :unlicensed_edge(:lower)),
  (top, :off_raster),
]

test "a home center that a check rejects is never given, and doesn't stop a search" {
  (home, verdict) = each(rejected)
  expect answer_for(mid_band(), home, wide, limited(0)).verdict == verdict
  expect search_in_gap(home, limited(0)) is none
  expect search(3460 * mhz, limited(0), :either, home: home) == found(3_459_360_000)
}

test "a home center stops working when its block is given up" {
  fewer = Licenses<8>.load(each(mid_blocks[..2], mid_blocks[..0]))
  expect search(3700 * mhz, limited(0), :up, home: 3_658_080_000) == fallback(3_658_080_000)
  expect fewer.nearest_center(3700 * mhz, wide, limited(0), 0, top, :up, home: 3_658_080_000)
    is none
}

test "a home center may be the lowest or the highest center that fits" {
  licenses = Licenses<8>.load(everything)
  rasters = Rasters { origin: 0, channel_step: 1, sync_step: top }
  (fits, too_far) = each((1, 0), (top - 1, top))
  expect licenses.nearest_center(5, thin, rasters, top, 0, :either, fits) == fallback(fits, 1)
  expect licenses.nearest_center(5, thin, rasters, top, 0, :either, too_far) is none
}
