// Band plans that limit the sync offset, and searches in them. test/misuse.sh tries a negative
// limit.
import raster { Answer, Block, Channel, Direction, Found, Hertz, Licenses, Rasters, Verdict }

const mhz = 1_000_000
const top = Int.max_value()

const blocks = [
  Block { low: 3400 * mhz, high: 3460 * mhz },
  Block { low: 3460 * mhz, high: 3520 * mhz },
  Block { low: 3600 * mhz, high: 3710 * mhz },
]

const channel = Channel { bandwidth: 100 * mhz, lower_guard: 845_000, upper_guard: 845_000 }
const plain = Rasters { origin: 3000 * mhz, channel_step: 30_000, sync_step: 1_440_000 }

fn limited(sync_limit: Hertz) -> Rasters { Rasters { ..plain, sync_limit } }

// Every center is at least 10 kHz from these sync points.
fn shifted(sync_limit: Hertz) -> Rasters {
  Rasters { ..plain, sync_origin: 3_000_010_000, sync_limit }
}

fn answer_for(center: Hertz, rasters: Rasters) -> (Verdict, Hertz) {
  var answer = Answer {}
  Licenses<8>.load(blocks).check(center, channel, rasters, edit answer)
  (answer.verdict, answer.sync_offset)
}

fn list_for(rasters: Rasters) -> List<Hertz> {
  Licenses<8>.load(blocks).legal_centers(channel, rasters, 3300 * mhz, 3800 * mhz)
}

test "an offset may equal the limit, but not pass it" {
  expect answer_for(3_460_830_000, each(plain, limited(30_000), limited(top)))
    == (:accepted, 30_000)
  expect answer_for(3_460_830_000, limited(each(29_999, 0))) == (:too_far_from_sync, 30_000)
  expect answer_for(3_460_800_000, limited(0)) == (:accepted, 0)
}

test "a carrier that fails another rule keeps that verdict" {
  expect answer_for(3_460_810_000, limited(0)) == (:off_raster, 10_000)
  expect answer_for(3_450_030_000, limited(0)) == (:unlicensed_edge(:lower), 690_000)
  expect answer_for(3_480_030_000, limited(0)) == (:unlicensed_edge(:upper), 510_000)
  expect answer_for(3_555_000_000, limited(0)) == (:crosses_gap(:lower), 600_000)
}

test "a limit of half a sync step or more rules nothing out" {
  expect list_for(plain).size == 887
  expect list_for(limited(each(720_000, top))) == list_for(plain)
  expect list_for(limited(719_999)).size == 868
}

test "a list obeys the limit" {
  (limit, size, first, last) =
    each((90_000, 124, 3_452_070_000, 3_658_170_000), (0, 18, 3_452_160_000, 3_658_080_000))
  centers = list_for(limited(limit))
  expect centers.size == size and centers.first() == first and centers.last() == last
  expect centers == list_for(plain).filter(center => plain.sync_offset(center) <= limit)
}

test "a list's limit is measured from the sync origin" {
  expect list_for(shifted(9_999)).is_empty()
  expect list_for(shifted(10_000)).size == 18
}

const everything = [Block { low: 0, high: top }]
const thin = Channel { bandwidth: 2, lower_guard: 0, upper_guard: 0 }

// These rasters meet once in about a billion steps.
const rare = Rasters {
  origin: 0,
  channel_step: 1_000_000_007,
  sync_step: 1_000_000_009,
  sync_origin: 1,
  sync_limit: 0,
}

test "a list passes over billions of centers that the limit rules out" {
  centers = Licenses<8>.load(everything).legal_centers(thin, rare, 0, top)
  expect centers
    == List.filled_by(9, i => 500_000_007_500_000_028 + i * 1_000_000_007 * 1_000_000_009)
  expect centers.last() == 8_500_000_135_500_000_532
}

test "a list with a limit goes right up to the last center that fits" {
  rasters = Rasters { origin: top, channel_step: 1, sync_step: top, sync_limit: 2 }
  expect Licenses<1>.load(everything).legal_centers(thin, rasters, 0, top)
    == [1, 2, top - 2, top - 1]
}

fn search(
  wanted: Hertz,
  rasters: Rasters,
  direction: Direction,
  from: Hertz = 3300 * mhz,
  to: Hertz = 3800 * mhz,
) -> Found? {
  Licenses<8>.load(blocks).nearest_center(wanted, channel, rasters, from, to, direction)
}

fn found(center: Hertz, sync_offset: Hertz = 0) -> Found { Found { center, sync_offset } }

test "a search gives the nearest center and its offset, with a limit or without" {
  expect search(3460 * mhz, plain, each(:either, :down)) == found(3_459_990_000, 630_000)
  expect search(3460 * mhz, plain, :up) == found(3_460_020_000, 660_000)
  expect search(3460 * mhz, limited(90_000), each(:either, :down)) == found(3_459_450_000, 90_000)
  expect search(3460 * mhz, limited(90_000), :up) == found(3_460_710_000, 90_000)
}

test "a wanted center that works is the answer in each direction" {
  expect search(3_460_800_000, limited(0), each(Direction.all)) == found(3_460_800_000)
}

test "the lower center wins a tie" {
  expect search(3_461_520_000, limited(0), :either) == found(3_460_800_000)
  expect search(3_461_520_001, limited(0), :either) == found(3_462_240_000)
}

test "a search from unlicensed spectrum reaches the runs on each side, but not past the band" {
  expect search(3560 * mhz, limited(0), each(:either, :up)) == found(3_650_880_000)
  expect search(3560 * mhz, limited(0), :down) == found(3_468_000_000)
  expect search(3560 * mhz, limited(0), :either, to: 3650 * mhz) == found(3_468_000_000)
  expect search(3560 * mhz, limited(0), :up, to: 3650 * mhz) is none
}

test "the wanted frequency may be anywhere outside the band" {
  expect search(0, limited(0), :up) == found(3_452_160_000)
  expect search(0, limited(0), :down) is none
  expect search(top, limited(0), :either) == found(3_658_080_000)
  expect search(top, limited(0), :up) is none
}

test "a search's band includes both ends, and is empty if it's backward" {
  expect search(3460 * mhz, limited(0), :either, 3_460_800_000, 3_460_800_000)
    == found(3_460_800_000)
  expect search(3460 * mhz, limited(0), :either, 3_460_800_001, 3_462_239_999) is none
  expect search(3460 * mhz, limited(0), :either, 3800 * mhz, 3300 * mhz) is none
}

test "a search's limit is measured from the sync origin" {
  expect search(each(0, 3460 * mhz, 3560 * mhz, top), shifted(9_999), each(Direction.all)) is none
  expect search(3460 * mhz, shifted(10_000), :either) == found(3_459_360_000, 10_000)
}

test "a search passes over billions of centers that the limit rules out" {
  licenses = Licenses<8>.load(everything)
  expect licenses.nearest_center(0, thin, rare, 0, top, :up) == found(500_000_007_500_000_028)
  expect licenses.nearest_center(top, thin, rare, 0, top, :down) == found(8_500_000_135_500_000_532)
}

test "a search passes over runs that have no center, however many" {
  // Only the run from 204,800 to 204,810 has a center on a sync point.
  licenses =
    Licenses<4096>.load(List.filled_by(4096, i => Block { low: 100 * i, high: 100 * i + 10 }))
  rasters = Rasters { origin: 204_805, channel_step: 1, sync_step: top, sync_limit: 0 }
  expect licenses.nearest_center(0, thin, rasters, 0, top, each(:up, :either)) == found(204_805)
  expect licenses.nearest_center(top, thin, rasters, 0, top, each(:down, :either)) == found(204_805)
}

test "a search finds nothing in an empty table, or for a carrier that's too wide" {
  huge = Channel { bandwidth: top, lower_guard: top, upper_guard: top }
  wanted = each(0, top)
  expect Licenses<8>.load([]).nearest_center(wanted, thin, plain, 0, top, :either) is none
  expect Licenses<8>.load(everything).nearest_center(wanted, huge, plain, 0, top, :either) is none
}
