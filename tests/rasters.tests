// Where the points of the two rasters are, and how far a center is from a sync point.
import raster { Answer, Channel, Hertz, Licenses, Rasters, Width }
import ./helpers { answer_for, block, every_ten, limited, mhz, mid_band, top, wide }

// test/misuse.sh shows the panic that a caller gets without these tests.
test "a number from outside can be tested before it's used" {
  expect Hertz.of(each(-1, Int.min_value())) is none
  expect Width.of(each(0, -1, Int.min_value())) is none
  expect Hertz.of(0) == 0 and Hertz.of(top) == top
  expect Width.of(1) == 1 and Width.of(top) == top
}

test "the channel raster runs both ways from its origin" {
  expect every_ten.has_center(each(5, 995, 1005, 1015))
  expect not every_ten.has_center(each(0, 1000, 1004, 1006, 1010))
}

test "the sync offset is to the nearer point, on either side of the origin" {
  (center, offset) =
    each((1005, 0), (1054, 49), (1055, 50), (1056, 49), (990, 15), (910, 5), (0, 5))
  expect every_ten.sync_offset(center) == offset
}

test "half of an odd sync step rounds down" {
  odd = Rasters { origin: 0, channel_step: 1, sync_step: 7 }
  expect List.filled_by(8, center => odd.sync_offset(center)) == [0, 1, 2, 3, 3, 2, 1, 0]
}

test "the rasters work at the largest numbers" {
  widest = Rasters { origin: top, channel_step: top, sync_step: top }
  expect widest.has_center(0) and not widest.has_center(1)
  expect widest.sync_offset(top / 2 + 1) == top / 2
}

// A plan for trying sync origins.
const low_blocks = [block(2110 * mhz, 2170 * mhz)]

fn low_band() -> Licenses<2> { Licenses<2>.load(low_blocks) }

const channel = Channel { bandwidth: 10 * mhz, lower_guard: 312_500, upper_guard: 312_500 }
const aligned = Rasters { origin: 0, channel_step: 100_000, sync_step: 1_200_000 }

// No frequency is on both of these rasters.
const staggered = Rasters { ..aligned, sync_origin: 150_000 }

fn accepted(sync_offset: Hertz) -> Answer { Answer { verdict: :accepted, sync_offset } }

fn too_low(sync_offset: Hertz) -> Answer {
  Answer { verdict: :unlicensed_edge(:lower), sync_offset }
}

test "the offset is measured from the sync origin, or else from the channel origin" {
  expect answer_for(low_band(), 2140 * mhz, channel, staggered) == accepted(250_000)
  expect answer_for(low_band(), 2140 * mhz, channel, aligned) == accepted(400_000)
}

test "a rejected carrier's offset is measured from the sync origin too" {
  expect answer_for(low_band(), 2_139_750_000, channel, staggered)
    == Answer { verdict: :off_raster, sync_offset: 0 }
  expect answer_for(low_band(), 2110 * mhz, channel, staggered) == too_low(250_000)
}

test "a sync origin may be above the center" {
  (sync_origin, offset) =
    each((2141 * mhz, 200_000), (2_140_600_000, 600_000), (2_140_600_001, 599_999))
  expect answer_for(low_band(), 2140 * mhz, channel, Rasters { ..aligned, sync_origin })
    == accepted(offset)
}

test "a sync origin may be as far from the center as two frequencies can be" {
  fine = Rasters { ..aligned, sync_step: 1000 }
  expect answer_for(low_band(), 0, channel, Rasters { ..fine, sync_origin: top }) == too_low(193)
  expect answer_for(low_band(), top, channel, Rasters { ..fine, sync_origin: 0 })
    == Answer { verdict: :off_raster, sync_offset: 193 }
}

test "the sync origin doesn't change a band's list" {
  centers = Licenses<1>.load(low_blocks)
    .legal_centers(channel, each(aligned, staggered), 2100 * mhz, 2200 * mhz)
  expect centers == List.filled_by(493, i => 2_115_400_000 + i * 100_000)
  expect centers.last() == 2_164_600_000
}

test "a sync origin of 0 Hz is a given one, so the channel origin has no part in the offset" {
  licenses = Licenses<2>.load([block(3400 * mhz, 3420 * mhz), block(3420 * mhz, 3440 * mhz)])
  wider = Channel { bandwidth: 20 * mhz, lower_guard: 500_000, upper_guard: 250_000 }
  (origin, offset) = each((3000 * mhz, 480_000), (3005 * mhz, 280_000))
  rasters = Rasters { origin, channel_step: 5 * mhz, sync_step: 1_440_000 }
  expect answer_for(licenses, 3420 * mhz, wider, rasters) == accepted(offset)
  expect answer_for(licenses, 3420 * mhz, wider, Rasters { ..rasters, sync_origin: 0 })
    == accepted(0)
}

test "with no sync origin, the sync raster follows a channel origin that's changed later" {
  var rasters = aligned
  rasters.origin = 100_000
  expect answer_for(low_band(), 2140 * mhz, channel, rasters) == accepted(300_000)
}

test "with no sync origin, writing the same channels from another origin moves the sync points" {
  from_zero = Rasters { ..limited(0), origin: 0 }
  (rasters, on_sync, off_sync) = each(
    (limited(0), 3_459_360_000, 3_458_880_000),
    (from_zero, 3_458_880_000, 3_459_360_000),
    (Rasters { ..from_zero, sync_origin: 3000 * mhz }, 3_459_360_000, 3_458_880_000),
  )
  expect answer_for(mid_band(), on_sync, wide, rasters) == accepted(0)
  expect answer_for(mid_band(), off_sync, wide, rasters)
    == Answer { verdict: :too_far_from_sync, sync_offset: 480_000 }
}
