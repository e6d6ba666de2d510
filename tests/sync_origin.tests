// Band plans whose sync raster has an origin of its own. test/misuse.sh tries a negative one.
import raster { Answer, Block, Channel, Hertz, Licenses, Rasters }

const mhz = 1_000_000
const top = Int.max_value()

const band = [Block { low: 2110 * mhz, high: 2170 * mhz }]
const channel = Channel { bandwidth: 10 * mhz, lower_guard: 312_500, upper_guard: 312_500 }
const plain = Rasters { origin: 0, channel_step: 100_000, sync_step: 1_200_000 }

// No frequency is on both of these rasters.
const shifted = Rasters { ..plain, sync_origin: 150_000 }

fn answer_for(
  center: Hertz,
  rasters: Rasters,
  blocks: [Block] = band,
  shape: Channel = channel,
) -> Answer {
  var answer = Answer {}
  Licenses<2>.load(blocks).check(center, shape, rasters, edit answer)
  expect rasters.sync_offset(center) == answer.sync_offset
  answer
}

fn accepted(sync_offset: Hertz) -> Answer { Answer { verdict: :accepted, sync_offset } }

fn too_low(sync_offset: Hertz) -> Answer {
  Answer { verdict: :unlicensed_edge(:lower), sync_offset }
}

test "the offset is measured from the sync origin, or else from the channel origin" {
  expect answer_for(2140 * mhz, shifted) == accepted(250_000)
  expect answer_for(2140 * mhz, plain) == accepted(400_000)
}

test "a rejected carrier's offset is measured from the sync origin too" {
  expect answer_for(2_139_750_000, shifted) == Answer { verdict: :off_raster, sync_offset: 0 }
  expect answer_for(2110 * mhz, shifted) == too_low(250_000)
}

test "a sync origin may be above the center" {
  (sync_origin, offset) =
    each((2141 * mhz, 200_000), (2_140_600_000, 600_000), (2_140_600_001, 599_999))
  expect answer_for(2140 * mhz, Rasters { ..plain, sync_origin }) == accepted(offset)
}

test "a sync origin may be as far from the center as two frequencies can be" {
  fine = Rasters { ..plain, sync_step: 1000 }
  expect answer_for(0, Rasters { ..fine, sync_origin: top }) == too_low(193)
  expect answer_for(top, Rasters { ..fine, sync_origin: 0 })
    == Answer { verdict: :off_raster, sync_offset: 193 }
}

test "the sync origin doesn't change a band's list" {
  centers =
    Licenses<1>.load(band).legal_centers(channel, each(plain, shifted), 2100 * mhz, 2200 * mhz)
  expect centers == List.filled_by(493, i => 2_115_400_000 + i * 100_000)
  expect centers.last() == 2_164_600_000
}

test "a sync origin of 0 Hz is a given one, so the channel origin has no part in the offset" {
  blocks = [
    Block { low: 3400 * mhz, high: 3420 * mhz },
    Block { low: 3420 * mhz, high: 3440 * mhz },
  ]
  wide = Channel { bandwidth: 20 * mhz, lower_guard: 500_000, upper_guard: 250_000 }
  (origin, offset) = each((3000 * mhz, 480_000), (3005 * mhz, 280_000))
  rasters = Rasters { origin, channel_step: 5 * mhz, sync_step: 1_440_000 }
  expect answer_for(3420 * mhz, rasters, blocks, wide) == accepted(offset)
  expect answer_for(3420 * mhz, Rasters { ..rasters, sync_origin: 0 }, blocks, wide) == accepted(0)
}

test "with no sync origin, the sync raster follows a channel origin that's changed later" {
  var rasters = plain
  rasters.origin = 100_000
  expect answer_for(2140 * mhz, rasters) == accepted(300_000)
}
