// The band plans and helpers that several test files share.
import raster { Answer, Block, Channel, Hertz, Licenses, Rasters }

pub const mhz = 1_000_000
pub const top = Int.max_value()

pub fn block(low: Hertz, high: Hertz) -> Block { Block { low, high } }

// Checks a center, and returns the answer. The rasters have to give the same offset by themselves.
pub fn answer_for<n>(
  licenses: Licenses<n>,
  center: Hertz,
  channel: Channel,
  rasters: Rasters,
) -> Answer {
  var answer = Answer {}
  licenses.check(center, channel, rasters, edit answer)
  expect rasters.sync_offset(center) == answer.sync_offset
  answer
}

// A plan that's small enough to work out by hand. Its runs are 100 to 300 Hz, and 301 to 400 Hz.
pub fn small_band() -> Licenses<4> {
  Licenses<4>.load([block(100, 200), block(200, 300), block(301, 400)])
}

// It reaches 12 Hz below its center, and 13 above.
pub const narrow = Channel { bandwidth: 20, lower_guard: 2, upper_guard: 3 }

// It reaches half a hertz further each way.
pub const narrow_odd = Channel { ..narrow, bandwidth: 21 }

pub const any_center = Rasters { origin: 0, channel_step: 1, sync_step: 100 }
pub const every_ten = Rasters { origin: 1005, channel_step: 10, sync_step: 100 }

// A plan like a real one. Its runs are 3400 to 3520 MHz, and 3600 to 3710 MHz.
pub const mid_blocks = [
  block(3400 * mhz, 3460 * mhz),
  block(3460 * mhz, 3520 * mhz),
  block(3600 * mhz, 3710 * mhz),
]

pub fn mid_band() -> Licenses<8> { Licenses<8>.load(mid_blocks) }

pub const wide = Channel { bandwidth: 100 * mhz, lower_guard: 845_000, upper_guard: 845_000 }
pub const plain = Rasters { origin: 3000 * mhz, channel_step: 30_000, sync_step: 1_440_000 }

pub fn limited(sync_limit: Hertz) -> Rasters { Rasters { ..plain, sync_limit } }

// Every center is at least 10 kHz from these sync points.
pub fn shifted(sync_limit: Hertz) -> Rasters {
  Rasters { ..plain, sync_origin: 3_000_010_000, sync_limit }
}

// A plan with the largest numbers.
pub const everything = [block(0, top)]
pub const thin = Channel { bandwidth: 2, lower_guard: 0, upper_guard: 0 }

// These rasters meet once in about a billion steps.
pub const rare = Rasters {
  origin: 0,
  channel_step: 1_000_000_007,
  sync_step: 1_000_000_009,
  sync_origin: 1,
  sync_limit: 0,
}
