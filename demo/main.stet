// Loads an operator's licenses, checks a few retunes, searches for a center, and lists the legal
// centers in a band.
import raster { Answer, Block, Channel, Hertz, Licenses, Rasters, Verdict }

const khz = 1_000
const mhz = 1_000_000

fn describe(verdict: Verdict, channel: Channel, center: Hertz) -> Text {
  match verdict {
    :unchecked => "not checked yet"
    :accepted => "accepted"
    :off_raster => "off the channel raster"
    :unlicensed_edge(edge) => "{edge} edge at {channel.edge(edge, center)} Hz is unlicensed"
    :crosses_gap(edge) => "{edge} edge at {channel.edge(edge, center)} Hz is across a gap"
    :too_far_from_sync => "too far from a sync point"
  }
}

fn main() {
  // The first two blocks touch, and make one run. The third starts one hertz too late to join it.
  licenses = Licenses<8>.load([
    Block { low: 3400 * mhz, high: 3420 * mhz },
    Block { low: 3420 * mhz, high: 3440 * mhz },
    Block { low: 3440 * mhz + 1, high: 3480 * mhz },
  ])

  rasters = Rasters { origin: 3000 * mhz, channel_step: 100 * khz, sync_step: 1440 * khz }
  channel = Channel { bandwidth: 20 * mhz, lower_guard: 500 * khz, upper_guard: 250 * khz }

  var answer = Answer {}
  for center in [3420 * mhz, 3420 * mhz + 50 * khz, 3410 * mhz, 3435 * mhz] {
    licenses.check(center, channel, rasters, edit answer)
    verdict = describe(answer.verdict, channel, center)
    Console.print("{center} Hz: {verdict}, sync offset {answer.sync_offset} Hz")
  }

  // Handsets only look this close to a sync point.
  strict = Rasters { ..rasters, sync_limit: 100 * khz }
  licenses.check(3420 * mhz, channel, strict, edit answer)
  Console.print("with a sync limit: {describe(answer.verdict, channel, 3420 * mhz)}")
  if licenses.nearest_center(3420 * mhz, channel, strict, 3400 * mhz, 3480 * mhz, :either)
      is some(found) {
    Console.print("the nearest that works is {found.center} Hz, sync offset {found.sync_offset} Hz")
  }

  centers = licenses.legal_centers(channel, rasters, 3429_500 * khz, 3450_700 * khz)
  Console.print("legal centers in kHz: {centers.map(center => center / khz)}")
}
