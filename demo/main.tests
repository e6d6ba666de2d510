import system { FakeLog, FakeStdout }

test "the demo shows each kind of verdict, a search, and a list that skips the gap" {
  var stdout = FakeStdout.new()
  code = with Console = edit stdout, Log = FakeLog.new() { main() }
  expect code == 0
  expect stdout.out.utf8_lossy().lines() == [
    "3420000000 Hz: accepted, sync offset 480000 Hz",
    "3420050000 Hz: off the channel raster, sync offset 430000 Hz",
    "3410000000 Hz: lower edge at 3399500000 Hz is unlicensed, sync offset 400000 Hz",
    "3435000000 Hz: upper edge at 3445250000 Hz is across a gap, sync offset 120000 Hz",
    "with a sync limit: too far from a sync point",
    "the nearest that works is 3420400000 Hz, sync offset 80000 Hz",
    "legal centers in kHz: [3429500, 3429600, 3429700, 3450600, 3450700]",
  ]
}
