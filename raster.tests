const top = Int.max_value()
const rasters = Rasters { origin: 1005, channel_step: 10, sync_step: 100 }

test "the channel raster runs both ways from its origin" {
  expect rasters.has_center(each(5, 995, 1005, 1015))
  expect not rasters.has_center(each(0, 1000, 1004, 1006, 1010))
}

test "the sync offset is to the nearer point, on either side of the origin" {
  (center, offset) =
    each((1005, 0), (1054, 49), (1055, 50), (1056, 49), (990, 15), (910, 5), (0, 5))
  expect rasters.sync_offset(center) == offset
}

test "half of an odd sync step rounds down" {
  odd = Rasters { origin: 0, channel_step: 1, sync_step: 7 }
  expect List.filled_by(8, center => odd.sync_offset(center)) == [0, 1, 2, 3, 3, 2, 1, 0]
}

test "the rasters work at the largest numbers" {
  widest = Rasters { origin: top, channel_step: top, sync_step: top }
  expect widest.has_center(0) and not widest.has_center(1)
  expect widest.sync_offset(top / 2 + 1) == top / 2
}
