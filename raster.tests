const top = Int.max_value()
const rasters = Rasters { origin: 1005, channel_step: 10, sync_step: 100 }

test "the channel raster runs both ways from its origin" {
  expect rasters.has_center(each(5, 995, 1005, 1015))
  expect not rasters.has_center(each(0, 1000, 1004, 1006, 1010))
}

test "the sync offset is to the nearer point, on either side of the origin" {
  (center, offset) =
    each((1005, 0), (1054, 49), (1055, 50), (1056, 49), (990, 15), (910, 5), (0, 5))
  expect rasters.sync_offset(center) == offset
}

test "half of an odd sync step rounds down" {
  odd = Rasters { origin: 0, channel_step: 1, sync_step: 7 }
  expect List.filled_by(8, center => odd.sync_offset(center)) == [0, 1, 2, 3, 3, 2, 1, 0]
}

test "the rasters work at the largest numbers" {
  widest = Rasters { origin: top, channel_step: top, sync_step: top }
  expect widest.has_center(0) and not widest.has_center(1)
  expect widest.sync_offset(top / 2 + 1) == top / 2
}

fn block(low: Hertz, high: Hertz) -> Block { Block { low, high } }

test "touching blocks join in whatever order they come" {
  blocks = [block(10, 20), block(20, 30), block(30, 40), block(50, 60)]
  order = [each(0..4), each(0..4), each(0..4), each(0..4)]
  if Set.of(order).size < 4 { return }
  expect Licenses<4>.load(order.map(at => blocks[at])).runs() == [block(10, 40), block(50, 60)]
}

test "blocks that are one hertz apart stay apart" {
  expect Licenses<2>.load([block(21, 30), block(10, 20)]).runs() == [block(10, 20), block(21, 30)]
}

test "an overlapping block is refused, and named" {
  clash = each(block(19, 25), block(5, 11), block(10, 20), block(12, 13), block(0, 99))
  expect Licenses<4>.load([block(10, 20), block(30, 40), clash]) fails :overlapping_block(2)
}

test "a table takes from none to as many blocks as it has room for" {
  expect Licenses<2>.load([]).runs().is_empty()
  expect Licenses<2>.load([block(0, 1), block(1, top)]).runs() == [block(0, top)]
  expect Licenses<2>.load([block(0, 1), block(1, 2), block(2, 3)]) fails :too_many_blocks
}
