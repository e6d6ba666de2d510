const top = Int.max_value()
const rasters = Rasters { origin: 1005, channel_step: 10, sync_step: 100 }

// test/misuse.sh shows the panic that a caller gets without these tests.
test "a number from outside can be tested before it's used" {
  expect Hertz.of(each(-1, Int.min_value())) is none
  expect Width.of(each(0, -1, Int.min_value())) is none
  expect Hertz.of(0) == 0 and Hertz.of(top) == top
  expect Width.of(1) == 1 and Width.of(top) == top
}

test "the channel raster runs both ways from its origin" {
  expect rasters.has_center(each(5, 995, 1005, 1015))
  expect not rasters.has_center(each(0, 1000, 1004, 1006, 1010))
}

test "the sync offset is to the nearer point, on either side of the origin" {
  (center, offset) =
    each((1005, 0), (1054, 49), (1055, 50), (1056, 49), (990, 15), (910, 5), (0, 5))
  expect rasters.sync_offset(center) == offset
}

test "half of an odd sync step rounds down" {
  odd = Rasters { origin: 0, channel_step: 1, sync_step: 7 }
  expect List.filled_by(8, center => odd.sync_offset(center)) == [0, 1, 2, 3, 3, 2, 1, 0]
}

test "the rasters work at the largest numbers" {
  widest = Rasters { origin: top, channel_step: top, sync_step: top }
  expect widest.has_center(0) and not widest.has_center(1)
  expect widest.sync_offset(top / 2 + 1) == top / 2
}

fn block(low: Hertz, high: Hertz) -> Block { Block { low, high } }

test "touching blocks join in whatever order they come" {
  blocks = [block(10, 20), block(20, 30), block(30, 40), block(50, 60)]
  order = [each(0..4), each(0..4), each(0..4), each(0..4)]
  if Set.of(order).size < 4 { return }
  expect Licenses<4>.load(order.map(at => blocks[at])).runs() == [block(10, 40), block(50, 60)]
}

test "blocks that are one hertz apart stay apart" {
  expect Licenses<2>.load([block(21, 30), block(10, 20)]).runs() == [block(10, 20), block(21, 30)]
}

test "an overlapping block is refused, and named" {
  clash = each(block(19, 25), block(5, 11), block(10, 20), block(12, 13), block(0, 99))
  expect Licenses<4>.load([block(10, 20), block(30, 40), clash]) fails :overlapping_block(2)
}

test "a table takes from none to as many blocks as it has room for" {
  expect Licenses<2>.load([]).runs().is_empty()
  expect Licenses<2>.load([block(0, 1), block(1, top)]).runs() == [block(0, top)]
  expect Licenses<2>.load([block(0, 1), block(1, 2), block(2, 3)]) fails :too_many_blocks
}

test "a table that's too long is refused for that, even if it has an overlap" {
  expect Licenses<2>.load([block(0, 5), block(0, 5), block(7, 9)]) fails :too_many_blocks
}

fn refusal_text(blocks: [Block]) -> Text {
  _ = Licenses<3>.load(blocks) catch e { return "{e}" }
  "loaded"
}

test "a refusal's text says what's wrong, and where" {
  (a, b, c) = (block(0, 1), block(1, 2), block(2, 3))
  expect refusal_text([a, b, c, block(3, 4)]) == "there are more blocks than the table has room for"
  expect refusal_text([a, a, b]) == "the block at index 1 overlaps an earlier one"
  expect refusal_text([a, b, a]) == "the block at index 2 overlaps an earlier one"
}

const any_center = Rasters { origin: 0, channel_step: 1, sync_step: 100 }

// It reaches 12 Hz below its center, and 13 above.
const narrow = Channel { bandwidth: 20, lower_guard: 2, upper_guard: 3 }

// The runs are 100 to 300, and 301 to 400.
const three_blocks = [block(100, 200), block(200, 300), block(301, 400)]

fn verdict_for(blocks: [Block], center: Hertz, channel: Channel = narrow) -> Verdict {
  var answer = Answer {}
  Licenses<4>.load(blocks).check(center, channel, any_center, edit answer)
  answer.verdict
}

test "an edge may sit on a run's boundary, but not one hertz past it" {
  expect verdict_for(three_blocks, each(112, 287, 313, 387)) == :accepted
  expect verdict_for(three_blocks, 111) == :unlicensed_edge(:lower)
  expect verdict_for(three_blocks, 388) == :unlicensed_edge(:upper)
}

test "a carrier may cross from one block to another that touches it" {
  expect verdict_for(three_blocks, 200) == :accepted
}

test "a gap of one hertz stops a carrier, and the edge beyond it is named" {
  expect verdict_for(three_blocks, each(288, 300)) == :crosses_gap(:upper)
  expect verdict_for(three_blocks, each(301, 312)) == :crosses_gap(:lower)
}

test "the half hertz of an odd bandwidth counts" {
  odd = Channel { bandwidth: 21, lower_guard: 0, upper_guard: 0 }
  expect verdict_for(three_blocks, each(111, 389), odd) == :accepted
  expect verdict_for(three_blocks, 110, odd) == :unlicensed_edge(:lower)
  expect verdict_for(three_blocks, 390, odd) == :unlicensed_edge(:upper)
}

test "an edge that's half a hertz outside a block is unlicensed" {
  odd = Channel { bandwidth: 21, lower_guard: 0, upper_guard: 0 }
  expect verdict_for(three_blocks, each(311, 411), odd) == :unlicensed_edge(:lower)
  expect verdict_for(three_blocks, 290, odd) == :unlicensed_edge(:upper)
}

test "with no licenses, the lower edge is the first to fail" {
  expect verdict_for([], 200) == :unlicensed_edge(:lower)
}

test "edges below zero or past the largest Int are refused" {
  everything = [block(0, top)]
  huge = Channel { bandwidth: top, lower_guard: top, upper_guard: top }
  expect verdict_for(everything, each(12, top - 13)) == :accepted
  expect verdict_for(everything, 11) == :unlicensed_edge(:lower)
  expect verdict_for(everything, top - 12) == :unlicensed_edge(:upper)
  expect verdict_for(everything, each(0, top), huge) == :unlicensed_edge(:lower)
}

test "the raster is the first rule, and nothing is left of an earlier answer" {
  licenses = Licenses<4>.load(three_blocks)
  var answer = Answer {}
  expect answer.verdict == :unchecked
  licenses.check(155, narrow, rasters, edit answer)
  expect answer == Answer { verdict: :accepted, sync_offset: 50 }
  licenses.check(504, narrow, rasters, edit answer)
  expect answer == Answer { verdict: :off_raster, sync_offset: 1 }
}

test "a band's list has each run's centers, and includes the band's ends" {
  licenses = Licenses<4>.load(three_blocks)
  expect licenses.legal_centers(narrow, rasters, 265, 325) == [265, 275, 285, 315, 325]
  expect licenses.legal_centers(narrow, rasters, 266, 324) == [275, 285, 315]
  expect licenses.legal_centers(narrow, rasters, 0, top).size == 26
}

test "a band that's unlicensed or backward has no centers" {
  (from, to) = each((500, 900), (286, 314), (325, 265))
  expect Licenses<4>.load(three_blocks).legal_centers(narrow, rasters, from, to).is_empty()
}

test "listing passes over unlicensed spectrum, right up to the largest Int" {
  licenses = Licenses<2>.load([block(0, 25), block(top - 26, top)])
  expect licenses.legal_centers(narrow, any_center, 0, top) == [12, top - 14, top - 13]
  sparse = Rasters { origin: top - 13, channel_step: top, sync_step: 1 }
  expect licenses.legal_centers(narrow, sparse, 0, top) == [top - 13]
}

test "a full table of thousands of blocks joins each pair, and keeps each gap" {
  // The pairs come from the top down, and each makes a run of 99 Hz.
  blocks = List.filled_by(4096, i => block(50 * (4095 - i), 50 * (4096 - i) - Int(i % 2 == 0)))
  licenses = Licenses<4096>.load(blocks)
  expect licenses.runs() == List.filled_by(2048, i => block(100 * i, 100 * i + 99))

  snug = Channel { bandwidth: 98, lower_guard: 0, upper_guard: 1 }
  centers = licenses.legal_centers(snug, any_center, 0, top)
  expect centers == List.filled_by(2048, i => 100 * i + 49)

  var answer = Answer {}
  for center in centers {
    licenses.check(center, snug, any_center, edit answer)
    expect answer.verdict == :accepted
    licenses.check(center + 1, snug, any_center, edit answer)
    expect answer.verdict != :accepted
  }
}
