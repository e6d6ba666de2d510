// Loading a table, which joins the blocks that touch.
import raster { Answer, Block, Channel, Licenses }
import ./helpers { answer_for, any_center, block, limited, mhz, mid_band, mid_blocks, top, wide }

test "touching blocks join in whatever order they come" {
  blocks = [block(10, 20), block(20, 30), block(30, 40), block(50, 60)]
  order = [each(0..4), each(0..4), each(0..4), each(0..4)]
  if Set.of(order).size < 4 { return }
  expect Licenses<4>.load(order.map(at => blocks[at])).runs() == [block(10, 40), block(50, 60)]
}

test "blocks that are one hertz apart stay apart" {
  expect Licenses<2>.load([block(21, 30), block(10, 20)]).runs() == [block(10, 20), block(21, 30)]
}

test "an overlapping block is refused, and named" {
  clash = each(block(19, 25), block(5, 11), block(10, 20), block(12, 13), block(0, 99))
  expect Licenses<4>.load([block(10, 20), block(30, 40), clash]) fails :overlapping_block(2)
}

test "an overlap's index counts the blocks as they were given, though they've joined since" {
  expect Licenses<4>.load([
    block(10, 20),
    block(30, 40),
    block(20, 30),
    block(25, 26),
  ]) fails :overlapping_block(3)
}

test "a table takes from none to as many blocks as it has room for" {
  expect Licenses<2>.load([]).runs().is_empty()
  expect Licenses<2>.load([block(0, 1), block(1, top)]).runs() == [block(0, top)]
  expect Licenses<2>.load([block(0, 1), block(1, 2), block(2, 3)]) fails :too_many_blocks
}

test "a table with room for no blocks loads none, and licenses nothing" {
  expect Licenses<0>.load([block(10, 20)]) fails :too_many_blocks

  empty = Licenses<0>.load([])
  (center, from, to) = (3_459_360_000, 3300 * mhz, 3800 * mhz)
  expect answer_for(empty, center, wide, limited(0))
    == Answer { verdict: :unlicensed_edge(:lower), sync_offset: 0 }
  expect empty.legal_centers(wide, limited(0), from, to).is_empty()
  expect empty.nearest_center(
    center,
    wide,
    limited(0),
    from,
    to,
    each(:up, :down, :either),
    home: center,
  ) is none
}

test "a table with no room for the blocks may have room for their runs" {
  expect Licenses<2>.load(mid_blocks) fails :too_many_blocks

  larger = mid_band()
  centers = Licenses<2>.load(larger.runs()).legal_centers(wide, limited(0), 3300 * mhz, 3800 * mhz)
  expect centers.size == 18
  expect centers == larger.legal_centers(wide, limited(0), 3300 * mhz, 3800 * mhz)
}

test "a table that's too long is refused for that, even if it has an overlap" {
  expect Licenses<2>.load([block(0, 5), block(0, 5), block(7, 9)]) fails :too_many_blocks
}

fn refusal_text(blocks: [Block]) -> Text {
  _ = Licenses<3>.load(blocks) catch e { return "{e}" }
  "loaded"
}

test "a refusal's text says what's wrong, and where" {
  (a, b, c) = (block(0, 1), block(1, 2), block(2, 3))
  expect refusal_text([a, b, c, block(3, 4)]) == "there are more blocks than the table has room for"
  expect refusal_text([a, a, b]) == "the block at index 1 overlaps an earlier one"
  expect refusal_text([a, b, a]) == "the block at index 2 overlaps an earlier one"
}

test "a full table of thousands of blocks joins each pair, and keeps each gap" {
  // The pairs come from the top down, and each makes a run of 99 Hz.
  blocks = List.filled_by(4096, i => block(50 * (4095 - i), 50 * (4096 - i) - Int(i % 2 == 0)))
  licenses = Licenses<4096>.load(blocks)
  expect licenses.runs() == List.filled_by(2048, i => block(100 * i, 100 * i + 99))

  snug = Channel { bandwidth: 98, lower_guard: 0, upper_guard: 1 }
  centers = licenses.legal_centers(snug, any_center, 0, top)
  expect centers == List.filled_by(2048, i => 100 * i + 49)

  for center in centers {
    expect answer_for(licenses, center, snug, any_center).verdict == :accepted
    expect answer_for(licenses, center + 1, snug, any_center).verdict != :accepted
  }
}
