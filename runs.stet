// Joins licensed blocks into runs. This works on slices, so that it's proved for a table of any
// size.
import ./grid { Hertz }

// The spectrum from `low` to `high`. Two blocks touch if one's `high` is the other's `low`.
pub data Block { low: Hertz, high: Hertz } where low < high

// Whether the one hertz of spectrum from `hertz` to `hertz + 1` is in some block.
pub spec fn covers(blocks: [Block], hertz: Int) -> Bool {
  any block in blocks { block.low <= hertz < block.high }
}

pub spec fn overlap(a: Block, b: Block) -> Bool { a.low < b.high and b.low < a.high }

pub spec fn has_overlap(blocks: [Block]) -> Bool {
  any later in 0..blocks.size {
    any earlier in 0..later { overlap(blocks[earlier], blocks[later]) }
  }
}

// Whether the block at `index` overlaps an earlier one, and is the first to do so.
pub spec fn is_first_overlap(blocks: [Block], index: Size) -> Bool {
  index < blocks.size and has_overlap(blocks[..index + 1]) and not has_overlap(blocks[..index])
}

// Whether the runs are in rising order, with a gap between each two.
pub spec fn are_apart(runs: [Block]) -> Bool {
  every upper in 0..runs.size {
    every lower in 0..upper { runs[lower].high < runs[upper].low }
  }
}

pub type LoadError = too_many_blocks | overlapping_block(Size)

LoadError is Shown {
  fn text(self) -> Text {
    match self {
      :too_many_blocks => "there are more blocks than the table has room for"
      :overlapping_block(index) => "the block at index {index} overlaps an earlier one"
    }
  }
}

// Writes the blocks' runs to the start of `runs`, and returns how many there are.
pub fn join(blocks: [Block], edit runs: [Block]) -> Size fails LoadError {
  claim never allocates
  claim never frees
  claim fails == (blocks.size > runs.size or has_overlap(blocks))
  claim (fails :too_many_blocks) == (blocks.size > runs.size)
  claim if fails :overlapping_block(index) { is_first_overlap(blocks, index) }
  claim if succeeds { result <= runs.size and are_apart(runs[..result]) }
  claim if succeeds {
    every hertz: Hertz { covers(runs[..result], hertz) == covers(blocks, hertz) }
  }

  if blocks.size > runs.size { fail :too_many_blocks }
  var count: Size = 0
  for index, block in blocks {
    invariant count <= index and are_apart(runs[..count]) and not has_overlap(blocks[..index])
    invariant every hertz: Hertz {
      covers(runs[..count], hertz) == covers(blocks[..index], hertz)
    }

    count = add(edit runs, count, block) else fail :overlapping_block(index)
  }

  count
}

// Adds a block to the first `count` runs, and returns their new count, or none if it overlaps one.
fn add(edit runs: [Block], count: Size, block: Block) -> Size? {
  proved require count < runs.size and are_apart(runs[..count])
  claim (result is none) == any run in (old runs)[..count] { overlap(run, block) }
  claim if result is some(new_count) {
    new_count <= count + 1 and are_apart(runs[..new_count]) and every hertz: Hertz {
      covers(runs[..new_count], hertz)
        == (covers((old runs)[..count], hertz) or block.low <= hertz < block.high)
    }
  }

  at = runs[..count].partition_point(run => run.high <= block.low)
  if at < count and runs[at].low < block.high { return none }

  // The joined run takes the place of runs[from..to], which are the neighbors that it touches.
  from = if at > 0 and runs[at - 1].high == block.low { at - 1 } else { at }
  to = if at < count and runs[at].low == block.high { at + 1 } else { at }
  joined = Block {
    low: if from < at { runs[from].low } else { block.low },
    high: if at < to { runs[at].high } else { block.high },
  }

  runs.copy_items(to, from + 1, count - to)
  runs[from] = joined
  from + 1 + count - to
}

// Whether one run has everything from `low` to `high`.
pub spec fn spans(runs: [Block], low: Int, high: Int) -> Bool {
  any run in runs { run.low <= low and high <= run.high }
}

// Returns the run that has everything from `low` to `high`.
pub fn find(runs: [Block], low: i128, high: i128) -> Block? {
  proved require are_apart(runs) and low <= high
  claim (result is not none) == spans(runs, low, high)
  claim if result is some(found) {
    runs.has(found)
      and every run in runs { (run.low <= low and high <= run.high) == (run == found) }
  }

  // No run reaches past the largest Int, and the search is faster in 64 bits.
  reach = try Int.of(high)
  run = try runs.get(runs.partition_point(each_run => each_run.high < reach))
  if run.low <= low { run } else { none }
}
