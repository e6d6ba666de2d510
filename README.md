# raster

A package that a radio's tuning loop calls on each retune, to decide whether a carrier is on the channel raster and inside the operator's licensed spectrum. A check never touches the heap. Planning tools use the same package to list every legal center in a band.

Add it to a program with `stet add PATH/TO/THIS/FOLDER radio/raster`. All frequencies are whole hertz.

```stet
import radio/raster { Answer, Block, Channel, Licenses, Rasters }

const mhz = 1_000_000

fn main() {
  // Once, at startup. This table has room for 8 blocks, and these two touch.
  licenses = Licenses<8>.load([
    Block { low: 3400 * mhz, high: 3420 * mhz },
    Block { low: 3420 * mhz, high: 3440 * mhz },
  ])

  rasters = Rasters { origin: 3000 * mhz, channel_step: 5 * mhz, sync_step: 1_440_000 }
  channel = Channel { bandwidth: 20 * mhz, lower_guard: 500_000, upper_guard: 250_000 }
  var answer = Answer {}

  // On each retune.
  licenses.check(3420 * mhz, channel, rasters, edit answer)
  if answer.verdict is :accepted {
    Console.print("{answer.sync_offset} Hz from a sync point")  // 480000 Hz from a sync point
  }

  // Offline. This prints [3415000000, 3420000000, 3425000000].
  Console.print("{licenses.legal_centers(channel, rasters, 3300 * mhz, 3800 * mhz)}")
}
```

A check writes the sync offset, and one of these verdicts. The rules are tried from top to bottom, and the lower edge before the upper.

| Verdict | Meaning |
|-|-|
| `:off_raster` | The center isn't a whole number of channel steps from the origin. |
| `:unlicensed_edge(edge)` | That guard-widened edge, `:lower` or `:upper`, isn't in any block. |
| `:crosses_gap(edge)` | Both edges are in blocks, but a gap cuts that one off from the center. |
| `:accepted` | No rule failed. |

- `channel.edge(edge, center)` gives the offending edge's frequency.
- `load` takes blocks in any order, and uses no heap either. It fails with `:too_many_blocks` or `:overlapping_block(index)`.
- A negative frequency or guard, a bandwidth or step of zero, or a block whose `low` isn't below its `high` is a caller's mistake, and panics where the value is made. Test numbers from outside with `Hertz.of(n)`, `Width.of(n)` and `low < high`.
- The sync raster shares the channel raster's origin, and its offset never rejects a carrier. NOTES.md has those open questions.

demo/main.stet shows each verdict. Build it with `stet build demo/main.stet -o tmp/demo`, and run `tmp/demo`.

## What's proved
- A carrier is accepted exactly when its center is a whole number of steps from the origin, and every hertz of it and its guards is in one of the blocks that were loaded. So a gap of even one hertz is never bridged, and a legal carrier is never turned away.
- A rejection names the first rule that failed, and the edge, as in the table above.
- The sync offset is the distance to the nearest sync point, and is at most half a sync step.
- A check never allocates, frees or panics, and always ends. Loading never allocates.
- Loading fails exactly when there are too many blocks or two of them overlap.
- A band's list has exactly the centers in it that a check accepts, in rising order with no repeats.

The functions that join blocks, judge edges and list centers are proved for any number of blocks. `Licenses<n>` only passes its array to them, and its methods are proved at sample sizes: `load` and `check` at 64, and `legal_centers` at 1, 3 and 16. proved.stet states the main rules from loading through to the answer.

## What's only tested
Which error a refused table gives, and the index in it. The tests also compare checks and lists with a slow model, and try the largest numbers and a table of 4,096 blocks.

## Speed
A check is two divisions and at most two binary searches. Loading is quadratic at worst, and a list takes 8 bytes for each center, so list a huge band in parts. These times are from a shared Xeon server, by bench/main.stet, which builds as the demo does.

| Blocks | A check, at a random center | Loading, in the worst order | Listing, for each center |
|-|-|-|-|
| 8 | 30 to 45 ns | 0.2 µs | 2 ns |
| 64 | 35 to 55 ns | 2.4 µs | 2 ns |
| 4,096 | 60 to 90 ns | 3.2 ms | 2 ns |
