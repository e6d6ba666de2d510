# raster

A package that a radio's tuning loop calls on each retune, to decide whether a carrier is on the channel raster and inside the operator's licensed spectrum. After a rejection, a search finds the nearest center that works, or falls back on the site's home center. Neither touches the heap. Planning tools use the same package to list every legal center in a band.

Add it to a program with `stet add PATH/TO/THIS/FOLDER radio/raster`. All frequencies are whole hertz.

```stet
import radio/raster { Answer, Block, Channel, Licenses, Rasters }

const mhz = 1_000_000

fn main() {
  // Once, at startup. This table has room for 8 blocks, and these two touch.
  licenses = Licenses<8>.load([
    Block { low: 3400 * mhz, high: 3420 * mhz },
    Block { low: 3420 * mhz, high: 3440 * mhz },
  ])

  rasters = Rasters { origin: 3000 * mhz, channel_step: 5 * mhz, sync_step: 1_440_000 }
  channel = Channel { bandwidth: 20 * mhz, lower_guard: 500_000, upper_guard: 250_000 }
  var answer = Answer {}

  // On each retune.
  licenses.check(3420 * mhz, channel, rasters, edit answer)
  if answer.verdict is :accepted {
    Console.print("{answer.sync_offset} Hz from a sync point")  // 480000 Hz from a sync point
  }

  // If the band plan's sync points count from somewhere other than `origin`, say where.
  shifted = Rasters { ..rasters, sync_origin: 150_000 }
  licenses.check(3420 * mhz, channel, shifted, edit answer)
  Console.print("{answer.sync_offset} Hz from a sync point")  // 150000 Hz from a sync point

  // Handsets only look this close to a sync point, so 3420 MHz is now turned away.
  strict = Rasters { ..rasters, sync_limit: 300_000 }
  licenses.check(3420 * mhz, channel, strict, edit answer)
  if answer.verdict is not :accepted {
    Console.print("{answer.verdict}")  // too_far_from_sync

    // Steer to the nearest center that works, in a band that the radio can tune.
    match licenses.nearest_center(3420 * mhz, channel, strict, 3300 * mhz, 3800 * mhz, :either) {
      some(found) => Console.print("tune to {found.center} Hz")  // tune to 3415000000 Hz
      none => Console.print("no center works")
    }
  }

  // A narrow band keeps the hop small. This one has no center, so the search goes home.
  (from, to) = (3419 * mhz, 3421 * mhz)
  match licenses.nearest_center(3420 * mhz, channel, strict, from, to, :either, home: 3415 * mhz) {
    some(found) => {
      hop = if found.is_fallback { "long" } else { "short" }
      Console.print("a {hop} hop to {found.center} Hz")  // a long hop to 3415000000 Hz
    }
    none => Console.print("nothing in the band works, and nor does the home center")
  }

  // Offline. This prints [3415000000, 3420000000, 3425000000].
  Console.print("{licenses.legal_centers(channel, rasters, 3300 * mhz, 3800 * mhz)}")
}
```

A check writes the sync offset, and one of these verdicts. The rules are tried from top to bottom, and the lower edge before the upper.

| Verdict | Meaning |
|-|-|
| `:off_raster` | The center isn't a whole number of channel steps from `origin`. |
| `:unlicensed_edge(edge)` | That guard-widened edge, `:lower` or `:upper`, isn't in any block. |
| `:crosses_gap(edge)` | Both edges are in blocks, but a gap cuts that one off from the center. |
| `:too_far_from_sync` | A `sync_limit` is given, and the sync offset is more than it. |
| `:accepted` | No rule failed. |

- `channel.edge(edge, center)` gives the offending edge's frequency.
- `load` takes blocks in any order, and uses no heap either. It fails with `:too_many_blocks` or `:overlapping_block(index)`.
- **Blocks only touch if one's `high` equals the next one's `low`.** Blocks written 100 to 199 and 200 to 299 are one hertz apart, so they load without complaint, and a carrier across them is turned away. If your license means them to touch, write 100 to 200 and 200 to 299.
- A negative frequency, guard or sync limit, a bandwidth or step of zero, or a block whose `low` isn't below its `high` is a caller's mistake, and panics where the value is made. Test numbers from outside with `Hertz.of(n)`, `Width.of(n)` and `low < high`.
- The sync points are `sync_origin` and every whole number of sync steps above and below it. It can be any frequency from 0 Hz up, on the channel raster or not. If it's left out or `none`, they count from `origin`. The offset is measured from the carrier's center.
- `sync_limit` is the largest sync offset that a check, a list or a search allows. A limit of 0 allows only the sync points themselves. If it's left out or `none`, the offset never rejects a carrier.
- Handle a bad number before you give it as a sync origin, a sync limit or a home center, as in `sync_limit: Hertz.of(n) else fail …`. A bare `Hertz.of(n)` is `none` for a negative number, which would count as giving no sync origin, no limit or no home center.

`nearest_center(wanted, channel, rasters, from, to, direction)` returns a `Found`, with a `center`, its `sync_offset` and `is_fallback`, or `none` if no center works.
- The direction is `:up` (at or above `wanted`), `:down` (at or below) or `:either`. Of two centers that are equally near, the lower wins.
- `from` and `to` are a band, as for a list. It limits centers, includes both ends, and is empty if it's backward.
- `wanted` may be off the raster, unlicensed or outside the band. The answer may be in any run, however far away, so use the band to say how far the radio may go.

Add `home: …` to give the search a home center.
- If the search finds a center in its band and direction, that's the answer, even if the home center is nearer. `is_fallback` is false, even if it found the home center itself.
- If it finds nothing, the answer is the home center with its sync offset, and `is_fallback` is true. The band and the direction don't limit the home center, so a search in a backward band falls back too.
- **A search only falls back on a home center that a check accepts,** with the same channel and rasters. Otherwise it gives `none`, so keep handling that. A home center can stop working when the licenses, the bandwidth or the sync limit change. To learn why, or to find out at startup, `check` it.

demo/main.stet shows each verdict. Build it with `stet build demo/main.stet -o tmp/demo`, and run `tmp/demo`.

## What's proved
These rules are proved all the way from the blocks that you load to the answer that you get. Their claims are in proved.stet, and those about the heap are in raster.stet.

- A carrier is accepted if it meets all three of these, and never otherwise:
  - Its center is a whole number of channel steps from `origin`.
  - Every hertz that it takes, guards included, is in a block that was loaded. So a gap of even one hertz is never bridged.
  - Its sync offset is within the sync limit, if one is given.
- A rejection names the first rule that failed, and the edge, as in the table above. `channel.edge` gives that edge's frequency, rounded outward to a whole hertz.
- The sync offset is the distance to the nearest sync point, and is at most half a sync step. The points count from the sync origin if one is given, and otherwise from the channel raster's origin.
- With no sync limit, giving a sync origin, or changing it, changes no verdict and no band's list.
- A band's list has exactly the centers in it that a check accepts, in rising order with no repeats.
- A search gives only a center that a check accepts, with the offset that the check reports. That holds for a fallback too, whatever the home center is.
- If any center in a search's band and direction passes a check, the search gives the one nearest the wanted frequency, or the lower of two that are equally near. It isn't marked as a fallback, and a home center makes no difference to it.
- If no center there passes, the search gives the home center, marked as a fallback, even outside the band or in the other direction. It gives `none` instead if there's no home center, or a check rejects it.
- Loading fails exactly when there are too many blocks or two of them overlap. The error is `:too_many_blocks` whenever there are too many, and otherwise has the index of the first block that overlaps an earlier one.
- Checking, searching (with a home center or without) and loading never allocate or free.
- Checking, searching (with a home center or without), loading and listing never panic, and always end.

### Where the proofs stop
- **Table sizes.** Stet proves the rules above for one size of `Licenses<n>` at a time. That's done for **n from 0 to 64, and each power of two up to 65,536.** At other sizes, the functions that do the work are still proved, for any number of blocks. That the methods just pass the table to those functions is only tested, by test/sizes.sh. To prove the whole list at another size, add a call such as `at_size<100>(…)` to `at_likely_sizes` in proved.stet, and run `stet prove` in this folder.
- **Memory.** The proofs assume that it doesn't run out, as it could when a huge band is listed. That includes the stack: a table takes 16 bytes for each block that it has room for, and loading may need that much stack, even if you keep the table elsewhere. The proofs also assume the claims of Stet's standard library.
- **Your build.** The claims about the heap are checked on this package's own native build. To have them checked on yours, load and check through two functions like these, and run `stet prove`. That also proves, at your own size, which carriers a loaded table accepts. It takes both functions, since one ties the table to your blocks, and the other ties the verdict to the table. If you search, do that through a function with the same two claims about the heap.

```stet
pub fn load(blocks: [Block]) -> Licenses<100> {
  claim never allocates
  claim never frees
  claim if succeeds { raster.is_same_spectrum(result.runs(), blocks) }

  Licenses<100>.load(blocks)
}

pub fn retune(
  licenses: Licenses<100>,
  center: raster.Hertz,
  channel: Channel,
  rasters: Rasters,
  edit answer: Answer,
) {
  claim never allocates
  claim never frees
  claim (answer.verdict is :accepted) == raster.is_legal(center, channel, rasters, licenses.runs())

  licenses.check(center, channel, rasters, edit answer)
}
```

## What's checked at run time
A negative frequency (a sync origin or a home center included), guard or sync limit, a bandwidth or step of zero, and an empty or backward block panic in the caller's code, before the package sees them. test/misuse.sh tries each, and the nearest value that's allowed.

Nothing stops a sync origin, sync limit or home center that your own code has already turned into `none`, as `Hertz.of(n)` does with a negative number, and `text.to_int()` with a typo. It counts as left out, so a mistyped limit means no limit. Handle that `none` before you pass it.

## What's only tested
The text of a load error, that a new `Answer` says `:unchecked`, and the times: that a search of 8 blocks takes under a millisecond, with a home center or without (test/speed.sh), and that a list's time doesn't grow with the centers that a limit rules out. The tests also compare checks, lists and searches with a slow model, try the largest numbers and a table of 4,096 blocks, and run this page's examples from another project (test/readme.sh). test/own_size.sh plants bugs at size 100, and expects the proof of `load` and `retune` above to find them.

To check a change, run `stet prove --thorough` and then `stet test --thorough --scripts`. It takes both, since only a release enforces the `must` lines, and test/release.sh runs one. Those lines rule out a claim that's merely tested, and a panic or an endless loop anywhere in the package.

## Speed
A check is two divisions and at most two binary searches. Loading is quadratic at worst, and a list takes 8 bytes for each center, so list a huge band in parts. A band includes both of its ends, so start each part one hertz above the end of the last. These times are from a shared Xeon server, by bench/main.stet, which builds as the demo does.

| Blocks | A check, at a random center | Loading, in the worst order | Listing, for each center |
|-|-|-|-|
| 8 | 30 to 45 ns | 0.2 µs | 2 ns |
| 64 | 35 to 55 ns | 2.4 µs | 2 ns |
| 4,096 | 60 to 90 ns | 3.2 ms | 2 ns |

A sync limit adds one comparison to a check. A search or a list never visits the centers that a limit rules out, but works out the next one that it allows, in the manner of Euclid's algorithm. A list with a limit takes about 30 ns for each center, and up to about 0.5 µs with the most awkward steps.

A search usually looks at one or two runs. At worst it looks at every run in the band and finds nothing, with steps that are large neighboring Fibonacci numbers. That's the slowest case that we know of, and bench/worst.stet times it. In a large table, a narrow band keeps the worst time down. Falling back adds the time of one check.

| Blocks | A usual search, with no limit | With a limit | At worst |
|-|-|-|-|
| 8 | 55 ns | 100 ns | 4 µs |
| 64 | 75 ns | 130 ns | 25 µs |
| 4,096 | 115 ns | 190 ns | 1.3 ms |
