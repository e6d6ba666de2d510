# raster

This package tells a radio whether it may tune to a carrier. The tuning loop calls it on each retune, and learns whether the carrier is on the channel raster and inside the operator's licensed spectrum. After a rejection, the package can search for the nearest center that works. Neither job touches the heap. Planning tools use the same package to list every legal center in a band.

Add it to a program with `stet add PATH/TO/THIS/FOLDER radio/raster`. Each example on this page is a whole program, and is followed by what it prints. To try one, save it as src/main.stet and run `stet run src/main.stet`. All frequencies are whole hertz.

## Check a retune
Load the licensed blocks once, and then check each center against them.

```stet
import radio/raster { Answer, Block, Channel, Licenses, Rasters }

const mhz = 1_000_000

fn main() {
  // Do this once, at startup. The table has room for 8 blocks, and these two touch.
  licenses = Licenses<8>.load([
    Block { low: 3400 * mhz, high: 3420 * mhz },
    Block { low: 3420 * mhz, high: 3440 * mhz },
  ])

  channel = Channel { bandwidth: 20 * mhz, lower_guard: 500_000, upper_guard: 250_000 }
  rasters = Rasters { origin: 3000 * mhz, channel_step: 5 * mhz, sync_step: 1_440_000 }
  var answer = Answer {}

  // Do this on each retune.
  licenses.check(3420 * mhz, channel, rasters, edit answer)
  if answer.verdict is :accepted {
    Console.print("accepted, {answer.sync_offset} Hz from a sync point")
  } else {
    Console.print("rejected: {answer.verdict}")
  }
}
```
```text
accepted, 480000 Hz from a sync point
```

A check writes one of these verdicts. The rules are tried from top to bottom, and the lower edge before the upper. An `Answer` that no check has written says `:unchecked`.

| Verdict | Meaning |
|-|-|
| `:off_raster` | The center isn't a whole number of channel steps from `origin`. |
| `:unlicensed_edge(edge)` | That guard-widened edge, `:lower` or `:upper`, isn't in any block. |
| `:crosses_gap(edge)` | Both edges are in blocks, but a gap cuts that one off from the center. |
| `:too_far_from_sync` | A `sync_limit` is given, and the sync offset is more than it. |
| `:accepted` | No rule failed. |

- Whatever the verdict is, a check also writes the sync offset, which is the distance from the carrier's center to the nearest sync point.
- `channel.edge(edge, center)` gives the offending edge's frequency.
- `load` takes blocks in any order, and uses no heap either. It fails with `:too_many_blocks`, or with `:overlapping_block(index)` if a block overlaps or repeats an earlier one.
- **Blocks only touch if one's `high` equals the next one's `low`.** Blocks written 100 to 199 and 200 to 299 are one hertz apart, so they load without complaint, and a carrier across them is turned away. If your license means them to touch, write 100 to 200 and 200 to 299.

demo/main.stet shows each verdict. Build it with `stet build demo/main.stet -o tmp/demo`, and run `tmp/demo`.

## Place the sync points, and limit the offset
`Rasters` has two more settings, which are both optional.

```stet
import radio/raster { Answer, Block, Channel, Licenses, Rasters }

const mhz = 1_000_000

fn main() {
  licenses = Licenses<8>.load([Block { low: 3400 * mhz, high: 3440 * mhz }])
  channel = Channel { bandwidth: 20 * mhz, lower_guard: 500_000, upper_guard: 250_000 }
  rasters = Rasters {
    origin: 3000 * mhz,
    channel_step: 5 * mhz,
    sync_step: 1_440_000,
    sync_origin: 150_000,  // The sync points count from here.
    sync_limit: 300_000,   // Handsets only look this close to one.
  }

  var answer = Answer {}
  for center in [3420 * mhz, 3425 * mhz] {
    licenses.check(center, channel, rasters, edit answer)
    Console.print("{answer.verdict}, {answer.sync_offset} Hz from a sync point")
  }
}
```
```text
accepted, 150000 Hz from a sync point
too_far_from_sync, 530000 Hz from a sync point
```

- The sync points are `sync_origin` and every whole number of sync steps above and below it. It can be any frequency from 0 Hz up, on the channel raster or not. If it's left out or `none`, they count from `origin`.
- `sync_limit` is the largest sync offset that a check, a list or a search allows. A limit of 0 allows only the sync points themselves. If it's left out or `none`, the offset never rejects a carrier.
- **With no sync origin, writing the same channel raster from another origin can move the sync points.** Channels every 30 kHz are the same from 0 Hz as from 3000 MHz. But with a sync step of 1.44 MHz, 3,459,360,000 Hz is a sync point if `origin` is 3000 MHz, and is 480 kHz from one if it's 0 Hz. So a sync limit would accept different centers. Give a `sync_origin` to keep the sync points where they are.

## Search for a center that works
After a rejection, `nearest_center(wanted, channel, rasters, from, to, direction)` finds the nearest center that a check accepts. It returns a `Found`, with a `center`, its `sync_offset` and `is_fallback`, or `none` if no center works.

```stet
import radio/raster { Block, Channel, Found, Licenses, Rasters }

const mhz = 1_000_000

fn report(outcome: Found?) {
  match outcome {
    some(found) if found.is_fallback => Console.print("go home to {found.center} Hz")
    some(found) => Console.print("tune to {found.center} Hz")
    none => Console.print("no center works")
  }
}

fn main() {
  licenses = Licenses<8>.load([Block { low: 3400 * mhz, high: 3440 * mhz }])
  channel = Channel { bandwidth: 20 * mhz, lower_guard: 500_000, upper_guard: 250_000 }
  rasters = Rasters { origin: 3000 * mhz, channel_step: 5 * mhz, sync_step: 1_440_000 }

  // This is off the raster, and its upper edge is unlicensed.
  wanted = 3432 * mhz
  report(licenses.nearest_center(wanted, channel, rasters, 3300 * mhz, 3800 * mhz, :either))

  // A narrow band keeps the hop small. This one has no center, so only a home center helps.
  (from, to) = (3430 * mhz, 3435 * mhz)
  report(licenses.nearest_center(wanted, channel, rasters, from, to, :either))
  report(licenses.nearest_center(wanted, channel, rasters, from, to, :either, home: 3415 * mhz))
}
```
```text
tune to 3425000000 Hz
no center works
go home to 3415000000 Hz
```

- The direction is `:up` (at or above `wanted`), `:down` (at or below) or `:either`. Of two centers that are equally near, the lower wins.
- `from` and `to` are a band. It limits the centers and not the edges, includes both of its ends, and is empty if it's backward.
- `wanted` may be off the raster, unlicensed or outside the band. The answer may be in any run of touching blocks, however far away, so use the band to say how far the radio may go.

A home center is optional, and is where the radio goes when the search finds nothing.
- If the search finds a center in its band and direction, that's the answer, even if the home center is nearer. `is_fallback` is false, even if it found the home center itself.
- If it finds nothing, the answer is the home center with its sync offset, and `is_fallback` is true. The band and the direction don't limit the home center, so a search in a backward band falls back too.
- **A search only falls back on a home center that a check accepts,** with the same channel and rasters. Otherwise it gives `none`, even if only the sync limit rejects the home center, so keep handling that. A home center can stop working when the licenses, the bandwidth or the sync limit change. To learn why, or to find out at startup, `check` it.

## List the legal centers in a band
`legal_centers` lists every center in a band that a check accepts, in rising order. Its band works as a search's does.

```stet
import radio/raster { Block, Channel, Licenses, Rasters }

const mhz = 1_000_000

fn main() {
  licenses = Licenses<8>.load([Block { low: 3400 * mhz, high: 3440 * mhz }])
  channel = Channel { bandwidth: 20 * mhz, lower_guard: 500_000, upper_guard: 250_000 }
  rasters = Rasters { origin: 3000 * mhz, channel_step: 5 * mhz, sync_step: 1_440_000 }
  Console.print("{licenses.legal_centers(channel, rasters, 3300 * mhz, 3800 * mhz)}")
}
```
```text
[3415000000, 3420000000, 3425000000]
```

A list allocates, so keep it out of the tuning loop. It takes 8 bytes for each center, so list a huge band in parts, and start each part one hertz above the end of the last.

## Take numbers and settings from outside
A negative frequency, guard or sync limit, a bandwidth or step of zero, or a block whose `low` isn't below its `high` is a caller's mistake. It's checked at run time, and panics in your code where the value is made, before the package sees it. So test a number from outside first, with `Hertz.of(n)`, `Width.of(n)` or `low < high`.

**A sync origin, sync limit or home center that turns into `none` counts as left out,** so a mistyped limit means no limit, and the package can't tell. That can happen in two ways.
- A conversion gives `none` for a bad value, as `Hertz.of(n)` does for a negative number, and `text.to_int()` for "5k". Handle that before you pass it on, as in `sync_limit: Hertz.of(n) else fail …`.
- A name is misspelled in a settings file. `json.decode` skips "sync_limt", which leaves no limit. Read settings with `json.decode_strict`, which refuses it.

```stet
import json { Json }
import radio/raster { Rasters }

data Settings is Json { rasters: Rasters }

fn main() {
  text = `{"rasters": {"origin": 0, "channel_step": 30000, "sync_step": 1440000, "sync_limt": 0}}`
  settings = json.decode_strict<Settings>(text) catch e {
    Console.print("{e}")
    return
  }

  Console.print("{settings.rasters}")
}
```
```text
"rasters": line 1: sync_limt isn't allowed here. Did you mean sync_limit?
```

## What's proved
These rules are proved all the way from the blocks that you load to the answer that you get. Their claims are in proved.stet, and those about the heap are in raster.stet.

- A carrier is accepted if it meets all three of these, and never otherwise:
  - Its center is a whole number of channel steps from `origin`.
  - Every hertz that it takes, guards included, is in a block that was loaded. So a gap of even one hertz is never bridged.
  - Its sync offset is within the sync limit, if one is given.
- A rejection names the first rule that failed, and the edge, as in the table above. `channel.edge` gives that edge's frequency, rounded outward to a whole hertz.
- The sync offset is the distance to the nearest sync point, and is at most half a sync step. The points count from the sync origin if one is given, and otherwise from the channel raster's origin.
- With no sync limit, giving a sync origin, or changing it, changes no verdict and no band's list.
- A band's list has exactly the centers in it that a check accepts, in rising order with no repeats.
- A search gives only a center that a check accepts, with the offset that the check reports. That holds for a fallback too, whatever the home center is.
- If any center in a search's band and direction passes a check, the search gives the one nearest the wanted frequency, or the lower of two that are equally near. It isn't marked as a fallback, and a home center makes no difference to it.
- If no center there passes, the search gives the home center, marked as a fallback, even outside the band or in the other direction. It gives `none` instead if there's no home center, or a check rejects it.
- Loading fails exactly when there are too many blocks or two of them overlap. The error is `:too_many_blocks` whenever there are too many, and otherwise has the index of the first block that overlaps an earlier one.
- Checking, searching (with a home center or without) and loading never allocate or free.
- Checking, searching (with a home center or without), loading and listing never panic, and always end.

### Where the proofs stop
- **Table sizes.** Stet proves the rules above for one size of `Licenses<n>` at a time. That's done for **n from 0 to 64, and each power of two up to 65,536.** At other sizes, the functions that do the work are still proved, for any number of blocks. That the methods just pass the table to those functions is only tested, by test/sizes.sh. To prove the whole list at another size, add a call such as `at_size<100>(inputs)` to `at_likely_sizes` in proved.stet, and run `stet prove` in this folder.
- **Memory.** The proofs assume that it doesn't run out, as it could when a huge band is listed. That includes the stack: a table takes 16 bytes for each block that it has room for, and loading may need that much stack, even if you keep the table elsewhere. A table with room for a million blocks works, but one for four million is too big for the stack. The proofs also assume the claims of Stet's standard library.
- **Your build.** The claims about the heap are checked on this package's own native build. To have them checked on yours, load and check through two functions like these, and run `stet prove`. That also proves, at your own size, which carriers a loaded table accepts. It takes both functions, since one ties the table to your blocks, and the other ties the verdict to the table. If you search, do that through a function with the same two claims about the heap.

```stet
import radio/raster { Answer, Block, Channel, Licenses, Rasters }

pub fn load(blocks: [Block]) -> Licenses<100> {
  claim never allocates
  claim never frees
  claim if succeeds { raster.is_same_spectrum(result.runs(), blocks) }

  Licenses<100>.load(blocks)
}

pub fn retune(
  licenses: Licenses<100>,
  center: raster.Hertz,
  channel: Channel,
  rasters: Rasters,
  edit answer: Answer,
) {
  claim never allocates
  claim never frees
  claim (answer.verdict is :accepted) == raster.is_legal(center, channel, rasters, licenses.runs())

  licenses.check(center, channel, rasters, edit answer)
}

fn main() {
  licenses = load([Block { low: 100, high: 200 }])
  channel = Channel { bandwidth: 20, lower_guard: 2, upper_guard: 3 }
  rasters = Rasters { origin: 0, channel_step: 10, sync_step: 100 }
  var answer = Answer {}
  retune(licenses, 150, channel, rasters, edit answer)
  Console.print("{answer.verdict}")
}
```
```text
accepted
```

## What's only tested
These are tested, but not proved.
- A load error's text says what's wrong, and a new `Answer` says `:unchecked`.
- Each kind of caller's mistake panics in the caller's code, and the nearest value that's allowed doesn't (test/misuse.sh).
- A search of 8 blocks takes under a millisecond, with a home center or without (test/speed.sh).
- A list's time doesn't grow with the number of centers that a sync limit rules out.
- This page's examples print what it shows (test/readme.sh).
- The proof of `load` and `retune` above finds bugs that are planted at size 100 (test/own_size.sh).

The tests in tests/ also compare checks, lists and searches with a slow model, and try the largest numbers and a table of 4,096 blocks.

To check a change, run `stet prove --thorough` and then `stet test --thorough --scripts`. It takes both, since only a release enforces the `must` lines, and test/release.sh runs one. Those lines rule out a claim that's merely tested, and a panic or an endless loop anywhere in the package.

## Speed
A check is two divisions and at most two binary searches. Loading is quadratic at worst. These times are from a shared Xeon server, by bench/main.stet, which builds as the demo does.

| Blocks | A check, at a random center | Loading, in the worst order | Listing, for each center |
|-|-|-|-|
| 8 | 30 to 45 ns | 0.2 µs | 2 ns |
| 64 | 35 to 55 ns | 2.4 µs | 2 ns |
| 4,096 | 60 to 90 ns | 3.2 ms | 2 ns |

A sync limit adds one comparison to a check. A search or a list never visits the centers that a limit rules out, but works out the next one that it allows, in the manner of Euclid's algorithm. A list with a limit takes about 30 ns for each center, and up to about 0.5 µs with the most awkward steps.

A search usually looks at one or two runs. At worst it looks at every run in the band and finds nothing, with steps that are large neighboring Fibonacci numbers. That's the slowest case that we know of, and bench/worst.stet times it. In a table of thousands of blocks it could stall a tuning loop, so keep the band narrow there. Falling back adds the time of one check.

| Blocks | A usual search, with no limit | With a limit | At worst |
|-|-|-|-|
| 8 | 55 ns | 100 ns | 4 µs |
| 64 | 75 ns | 130 ns | 25 µs |
| 4,096 | 115 ns | 190 ns | 1.3 ms |
