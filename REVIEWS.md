# Reviews

## 2027-01-07, at cc18138: no bug found

### What was tried
All of it was through a separate program that imports the package.
- 200,000 random cases against an independent model in Python, with no difference. Each loads a table with room for 0, 1, 8 or 100 blocks, then checks, searches in all three directions and, unless the list would be long, lists. They cover shuffled, touching, repeated and one-hertz-apart blocks, odd bandwidths, ties, backward bands, and good and bad home centers. A fifth use numbers up to the largest Int, some with Fibonacci steps. No search took over 0.2 ms.
- A full table of 65,536 blocks in the worst order loads in 0.9 s, and a check then takes about 40 ns. A list of 100 million centers takes 0.3 s and 8 bytes for each.
- A reload that fails on an overlap leaves the old table as it was.
- A negative home center or sync limit stops in the caller's code, including one that's passed as an optional, and a limit that's assigned later.
- README.md's examples, the demo and both benchmarks do what it says. Its recipe for proving your own build also works with a search.

### Known gaps, for the owner to decide
README.md or NOTES.md names each of these. The examples use the blocks, channel and rasters of the cases in TICKET.md, with a sync limit of 0.
1. **A home center that a check rejects leaves the cell off the air** (the open question in NOTES.md). Search from 3555 MHz in a band from 3550 to 3560 MHz, with a home center of 3,460,830,000. That's licensed and on the raster, but 30 kHz from a sync point. The answer is `none`, just as if no home center had been given, so only a separate `check` tells why. Refusing an unlicensed home center is what SPEC.md requires. The choice is whether the sync limit alone should refuse one.
2. **A bad setting can turn a sync rule off without warning.** The sync limit, the sync origin and the home center are optional, so a conversion that gives `none` compiles, and counts as leaving the setting out.
   - With `sync_limit: Hertz.of(-1)`, 3,459,990,000 is accepted, though it's 630 kHz from a sync point.
   - With `sync_origin: Hertz.of(-10_000)`, 3,459,360,000 is accepted with an offset of 0. From that origin it's 490 kHz.
   - With `home: Hertz.of(-1)`, the search gives `none`.
   - README.md warns of `Hertz.of`, but `sync_limit: text.to_int()` does the same for a mistyped setting such as "5k".
3. **Blocks written with inclusive ends load without complaint, and don't join.** With 3,400,000,000 to 3,459,999,999 and 3,460,000,000 to 3,519,999,999, a carrier at 3,459,360,000 gets `:crosses_gap(:upper)`. That's SPEC.md's rule, and it errs on the safe side, but the operator loses every carrier across the seam.
4. **Large tables.** The slowest search takes 4.4 µs with 8 blocks, but 1.4 ms with 4,096, which could stall a tuning loop. A table with room for 1,048,576 blocks works, in 16 MiB, or three times that in a `--dev` build. One with room for 4,194,304 is too big for the stack: the build refuses it, and a `--dev` build stops in `load`.

## 2027-01-07, at 94b0347: no bug found

### What was tried
This review looked where the one above didn't, through separate programs that import the package.
- **Known answers.** 20,000 tables were built to fit just one center, with numbers up to about 2^61. A list, a search and a fallback each gave that center. One more hertz of guard, or a one-hertz gap, gave `none`, even with it as the home center.
- **Other builds.** Those cases print the same in a plain, `--dev`, `--min`, release, JavaScript and Wasm build. An aarch64 build compiles, but wasn't run.
- **Firmware with no heap.** Loading, checking and searching pass `must not panic` in a freestanding C library, whose only outside call is `memmove`. A search's own frames take about 528 bytes of stack. Four C threads shared one table for a million checks and searches, and all matched a plain scan. A negative home center from C is stopped.
- **A program from before home centers** builds unchanged, and gives the same totals. Its checks, searches and lists run exactly as many instructions as at c9aedb0.
- **The table.** One that's built as a constant answers as one loaded at run time does. It can be reloaded from its own runs, and a caller can't edit it through `runs()` or its fields.
- **Lists.** A band of up to 17 million centers, listed in about 1,000 parts, equals the whole. Times and memory are about what README.md says, with limits from 0 to the largest Int.
- **Settings in JSON.** A backward block and a negative sync limit are refused, and the error names the field.
- The slowest known search of 8 blocks takes 12 µs even in a `--dev` build. README.md's `at_size<100>` recipe passes, and so does `stet prove deps` in a caller.

### Known gaps, for the owner to decide
The four above are still open. These two use the same blocks, channel and rasters.

5. **A misspelled setting turns the sync limit off, with no conversion in the caller's code.** This is another way into gap 2, and README.md's warning doesn't cover it. If `Rasters` is read by `json.decode` from settings that say `"sync_limt": 0`, there's no limit, and 3,459,990,000 is accepted 630 kHz from a sync point. `json.decode_strict` refuses those settings.
6. **With no sync origin, writing the same channel raster another way moves the sync points.** Origins of 0 and of 3000 MHz give the same channels every 30 kHz. But with 0, 3,458,880,000 is accepted with an offset of 0, and 3,459,360,000 is `:too_far_from_sync`. With 3000 MHz it's the reverse, and each rejected one is 480 kHz off. That's the rule in NOTES.md, but a caller who forgets the sync origin gets no warning, and may tune to where handsets don't look. With a sync origin given, both origins agree.
