# Notes

## Open questions about the spec
1. **Where does the sync raster start?** The spec gives it a step but no origin. It starts at the channel raster's origin, which is the only origin that a call gets, and the sync signal is taken to be at the carrier's center. If sync points should count from 0 Hz or from an origin of their own, the offsets will differ, but no verdict will. For example, README.md's carrier at 3420 MHz is 480 kHz from a sync point with the origin at 3000 MHz, and 280 kHz with it at 3005 MHz, though those are the same channel raster. Counted from 0 Hz, it's right on one.
2. **Can the sync offset reject a carrier?** The spec's first line has a carrier "fit" a sync-raster offset, but no tolerance is given. So the offset is reported on every call, and never rejects.
3. **May licensed blocks overlap?** The spec only speaks of blocks that touch or are apart. An overlap or a repeat is likely to be a typo in a license, and joining such blocks could put a carrier on someone else's spectrum, so the table is refused.

## Rules that must always hold
1. The radio is never cleared to use a hertz that isn't licensed, guards included: both edges lie inside one run of blocks that touch end to end.
2. Blocks that are even one hertz apart never count as one run.
3. An accepted center is a whole number of raster steps from the raster's origin.
4. A carrier that meets those rules is never turned away.
5. The sync offset is the distance to the nearest sync point, and is never more than half a sync step.
6. A retune check never allocates, frees, panics or hangs.
7. A planner's list has exactly the centers in the band that the radio would accept.

## Other rules
- A block includes both of its ends, so an edge may sit exactly on one. Two blocks touch only if one's `high` equals the other's `low`: 100 to 200 and 201 to 300 are one hertz apart.
- An odd bandwidth puts the edges on half hertz, and they're judged exactly. An edge's reported frequency is rounded outward.
- The sync offset has no sign, and is reported for a rejected carrier too.
- If gaps cut both edges off from the center, the lower edge is named.
- A band limits the centers and not the edges, and includes both of its ends. One whose ends are backward is empty.
- A table's room counts the blocks as they're given, before any are joined.
- An overlap's index counts from 0, in the order that the blocks were given.
- An `Answer` that no check has written says `:unchecked`.
