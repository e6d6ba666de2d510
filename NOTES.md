# Notes

## Rules that must always hold
1. The radio is never cleared to use a hertz that isn't licensed, guards included. Both edges lie inside one run of blocks that touch end to end, and blocks that are even one hertz apart never count as one run.
2. A carrier that meets rule 1 is accepted exactly when its center is a whole number of channel steps from the channel raster's origin, and its sync offset is within the sync limit, if one is given. So with no limit, where the sync raster starts changes no verdict and no planner's list.
3. The sync offset is the distance to the nearest point of the sync raster that the caller gave, and is never more than half a sync step.
4. A planner's list has exactly the centers in the band that a check accepts.
5. A search gives only a center that a check accepts. So it never falls back on a home center that a check rejects, even if only the sync limit rejects it.
6. If a check accepts any center in a search's band and direction, the search gives the nearest of those, and a home center never takes its place. Otherwise it falls back on the home center, and gives `none` only if there's no home center or a check rejects it.
7. An answer that fell back can always be told from one that was found.
8. A check or a search never allocates, frees, panics or hangs. In a table of 8 blocks, a search takes under a millisecond, whatever the numbers.

## Other rules
- A block includes both of its ends, so an edge may sit exactly on one.
- An odd bandwidth puts the edges on half hertz, and they're judged exactly.
- The sync points go on below 0 Hz, so a center's nearest one may be there.
- A table's room counts the blocks as they're given, before any are joined.
- An overlap's index counts from 0, in the order that the blocks were given.
- A planner's list has no limit on its size.
