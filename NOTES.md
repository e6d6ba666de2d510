# Notes

## Open question
**Should a search fall back on a home center that a check would reject?** The ticket for home centers says that a search that finds nothing falls back, and makes no exception. But a home center is set at installation, and the licenses, the channel or the rasters may have changed since. Giving it then would break rules 1 and 9 below, which the ticket doesn't name. So for now such a search gives `none`, and the cell stays off the air. That goes for every rejection, including one that's only for the sync limit.

## Rules that must always hold
1. The radio is never cleared to use a hertz that isn't licensed, guards included: both edges lie inside one run of blocks that touch end to end.
2. Blocks that are even one hertz apart never count as one run.
3. An accepted center is a whole number of raster steps from the raster's origin.
4. A carrier that meets those rules is accepted exactly when its sync offset is within the sync limit, or no limit is given.
5. The sync offset is the distance to the nearest point of the sync raster that the caller gave, and is never more than half a sync step.
6. A retune check or a search, with a home center or without, never allocates, frees, panics or hangs.
7. A planner's list has exactly the centers in the band that the radio would accept.
8. With no sync limit, the sync offset never rejects a carrier, and where the sync raster starts changes no verdict and no planner's list.
9. A search gives only a center that a check accepts, never passes over a nearer one in its band and direction, and finds none only when there is none.
10. A home center never takes the place of a center that the search would have found.
11. An answer that fell back can always be told from one that was found.
12. In a table of 8 blocks, a search takes under a millisecond, whatever the numbers, with a home center or without.

## Other rules
- A block includes both of its ends, so an edge may sit exactly on one. Two blocks touch only if one's `high` equals the other's `low`: 100 to 199 and 200 to 299 are one hertz apart.
- An odd bandwidth puts the edges on half hertz, and they're judged exactly. An edge's reported frequency is rounded outward.
- A caller may give a sync origin, which is any frequency from 0 Hz up, on the channel raster or not. The sync points are that origin and every whole number of sync steps above and below it, even below 0 Hz. The channel raster's origin then has no part in them.
- With no sync origin, the sync raster starts at the channel raster's origin. A sync origin of 0 Hz is a given one.
- The sync signal is at the carrier's center. Its offset has no sign, and is reported for a rejected carrier too.
- A caller may give a sync limit, which is any frequency from 0 Hz up. A limit of 0 is a given one, and an offset equal to the limit passes.
- The sync limit is tried last, so a carrier that fails another rule keeps that verdict.
- If gaps cut both edges off from the center, the lower edge is named.
- A band, for a list or a search, limits the centers and not the edges, and includes both of its ends. One whose ends are backward is empty.
- A planner's list has no limit on its size. Its time doesn't grow with the number of centers that the sync limit rules out.
- A search up includes the wanted frequency, and so does a search down. Of two centers that are equally near, the lower wins.
- The wanted frequency may be off the raster, unlicensed or outside the band, and the answer may be in any run.
- A search returns its center, its sync offset and whether it fell back, or `none`. It writes to no `Answer`, so nothing is left of an earlier one.
- A caller may give a search a home center, which is any frequency from 0 Hz up. If the search finds nothing, it falls back on that center, with its sync offset, so long as a check with the same channel and rasters accepts it.
- The band and the direction don't limit the home center, so a search in a backward band falls back too.
- A center that the search found isn't a fallback, even if it's the home center.
- A table with blocks that overlap or repeat is refused.
- A table's room counts the blocks as they're given, before any are joined.
- An overlap's index counts from 0, in the order that the blocks were given.
- An `Answer` that no check has written says `:unchecked`.
- A negative number, a sync origin, sync limit or home center included, or a zero step is a caller's mistake, with no verdict of its own.
