// What a check can say of a carrier. This is a part of edges only because Stet knows a saved type
// by its module. In any other, a program that saves verdicts would stop building until it accepted
// the move.
part of edges

// The rules are tried in this order, and the lower edge before the upper.
pub type Verdict =
  | unchecked  // No check has written to this Answer yet.
  | accepted
  | off_raster             // The center isn't a whole number of steps from the origin.
  | unlicensed_edge(Edge)  // This edge isn't in any block.
  | crosses_gap(Edge)      // Both edges are licensed, but a gap cuts this one off from the center.
  | too_far_from_sync      // The sync offset is more than the sync limit.
