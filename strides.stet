// Finds where a walk along one raster first comes near a point of another, without visiting the
// points between. There may be billions of those.
import ./grid { Hertz, Width }

part proofs/strides

// A jump of some number of strides, and how far it shifts the walk relative to the other raster.
data Jump { strides: Hertz, shift: Hertz }

// The fewest strides that take `start` to within `reach` of a multiple of `step`, or none if that
// takes more than `most`.
//
// The walk is `miss` past a multiple. One jump shifts it `away` from that, and the other `back`,
// and every answer is some number of each from here. So it has to jump back at least until it's no
// longer too far past. If it's then too far short, that's the same problem in a mirror, where the
// two jumps trade places. Their shifts shrink as in Euclid's algorithm, so there are few passes.
pub fn until_near(start: Int, stride: Width, step: Width, reach: Hertz, most: Hertz) -> Hertz? {
  claim if result is some(count) {
    count <= most and grid.is_near(start + count * stride, 0, step, reach)
  }

  claim every fewer in 0..(if result is some(count) { count } else { most + 1 }) {
    not grid.is_near(start + fewer * stride, 0, step, reach)
  }

  var count: Hertz = 0, miss = start.floor_mod(step)
  var away = Jump { strides: 1, shift: stride }, back = Jump { strides: 0, shift: step }
  spec var sign = 1
  proof starts_well(walk(count, miss, away, back), start, stride, step, reach)
  while miss > reach {
    decreases back.shift
    invariant count <= most and miss >= -reach and (sign == 1 or sign == -1)
    invariant away.strides * back.shift + back.strides * away.shift == step

    // These show that what's found is an answer, and that no earlier one is passed over.
    invariant is_true(walk(count, miss, away, back), sign, start, stride, step)
    invariant loses_none(walk(count, miss, away, back), start, stride, step, reach)

    spec now = walk(count, miss, away, back)
    if back.shift == 0 { return none }
    needed = i128((miss - reach).ceil_div(back.shift))
    fit = away.shift / back.shift
    proof stays_true(now, needed, fit, sign, start, stride, step)
    proof pass_loses_none(now, needed, fit, start, stride, step, reach)
    proof answers_are_ahead(after_pass(now, needed, fit), start, stride, step, reach)
    if needed * back.strides > most - count { return none }
    count += Int(needed * back.strides)
    miss = Int(needed * back.shift - miss)

    // An answer also undoes each jump away with as many jumps back as fit in it.
    shorter = Jump { strides: away.strides + fit * back.strides, shift: away.shift % back.shift }

    away = back
    back = shorter
    spec sign = -sign
  }

  proof ends_near(start + count * stride, sign * miss, step, reach)
  count
}
