// Finds where a walk along one raster first comes near a point of another, without visiting the
// points between. There may be billions of those.
import ./grid { Hertz, Width }

// A jump of some number of strides, and how far it shifts the walk relative to the other raster.
data Jump { strides: Hertz, shift: Hertz }

// The fewest strides that take `start` to within `reach` of a multiple of `step`, or none if that
// takes more than `most`.
//
// The walk is `miss` past a multiple. One jump shifts it `away` from that, and the other `back`,
// and every answer is some number of each from here. So it has to jump back at least until it's no
// longer too far past. If it's then too far short, that's the same problem in a mirror, where the
// two jumps trade places. Their shifts shrink as in Euclid's algorithm, so there are under 100
// passes.
pub fn until_near(start: Int, stride: Width, step: Width, reach: Hertz, most: Hertz) -> Hertz? {
  claim if result is some(count) {
    count <= most and grid.is_near(start + count * stride, 0, step, reach)
  }

  claim every fewer in 0..(if result is some(count) { count } else { most + 1 }) {
    not grid.is_near(start + fewer * stride, 0, step, reach)
  }

  var count: Hertz = 0, miss = start.floor_mod(step)
  var away = Jump { strides: 1, shift: stride }, back = Jump { strides: 0, shift: step }
  while miss > reach {
    if back.shift == 0 { return none }
    needed = i128((miss - reach).ceil_div(back.shift))
    if needed * back.strides > most - count { return none }
    count += Int(needed * back.strides)
    miss = Int(needed * back.shift - miss)

    // An answer also undoes each jump away with as many jumps back as fit in it.
    shorter = Jump {
      strides: away.strides + away.shift / back.shift * back.strides,
      shift: away.shift % back.shift,
    }

    away = back
    back = shorter
  }

  count
}
