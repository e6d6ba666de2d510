part of strides

// Where a walk has got to, and the two jumps that it may take from there.
spec data Walk { count: Int, miss: Int, away: Leg, back: Leg }
spec data Leg { strides: Int, shift: Int }

spec fn walk(count: Int, miss: Int, away: Jump, back: Jump) -> Walk {
  Walk {
    count,
    miss,
    away: Leg { strides: away.strides, shift: away.shift },
    back: Leg { strides: back.strides, shift: back.shift },
  }
}

spec fn after_pass(now: Walk, needed: Int, fit: Int) -> Walk {
  Walk {
    count: now.count + needed * now.back.strides,
    miss: needed * now.back.shift - now.miss,
    away: now.back,
    back: Leg {
      strides: now.away.strides + fit * now.back.strides,
      shift: now.away.shift - fit * now.back.shift,
    },
  }
}

// Whether the miss and the shifts are what they're said to be. The sign is -1 in the mirror.
spec fn is_true(now: Walk, sign: Int, start: Int, stride: Int, step: Width) -> Bool {
  grid.is_point(start + now.count * stride, sign * now.miss, step)
    and grid.is_point(now.away.strides * stride, sign * now.away.shift, step)
    and grid.is_point(now.back.strides * stride, -sign * now.back.shift, step)
}

// How many of each jump to take.
spec data Route { aways: Int, backs: Int }

spec fn arrives(now: Walk, route: Route, reach: Int, answer: Int) -> Bool {
  route.aways >= 0
    and route.backs >= 0
    and answer == now.count + route.aways * now.away.strides + route.backs * now.back.strides
    and -reach <= now.miss + route.aways * now.away.shift - route.backs * now.back.shift <= reach
}

spec fn has_route(now: Walk, reach: Int, answer: Int) -> Bool {
  any route: Route { arrives(now, route, reach, answer) }
}

// Whether each count of strides that comes near is some number of each jump from here.
spec fn loses_none(now: Walk, start: Int, stride: Int, step: Width, reach: Hertz) -> Bool {
  every answer: Hertz {
    if grid.is_near(start + answer * stride, 0, step, reach) { has_route(now, reach, answer) }
  }
}

proof fn starts_well(now: Walk, start: Int, stride: Width, step: Width, reach: Hertz) {
  require now == Walk {
    count: 0,
    miss: start.floor_mod(step),
    away: Leg { strides: 1, shift: stride },
    back: Leg { strides: 0, shift: step },
  }

  claim is_true(now, 1, start, stride, step)
  claim loses_none(now, start, stride, step, reach)

  prove every answer: Hertz {
    if grid.is_near(start + answer * stride, 0, step, reach) { has_route(now, reach, answer) }
  } by {
    first_route(now, start, stride, step, reach, answer)
  }
}

proof fn first_route(
  now: Walk,
  start: Int,
  stride: Width,
  step: Width,
  reach: Hertz,
  answer: Hertz,
) {
  require now == Walk {
    count: 0,
    miss: start.floor_mod(step),
    away: Leg { strides: 1, shift: stride },
    back: Leg { strides: 0, shift: step },
  }

  require grid.is_near(start + answer * stride, 0, step, reach)
  claim has_route(now, reach, answer)

  end = now.miss + answer * stride
  prove end.floor_mod(step) == (start + answer * stride).floor_mod(step)
  backs = end.floor_div(step) + if end.floor_mod(step) <= reach { 0 } else { 1 }
  prove arrives(now, Route { aways: answer, backs }, reach, answer)
}

proof fn stays_true(
  now: Walk,
  needed: Int,
  fit: Int,
  sign: Int,
  start: Int,
  stride: Int,
  step: Width,
) {
  require sign == 1 or sign == -1, is_true(now, sign, start, stride, step)
  claim is_true(after_pass(now, needed, fit), -sign, start, stride, step)
}

// Whether fewer than `needed` jumps back leave the walk too far past, and `fit` of them shift it no
// more than one jump away does.
spec fn is_forced(now: Walk, needed: Int, fit: Int, reach: Int) -> Bool {
  now.back.shift >= 0
    and now.miss - (needed - 1) * now.back.shift > reach
    and fit * now.back.shift <= now.away.shift
}

proof fn route_is_kept(now: Walk, route: Route, needed: Int, fit: Int, reach: Int, answer: Int) {
  require is_forced(now, needed, fit, reach), arrives(now, route, reach, answer)
  claim has_route(after_pass(now, needed, fit), reach, answer)

  spare = route.backs - needed - fit * route.aways
  prove spare >= 0  // With fewer jumps back, the route would end too far past.
  prove arrives(
    after_pass(now, needed, fit),
    Route { aways: spare, backs: route.aways },
    reach,
    answer,
  )
}

proof fn pass_loses_none(
  now: Walk,
  needed: Int,
  fit: Int,
  start: Int,
  stride: Int,
  step: Width,
  reach: Hertz,
) {
  require is_forced(now, needed, fit, reach), loses_none(now, start, stride, step, reach)
  claim loses_none(after_pass(now, needed, fit), start, stride, step, reach)

  prove every answer: Hertz {
    every route: Route {
      if arrives(now, route, reach, answer) {
        has_route(after_pass(now, needed, fit), reach, answer)
      }
    }
  } by {
    route_is_kept(now, route, needed, fit, reach, answer)
  }
}

// No answer is behind the walk, and there's none at all if it's too far past and can't jump back.
proof fn answers_are_ahead(now: Walk, start: Int, stride: Int, step: Width, reach: Hertz) {
  require now.away.strides >= 0, now.back.strides >= 0, now.away.shift >= 0
  require loses_none(now, start, stride, step, reach)
  claim every answer: Hertz {
    if grid.is_near(start + answer * stride, 0, step, reach) {
      answer >= now.count and (now.miss <= reach or now.back.shift != 0)
    }
  }
}

proof fn ends_near(position: Int, miss: Int, step: Width, reach: Hertz) {
  require grid.is_point(position, miss, step), -reach <= miss <= reach
  claim grid.is_near(position, 0, step, reach)
}
