// Why a box is never too small.
part of sweep

pub proof fn stays_on_course(
  leg: Leg,
  ahead: Int,
  from: Int,
  to: Int,
  beyond: Int,
  time: Fraction,
) {
  (step_time, bottom) = (leg.exact_step_time(), time.bottom.value())

  require ahead >= 0, is_on_course(leg, ahead, time)
  require if to >= from {
    beyond * step_time >= (to - from) * ahead
  } else {
    beyond * step_time <= (to - from) * ahead
  }

  claim min(from, to + beyond) * (step_time * bottom)
    <= leg.coordinate(from, to, time)
    <= max(from, to + beyond) * (step_time * bottom)

  elapsed = time.top.value() - leg.start.time * bottom
  left = (step_time + ahead) * bottom - elapsed
  signs.weighted_sum(
    (to + beyond) * (step_time * bottom) - leg.coordinate(from, to, time),
    1,
    to - from,
    left,
    beyond * step_time - (to - from) * ahead,
    bottom,
  )
}

// It takes in a corner that's `offset` from the vehicle's position, all along the course.
spec fn sweeps_axis(extent: Extent, leg: Leg, ahead: Int, from: Int, to: Int, offset: Int) -> Bool {
  opaque

  every time: Fraction {
    scale = leg.exact_step_time() * time.bottom.value()
    if is_on_course(leg, ahead, time) {
      takes_in(extent, leg.coordinate(from, to, time) + offset * scale, scale)
    }
  }
}

proof fn rounding_outward_is_enough(
  extent: Extent,
  leg: Leg,
  ahead: Int,
  from: Int,
  to: Int,
  beyond: Int,
  corners: Extent,
) {
  (step_time, low, high) = (leg.exact_step_time(), min(from, to + beyond), max(from, to + beyond))

  require ahead >= 0
  require if to >= from {
    beyond * step_time >= (to - from) * ahead
  } else {
    beyond * step_time <= (to - from) * ahead
  }

  require extent.low == Int.min_value() or extent.low <= low + corners.low
  require extent.high == Int.max_value() or extent.high >= high + corners.high

  claim every offset: Int {
    if corners.low <= offset <= corners.high { sweeps_axis(extent, leg, ahead, from, to, offset) }
  } by {
    prove every time: Fraction {
      scale = step_time * time.bottom.value()
      if is_on_course(leg, ahead, time) {
        takes_in(extent, leg.coordinate(from, to, time) + offset * scale, scale)
      }
    } by {
      stays_on_course(leg, ahead, from, to, beyond, time)
    }
  }
}

proof fn axes_make_a_box(box: Bounds, outline: Outline, leg: Leg, ahead: Int) {
  (from, to) = (leg.start.place, leg.end.place)

  require every corner in outline.corners {
    sweeps_axis(box.x, leg, ahead, from.x, to.x, corner.x)
      and sweeps_axis(box.y, leg, ahead, from.y, to.y, corner.y)
  }

  claim every time: Fraction {
    if is_on_course(leg, ahead, time) { holds_outline(box, outline, leg.place_at(time)) }
  }
}

proof fn is_in_order(low: Int, time: Fraction, high: Int) {
  require low * time.bottom.value() <= time.top.value() <= high * time.bottom.value()
  claim low <= high
}

proof fn ends_on_course(margin: Margin, end: Fraction, leg: Leg, limit: Int) {
  require margin.is_within(limit), margin.ends_at(end), leg.has(margin.at)
  claim is_on_course(leg, limit, end)

  (at, spare) = (margin.at, margin.spare)
  signs.weighted_sum(
    (leg.end.time + limit) * end.bottom.value() - end.top.value(),
    at.bottom.value() * spare.bottom.value(),
    leg.end.time * at.bottom.value() - at.top.value(),
    end.bottom.value() * spare.bottom.value(),
    limit * spare.bottom.value() - spare.top.value(),
    end.bottom.value() * at.bottom.value(),
  )
}

pub proof fn handover_is_soon(
  handover: Handover,
  arrived: Fraction,
  max_delay: Int,
  one: Outline,
  first: Leg,
  other: Outline,
  second: Leg,
) {
  require handover.delay.is_within(max_delay),
    is_handover(handover, arrived, one, first, other, second)
  claim first.start.time <= second.end.time + max_delay
    and second.start.time <= first.end.time + max_delay

  (leaving, arriving) = if handover.leader is :first { (first, second) } else { (second, first) }
  ends_on_course(handover.delay, arrived, leaving, max_delay)
  is_in_order(arriving.start.time, arrived, leaving.end.time + max_delay)
  is_in_order(leaving.start.time, arrived, arriving.end.time)
  prove max_delay >= 0
}

proof fn extents_are_in_order(
  below: Extent,
  top: Int,
  bottom: Int,
  above: Extent,
  other_top: Int,
  other_bottom: Int,
) {
  require bottom > 0, other_bottom > 0
  claim if takes_in(below, top, bottom)
      and takes_in(above, other_top, other_bottom)
      and top * other_bottom <= other_top * bottom {
    below.low <= above.high
  }
}

proof fn touching_boxes_meet(
  one: Outline,
  here: Place,
  ours: Bounds,
  other: Outline,
  there: Place,
  theirs: Bounds,
) {
  require touching(one, here, other, there),
    holds_outline(ours, one, here),
    holds_outline(theirs, other, there)
  claim ours.x.meets(theirs.x) and ours.y.meets(theirs.y)

  meet_toward(Point { x: 1, y: 0 }, one, here, ours, other, there, theirs)
  meet_toward(Point { x: -1, y: 0 }, one, here, ours, other, there, theirs)
  meet_toward(Point { x: 0, y: 1 }, one, here, ours, other, there, theirs)
  meet_toward(Point { x: 0, y: -1 }, one, here, ours, other, there, theirs)
}

spec fn reaches(way: Point, ours: Bounds, theirs: Bounds) -> Bool {
  match (way.x, way.y) {
    (1, 0) => theirs.x.low <= ours.x.high
    (-1, 0) => ours.x.low <= theirs.x.high
    (0, 1) => theirs.y.low <= ours.y.high
    (0, -1) => ours.y.low <= theirs.y.high
    else => true
  }
}

proof fn meet_toward(
  way: Point,
  one: Outline,
  here: Place,
  ours: Bounds,
  other: Outline,
  there: Place,
  theirs: Bounds,
) {
  require touching(one, here, other, there),
    holds_outline(ours, one, here),
    holds_outline(theirs, other, there)
  claim reaches(way, ours, theirs)

  direction = way.vector()
  prove every a in one.corners {
    every b in other.corners {
      if overlap.lead(direction, here, there)
          <= (direction.along(a) - direction.along(b)) * here.scale * there.scale {
        reaches(way, ours, theirs)
      }
    }
  } by {
    (a_x, a_y) = (here.x + a.x * here.scale, here.y + a.y * here.scale)
    (b_x, b_y) = (there.x + b.x * there.scale, there.y + b.y * there.scale)
    extents_are_in_order(theirs.x, b_x, there.scale, ours.x, a_x, here.scale)
    extents_are_in_order(ours.x, a_x, here.scale, theirs.x, b_x, there.scale)
    extents_are_in_order(theirs.y, b_y, there.scale, ours.y, a_y, here.scale)
    extents_are_in_order(ours.y, a_y, here.scale, theirs.y, b_y, there.scale)
  }
}
