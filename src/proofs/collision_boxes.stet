// Why a box is never too small.
part of collision_boxes

// It takes in a corner that's `offset` from the vehicle's position, all along the course.
spec fn sweeps_axis(extent: Extent, leg: Leg, ahead: Int, from: Int, to: Int, offset: Int) -> Bool {
  opaque

  every time: Fraction {
    scale = leg.exact_step_time() * time.bottom.value()
    if is_on_course(leg, ahead, time) {
      takes_in(extent, leg.coordinate(from, to, time) + offset * scale, scale)
    }
  }
}

proof fn rounding_outward_is_enough(
  extent: Extent,
  leg: Leg,
  ahead: Int,
  from: Int,
  to: Int,
  beyond: Int,
  corners: Extent,
) {
  (step_time, low, high) = (leg.exact_step_time(), min(from, to + beyond), max(from, to + beyond))

  require ahead >= 0
  require if to >= from {
    beyond * step_time >= (to - from) * ahead
  } else {
    beyond * step_time <= (to - from) * ahead
  }

  require extent.low == Int.min_value() or extent.low <= low + corners.low
  require extent.high == Int.max_value() or extent.high >= high + corners.high

  claim every offset: Int {
    if corners.low <= offset <= corners.high { sweeps_axis(extent, leg, ahead, from, to, offset) }
  } by {
    prove every time: Fraction {
      scale = step_time * time.bottom.value()
      if is_on_course(leg, ahead, time) {
        takes_in(extent, leg.coordinate(from, to, time) + offset * scale, scale)
      }
    } by {
      sweep.stays_on_course(leg, ahead, from, to, beyond, time)
    }
  }
}

proof fn axes_make_a_box(box: Bounds, outline: Outline, leg: Leg, ahead: Int) {
  (from, to) = (leg.start.place, leg.end.place)

  require every corner in outline.corners {
    sweeps_axis(box.x, leg, ahead, from.x, to.x, corner.x)
      and sweeps_axis(box.y, leg, ahead, from.y, to.y, corner.y)
  }

  claim every time: Fraction {
    if is_on_course(leg, ahead, time) { holds_outline(box, outline, leg.place_at(time)) }
  }
}
