// What it means for a box to hold the ground that a leg sweeps, and why such boxes meet if two
// outlines touch. The proofs of collision_boxes.stet and delay_boxes.stet both rest on this.
import ../box_tree { Bounds, Extent }
import ../close_call { Handover, Margin }
import ../fraction { Fraction }
import ../handover { is_handover }
import ../outline { Outline }
import ../overlap { touching }
import ./signs
import ../track { Leg }
import ../vector { Place, Point }

// It takes in the number `top` / `bottom`. An end that's at an Int's limit stands for all beyond
// it.
pub spec fn takes_in(extent: Extent, top: Int, bottom: Int) -> Bool {
  opaque

  (extent.low == Int.min_value() or extent.low * bottom <= top)
    and (extent.high == Int.max_value() or top <= extent.high * bottom)
}

pub spec fn is_on_course(leg: Leg, ahead: Int, time: Fraction) -> Bool {
  leg.start.time * time.bottom.value()
    <= time.top.value()
    <= (leg.end.time + ahead) * time.bottom.value()
}

pub spec fn holds_outline(box: Bounds, outline: Outline, place: Place) -> Bool {
  every corner in outline.corners {
    takes_in(box.x, place.x + corner.x * place.scale, place.scale)
      and takes_in(box.y, place.y + corner.y * place.scale, place.scale)
  }
}

pub proof fn stays_on_course(
  leg: Leg,
  ahead: Int,
  from: Int,
  to: Int,
  beyond: Int,
  time: Fraction,
) {
  (step_time, bottom) = (leg.exact_step_time(), time.bottom.value())

  require ahead >= 0, is_on_course(leg, ahead, time)
  require if to >= from {
    beyond * step_time >= (to - from) * ahead
  } else {
    beyond * step_time <= (to - from) * ahead
  }

  claim min(from, to + beyond) * (step_time * bottom)
    <= leg.coordinate(from, to, time)
    <= max(from, to + beyond) * (step_time * bottom)

  elapsed = time.top.value() - leg.start.time * bottom
  left = (step_time + ahead) * bottom - elapsed
  signs.weighted_sum(
    (to + beyond) * (step_time * bottom) - leg.coordinate(from, to, time),
    1,
    to - from,
    left,
    beyond * step_time - (to - from) * ahead,
    bottom,
  )
}

pub proof fn is_in_order(low: Int, time: Fraction, high: Int) {
  require low * time.bottom.value() <= time.top.value() <= high * time.bottom.value()
  claim low <= high
}

pub proof fn ends_on_course(margin: Margin, end: Fraction, leg: Leg, limit: Int) {
  require margin.is_within(limit), margin.ends_at(end), leg.has(margin.at)
  claim is_on_course(leg, limit, end)

  (at, spare) = (margin.at, margin.spare)
  signs.weighted_sum(
    (leg.end.time + limit) * end.bottom.value() - end.top.value(),
    at.bottom.value() * spare.bottom.value(),
    leg.end.time * at.bottom.value() - at.top.value(),
    end.bottom.value() * spare.bottom.value(),
    limit * spare.bottom.value() - spare.top.value(),
    end.bottom.value() * at.bottom.value(),
  )
}

pub proof fn handover_is_soon(
  handover: Handover,
  arrived: Fraction,
  max_delay: Int,
  one: Outline,
  first: Leg,
  other: Outline,
  second: Leg,
) {
  require handover.delay.is_within(max_delay),
    is_handover(handover, arrived, one, first, other, second)
  claim first.start.time <= second.end.time + max_delay
    and second.start.time <= first.end.time + max_delay

  (leaving, arriving) = if handover.leader is :first { (first, second) } else { (second, first) }
  ends_on_course(handover.delay, arrived, leaving, max_delay)

  // The arrival is on its own leg, and within the delay of the other's.
  is_in_order(arriving.start.time, arrived, leaving.end.time + max_delay)
  is_in_order(leaving.start.time, arrived, arriving.end.time)
  prove max_delay >= 0
}

proof fn extents_are_in_order(
  below: Extent,
  top: Int,
  bottom: Int,
  above: Extent,
  other_top: Int,
  other_bottom: Int,
) {
  require bottom > 0, other_bottom > 0
  claim if takes_in(below, top, bottom)
      and takes_in(above, other_top, other_bottom)
      and top * other_bottom <= other_top * bottom {
    below.low <= above.high
  }
}

pub proof fn touching_boxes_meet(
  one: Outline,
  here: Place,
  ours: Bounds,
  other: Outline,
  there: Place,
  theirs: Bounds,
) {
  require touching(one, here, other, there),
    holds_outline(ours, one, here),
    holds_outline(theirs, other, there)
  claim ours.x.meets(theirs.x) and ours.y.meets(theirs.y)

  meet_toward(Point { x: 1, y: 0 }, one, here, ours, other, there, theirs)
  meet_toward(Point { x: -1, y: 0 }, one, here, ours, other, there, theirs)
  meet_toward(Point { x: 0, y: 1 }, one, here, ours, other, there, theirs)
  meet_toward(Point { x: 0, y: -1 }, one, here, ours, other, there, theirs)
}

spec fn reaches(way: Point, ours: Bounds, theirs: Bounds) -> Bool {
  match (way.x, way.y) {
    (1, 0) => theirs.x.low <= ours.x.high
    (-1, 0) => ours.x.low <= theirs.x.high
    (0, 1) => theirs.y.low <= ours.y.high
    (0, -1) => ours.y.low <= theirs.y.high
    else => true
  }
}

proof fn meet_toward(
  way: Point,
  one: Outline,
  here: Place,
  ours: Bounds,
  other: Outline,
  there: Place,
  theirs: Bounds,
) {
  require touching(one, here, other, there),
    holds_outline(ours, one, here),
    holds_outline(theirs, other, there)
  claim reaches(way, ours, theirs)

  direction = way.vector()
  prove every a in one.corners {
    every b in other.corners {
      if overlap.lead(direction, here, there)
          <= (direction.along(a) - direction.along(b)) * here.scale * there.scale {
        reaches(way, ours, theirs)
      }
    }
  } by {
    (a_x, a_y) = (here.x + a.x * here.scale, here.y + a.y * here.scale)
    (b_x, b_y) = (there.x + b.x * there.scale, there.y + b.y * there.scale)
    extents_are_in_order(theirs.x, b_x, there.scale, ours.x, a_x, here.scale)
    extents_are_in_order(ours.x, a_x, here.scale, theirs.x, b_x, there.scale)
    extents_are_in_order(theirs.y, b_y, there.scale, ours.y, a_y, here.scale)
    extents_are_in_order(ours.y, a_y, here.scale, theirs.y, b_y, there.scale)
  }
}
