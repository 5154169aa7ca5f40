// Boxes around the ground that a vehicle sweeps, one for each leg. Two legs whose boxes don't meet
// can't have a close call, so they needn't be measured. A box may be too large, but never too
// small.
part proofs/sweep

import ./box_tree { Bounds, BoxTree, Extent }
import ./close_call { Handover, Margin }
import ./collision { is_collision }
import ./fraction { Fraction, at_most }
import ./handover { is_handover }
import ./outline { Outline }
import ./overlap { touching }
import ./proofs/signs
import ./track { Leg }
import ./vector { Place, Point }
import ./vehicle { Vehicle }

// It takes in the number `top` / `bottom`. An end that's at an Int's limit stands for all beyond
// it.
pub spec fn takes_in(extent: Extent, top: Int, bottom: Int) -> Bool {
  opaque

  (extent.low == Int.min_value() or extent.low * bottom <= top)
    and (extent.high == Int.max_value() or top <= extent.high * bottom)
}

// The box has all the ground that the vehicle covers on this leg and for `ahead` beyond it, and it
// lasts until `linger` after the leg.
pub spec fn sweeps(box: Bounds, outline: Outline, leg: Leg, ahead: Int, linger: Int) -> Bool {
  opaque

  box.time.low <= leg.start.time
    and box.time.high >= min(leg.end.time + linger, Int.max_value())
    and every time: Fraction {
      if is_on_course(leg, ahead, time) { holds_outline(box, outline, leg.place_at(time)) }
    }
}

pub spec fn is_on_course(leg: Leg, ahead: Int, time: Fraction) -> Bool {
  leg.start.time * time.bottom.value()
    <= time.top.value()
    <= (leg.end.time + ahead) * time.bottom.value()
}

pub spec fn holds_outline(box: Bounds, outline: Outline, place: Place) -> Bool {
  every corner in outline.corners {
    takes_in(box.x, place.x + corner.x * place.scale, place.scale)
      and takes_in(box.y, place.y + corner.y * place.scale, place.scale)
  }
}

pub spec fn sweeps_all(tree: BoxTree, one: Vehicle, ahead: Int) -> Bool {
  tree.leaves().size == one.track.legs.size and every at, leg in one.track.legs {
    sweeps(tree.leaves()[at], one.outline_on(leg), leg, ahead, 0)
  }
}

// For collisions: each box also has the ground ahead, if the course were held for `horizon`.
pub fn courses(one: Vehicle, horizon: Int) -> BoxTree {
  proved require horizon >= 0
  claim sweeps_all(result, one, horizon)

  legs = one.track.legs
  BoxTree(List.filled_by(legs.size, at => swept(one.outline_of(at), legs[at], horizon)))
}

fn swept(outline: Outline, leg: Leg, ahead: Int) -> Bounds {
  proved require ahead >= 0
  claim sweeps(result, outline, leg, ahead, 0)

  (from, to) = (leg.start.place, leg.end.place)
  box = Bounds {
    x: along_axis(leg, ahead, from.x, to.x, outline.range_on(point => point.x)),
    y: along_axis(leg, ahead, from.y, to.y, outline.range_on(point => point.y)),
    time: Extent { low: leg.start.time, high: leg.end.time },
  }

  proof axes_make_a_box(box, outline, leg, ahead)
  box
}

// On this axis, the leg goes from `from` to `to`.
fn along_axis(leg: Leg, ahead: Int, from: Int, to: Int, corners: Extent) -> Extent {
  proved require ahead >= 0
  claim every offset: Int {
    if corners.low <= offset <= corners.high { sweeps_axis(result, leg, ahead, from, to, offset) }
  }

  step_time = max(i128(leg.end.time) - leg.start.time, 1)
  beyond =
    ((i128(to) - from) * ahead).div_round(step_time, :up) else panic("the step time is positive")
  (low, high) = (min(i128(from), to + beyond), max(i128(from), to + beyond))
  extent = Extent.covering(low + corners.low, high + corners.high)
  proof rounding_outward_is_enough(extent, leg, ahead, from, to, beyond, corners)
  extent
}

// So two legs whose boxes don't meet have no collision in reach, and no short delay.
pub proof fn collision_is_boxed(
  margin: Margin,
  horizon: Int,
  one: Outline,
  first: Leg,
  ours: Bounds,
  other: Outline,
  second: Leg,
  theirs: Bounds,
) {
  require sweeps(ours, one, first, horizon, 0), sweeps(theirs, other, second, horizon, 0)
  require margin.is_within(horizon), is_collision(margin, one, first, other, second)
  claim ours.meets(theirs)

  prove every hit: Fraction {
    if margin.ends_at(hit) and touching(one, first.place_at(hit), other, second.place_at(hit)) {
      ours.meets(theirs)
    }
  } by {
    ends_on_course(margin, hit, first, horizon)

    // And likewise for the other vehicle.
    ends_on_course(margin, hit, second, horizon)
    touching_boxes_meet(one, first.place_at(hit), ours, other, second.place_at(hit), theirs)
    is_in_order(first.start.time, margin.at, second.end.time)
    is_in_order(second.start.time, margin.at, first.end.time)
  }
}

pub proof fn handover_is_boxed(
  handover: Handover,
  arrived: Fraction,
  max_delay: Int,
  one: Outline,
  first: Leg,
  ours: Bounds,
  other: Outline,
  second: Leg,
  theirs: Bounds,
) {
  require sweeps(ours, one, first, 0, max_delay), sweeps(theirs, other, second, 0, max_delay)
  require handover.delay.is_within(max_delay),
    is_handover(handover, arrived, one, first, other, second)
  claim ours.meets(theirs)

  left = handover.delay.at
  (first_time, second_time) = if handover.leader is :first {
    (left, arrived)
  } else {
    (arrived, left)
  }

  touching_boxes_meet(
    one,
    first.place_at(first_time),
    ours,
    other,
    second.place_at(second_time),
    theirs,
  )
  handover_is_soon(handover, arrived, max_delay, one, first, other, second)
}
