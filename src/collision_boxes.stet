// Rules out collisions, by a box around the ground that a vehicle sweeps on each leg and would
// sweep just after it. Two legs whose boxes don't meet have no contact and no short time to
// collision. A box may be too large, but never too small.
part proofs/collision_boxes

import ./box_tree { Bounds, BoxTree, Extent }
import ./close_call { Margin }
import ./collision { is_collision }
import ./fraction { Fraction }
import ./outline { Outline }
import ./overlap { touching }
import ./proofs/sweep { holds_outline, is_on_course, takes_in }
import ./track { Leg }
import ./vehicle { Vehicle }

// The box has all the ground that the vehicle covers on this leg and for `ahead` beyond it, and it
// lasts as long as the leg.
pub spec fn sweeps(box: Bounds, outline: Outline, leg: Leg, ahead: Int) -> Bool {
  opaque

  box.time.low <= leg.start.time and box.time.high >= leg.end.time and every time: Fraction {
    if is_on_course(leg, ahead, time) { holds_outline(box, outline, leg.place_at(time)) }
  }
}

pub spec fn sweeps_all(tree: BoxTree, one: Vehicle, ahead: Int) -> Bool {
  tree.leaves().size == one.track.legs.size and every at, leg in one.track.legs {
    sweeps(tree.leaves()[at], one.outline_on(leg), leg, ahead)
  }
}

// Each box also has the ground ahead, if the course were held for `horizon`.
pub fn around_legs(one: Vehicle, horizon: Int) -> BoxTree {
  proved require horizon >= 0
  claim sweeps_all(result, one, horizon)

  legs = one.track.legs
  BoxTree(List.filled_by(legs.size, at => swept(one.outline_of(at), legs[at], horizon)))
}

fn swept(outline: Outline, leg: Leg, ahead: Int) -> Bounds {
  proved require ahead >= 0
  claim sweeps(result, outline, leg, ahead)

  (from, to) = (leg.start.place, leg.end.place)
  box = Bounds {
    x: along_axis(leg, ahead, from.x, to.x, outline.range_on(point => point.x)),
    y: along_axis(leg, ahead, from.y, to.y, outline.range_on(point => point.y)),
    time: Extent { low: leg.start.time, high: leg.end.time },
  }

  proof axes_make_a_box(box, outline, leg, ahead)
  box
}

// On this axis, the leg goes from `from` to `to`.
fn along_axis(leg: Leg, ahead: Int, from: Int, to: Int, corners: Extent) -> Extent {
  proved require ahead >= 0
  claim every offset: Int {
    if corners.low <= offset <= corners.high { sweeps_axis(result, leg, ahead, from, to, offset) }
  }

  step_time = max(i128(leg.end.time) - leg.start.time, 1)
  beyond =
    ((i128(to) - from) * ahead).div_round(step_time, :up) else panic("the step time is positive")
  (low, high) = (min(i128(from), to + beyond), max(i128(from), to + beyond))
  extent = Extent.covering(low + corners.low, high + corners.high)
  proof rounding_outward_is_enough(extent, leg, ahead, from, to, beyond, corners)
  extent
}

// So two legs whose boxes don't meet have no collision in reach.
pub proof fn collision_is_boxed(
  margin: Margin,
  horizon: Int,
  one: Outline,
  first: Leg,
  ours: Bounds,
  other: Outline,
  second: Leg,
  theirs: Bounds,
) {
  require sweeps(ours, one, first, horizon), sweeps(theirs, other, second, horizon)
  require margin.is_within(horizon), is_collision(margin, one, first, other, second)
  claim ours.meets(theirs)

  prove every hit: Fraction {
    if margin.ends_at(hit) and touching(one, first.place_at(hit), other, second.place_at(hit)) {
      ours.meets(theirs)
    }
  } by {
    sweep.ends_on_course(margin, hit, first, horizon)

    // And likewise for the other vehicle.
    sweep.ends_on_course(margin, hit, second, horizon)
    sweep.touching_boxes_meet(one, first.place_at(hit), ours, other, second.place_at(hit), theirs)

    // Each leg starts before the other ends.
    sweep.is_in_order(first.start.time, margin.at, second.end.time)
    sweep.is_in_order(second.start.time, margin.at, first.end.time)
  }
}
