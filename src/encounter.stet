// Finds the close calls of one pair of vehicles, by measuring the legs whose boxes meet.
part proofs/encounter

import ./box_tree { BoxTree, boxes_meet }
import ./close_call { CloseCall, Handover, Margin, Role, Span, has_gaps }
import ./closeness {
  is_real, legs_collide, legs_share_ground, misses_nothing, share_ground, would_collide,
}
import ./collision
import ./fraction { Fraction, at_most, least }
import ./handover
import ./heading { Compass }
import ./overlap { Walls }
import ./survey { Limits, Vehicle }
import ./sweep

// A vehicle, with the boxes that say which legs are worth measuring, and its headings.
pub type Swept {
  pub readonly vehicle: read Vehicle,
  pub readonly limits: Limits,
  courses: BoxTree,
  trail: BoxTree,
  pub readonly compass: Compass,
}
  claim sweep.sweeps_all(@courses, @vehicle.outline, @vehicle.track, @limits.collision, 0)
  claim sweep.sweeps_all(@trail, @vehicle.outline, @vehicle.track, 0, @limits.delay)

pub fn Swept.new(vehicle: Vehicle, limits: Limits) -> Swept {
  claim identical(result.vehicle, vehicle) and result.limits == limits

  Swept {
    vehicle,
    limits,
    courses: sweep.courses(vehicle.outline, vehicle.track, limits.collision),
    trail: sweep.trail(vehicle.outline, vehicle.track, limits.delay),
    compass: Compass(vehicle.outline, vehicle.track),
  }
}

// The close calls of each leg of one vehicle with each leg of the other, joined where they touch.
pub fn close_calls(first: Swept, second: Swept, limits: Limits) -> List<CloseCall> {
  proved require first.limits == limits, second.limits == limits
  claim misses_nothing(result, first.vehicle, second.vehicle, limits)
  claim every call in result { is_real(call, first.vehicle, second.vehicle, limits) }
  claim has_gaps(result)

  proof boxes_miss_nothing(first, second, limits)
  if not first.courses.is_near(second.courses) and not first.trail.is_near(second.trail) {
    return []
  }

  walls = overlap.walls_between(first.vehicle.outline, second.vehicle.outline)
  calls = collisions(walls, first, second, limits) + handovers(walls, first, second, limits)
  spec apart = calls
  groups = close_call.joined(calls)
  proof closeness.grouping_is_faithful(groups, apart, first.vehicle, second.vehicle, limits)
  groups
}

fn collisions(walls: Walls, first: Swept, second: Swept, limits: Limits) -> List<CloseCall> {
  proved require are_between(walls, first.vehicle, second.vehicle)
  claim every call in result { is_real(call, first.vehicle, second.vehicle, limits) }
  claim every a: Size {
    every b: Size {
      if boxes_meet(first.courses, a, second.courses, b) {
        has_collisions_of(result, first.vehicle, a, second.vehicle, b, limits)
      }
    }
  }

  (one, other) = (first.vehicle, second.vehicle)
  var calls = List<CloseCall>(), meetings = first.courses.meetings(second.courses)
  while meetings.next() is some((ours, theirs)) {
    invariant every a: Size {
      every b: Size {
        if boxes_meet(first.courses, a, second.courses, b) {
          meetings.owes(a, b) or has_collisions_of(calls, one, a, other, b, limits)
        }
      }
    }

    add_collision(edit calls, walls, one, ours, other, theirs, limits)
  }

  calls
}

fn add_collision(
  edit calls: List<CloseCall>,
  walls: Walls,
  one: Vehicle,
  a: Size,
  other: Vehicle,
  b: Size,
  limits: Limits,
) {
  proved require are_between(walls, one, other)
  claim builds_on(calls, old calls, one, other, limits)
  claim has_collisions_of(calls, one, a, other, b, limits)

  var call =
    collision.find(walls, one.track.legs[a], other.track.legs[b], limits.collision) else return

  // A predicted collision may lie beyond the end of the recording.
  together_until = Fraction.of(min(one.track.last_time(), other.track.last_time()))
  proof cutting_loses_nothing(one, a, other, b, together_until, limits)
  call.span = Span(call.span.start, least(call.span.end, together_until))
  prove every margin: Margin {
    if margin.is_within(limits.collision) and legs_collide(one, a, other, b, margin) {
      call.has_collision(margin)
    }
  }

  close_call.add(edit calls, call)
  proof adding_builds_on(calls, old calls, call, one, other, limits)
}

fn handovers(walls: Walls, first: Swept, second: Swept, limits: Limits) -> List<CloseCall> {
  proved require are_between(walls, first.vehicle, second.vehicle)
  claim every call in result { is_real(call, first.vehicle, second.vehicle, limits) }
  claim every a: Size {
    every b: Size {
      if boxes_meet(first.trail, a, second.trail, b) {
        has_handovers_of(result, first.vehicle, a, second.vehicle, b, limits)
      }
    }
  }

  (one, other) = (first.vehicle, second.vehicle)
  var calls = List<CloseCall>(), meetings = first.trail.meetings(second.trail)
  while meetings.next() is some((ours, theirs)) {
    invariant every a: Size {
      every b: Size {
        if boxes_meet(first.trail, a, second.trail, b) {
          meetings.owes(a, b) or has_handovers_of(calls, one, a, other, b, limits)
        }
      }
    }

    add_handover(edit calls, walls, one, ours, other, theirs, :first, limits)
    add_handover(edit calls, walls, one, ours, other, theirs, :second, limits)
  }

  calls
}

fn add_handover(
  edit calls: List<CloseCall>,
  walls: Walls,
  one: Vehicle,
  a: Size,
  other: Vehicle,
  b: Size,
  leader: Role,
  limits: Limits,
) {
  proved require are_between(walls, one, other)
  claim builds_on(calls, old calls, one, other, limits)
  claim has_handovers_led_by(leader, calls, one, a, other, b, limits)

  call =
    handover.find(walls, one.track.legs[a], other.track.legs[b], leader, limits.delay) else return
  prove every found: Handover {
    every arrived: Fraction {
      if found.delay.is_within(limits.delay)
          and legs_share_ground(one, a, other, b, found, arrived) {
        share_ground(one, other, found, arrived, limits)
      }
    }
  } by {
    closeness.handover_is_on_slides(one, a, other, b, found, arrived, limits)
  }

  close_call.add(edit calls, call)
  proof adding_builds_on(calls, old calls, call, one, other, limits)
}
