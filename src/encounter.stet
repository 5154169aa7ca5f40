// Finds the close calls of one pair of vehicles, by measuring the legs whose boxes meet.
part proofs/encounter

import ./box_tree { Bounds, BoxTree, PairWalk, boxes_meet }
import ./close_call { CloseCall, Handover, Margin, Role, Span, has_gaps }
import ./closeness {
  is_real, legs_collide, legs_share_ground, misses_nothing, share_ground, would_collide,
}
import ./collision
import ./collision_boxes
import ./footprint { Footprint, never_touch }
import ./fraction { Fraction, at_most, least }
import ./handover
import ./overlap { Walls }
import ./survey { Limits }
import ./trail { Trail }
import ./tree { Node }
import ./vehicle { Vehicle }

// A vehicle, with the boxes and hulls that say which legs are worth measuring.
pub type Swept {
  pub readonly vehicle: read Vehicle,
  pub readonly limits: Limits,
  courses: BoxTree,
  trail: Trail,
  footprint: Footprint,
}
  claim collision_boxes.sweeps_all(@courses, @vehicle, @limits.collision)
  claim @trail.is_of(@vehicle, @limits.delay)
  claim identical(@footprint.vehicle, @vehicle)

pub fn Swept.new(vehicle: Vehicle, limits: Limits) -> Swept {
  claim identical(result.vehicle, vehicle) and result.limits == limits

  Swept {
    vehicle,
    limits,
    courses: collision_boxes.around_legs(vehicle, limits.collision),
    trail: Trail(vehicle, limits.delay),
    footprint: Footprint(vehicle),
  }
}

// The walls between two vehicles, as they face on the legs at these positions.
type Fence { walls: Walls, ours: Size, theirs: Size }

fn Fence.new(one: Vehicle, a: Size, other: Vehicle, b: Size) -> Fence {
  claim result.is_between(one, other) and are_between(result.walls, one, a, other, b)

  Fence { walls: overlap.walls_between(one.outline_of(a), other.outline_of(b)), ours: a, theirs: b }
}

// Walls take a while to find, so they're kept until either vehicle turns.
fn Fence.move_to(edit self, one: Vehicle, a: Size, other: Vehicle, b: Size) {
  proved require @is_between(one, other)
  claim @is_between(one, other) and are_between(@walls, one, a, other, b)

  if not one.faces_alike(a, @ours) or not other.faces_alike(b, @theirs) {
    self = Fence(one, a, other, b)
  }
}

// The close calls of each leg of one vehicle with each leg of the other, joined where they touch.
pub fn close_calls(first: Swept, second: Swept, limits: Limits) -> List<CloseCall> {
  proved require first.limits == limits, second.limits == limits
  claim misses_nothing(result, first.vehicle, second.vehicle, limits)
  claim every call in result { is_real(call, first.vehicle, second.vehicle, limits) }
  claim has_gaps(result)

  proof boxes_miss_nothing(first, second, limits)
  if not box_tree.are_near(first.courses, second.courses)
      and not first.trail.is_near(second.trail) {
    proof far_trails_share_nothing(first, second, limits)
    return []
  }

  var fence = Fence(first.vehicle, 0, second.vehicle, 0)
  proof handovers_are_on_legs(first.vehicle, second.vehicle, limits)
  calls =
    collisions(edit fence, first, second, limits) + handovers(edit fence, first, second, limits)
  spec apart = calls
  groups = close_call.joined(calls)
  proof closeness.grouping_is_faithful(groups, apart, first.vehicle, second.vehicle, limits)
  groups
}

fn collisions(edit fence: Fence, first: Swept, second: Swept, limits: Limits) -> List<CloseCall> {
  proved require fence.is_between(first.vehicle, second.vehicle)
  claim fence.is_between(first.vehicle, second.vehicle)
  claim every call in result { is_real(call, first.vehicle, second.vehicle, limits) }
  claim every a: Size {
    every b: Size {
      if boxes_meet(first.courses, a, second.courses, b) {
        has_collisions_of(result, first.vehicle, a, second.vehicle, b, limits)
      }
    }
  }

  (one, other) = (first.vehicle, second.vehicle)
  var calls = List<CloseCall>(), walk = PairWalk(first.courses, second.courses)
  while walk.peek() is some((ours, theirs)) {
    invariant every a: Size {
      every b: Size {
        if boxes_meet(first.courses, a, second.courses, b) {
          walk.owes(a, b) or has_collisions_of(calls, one, a, other, b, limits)
        }
      }
    }

    if not ours.meets(theirs) {
      walk.skip()
    } else if walk.enter() is some((a, b)) {
      fence.move_to(one, a, other, b)
      add_collision(edit calls, fence.walls, one, a, other, b, limits)
    }
  }

  calls
}

fn add_collision(
  edit calls: List<CloseCall>,
  walls: Walls,
  one: Vehicle,
  a: Size,
  other: Vehicle,
  b: Size,
  limits: Limits,
) {
  proved require are_between(walls, one, a, other, b)
  claim builds_on(calls, old calls, one, other, limits)
  claim has_collisions_of(calls, one, a, other, b, limits)

  var call =
    collision.find(walls, one.track.legs[a], other.track.legs[b], limits.collision) else return

  // A predicted collision may lie beyond the end of the recording.
  together_until = Fraction.of(min(one.track.last_time(), other.track.last_time()))
  proof cutting_loses_nothing(one, a, other, b, together_until, limits)
  call.span = Span(call.span.start, least(call.span.end, together_until))
  prove every margin: Margin {
    if margin.is_within(limits.collision) and legs_collide(one, a, other, b, margin) {
      call.has_collision(margin)
    }
  }

  close_call.add(edit calls, call)
  proof adding_builds_on(calls, old calls, call, one, other, limits)
}

fn handovers(edit fence: Fence, first: Swept, second: Swept, limits: Limits) -> List<CloseCall> {
  proved require fence.is_between(first.vehicle, second.vehicle)
  proved require first.limits == limits, second.limits == limits
  claim every call in result { is_real(call, first.vehicle, second.vehicle, limits) }
  claim every a: Size {
    every b: Size {
      has_handovers_of(result, first.vehicle, a, second.vehicle, b, limits)
    }
  }

  (one, other) = (first.vehicle, second.vehicle)
  var calls = List<CloseCall>(), walk = PairWalk(first.trail.path, second.trail.path)
  while walk.peek() is some((ours, theirs)) {
    invariant every a: Size {
      every b: Size {
        walk.owes(a, b) or has_handovers_of(calls, one, a, other, b, limits)
      }
    }

    if adds_nothing(calls, first, ours, second, theirs) {
      proof skipping_loses_nothing(calls, first, ours, second, theirs, limits)
      walk.skip()
    } else if are_parted(first, second, walk.nodes()) {
      proof parted_legs_share_nothing(calls, one, other, walk.nodes(), limits)
      walk.skip()
    } else if walk.enter() is some((a, b)) {
      fence.move_to(one, a, other, b)
      add_handover(edit calls, fence.walls, one, a, other, b, :first, limits)
      add_handover(edit calls, fence.walls, one, a, other, b, :second, limits)
    }
  }

  calls
}

// The legs in these boxes share no ground soon enough, or else they could neither lengthen the
// latest close call nor narrow it.
fn adds_nothing(
  calls: [CloseCall],
  first: Swept,
  ours: Bounds,
  second: Swept,
  theirs: Bounds,
) -> Bool {
  not first.trail.ground(ours).meets(second.trail.ground(theirs))
    or (calls.last() is some(latest) and latest.covers(trail.worst_case(ours, theirs)))
}

// Trying this at every second step of the walk rules out nearly as much, for half of the work.
fn are_parted(first: Swept, second: Swept, legs: (Node, Node)) -> Bool {
  claim if result { never_touch(first.vehicle, second.vehicle, legs) }

  (legs.0.level + legs.1.level) % 2 == 0
    and footprint.are_parted(first.footprint, second.footprint, legs)
}

fn add_handover(
  edit calls: List<CloseCall>,
  walls: Walls,
  one: Vehicle,
  a: Size,
  other: Vehicle,
  b: Size,
  leader: Role,
  limits: Limits,
) {
  proved require are_between(walls, one, a, other, b)
  claim builds_on(calls, old calls, one, other, limits)
  claim has_handovers_led_by(leader, calls, one, a, other, b, limits)

  call =
    handover.find(walls, one.track.legs[a], other.track.legs[b], leader, limits.delay) else return
  prove every found: Handover {
    every arrived: Fraction {
      if found.delay.is_within(limits.delay)
          and legs_share_ground(one, a, other, b, found, arrived) {
        share_ground(one, other, found, arrived, limits)
      }
    }
  } by {
    closeness.handover_is_on_slides(one, a, other, b, found, arrived, limits)
  }

  close_call.add(edit calls, call)
  proof adding_builds_on(calls, old calls, call, one, other, limits)
}
