// Finds the close calls of one pair of vehicles. Measuring two legs is exact but slow, so each
// search first rules out all that it can, a stretch of legs at a time.
//
// Collisions, which include contact, need both vehicles on their legs at once. That leaves few
// pairs, so one filter is enough:
// - `collision_boxes` rules out legs that are apart in time, or on courses that stay apart in x or
//   y.
//
// A delay can join a leg to any of thousands, so delays need two filters:
// - `delay_boxes` rules out stretches that are too far apart in time, in x or in y, and those that
//   could add nothing to the close call that's been found. It's cheap, and so it comes first.
// - `delay_hulls` rules out stretches that a straight line parts, at any bearing. Side by side on a
//   diagonal road, two vehicles' boxes always meet. But hulls cost more, and know nothing of time.
part proofs/encounter

import ./box_tree { Bounds, BoxTree, PairWalk, boxes_meet }
import ./close_call { CloseCall, Handover, Margin, Role, Span, has_gaps }
import ./closeness {
  is_real, legs_collide, legs_share_ground, misses_nothing, share_ground, would_collide,
}
import ./collision
import ./collision_boxes
import ./delay_boxes { DelayBoxes }
import ./delay_hulls { DelayHulls, never_touch }
import ./fraction { Fraction, at_most, least }
import ./handover
import ./overlap { Walls }
import ./survey { Limits }
import ./tree { Stretch }
import ./vehicle { Vehicle }

// What says which of a vehicle's legs are worth measuring.
pub type Filters {
  pub readonly vehicle: read Vehicle,
  pub readonly limits: Limits,
  collision_boxes: BoxTree,
  delay_boxes: DelayBoxes,
  delay_hulls: DelayHulls,
}
  claim collision_boxes.sweeps_all(@collision_boxes, @vehicle, @limits.collision)
  claim @delay_boxes.is_of(@vehicle, @limits.delay)
  claim identical(@delay_hulls.vehicle, @vehicle)

pub fn Filters.new(vehicle: Vehicle, limits: Limits) -> Filters {
  claim identical(result.vehicle, vehicle) and result.limits == limits

  Filters {
    vehicle,
    limits,
    collision_boxes: collision_boxes.around_legs(vehicle, limits.collision),
    delay_boxes: DelayBoxes(vehicle, limits.delay),
    delay_hulls: DelayHulls(vehicle),
  }
}

// The walls between two vehicles, as they face on the legs at these positions.
type WallCache { walls: Walls, ours: Size, theirs: Size }

fn WallCache.new(one: Vehicle, a: Size, other: Vehicle, b: Size) -> WallCache {
  claim result.is_between(one, other) and are_between(result.walls, one, a, other, b)

  WallCache {
    walls: overlap.walls_between(one.outline_of(a), other.outline_of(b)),
    ours: a,
    theirs: b,
  }
}

// Walls take a while to find, so they're kept until either vehicle turns.
fn WallCache.move_to(edit self, one: Vehicle, a: Size, other: Vehicle, b: Size) {
  proved require @is_between(one, other)
  claim @is_between(one, other) and are_between(@walls, one, a, other, b)

  if not one.faces_alike(a, @ours) or not other.faces_alike(b, @theirs) {
    self = WallCache(one, a, other, b)
  }
}

// The close calls of each leg of one vehicle with each leg of the other, joined where they touch.
pub fn close_calls(first: Filters, second: Filters, limits: Limits) -> List<CloseCall> {
  proved require first.limits == limits, second.limits == limits
  claim misses_nothing(result, first.vehicle, second.vehicle, limits)
  claim every call in result { is_real(call, first.vehicle, second.vehicle, limits) }
  claim has_gaps(result)

  proof boxes_miss_nothing(first, second, limits)
  if not box_tree.are_near(first.collision_boxes, second.collision_boxes)
      and not first.delay_boxes.is_near(second.delay_boxes) {
    proof far_paths_share_nothing(first, second, limits)
    return []
  }

  var cache = WallCache(first.vehicle, 0, second.vehicle, 0)
  proof handovers_are_on_legs(first.vehicle, second.vehicle, limits)
  calls =
    collisions(edit cache, first, second, limits) + handovers(edit cache, first, second, limits)
  spec apart = calls
  groups = close_call.joined(calls)
  proof closeness.grouping_is_faithful(groups, apart, first.vehicle, second.vehicle, limits)
  groups
}

fn collisions(
  edit cache: WallCache,
  first: Filters,
  second: Filters,
  limits: Limits,
) -> List<CloseCall> {
  proved require cache.is_between(first.vehicle, second.vehicle)
  claim cache.is_between(first.vehicle, second.vehicle)
  claim every call in result { is_real(call, first.vehicle, second.vehicle, limits) }
  claim every a: Size {
    every b: Size {
      if boxes_meet(first.collision_boxes, a, second.collision_boxes, b) {
        has_collisions_of(result, first.vehicle, a, second.vehicle, b, limits)
      }
    }
  }

  (one, other) = (first.vehicle, second.vehicle)
  var calls = List<CloseCall>(), walk = PairWalk(first.collision_boxes, second.collision_boxes)
  while walk.peek() is some((ours, theirs)) {
    invariant every a: Size {
      every b: Size {
        if boxes_meet(first.collision_boxes, a, second.collision_boxes, b) {
          walk.owes(a, b) or has_collisions_of(calls, one, a, other, b, limits)
        }
      }
    }

    if not ours.meets(theirs) {
      walk.skip()
    } else if walk.enter() is some((a, b)) {
      cache.move_to(one, a, other, b)
      add_collision(edit calls, cache.walls, one, a, other, b, limits)
    }
  }

  calls
}

fn add_collision(
  edit calls: List<CloseCall>,
  walls: Walls,
  one: Vehicle,
  a: Size,
  other: Vehicle,
  b: Size,
  limits: Limits,
) {
  proved require are_between(walls, one, a, other, b)
  claim builds_on(calls, old calls, one, other, limits)
  claim has_collisions_of(calls, one, a, other, b, limits)

  var call =
    collision.find(walls, one.track.legs[a], other.track.legs[b], limits.collision) else return

  // A predicted collision may lie beyond the end of the recording.
  together_until = Fraction.of(min(one.track.last_time(), other.track.last_time()))
  proof cutting_loses_nothing(one, a, other, b, together_until, limits)
  call.span = Span(call.span.start, least(call.span.end, together_until))
  prove every margin: Margin {
    if margin.is_within(limits.collision) and legs_collide(one, a, other, b, margin) {
      call.has_collision(margin)
    }
  }

  close_call.add(edit calls, call)
  proof adding_builds_on(calls, old calls, call, one, other, limits)
}

fn handovers(
  edit cache: WallCache,
  first: Filters,
  second: Filters,
  limits: Limits,
) -> List<CloseCall> {
  proved require cache.is_between(first.vehicle, second.vehicle)
  proved require first.limits == limits, second.limits == limits
  claim every call in result { is_real(call, first.vehicle, second.vehicle, limits) }
  claim every a: Size {
    every b: Size {
      has_handovers_of(result, first.vehicle, a, second.vehicle, b, limits)
    }
  }

  (one, other) = (first.vehicle, second.vehicle)

  // Each path has a box for each leg. So the walk's stretches are stretches of legs, which is what
  // the hulls are asked about.
  var calls = List<CloseCall>(), walk = PairWalk(first.delay_boxes.path, second.delay_boxes.path)
  while walk.peek() is some((ours, theirs)) {
    invariant every a: Size {
      every b: Size {
        walk.owes(a, b) or has_handovers_of(calls, one, a, other, b, limits)
      }
    }

    if adds_nothing(calls, first, ours, second, theirs) {
      proof skipping_loses_nothing(calls, first, ours, second, theirs, limits)
      walk.skip()
    } else if are_hulls_due(walk.stretches())
        and delay_hulls.are_parted(first.delay_hulls, second.delay_hulls, walk.stretches()) {
      proof parted_legs_share_nothing(calls, one, other, walk.stretches(), limits)
      walk.skip()
    } else if walk.enter() is some((a, b)) {
      cache.move_to(one, a, other, b)
      add_handover(edit calls, cache.walls, one, a, other, b, :first, limits)
      add_handover(edit calls, cache.walls, one, a, other, b, :second, limits)
    }
  }

  calls
}

// The legs in these boxes share no ground soon enough, or else they could neither lengthen the
// latest close call nor narrow it.
fn adds_nothing(
  calls: [CloseCall],
  first: Filters,
  ours: Bounds,
  second: Filters,
  theirs: Bounds,
) -> Bool {
  not first.delay_boxes.ground(ours).meets(second.delay_boxes.ground(theirs))
    or (calls.last() is some(latest) and latest.covers(delay_boxes.worst_case(ours, theirs)))
}

// Trying the hulls at every second step of the walk rules out nearly as much, for half of the work.
fn are_hulls_due(legs: (Stretch, Stretch)) -> Bool { (legs.0.level + legs.1.level) % 2 == 0 }

fn add_handover(
  edit calls: List<CloseCall>,
  walls: Walls,
  one: Vehicle,
  a: Size,
  other: Vehicle,
  b: Size,
  leader: Role,
  limits: Limits,
) {
  proved require are_between(walls, one, a, other, b)
  claim builds_on(calls, old calls, one, other, limits)
  claim has_handovers_led_by(leader, calls, one, a, other, b, limits)

  call =
    handover.find(walls, one.track.legs[a], other.track.legs[b], leader, limits.delay) else return
  prove every found: Handover {
    every arrived: Fraction {
      if found.delay.is_within(limits.delay)
          and legs_share_ground(one, a, other, b, found, arrived) {
        share_ground(one, other, found, arrived, limits)
      }
    }
  } by {
    closeness.handover_is_on_slides(one, a, other, b, found, arrived, limits)
  }

  close_call.add(edit calls, call)
  proof adding_builds_on(calls, old calls, call, one, other, limits)
}
