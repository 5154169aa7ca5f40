// Rules out delays where boxes can't, as on a diagonal road, by hulls around the ground that a
// vehicle covers on each stretch of its track.
part proofs/delay_hulls

import ./fraction { Fraction }
import ./hull { Hull }
import ./outline { Outline }
import ./overlap { touching }
import ./proofs/signs
import ./track { Leg }
import ./tree { Stretch, Tree }
import ./vector { Place, Point, Vector }
import ./vehicle { Vehicle }

// Shorter stretches are looked at leg by leg, since their hulls would take much more memory.
const lowest_level = 3
const legs_per_hull = 1 << lowest_level

pub type DelayHulls {
  pub readonly vehicle: read Vehicle,
  places: Tree<Hull>,     // Its hulls are around the vehicle's positions.
  outlines: Tree<Hull>?,  // These are around its turned outlines, if it has a facing.
}
  claim has_places(@places.leaves(), @vehicle)
  claim if @outlines is some(hulls) {
    has_outlines(hulls.leaves(), @vehicle)
  } else {
    not @vehicle.has_facing()
  }

pub fn DelayHulls.new(one: Vehicle) -> DelayHulls {
  claim identical(result.vehicle, one)

  count = one.track.legs.size.ceil_div(legs_per_hull)
  places = Tree(List.filled_by(count, stretch => around_places(one, stretch)))
  if not one.has_facing() { return DelayHulls { vehicle: one, places, outlines: none } }

  outlines = Tree(List.filled_by(count, stretch => around_outlines(one, stretch)))
  DelayHulls { vehicle: one, places, outlines }
}

fn around_places(one: Vehicle, stretch: Size) -> Hull {
  claim every at, leg in one.track.legs {
    if at / legs_per_hull == stretch { result.has(leg.start.place) and result.has(leg.end.place) }
  }

  (legs, first) = (one.track.legs, stretch * legs_per_hull)
  var points: List<Point> = [legs[first].start.place]
  for at in first..min(first + legs_per_hull, legs.size) {
    invariant every done in first..at {
      points.has(legs[done].start.place) and points.has(legs[done].end.place)
    }

    points.push(legs[at].end.place)
  }

  Hull(points)
}

fn around_outlines(one: Vehicle, stretch: Size) -> Hull {
  claim every at, leg in one.track.legs {
    if at / legs_per_hull == stretch {
      every corner in one.outline_on(leg).corners { result.has(corner) }
    }
  }

  var points = List<Point>(), first = stretch * legs_per_hull
  for at in first..min(first + legs_per_hull, one.track.legs.size) {
    invariant every done in first..at {
      every corner in one.outline_on(one.track.legs[done]).corners { points.has(corner) }
    }

    points.extend(one.outline_of(at).corners)
  }

  Hull(points)
}

// The hull around a stretch that's long enough to have one.
fn hull_of(hulls: Tree<Hull>, legs: Stretch) -> read Hull {
  require legs.level >= lowest_level
  claim every at in 0..hulls.leaves().size * legs_per_hull {
    if legs.holds(at) { result.covers(hulls.leaves()[at / legs_per_hull]) }
  }

  hulls.around(legs.counted_from(lowest_level))
}

fn DelayHulls.farthest_place(self, legs: Stretch, direction: Vector) -> Point {
  claim every at, leg in @vehicle.track.legs {
    if legs.holds(at) { stays_behind(leg, direction, result) }
  }

  if legs.level >= lowest_level { return hull_of(@places, legs).farthest(direction) }

  var farthest = @vehicle.track.legs[legs.first_leaf()].start.place
  for at in legs.first_leaf()..min(legs.end(), @vehicle.track.legs.size) {
    invariant if @vehicle.track.legs.get(at) is some(next) {
      direction.along(next.start.place) <= direction.along(farthest)
    }

    place = @vehicle.track.legs[at].end.place
    if direction.prefers(place, farthest) { farthest = place }
  }

  farthest
}

fn DelayHulls.farthest_corner(self, legs: Stretch, direction: Vector) -> Point {
  claim every at, leg in @vehicle.track.legs {
    if legs.holds(at) { is_behind(@vehicle.outline_on(leg), direction, result) }
  }

  some(hulls) = @outlines else return @vehicle.outline.farthest(direction)
  if legs.level >= lowest_level { return hull_of(hulls, legs).farthest(direction) }

  var farthest = @vehicle.outline_of(legs.first_leaf()).farthest(direction)
  for at in legs.first_leaf() + 1..min(legs.end(), @vehicle.track.legs.size) {
    // No outline so far sticks out beyond it.
    invariant every done in legs.first_leaf()..at {
      is_behind(@vehicle.outline_on(@vehicle.track.legs[done]), direction, farthest)
    }

    corner = @vehicle.outline_of(at).farthest(direction)
    if direction.prefers(corner, farthest) { farthest = corner }
  }

  farthest
}

// The outlines don't touch, wherever each vehicle is on its stretch of legs.
pub spec fn never_touch(one: Vehicle, other: Vehicle, legs: (Stretch, Stretch)) -> Bool {
  every a, first in one.track.legs {
    every b, second in other.track.legs {
      if legs.0.holds(a) and legs.1.holds(b) {
        stay_apart(one.outline_on(first), first, other.outline_on(second), second)
      }
    }
  }
}

// The step from the rear of the second's ground to the front of the first's, as seen in this
// direction. If it points backward, there's a clear line between them.
fn overhang(
  first: DelayHulls,
  second: DelayHulls,
  legs: (Stretch, Stretch),
  direction: Vector,
) -> Vector {
  claim if direction.arrow().dot(result.arrow()) < 0 {
    never_touch(first.vehicle, second.vehicle, legs)
  }

  back = direction.reversed()
  front = (first.farthest_place(legs.0, direction), first.farthest_corner(legs.0, direction))
  rear = (second.farthest_place(legs.1, back), second.farthest_corner(legs.1, back))
  step = rear.0.to(front.0).plus(rear.1.to(front.1))
  proof a_line_parts_stretches(first.vehicle, second.vehicle, legs, direction, back, front, rear)
  step
}

// Looks for a straight line, at any bearing, that runs between the ground of the two stretches.
//
// There is one if some direction points away from every overhang. Those that have been seen so far
// fan out from `right` to `left`, and each try points away from both. If it fails, its overhang
// widens the fan, until that would make half a turn. There are only so many, so the search ends.
pub fn are_parted(first: DelayHulls, second: DelayHulls, legs: (Stretch, Stretch)) -> Bool {
  claim if result { never_touch(first.vehicle, second.vehicle, legs) }

  here = first.vehicle.track.legs[legs.0.first_leaf()].start.place
  var direction = here.to(second.vehicle.track.legs[legs.1.first_leaf()].start.place)
  var left = overhang(first, second, legs, direction), right = left
  if direction.dot(left).is_negative() { return true }

  direction = left.reversed()
  loop {
    step = overhang(first, second, legs, direction)
    if direction.dot(step).is_negative() { return true }

    if right.cross(step).is_positive() {
      left = step
    } else if step.cross(left).is_positive() {
      right = step
    } else {
      return false
    }

    direction = right.plus(left.reversed()).turned_right()
  }
}
