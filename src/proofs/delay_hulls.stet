// Why two stretches never touch if there's a line between their farthest points.
part of delay_hulls

spec fn has_places(hulls: [Hull], one: Vehicle) -> Bool {
  every at, leg in one.track.legs {
    at / legs_per_hull < hulls.size
      and hulls[at / legs_per_hull].has(leg.start.place)
      and hulls[at / legs_per_hull].has(leg.end.place)
  }
}

spec fn has_outlines(hulls: [Hull], one: Vehicle) -> Bool {
  every at, leg in one.track.legs {
    at / legs_per_hull < hulls.size
      and every corner in one.outline_on(leg).corners { hulls[at / legs_per_hull].has(corner) }
  }
}

spec fn stays_behind(leg: Leg, direction: Vector, front: Point) -> Bool {
  max(direction.along(leg.start.place), direction.along(leg.end.place)) <= direction.along(front)
}

spec fn is_behind(shape: Outline, direction: Vector, front: Point) -> Bool {
  every corner in shape.corners { direction.along(corner) <= direction.along(front) }
}

spec fn stay_apart(one: Outline, first: Leg, other: Outline, second: Leg) -> Bool {
  every time: Fraction {
    every other_time: Fraction {
      if first.has(time) and second.has(other_time) {
        not touching(one, first.place_at(time), other, second.place_at(other_time))
      }
    }
  }
}

proof fn slides_behind(leg: Leg, direction: Vector, front: Point, time: Fraction) {
  require stays_behind(leg, direction, front), leg.has(time)
  claim direction.toward(leg.place_at(time)) <= direction.along(front) * leg.place_at(time).scale

  (place, top) = (leg.place_at(time), direction.along(front))
  elapsed = time.top.value() - leg.start.time * time.bottom.value()
  signs.weighted_sum(
    direction.toward(place) - top * place.scale,
    1,
    direction.along(leg.start.place) - top,
    place.scale - elapsed,
    direction.along(leg.end.place) - top,
    elapsed,
  )
}

spec fn is_reverse(back: Vector, direction: Vector) -> Bool {
  back.x.value() == -direction.x.value() and back.y.value() == -direction.y.value()
}

// Each pair of points is a position and a corner.
spec fn is_clear(
  direction: Vector,
  back: Vector,
  front: (Point, Point),
  rear: (Point, Point),
) -> Bool {
  direction.along(front.0) + direction.along(front.1) + back.along(rear.0) + back.along(rear.1) < 0
}

proof fn a_line_parts_places(
  one: Outline,
  here: Place,
  other: Outline,
  there: Place,
  direction: Vector,
  back: Vector,
  front: (Point, Point),
  rear: (Point, Point),
) {
  require is_reverse(back, direction), is_clear(direction, back, front, rear)
  require direction.toward(here) <= direction.along(front.0) * here.scale,
    is_behind(one, direction, front.1)
  require back.toward(there) <= back.along(rear.0) * there.scale, is_behind(other, back, rear.1)
  claim not touching(one, here, other, there)

  (ours, theirs) = (direction.along(front.0), back.along(rear.0))
  signs.weighted_sum(
    overlap.lead(direction, here, there) + (ours + theirs) * here.scale * there.scale,
    1,
    theirs * there.scale - back.toward(there),
    here.scale,
    ours * here.scale - direction.toward(here),
    there.scale,
  )
  prove every a in one.corners {
    every b in other.corners {
      overlap.lead(direction, here, there)
        > (direction.along(a) - direction.along(b)) * here.scale * there.scale
    }
  } by {
    prove direction.along(a) - direction.along(b) < -(ours + theirs)
  }
}

proof fn a_line_parts_stretches(
  one: Vehicle,
  other: Vehicle,
  legs: (Stretch, Stretch),
  direction: Vector,
  back: Vector,
  front: (Point, Point),
  rear: (Point, Point),
) {
  require is_reverse(back, direction)
  require every at, leg in one.track.legs {
    if legs.0.holds(at) {
      stays_behind(leg, direction, front.0) and is_behind(one.outline_on(leg), direction, front.1)
    }
  }

  require every at, leg in other.track.legs {
    if legs.1.holds(at) {
      stays_behind(leg, back, rear.0) and is_behind(other.outline_on(leg), back, rear.1)
    }
  }

  claim if is_clear(direction, back, front, rear) { never_touch(one, other, legs) }

  prove every a, first in one.track.legs {
    every b, second in other.track.legs {
      every time: Fraction {
        every other_time: Fraction {
          if is_clear(direction, back, front, rear)
              and legs.0.holds(a)
              and legs.1.holds(b)
              and first.has(time)
              and second.has(other_time) {
            not touching(
              one.outline_on(first),
              first.place_at(time),
              other.outline_on(second),
              second.place_at(other_time),
            )
          }
        }
      }
    }
  } by {
    slides_behind(first, direction, front.0, time)

    // And likewise for the other vehicle.
    slides_behind(second, back, rear.0, other_time)
    a_line_parts_places(
      one.outline_on(first),
      first.place_at(time),
      other.outline_on(second),
      second.place_at(other_time),
      direction,
      back,
      front,
      rear,
    )
  }
}
