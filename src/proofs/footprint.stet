// Why two stretches never touch if there's a line between their farthest points.
part of footprint

spec fn has_places(hulls: [Hull], one: Vehicle) -> Bool {
  every at, leg in one.track.legs {
    at / legs_per_hull < hulls.size
      and hulls[at / legs_per_hull].has(leg.start.place)
      and hulls[at / legs_per_hull].has(leg.end.place)
  }
}

spec fn has_outlines(hulls: [Hull], one: Vehicle) -> Bool {
  every at, leg in one.track.legs {
    at / legs_per_hull < hulls.size
      and every corner in one.outline_on(leg).corners { hulls[at / legs_per_hull].has(corner) }
  }
}

spec fn stays_behind(leg: Leg, direction: Vector, front: Point) -> Bool {
  max(direction.along(leg.start.place), direction.along(leg.end.place)) <= direction.along(front)
}

spec fn is_behind(shape: Outline, direction: Vector, front: Point) -> Bool {
  every corner in shape.corners { direction.along(corner) <= direction.along(front) }
}

spec fn stay_apart(one: Outline, first: Leg, other: Outline, second: Leg) -> Bool {
  every time: Fraction {
    every other_time: Fraction {
      if first.has(time) and second.has(other_time) {
        not touching(one, first.place_at(time), other, second.place_at(other_time))
      }
    }
  }
}
