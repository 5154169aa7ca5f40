// Why the edges' directions are the only ones that need trying (the separating axis theorem).
//
// Take any direction, the first outline's farthest corner that way, and the second's nearest. The
// direction lies between the normals of the two edges at each of those corners. Of those four, the
// nearest on each side has a wall that rests on both corners, and those two walls settle it.
part of overlap

// The outlines would just rest against each other along it.
spec fn Wall.is_tight(self, first: Outline, second: Outline) -> Bool {
  every a in first.corners {
    every b in second.corners { @normal.along(a) - @normal.along(b) <= @limit.value() }
  }
    and any a in first.corners {
      any b in second.corners { @normal.along(a) - @normal.along(b) == @limit.value() }
    }
}

// A tight wall for each edge of the first outline, and then for each of the second.
spec fn are_walls_of(walls: [Wall], first: Outline, second: Outline) -> Bool {
  count = first.corners.size
  walls.size == count + second.corners.size
    and every wall in walls { wall.is_tight(first, second) }
    and every at in 0..count { walls[at].normal.arrow() == normal_at(first.corners, at) }
    and every at in 0..second.corners.size {
      walls[count + at].normal.arrow() == normal_at(second.corners, at).reversed()
    }
}

// The directions counterclockwise from `from` to `to`, which is less than half a turn.
spec data Fan { from: Arrow, to: Arrow }

spec fn Fan.has(self, arrow: Arrow) -> Bool {
  opaque

  @from.cross(@to) > 0 and @from.cross(arrow) >= 0 and arrow.cross(@to) >= 0
}

proof fn fan_follows_its_sides(fan: Fan, arrow: Arrow, step: Arrow) {
  require fan.has(arrow), fan.from.dot(step) <= 0, fan.to.dot(step) <= 0
  claim arrow.dot(step) <= 0

  prove arrow.dot(step) * fan.from.cross(fan.to)
    == arrow.cross(fan.to) * fan.from.dot(step) + fan.from.cross(arrow) * fan.to.dot(step)
}

// Of two fans that share a direction, one starts inside the other, and one ends inside the other.
proof fn nearer_side(p: Fan, q: Fan, arrow: Arrow) {
  require p.has(arrow), q.has(arrow), arrow.x != 0 or arrow.y != 0
  claim if p.from.cross(q.from) >= 0 { p.has(q.from) }
  claim if q.to.cross(p.to) >= 0 { p.has(q.to) }

  // The arrow is a weighted sum of the sides of `q`.
  prove arrow.x * q.from.cross(q.to) == arrow.cross(q.to) * q.from.x + q.from.cross(arrow) * q.to.x

  // The same goes for y.
  prove arrow.y * q.from.cross(q.to) == arrow.cross(q.to) * q.from.y + q.from.cross(arrow) * q.to.y
  prove q.from.cross(arrow) > 0 or arrow.cross(q.to) > 0

  four_crossings(p.from, q.from, arrow, p.to)
  four_crossings(q.from, arrow, q.to, p.to)
  four_crossings(p.from, arrow, q.to, p.to)
  four_crossings(p.from, q.from, arrow, q.to)
}

proof fn shared_fan(p: Fan, q: Fan, arrow: Arrow, step: Arrow) {
  require p.has(arrow), q.has(arrow)
  require if q.has(p.from) { p.from.dot(step) <= 0 }, if q.has(p.to) { p.to.dot(step) <= 0 }
  require if p.has(q.from) { q.from.dot(step) <= 0 }, if p.has(q.to) { q.to.dot(step) <= 0 }
  claim arrow.dot(step) <= 0

  if arrow.x != 0 or arrow.y != 0 {
    nearer_side(p, q, arrow)
    nearer_side(q, p, arrow)
    from = if p.from.cross(q.from) >= 0 { q.from } else { p.from }
    to = if q.to.cross(p.to) >= 0 { q.to } else { p.to }
    if from.cross(arrow) == 0 {
      along_a_side(if p.from.cross(q.from) >= 0 { q } else { p }, arrow, step)
    } else if arrow.cross(to) == 0 {
      along_a_side(if q.to.cross(p.to) >= 0 { q } else { p }, arrow, step)
    } else {
      last = if p.from.cross(q.from) >= 0 { q.to } else { p.to }
      prove from.cross(arrow) > 0, arrow.cross(to) > 0, from.cross(last) > 0
      prove to.cross(last) >= 0, arrow.cross(last) >= 0
      four_crossings(from, arrow, to, last)
      fan_follows_its_sides(Fan { from, to }, arrow, step)
    }
  }
}

proof fn along_a_side(fan: Fan, arrow: Arrow, step: Arrow) {
  require fan.has(arrow)
  claim if fan.from.cross(arrow) == 0 and fan.from.dot(step) <= 0 { arrow.dot(step) <= 0 }
  claim if arrow.cross(fan.to) == 0 and fan.to.dot(step) <= 0 { arrow.dot(step) <= 0 }

  prove arrow.dot(step) * fan.from.cross(fan.to)
    == arrow.cross(fan.to) * fan.from.dot(step) + fan.from.cross(arrow) * fan.to.dot(step)
}

spec fn before(at: Int, count: Int) -> Int {
  if at > 0 { at - 1 } else { count - 1 }
}

// Between the normals of the two edges that meet at a corner.
spec fn fan_at(shape: Outline, at: Int) -> Fan {
  require 0 <= at < shape.corners.size

  Fan {
    from: normal_at(shape.corners, before(at, shape.corners.size)),
    to: normal_at(shape.corners, at),
  }
}

spec fn is_farthest(corners: [Point], corner: Point, arrow: Arrow) -> Bool {
  every other in corners { arrow.dot(corner.arrow_to(other)) <= 0 }
}

spec fn farthest(corners: [Point], arrow: Arrow) -> Int {
  require corners.size > 0
  claim 0 <= result < corners.size and is_farthest(corners, corners[result], arrow)

  if corners.size == 1 { return 0 }
  (last, best) = (corners.size - 1, farthest(corners[..corners.size - 1], arrow))
  if arrow.dot(corners[best].arrow_to(corners[last])) > 0 { last } else { best }
}

proof fn farthest_in_its_fan(shape: Outline, at: Int, arrow: Arrow) {
  require 0 <= at < shape.corners.size
  claim fan_at(shape, at).has(arrow) == is_farthest(shape.corners, shape.corners[at], arrow)

  (corners, fan) = (shape.corners, fan_at(shape, at))
  (previous, next) = (before(at, corners.size), after(at, corners.size))
  if fan.has(arrow) {
    prove every other in 0..corners.size {
      arrow.dot(corners[at].arrow_to(corners[other])) <= 0
    } by {
      prove hull.beyond_edge(corners, previous, corners[other]) <= 0

      // The other corner is behind both edges.
      prove hull.beyond_edge(corners, at, corners[other]) <= 0
      fan_follows_its_sides(fan, arrow, corners[at].arrow_to(corners[other]))
    }
  }
}

// From corner `a` of an outline that's here to corner `b` of one that's there, times both scales.
spec fn across(a: Point, here: Place, b: Point, there: Place) -> Arrow {
  opaque

  Arrow {
    x: there.x * here.scale - here.x * there.scale + (b.x - a.x) * here.scale * there.scale,
    y: there.y * here.scale - here.y * there.scale + (b.y - a.y) * here.scale * there.scale,
  }
}

proof fn reaches_across(direction: Vector, a: Point, here: Place, b: Point, there: Place) {
  claim direction.arrow().dot(across(a, here, b, there))
    == lead(direction, here, there)
      - (direction.along(a) - direction.along(b)) * here.scale * there.scale
}

proof fn resting_wall(
  wall: Wall,
  first: Outline,
  i: Int,
  here: Place,
  second: Outline,
  j: Int,
  there: Place,
) {
  require 0 <= i < first.corners.size, 0 <= j < second.corners.size
  require wall.is_tight(first, second), wall.holds(here, there)

  (a, b, normal) = (first.corners[i], second.corners[j], wall.normal.arrow())
  claim if fan_at(first, i).has(normal) and fan_at(second, j).has(normal.reversed()) {
    normal.dot(across(a, here, b, there)) <= 0
  }

  farthest_in_its_fan(first, i, normal)

  // The second outline faces the other way.
  farthest_in_its_fan(second, j, normal.reversed())
  prove if is_farthest(first.corners, a, normal)
      and is_farthest(second.corners, b, normal.reversed()) {
    wall.limit.value() <= wall.normal.along(a) - wall.normal.along(b)
  }

  reaches_across(wall.normal, a, here, b, there)
}

proof fn nothing_separates(
  walls: [Wall],
  first: Outline,
  here: Place,
  second: Outline,
  there: Place,
  direction: Vector,
) {
  require are_walls_of(walls, first, second), within_walls(walls, here, there)
  claim any a in first.corners {
    any b in second.corners {
      lead(direction, here, there)
        <= (direction.along(a) - direction.along(b)) * here.scale * there.scale
    }
  }

  (arrow, count) = (direction.arrow(), first.corners.size)
  (i, j) = (farthest(first.corners, arrow), farthest(second.corners, arrow.reversed()))
  farthest_in_its_fan(first, i, arrow)

  // The second outline faces the other way.
  farthest_in_its_fan(second, j, arrow.reversed())
  resting_wall(walls[before(i, count)], first, i, here, second, j, there)
  resting_wall(walls[i], first, i, here, second, j, there)
  resting_wall(walls[count + before(j, second.corners.size)], first, i, here, second, j, there)
  resting_wall(walls[count + j], first, i, here, second, j, there)

  (a, b) = (first.corners[i], second.corners[j])
  opposite_fans(fan_at(first, i), fan_at(second, j), arrow, across(a, here, b, there))
  reaches_across(direction, a, here, b, there)
}

proof fn opposite_fans(p: Fan, q: Fan, arrow: Arrow, step: Arrow) {
  require p.has(arrow), q.has(arrow.reversed())
  require every side in [p.from, p.to, q.from.reversed(), q.to.reversed()] {
    if p.has(side) and q.has(side.reversed()) { side.dot(step) <= 0 }
  }

  claim arrow.dot(step) <= 0

  shared_fan(p, Fan { from: q.from.reversed(), to: q.to.reversed() }, arrow, step)
}

proof fn walls_are_exact(
  walls: [Wall],
  first: Outline,
  here: Place,
  second: Outline,
  there: Place,
) {
  require are_walls_of(walls, first, second)
  claim within_walls(walls, here, there) == touching(first, here, second, there)

  prove every direction: Vector {
    if within_walls(walls, here, there) {
      any a in first.corners {
        any b in second.corners {
          lead(direction, here, there)
            <= (direction.along(a) - direction.along(b)) * here.scale * there.scale
        }
      }
    }
  } by {
    nothing_separates(walls, first, here, second, there, direction)
  }
}

// How a place is scaled changes nothing.
pub proof fn touching_goes_by_place(
  one: Outline,
  here: Place,
  also_here: Place,
  other: Outline,
  there: Place,
  also_there: Place,
) {
  require here.equals(also_here), there.equals(also_there)
  claim touching(one, here, other, there) == touching(one, also_here, other, also_there)

  prove every direction: Vector {
    every a in one.corners {
      every b in other.corners {
        limit = direction.along(a) - direction.along(b)
        (lead(direction, here, there) <= limit * here.scale * there.scale)
          == (lead(direction, also_here, also_there) <= limit * also_here.scale * also_there.scale)
      }
    }
  } by {
    lead_goes_by_place(
      direction,
      direction.along(a) - direction.along(b),
      here,
      also_here,
      there,
      also_there,
    )
  }
}

proof fn lead_goes_by_place(
  direction: Vector,
  limit: Int,
  here: Place,
  also_here: Place,
  there: Place,
  also_there: Place,
) {
  require here.equals(also_here), there.equals(also_there)
  claim (lead(direction, here, there) <= limit * here.scale * there.scale)
    == (lead(direction, also_here, also_there) <= limit * also_here.scale * also_there.scale)

  prove direction.toward(here) * also_here.scale == direction.toward(also_here) * here.scale

  // And likewise for the other vehicle.
  prove direction.toward(there) * also_there.scale == direction.toward(also_there) * there.scale
  prove (lead(direction, here, there) - limit * here.scale * there.scale)
      * (also_here.scale * also_there.scale)
    == (lead(direction, also_here, also_there) - limit * also_here.scale * also_there.scale)
      * (here.scale * there.scale)
}
