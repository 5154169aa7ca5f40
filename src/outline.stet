// A vehicle's shape: a convex polygon, measured from the vehicle's position.
import ./box_tree { Extent }
import ./facing { Facing }
import ./hull { Hull, after, normal_at }
import ./vector { Point, Vector }
import ./whole { Whole }

// It's a hull that has area.
pub type Outline = Hull where it.corners.size >= 3

pub spec fn lies_between(point: Point, from: Point, to: Point) -> Bool {
  opaque

  edge = from.arrow_to(to)
  edge.cross(from.arrow_to(point)) == 0
    and edge.dot(from.arrow_to(point)) >= 0
    and edge.dot(point.arrow_to(to)) >= 0
}

pub spec fn is_on_ring(point: Point, corners: [Point]) -> Bool {
  any at in 0..corners.size {
    lies_between(point, corners[at], corners[after(at, corners.size)])
  }
}

// What's wrong with an outline, as it's drawn or once it's turned.
pub table Flaw | message: Str {
  no_area      | "has no area"
  not_convex   | "isn't convex"
  too_large    | "has a corner beyond 64 bits"
}

// Takes the corners in any order. A point may be repeated, or lie along an edge.
pub fn Outline.drawn(points: [Point]) -> Outline {
  // Its corners are among the points, and all of the points are on its edges.
  claim if succeeds {
    every corner in result.corners { points.has(corner) }
  }

  claim if succeeds {
    every point in points { is_on_ring(point, result.corners) }
  }

  var sorted = points.sorted()
  sorted.dedup()
  without_dents(sorted)
}

// The points are in order, with no repeats.
fn without_dents(points: [Point]) -> Outline {
  claim if succeeds {
    every corner in result.corners { points.has(corner) }
  }

  claim if succeeds {
    every point in points { is_on_ring(point, result.corners) }
  }

  shape = Outline.around(points)

  // A point that isn't on the hull's edge is a dent.
  if not is_ring_around(shape.corners, points) { fail Flaw.not_convex }
  shape
}

// The points have to be in order. Then they come along the lower and the upper side of the ring at
// once, from its least corner to its greatest, so each can only be on the edge that one side has
// reached.
fn is_ring_around(corners: [Point], points: [Point]) -> Bool {
  claim if result {
    every point in points { is_on_ring(point, corners) }
  }

  var lower = 0, upper = corners.size - 1
  for point in points {
    if point == corners[lower + 1] {
      lower += 1
    } else if point == corners[upper] {
      upper -= 1
    } else if not is_between(point, corners[lower], corners[lower + 1])
        and not is_between(point, corners[upper], corners[(upper + 1) % corners.size]) {
      return false
    }
  }

  true
}

fn is_between(point: Point, from: Point, to: Point) -> Bool {
  claim result == lies_between(point, from, to)

  edge = from.to(to)
  edge.cross(from.to(point)).is_zero()
    and not edge.dot(from.to(point)).is_negative()
    and not edge.dot(point.to(to)).is_negative()
}

// The order of the corners changes nothing.
pub proof fn order_is_ignored(some_way: [Point], another_way: [Point]) {
  require is_permutation(some_way, another_way)
  claim if Outline.drawn(some_way) returns shape {
    Outline.drawn(another_way) returns other and identical(other, shape)
  }

  prove identical(some_way.sorted(), another_way.sorted())
}

// The smallest convex shape around the points, which may have dents.
pub fn Outline.around(points: [Point]) -> Outline {
  claim if succeeds { result.is_hull_of(points) }

  if points.is_empty() { fail Flaw.no_area }
  shape = Hull(points)
  if shape.corners.size < 3 { fail Flaw.no_area }
  shape
}

// `moved` has where each of the drawn corners went, in their order. Each is within half a unit of
// its exact place.
pub spec fn are_turned(moved: [Point], drawn: Outline, facing: Facing) -> Bool {
  moved.size == drawn.corners.size
    and every at, corner in drawn.corners { facing.takes(corner, moved[at]) }
}

// It's the smallest convex shape around such corners.
pub spec fn Outline.is_turned(self, drawn: Outline, facing: Facing) -> Bool {
  any moved: List<Point> { are_turned(moved, drawn, facing) and @is_hull_of(moved) }
}

// Turns the outline about the vehicle's position, from facing 1,0.
pub fn Outline.turned(self, facing: Facing) -> Outline {
  claim if succeeds { result.is_turned(self, facing) }

  var moved = List<Point>()
  for corner in @corners { moved.push(facing.turn(corner) else fail Flaw.too_large) }

  Outline.around(moved)
}

// For each edge, a vector that points straight out of it.
pub fn Outline.normals(self) -> List<Vector> {
  claim result.size == @corners.size
  claim every at, normal in result { normal.arrow() == normal_at(@corners, at) }

  count = @corners.size
  List.filled_by(count, at => @corners[at].to(@corners[(at + 1) % count]).turned_right())
}

// From the outline's least coordinate on an axis to its greatest.
pub fn Outline.range_on(self, axis: fn(Point) -> Int) -> Extent {
  claim every corner in @corners { result.low <= axis(corner) <= result.high }
  claim any corner in @corners { axis(corner) == result.low }
  claim any corner in @corners { axis(corner) == result.high }

  var low = axis(@corners[0]), high = low
  for corner in @corners {
    (low, high) = (min(low, axis(corner)), max(high, axis(corner)))
  }

  Extent { low, high }
}

// Its size in x or in y, whichever is greater.
pub fn Outline.extent(self) -> Whole {
  claim result.value() > 0
  claim every a in @corners {
    every b in @corners { a.arrow_to(b).length() <= result.value() }
  }

  claim any a in @corners {
    any b in @corners { a.arrow_to(b).length() == result.value() }
  }

  prove hull.beyond_edge(@corners, 0, @corners[2]) < 0 and @corners[0] != @corners[1]
  (x, y) = (@range_on(point => point.x), @range_on(point => point.y))
  Whole(max(i128(x.high) - x.low, i128(y.high) - y.low))
}
