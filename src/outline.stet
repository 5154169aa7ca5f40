// A vehicle's shape: a convex polygon, measured from the vehicle's position.
part proofs/outline

import ./proofs/signs
import ./vector { Arrow, Point, Vector }
import ./whole { Whole }

// The corners run counterclockwise from the least, and no three are in line.
pub type Outline { pub readonly corners: List<Point> } where corners.size >= 3
  claim is_convex(@corners)

// It points straight out of the edge that starts at this corner.
pub spec fn normal_at(corners: [Point], at: Int) -> Arrow {
  require 0 <= at < corners.size

  (from, to) = (corners[at], corners[after(at, corners.size)])
  Arrow { x: to.y - from.y, y: from.x - to.x }
}

pub spec fn after(at: Int, count: Int) -> Int {
  if at + 1 < count { at + 1 } else { 0 }
}

// Negative if the point is on the inner side of that edge's line, and 0 if it's on the line.
pub spec fn beyond_edge(corners: [Point], at: Int, point: Point) -> Int {
  require 0 <= at < corners.size

  normal_at(corners, at).dot(corners[at].arrow_to(point))
}

// Each edge has all of the other corners on its inner side.
pub spec fn is_convex(corners: [Point]) -> Bool {
  every at in 0..corners.size {
    every other in 0..corners.size {
      other == at
        or other == after(at, corners.size)
        or beyond_edge(corners, at, corners[other]) < 0
    }
  }
}

pub spec fn lies_between(point: Point, from: Point, to: Point) -> Bool {
  opaque

  edge = from.arrow_to(to)
  edge.cross(from.arrow_to(point)) == 0
    and edge.dot(from.arrow_to(point)) >= 0
    and edge.dot(point.arrow_to(to)) >= 0
}

pub spec fn is_on_ring(point: Point, corners: [Point]) -> Bool {
  any at in 0..corners.size {
    lies_between(point, corners[at], corners[after(at, corners.size)])
  }
}

pub table BadOutline | message: Str {
  no_area            | "has no area"
  not_convex         | "isn't convex"
}

// Positive if going from a through b to c turns left, and negative if it turns right.
fn turn(a: Point, b: Point, c: Point) -> Whole {
  claim result.value() == area(a, b, c)

  a.to(b).cross(b.to(c))
}

// Takes the corners in any order. A point may be repeated, or lie along an edge.
pub fn Outline.new(points: [Point]) -> Outline {
  // Its corners are among the points, and all of the points are on its edges.
  claim if succeeds {
    every corner in result.corners { points.has(corner) }
  }

  claim if succeeds {
    every point in points { is_on_ring(point, result.corners) }
  }

  var sorted = points.sorted()
  sorted.dedup()
  around(sorted)
}

// The points are in order, with no repeats.
fn around(points: [Point]) -> Outline {
  claim if succeeds {
    every corner in result.corners { points.has(corner) }
  }

  claim if succeeds {
    every point in points { is_on_ring(point, result.corners) }
  }

  ring = in_ring_order(points)
  var corners = List<Point>()
  for at, point in ring {
    bend = turn(ring[(at + ring.size - 1) % ring.size], point, ring[(at + 1) % ring.size])
    if bend.is_negative() { fail BadOutline.not_convex }
    if bend.is_positive() { corners.push(point) }
  }

  if corners.size < 3 { fail BadOutline.no_area }

  // The proofs about contact rest on this, so it's checked.
  if not is_convex_ring(corners) or not is_ring_around(corners, ring) {
    panic("a ring that goes round once and only turns left is convex")
  }

  Outline { corners }
}

// The points have to come in the order of the edges that they're on.
fn is_ring_around(corners: [Point], points: [Point]) -> Bool {
  claim if result {
    every point in points { is_on_ring(point, corners) }
  }

  var edge = 0
  for point in points {
    if edge + 1 < corners.size and point == corners[edge + 1] { edge += 1 }
    next = if edge + 1 < corners.size { edge + 1 } else { 0 }
    if not is_between(point, corners[edge], corners[next]) { return false }
  }

  true
}

fn is_between(point: Point, from: Point, to: Point) -> Bool {
  claim result == lies_between(point, from, to)

  edge = from.to(to)
  edge.cross(from.to(point)).is_zero()
    and not edge.dot(from.to(point)).is_negative()
    and not edge.dot(point.to(to)).is_negative()
}

// It turns left at each corner, and seen from the first, the others run less than halfway round.
fn is_convex_ring(corners: [Point]) -> Bool {
  require corners.size >= 3
  claim if result { is_convex(corners) }

  for at in 2..corners.size {
    (previous, corner) = (corners[at - 1], corners[at])
    if not turn(corners[at - 2], previous, corner).is_positive()
        or not turn(corners[0], previous, corner).is_positive()
        or not turn(corners[0], corners[1], corner).is_positive() {
      return false
    }
  }

  proof a_fan_is_convex(corners)
  true
}

// The order of the corners changes nothing.
pub proof fn order_is_ignored(some_way: [Point], another_way: [Point]) {
  require is_permutation(some_way, another_way)
  claim if Outline(some_way) returns shape {
    Outline(another_way) returns other and identical(other, shape)
  }

  prove identical(some_way.sorted(), another_way.sorted())
}

// Goes out from the least point to the greatest by those below the line between them, and comes
// back by those above it. If any convex polygon has all of the points on its edge, it's this one.
fn in_ring_order(points: [Point]) -> List<Point> {
  claim every point in result { points.has(point) }
  claim every point in points { result.has(point) }

  [first, .., last] = points else return points
  between = points[1..points.size - 1]
  has_lower_side = between.any(point => turn(first, point, last).is_positive())

  var lower = List<Point>(), upper = List<Point>()
  for at, point in between {
    invariant every done in between[..at] { lower.has(done) or upper.has(done) }
    invariant every kept in lower { points.has(kept) }
    invariant every kept in upper { points.has(kept) }

    bend = turn(first, point, last)
    is_lower = if has_lower_side { bend.is_positive() } else { bend.is_zero() }
    if is_lower { lower.push(point) } else { upper.push(point) }
  }

  [first] + lower + [last] + upper.reversed()
}

// In this direction, the point doesn't stick out beyond the corners.
pub spec fn is_within(point: Point, corners: [Point], direction: Vector) -> Bool {
  any corner in corners { direction.along(point) <= direction.along(corner) }
}

// The corners are among the points, and no point sticks out of them in any direction.
pub spec fn are_hull_of(corners: [Point], points: [Point]) -> Bool {
  every corner in corners { points.has(corner) } and every direction: Vector {
    every point in points { is_within(point, corners, direction) }
  }
}

pub spec fn Outline.is_hull_of(self, points: [Point]) -> Bool { are_hull_of(@corners, points) }

// The smallest convex shape around the points, which may have dents. It's none if it has no area.
pub fn Outline.hull(points: [Point]) -> Outline? {
  claim if result is some(shape) { shape.is_hull_of(points) }

  corners = hull_corners(points)
  if corners.size < 3 { none } else { Outline { corners } }
}

// The corners of that shape. There are under three if it has no area.
pub fn hull_corners(points: [Point]) -> List<Point> {
  claim are_hull_of(result, points) and (result.size < 3 or is_convex(result))

  var sorted = points.sorted()
  sorted.dedup()
  if sorted.size < 3 { return sorted }

  spec forward = sorted
  var corners = left_turns(sorted)
  sorted.reverse()
  upper = left_turns(sorted)
  spec lower = corners

  // Each side ends where the other starts.
  _ = corners.pop()
  corners.extend(upper[..upper.size - 1])
  proof two_sides_make_a_hull(corners, lower, upper, forward, sorted)

  // The proofs about contact rest on this, so it's checked.
  if corners.size >= 3 and not is_convex_ring(corners) { panic("a hull is convex") }
  corners
}

// The way from the first of some sorted points to the last that has none of them on its right.
fn left_turns(points: [Point]) -> List<Point> {
  require points.size >= 2
  claim is_side_of(result, points)

  var way = List<Point>()
  for at, point in points {
    invariant if at == 0 {
      way.size == 0
    } else {
      way[0] == points[0] and way[way.size - 1] == points[at - 1]
    }

    // None of the points so far sticks out on the way's right.
    invariant goes_around(way, points, at)

    proof add_point(way, points, at)
    while way is [.., before, last] and not turn(before, last, point).is_positive() {
      // Dropping a dent keeps that so, once the new point is added.
      invariant goes_around(way + [point], points, at + 1)

      proof drop_dent(way, point, points, at + 1)
      _ = way.pop()
    }

    way.push(point)
  }

  way
}

// For each edge, a vector that points straight out of it.
pub fn Outline.normals(self) -> List<Vector> {
  claim result.size == @corners.size
  claim every at, normal in result { normal.arrow() == normal_at(@corners, at) }

  count = @corners.size
  List.filled_by(count, at => @corners[at].to(@corners[(at + 1) % count]).turned_right())
}

// How far the outline sticks out in a direction, multiplied by that vector's length.
pub fn Outline.reach(self, direction: Vector) -> Whole {
  claim every corner in @corners { direction.along(corner) <= result.value() }
  claim any corner in @corners { direction.along(corner) == result.value() }

  direction.reach(@farthest(direction))
}

pub fn Outline.farthest(self, direction: Vector) -> Point {
  @corners[find_farthest(@corners, direction)]
}

// Up to here, it's quickest to try every corner.
const few_corners = 12

// The position of a corner that sticks out as far as any in the direction. It's found soonest if
// it's near `guess`.
pub fn find_farthest(corners: [Point], direction: Vector, guess: Size = 0) -> Size {
  require guess < corners.size
  proved require corners.size < 3 or is_convex(corners)
  claim result < corners.size and is_farthest(corners, corners[result], direction)

  if corners.size > few_corners { return climb(corners, direction, guess) }

  var best = 0
  for at in 1..corners.size {
    if direction.prefers(corners[at], corners[best]) { best = at }
  }

  best
}

pub spec fn is_farthest(corners: [Point], front: Point, direction: Vector) -> Bool {
  every corner in corners { direction.along(corner) <= direction.along(front) }
}

// Goes round the ring while that gains ground, in strides that shrink when they gain none. They
// only grow after a second gain, since the peak is often one corner away. A convex ring has just
// one.
fn climb(corners: [Point], direction: Vector, start: Size) -> Size {
  proved require start < corners.size, corners.size >= 3, is_convex(corners)
  claim result < corners.size and is_farthest(corners, corners[result], direction)

  var at = start, stride = 1, next_stride = 1, count = corners.size
  loop {
    invariant 0 <= at < count and 1 <= stride < count and 1 <= next_stride < count

    ahead = if at + stride < count { at + stride } else { at + stride - count }
    behind = if at >= stride { at - stride } else { at - stride + count }
    if direction.prefers(corners[ahead], corners[at]) {
      (at, stride, next_stride) = (ahead, next_stride, min(2 * stride, count / 2))
    } else if direction.prefers(corners[behind], corners[at]) {
      (at, stride, next_stride) = (behind, next_stride, min(2 * stride, count / 2))
    } else if stride > 1 {
      (stride, next_stride) = (stride / 2, stride / 2)
    } else {
      proof a_peak_is_farthest(corners, behind, at, ahead, direction)
      return at
    }
  }
}

// Its size in x or in y, whichever is greater.
pub fn Outline.extent(self) -> Whole {
  claim result.value() > 0
  claim every a in @corners {
    every b in @corners { a.arrow_to(b).length() <= result.value() }
  }

  claim any a in @corners {
    any b in @corners { a.arrow_to(b).length() == result.value() }
  }

  prove beyond_edge(@corners, 0, @corners[2]) < 0 and @corners[0] != @corners[1]
  (east, north) = (Point { x: 1, y: 0 }.vector(), Point { x: 0, y: 1 }.vector())
  width = @reach(east).plus(@reach(east.reversed()))
  height = @reach(north).plus(@reach(north.reversed()))
  if width.is_below(height) { height } else { width }
}
