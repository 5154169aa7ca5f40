// The smallest convex shapes around points: how they're built, and how they're searched. Unlike a
// box, such a shape is just as snug at any bearing.
part proofs/hull

import ./proofs/signs
import ./tree { Shape }
import ./vector { Arrow, Point, Vector }
import ./whole { Whole }

// The corners run counterclockwise from the least, and no three are in line. It may be just a line
// or a point.
pub type Hull { pub readonly corners: List<Point> } where corners.size > 0
  claim @corners.size < 3 or is_convex(@corners)

// It points straight out of the edge that starts at this corner.
pub spec fn normal_at(corners: [Point], at: Int) -> Arrow {
  require 0 <= at < corners.size

  (from, to) = (corners[at], corners[after(at, corners.size)])
  Arrow { x: to.y - from.y, y: from.x - to.x }
}

pub spec fn after(at: Int, count: Int) -> Int {
  if at + 1 < count { at + 1 } else { 0 }
}

// Negative if the point is on the inner side of that edge's line, and 0 if it's on the line.
pub spec fn beyond_edge(corners: [Point], at: Int, point: Point) -> Int {
  require 0 <= at < corners.size

  normal_at(corners, at).dot(corners[at].arrow_to(point))
}

// Each edge has all of the other corners on its inner side.
pub spec fn is_convex(corners: [Point]) -> Bool {
  every at in 0..corners.size {
    every other in 0..corners.size {
      other == at
        or other == after(at, corners.size)
        or beyond_edge(corners, at, corners[other]) < 0
    }
  }
}

// In this direction, the point doesn't stick out beyond the corners.
pub spec fn is_within(point: Point, corners: [Point], direction: Vector) -> Bool {
  any corner in corners { direction.along(point) <= direction.along(corner) }
}

// The corners are among the points, and no point sticks out of them in any direction.
pub spec fn are_hull_of(corners: [Point], points: [Point]) -> Bool {
  every corner in corners { points.has(corner) } and every direction: Vector {
    every point in points { is_within(point, corners, direction) }
  }
}

pub spec fn Hull.is_hull_of(self, points: [Point]) -> Bool { are_hull_of(@corners, points) }

pub spec fn Hull.has(self, point: Point) -> Bool {
  opaque

  every direction: Vector { is_within(point, @corners, direction) }
}

pub fn Hull.new(points: [Point]) -> Hull {
  require points.size > 0
  claim result.is_hull_of(points)
  claim every point in points { result.has(point) }

  Hull { corners: hull_corners(points) }
}

pub Hull is Shape {
  spec fn covers(self, other: Hull) -> Bool {
    every point: Point {
      if other.has(point) { @has(point) }
    }
  }

  fn union(self, other: Hull) -> Hull { Hull(@corners + other.corners) }
}

// There are under three if the hull has no area.
fn hull_corners(points: [Point]) -> List<Point> {
  claim are_hull_of(result, points) and (result.size < 3 or is_convex(result))

  var sorted = points.sorted()
  sorted.dedup()
  if sorted.size < 3 { return sorted }

  spec forward = sorted
  var corners = left_turns(sorted)
  sorted.reverse()
  upper = left_turns(sorted)
  spec lower = corners

  // Each side ends where the other starts.
  _ = corners.pop()
  corners.extend(upper[..upper.size - 1])
  proof two_sides_make_a_hull(corners, lower, upper, forward, sorted)

  // The proofs about contact rest on this, so it's checked.
  if corners.size >= 3 and not is_convex_ring(corners) { panic("a hull is convex") }
  corners
}

// The way from the first of some sorted points to the last that has none of them on its right.
fn left_turns(points: [Point]) -> List<Point> {
  require points.size >= 2
  claim is_side_of(result, points)

  var way = List<Point>()
  for at, point in points {
    invariant if at == 0 {
      way.size == 0
    } else {
      way[0] == points[0] and way[way.size - 1] == points[at - 1]
    }

    // None of the points so far sticks out on the way's right.
    invariant goes_around(way, points, at)

    while way is [.., before, last] and not turn(before, last, point).is_positive() {
      // Dropping a dent keeps that so, once the new point is added.
      invariant goes_around(way + [point], points, at + 1)

      proof drop_dent(way, point, points, at + 1)
      _ = way.pop()
    }

    way.push(point)
  }

  way
}

// It turns left at each corner, and seen from the first, the others run less than halfway round.
fn is_convex_ring(corners: [Point]) -> Bool {
  require corners.size >= 3
  claim if result { is_convex(corners) }

  for at in 2..corners.size {
    (previous, corner) = (corners[at - 1], corners[at])
    if not turn(corners[at - 2], previous, corner).is_positive()
        or not turn(corners[0], previous, corner).is_positive()
        or not turn(corners[0], corners[1], corner).is_positive() {
      return false
    }
  }

  proof a_fan_is_convex(corners)
  true
}

// Positive if going from a through b to c turns left, and negative if it turns right.
fn turn(a: Point, b: Point, c: Point) -> Whole {
  claim result.value() == area(a, b, c)

  a.to(b).cross(b.to(c))
}

pub fn Hull.farthest(self, direction: Vector) -> Point {
  claim every point: Point {
    if @has(point) { direction.along(point) <= direction.along(result) }
  }

  @corners[@find_farthest(direction)]
}

// Up to here, it's quickest to try every corner.
const few_corners = 12

// The position of a corner that sticks out as far as any in the direction. It's found soonest if
// it's near `guess`.
pub fn Hull.find_farthest(self, direction: Vector, guess: Size = 0) -> Size {
  require guess < @corners.size
  claim result < @corners.size and is_farthest(@corners, @corners[result], direction)

  if @corners.size > few_corners { return climb(@corners, direction, guess) }

  var best = 0
  for at in 1..@corners.size {
    if direction.prefers(@corners[at], @corners[best]) { best = at }
  }

  best
}

pub spec fn is_farthest(corners: [Point], front: Point, direction: Vector) -> Bool {
  every corner in corners { direction.along(corner) <= direction.along(front) }
}

// Goes round the ring while that gains ground, in strides that shrink when they gain none. They
// only grow after a second gain, since the peak is often one corner away. A convex ring has just
// one.
fn climb(corners: [Point], direction: Vector, start: Size) -> Size {
  proved require start < corners.size, corners.size >= 3, is_convex(corners)
  claim result < corners.size and is_farthest(corners, corners[result], direction)

  var at = start, stride = 1, next_stride = 1, count = corners.size
  loop {
    invariant 0 <= at < count and 1 <= stride < count and 1 <= next_stride < count

    ahead = if at + stride < count { at + stride } else { at + stride - count }
    behind = if at >= stride { at - stride } else { at - stride + count }
    if direction.prefers(corners[ahead], corners[at]) {
      (at, stride, next_stride) = (ahead, next_stride, min(2 * stride, count / 2))
    } else if direction.prefers(corners[behind], corners[at]) {
      (at, stride, next_stride) = (behind, next_stride, min(2 * stride, count / 2))
    } else if stride > 1 {
      (stride, next_stride) = (stride / 2, stride / 2)
    } else {
      proof a_peak_is_farthest(corners, behind, at, ahead, direction)
      return at
    }
  }
}
