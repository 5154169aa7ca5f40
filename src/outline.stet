// A vehicle's shape: a convex polygon, measured from the vehicle's position.
import ./vector { Point, Vector }
import ./whole { Whole }

// The corners run counterclockwise from the least, and no three are in line.
pub type Outline { pub readonly corners: List<Point> } where corners.size >= 3

pub table BadOutline | message: Str {
  no_area            | "has no area"
  not_convex         | "isn't convex"
}

// Positive if going from a through b to c turns left, and negative if it turns right.
fn turn(a: Point, b: Point, c: Point) -> Whole { a.to(b).cross(b.to(c)) }

// Takes the corners in any order. A point may be repeated, or lie along an edge.
pub fn Outline.new(points: [Point]) -> Outline {
  ring = in_ring_order(points)
  var corners = List<Point>()
  for at, point in ring {
    bend = turn(ring[(at + ring.size - 1) % ring.size], point, ring[(at + 1) % ring.size])
    if bend.is_negative() { fail BadOutline.not_convex }
    if bend.is_positive() { corners.push(point) }
  }

  if corners.size < 3 { fail BadOutline.no_area }
  Outline { corners }
}

// Goes out from the least point to the greatest by those below the line between them, and comes
// back by those above it. If any convex polygon has all of the points on its edge, it's this one.
fn in_ring_order(points: [Point]) -> List<Point> {
  var sorted = points.sorted()
  sorted.dedup()
  [first, .., last] = sorted else return sorted
  between = sorted[1..sorted.size - 1]
  has_lower_side = between.any(point => turn(first, point, last).is_positive())

  var lower = List<Point>(), upper = List<Point>()
  for point in between {
    bend = turn(first, point, last)
    is_lower = if has_lower_side { bend.is_positive() } else { bend.is_zero() }
    if is_lower { lower.push(point) } else { upper.push(point) }
  }

  [first] + lower + [last] + upper.reversed()
}

// For each edge, a vector that points straight out of it.
pub fn Outline.normals(self) -> List<Vector> {
  count = @corners.size
  List.filled_by(count, at => @corners[at].to(@corners[(at + 1) % count]).turned_right())
}

// How far the outline sticks out in a direction, multiplied by that vector's length.
pub fn Outline.reach(self, direction: Vector) -> Whole {
  claim every corner in @corners { direction.along(corner) <= result.value() }
  claim any corner in @corners { direction.along(corner) == result.value() }

  var farthest = direction.dot(@corners[0].vector())
  for corner in @corners {
    distance = direction.dot(corner.vector())
    if farthest.is_below(distance) { farthest = distance }
  }

  farthest
}

// Its size in x or in y, whichever is greater.
pub fn Outline.extent(self) -> Whole {
  (east, north) = (Point { x: 1, y: 0 }.vector(), Point { x: 0, y: 1 }.vector())
  width = @reach(east).plus(@reach(east.reversed()))
  height = @reach(north).plus(@reach(north.reversed()))
  if width.is_below(height) { height } else { width }
}
