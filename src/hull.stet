// The smallest convex shapes around points. Unlike a box, such a shape is just as snug at any
// bearing.
part proofs/hull

import ./box_tree { Node, ancestor }
import ./outline { is_convex, is_within }
import ./vector { Point, Vector }

// It may be just a line or a point.
pub type Hull { corners: List<Point> } where corners.size > 0
  claim @corners.size < 3 or is_convex(@corners)

pub spec fn Hull.has(self, point: Point) -> Bool {
  opaque

  every direction: Vector { is_within(point, @corners, direction) }
}

pub spec fn Hull.covers(self, other: Hull) -> Bool {
  every point: Point {
    if other.has(point) { @has(point) }
  }
}

pub fn Hull.new(points: [Point]) -> Hull {
  require points.size > 0
  claim every point in points { result.has(point) }

  Hull { corners: outline.hull_corners(points) }
}

fn Hull.union(self, other: Hull) -> Hull {
  claim result.covers(self) and result.covers(other)

  Hull(@corners + other.corners)
}

pub fn Hull.farthest(self, direction: Vector) -> Point {
  claim every point: Point {
    if @has(point) { direction.along(point) <= direction.along(result) }
  }

  @corners[outline.find_farthest(@corners, direction)]
}

// It's laid out as a BoxTree is, with each hull on a higher level around two on the level below.
pub type HullTree { levels: List<List<Hull>> }
  claim is_layered(@levels)

pub spec fn HullTree.hulls(self) -> [Hull] { @levels[0] }

pub fn HullTree.new(take hulls: List<Hull>) -> HullTree {
  claim result.hulls() == old hulls

  var levels: List<List<Hull>> = [hulls]
  while levels.last() is some(below) and below.size > 1 {
    above = level_above(below)
    levels.push(above)
  }

  HullTree { levels }
}

fn level_above(below: [Hull]) -> List<Hull> {
  claim covers_level(result, below)

  List.filled_by(
    below.size.ceil_div(2),
    at => below[2 * at].union(below[min(2 * at + 1, below.size - 1)]),
  )
}

pub fn HullTree.hull(self, node: Node) -> read Hull {
  claim every leaf, hull in @hulls() {
    if node.holds(leaf) { result.covers(hull) }
  }

  proof ancestors_cover(self, node.level)
  @levels[node.level][node.index]
}
