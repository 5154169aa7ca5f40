// Where a vehicle's corners swing to over a stretch of its track. Its outline may differ on every
// leg, so this is what lets a delay be ruled out a stretch at a time while it turns.
import ./box_tree { Bounds, BoxTree, Extent, Node }
import ./overlap { Wall }
import ./trail { corner_toward }
import ./vector { Point, Vector }
import ./vehicle { Pose, Vehicle }
import ./whole { Whole }

// A box for every leg would be a little tighter, but take much more memory.
const legs_per_box = 8

// There's a tree of boxes for each drawn corner, or none if the vehicle has no facing.
pub type Swing { pub readonly vehicle: read Vehicle, corners: List<BoxTree> }

pub fn Swing.new(one: Vehicle) -> Swing {
  count = if one.has_facing() { one.outline.corners.size } else { 0 }
  Swing { vehicle: one, corners: List.filled_by(count, corner => tree_of(one.poses, corner)) }
}

fn tree_of(poses: [Frozen<Pose>], corner: Size) -> BoxTree {
  BoxTree(List.filled_by(poses.size.ceil_div(legs_per_box), box => around(poses, corner, box)))
}

fn around(poses: [Frozen<Pose>], corner: Size, box: Size) -> Bounds {
  first = box * legs_per_box
  var bounds = box_at(poses[first].corners[corner])
  for at in first..min(first + legs_per_box, poses.size) {
    bounds = bounds.union(box_at(poses[at].corners[corner]))
  }

  bounds
}

// Its time isn't used.
fn box_at(point: Point) -> Bounds {
  Bounds {
    x: Extent { low: point.x, high: point.x },
    y: Extent { low: point.y, high: point.y },
    time: Extent { low: 0, high: 0 },
  }
}

// No outline on this stretch of legs sticks out farther in the direction.
fn Swing.reach(self, legs: Node, direction: Vector) -> Whole {
  if @corners.is_empty() { return @vehicle.outline.reach(direction) }

  boxes = legs.halved().halved().halved()
  var farthest = direction.dot(corner_toward(@corners[0].box(boxes), direction).vector())
  for tree in @corners[1..] {
    distance = direction.dot(corner_toward(tree.box(boxes), direction).vector())
    if farthest.is_below(distance) { farthest = distance }
  }

  farthest
}

// Moves a wall out, until it holds for any outlines that the vehicles have on these stretches.
pub fn widened(wall: Wall, first: Swing, second: Swing, legs: (Node, Node)) -> Wall {
  limit = first.reach(legs.0, wall.normal).plus(second.reach(legs.1, wall.normal.reversed()))
  Wall { normal: wall.normal, limit }
}
