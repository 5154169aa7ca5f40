// Where a vehicle's corners swing to over a stretch of its track. Its outline may differ on every
// leg, so this is what lets a delay be ruled out a stretch at a time while it turns.
part proofs/swing

import ./box_tree { Bounds, BoxTree, Extent, Node }
import ./outline { Outline }
import ./overlap { Wall }
import ./trail { corner_toward }
import ./vector { Place, Point, Vector }
import ./vehicle { Pose, Vehicle }
import ./whole { Whole }

// A box for every leg would be a little tighter, but take much more memory.
const legs_per_box = 8

// There's a tree of boxes for each drawn corner, or none if the vehicle has no facing.
pub type Swing { pub readonly vehicle: read Vehicle, corners: List<BoxTree> }
  claim @corners.size == if @vehicle.has_facing() { @vehicle.outline.corners.size } else { 0 }
  claim every corner, tree in @corners { follows(tree.boxes(), @vehicle.poses, corner) }

pub fn Swing.new(one: Vehicle) -> Swing {
  claim identical(result.vehicle, one)

  count = if one.has_facing() { one.outline.corners.size } else { 0 }
  Swing { vehicle: one, corners: List.filled_by(count, corner => tree_of(one.poses, corner)) }
}

fn tree_of(poses: [Frozen<Pose>], corner: Size) -> BoxTree {
  claim follows(result.boxes(), poses, corner)

  BoxTree(List.filled_by(poses.size.ceil_div(legs_per_box), box => around(poses, corner, box)))
}

fn around(poses: [Frozen<Pose>], corner: Size, box: Size) -> Bounds {
  claim every at, pose in poses {
    if at / legs_per_box == box { has_corner(result, pose.value, corner) }
  }

  first = box * legs_per_box
  var bounds = box_at(poses[first].corners[corner])
  for at in first..min(first + legs_per_box, poses.size) {
    bounds = bounds.union(box_at(poses[at].corners[corner]))
  }

  bounds
}

// Its time isn't used.
fn box_at(point: Point) -> Bounds {
  Bounds {
    x: Extent { low: point.x, high: point.x },
    y: Extent { low: point.y, high: point.y },
    time: Extent { low: 0, high: 0 },
  }
}

// No outline on this stretch of legs sticks out farther in the direction.
fn Swing.reach(self, legs: Node, direction: Vector) -> Whole {
  claim every at, leg in @vehicle.track.legs {
    if legs.holds(at) {
      every corner in @vehicle.outline_on(leg).corners { direction.along(corner) <= result.value() }
    }
  }

  if @corners.is_empty() { return @vehicle.outline.reach(direction) }

  var farthest = corner_reach(@corners[0], legs, direction)
  for at, tree in @corners {
    invariant every done in 0..at {
      stays_within(@vehicle.poses, done, legs, direction, farthest.value())
    }

    distance = corner_reach(tree, legs, direction)
    if farthest.is_below(distance) { farthest = distance }
  }

  proof corners_bound_outlines(@vehicle, legs, direction, farthest.value())
  farthest
}

fn corner_reach(tree: BoxTree, legs: Node, direction: Vector) -> Whole {
  claim every at in 0..tree.boxes().size * legs_per_box {
    every point: Point {
      if legs.holds(at) and tree.boxes()[at / legs_per_box].covers(box_at(point)) {
        direction.along(point) <= result.value()
      }
    }
  } by {
    prove at / 2 / 2 / 2 == at / legs_per_box
    corner_is_farthest(tree.box(legs.halved().halved().halved()), point, direction)
  }

  // That's once for each factor of two in `legs_per_box`.
  box = tree.box(legs.halved().halved().halved())
  direction.dot(corner_toward(box, direction).vector())
}

// Moves a wall out, until it holds for any outlines that the vehicles have on these stretches.
pub fn widened(wall: Wall, first: Swing, second: Swing, legs: (Node, Node)) -> Wall {
  claim every a, leg in first.vehicle.track.legs {
    every b, other_leg in second.vehicle.track.legs {
      if legs.0.holds(a) and legs.1.holds(b) {
        result.is_valid_for(first.vehicle.outline_on(leg), second.vehicle.outline_on(other_leg))
      }
    }
  } by {
    far_enough_is_valid(result, first.vehicle.outline_on(leg), second.vehicle.outline_on(other_leg))
  }

  limit = first.reach(legs.0, wall.normal).plus(second.reach(legs.1, wall.normal.reversed()))
  Wall { normal: wall.normal, limit }
}
