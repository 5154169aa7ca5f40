// Why the boxes around each corner bound all of the outlines on a stretch.
part of swing

// Wherever this corner goes, it's in the box for that leg.
spec fn follows(boxes: [Bounds], poses: [Frozen<Pose>], corner: Int) -> Bool {
  every at, pose in poses {
    at / legs_per_box < boxes.size and has_corner(boxes[at / legs_per_box], pose.value, corner)
  }
}

spec fn has_corner(box: Bounds, pose: Pose, corner: Int) -> Bool {
  if pose.corners.get(corner) is some(point) { box.covers(box_at(point)) }
}

// On this stretch, the corner never goes beyond the limit in the direction.
spec fn stays_within(
  poses: [Frozen<Pose>],
  corner: Int,
  legs: Node,
  direction: Vector,
  limit: Int,
) -> Bool {
  every at, pose in poses {
    if legs.holds(at) and pose.corners.get(corner) is some(point) {
      direction.along(point) <= limit
    }
  }
}

proof fn corner_is_farthest(box: Bounds, point: Point, direction: Vector) {
  require box.covers(box_at(point))
  claim direction.along(point) <= direction.along(corner_toward(box, direction))
}

proof fn corners_bound_outlines(one: Vehicle, legs: Node, direction: Vector, limit: Int) {
  require one.has_facing()
  require every corner in 0..one.outline.corners.size {
    stays_within(one.poses, corner, legs, direction, limit)
  }

  claim every at, leg in one.track.legs {
    if legs.holds(at) {
      every corner in one.outline_on(leg).corners { direction.along(corner) <= limit }
    }
  } by {
    pose = one.poses[at].value
    prove one.outline_on(leg) == pose.outline and pose.corners.size == one.outline.corners.size
    prove every corner, point in pose.corners { direction.along(point) <= limit }
  }
}

proof fn far_enough_is_valid(wall: Wall, one: Outline, other: Outline) {
  require every a in one.corners {
    every b in other.corners {
      wall.normal.along(a) - wall.normal.along(b) <= wall.limit.value()
    }
  }

  claim wall.is_valid_for(one, other)

  prove every here: Place {
    every there: Place {
      every distance: Int {
        if distance <= wall.limit.value()
            and overlap.lead(wall.normal, here, there) <= distance * here.scale * there.scale {
          wall.holds(here, there)
        }
      }
    }
  }
}
