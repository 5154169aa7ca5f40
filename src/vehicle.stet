// A vehicle, and the outline that it has on each leg of its track.
import ./facing { Facing }
import ./outline { Outline }
import ./track { Leg, Track }
import ./vector { Point }

pub type Vehicle {
  pub readonly name: Text,
  pub readonly outline: Outline,  // It's as it was drawn, facing 1,0.
  pub readonly track: Track,
  pub readonly poses: List<Frozen<Pose>>,  // There's one for each leg, or none if it has no facing.
}

// An outline that's been turned. `corners` has where each of the drawn ones went, in their order.
pub data Pose { corners: List<Point>, outline: Outline }

pub table Flaw | message: Str {
  no_area      | "has no area"
  too_large    | "has a corner beyond 64 bits"
}

pub data BadTurn { time: Int, flaw: Flaw }

pub fn Pose.new(drawn: Outline, facing: Facing) -> Pose {
  var corners = List<Point>()
  for corner in drawn.corners { corners.push(facing.turn(corner) else fail Flaw.too_large) }

  shape = Outline.hull(corners) else fail Flaw.no_area
  Pose { corners, outline: shape }
}

// Either all of the track's samples have a facing, or none does.
pub fn Vehicle.new(take name: Text, take outline: Outline, take track: Track) -> Vehicle {
  var poses = List<Frozen<Pose>>()
  if track.legs.any(leg => leg.start.facing is not none) {
    poses = poses_along(track.legs, outline)
  }

  Vehicle { name, outline, track, poses }
}

// Each is turned from the drawing, and not from the one before, so that rounding never adds up.
fn poses_along(legs: [Leg], drawn: Outline) -> List<Frozen<Pose>> {
  var poses = List<Frozen<Pose>>()
  for at, leg in legs {
    facing = leg.start.facing else panic("a vehicle has a facing at all of its samples or at none")
    pose = if at > 0 and legs[at - 1].start.facing == facing {
      poses[at - 1]
    } else {
      Frozen.of(Pose(drawn, facing) catch flaw { fail BadTurn { time: leg.start.time, flaw } })
    }

    poses.push(pose)
  }

  poses
}

pub fn Vehicle.has_facing(self) -> Bool { not @poses.is_empty() }

// The outline that the vehicle has on the leg at this position.
pub fn Vehicle.outline_of(self, leg: Size) -> read Outline {
  if @has_facing() { @poses[leg].outline } else { @outline }
}

pub fn Vehicle.faces_alike(self, leg: Size, other_leg: Size) -> Bool {
  @track.legs[leg].start.facing == @track.legs[other_leg].start.facing
}

// The outline that the spec gives the vehicle on a slide.
pub spec fn Vehicle.outline_on(self, slide: Leg) -> Outline {
  if slide.start.facing is some(facing) and Pose(@outline, facing) returns pose {
    pose.outline
  } else {
    @outline
  }
}

pub fn Vehicle.arrives_before(self, other: Vehicle) -> Bool {
  (time, other_time) = (@track.first_time(), other.track.first_time())
  time < other_time or (time == other_time and @name < other.name)
}
