// A vehicle, and the outline that it has on each leg of its track.
import ./outline { Flaw, Outline }
import ./track { Leg, Track }

pub type Vehicle {
  pub readonly name: Text,
  pub readonly outline: Outline,  // It's as it was drawn, facing 1,0.
  pub readonly track: Track,
  // Its outline as it's turned on each leg. There are none if it has no facing.
  pub readonly poses: List<Frozen<Outline>>,
}
  claim if @poses.is_empty() {
    every leg in @track.legs { leg.start.facing is none }
  } else {
    are_poses(@poses, @track.legs, @outline)
  }

pub spec fn are_poses(poses: [Frozen<Outline>], legs: [Leg], drawn: Outline) -> Bool {
  poses.size == legs.size and every at, leg in legs {
    leg.start.facing is some(facing)
      and drawn.turned(facing) returns pose
      and pose == poses[at].value
      and pose.is_turned(drawn, facing)
  }
}

pub data BadTurn { time: Int, flaw: Flaw }

// Either all of the track's samples have a facing, or none does.
pub fn Vehicle.new(take name: Text, take outline: Outline, take track: Track) -> Vehicle {
  claim if succeeds {
    result.name == old name and result.outline == old outline and identical(result.track, old track)
  }

  var poses = List<Frozen<Outline>>()
  if track.legs.any(leg => leg.start.facing is not none) {
    poses = poses_along(track.legs, outline)
  }

  Vehicle { name, outline, track, poses }
}

// Each is turned from the drawing, and not from the one before, so that rounding never adds up.
fn poses_along(legs: [Leg], drawn: Outline) -> List<Frozen<Outline>> {
  claim if succeeds { are_poses(result, legs, drawn) }

  var poses = List<Frozen<Outline>>()
  for at, leg in legs {
    facing = leg.start.facing else panic("a vehicle has a facing at all of its samples or at none")
    pose = if at > 0 and legs[at - 1].start.facing == facing {
      poses[at - 1]
    } else {
      Frozen.of(drawn.turned(facing) catch flaw { fail BadTurn { time: leg.start.time, flaw } })
    }

    poses.push(pose)
  }

  poses
}

pub fn Vehicle.has_facing(self) -> Bool { not @poses.is_empty() }

// The outline that the vehicle has on the leg at this position.
pub fn Vehicle.outline_of(self, leg: Size) -> read Outline {
  require leg < @track.legs.size
  claim identical(result, @outline_on(@track.legs[leg]))

  if @has_facing() { @poses[leg].value } else { @outline }
}

pub fn Vehicle.faces_alike(self, leg: Size, other_leg: Size) -> Bool {
  @track.legs[leg].start.facing == @track.legs[other_leg].start.facing
}

// The outline that the spec gives the vehicle on a slide.
pub spec fn Vehicle.outline_on(self, slide: Leg) -> Outline {
  opaque

  if slide.start.facing is some(facing) and @outline.turned(facing) returns pose {
    pose
  } else {
    @outline
  }
}

pub fn Vehicle.arrives_before(self, other: Vehicle) -> Bool {
  (time, other_time) = (@track.first_time(), other.track.first_time())
  time < other_time or (time == other_time and @name < other.name)
}

// The claims about contact use these outlines. Each is the drawing, turned just once.
pub proof fn turning_never_distorts(one: Vehicle, slide: Leg) {
  require track.is_slide(slide, one.track.samples)
  claim if slide.start.facing is some(facing) {
    one.outline_on(slide).is_turned(one.outline, facing)
  } else {
    one.outline_on(slide) == one.outline
  }
}

pub proof fn outline_goes_by_facing(one: Vehicle, leg: Leg, other_leg: Leg) {
  about one.outline_on(leg), one.outline_on(other_leg)
  claim if leg.start.facing == other_leg.start.facing {
    identical(one.outline_on(leg), one.outline_on(other_leg))
  }
}
