// When two outlines share ground, as linear conditions. Two convex shapes overlap unless a line
// along one of their edges separates them, so each edge gives one condition.
part proofs/overlap

import ./hull { after, normal_at }
import ./outline { Outline }
import ./track { Leg }
import ./vector { Arrow, Place, Point, Vector, four_crossings }
import ./whole { Whole }

// The outlines only overlap while `normal` · (second position - first position) <= `limit`.
pub data Wall { normal: Vector, limit: Whole }

// All of the walls between two outlines.
pub type Walls {
  pub readonly list: List<Wall>,
  pub readonly first: ProofOnly<Outline>,
  pub readonly second: ProofOnly<Outline>,
}
  // The outlines overlap, or at least touch, exactly when their positions are within all of them.
  claim every here: Place {
    every there: Place {
      within_walls(@list, here, there) == touching(@first, here, @second, there)
    }
  }

// Stands for `first` * u + `second` * v <= `limit`, where u and v say how far each vehicle is along
// its leg: 0 at the start and 1 at the end.
pub data Condition { first: Whole, second: Whole, limit: Whole }

// How far `there` is beyond `here` in a direction, multiplied by both of their scales.
pub spec fn lead(direction: Vector, here: Place, there: Place) -> Int {
  direction.toward(there) * here.scale - direction.toward(here) * there.scale
}

pub spec fn Wall.holds(self, here: Place, there: Place) -> Bool {
  lead(@normal, here, there) <= @limit.value() * here.scale * there.scale
}

pub spec fn within_walls(walls: [Wall], here: Place, there: Place) -> Bool {
  every wall in walls { wall.holds(here, there) }
}

// Two convex shapes touch unless, in some direction, all of one lies beyond all of the other.
pub spec fn touching(one: Outline, here: Place, other: Outline, there: Place) -> Bool {
  opaque

  every direction: Vector {
    any a in one.corners {
      any b in other.corners {
        lead(direction, here, there)
          <= (direction.along(a) - direction.along(b)) * here.scale * there.scale
      }
    }
  }
}

pub fn walls_between(first: Outline, second: Outline) -> Walls {
  claim identical(result.first, first) and identical(result.second, second)

  normals = first.normals() + second.normals().map(normal => normal.reversed())
  list = walls_facing(normals, first, second)
  prove every here: Place {
    every there: Place {
      within_walls(list, here, there) == touching(first, here, second, there)
    }
  } by {
    walls_are_exact(list, first, here, second, there)
  }

  Walls { list, first: proof_only(first), second: proof_only(second) }
}

// Each wall rests on a corner of each outline, which is next to the one before if their normals
// are.
fn walls_facing(normals: [Vector], first: Outline, second: Outline) -> List<Wall> {
  claim result.size == normals.size
  claim every at, wall in result { wall.normal == normals[at] and wall.is_tight(first, second) }

  var walls = List<Wall>(), ours = 0, theirs = 0
  walls.reserve(normals.size)
  for normal in normals {
    ours = first.find_farthest(normal, guess: ours)
    theirs = second.find_farthest(normal.reversed(), guess: theirs)
    limit = normal.reach(first.corners[ours]).minus(normal.reach(second.corners[theirs]))
    walls.push(Wall { normal, limit })
  }

  walls
}

pub fn Wall.condition(self, first: Leg, second: Leg) -> Condition {
  claim result.first.value() == @normal.along(first.start.place) - @normal.along(first.end.place)
  claim result.second.value() == @normal.along(second.end.place) - @normal.along(second.start.place)
  claim result.limit.value()
    == @limit.value() + @normal.along(first.start.place) - @normal.along(second.start.place)

  Condition {
    first: @normal.dot(first.step()).negated(),
    second: @normal.dot(second.step()),
    limit: @limit.minus(@normal.dot(first.start.place.to(second.start.place))),
  }
}
