// When two outlines share ground, as linear conditions. Two convex shapes overlap unless a line
// along one of their edges separates them, so each edge gives one condition.
import ./fraction { Fraction }
import ./outline { Outline }
import ./track { Leg }
import ./vector { Vector }
import ./whole { Whole }

// The outlines only overlap while `normal` · (second position - first position) <= `limit`.
pub data Wall { normal: Vector, limit: Whole }

// Stands for `first` * u + `second` * v <= `limit`, where u and v say how far each vehicle is along
// its leg: 0 at the start and 1 at the end.
pub data Condition { first: Whole, second: Whole, limit: Whole }

// How far the second vehicle's position is beyond the first's at a time, in a direction. It's
// multiplied by `scale`, to keep it whole.
pub spec fn lead(direction: Vector, first: Leg, second: Leg, time: Fraction) -> Int {
  second.place_along(direction, time) * first.exact_step_time()
    - first.place_along(direction, time) * second.exact_step_time()
}

pub spec fn scale(first: Leg, second: Leg, time: Fraction) -> Int {
  first.exact_step_time() * second.exact_step_time() * time.bottom.value()
}

pub spec fn Wall.holds(self, first: Leg, second: Leg, time: Fraction) -> Bool {
  lead(@normal, first, second, time) <= @limit.value() * scale(first, second, time)
}

pub spec fn within_walls(walls: [Wall], first: Leg, second: Leg, time: Fraction) -> Bool {
  every wall in walls { wall.holds(first, second, time) }
}

// Two convex shapes touch unless, in some direction, all of one lies beyond all of the other.
pub spec fn touching(
  one: Outline,
  first: Leg,
  other: Outline,
  second: Leg,
  time: Fraction,
) -> Bool {
  every direction: Vector {
    any a in one.corners {
      any b in other.corners {
        lead(direction, first, second, time)
          <= (direction.along(a) - direction.along(b)) * scale(first, second, time)
      }
    }
  }
}

pub proof fn touching_is_within_walls(
  one: Outline,
  first: Leg,
  other: Outline,
  second: Leg,
  time: Fraction,
) {
  require touching(one, first, other, second, time)
  claim within_walls(walls_between(one, other), first, second, time)
}

// The outlines overlap, or at least touch, exactly when their positions are within all of these.
pub fn walls_between(first: Outline, second: Outline) -> List<Wall> {
  claim every wall in result {
    every a in first.corners {
      every b in second.corners {
        wall.normal.along(a) - wall.normal.along(b) <= wall.limit.value()
      }
    }
  }

  normals = first.normals() + second.normals().map(normal => normal.reversed())
  normals.map(normal => Wall {
    normal,
    limit: first.reach(normal).plus(second.reach(normal.reversed())),
  })
}

pub fn Wall.condition(self, first: Leg, second: Leg) -> Condition {
  claim result.first.value() == @normal.along(first.start.place) - @normal.along(first.end.place)
  claim result.second.value() == @normal.along(second.end.place) - @normal.along(second.start.place)
  claim result.limit.value()
    == @limit.value() + @normal.along(first.start.place) - @normal.along(second.start.place)

  Condition {
    first: @normal.dot(first.step()).negated(),
    second: @normal.dot(second.step()),
    limit: @limit.minus(@normal.dot(first.start.place.to(second.start.place))),
  }
}
