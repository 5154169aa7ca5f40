// When two outlines share ground, as linear conditions. Two convex shapes overlap unless a line
// along one of their edges separates them, so each edge gives one condition.
import ./outline { Outline }
import ./track { Leg }
import ./vector { Vector }
import ./whole { Whole }

// The outlines only overlap while `normal` · (second position - first position) <= `limit`.
pub data Wall { normal: Vector, limit: Whole }

// Stands for `first` * u + `second` * v <= `limit`, where u and v say how far each vehicle is along
// its leg: 0 at the start and 1 at the end.
pub data Condition { first: Whole, second: Whole, limit: Whole }

// The outlines overlap, or at least touch, exactly when their positions are within all of these.
pub fn walls_between(first: Outline, second: Outline) -> List<Wall> {
  normals = first.normals() + second.normals().map(normal => normal.reversed())
  normals.map(normal => Wall {
    normal,
    limit: first.reach(normal).plus(second.reach(normal.reversed())),
  })
}

pub fn Wall.condition(self, first: Leg, second: Leg) -> Condition {
  Condition {
    first: @normal.dot(first.step()).negated(),
    second: @normal.dot(second.step()),
    limit: @limit.minus(@normal.dot(first.start.place.to(second.start.place))),
  }
}
