// How two vehicles met, by the angle between their directions of travel.
import ./vector { Vector }
import ./whole { Whole }

pub type Kind = following | crossing | oncoming

// Under 30 degrees is following, and over 150 is oncoming. No two whole-number vectors make exactly
// those angles. A vehicle with no heading is met like one stopped in a queue.
pub fn classify(first: Vector?, second: Vector?) -> Kind {
  (some(a), some(b)) = (first, second) else return :following

  // The tangent of the angle is across / along, and tan² 30° is 1/3.
  (along, across) = (a.dot(b), a.cross(b))
  is_shallow = across.times(across).times(Whole(3)).is_below(along.times(along))
  if not is_shallow { :crossing } else if along.is_positive() { :following } else { :oncoming }
}
