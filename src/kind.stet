// How two vehicles met, by the angle between their directions of travel.
import ./vector { Arrow, Vector }
import ./whole { Whole }

pub type Kind = following | crossing | oncoming

// The angle between them is under 30 degrees, whose cosine squared is 3/4.
pub spec fn are_aligned(a: Arrow, b: Arrow) -> Bool {
  a.dot(b) > 0 and 4 * a.dot(b) * a.dot(b) > 3 * a.dot(a) * b.dot(b)
}

// Under 30 degrees is following, and over 150 is oncoming. No two whole-number vectors make exactly
// those angles. A vehicle with no heading is met like one stopped in a queue.
pub fn classify(first: Vector?, second: Vector?) -> Kind {
  claim if first is some(a) and second is some(b) {
    (result == :following) == are_aligned(a.arrow(), b.arrow())
      and (result == :oncoming) == are_aligned(a.arrow(), b.arrow().reversed())
  } else {
    result == :following
  }

  (some(a), some(b)) = (first, second) else return :following

  // The tangent of the angle is across / along, and tan² 30° is 1/3.
  (along, across) = (a.dot(b), a.cross(b))
  proof lengths_multiply(a.arrow(), b.arrow())
  is_shallow = across.times(across).times(Whole(3)).is_below(along.times(along))
  if not is_shallow { :crossing } else if along.is_positive() { :following } else { :oncoming }
}

proof fn lengths_multiply(a: Arrow, b: Arrow) {
  claim a.dot(a) * b.dot(b) == a.dot(b) * a.dot(b) + a.cross(b) * a.cross(b)
}

// It goes along the road, and strays by at most 1 in 4, which is 14 degrees.
pub spec fn keeps_to(road: Arrow, heading: Arrow) -> Bool {
  road.dot(heading) > 0 and -road.dot(heading) <= 4 * road.cross(heading) <= road.dot(heading)
}

// Two vehicles that keep to one road are never called crossing or oncoming, at any bearing.
pub proof fn one_road_is_following(road: Arrow, first: Vector, second: Vector) {
  (a, b) = (first.arrow(), second.arrow())

  require keeps_to(road, a), keeps_to(road, b)

  claim classify(first, second) == :following

  (ahead, along, across) = (road.dot(a) * road.dot(b), a.dot(b), a.cross(b))
  prove road.dot(road) > 0
  prove along * road.dot(road) == ahead + road.cross(a) * road.cross(b)
  prove across * road.dot(road) == road.dot(a) * road.cross(b) - road.cross(a) * road.dot(b)
  prove along > 0 and -8 * along <= 15 * across <= 8 * along
  prove 3 * across * across < along * along
}
