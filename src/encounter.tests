import random
import ./helpers { outline_of, square, track_of, vehicle_of }
import ./overlap { walls_between }
import ./track { Track }

fn random_track(edit rng: random.Rng) -> Track {
  (time, x, y) = (rng.below(4), rng.below(15), rng.below(15))
  track_of([(time, x, y), (time + 1 + rng.below(3), x + rng.below(9) - 4, y + rng.below(9) - 4)])
}

test "two legs that have a close call have boxes that meet" (seed: u64) {
  var rng = random.new(seed)
  wedge = outline_of([(1, 0), (4, 1), (0, 3)])
  walls = walls_between(wedge, square())
  for _ in 0..100 {
    (a, b, limit) = (random_track(edit rng), random_track(edit rng), rng.below(8))
    if collision.find(walls, a.legs[0], b.legs[0], limit) is not none {
      expect box_tree.are_near(
        collision_boxes.around_legs(vehicle_of(wedge, a), limit),
        collision_boxes.around_legs(vehicle_of(square(), b), limit),
      )
    }

    if Role.all.any(
      leader => handover.find(walls, a.legs[0], b.legs[0], leader, limit) is not none
    ) {
      expect DelayBoxes(vehicle_of(wedge, a), limit)
        .is_near(DelayBoxes(vehicle_of(square(), b), limit))
    }
  }
}
