import random
import ./close_call { Role }
import ./collision
import ./handover
import ./helpers { leg, outline_of, square, track_of, vehicle_of }
import ./overlap { walls_between }
import ./track { Track }
import ./trail { Trail }

test "a box covers the outline, the leg and the course ahead, rounded outward" {
  wedge = outline_of([(-1, 0), (3, 0), (0, 2)])
  expect swept(wedge, leg((0, 0, 0), (3, 10, -10)), ahead: 1) == Bounds {
    x: Extent { low: -1, high: 17 },
    y: Extent { low: -14, high: 2 },
    time: Extent { low: 0, high: 3 },
  }
}

test "the fastest course for the longest time doesn't overflow" {
  (low, high) = (Int.min_value(), Int.max_value())
  huge = outline_of([(low, low), (high, low), (low, high)])
  bounds = swept(each(huge, square()), leg((0, low, high), (1, high, low)), high)
  expect bounds.x == Extent { low, high } and bounds.y == bounds.x
}

fn random_track(edit rng: random.Rng) -> Track {
  (time, x, y) = (rng.below(4), rng.below(15), rng.below(15))
  track_of([(time, x, y), (time + 1 + rng.below(3), x + rng.below(9) - 4, y + rng.below(9) - 4)])
}

test "two legs that have a close call have boxes that meet" (seed: u64) {
  var rng = random.new(seed)
  wedge = outline_of([(1, 0), (4, 1), (0, 3)])
  walls = walls_between(wedge, square())
  for _ in 0..100 {
    (a, b, limit) = (random_track(edit rng), random_track(edit rng), rng.below(8))
    if collision.find(walls, a.legs[0], b.legs[0], limit) is not none {
      expect box_tree.are_near(
        around_legs(vehicle_of(wedge, a), limit),
        around_legs(vehicle_of(square(), b), limit),
      )
    }

    if Role.all.any(
      leader => handover.find(walls, a.legs[0], b.legs[0], leader, limit) is not none
    ) {
      expect Trail(vehicle_of(wedge, a), limit).is_near(Trail(vehicle_of(square(), b), limit))
    }
  }
}
