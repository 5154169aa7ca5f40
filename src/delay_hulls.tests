import random

import ./box_tree { PairWalk }
import ./delay_boxes { DelayBoxes }
import ./helpers { outline_of, track_of, turning_track, vehicle_of }

// Whether a line parts the whole of two tracks.
fn are_wholly_parted(one: Vehicle, other: Vehicle) -> Bool {
  (ours, theirs) = (DelayBoxes(one, 0), DelayBoxes(other, 0))
  are_parted(DelayHulls(one), DelayHulls(other), PairWalk(ours.path, theirs.path).stretches())
}

test "diamonds are parted until their sides can touch" {
  diamond = outline_of([(10, 0), (0, 10), (-10, 0), (0, -10)])
  ours = vehicle_of(diamond, track_of([(0, 0, 0), (9, 1, 1)]))
  expect are_wholly_parted(ours, vehicle_of(diamond, track_of([(0, 12, 11), (9, 13, 13)])))
  expect not are_wholly_parted(ours, vehicle_of(diamond, track_of([(0, 11, 11), (9, 13, 13)])))
}

test "two vehicles at one position are parted if their outlines are" {
  route = track_of([(0, 5, 5)])
  ours = vehicle_of(outline_of([(0, 0), (9, 1), (8, 1)]), route)
  expect are_wholly_parted(ours, vehicle_of(outline_of([(0, 1), (9, 2), (8, 2)]), route))
  expect not are_wholly_parted(ours, ours)
}

// A wedge that wavers and turns somewhere near the origin.
fn restless(edit rng: random.Rng) -> Vehicle {
  (x, y, wedge) = (rng.below(20), rng.below(20), outline_of([(-3, -2), (5, 0), (-2, 2)]))
  rows = List.filled_by(
    1 + rng.below(1 + rng.below(40)),
    at => (at, x + rng.below(4), y + rng.below(4), rng.below(5) - 2, 1 + rng.below(2)),
  )

  if rng.below(2) == 0 { return vehicle_of(wedge, turning_track(rows)) }
  vehicle_of(wedge, track_of(rows.map(row => (row.0, row.1, row.2))))
}

// Around any of its outlines at any of its positions.
fn all_ground(one: Vehicle) -> Outline {
  var places = Set<Point>(), corners = Set<Point>()
  for at, leg in one.track.legs {
    places.extend([leg.start.place, leg.end.place])
    corners.extend(one.outline_of(at).corners)
  }

  sums = places.keys().flat_map(a => corners.map(b => Point { x: a.x + b.x, y: a.y + b.y }))
  Outline.around(sums)
}

test "a line is found whenever there is one, and only then" (seed: u64) {
  var rng = random.new(seed)
  for _ in 0..10 {
    (one, other) = (restless(edit rng), restless(edit rng))
    walls = overlap.walls_between(all_ground(one), all_ground(other))
    expect are_wholly_parted(one, other) == walls.list.any(wall => wall.limit.is_negative())
  }
}
