// Random runs for the program and the model to measure.
import random
import ./helpers { Row }
import ./model { Car }

const shapes: List<List<(Int, Int)>> = [
  [(-1, -1), (1, -1), (1, 1), (-1, 1)],
  [(0, 0), (1, 0), (0, 1)],
  [(0, -2), (3, 1), (2, 2), (-1, -1)],
  [(-2, 0), (-1, -1), (2, -1), (3, 1), (0, 2)],
  [(3, 3), (5, 4), (4, 6)],
]

// It stops, holds its course and turns at random. The larger `range` is, the farther it strays from
// the origin.
fn wander(edit rng: random.Rng, number: Int, start: Int, samples: Int, range: Int) -> Car {
  var rows = List<Row>(), time = start, x = rng.below(13) - 6, y = rng.below(13) - 6
  var wait = 1, dx = 0, dy = 0
  for _ in 0..samples {
    rows.push((time, x, y))
    match rng.below(6) {
      0 => {}
      1 => (dx, dy) = (0, 0)
      else => (wait, dx, dy) =
        (1 + rng.below(4), rng.below(11) - 5 - x / range, rng.below(11) - 5 - y / range)
    }

    (time, x, y) = (time + wait, x + dx, y + dy)
  }

  Car { name: "v{number}", corners: shapes[rng.below(shapes.size)], rows }
}

// A few vehicles on a small patch of ground, so that they often touch, tie, stop and hold course.
pub fn huddle(edit rng: random.Rng, count: Size, max_samples: Int) -> List<Car> {
  List.filled_by(count, number => {
    (start, samples) = (rng.below(8) - 4, 1 + rng.below(max_samples))
    wander(edit rng, number, start, samples, range: 3)
  })
}

// Two vehicles that meet now and then. One has up to 160 samples, and the other the rest of 170.
pub fn long_drives(edit rng: random.Rng) -> List<Car> {
  (samples, range) = (10 + rng.below(151), 3 + rng.below(4))
  start = rng.below(2 * samples) - rng.below(2 * (170 - samples))
  [wander(edit rng, 0, 0, samples, range), wander(edit rng, 1, start, 170 - samples, range)]
}

// A dozen vehicles that come and go, some briefly and some outlasting many others. Their names have
// one digit or two, and are in no order of arrival.
pub fn procession(edit rng: random.Rng) -> List<Car> {
  List.filled_by(12, number => {
    (start, samples) = (rng.below(40) - 20, 1 + rng.below(1 + rng.below(14)))
    wander(edit rng, number, start, samples, range: 3)
  })
}

// Gives most of the cars facings. Some turn at every sample, and others now and then.
pub fn give_facings(edit rng: random.Rng, edit cars: List<Car>) {
  for edit car in cars {
    if rng.below(5) == 0 { continue }

    // Rounding can flatten a smaller outline.
    car.corners =
      car.corners.map(((x, y)) => if car.corners.size == 3 { (2 * x, 2 * y) } else { (x, y) })
    calm = 1 + rng.below(8)
    var facing = any_facing(edit rng)
    for _ in car.rows {
      if rng.below(calm) == 0 { facing = any_facing(edit rng) }
      length = 1 + rng.below(3)
      car.facings.push((facing.0 * length, facing.1 * length))
    }
  }
}

fn any_facing(edit rng: random.Rng) -> (Int, Int) {
  loop {
    facing = (rng.below(7) - 3, rng.below(7) - 3)
    if facing != (0, 0) { return facing }
  }
}
