// Random runs for the program and the model to measure.
import random
import ./helpers { Row, on_ellipse, outline_of, rounded, track_of, turning_track }
import ./model { Car }
import ./vehicle { Vehicle }

const shapes: List<List<(Int, Int)>> = [
  [(-1, -1), (1, -1), (1, 1), (-1, 1)],
  [(0, 0), (1, 0), (0, 1)],
  [(0, -2), (3, 1), (2, 2), (-1, -1)],
  [(-2, 0), (-1, -1), (2, -1), (3, 1), (0, 2)],
  [(3, 3), (5, 4), (4, 6)],
]

// It stops, holds its course and turns at random. The larger `range` is, the farther it strays from
// the origin.
fn wander(edit rng: random.Rng, number: Int, start: Int, samples: Int, range: Int) -> Car {
  var rows = List<Row>(), time = start, x = rng.below(13) - 6, y = rng.below(13) - 6
  var wait = 1, dx = 0, dy = 0
  for _ in 0..samples {
    rows.push((time, x, y))
    match rng.below(6) {
      0 => {}
      1 => (dx, dy) = (0, 0)
      else => (wait, dx, dy) =
        (1 + rng.below(4), rng.below(11) - 5 - x / range, rng.below(11) - 5 - y / range)
    }

    (time, x, y) = (time + wait, x + dx, y + dy)
  }

  Car { name: "v{number}", corners: shapes[rng.below(shapes.size)], rows }
}

// A few vehicles on a small patch of ground, so that they often touch, tie, stop and hold course.
pub fn huddle(edit rng: random.Rng, count: Size, max_samples: Int) -> List<Car> {
  List.filled_by(count, number => {
    (start, samples) = (rng.below(8) - 4, 1 + rng.below(max_samples))
    wander(edit rng, number, start, samples, range: 3)
  })
}

// Two vehicles that meet now and then. One has up to 160 samples, and the other the rest of 170.
pub fn long_drives(edit rng: random.Rng) -> List<Car> {
  (samples, range) = (10 + rng.below(151), 3 + rng.below(4))
  start = rng.below(2 * samples) - rng.below(2 * (170 - samples))
  [wander(edit rng, 0, 0, samples, range), wander(edit rng, 1, start, 170 - samples, range)]
}

// A dozen vehicles that come and go, some briefly and some outlasting many others. Their names have
// one digit or two, and are in no order of arrival.
pub fn procession(edit rng: random.Rng) -> List<Car> {
  List.filled_by(12, number => {
    (start, samples) = (rng.below(40) - 20, 1 + rng.below(1 + rng.below(14)))
    wander(edit rng, number, start, samples, range: 3)
  })
}

// Gives most of the cars facings. Some turn at every sample, and others now and then.
pub fn give_facings(edit rng: random.Rng, edit cars: List<Car>) {
  for edit car in cars {
    if rng.below(5) == 0 { continue }

    // Rounding can flatten a smaller outline.
    car.corners =
      car.corners.map(((x, y)) => if car.corners.size == 3 { (2 * x, 2 * y) } else { (x, y) })
    calm = 1 + rng.below(8)
    var facing = any_facing(edit rng)
    for _ in car.rows {
      if rng.below(calm) == 0 { facing = any_facing(edit rng) }
      length = 1 + rng.below(3)
      car.facings.push((facing.0 * length, facing.1 * length))
    }
  }
}

fn any_facing(edit rng: random.Rng) -> (Int, Int) {
  loop {
    facing = (rng.below(7) - 3, rng.below(7) - 3)
    if facing != (0, 0) { return facing }
  }
}

// A straight road through the origin, at a bearing in degrees.
pub fn on_road(bearing: Int, along: Int, across: Int) -> (Int, Int) {
  (cos, sin) = (F64(bearing).to_radians().cos(), F64(bearing).to_radians().sin())
  (x, y) = (F64(along) * cos - F64(across) * sin, F64(along) * sin + F64(across) * cos)
  (rounded(x), rounded(y))
}

fn corners_on_road(bearing: Int, length: Int, width: Int) -> List<(Int, Int)> {
  [(1, 1), (1, -1), (-1, -1), (-1, 1)].map(
    ((along, across)) => on_road(bearing, along * length / 2, across * width / 2)
  )
}

// Anything from a bike to a truck, in millimetres. It drives, creeps and stands by turns, and is at
// the origin at the time `passing`. Each position is off by up to a twentieth of its stride.
pub fn stop_and_go(edit rng: random.Rng, name: Str, bearing: Int, passing: Int) -> Car {
  (length, width) = (1500 + rng.below(10_000), 600 + rng.below(900))
  corners = corners_on_road(bearing, length, width)
  extent = 2 * (corners.map(((x, y)) => max(x, y)).max() else panic("there are four"))
  error = rng.below(extent / 200 + 1)

  var distances: List<Int> = [0], pace = 0
  long_step = rng.below(16)  // This one takes it far enough to have a heading.
  for step in 0..16 {
    if rng.below(3) == 0 { pace = [0, rng.below(100), rng.below(4000)][rng.below(3)] }
    distances.push(distances[step] + if step == long_step { length } else { pace })
  }

  rows = List.filled_by(distances.size, at => {
    (x, y) = on_road(bearing, distances[at] - distances[8], 0)
    (off_x, off_y) = (rng.below(2 * error + 1) - error, rng.below(2 * error + 1) - error)
    (passing + (at - 8) * 500, x + off_x, y + off_y)
  })

  Car { name, corners, rows }
}

// A car that wavers by 1 mm, with a sample every millisecond. `start` is its first time, and how
// far along and across the road it is then. It drives at `pace` for as long as `driving`, and then
// stands. If it's turning, its facing wavers by enough to move its corners. Otherwise it has none.
pub fn densely_sampled(
  edit rng: random.Rng,
  name: Str,
  bearing: Int,
  start: Row,
  pace: Int,
  samples: Size,
  driving: Int = Int.max_value(),
  is_turning: Bool = false,
) -> Car {
  rows = List.filled_by(samples, at => {
    (x, y) = on_road(bearing, start.1 + pace * min(at, driving), start.2)
    (start.0 + at, x + rng.below(2), y + rng.below(2))
  })

  if not is_turning {
    return Car { name, corners: corners_on_road(bearing, 4000, 1800), rows }
  }

  (east, north) = on_road(bearing, 1000, 0)
  facings = List.filled_by(samples, _ => (east + rng.below(2), north + rng.below(2)))
  Car { name, corners: corners_on_road(0, 4000, 1800), rows, facings }
}

// It faces along the road, or that wavers, flips or jumps anywhere. Or else it has no facing.
fn any_facings(edit rng: random.Rng, bearing: Int, count: Size) -> List<(Int, Int)> {
  manner = rng.below(5)
  List.filled_by(if manner == 0 { 0 } else { count }, _ => match manner {
    1 => on_road(bearing, 1_000_000, 0)
    2 => on_road(bearing, 1000, rng.below(3) - 1)
    3 => on_road(bearing + 180 * rng.below(2), 1_000_000, 0)
    else => on_road(rng.below(360), 1_000_000, 0)
  })
}

// How far a point is to the left of the road through the origin.
fn left_of(bearing: Int, x: Int, y: Int) -> F64 {
  F64(y) * F64(bearing).to_radians().cos() - F64(x) * F64(bearing).to_radians().sin()
}

// A car or a walker that wavers and rocks, with a sample every millisecond. It keeps just clear of
// the middle of the road, on the left if `side` is 1, and on the right if it's -1.
pub fn at_the_roadside(edit rng: random.Rng, name: Str, bearing: Int, side: Int, pace: Int) -> Car {
  samples = 3000
  facings = any_facings(edit rng, bearing, samples)
  drawn_at = if facings.is_empty() { bearing } else { 0 }
  corners = if rng.below(2) == 0 {
    corners_on_road(drawn_at, 4000, 1800)
  } else {
    List.filled_by(8, at => on_road(drawn_at + 45 * at, 250, 0))
  }

  var width = 0.0
  for (east, north) in if facings.is_empty() { [(1, 0)] } else { Set.of(facings).keys() } {
    length = F64(east * east + north * north).sqrt()
    for (x, y) in corners {
      left = left_of(bearing, x * east - y * north, x * north + y * east) / length
      width = max(width, -F64(side) * left)
    }
  }

  // Rounding a corner and a position moves them across the road by less than 1.5.
  across = side * rounded((width + 1.5).ceil())
  (start, sway) = (rng.below(2) * rng.below(3000), 2 + rng.below(1 + rng.below(40)))
  rows = List.filled_by(samples, at => {
    (x, y) = on_road(bearing, start + pace * at + rng.below(sway), across)
    (at, x, y)
  })

  Car { name, corners, rows, facings }
}

// An ellipse of 10,000 corners. It stands, and faces any way at each sample.
pub fn round_and_restless(edit rng: random.Rng, name: Str, place: (Int, Int), size: Int) -> Car {
  width = size / (1 + rng.below(3))
  corners = List.filled_by(10_000, at => on_ellipse(size, width, (F64(at) * 0.036).to_radians()))
  facings = List.filled_by(12, _ => on_road(rng.below(360), 1_000_000, 0))
  Car { name, corners, rows: List.filled_by(12, at => (at, place.0, place.1)), facings }
}

// The program's vehicle for a car of the model.
pub fn built(plan: Car) -> Vehicle {
  route = if plan.facings.is_empty() {
    track_of(plan.rows)
  } else {
    turning_track(List.filled_by(plan.rows.size, at => {
      ((time, x, y), (east, north)) = (plan.rows[at], plan.facings[at])
      (time, x, y, east, north)
    }))
  }

  Vehicle(plan.name, outline_of(plan.corners), route)
}

// Its lengths are `space` times as long, and its times `time` times.
pub fn stretched(plan: Car, space: Int, time: Int) -> Car {
  Car {
    name: plan.name,
    corners: plan.corners.map(((x, y)) => (x * space, y * space)),
    rows: plan.rows.map(((t, x, y)) => (t * time, x * space, y * space)),
  }
}
