import random
import ./helpers { Row, outline_of, track_of }
import ./model { Car }

// A triangle with a stride of 10.
const wedge: List<(Int, Int)> = [(0, 0), (100, 0), (0, 30)]

// The heading in lowest terms.
fn direction(rows: [Row], time: Fraction, corners: [(Int, Int)] = wedge) -> (Int, Int)? {
  track = track_of(rows)
  found = try Compass(outline_of(corners), track).heading(time)
  (x, y) = (found.x.to_big().to_int(), found.y.to_big().to_int())
  (some(east), some(north)) = (x, y) else panic("the tests' numbers are small")
  common = east.abs().gcd(north.abs())
  (east / common, north / common)
}

test "a vehicle that's standing keeps its heading" {
  rows: List<Row> = [(0, 0, 0), (10, 0, 0), (20, 50, 0), (30, 50, 0), (40, 50, 0), (50, 50, 100)]
  expect direction(rows, Fraction.of(each(0, 10, 15, 20, 35, 40))) == (1, 0)
  expect direction(rows, Fraction.of(each(41, 50))) == (0, 1)
}

test "a vehicle that never moves has no heading" {
  expect direction([(0, 1, 1), (5, 1, 1), (9, 1, 1)], Fraction.of(5)) is none
  expect direction([(0, 1, 1)], Fraction.of(0)) is none
}

test "a heading swings round over the first stride after a turn" {
  rows: List<Row> = [(0, -100, 0), (100, 0, 0), (200, 0, 100)]
  expect direction(rows, Fraction.of(100)) == (1, 0)
  expect direction(rows, Fraction(Whole(201), Whole(2))) == (20, 1)
  expect direction(rows, Fraction.of(109)) == (10, 9)
  expect direction(rows, Fraction.of(110)) == (0, 1)
}

test "a stride is measured from where the vehicle is, and isn't rounded" {
  rows: List<Row> = [(0, 0, 0), (10, 10, 10)]
  expect direction(rows, Fraction.of(each(0, 10))) == (1, 1)
  expect direction(rows, Fraction.of(each(1, 9))) is none
  expect direction(rows, Fraction.of(each(0, 10)), [(0, 0), (30, 0), (0, 101)]) is none
}

// It moves by about a stride now and then, and otherwise wavers or stands.
fn wanderer(edit rng: random.Rng) -> Car {
  var rows = List<Row>(), time = rng.below(9) - 4, x = rng.below(9) - 4, y = rng.below(9) - 4
  calm = 1 + rng.below(60)
  for _ in 0..=rng.below(120) {
    rows.push((time, x + rng.below(2), y + rng.below(2)))
    time += 1 + rng.below(3)
    if rng.below(calm) == 0 { (x, y) = (x + rng.below(9) - 4, y + rng.below(9) - 4) }
  }

  (width, height) = (5 + 5 * rng.below(8), 1 + rng.below(40))
  Car { name: "wanderer", corners: [(-7, 3), (width - 7, 3), (-7, height + 3)], rows }
}

test "headings match the model, at samples and between them" (seed: u64) {
  set_time_limit(120s)
  var rng = random.new(seed)
  car = wanderer(edit rng)
  (first, last) = (car.rows[0].0, car.rows[car.rows.size - 1].0)
  for _ in 0..8 {
    bottom = 1 + rng.below(3)
    top = first * bottom + rng.below((last - first) * bottom + 1)
    expect direction(car.rows, Fraction(Whole(top), Whole(bottom)), car.corners)
      == model.direction(car, top, bottom)
  }
}
