import ./helpers { Row, track_of, turning_track }

// The span is given in thirds of a unit of time.
fn is_fast(route: Track, speed: Speed, start: Int, end: Int) -> Bool {
  (from, until) = (Fraction(Whole(start), Whole(3)), Fraction(Whole(end), Whole(3)))
  if until.is_below(from) { panic("a span doesn't end before it starts") }
  Pace(route, speed).is_fast_during(Span(from, until))
}

test "speed goes by the straight distance, and an equal one isn't slower" {
  route = track_of([(0, 0, 0), (5000, each(3000, -3000), each(4000, -4000))])
  expect is_fast(route, 1000, 1, 2)
  expect not is_fast(route, 1001, 1, 2)
}

test "a slide counts if it only meets the start or the end of the span" {
  route = track_of([(0, 0, 0), (10, 50, 0), (20, 51, 0), (30, 51, 0), (40, 51, 50)])
  expect not is_fast(route, 5000, 31, 89)
  expect is_fast(route, 5000, 30, 89)
  expect is_fast(route, 5000, 31, 90)
}

test "a vehicle has no speed before its first sample or after its last" {
  route = track_of([(0, 0, 0), (10, 50, 0)])
  expect not is_fast(route, 1, -9, -1) and not is_fast(route, 1, 31, 39)
  expect is_fast(route, 1, -9, 39)
}

test "a lone sample has no speed, and turning adds none" {
  expect not is_fast(track_of([(1, 70, 70)]), 1, 0, 9)
  expect not is_fast(turning_track([(0, 5, 5, 1, 0), (1, 5, 5, 0, 1), (2, 5, 5, -1, 0)]), 1, 0, 9)
}

test "speeds are exact at the ends of the 64-bit range" {
  (least, most) = (Int.min_value(), Int.max_value())
  expect is_fast(track_of([(0, least, least), (1, most, most)]), most, 0, 0)
  expect is_fast(track_of([(0, 0, 0), (1000, most, 0)]), most, 0, 0)

  // A float would round this distance up to `most`.
  expect not is_fast(track_of([(0, 0, 0), (1000, most - 1, 4_000_000_000)]), most, 0, 0)

  rows: List<Row> = [(least, least, 0), (most, most, 0)]
  expect is_fast(track_of(rows), 1000, 0, 0) and not is_fast(track_of(rows), 1001, 0, 0)
}
