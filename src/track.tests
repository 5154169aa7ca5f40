import ./helpers { leg, track_of }

test "samples are sorted, and steady motion becomes one leg" {
  expect track_of([(30, 6, 5), (0, 0, 0), (10, 2, 0), (25, 5, 0), (10, 2, 0)]).legs
    == [leg((0, 0, 0), (25, 5, 0)), leg((25, 5, 0), (30, 6, 5))]
}

test "a change of speed starts a new leg" {
  expect track_of([(0, 0, 0), (10, 2, 2), (20, 6, 6)]).legs.size == 2
}

expect track_of([(7, 1, 2)]).legs == [leg((7, 1, 2), (7, 1, 2))]
expect track_of([(7, 1, 2), (0, 0, 0), (7, 1, 3)]) fails TwoPlacesAtOnce { time: 7 }

test "a vehicle that's standing keeps its heading" {
  route = track_of([(0, 0, 0), (10, 0, 0), (20, 5, 0), (30, 5, 0), (40, 5, 0), (50, 5, 7)])
  east = Point { x: 5, y: 0 }.vector()
  expect route.heading(Fraction.of(each(0, 10, 15, 20, 35, 40))) == east
  expect route.heading(Fraction.of(each(41, 50))) == Point { x: 0, y: 7 }.vector()
}

test "a vehicle that never moves has no heading" {
  expect track_of([(0, 1, 1), (5, 1, 1), (9, 1, 1)]).heading(Fraction.of(5)) is none
  expect track_of([(0, 1, 1)]).heading(Fraction.of(0)) is none
}
