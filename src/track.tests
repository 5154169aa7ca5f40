import ./helpers { leg, track_of }

test "samples are sorted, and steady motion becomes one leg" {
  expect track_of([(30, 6, 5), (0, 0, 0), (10, 2, 0), (25, 5, 0), (10, 2, 0)]).legs
    == [leg((0, 0, 0), (25, 5, 0)), leg((25, 5, 0), (30, 6, 5))]
}

test "a change of speed starts a new leg" {
  expect track_of([(0, 0, 0), (10, 2, 2), (20, 6, 6)]).legs.size == 2
}

expect track_of([(7, 1, 2)]).legs == [leg((7, 1, 2), (7, 1, 2))]
expect track_of([(7, 1, 2), (0, 0, 0), (7, 1, 3)]) fails TwoPlacesAtOnce { time: 7 }
