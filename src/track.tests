import ./helpers { FacingRow, leg, toward, track_of, turning_track }

test "samples are sorted, and steady motion becomes one leg" {
  expect track_of([(30, 6, 5), (0, 0, 0), (10, 2, 0), (25, 5, 0), (10, 2, 0)]).legs
    == [leg((0, 0, 0), (25, 5, 0)), leg((25, 5, 0), (30, 6, 5))]
}

test "a change of speed starts a new leg" {
  expect track_of([(0, 0, 0), (10, 2, 2), (20, 6, 6)]).legs.size == 2
}

expect track_of([(7, 1, 2)]).legs == [leg((7, 1, 2), (7, 1, 2))]
expect track_of([(7, 1, 2), (0, 0, 0), (7, 1, 3)]) fails TwoPlacesAtOnce { time: 7 }

fn leg_times(rows: [FacingRow]) -> List<(Int, Int)> {
  turning_track(rows).legs.map(it => (it.start.time, it.end.time))
}

test "a turn starts a new leg, even at the last sample, and a longer facing isn't a turn" {
  expect leg_times([(0, 0, 0, 1, 1), (1, 1, 0, 7, 7), (2, 2, 0, 1, 1)]) == [(0, 2)]
  expect leg_times([(0, 0, 0, 1, 1), (1, 1, 0, 0, 1), (2, 2, 0, 0, 1)]) == [(0, 1), (1, 2)]
  expect leg_times([(0, 0, 0, 1, 1), (1, 1, 0, 1, 1), (2, 2, 0, 0, 1)]) == [(0, 2), (2, 2)]
}

test "a vehicle faces as its latest sample does" {
  track = turning_track([(0, 0, 0, 1, 0), (2, 0, 0, 0, 1), (4, 0, 0, -1, 0)])
  expect track.facing_at(Fraction.of(each(0, 1))) == toward(1, 0)
  expect track.facing_at(Fraction.of(each(2, 3))) == toward(0, 1)
  expect track.facing_at(Fraction.of(4)) == toward(-1, 0)
}

expect leg_times([(7, 0, 0, 1, 1), (7, 0, 0, 7, 7)]) == [(7, 7)]
expect turning_track([(7, 0, 0, 1, 1), (7, 0, 0, -1, -1)]) fails TwoFacingsAtOnce { time: 7 }

expect turning_track([(7, 0, 0, 1, 1), (7, 0, 0, 0, 1), (7, 5, 0, 1, 1)]) fails TwoPlacesAtOnce {
  time: 7,
}
