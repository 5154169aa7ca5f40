import ./helpers { FacingRow, outline_of, track_of, turning_track }

const car: List<(Int, Int)> = [(-2000, -900), (2000, -900), (2000, 900), (-2000, 900)]

fn turning(corners: [(Int, Int)], rows: [FacingRow]) -> Vehicle {
  Vehicle("car", outline_of(corners), turning_track(rows))
}

fn turned(corners: [(Int, Int)], x: Int, y: Int) -> Outline {
  turning(corners, [(5, 0, 0, x, y)]).outline_of(0)
}

test "an outline turns about the vehicle's position" {
  expect turned([(1, 0), (7, 0), (1, 2)], 0, 1) == outline_of([(0, 1), (0, 7), (-2, 1)])
}

test "a vehicle with no facing keeps its outline" {
  still = Vehicle("car", outline_of(car), track_of([(0, 0, 0), (1, 0, 9), (2, 9, 9)]))
  expect still.outline_of(each(0, 1)) == outline_of(car)
}

test "a dent from rounding is left out" {
  // The second corner turns to (2, 2), which is inside the others.
  expect turned([(0, 0), (3, -1), (7, -2), (3, 9)], 2, 3) == outline_of([(0, 0), (6, 5), (-6, 7)])
}

test "a point along an edge isn't turned, though it would round to outside it" {
  expect turned([(0, 0), (1, 0), (10, 0), (0, 10)], 2, 1) == outline_of([(0, 0), (9, 4), (-4, 9)])
}

test "a thousand turns leave an outline as it was drawn" {
  rows = List.filled_by(1001, at => (at, 0, 0, 1000 - 7 * (at % 250), 13 * (at % 100)))
  expect turning(car, rows).outline_of(1000) == outline_of(car)
}

test "a turn may flatten an outline, or take it past 64 bits" {
  expect turning([(0, 0), (1, 0), (2, 1)], [(0, 0, 0, 1, 0), (5, 0, 0, 1, 2)]) fails BadTurn {
    time: 5,
    flaw: :no_area,
  }

  expect turned([(0, 0), (1, 0), (Int.min_value(), 1)], -1, 0) fails BadTurn {
    time: 5,
    flaw: :too_large,
  }
}
