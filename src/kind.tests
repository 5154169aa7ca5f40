fn heading(x: Int, y: Int) -> Vector { Vector { x: Whole(x), y: Whole(y) } }

test "the kinds divide at 30 and 150 degrees, on either side" {
  (east, side) = (heading(5, 0), each(1, -1))
  expect classify(east, heading(1, 0)) == :following
  expect classify(east, heading(10_000, side * 5773)) == :following
  expect classify(east, heading(10_000, side * 5774)) == :crossing
  expect classify(east, heading(0, side)) == :crossing
  expect classify(east, heading(-10_000, side * 5774)) == :crossing
  expect classify(east, heading(-10_000, side * 5773)) == :oncoming
  expect classify(east, heading(-1, 0)) == :oncoming
}

expect classify(heading(0, 1), none) == :following
expect classify(none, none) == :following
