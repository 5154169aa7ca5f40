import ./helpers { leg, outline_of, square }

test "a box covers the outline, the leg and the course ahead, rounded outward" {
  wedge = outline_of([(-1, 0), (3, 0), (0, 2)])
  expect swept(wedge, leg((0, 0, 0), (3, 10, -10)), ahead: 1) == Bounds {
    x: Extent { low: -1, high: 17 },
    y: Extent { low: -14, high: 2 },
    time: Extent { low: 0, high: 3 },
  }
}

test "the fastest course for the longest time doesn't overflow" {
  (low, high) = (Int.min_value(), Int.max_value())
  huge = outline_of([(low, low), (high, low), (low, high)])
  bounds = swept(each(huge, square()), leg((0, low, high), (1, high, low)), high)
  expect bounds.x == Extent { low, high } and bounds.y == bounds.x
}
