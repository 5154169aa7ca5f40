import ./helpers { leg, outline_of, square, track_of, vehicle_of }

// Around a slide from one time, x and y to another.
fn box(from: helpers.Row, to: helpers.Row) -> Bounds {
  slide = leg(from, to)
  box_at(slide.start).union(box_at(slide.end))
}

test "the ground covers the outline, and lasts for the delay" {
  boxes = DelayBoxes(
    vehicle_of(outline_of([(-1, 0), (3, 0), (0, 2)]), track_of([(0, 0, 0), (3, 10, -10)])),
    5,
  )
  expect boxes.ground(boxes.path.whole()) == Bounds {
    x: Extent { low: -1, high: 13 },
    y: Extent { low: -10, high: 2 },
    time: Extent { low: 0, high: 8 },
  }
}

test "the largest outline with the longest delay doesn't overflow" {
  (low, high) = (Int.min_value(), Int.max_value())
  huge = outline_of([(low, low), (high, low), (low, high)])
  boxes =
    DelayBoxes(vehicle_of(each(huge, square()), track_of([(0, low, high), (1, high, low)])), high)
  ground = boxes.ground(boxes.path.whole())
  expect ground.x == Extent { low, high } and ground.y == ground.x and ground.time.high == high
}

test "the worst case spans both boxes, with the wait between them as its delay" {
  (start, wait) = each((14, 4), (10, 0), (5, 0))
  call = worst_case(box((start, 0, 0), (20, 0, 0)), box((2, 0, 0), (10, 0, 0)))
  expect call.span == Span(Fraction.of(2), Fraction.of(20))
  expect call.handover?.delay == Margin { spare: Fraction.of(wait), at: Fraction.of(2) }
}
