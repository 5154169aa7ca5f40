import random
import ./helpers { on_ellipse, points }
import ./outline { Outline }

test "a hull may be a point or a line" {
  expect Hull(points([(3, 4), (3, 4), (3, 4)])).corners == points([(3, 4)])
  expect Hull(points([(2, 2), (5, 5), (0, 0), (1, 1)])).corners == points([(0, 0), (5, 5)])
}

test "no point is farther than a hull's farthest, at any size" (
  first: Point,
  rest: List<Point>,
  from: Point,
  to: Point,
) {
  (all, direction) = ([first] + rest, from.to(to))
  farthest = Hull(all).farthest(direction)
  expect all.has(farthest)
  expect all.all(point => not direction.dot(farthest.to(point)).is_positive())
}

test "the farthest of many corners is found from any guess, though an edge may face that way" (
  seed: u64,
) {
  var rng = random.new(seed)
  (width, height) = (20 + rng.below(1 << rng.below(40)), 20 + rng.below(5000))
  rim = List.filled_by(
    10 + rng.below(200),
    _ => on_ellipse(width, height, F64(rng.below(3600)) / 573.0),
  )
  shape = Outline.around(points(rim))

  for normal in shape.normals() {
    for direction in [normal, normal.reversed(), normal.turned_right()] {
      found = shape.find_farthest(direction, guess: rng.below(shape.corners.size))
      expect shape.corners.all(
        corner => not direction.dot(shape.corners[found].to(corner)).is_positive()
      )
    }
  }
}

test "the check of a hull refuses a star, a dent and a clockwise ring" {
  pentagon = points([(0, 0), (4, 0), (5, 3), (2, 5), (-1, 3)])
  expect is_convex_ring(pentagon)
  expect not is_convex_ring([0, 2, 4, 1, 3].map(at => pentagon[at]))
  expect not is_convex_ring(pentagon + points([(1, 2)]))
  expect not is_convex_ring(pentagon.reversed())
}
