import random
import ./helpers { points }

test "a hull may be a point or a line" {
  expect Hull(points([(3, 4), (3, 4), (3, 4)])).corners == points([(3, 4)])
  expect Hull(points([(2, 2), (5, 5), (0, 0), (1, 1)])).corners == points([(0, 0), (5, 5)])
}

test "each level of a tree has the hulls of just its own stretches" (seed: u64) {
  var rng = random.new(seed)
  spread = 1 + rng.below(30)
  all = List.filled_by(1 + rng.below(40), _ => Point { x: rng.below(spread), y: rng.below(30) })
  tree = HullTree(all.map(point => Hull([point])))
  expect tree.levels[tree.levels.size - 1].size == 1
  for level, hulls in tree.levels {
    expect hulls == all.chunks(1 << level).map(stretch => Hull(stretch))
  }
}

test "no point is farther than a hull's farthest, at any size" (
  first: Point,
  rest: List<Point>,
  from: Point,
  to: Point,
) {
  (all, direction) = ([first] + rest, from.to(to))
  farthest = Hull(all).farthest(direction)
  expect all.has(farthest)
  expect all.all(point => not direction.dot(farthest.to(point)).is_positive())
}
