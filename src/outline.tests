import random
import ./helpers { on_ellipse, points }

test "corners may be in any order, repeated, or along an edge" {
  square = points([(0, 0), (2, 0), (2, 2), (0, 2)])
  expect Outline.drawn(square).corners == square
  expect Outline.drawn(square.reversed()).corners == square
  expect Outline.drawn(points([(2, 2), (0, 0), (0, 1), (0, 2), (1, 0), (2, 0), (0, 0)])).corners
    == square
}

test "an outline needs area" {
  expect Outline.drawn([]) fails :no_area
  expect Outline.drawn(points([(1, 1), (1, 1), (1, 1)])) fails :no_area
  expect Outline.drawn(points([(0, 0), (1, 1), (3, 3), (2, 2)])) fails :no_area
}

test "a dent is refused, even one on the diagonal" {
  expect Outline.drawn(points([(0, 0), (4, 0), (3, 2), (4, 4), (0, 4)])) fails :not_convex
  expect Outline.drawn(points([(0, 0), (4, 0), (2, 2), (4, 4), (0, 4)])) fails :not_convex
}

test "an outline may be as large as its numbers" {
  (low, high) = (Int.min_value(), Int.max_value())
  triangle = points([(low, low), (high, low), (low, high)])
  expect Outline.drawn(triangle).corners == triangle
}

fn side(a: Point, b: Point, c: Point) -> Int {
  (b.x - a.x) * (c.y - a.y) - (b.y - a.y) * (c.x - a.x)
}

// A point is on the edge if some line from it to another point has all of the points on one side.
fn is_on_edge(point: Point, all: [Point]) -> Bool {
  all.any(other => other != point and all.all(third => side(point, other, third) >= 0))
}

fn is_flat(all: [Point]) -> Bool { all.all(a => all.all(b => all.all(c => side(a, b, c) == 0))) }

fn expect_only_convex_accepted(chosen: [Point]) {
  if is_flat(chosen) {
    expect Outline.drawn(chosen) fails :no_area
  } else if not chosen.all(point => is_on_edge(point, chosen)) {
    expect Outline.drawn(chosen) fails :not_convex
  } else {
    corners = Outline.drawn(chosen).corners
    for at, corner in corners {
      next = corners[(at + 1) % corners.size]
      expect corner != next and chosen.all(point => side(corner, next, point) >= 0)
    }
  }
}

// Each bit of `members` stands for a point of a grid that's 4 by 3.
fn on_grid(members: Int) -> List<Point> {
  var chosen = List<Point>()
  for at in 0..12 {
    if (members >> at) % 2 == 1 { chosen.push(Point { x: at % 4, y: at / 4 }) }
  }

  chosen
}

test "of all the sets of points on a small grid, just the convex ones are accepted" {
  for members in 0..1 << 12 { expect_only_convex_accepted(on_grid(members)) }
}

test "points near a circle are accepted just if none makes a dent" (seed: u64) {
  var rng = random.new(seed)
  for _ in 0..20 {
    radius = 3 + rng.below(1 << rng.below(12))
    chosen = List.filled_by(
      3 + rng.below(20),
      _ => on_ellipse(radius, radius, F64(rng.below(360)).to_radians()),
    )
    expect_only_convex_accepted(points(chosen))
  }
}

test "the check of the edges refuses a corner that was left out, and a point beyond an edge's end" {
  pentagon = points([(-1, 3), (0, 0), (4, 0), (5, 3), (2, 5)])
  expect is_ring_around(pentagon, pentagon.sorted())
  expect not is_ring_around(pentagon[..4], pentagon.sorted())
  expect not is_ring_around(pentagon, points([(0, 0), (5, 0)]))
}

test "a hull leaves out a dent, and a point along an edge" {
  square = points([(0, 0), (4, 0), (4, 4), (0, 4)])
  expect Outline.around(points([(3, 2), (0, 1), (4, 4)]) + square) == Outline.drawn(square)
}

test "each set of points on a small grid has the hull that its outermost points make" {
  for members in 0..1 << 12 {
    chosen = on_grid(members)
    if is_flat(chosen) {
      expect Outline.around(chosen) fails :no_area
    } else {
      expect Outline.around(chosen)
        == Outline.drawn(chosen.filter(point => is_on_edge(point, chosen)))
    }
  }
}
