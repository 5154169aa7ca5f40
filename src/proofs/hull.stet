// Why three turns at each corner are enough to show that a ring is convex, and why a hull leaves
// no point out.
part of hull

// Twice the triangle's area, which is negative if its corners run clockwise.
spec fn area(a: Point, b: Point, c: Point) -> Int {
  opaque

  a.arrow_to(b).cross(a.arrow_to(c))
}

spec fn fans_out(corners: [Point], count: Int) -> Bool {
  count <= corners.size and every at in 2..count {
    area(corners[at - 2], corners[at - 1], corners[at]) > 0
      and area(corners[0], corners[at - 1], corners[at]) > 0
      and area(corners[0], corners[1], corners[at]) > 0
  }
}

proof fn rotates(a: Point, b: Point, c: Point) {
  claim area(a, b, c) == area(b, c, a) and area(a, b, c) == area(c, a, b)
}

// Seen from the apex, four points run counterclockwise. Five of their six triangles tell the sixth.
proof fn seen_from(apex: Point, a: Point, b: Point, c: Point, d: Point) {
  require area(apex, a, b) > 0, area(apex, b, c) > 0, area(apex, c, d) > 0, area(apex, a, d) > 0
  claim (area(apex, a, c) > 0) == (area(apex, b, d) > 0)

  vector.four_crossings(apex.arrow_to(a), apex.arrow_to(b), apex.arrow_to(c), apex.arrow_to(d))
}

proof fn in_order_from_first(corners: [Point], i: Int, j: Int) {
  require fans_out(corners, corners.size), 0 < i < j < corners.size
  decreases j
  claim area(corners[0], corners[i], corners[j]) > 0

  if i > 1 and i + 1 < j {
    in_order_from_first(corners, i, j - 1)
    seen_from(corners[0], corners[1], corners[i], corners[j - 1], corners[j])
  }
}

proof fn in_order(corners: [Point], i: Int, j: Int, k: Int) {
  require fans_out(corners, corners.size), 0 <= i < j < k < corners.size
  decreases k - i
  claim area(corners[i], corners[j], corners[k]) > 0

  in_order_from_first(corners, j, k)
  if i > 0 and i + 2 < k {
    (first, early, apex, late) = (corners[0], corners[i], corners[j], corners[k])
    in_order_from_first(corners, i, j)
    if j + 1 < k {
      in_order(corners, i, j, k - 1)
      in_order(corners, j, k - 1, k)
      rotates(first, apex, corners[k - 1])
      seen_from(apex, corners[k - 1], late, first, early)
    } else {
      in_order(corners, i, j - 1, j)
      seen_from(apex, late, first, early, corners[j - 1])
    }
  }
}

proof fn a_fan_is_convex(corners: [Point]) {
  require fans_out(corners, corners.size), corners.size >= 3
  claim is_convex(corners)

  prove every at in 0..corners.size {
    every other in 0..corners.size {
      if other != at and other != after(at, corners.size) {
        beyond_edge(corners, at, corners[other]) < 0
      }
    }
  } by {
    next = after(at, corners.size)
    rotates(corners[at], corners[next], corners[other])
    if next == 0 {
      in_order(corners, 0, other, at)
    } else if other < at {
      in_order(corners, other, at, next)
    } else {
      in_order(corners, at, next, other)
    }
  }
}

// Any other corner is reached by going some way along each of the two edges at the peak.
proof fn a_peak_is_farthest(corners: [Point], behind: Int, at: Int, ahead: Int, direction: Vector) {
  require corners.size >= 3, is_convex(corners), 0 <= behind < corners.size
  require at == after(behind, corners.size), ahead == after(at, corners.size)
  require direction.along(corners[behind]) <= direction.along(corners[at])
  require direction.along(corners[ahead]) <= direction.along(corners[at])
  claim is_farthest(corners, corners[at], direction)

  prove every other in 0..corners.size {
    direction.along(corners[other]) <= direction.along(corners[at])
  } by {
    is_below_peak(corners[behind], corners[at], corners[ahead], corners[other], direction)
  }
}

proof fn is_below_peak(behind: Point, peak: Point, ahead: Point, other: Point, direction: Vector) {
  require area(peak, ahead, behind) > 0,
    area(peak, other, behind) >= 0,
    area(peak, ahead, other) >= 0
  require direction.along(behind) <= direction.along(peak)
  require direction.along(ahead) <= direction.along(peak)
  claim direction.along(other) <= direction.along(peak)

  top = direction.along(peak)
  signs.weighted_sum(
    direction.along(other) - top,
    area(peak, ahead, behind),
    direction.along(ahead) - top,
    area(peak, other, behind),
    direction.along(behind) - top,
    area(peak, ahead, other),
  )
}

// The lower side of a hull runs forward through the sorted points, and the upper side runs back.
spec fn precedes(a: Point, b: Point, facing_up: Bool) -> Bool {
  (low, high) = if facing_up { (b, a) } else { (a, b) }
  low.x < high.x or (low.x == high.x and low.y < high.y)
}

spec fn is_ordered(points: [Point], facing_up: Bool) -> Bool {
  every later in 0..points.size {
    every at in 0..later { precedes(points[at], points[later], facing_up) }
  }
}

// The way is made of the first `count` points, and none of those sticks out on its side.
spec fn goes_around(way: [Point], points: [Point], count: Int) -> Bool {
  opaque

  0 <= count <= points.size
    and every kept in way {
      any at in 0..count { points[at] == kept }
    }
    and every direction: Vector {
      if is_ordered(points, direction.y.value() > 0) {
        is_ordered(way, direction.y.value() > 0)
          and every at in 0..count { is_within(points[at], way, direction) }
      }
    }
}

spec fn is_side_of(way: [Point], points: [Point]) -> Bool {
  way.size >= 2
    and points.size >= 2
    and way[0] == points[0]
    and way[way.size - 1] == points[points.size - 1]
    and goes_around(way, points, points.size)
}

proof fn a_dent_is_within(a: Point, b: Point, c: Point, direction: Vector) {
  y = direction.y.value()

  require precedes(a, b, y > 0), precedes(b, c, y > 0), area(a, b, c) <= 0

  claim direction.along(b) <= direction.along(a) or direction.along(b) <= direction.along(c)

  (rise, fall) = (direction.along(b) - direction.along(a), direction.along(b) - direction.along(c))
  prove rise * (c.x - b.x) + fall * (b.x - a.x) == -y * area(a, b, c)
}

proof fn drop_dent(way: [Point], next: Point, points: [Point], count: Int) {
  require way.size >= 2, area(way[way.size - 2], way[way.size - 1], next) <= 0
  require goes_around(way + [next], points, count)

  (longer, shorter) = (way + [next], way[..way.size - 1] + [next])
  claim goes_around(shorter, points, count)

  prove every direction: Vector {
    if is_ordered(longer, direction.y.value() > 0) {
      is_ordered(shorter, direction.y.value() > 0)
        and every corner in longer { is_within(corner, shorter, direction) }
    }
  } by {
    a_dent_is_within(way[way.size - 2], way[way.size - 1], next, direction)
  }
}

proof fn two_sides_make_a_hull(
  corners: [Point],
  lower: [Point],
  upper: [Point],
  forward: [Point],
  backward: [Point],
) {
  require is_ordered(forward, false), backward == forward.reversed()
  require is_side_of(lower, forward), is_side_of(upper, backward)
  require corners == lower[..lower.size - 1] + upper[..upper.size - 1]
  claim every corner in corners { forward.has(corner) }
  claim every direction: Vector {
    every point in forward { is_within(point, corners, direction) }
  }

  prove is_ordered(backward, true)
}
