// Why three turns at each corner are enough to show that a ring is convex.
part of outline

// Twice the triangle's area, which is negative if its corners run clockwise.
spec fn area(a: Point, b: Point, c: Point) -> Int {
  opaque

  a.arrow_to(b).cross(a.arrow_to(c))
}

spec fn fans_out(corners: [Point], count: Int) -> Bool {
  count <= corners.size and every at in 2..count {
    area(corners[at - 2], corners[at - 1], corners[at]) > 0
      and area(corners[0], corners[at - 1], corners[at]) > 0
      and area(corners[0], corners[1], corners[at]) > 0
  }
}

proof fn rotates(a: Point, b: Point, c: Point) {
  claim area(a, b, c) == area(b, c, a) and area(a, b, c) == area(c, a, b)
}

// Seen from the apex, four points run counterclockwise. Five of their six triangles tell the sixth.
proof fn seen_from(apex: Point, a: Point, b: Point, c: Point, d: Point) {
  require area(apex, a, b) > 0, area(apex, b, c) > 0, area(apex, c, d) > 0, area(apex, a, d) > 0
  claim (area(apex, a, c) > 0) == (area(apex, b, d) > 0)

  vector.four_crossings(apex.arrow_to(a), apex.arrow_to(b), apex.arrow_to(c), apex.arrow_to(d))
}

proof fn in_order_from_first(corners: [Point], i: Int, j: Int) {
  require fans_out(corners, corners.size), 0 < i < j < corners.size
  decreases j
  claim area(corners[0], corners[i], corners[j]) > 0

  if i > 1 and i + 1 < j {
    in_order_from_first(corners, i, j - 1)
    seen_from(corners[0], corners[1], corners[i], corners[j - 1], corners[j])
  }
}

proof fn in_order(corners: [Point], i: Int, j: Int, k: Int) {
  require fans_out(corners, corners.size), 0 <= i < j < k < corners.size
  decreases k - i
  claim area(corners[i], corners[j], corners[k]) > 0

  in_order_from_first(corners, j, k)
  if i > 0 and i + 2 < k {
    (first, early, apex, late) = (corners[0], corners[i], corners[j], corners[k])
    in_order_from_first(corners, i, j)
    if j + 1 < k {
      in_order(corners, i, j, k - 1)
      in_order(corners, j, k - 1, k)
      rotates(first, apex, corners[k - 1])
      seen_from(apex, corners[k - 1], late, first, early)
    } else {
      in_order(corners, i, j - 1, j)
      seen_from(apex, late, first, early, corners[j - 1])
    }
  }
}

proof fn a_fan_is_convex(corners: [Point]) {
  require fans_out(corners, corners.size), corners.size >= 3
  claim is_convex(corners)

  prove every at in 0..corners.size {
    every other in 0..corners.size {
      if other != at and other != after(at, corners.size) {
        beyond_edge(corners, at, corners[other]) < 0
      }
    }
  } by {
    next = after(at, corners.size)
    rotates(corners[at], corners[next], corners[other])
    if next == 0 {
      in_order(corners, 0, other, at)
    } else if other < at {
      in_order(corners, other, at, next)
    } else {
      in_order(corners, at, next, other)
    }
  }
}
