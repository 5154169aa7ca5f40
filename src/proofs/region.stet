// Why cutting a region loses nothing that meets the condition, and keeps nothing else.
//
// The corners run counterclockwise, so the ring goes out over the cutting line at one end of the
// stretch that they share, and comes back in at the other. Both ends become corners.
part of region

spec fn Line.turn_to(self, other: Line) -> Int { @first * other.second - @second * other.first }

spec fn Line.has_direction(self) -> Bool { @first != 0 or @second != 0 }

// Positive if `to` is farther along the line than `from`, going with its allowed side on the left.
spec fn Line.advance(self, from: Spot, to: Spot) -> Int {
  @first * (to.second * from.scale - from.second * to.scale)
    - @second * (to.first * from.scale - from.first * to.scale)
}

spec fn Line.leads(self, from: Spot, to: Spot) -> Bool {
  @has_direction() and @excess(from) == 0 and @excess(to) == 0 and @advance(from, to) >= 0
}

spec fn sign(number: Int) -> Int {
  if number > 0 { 1 } else if number < 0 { -1 } else { 0 }
}

// Along one line, another's excess only rises or only falls.
proof fn is_monotonic(along: Line, from: Spot, to: Spot, other: Line) {
  require along.leads(from, to)

  (turn, before, later) = (along.turn_to(other), other.excess(from), other.excess(to))
  claim if turn >= 0 or along.advance(from, to) == 0 { sign(before) <= sign(later) }
  claim if turn <= 0 or along.advance(from, to) == 0 { sign(before) >= sign(later) }
  claim if turn != 0 and along.advance(from, to) > 0 { before != 0 or later != 0 }

  length = along.first * along.first + along.second * along.second
  rise = later * from.scale - before * to.scale
  prove length > 0
  prove rise * length == turn * along.advance(from, to)
}

proof fn is_between(along: Line, from: Spot, middle: Spot, to: Spot, half: Half) {
  require along.leads(from, middle), along.leads(middle, to), half.has(from), half.has(to)
  claim half.has(middle)

  is_monotonic(along, from, middle, half.main)
  is_monotonic(along, middle, to, half.main)
  is_monotonic(along, from, middle, half.tiebreak)
  is_monotonic(along, middle, to, half.tiebreak)
}

spec fn Corner.leads_to(self, spot: Spot) -> Bool {
  opaque

  line_of(@onward).leads(@point.spot(), spot)
}

spec fn is_fence(corners: [Corner], fence: Line) -> Bool {
  every corner in corners { fence.excess(corner.point.spot()) <= 0 }
}

// Each corner's line leads to the next corner, and has all of them on its allowed side.
spec fn is_ring(corners: [Corner]) -> Bool {
  opaque

  every at, corner in corners {
    corner.leads_to(corners[after(at, corners.size)].point.spot())
      and is_fence(corners, line_of(corner.onward))
  }
}

spec fn holds(corners: [Corner], spot: Spot) -> Bool { surround(points_of(corners), spot) }

proof fn stays_in_half(corners: [Corner], half: Half, spot: Spot) {
  claim if holds(corners, spot) and every corner in corners { half.has(corner.point.spot()) } {
    half.has(spot)
  }
}

proof fn holds_its_corner(corners: [Corner], at: Int) {
  require 0 <= at < corners.size
  claim holds(corners, corners[at].point.spot())
}

proof fn stays_inside(corners: [Corner], fence: Line, spot: Spot) {
  claim if holds(corners, spot) and is_fence(corners, fence) { fence.excess(spot) <= 0 }

  stays_in_half(corners, Half { main: fence, tiebreak: fence }, spot)
}

proof fn stays_outside(corners: [Corner], fence: Line, spot: Spot) {
  claim if holds(corners, spot)
      and every corner in corners { fence.excess(corner.point.spot()) > 0 } {
    fence.excess(spot) > 0
  }

  flipped = Line { first: -fence.first, second: -fence.second, limit: -fence.limit }
  half = Half { main: flipped, tiebreak: Line { first: 0, second: 0, limit: -1 } }
  prove every any_spot: Spot { half.has(any_spot) == (fence.excess(any_spot) > 0) }
}

// The ends of the stretch of the cutting line that's in the polygon.
spec fn is_exit(corners: [Corner], cut: Line, end: Spot) -> Bool {
  opaque

  every spot: Spot {
    if holds(corners, spot) and cut.excess(spot) == 0 { cut.leads(end, spot) }
  }
}

spec fn is_entry(corners: [Corner], cut: Line, end: Spot) -> Bool {
  opaque

  every spot: Spot {
    if holds(corners, spot) and cut.excess(spot) == 0 { cut.leads(spot, end) }
  }
}

spec fn excess_at(corners: [Corner], cut: Line, at: Int) -> Int {
  require 0 <= at < corners.size

  cut.excess(corners[at].point.spot())
}

// The edge from this corner goes out over the cutting line, or comes back in.
spec fn crosses(corners: [Corner], cut: Line, at: Int) -> Bool {
  require 0 <= at < corners.size

  (excess_at(corners, cut, at) > 0) != (excess_at(corners, cut, after(at, corners.size)) > 0)
}

proof fn crossing_is_on_edge(edge: Line, from: Spot, to: Spot, cut: Line, meeting: Spot) {
  require edge.leads(from, to), (cut.excess(from) > 0) != (cut.excess(to) > 0)
  require edge.excess(meeting) == 0, cut.excess(meeting) == 0
  claim edge.leads(from, meeting) and edge.leads(meeting, to)
  claim sign(edge.turn_to(cut)) == if cut.excess(to) > 0 { 1 } else { -1 }

  is_monotonic(edge, from, to, cut)
  if edge.advance(from, meeting) < 0 { is_monotonic(edge, meeting, from, cut) }
  if edge.advance(meeting, to) < 0 { is_monotonic(edge, to, meeting, cut) }
}

proof fn crossing_bounds_the_cut(edge: Line, cut: Line, meeting: Spot, spot: Spot) {
  require edge.excess(meeting) == 0, cut.excess(meeting) == 0, edge.turn_to(cut) != 0
  require edge.excess(spot) <= 0, cut.excess(spot) == 0
  claim if edge.turn_to(cut) > 0 { cut.leads(meeting, spot) } else { cut.leads(spot, meeting) }

  if cut.advance(meeting, spot) >= 0 {
    is_monotonic(cut, meeting, spot, edge)
  } else {
    is_monotonic(cut, spot, meeting, edge)
  }
}

proof fn crossing_is_an_end(corners: [Corner], cut: Line, at: Int, meeting: Spot) {
  require is_ring(corners), 0 <= at < corners.size, crosses(corners, cut, at)

  (edge, next) = (line_of(corners[at].onward), corners[after(at, corners.size)].point.spot())

  require edge.excess(meeting) == 0, cut.excess(meeting) == 0

  claim holds(corners, meeting) and corners[at].leads_to(meeting) and edge.leads(meeting, next)
  claim if cut.excess(next) > 0 {
    is_exit(corners, cut, meeting)
  } else {
    is_entry(corners, cut, meeting)
  }

  from = corners[at].point.spot()
  crossing_is_on_edge(edge, from, next, cut, meeting)
  prove every half: Half {
    if every point in points_of(corners) { half.has(point.spot()) } { half.has(meeting) }
  } by {
    is_between(edge, from, meeting, next, half)
  }

  prove every spot: Spot {
    if holds(corners, spot) and cut.excess(spot) == 0 {
      if cut.excess(next) > 0 { cut.leads(meeting, spot) } else { cut.leads(spot, meeting) }
    }
  } by {
    stays_inside(corners, edge, spot)
    crossing_bounds_the_cut(edge, cut, meeting, spot)
  }
}

// Each corner that's kept is in the old polygon and meets the condition, and its line is a fence.
spec fn are_sound(corners: [Corner], cut: Line, kept: [Corner]) -> Bool {
  every corner in kept {
    holds(corners, corner.point.spot())
      and cut.excess(corner.point.spot()) <= 0
      and (line_of(corner.onward) == cut or is_fence(corners, line_of(corner.onward)))
  }
}

// They form a chain, which can go on to the corner at `upcoming` or to where the ring comes back.
spec fn are_linked(corners: [Corner], cut: Line, upcoming: Int, kept: [Corner]) -> Bool {
  require 0 <= upcoming < corners.size, kept.size > 0

  last = kept[kept.size - 1]
  every at in 1..kept.size { kept[at - 1].leads_to(kept[at].point.spot()) }
    and if excess_at(corners, cut, 0) <= 0 {
      kept[0].point.spot() == corners[0].point.spot()
    } else {
      cut.excess(kept[0].point.spot()) == 0
    }
    and if excess_at(corners, cut, upcoming) <= 0 {
      last.leads_to(corners[upcoming].point.spot())
    } else {
      line_of(last.onward) == cut and is_exit(corners, cut, last.point.spot())
    }
}

// What's wanted of this corner and its edge has been kept.
spec fn is_served(corners: [Corner], cut: Line, at: Int, kept: [Corner]) -> Bool {
  require 0 <= at < corners.size

  (here, next) = (excess_at(corners, cut, at), excess_at(corners, cut, after(at, corners.size)))
  (here > 0 or any corner in kept { corner.point.spot() == corners[at].point.spot() })
    and if here <= 0 and next > 0 {
      any corner in kept { is_exit(corners, cut, corner.point.spot()) }
    }
    and if here > 0 and next < 0 {
      any corner in kept { is_entry(corners, cut, corner.point.spot()) }
    }
}

spec fn is_cut_up_to(corners: [Corner], cut: Line, done: Int, kept: [Corner]) -> Bool {
  opaque

  upcoming = if done < corners.size { done } else { 0 }
  0 <= done <= corners.size
    and corners.size > 0
    and are_sound(corners, cut, kept)
    and every at in 0..done { is_served(corners, cut, at, kept) }
    and if kept.size > 0 {
      are_linked(corners, cut, upcoming, kept)
    } else {
      done == 0 or (excess_at(corners, cut, 0) > 0 and excess_at(corners, cut, upcoming) >= 0)
    }
    and if done == 0 { kept.size == 0 }
}

// What `keep` makes of one corner and its edge.
spec fn are_pieces(corner: Corner, next: Spot, cut: Line, pieces: [Corner]) -> Bool {
  (here, there, edge) = (cut.excess(corner.point.spot()), cut.excess(next), line_of(corner.onward))
  if here > 0 and there >= 0 { return pieces.size == 0 }
  if here <= 0 and there <= 0 { return pieces.size == 1 and identical(pieces[0], corner) }

  last = pieces.last() else return false
  pieces.size == (if here < 0 { 2 } else { 1 })
    and if here < 0 { identical(pieces[0], corner) }
    and if here == 0 {
      last.point.spot() == corner.point.spot()
    } else {
      edge.excess(last.point.spot()) == 0
    }
    and cut.excess(last.point.spot()) == 0
    and line_of(last.onward) == if there > 0 { cut } else { edge }
}

proof fn cut_one_more(corners: [Corner], cut: Line, at: Int, earlier: [Corner], kept: [Corner]) {
  require is_ring(corners), 0 <= at < corners.size, is_cut_up_to(corners, cut, at, earlier)

  next = after(at, corners.size)

  require earlier.size <= kept.size, identical(kept[..earlier.size], earlier)
  require are_pieces(corners[at], corners[next].point.spot(), cut, kept[earlier.size..])

  claim is_cut_up_to(corners, cut, at + 1, kept)

  prove corners[at].leads_to(corners[next].point.spot())
    and is_fence(corners, line_of(corners[at].onward))
  holds_its_corner(corners, at)
  if crosses(corners, cut, at) and kept.size > earlier.size {
    crossing_is_an_end(corners, cut, at, kept[kept.size - 1].point.spot())
  }

  prove if kept.size > 0 { are_linked(corners, cut, next, kept) }
}

// Going round from a corner on one side of the cut to one on the other, some edge crosses it.
spec fn next_crossing(corners: [Corner], cut: Line, from: Int, to: Int) -> Int {
  require 0 <= from < corners.size, 0 <= to < corners.size
  require (excess_at(corners, cut, from) > 0) != (excess_at(corners, cut, to) > 0)
  decreases if from <= to { to - from } else { to - from + corners.size }
  claim 0 <= result < corners.size and crosses(corners, cut, result)
  claim (excess_at(corners, cut, result) > 0) == (excess_at(corners, cut, from) > 0)

  if crosses(corners, cut, from) {
    from
  } else {
    next_crossing(corners, cut, after(from, corners.size), to)
  }
}

proof fn cut_is_kept(
  corners: [Corner],
  cut: Line,
  kept: [Corner],
  outside: Int,
  spot: Spot,
  half: Half,
) {
  require is_ring(corners), is_cut_up_to(corners, cut, corners.size, kept)
  require 0 <= outside < corners.size, excess_at(corners, cut, outside) > 0
  require holds(corners, spot), cut.excess(spot) == 0
  require every corner in kept { half.has(corner.point.spot()) }
  claim half.has(spot)

  stays_outside(corners, cut, spot)
  if corners.find_where(corner => cut.excess(corner.point.spot()) <= 0) is some(inside) {
    (out, back) =
      (next_crossing(corners, cut, inside, outside), next_crossing(corners, cut, outside, inside))
    landing = after(back, corners.size)
    prove corners[back].leads_to(corners[landing].point.spot())
    if excess_at(corners, cut, landing) == 0 {
      crossing_is_an_end(corners, cut, back, corners[landing].point.spot())
    }

    prove every exit in kept {
      every entry in kept {
        if is_exit(corners, cut, exit.point.spot()) and is_entry(corners, cut, entry.point.spot()) {
          half.has(spot)
        }
      }
    } by {
      is_between(cut, exit.point.spot(), spot, entry.point.spot(), half)
    }
  }
}

// A spot on the way from `a` to `b`.
spec fn mix(a: Spot, a_weight: Int, b: Spot, b_weight: Int) -> Spot {
  require a_weight > 0, b_weight >= 0

  Spot {
    first: a.first * a_weight + b.first * b_weight,
    second: a.second * a_weight + b.second * b_weight,
    scale: a.scale * a_weight + b.scale * b_weight,
  }
}

proof fn mix_agrees(a: Spot, a_weight: Int, b: Spot, b_weight: Int, half: Half) {
  require a_weight > 0, b_weight >= 0, half.has(a) == half.has(b)

  mixed = mix(a, a_weight, b, b_weight)
  claim half.has(mixed) == half.has(a)

  signs.weighted_sum(
    half.main.excess(mixed),
    1,
    half.main.excess(a),
    a_weight,
    half.main.excess(b),
    b_weight,
  )
  signs.weighted_sum(
    half.tiebreak.excess(mixed),
    1,
    half.tiebreak.excess(a),
    a_weight,
    half.tiebreak.excess(b),
    b_weight,
  )
}

// If the spot were out of the half, so would an old corner be, and a spot between them on the cut.
proof fn nothing_is_lost(corners: [Corner], cut: Line, kept: [Corner], spot: Spot, half: Half) {
  require is_ring(corners), is_cut_up_to(corners, cut, corners.size, kept)
  require holds(corners, spot), cut.excess(spot) <= 0
  require every corner in kept { half.has(corner.point.spot()) }
  claim half.has(spot)

  if not half.has(spot)
      and corners.find_where(corner => not half.has(corner.point.spot())) is some(lost) {
    far = corners[lost].point.spot()
    between = mix(spot, cut.excess(far), far, -cut.excess(spot))
    prove every other: Half {
      if every point in points_of(corners) { other.has(point.spot()) } { other.has(between) }
    } by {
      mix_agrees(spot, cut.excess(far), far, -cut.excess(spot), other)
    }

    // So the spot on the cut is out of the half, though both ends of the cut are in it.
    mix_agrees(spot, cut.excess(far), far, -cut.excess(spot), half)
    cut_is_kept(corners, cut, kept, lost, between, half)
  }
}

proof fn cut_is_exact(corners: [Corner], cut: Line, kept: [Corner]) {
  require is_ring(corners), is_cut_up_to(corners, cut, corners.size, kept)
  claim is_ring(kept)
  claim every spot: Spot {
    holds(kept, spot) == (holds(corners, spot) and cut.excess(spot) <= 0)
  }

  prove are_sound(corners, cut, kept)
  prove every corner in kept {
    every other in kept { line_of(corner.onward).excess(other.point.spot()) <= 0 }
  } by {
    stays_inside(corners, line_of(corner.onward), other.point.spot())
  }

  prove every spot: Spot {
    if holds(corners, spot) and cut.excess(spot) <= 0 { holds(kept, spot) }
  } by {
    prove every half: Half {
      if every point in points_of(kept) { half.has(point.spot()) } { half.has(spot) }
    } by {
      nothing_is_lost(corners, cut, kept, spot, half)
    }
  }
}

spec fn unit(first: Int, second: Int) -> Spot { Spot { first, second, scale: 1 } }

proof fn fills_the_square(points: [Progress], spot: Spot) {
  require points.size == 4, points[0].spot() == unit(0, 0), points[1].spot() == unit(1, 0)
  require points[2].spot() == unit(1, 1), points[3].spot() == unit(0, 1)

  is_in = 0 <= spot.first <= spot.scale and 0 <= spot.second <= spot.scale
  claim surround(points, spot) == is_in

  if is_in {
    // It's between a spot on the bottom edge and one on the top.
    (low, high) = (Spot { ..spot, second: 0 }, Spot { ..spot, second: spot.scale })
    prove every half: Half {
      if every point in points { half.has(point.spot()) } { half.has(spot) }
    } by {
      prove half.has(points[0].spot()),
        half.has(points[1].spot()),
        half.has(points[2].spot()),
        half.has(points[3].spot())
      is_between(Line { first: 0, second: -1, limit: 0 }, unit(0, 0), low, unit(1, 0), half)
      is_between(Line { first: 0, second: 1, limit: 1 }, unit(1, 1), high, unit(0, 1), half)
      is_between(Line { first: spot.scale, second: 0, limit: spot.first }, low, spot, high, half)
    }
  } else {
    fence = if spot.first < 0 {
      Line { first: -1, second: 0, limit: 0 }
    } else if spot.second < 0 {
      Line { first: 0, second: -1, limit: 0 }
    } else if spot.first > spot.scale {
      Line { first: 1, second: 0, limit: 1 }
    } else {
      Line { first: 0, second: 1, limit: 1 }
    }

    half = Half { main: fence, tiebreak: fence }
    prove every point in points { half.has(point.spot()) }
    prove not half.has(spot)
  }
}

pub proof fn nothing_is_surrounded(points: [Progress]) {
  require points.size == 0
  claim every spot: Spot { not surround(points, spot) }

  never_met = Line { first: 0, second: 0, limit: -1 }
  prove every spot: Spot { not surround(points, spot) } by {
    prove not Half { main: never_met, tiebreak: never_met }.has(spot)
  }
}
