// Why the corners of the shared region have the shortest delay. Each pair of times on the two legs
// is a spot in the square of their progress, where times, delays and walls are all linear.
part of handover

// A vehicle's time at a spot is this line's excess there, divided by the spot's scale.
spec fn clock(first: Leg, second: Leg, role: Role) -> Line {
  if role is :first {
    Line { first: first.end.time - first.start.time, second: 0, limit: -first.start.time }
  } else {
    Line { first: 0, second: second.end.time - second.start.time, limit: -second.start.time }
  }
}

spec fn follower(leader: Role) -> Role {
  if leader is :first { :second } else { :first }
}

// The same for the follower's time less the leader's.
spec fn delay(first: Leg, second: Leg, leader: Role) -> Line {
  (from, to) = (clock(first, second, leader), clock(first, second, follower(leader)))
  Line {
    first: to.first - from.first,
    second: to.second - from.second,
    limit: to.limit - from.limit,
  }
}

spec fn reads(line: Line, spot: Spot, value: Fraction) -> Bool {
  opaque

  line.excess(spot) * value.bottom.value() == value.top.value() * spot.scale
}

spec fn wall_line(wall: Wall, first: Leg, second: Leg) -> Line {
  (a, b) = (wall.normal.along(first.start.place), wall.normal.along(second.start.place))
  Line {
    first: a - wall.normal.along(first.end.place),
    second: wall.normal.along(second.end.place) - b,
    limit: wall.limit.value() + a - b,
  }
}

spec fn meets(spot: Spot, walls: [Wall], first: Leg, second: Leg) -> Bool {
  0 <= spot.first <= spot.scale
    and 0 <= spot.second <= spot.scale
    and every wall in walls { wall_line(wall, first, second).excess(spot) <= 0 }
}

spec fn is_shared(
  spot: Spot,
  walls: [Wall],
  first: Leg,
  second: Leg,
  leader: Role,
  max_delay: Int,
) -> Bool {
  meets(spot, walls, first, second)
    and 0 <= delay(first, second, leader).excess(spot) <= max_delay * spot.scale
}

// The handover and the arrival are those of this spot.
spec fn is_at(handover: Handover, arrived: Fraction, spot: Spot, first: Leg, second: Leg) -> Bool {
  handover.delay.ends_at(arrived)
    and reads(clock(first, second, handover.leader), spot, handover.delay.at)
    and reads(clock(first, second, follower(handover.leader)), spot, arrived)
}

spec fn is_call_at(call: CloseCall, spot: Spot, first: Leg, second: Leg, leader: Role) -> Bool {
  opaque

  call.collision is none
    and call.handover is some(handover)
    and handover.leader == leader
    and call.span.start == handover.delay.at
    and is_at(handover, call.span.end, spot, first, second)
}

// It includes the call at each of the points, and has the handover of one of them.
spec fn sums_up(
  found: CloseCall,
  points: [Progress],
  first: Leg,
  second: Leg,
  leader: Role,
) -> Bool {
  found.collision is none
    and every point in points {
      any call: CloseCall {
        is_call_at(call, point.spot(), first, second, leader) and found.includes(call)
      }
    }
    and any point in points {
      any call: CloseCall {
        is_call_at(call, point.spot(), first, second, leader)
          and found.includes(call)
          and found.handover == call.handover
      }
    }
}

proof fn delay_is_read(
  handover: Handover,
  arrived: Fraction,
  spot: Spot,
  first: Leg,
  second: Leg,
  max_delay: Int,
) {
  require is_at(handover, arrived, spot, first, second)

  (margin, line) = (handover.delay, delay(first, second, handover.leader))
  claim reads(line, spot, margin.spare)
  claim (margin.spare.top.value() >= 0) == (line.excess(spot) >= 0)
  claim margin.is_within(max_delay) == (0 <= line.excess(spot) <= max_delay * spot.scale)

  prove line.excess(spot)
    == clock(first, second, follower(handover.leader)).excess(spot)
      - clock(first, second, handover.leader).excess(spot)
  prove line.excess(spot) * arrived.bottom.value() * margin.at.bottom.value()
    == gap(margin.at, arrived) * spot.scale

  // Without this step, the limit needs a long search.
  prove (max_delay * spot.scale - line.excess(spot)) * margin.spare.bottom.value()
    == (max_delay * margin.spare.bottom.value() - margin.spare.top.value()) * spot.scale
}

// At this time, the vehicle is `part` / `scale` of the way along its leg.
spec fn is_along(leg: Leg, part: Int, scale: Int, time: Fraction) -> Bool {
  opaque

  (leg.start.time * scale + (leg.end.time - leg.start.time) * part) * time.bottom.value()
    == time.top.value() * scale
}

proof fn place_is_linear(leg: Leg, part: Int, scale: Int, time: Fraction, direction: Vector) {
  require scale > 0, is_along(leg, part, scale, time)

  (from, to, place) =
    (direction.along(leg.start.place), direction.along(leg.end.place), leg.place_at(time))
  claim direction.toward(place) * scale == (from * scale + (to - from) * part) * place.scale
}

proof fn same_wall(
  wall: Wall,
  spot: Spot,
  first: Leg,
  first_time: Fraction,
  second: Leg,
  second_time: Fraction,
) {
  require is_along(first, spot.first, spot.scale, first_time),
    is_along(second, spot.second, spot.scale, second_time)

  (here, there) = (first.place_at(first_time), second.place_at(second_time))
  claim wall.holds(here, there) == (wall_line(wall, first, second).excess(spot) <= 0)

  place_is_linear(first, spot.first, spot.scale, first_time, wall.normal)

  // And likewise for the other vehicle.
  place_is_linear(second, spot.second, spot.scale, second_time, wall.normal)
  prove (overlap.lead(wall.normal, here, there) - wall.limit.value() * here.scale * there.scale)
      * spot.scale
    == wall_line(wall, first, second).excess(spot) * here.scale * there.scale
}

proof fn is_shared_if_real(
  handover: Handover,
  arrived: Fraction,
  spot: Spot,
  walls: Walls,
  first: Leg,
  second: Leg,
  max_delay: Int,
) {
  require is_at(handover, arrived, spot, first, second), meets(spot, [], first, second)
  claim is_shared(spot, walls.list, first, second, handover.leader, max_delay)
    == (handover.delay.is_within(max_delay)
      and is_handover(handover, arrived, walls.first, first, walls.second, second))

  left = handover.delay.at
  (first_time, second_time) = if handover.leader is :first {
    (left, arrived)
  } else {
    (arrived, left)
  }

  (here, there) = (first.place_at(first_time), second.place_at(second_time))
  prove is_along(first, spot.first, spot.scale, first_time),
    is_along(second, spot.second, spot.scale, second_time)
  is_on_leg(first, spot.first, spot.scale, first_time)

  // And likewise for the other vehicle.
  is_on_leg(second, spot.second, spot.scale, second_time)
  delay_is_read(handover, arrived, spot, first, second, max_delay)
  prove every wall in walls.list {
    wall.holds(here, there) == (wall_line(wall, first, second).excess(spot) <= 0)
  } by {
    same_wall(wall, spot, first, first_time, second, second_time)
  }

  prove within_walls(walls.list, here, there) == meets(spot, walls.list, first, second)
}

proof fn is_on_leg(leg: Leg, part: Int, scale: Int, time: Fraction) {
  require scale > 0, 0 <= part <= scale, is_along(leg, part, scale, time)
  claim leg.has(time)
}

spec fn spot_at(first: Leg, first_time: Fraction, second: Leg, second_time: Fraction) -> Spot {
  require first.has(first_time), second.has(second_time)
  claim meets(result, [], first, second)
  claim is_along(first, result.first, result.scale, first_time),
    is_along(second, result.second, result.scale, second_time)

  (first_scale, second_scale) =
    (first.place_at(first_time).scale, second.place_at(second_time).scale)
  Spot {
    first: (first_time.top.value() - first.start.time * first_time.bottom.value()) * second_scale,
    second: (second_time.top.value() - second.start.time * second_time.bottom.value())
      * first_scale,
    scale: first_scale * second_scale,
  }
}

// Its excess is what the line reads less the bound, times `sign` and something positive.
spec fn against(line: Line, bound: Fraction, sign: Int) -> Line {
  Line {
    first: sign * line.first * bound.bottom.value(),
    second: sign * line.second * bound.bottom.value(),
    limit: sign * (line.limit * bound.bottom.value() + bound.top.value()),
  }
}

proof fn compares(line: Line, spot: Spot, value: Fraction, bound: Fraction) {
  require reads(line, spot, value)
  claim (against(line, bound, 1).excess(spot) <= 0) == at_most(value, bound)
  claim (against(line, bound, -1).excess(spot) <= 0) == at_most(bound, value)
  claim (against(line, bound, -1).excess(spot) >= 0) == at_most(value, bound)

  prove against(line, bound, 1).excess(spot) * value.bottom.value()
    == gap(bound, value) * spot.scale
  prove against(line, bound, -1).excess(spot) == -against(line, bound, 1).excess(spot)
}

// The spots that are left no sooner than the call starts, are reached no later than it ends, and
// have no narrower a delay.
spec fn halves(span: Span, shown: Handover, first: Leg, second: Leg) -> (Half, Half, Half) {
  leaving = clock(first, second, shown.leader)
  from_start = against(leaving, span.start, -1)
  to_end = against(clock(first, second, follower(shown.leader)), span.end, 1)
  (
    Half { main: from_start, tiebreak: from_start },
    Half { main: to_end, tiebreak: to_end },
    Half {
      main: against(delay(first, second, shown.leader), shown.delay.spare, -1),
      tiebreak: against(leaving, shown.delay.at, -1),
    },
  )
}

proof fn halves_say_so(
  span: Span,
  shown: Handover,
  handover: Handover,
  arrived: Fraction,
  spot: Spot,
  first: Leg,
  second: Leg,
) {
  require is_at(handover, arrived, spot, first, second), shown.leader == handover.leader

  all = halves(span, shown, first, second)
  (from_start, to_end, no_narrower) = (all.0, all.1, all.2)
  claim from_start.has(spot) == at_most(span.start, handover.delay.at)
  claim to_end.has(spot) == at_most(arrived, span.end)
  claim no_narrower.has(spot) == shown.is_as_narrow(handover)

  delay_is_read(handover, arrived, spot, first, second, 0)
  compares(clock(first, second, shown.leader), spot, handover.delay.at, span.start)
  compares(clock(first, second, follower(shown.leader)), spot, arrived, span.end)
  compares(delay(first, second, shown.leader), spot, handover.delay.spare, shown.delay.spare)
  compares(clock(first, second, shown.leader), spot, handover.delay.at, shown.delay.at)
}

proof fn corners_bound_the_rest(
  found: CloseCall,
  points: [Progress],
  handover: Handover,
  arrived: Fraction,
  spot: Spot,
  first: Leg,
  second: Leg,
) {
  require sums_up(found, points, first, second, handover.leader), surround(points, spot)
  require is_at(handover, arrived, spot, first, second), at_most(handover.delay.at, arrived)
  claim found.has_handover(handover, arrived)

  if found.handover is some(shown) {
    (from_start, to_end, no_narrower) = halves(found.span, shown, first, second)
    prove every point in points {
      from_start.has(point.spot()) and to_end.has(point.spot()) and no_narrower.has(point.spot())
    } by {
      prove every call: CloseCall {
        if is_call_at(call, point.spot(), first, second, handover.leader) and found.includes(call) {
          from_start.has(point.spot())
            and to_end.has(point.spot())
            and no_narrower.has(point.spot())
        }
      } by {
        if call.handover is some(own) {
          halves_say_so(found.span, shown, own, call.span.end, point.spot(), first, second)
        }
      }
    }

    halves_say_so(found.span, shown, handover, arrived, spot, first, second)
  }
}

proof fn corners_settle_it(
  found: CloseCall?,
  points: [Progress],
  walls: Walls,
  first: Leg,
  second: Leg,
  leader: Role,
  max_delay: Int,
) {
  require every spot: Spot {
    surround(points, spot) == is_shared(spot, walls.list, first, second, leader, max_delay)
  }

  require if found is some(call) {
    sums_up(call, points, first, second, leader)
  } else {
    points.size == 0
  }

  claim every handover: Handover {
    every arrived: Fraction {
      if handover.leader == leader
          and handover.delay.is_within(max_delay)
          and is_handover(handover, arrived, walls.first, first, walls.second, second) {
        found is some(call) and call.has_handover(handover, arrived)
      }
    }
  } by {
    left = handover.delay.at
    spot = if leader is :first {
      spot_at(first, left, second, arrived)
    } else {
      spot_at(first, arrived, second, left)
    }

    prove is_at(handover, arrived, spot, first, second)
    is_shared_if_real(handover, arrived, spot, walls, first, second, max_delay)
    if found is some(whole) {
      corners_bound_the_rest(whole, points, handover, arrived, spot, first, second)
    } else {
      nothing_is_surrounded(points)
    }
  }

  claim if found is some(call) {
    call.handover is some(handover)
      and handover.leader == leader
      and handover.delay.is_within(max_delay)
      and any arrived: Fraction {
        is_handover(handover, arrived, walls.first, first, walls.second, second)
          and call.has_handover(handover, arrived)
      }
  }

  if found is some(whole) {
    prove every point in points {
      every call: CloseCall {
        if is_call_at(call, point.spot(), first, second, leader) {
          call.handover is some(own)
            and own.delay.is_within(max_delay)
            and is_handover(own, call.span.end, walls.first, first, walls.second, second)
            and whole.has_handover(own, call.span.end)
        }
      }
    } by {
      if call.handover is some(its) {
        is_shared_if_real(its, call.span.end, point.spot(), walls, first, second, max_delay)
        corners_bound_the_rest(whole, points, its, call.span.end, point.spot(), first, second)
      }
    }
  }
}
