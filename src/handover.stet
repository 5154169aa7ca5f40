// The delay between one vehicle leaving some ground and the other arriving on it, which traffic
// research calls the post-encroachment time.
part proofs/handover

import ./close_call { CloseCall, Handover, Margin, Role, Span }
import ./fraction { Fraction, at_most, gap }
import ./outline { Outline }
import ./overlap { Condition, Wall, Walls, touching, within_walls }
import ./proofs/signs
import ./region { Half, Line, Progress, Region, Spot, line_of, nothing_is_surrounded, surround }
import ./track { Leg }
import ./vector { Vector }
import ./whole { Whole }

// On these legs, the leader covered some ground at `delay.at` that the other covered at `arrived`.
pub spec fn is_handover(
  handover: Handover,
  arrived: Fraction,
  one: Outline,
  first: Leg,
  other: Outline,
  second: Leg,
) -> Bool {
  opaque

  left = handover.delay.at
  (first_time, second_time) = if handover.leader is :first {
    (left, arrived)
  } else {
    (arrived, left)
  }

  handover.delay.ends_at(arrived)
    and first.has(first_time)
    and second.has(second_time)
    and touching(one, first.place_at(first_time), other, second.place_at(second_time))
}

// Finds the shortest delay, of at most `max_delay`, from when the leader covered some ground on its
// leg to when the other covered it. The close call lasts from the first such leaving to the last
// such arrival.
pub fn find(walls: Walls, first: Leg, second: Leg, leader: Role, max_delay: Int) -> CloseCall? {
  // Every such delay is in the close call. None is shorter than the one that's reported, or the
  // same and earlier.
  claim every handover: Handover {
    every arrived: Fraction {
      if handover.leader == leader
          and handover.delay.is_within(max_delay)
          and is_handover(handover, arrived, walls.first, first, walls.second, second) {
        result is some(call) and call.has_handover(handover, arrived)
      }
    }
  }

  // What's reported is real.
  claim if result is some(call) {
    call.collision is none
      and call.handover is some(handover)
      and handover.leader == leader
      and handover.delay.is_within(max_delay)
      and any arrived: Fraction {
        is_handover(handover, arrived, walls.first, first, walls.second, second)
          and call.has_handover(handover, arrived)
      }
  }

  points = shared_ground(walls, first, second, leader, max_delay)
  var found: CloseCall? = none
  for at, point in points {
    invariant (found is none) == (at == 0)
    invariant if found is some(so_far) { sums_up(so_far, points[..at], first, second, leader) }

    call = call_at(point, first, second, leader)
    if edit found is some(so_far) { so_far.absorb(call) } else { found = call }
  }

  proof corners_settle_it(found, points, walls, first, second, leader, max_delay)
  found
}

// The corners of the region in which the other vehicle is on the leader's ground soon enough.
fn shared_ground(
  walls: Walls,
  first: Leg,
  second: Leg,
  leader: Role,
  max_delay: Int,
) -> List<Progress> {
  claim every spot: Spot {
    surround(result, spot) == is_shared(spot, walls.list, first, second, leader, max_delay)
  }

  (leaving, arriving) = if leader is :first { (first, second) } else { (second, first) }
  proof nothing_is_surrounded([])
  if arriving.end.time < leaving.start.time { return [] }
  if i128(arriving.start.time) - leaving.end.time > max_delay { return [] }

  var region = Region.everything()
  for at, wall in walls.list {
    invariant every spot: Spot {
      region.has(spot) == meets(spot, walls.list[..at], first, second)
    }

    region.keep(wall.condition(first, second))
    if region.is_empty() { return [] }
  }

  (low, high) = if leader is :first { (0, max_delay) } else { (-max_delay, 0) }
  keep_lag(edit region, first, second, low, high)
  region.points()
}

fn call_at(point: Progress, first: Leg, second: Leg, leader: Role) -> CloseCall {
  proved require delay(first, second, leader).excess(point.spot()) >= 0
  claim is_call_at(result, point.spot(), first, second, leader)

  first_time = first.time_at(point.first, point.scale)
  second_time = second.time_at(point.second, point.scale)
  prove reads(clock(first, second, :first), point.spot(), first_time)
  prove reads(clock(first, second, :second), point.spot(), second_time)
  (left, arrived) = if leader is :first {
    (first_time, second_time)
  } else {
    (second_time, first_time)
  }

  margin = Margin { spare: arrived.minus(left), at: left }
  proof delay_is_read(Handover { delay: margin, leader }, arrived, point.spot(), first, second, 0)
  CloseCall { span: Span(left, arrived), handover: Handover { delay: margin, leader } }
}

// Keeps the places where the second vehicle's time is later than the first's by `low` to `high`.
fn keep_lag(edit region: Region, first: Leg, second: Leg, low: Int, high: Int) {
  claim every spot: Spot {
    region.has(spot)
      == ((old region).has(spot)
        and low * spot.scale <= delay(first, second, :first).excess(spot) <= high * spot.scale)
  }

  start_lag = i128(second.start.time) - first.start.time
  region.keep(Condition {
    first: first.duration(),
    second: second.duration().negated(),
    limit: Whole(start_lag - low),
  })

  region.keep(Condition {
    first: first.duration().negated(),
    second: second.duration(),
    limit: Whole(high - start_lag),
  })
}
