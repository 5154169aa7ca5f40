// The delay between one vehicle leaving some ground and the other arriving on it, which traffic
// research calls the post-encroachment time.
import ./close_call { CloseCall, Handover, Margin, Role, Span }
import ./overlap { Condition, Walls }
import ./region { Region }
import ./track { Leg }
import ./whole { Whole }

// Finds the shortest delay, of at most `max_delay`, from when the leader covered some ground on its
// leg to when the other covered it. The close call lasts from the first such leaving to the last
// such arrival.
pub fn find(walls: Walls, first: Leg, second: Leg, leader: Role, max_delay: Int) -> CloseCall? {
  (leaving, arriving) = if leader is :first { (first, second) } else { (second, first) }
  if arriving.end.time < leaving.start.time { return none }
  if i128(arriving.start.time) - leaving.end.time > max_delay { return none }

  var region = Region.everything()
  for wall in walls.list {
    region.keep(wall.condition(first, second))
    if region.is_empty() { return none }
  }

  (low, high) = if leader is :first { (0, max_delay) } else { (-max_delay, 0) }
  keep_lag(edit region, first, second, low, high)

  var found: CloseCall? = none
  for point in region.points() {
    first_time = first.time_at(point.first, point.scale)
    second_time = second.time_at(point.second, point.scale)
    (left, arrived) = if leader is :first {
      (first_time, second_time)
    } else {
      (second_time, first_time)
    }

    call = CloseCall {
      span: Span { start: left, end: arrived },
      handover: Handover { delay: Margin { spare: arrived.minus(left), at: left }, leader },
    }

    if edit found is some(so_far) { so_far.absorb(call) } else { found = call }
  }

  found
}

// Keeps the places where the second vehicle's time is later than the first's by `low` to `high`.
fn keep_lag(edit region: Region, first: Leg, second: Leg, low: Int, high: Int) {
  start_lag = i128(second.start.time) - first.start.time
  region.keep(Condition {
    first: first.duration(),
    second: second.duration().negated(),
    limit: Whole(start_lag - low),
  })

  region.keep(Condition {
    first: first.duration().negated(),
    second: second.duration(),
    limit: Whole(high - start_lag),
  })
}
