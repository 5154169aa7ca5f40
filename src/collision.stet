// Contact, and the time to collision. Both ask where two vehicles are at the same moment.
part proofs/collision

import ./close_call { CloseCall, Margin, Span }
import ./fraction { Fraction, at_most, gap, greatest, least }
import ./outline { Outline }
import ./overlap { Wall, Walls, touching, within_walls }
import ./track { Leg }
import ./whole { Whole }

// Stands for `rate` * time <= `limit`.
data TimeBound { rate: Whole, limit: Whole }

spec fn TimeBound.allows(self, time: Fraction) -> Bool {
  @rate.value() * time.top.value() <= @limit.value() * time.bottom.value()
}

// Puts both vehicles on one clock. A leg's progress is (time - start) / step time, which carries on
// past 1 if the vehicle holds its course.
fn on_one_clock(wall: Wall, first: Leg, second: Leg) -> TimeBound {
  claim every time: Fraction {
    result.allows(time) == wall.holds(first.place_at(time), second.place_at(time))
  } by {
    same_inequality(result, wall, first, second, time)
  }

  condition = wall.condition(first, second)
  first_rate = condition.first.times(second.step_time())
  second_rate = condition.second.times(first.step_time())
  limit = condition.limit.times(first.step_time()).times(second.step_time())
  TimeBound {
    rate: first_rate.plus(second_rate),
    limit: limit
      .plus(first_rate.times(Whole(first.start.time)))
      .plus(second_rate.times(Whole(second.start.time))),
  }
}

// The part of the span that meets the bound, if there is any.
fn narrowed(span: Span, bound: TimeBound) -> Span? {
  claim every time: Fraction {
    (result is some(part) and part.has(time)) == (span.has(time) and bound.allows(time))
  }

  if bound.rate.is_zero() {
    return if bound.limit.is_negative() { none } else { span }
  }

  edge = Fraction(bound.limit, bound.rate)
  if bound.rate.is_positive() {
    if edge.is_below(span.start) { none } else { Span(span.start, least(span.end, edge)) }
  } else {
    if span.end.is_below(edge) { none } else { Span(greatest(span.start, edge), span.end) }
  }
}

// The part of `within` in which the outlines would overlap, if both vehicles held their course.
fn overlap_span(walls: [Wall], first: Leg, second: Leg, within: Span) -> Span? {
  claim every time: Fraction {
    (result is some(part) and part.has(time))
      == (within.has(time) and within_walls(walls, first.place_at(time), second.place_at(time)))
  }

  var span = within
  for at, wall in walls {
    invariant every time: Fraction {
      span.has(time)
        == (within.has(time)
          and within_walls(walls[..at], first.place_at(time), second.place_at(time)))
    }

    span = try narrowed(span, on_one_clock(wall, first, second))
  }

  span
}

pub spec fn share_time(first: Leg, second: Leg) -> Bool {
  max(first.start.time, second.start.time) < min(first.end.time, second.end.time)
}

// Both vehicles are on these legs at `margin.at`, and their outlines would touch `margin.spare`
// later if they held their course. With no time to spare, they're touching already.
pub spec fn is_collision(
  margin: Margin,
  one: Outline,
  first: Leg,
  other: Outline,
  second: Leg,
) -> Bool {
  opaque

  first.has(margin.at)
    and second.has(margin.at)
    and (margin.spare.top.value() == 0 or share_time(first, second))
    and any hit: Fraction {
      margin.ends_at(hit) and touching(one, first.place_at(hit), other, second.place_at(hit))
    }
}

// Finds contact while both vehicles are on these legs, or else a collision that's at most
// `horizon` away. The close call lasts from when the collision is that near until the contact ends,
// or until the predicted collision.
pub fn find(walls: Walls, first: Leg, second: Leg, horizon: Int) -> CloseCall? {
  require horizon >= 0

  // Every moment of contact, or with a collision that near, is in the close call. None has a
  // shorter time to collision than the one that's reported, or the same one earlier.
  claim every margin: Margin {
    if margin.is_within(horizon)
        and is_collision(margin, walls.first, first, walls.second, second) {
      result is some(call) and call.has_collision(margin)
    }
  }

  // What's reported is real.
  claim if result is some(call) {
    call.handover is none
      and call.collision is some(margin)
      and margin.is_within(horizon)
      and is_collision(margin, walls.first, first, walls.second, second)
      and call.span.has(margin.at)
  }

  (start, end) = (max(first.start.time, second.start.time), min(first.end.time, second.end.time))
  if start > end { return none }

  // Legs that only share an instant were never held together, so they predict nothing.
  look_until = if start < end { i128(end) + horizon } else { end }
  shared = Span(Fraction.of(start), Fraction.of(end))
  within = Span(shared.start, Fraction.of(look_until))
  prove every time: Fraction { shared.has(time) == (first.has(time) and second.has(time)) }
  prove every margin: Margin {
    every hit: Fraction {
      if shared.has(margin.at)
          and margin.is_within(horizon)
          and margin.ends_at(hit)
          and (margin.spare.top.value() == 0 or start < end) {
        within.has(hit)
      }
    }
  } by {
    if start < end {
      close_call.ends_in_order(
        margin,
        hit,
        Margin { spare: Fraction.of(horizon), at: shared.end },
        within.end,
      )
    }
  }

  overlap = try overlap_span(walls.list, first, second, within)
  prove overlap.has(overlap.start)
  close_call_for(overlap, shared, horizon)
}

// `shared` is when both vehicles are on their legs, and `overlap` may reach beyond it.
fn close_call_for(overlap: Span, shared: Span, horizon: Int) -> CloseCall {
  proved require horizon >= 0,
    at_most(shared.start, overlap.start),
    gap(shared.end, overlap.start)
      <= horizon * overlap.start.bottom.value() * shared.end.bottom.value()
  claim every margin: Margin {
    every hit: Fraction {
      if shared.has(margin.at)
          and margin.is_within(horizon)
          and margin.ends_at(hit)
          and overlap.has(hit) {
        result.has_collision(margin)
      }
    }
  }

  claim result.handover is none
    and result.collision is some(margin)
    and shared.has(margin.at)
    and result.span.has(margin.at)
    and margin.is_within(horizon)
    and margin.ends_at(overlap.start)
    and (margin.spare.top.value() == 0 or not shared.has(overlap.start))

  earliest = overlap.start.minus(Fraction.of(horizon))
  prove at_most(earliest, overlap.start)
  prove at_most(earliest, shared.end)
  prove every margin: Margin {
    every hit: Fraction {
      if margin.is_within(horizon) and margin.ends_at(hit) and at_most(overlap.start, hit) {
        at_most(earliest, margin.at)
          and at_most(margin.at, hit)
          and (margin.spare.top.value() > 0 or at_most(hit, margin.at))
      }
    }
  } by {
    close_call.ends_in_order(
      margin,
      hit,
      Margin { spare: Fraction.of(horizon), at: earliest },
      overlap.start,
    )
  }

  warning = greatest(shared.start, earliest)
  if shared.end.is_below(overlap.start) {
    nearest = Margin { spare: overlap.start.minus(shared.end), at: shared.end }
    prove every margin: Margin {
      every hit: Fraction {
        if shared.has(margin.at) and margin.ends_at(hit) and overlap.has(hit) {
          nearest.is_as_narrow(margin)
        }
      }
    } by {
      close_call.ends_in_order(margin, hit, nearest, overlap.start)
    }

    return CloseCall { span: Span(warning, overlap.start), collision: nearest }
  }

  CloseCall {
    span: Span(warning, least(overlap.end, shared.end)),
    collision: Margin { spare: Fraction.of(0), at: overlap.start },
  }
}
