// Contact, and the time to collision. Both ask where two vehicles are at the same moment.
part proofs/collision

import ./close_call { CloseCall, Margin, Span }
import ./fraction { Fraction, at_most, greatest, least }
import ./outline { Outline }
import ./overlap { Wall, touching, walls_between, within_walls }
import ./track { Leg }
import ./whole { Whole }

// Stands for `rate` * time <= `limit`.
data TimeBound { rate: Whole, limit: Whole }

spec fn TimeBound.allows(self, time: Fraction) -> Bool {
  @rate.value() * time.top.value() <= @limit.value() * time.bottom.value()
}

// Puts both vehicles on one clock. A leg's progress is (time - start) / step time, which carries on
// past 1 if the vehicle holds its course.
fn on_one_clock(wall: Wall, first: Leg, second: Leg) -> TimeBound {
  claim every time: Fraction {
    result.allows(time) == wall.holds(first.place_at(time), second.place_at(time))
  } by {
    same_inequality(result, wall, first, second, time)
  }

  condition = wall.condition(first, second)
  first_rate = condition.first.times(second.step_time())
  second_rate = condition.second.times(first.step_time())
  limit = condition.limit.times(first.step_time()).times(second.step_time())
  TimeBound {
    rate: first_rate.plus(second_rate),
    limit: limit
      .plus(first_rate.times(Whole(first.start.time)))
      .plus(second_rate.times(Whole(second.start.time))),
  }
}

// The part of the span that meets the bound, if there is any.
fn narrowed(span: Span, bound: TimeBound) -> Span? {
  claim every time: Fraction {
    (result is some(part) and part.has(time)) == (span.has(time) and bound.allows(time))
  }

  claim if at_most(span.start, span.end) and result is some(part) { at_most(part.start, part.end) }

  if bound.rate.is_zero() {
    return if bound.limit.is_negative() { none } else { span }
  }

  edge = Fraction(bound.limit, bound.rate)
  if bound.rate.is_positive() {
    if edge.is_below(span.start) { none } else { Span { ..span, end: least(span.end, edge) } }
  } else {
    if span.end.is_below(edge) { none } else { Span { ..span, start: greatest(span.start, edge) } }
  }
}

// The part of `within` in which the outlines would overlap, if both vehicles held their course.
fn overlap_span(walls: [Wall], first: Leg, second: Leg, within: Span) -> Span? {
  claim every time: Fraction {
    (result is some(part) and part.has(time))
      == (within.has(time) and within_walls(walls, first.place_at(time), second.place_at(time)))
  }

  claim if at_most(within.start, within.end) and result is some(part) {
    at_most(part.start, part.end)
  }

  var span = within
  for at, wall in walls {
    invariant every time: Fraction {
      span.has(time)
        == (within.has(time)
          and within_walls(walls[..at], first.place_at(time), second.place_at(time)))
    }

    span = try narrowed(span, on_one_clock(wall, first, second))
  }

  span
}

spec fn share_time(first: Leg, second: Leg) -> Bool {
  max(first.start.time, second.start.time) < min(first.end.time, second.end.time)
}

// The time from one moment to another, multiplied by both of their denominators.
spec fn gap(from: Fraction, to: Fraction) -> Int {
  to.top.value() * from.bottom.value() - from.top.value() * to.bottom.value()
}

spec fn is_ahead(hit: Fraction, now: Fraction, horizon: Int) -> Bool {
  at_most(now, hit) and gap(now, hit) <= horizon * hit.bottom.value() * now.bottom.value()
}

spec fn is_gap(from: Fraction, to: Fraction, length: Fraction) -> Bool {
  gap(from, to) * length.bottom.value()
    == length.top.value() * to.bottom.value() * from.bottom.value()
}

spec fn is_gap_at_least(from: Fraction, to: Fraction, length: Fraction) -> Bool {
  gap(from, to) * length.bottom.value()
    >= length.top.value() * to.bottom.value() * from.bottom.value()
}

// Finds contact while both vehicles are on these legs, or else a collision that's at most
// `horizon` away. The close call lasts from when the collision is that near until the contact ends,
// or until the predicted collision.
pub fn find(walls: [Wall], first: Leg, second: Leg, horizon: Int) -> CloseCall? {
  require horizon >= 0

  // Every moment of overlap is in the close call, which reports contact no later than that.
  claim every time: Fraction {
    if first.has(time)
        and second.has(time)
        and within_walls(walls, first.place_at(time), second.place_at(time)) {
      result is some(call)
        and call.span.has(time)
        and call.contact() is some(contact)
        and at_most(contact, time)
    }
  }

  // No moment on these legs has a shorter time to collision than the one that's reported.
  claim every now: Fraction {
    every hit: Fraction {
      if share_time(first, second)
          and first.has(now)
          and second.has(now)
          and is_ahead(hit, now, horizon)
          and within_walls(walls, first.place_at(hit), second.place_at(hit)) {
        result is some(call)
          and call.collision is some(margin)
          and is_gap_at_least(now, hit, margin.spare)
      }
    }
  }

  // What's reported is a moment on these legs, and a collision that's just that far ahead of it.
  claim if result is some(call) {
    call.collision is some(margin)
      and first.has(margin.at)
      and second.has(margin.at)
      and any hit: Fraction {
        within_walls(walls, first.place_at(hit), second.place_at(hit))
          and is_gap(margin.at, hit, margin.spare)
      }
  }

  (start, end) = (max(first.start.time, second.start.time), min(first.end.time, second.end.time))
  if start > end { return none }

  // Legs that only share an instant were never held together, so they predict nothing.
  look_until = if start < end { i128(end) + horizon } else { end }
  shared = Span { start: Fraction.of(start), end: Fraction.of(end) }
  within = Span { start: shared.start, end: Fraction.of(look_until) }
  prove every time: Fraction { shared.has(time) == (first.has(time) and second.has(time)) }
  prove at_most(shared.start, shared.end) and at_most(shared.end, within.end)
  prove every now: Fraction {
    every hit: Fraction {
      if start < end and shared.has(now) and is_ahead(hit, now, horizon) { within.has(hit) }
    }
  } by {
    is_in_reach(hit, now, end, horizon)
  }

  overlap = try overlap_span(walls, first, second, within)
  close_call_for(overlap, shared, horizon)
}

// `shared` is when both vehicles are on their legs, and `overlap` may reach beyond it.
fn close_call_for(overlap: Span, shared: Span, horizon: Int) -> CloseCall {
  proved require horizon >= 0,
    at_most(shared.start, shared.end),
    at_most(shared.start, overlap.start)
  claim every time: Fraction {
    if shared.has(time) and overlap.has(time) {
      result.span.has(time) and result.contact() is some(contact) and at_most(contact, time)
    }
  }

  claim result.collision is some(margin)
    and shared.has(margin.at)
    and is_gap(margin.at, overlap.start, margin.spare)
  claim every now: Fraction {
    every hit: Fraction {
      if shared.has(now) and at_most(now, hit) and overlap.has(hit) {
        result.collision is some(margin) and is_gap_at_least(now, hit, margin.spare)
      }
    }
  }

  earliest = overlap.start.minus(Fraction.of(horizon))
  prove at_most(earliest, overlap.start)
  warning = greatest(shared.start, earliest)
  if shared.end.is_below(overlap.start) {
    spare = overlap.start.minus(shared.end)
    prove every now: Fraction {
      every hit: Fraction {
        if shared.has(now) and overlap.has(hit) { is_gap_at_least(now, hit, spare) }
      }
    } by {
      gap_grows(now, shared.end, overlap.start, hit, spare)
    }

    return CloseCall {
      span: Span { start: warning, end: overlap.start },
      collision: Margin { spare, at: shared.end },
    }
  }

  CloseCall {
    span: Span { start: warning, end: least(overlap.end, shared.end) },
    collision: Margin { spare: Fraction.of(0), at: overlap.start },
  }
}

// This ties `find` to the outlines themselves, without trusting the walls.
pub proof fn contact_is_never_missed(
  one: Outline,
  first: Leg,
  other: Outline,
  second: Leg,
  horizon: Int,
  time: Fraction,
) {
  require horizon >= 0,
    first.has(time),
    second.has(time),
    touching(one, first.place_at(time), other, second.place_at(time))
  claim find(walls_between(one, other), first, second, horizon) is some(call)
    and call.contact() is some(contact)
    and at_most(contact, time)
}
