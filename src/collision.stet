// Contact, and the time to collision. Both ask where two vehicles are at the same moment.
import ./close_call { CloseCall, Margin, Span }
import ./fraction { Fraction, greatest, least }
import ./overlap { Condition, Wall }
import ./track { Leg }
import ./whole { Whole }

// Stands for `rate` * time <= `limit`.
data TimeBound { rate: Whole, limit: Whole }

// Puts both vehicles on one clock. A leg's progress is (time - start) / step time, which carries on
// past 1 if the vehicle holds its course.
fn on_one_clock(condition: Condition, first: Leg, second: Leg) -> TimeBound {
  first_rate = condition.first.times(second.step_time())
  second_rate = condition.second.times(first.step_time())
  limit = condition.limit.times(first.step_time()).times(second.step_time())
  TimeBound {
    rate: first_rate.plus(second_rate),
    limit: limit
      .plus(first_rate.times(Whole(first.start.time)))
      .plus(second_rate.times(Whole(second.start.time))),
  }
}

// The part of the span that meets the bound, if there is any.
fn narrowed(span: Span, bound: TimeBound) -> Span? {
  if bound.rate.is_zero() {
    return if bound.limit.is_negative() { none } else { span }
  }

  edge = Fraction(bound.limit, bound.rate)
  if bound.rate.is_positive() {
    if edge.is_below(span.start) { none } else { Span { ..span, end: least(span.end, edge) } }
  } else {
    if span.end.is_below(edge) { none } else { Span { ..span, start: greatest(span.start, edge) } }
  }
}

// The part of `within` in which the outlines would overlap, if both vehicles held their course.
fn overlap_span(walls: [Wall], first: Leg, second: Leg, within: Span) -> Span? {
  var span = within
  for wall in walls {
    span = try narrowed(span, on_one_clock(wall.condition(first, second), first, second))
  }

  span
}

// Finds contact while both vehicles are on these legs, or else a collision that's at most
// `horizon` away. The close call lasts from when the collision is that near until the contact ends,
// or until the predicted collision.
pub fn find(walls: [Wall], first: Leg, second: Leg, horizon: Int) -> CloseCall? {
  require horizon >= 0

  (start, end) = (max(first.start.time, second.start.time), min(first.end.time, second.end.time))
  if start > end { return none }

  // Legs that only share an instant were never held together, so they predict nothing.
  look_until = if start < end { i128(end) + horizon } else { end }
  (from, until) = (Fraction.of(start), Fraction.of(end))
  within = Span { start: from, end: Fraction(Whole(look_until), Whole(1)) }
  overlap = try overlap_span(walls, first, second, within)

  warning = greatest(from, overlap.start.minus(Fraction.of(horizon)))
  if until.is_below(overlap.start) {
    return CloseCall {
      span: Span { start: warning, end: overlap.start },
      collision: Margin { spare: overlap.start.minus(until), at: until },
    }
  }

  CloseCall {
    span: Span { start: warning, end: least(overlap.end, until) },
    collision: Margin { spare: Fraction.of(0), at: overlap.start },
  }
}
