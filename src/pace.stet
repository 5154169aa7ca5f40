// When a vehicle goes at least as fast as some speed.
part proofs/pace

import ./close_call { Span }
import ./fraction { Fraction }
import ./proofs/signs
import ./track { Leg, Side, Track, is_backed, is_slide, leg_of }
import ./whole { Whole }

// Units of length for each 1000 units of time.
pub type Speed = Int where it >= 0, "can't be negative"

// The straight distance over the time is less than the speed. A sample alone has a speed of 0.
pub spec fn is_slower(slide: Leg, speed: Int) -> Bool {
  opaque

  (step, time) = (slide.start.place.arrow_to(slide.end.place), slide.end.time - slide.start.time)
  if time == 0 { 0 < speed } else { 1_000_000 * step.dot(step) < (speed * time) * (speed * time) }
}

// The vehicle is slower than the speed on every slide that shares a moment with the span.
pub spec fn stays_slower(route: Track, speed: Int, span: Span) -> Bool {
  opaque

  every slide: Leg {
    every time: Fraction {
      if is_slide(slide, route.samples) and slide.has(time) and span.has(time) {
        is_slower(slide, speed)
      }
    }
  }
}

// The times of a leg that reaches the speed.
data Spurt { start: Int, end: Int }

// The spurts are in order, so that a long incident takes no more work than a brief one.
pub type Pace { spurts: List<Spurt> }
  claim are_in_order(@spurts)

pub spec fn Pace.is_of(self, route: Track, speed: Int) -> Bool {
  opaque

  every span: Span {
    any_meets(@spurts, span) == not stays_slower(route, speed, span)
  }
}

pub fn Pace.new(route: Track, speed: Speed) -> Pace {
  claim if speed > 0 { result.is_of(route, speed) }

  var spurts = List<Spurt>()
  for at, leg in route.legs {
    // There's a spurt for each fast leg so far, and for nothing else.
    invariant are_spurts_of(spurts, route.legs[..at], speed) and are_in_order(spurts)

    if reaches(leg, speed) {
      spurts.push(Spurt { start: leg.start.time, end: leg.end.time })
    }
  }

  proof spurts_are_the_fast_slides(spurts, route, speed)
  Pace { spurts }
}

// Both sides are squared, so that there's no root to round.
fn reaches(leg: Leg, speed: Speed) -> Bool {
  claim result == not is_slower(leg, speed)

  (step, needed) = (leg.step().times(Whole(1000)), Whole(speed).times(leg.step_time()))
  proof squares_decide(leg, speed, step.x.value(), step.y.value(), needed.value())
  not step.dot(step).is_below(needed.times(needed))
}

// Whether the vehicle reaches the speed on a slide that shares a moment with the span.
pub fn Pace.is_fast_during(self, span: Span) -> Bool {
  claim every route: Track {
    every speed: Int {
      if @is_of(route, speed) { result == not stays_slower(route, speed, span) }
    }
  }

  first = @count_before(span.start)
  is_fast = @spurts.get(first) is some(spurt) and not span.end.is_below(Fraction.of(spurt.start))
  prove is_fast == any_meets(@spurts, span)
  is_fast
}

// How many spurts are over before this time. The claims of `partition_point` don't cover a
// comparison that may allocate.
fn Pace.count_before(self, time: Fraction) -> Size {
  claim result <= @spurts.size
  claim result == 0 or @spurts[result - 1].is_over_before(time)
  claim result == @spurts.size or not @spurts[result].is_over_before(time)

  var low = 0, high = @spurts.size
  while low < high {
    // The spurt before `low` is over.
    invariant low == 0 or @spurts[low - 1].is_over_before(time)

    // The one at `high` isn't.
    invariant high == @spurts.size or not @spurts[high].is_over_before(time)

    middle = (low + high) / 2
    if Fraction.of(@spurts[middle].end).is_below(time) { low = middle + 1 } else { high = middle }
  }

  low
}
