// When a vehicle goes at least as fast as some speed.
import ./close_call { Span }
import ./fraction { Fraction }
import ./track { Leg, Track }
import ./whole { Whole }

// Units of length for each 1000 units of time.
pub type Speed = Int where it >= 0, "can't be negative"

// The times of a leg that reaches the speed.
data Spurt { start: Int, end: Int }

// The spurts are in order, so that a long incident takes no more work than a brief one.
pub type Pace { spurts: List<Spurt> }

pub fn Pace.new(route: Track, speed: Speed) -> Pace {
  var spurts = List<Spurt>()
  for leg in route.legs {
    if reaches(leg, speed) {
      spurts.push(Spurt { start: leg.start.time, end: leg.end.time })
    }
  }

  Pace { spurts }
}

// Both sides are squared, so that there's no root to round.
fn reaches(leg: Leg, speed: Speed) -> Bool {
  (step, needed) = (leg.step().times(Whole(1000)), Whole(speed).times(leg.step_time()))
  not step.dot(step).is_below(needed.times(needed))
}

// Whether the vehicle reaches the speed on a slide that shares a moment with the span.
pub fn Pace.is_fast_during(self, span: Span) -> Bool {
  first = @spurts.partition_point(spurt => Fraction.of(spurt.end).is_below(span.start))
  @spurts.get(first) is some(spurt) and not span.end.is_below(Fraction.of(spurt.start))
}
