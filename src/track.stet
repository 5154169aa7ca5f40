// A vehicle's motion: a steady slide from each sample to the next, with the facing of the earlier
// one.
part proofs/track

import ./box_tree { Bounds, Extent }
import ./facing { Facing }
import ./fraction { Fraction }
import ./vector { Place, Point, Vector }
import ./whole { Whole }

pub data Sample { time: Int, place: Point, facing: Facing? = none }

// A stretch of motion at one velocity, with the facing of its start. It only takes no time if its
// vehicle has just one sample, or turns at its last.
pub data Leg { start: Sample, end: Sample } where start.time < end.time or start == end

// The legs are in order, and each has a different velocity or facing from the one before.
pub type Track { pub readonly legs: List<Leg>, pub readonly samples: ProofOnly<List<Sample>> }
  where legs.size > 0
  claim is_chain(@legs)
  claim follows(@legs, @samples)
  claim times_rise(@samples) and every leg in @legs { @samples.has(leg.end) }

pub spec fn is_chain(legs: [Leg]) -> Bool {
  every at in 1..legs.size { legs[at - 1].end == legs[at].start } and every later in 0..legs.size {
    every at in 0..later {
      legs[at].start.time < legs[at].end.time <= legs[later].start.time
    }
  }
}

pub data TwoPlacesAtOnce { time: Int }
pub data TwoFacingsAtOnce { time: Int }

pub fn box_at(sample: Sample) -> Bounds {
  Bounds {
    x: Extent { low: sample.place.x, high: sample.place.x },
    y: Extent { low: sample.place.y, high: sample.place.y },
    time: Extent { low: sample.time, high: sample.time },
  }
}

pub fn Leg.step(self) -> Vector { @start.place.to(@end.place) }

pub fn Leg.duration(self) -> Whole { Whole(i128(@end.time) - @start.time) }

// When the vehicle is `part` / `scale` of the way along the leg.
pub fn Leg.time_at(self, part: Whole, scale: Whole) -> Fraction {
  proved require scale.value() > 0
  claim result.top.value() == @start.time * scale.value() + (@end.time - @start.time) * part.value()
  claim result.bottom.value() == scale.value()

  Fraction(Whole(@start.time).times(scale).plus(@duration().times(part)), scale)
}

// The time that the step takes. A lone sample has a step of nothing, so any time would do for it,
// and 1 is safe to divide by.
pub fn Leg.step_time(self) -> Whole {
  claim result.value() == @exact_step_time()

  Whole(max(i128(@end.time) - @start.time, 1))
}

pub spec fn Leg.has(self, time: Fraction) -> Bool {
  @start.time * time.bottom.value() <= time.top.value() <= @end.time * time.bottom.value()
}

pub spec fn Leg.exact_step_time(self) -> Int { max(@end.time - @start.time, 1) }

// Where a steady slide along this leg puts the vehicle at a time, or would if it held its course.
pub spec fn Leg.place_at(self, time: Fraction) -> Place {
  opaque

  Place {
    x: @coordinate(@start.place.x, @end.place.x, time),
    y: @coordinate(@start.place.y, @end.place.y, time),
    scale: @exact_step_time() * time.bottom.value(),
  }
}

pub spec fn Leg.coordinate(self, from: Int, to: Int, time: Fraction) -> Int {
  opaque

  elapsed = time.top.value() - @start.time * time.bottom.value()
  from * @exact_step_time() * time.bottom.value() + (to - from) * elapsed
}

// The vehicle is at the sample's place at the sample's time.
pub spec fn Leg.passes(self, sample: Sample) -> Bool {
  opaque

  (from, to, elapsed) = (@start.place, @end.place, sample.time - @start.time)
  @start.time <= sample.time <= @end.time
    and (sample.place.x - from.x) * @exact_step_time() == (to.x - from.x) * elapsed
    and (sample.place.y - from.y) * @exact_step_time() == (to.y - from.y) * elapsed
}

pub spec fn Leg.carries(self, slide: Leg) -> Bool {
  @passes(slide.start) and @passes(slide.end) and @start.facing == slide.start.facing
}

// The motion that the spec describes, from one of the samples to the next. A sample alone counts
// too, so a vehicle has both facings at the instant that it turns.
pub spec fn is_slide(slide: Leg, samples: [Sample]) -> Bool {
  samples.has(slide.start)
    and samples.has(slide.end)
    and every sample in samples { not (slide.start.time < sample.time < slide.end.time) }
}

// At a sample, a vehicle has the course that leads to it and the course that leaves it.
pub type Side = exactly | just_before | just_after

pub spec fn Leg.lasts(self, side: Side, time: Fraction) -> Bool {
  @has(time) and match side {
    :exactly => true
    :just_before => @start.time * time.bottom.value() < time.top.value()
    :just_after => time.top.value() < @end.time * time.bottom.value()
  }
}

// Each moment of the leg is on a slide that's part of it.
pub spec fn is_backed(leg: Leg, samples: [Sample]) -> Bool {
  opaque

  every time: Fraction {
    every side: Side {
      if leg.lasts(side, time) {
        any slide: Leg {
          is_slide(slide, samples) and slide.lasts(side, time) and leg.carries(slide)
        }
      }
    }
  }
}

pub spec fn follows(legs: [Leg], samples: [Sample]) -> Bool {
  opaque

  every slide: Leg {
    if is_slide(slide, samples) {
      any leg in legs { leg.carries(slide) }
    }
  } and every leg in legs { is_backed(leg, samples) }
}

fn Leg.has_velocity_of(self, other: Leg) -> Bool {
  claim result == same_velocity(self, other)

  (step, other_step) = (@step(), other.step())
  step.x.times(other.step_time()).minus(other_step.x.times(@step_time())).is_zero()
    and step.y.times(other.step_time()).minus(other_step.y.times(@step_time())).is_zero()
}

// Takes the samples in any order. One may be repeated.
pub fn Track.new(take samples: List<Sample>) -> Track {
  require samples.size > 0
  claim fails == (has_two_places_at_once(old samples) or has_two_facings_at_once(old samples))
  claim if succeeds { has_same_samples(result.samples, old samples) }

  ordered = in_time_order(samples)
  Track { legs: legs_through(ordered), samples: proof_only(ordered) }
}

pub spec fn has_two_places_at_once(samples: [Sample]) -> Bool {
  any a in samples {
    any b in samples { a.time == b.time and a.place != b.place }
  }
}

pub spec fn has_two_facings_at_once(samples: [Sample]) -> Bool {
  any a in samples {
    any b in samples { a.time == b.time and a.facing != b.facing }
  }
}

fn in_time_order(take samples: List<Sample>) -> List<Sample> {
  claim fails == (has_two_places_at_once(old samples) or has_two_facings_at_once(old samples))
  claim if succeeds { times_rise(result) and has_same_samples(result, old samples) }

  samples.sort_by_int(sample => sample.time)
  samples.dedup()
  for at in 1..samples.size {
    invariant times_rise(samples[..min(at, samples.size)])

    Sample { time, place, .. } = samples[at]
    if samples[at - 1].time == time {
      // Looking at all of that time's samples keeps their order from choosing the complaint.
      if samples.any(other => other.time == time and other.place != place) {
        fail TwoPlacesAtOnce { time }
      }

      fail TwoFacingsAtOnce { time }
    }
  }

  samples
}

fn legs_through(samples: [Sample]) -> List<Leg> {
  proved require samples.size > 0, times_rise(samples)
  claim result.size > 0 and is_chain(result) and follows(result, samples)
  claim every leg in result { samples.has(leg.end) }

  var legs = List<Leg>()
  for at in 1..samples.size {
    // The legs so far follow the samples so far.
    invariant goes_through(legs, samples, at)

    spec earlier = legs
    leg = Leg { start: samples[at - 1], end: samples[at] }

    // Joining legs changes no result, but a long wait or a steady cruise is then measured once.
    if legs.last() is some(last)
        and last.start.facing == leg.start.facing
        and last.has_velocity_of(leg) {
      legs[legs.size - 1] = Leg { start: last.start, end: leg.end }
      proof lengthen_last(earlier, legs, samples, at)
    } else {
      legs.push(leg)
      proof add_leg(earlier, legs, samples, at)
    }
  }

  // No slide starts at the last sample, so a facing that's new there needs a leg of its own.
  final = samples[samples.size - 1]
  spec slides = legs
  if legs.is_empty() or legs[legs.size - 1].start.facing != final.facing {
    legs.push(Leg { start: final, end: final })
  }

  proof finish(slides, legs, samples)
  legs
}

// The order of the samples changes nothing, and nor does repeating one.
pub proof fn order_is_ignored(some_way: List<Sample>, another_way: List<Sample>) {
  require some_way.size > 0, another_way.size > 0, has_same_samples(some_way, another_way)
  claim if Track(some_way) returns track {
    Track(another_way) returns other and identical(other, track)
  }

  if in_time_order(some_way) returns a and in_time_order(another_way) returns b {
    same_members_sorted(a, b, (x, y) => x.time < y.time)
  }
}

pub spec fn has_same_samples(some_way: [Sample], another_way: [Sample]) -> Bool {
  every sample in some_way { another_way.has(sample) }
    and every sample in another_way { some_way.has(sample) }
}

// The position of the first leg that ends no earlier than the time, or else of the last. The claims
// of `partition_point` don't cover a comparison that may allocate.
pub fn Track.leg_at(self, time: Fraction) -> Size {
  claim result < @legs.size
  claim result == 0 or @legs[result - 1].end.time * time.bottom.value() < time.top.value()
  claim result == @legs.size - 1 or time.top.value() <= @legs[result].end.time * time.bottom.value()

  var low = 0, high = @legs.size - 1
  while low < high {
    // The leg before `low` ends too soon, and the one at `high` doesn't.
    invariant low == 0 or @legs[low - 1].end.time * time.bottom.value() < time.top.value()
    invariant high == @legs.size - 1
      or time.top.value() <= @legs[high].end.time * time.bottom.value()

    middle = (low + high) / 2
    if Fraction.of(@legs[middle].end.time).is_below(time) {
      low = middle + 1
    } else {
      high = middle
    }
  }

  low
}

// The slide starts at the latest sample at this time.
pub spec fn Leg.gives_facing_at(self, time: Fraction) -> Bool {
  @lasts(:just_after, time) or (@start == @end and @has(time))
}

// The facing of the latest sample, at a time on the track.
pub fn Track.facing_at(self, time: Fraction) -> Facing? {
  claim every slide: Leg {
    if is_slide(slide, @samples) and slide.gives_facing_at(time) { result == slide.start.facing }
  } by {
    finds_the_facing(self, @leg_at(time), time, slide)
  }

  leg = @legs[@leg_at(time)]
  if time.is_below(Fraction.of(leg.end.time)) { leg.start.facing } else { leg.end.facing }
}

pub fn Track.first_time(self) -> Int {
  claim every leg in @legs { result <= leg.start.time }

  @legs[0].start.time
}

pub fn Track.last_time(self) -> Int {
  claim every leg in @legs { leg.end.time <= result }

  @legs[@legs.size - 1].end.time
}
