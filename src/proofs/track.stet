// Why the legs put a vehicle just where its samples do, though steady ones are joined.
part of track

spec fn same_velocity(a: Leg, b: Leg) -> Bool {
  opaque

  (step, other_step) = (a.start.place.arrow_to(a.end.place), b.start.place.arrow_to(b.end.place))
  step.x * b.exact_step_time() == other_step.x * a.exact_step_time()
    and step.y * b.exact_step_time() == other_step.y * a.exact_step_time()
}

spec fn times_rise(samples: [Sample]) -> Bool {
  every later in 0..samples.size {
    every at in 0..later { samples[at].time < samples[later].time }
  }
}

pub proof fn passes_its_ends(leg: Leg) { claim leg.passes(leg.start) and leg.passes(leg.end) }

proof fn joined_leg_passes(last: Leg, next: Leg, sample: Sample) {
  require last.end == next.start, same_velocity(last, next)
  require last.start.time < last.end.time, next.start.time < next.end.time
  claim if last.passes(sample) { Leg { start: last.start, end: next.end }.passes(sample) }

  if last.passes(sample) {
    (from, via, to) = (last.start.place, last.end.place, next.end.place)
    (first, second, elapsed) =
      (last.exact_step_time(), next.exact_step_time(), sample.time - last.start.time)
    keeps_its_rate(via.x - from.x, first, to.x - via.x, second, sample.place.x - from.x, elapsed)
    keeps_its_rate(via.y - from.y, first, to.y - via.y, second, sample.place.y - from.y, elapsed)
  }
}

proof fn keeps_its_rate(
  step: Int,
  time: Int,
  next_step: Int,
  next_time: Int,
  moved: Int,
  elapsed: Int,
) {
  require time > 0, step * next_time == next_step * time, moved * time == step * elapsed
  claim moved * (time + next_time) == (step + next_step) * elapsed
}

spec fn slide_to(samples: [Sample], at: Int) -> Leg {
  require 1 <= at < samples.size, times_rise(samples)

  Leg { start: samples[at - 1], end: samples[at] }
}

// The legs follow the first `count` samples.
spec fn goes_through(legs: [Leg], samples: [Sample], count: Int) -> Bool {
  opaque

  1 <= count <= samples.size
    and is_chain(legs)
    and (legs.size == 0) == (count == 1)
    and if legs.size > 0 { legs[legs.size - 1].end == samples[count - 1] }
    and every leg in legs {
      leg.start.time < leg.end.time and samples.has(leg.end) and is_backed(leg, samples)
    }
    and every at in 1..count {
      any leg in legs {
        leg.passes(samples[at - 1])
          and leg.passes(samples[at])
          and leg.start.facing == samples[at - 1].facing
      }
    }
}

proof fn add_leg(earlier: [Leg], legs: [Leg], samples: [Sample], at: Int) {
  require times_rise(samples), 1 <= at < samples.size, goes_through(earlier, samples, at)

  leg = slide_to(samples, at)

  require legs == earlier + [leg]

  claim goes_through(legs, samples, at + 1)

  passes_its_ends(leg)
}

proof fn lengthen_last(earlier: [Leg], legs: [Leg], samples: [Sample], at: Int) {
  require times_rise(samples),
    1 <= at < samples.size,
    goes_through(earlier, samples, at),
    earlier.size > 0

  (last, next) = (earlier[earlier.size - 1], slide_to(samples, at))

  require same_velocity(last, next),
    last.start.facing == next.start.facing,
    last.start.time < next.end.time

  joined = Leg { start: last.start, end: next.end }

  require legs == earlier.with_item_at(earlier.size - 1, joined)

  claim goes_through(legs, samples, at + 1)

  prove every sample: Sample {
    if last.passes(sample) { joined.passes(sample) }
  } by {
    joined_leg_passes(last, next, sample)
  }

  passes_its_ends(joined)
  prove is_slide(next, samples) and joined.carries(next) and is_backed(last, samples)

  prove is_backed(joined, samples)
}

proof fn finish(earlier: [Leg], legs: [Leg], samples: [Sample]) {
  require samples.size > 0, times_rise(samples), goes_through(earlier, samples, samples.size)

  final = samples[samples.size - 1]
  alone = Leg { start: final, end: final }

  require legs == earlier + [alone]
    or (legs == earlier and legs.size > 0 and legs[legs.size - 1].start.facing == final.facing)

  claim is_chain(legs) and follows(legs, samples) and every leg in legs { samples.has(leg.end) }
}

// The position of the leg that a slide is part of.
pub spec fn leg_of(route: Track, slide: Leg) -> Int {
  require is_slide(slide, route.samples)
  claim 0 <= result < route.legs.size and route.legs[result].carries(slide)

  route.legs.find_where(leg => leg.carries(slide)) else 0
}

// The first leg that reaches the time is the slide's own, or ends at the sample where that starts.
proof fn finds_the_facing(route: Track, at: Int, time: Fraction, slide: Leg) {
  legs = route.legs

  require 0 <= at < legs.size, is_slide(slide, route.samples), slide.gives_facing_at(time)
  require at == 0 or legs[at - 1].end.time * time.bottom.value() < time.top.value()
  require at == legs.size - 1 or time.top.value() <= legs[at].end.time * time.bottom.value()

  claim slide.start.facing
    == if time.top.value() < legs[at].end.time * time.bottom.value() {
      legs[at].start.facing
    } else {
      legs[at].end.facing
    }

  own = leg_of(route, slide)
  prove legs[own].start.time <= slide.start.time and slide.end.time <= legs[own].end.time
}

// On a slide, or anywhere if it has a course, the leg that it's part of gives the same place.
pub proof fn leg_agrees_with_slide(leg: Leg, slide: Leg, time: Fraction) {
  require leg.carries(slide), slide.has(time) or slide.start.time < slide.end.time
  claim leg.place_at(time).equals(slide.place_at(time))

  agrees_on_axis(
    leg, slide, time, leg.start.place.x, leg.end.place.x, slide.start.place.x, slide.end.place.x,
  )
  agrees_on_axis(
    leg, slide, time, leg.start.place.y, leg.end.place.y, slide.start.place.y, slide.end.place.y,
  )
}

proof fn agrees_on_axis(
  leg: Leg,
  slide: Leg,
  time: Fraction,
  from: Int,
  to: Int,
  slide_from: Int,
  slide_to: Int,
) {
  (long, short) = (leg.exact_step_time(), slide.exact_step_time())

  require slide.has(time) or slide.start.time < slide.end.time
  require (slide_from - from) * long == (to - from) * (slide.start.time - leg.start.time)
  require (slide_to - from) * long == (to - from) * (slide.end.time - leg.start.time)

  claim leg.coordinate(from, to, time) * short
    == slide.coordinate(slide_from, slide_to, time) * long

  elapsed = time.top.value() - slide.start.time * time.bottom.value()
  prove (slide_to - slide_from) * long == (to - from) * (slide.end.time - slide.start.time)
  prove (slide_to - slide_from) * long * elapsed == (to - from) * short * elapsed
}
