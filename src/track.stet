// A vehicle's motion: a steady slide from each sample to the next.
import ./fraction { Fraction }
import ./vector { Place, Point, Vector }
import ./whole { Whole }

pub data Sample { time: Int, place: Point }

// A stretch of motion at one velocity. It only takes no time if its vehicle has just one sample.
pub data Leg { start: Sample, end: Sample } where start.time < end.time or start == end

// The legs are in order, and each has a different velocity from the one before.
pub type Track { pub readonly legs: List<Leg> } where legs.size > 0

pub data TwoPlacesAtOnce { time: Int }

pub fn Leg.step(self) -> Vector { @start.place.to(@end.place) }

pub fn Leg.duration(self) -> Whole { Whole(i128(@end.time) - @start.time) }

// When the vehicle is `part` / `scale` of the way along the leg.
pub fn Leg.time_at(self, part: Whole, scale: Whole) -> Fraction {
  proved require scale.value() > 0
  claim result.top.value() == @start.time * scale.value() + (@end.time - @start.time) * part.value()
  claim result.bottom.value() == scale.value()

  Fraction(Whole(@start.time).times(scale).plus(@duration().times(part)), scale)
}

// The time that the step takes. A lone sample has a step of nothing, so any time would do for it,
// and 1 is safe to divide by.
pub fn Leg.step_time(self) -> Whole {
  claim result.value() == @exact_step_time()

  Whole(max(i128(@end.time) - @start.time, 1))
}

pub spec fn Leg.has(self, time: Fraction) -> Bool {
  @start.time * time.bottom.value() <= time.top.value() <= @end.time * time.bottom.value()
}

pub spec fn Leg.exact_step_time(self) -> Int { max(@end.time - @start.time, 1) }

// Where a steady slide along this leg puts the vehicle at a time, or would if it held its course.
pub spec fn Leg.place_at(self, time: Fraction) -> Place {
  opaque

  (from, to) = (@start.place, @end.place)
  elapsed = time.top.value() - @start.time * time.bottom.value()
  scale = @exact_step_time() * time.bottom.value()
  Place {
    x: from.x * scale + (to.x - from.x) * elapsed,
    y: from.y * scale + (to.y - from.y) * elapsed,
    scale,
  }
}

fn Leg.has_velocity_of(self, other: Leg) -> Bool {
  (step, other_step) = (@step(), other.step())
  step.x.times(other.step_time()).minus(other_step.x.times(@step_time())).is_zero()
    and step.y.times(other.step_time()).minus(other_step.y.times(@step_time())).is_zero()
}

// Takes the samples in any order. One may be repeated.
pub fn Track.new(take samples: List<Sample>) -> Track {
  require samples.size > 0

  samples.sort_by_int(sample => sample.time)
  samples.dedup()

  var legs = List<Leg>()
  for at in 1..samples.size {
    (start, end) = (samples[at - 1], samples[at])
    if start.time == end.time { fail TwoPlacesAtOnce { time: end.time } }
    leg = Leg { start, end }

    // Joining legs changes no result, but a long wait or a steady cruise is then measured once.
    if legs.last() is some(last) and last.has_velocity_of(leg) {
      legs[legs.size - 1] = Leg { start: last.start, end: leg.end }
    } else {
      legs.push(leg)
    }
  }

  if legs.is_empty() { legs.push(Leg { start: samples[0], end: samples[0] }) }
  Track { legs }
}

pub fn Track.first_time(self) -> Int { @legs[0].start.time }

pub fn Track.last_time(self) -> Int { @legs[@legs.size - 1].end.time }
