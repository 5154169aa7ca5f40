// Which way a vehicle is going. Positions can't tell a wobble from a move, so a heading is taken
// over a stride: a tenth of the outline's extent. Extents and distances are measured in x or in y,
// whichever is greater.
import ./fraction { Fraction, least }
import ./outline { Outline }
import ./track { Leg, Track }
import ./vector { Point, Vector }
import ./whole { Whole }

const strides_per_extent = 10

// Finds one vehicle's headings.
pub type Compass { track: read Track, extent: Whole }

// The square of places that are less than a stride from a vehicle. Its center and the stride are
// multiplied by `scale`, to keep them whole.
data Vicinity { center: Vector, stride: Whole, scale: Whole }

pub fn Compass.new(outline: Outline, track: Track) -> Compass {
  Compass { track, extent: outline.extent() }
}

// Points from where the vehicle last was a stride away to where it is, at a time on its track. If
// it hasn't been that far yet, it points to where it first will be, and if it never is, it's none.
pub fn Compass.heading(self, time: Fraction) -> Vector? {
  legs = @track.legs
  now = legs.partition_point(leg => Fraction.of(leg.end.time).is_below(time))
  vicinity = Vicinity(legs[now], time, @extent)

  // A leg with both ends in the square stays in it, so only the ends need looking at.
  if legs[..now + 1].last_where(leg => not vicinity.has(leg.start.place)) is some(entering) {
    return vicinity.toward_exit(entering.end.place, entering.start.place).reversed()
  }

  leaving = try legs[now..].first_where(leg => not vicinity.has(leg.end.place))
  vicinity.toward_exit(leaving.start.place, leaving.end.place)
}

// Around where the vehicle is at a time on this leg.
fn Vicinity.new(leg: Leg, time: Fraction, extent: Whole) -> Vicinity {
  elapsed = time.minus(Fraction.of(leg.start.time))
  duration = leg.step_time().times(elapsed.bottom)
  place = leg.start.place.vector().times(duration).plus(leg.step().times(elapsed.top))
  Vicinity {
    center: place.times(Whole(strides_per_extent)),
    stride: extent.times(duration),
    scale: duration.times(Whole(strides_per_extent)),
  }
}

fn Vicinity.offset(self, point: Point) -> Vector {
  point.vector().times(@scale).plus(@center.reversed())
}

fn Vicinity.has(self, point: Point) -> Bool {
  offset = @offset(point)
  offset.x.abs().is_below(@stride) and offset.y.abs().is_below(@stride)
}

// The direction from the center to where a slide leaves the square. The slide has to pass through
// the square, and end outside it.
fn Vicinity.toward_exit(self, from: Point, to: Point) -> Vector {
  (start, step) = (@offset(from), from.to(to).times(@scale))
  part = match (@part_to_side(start.x, step.x), @part_to_side(start.y, step.y)) {
    (some(in_x), some(in_y)) => least(in_x, in_y)
    (in_x, in_y) => (in_x else in_y) else panic("a slide that leaves the square moves")
  }

  start.times(part.bottom).plus(step.times(part.top))
}

// On one axis, how much of the step it takes to reach the side of the square that it's going to.
fn Vicinity.part_to_side(self, start: Whole, step: Whole) -> Fraction? {
  if step.is_zero() { return none }
  side = if step.is_positive() { @stride } else { @stride.negated() }
  Fraction(side.minus(start), step)
}
