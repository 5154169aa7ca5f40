// Which way a vehicle is going. Positions can't tell a wobble from a move, so a heading is taken
// over a stride: a tenth of the outline's extent. Extents and distances are measured in x or in y,
// whichever is greater.
import ./box_tree { Bounds, BoxTree, Extent }
import ./fraction { Fraction, least }
import ./outline { Outline }
import ./track { Leg, Sample, Track }
import ./vector { Point, Vector }
import ./whole { Whole }

const strides_per_extent = 10

// A box for every leg would find the same headings, but take much more memory.
const legs_per_box = 16

// Finds one vehicle's headings. The boxes around its path let a search skip a long wait.
pub type Compass { track: read Track, extent: Whole, path: BoxTree }

// The square of places that are less than a stride from a vehicle. Its center and the stride are
// multiplied by `scale`, to keep them whole.
data Vicinity { center: Vector, stride: Whole, scale: Whole }

pub fn Compass.new(outline: Outline, track: Track) -> Compass {
  path = BoxTree(track.legs.chunks(legs_per_box).map(legs => around(legs)))
  Compass { track, extent: outline.extent(), path }
}

fn around(legs: [Leg]) -> Bounds {
  var box = box_at(legs[0].start)
  for leg in legs { box = box.union(box_at(leg.end)) }
  box
}

fn box_at(sample: Sample) -> Bounds {
  Bounds {
    x: Extent { low: sample.place.x, high: sample.place.x },
    y: Extent { low: sample.place.y, high: sample.place.y },
    time: Extent { low: sample.time, high: sample.time },
  }
}

// Points from where the vehicle last was a stride away to where it is, at a time on its track. If
// it hasn't been that far yet, it points to where it first will be, and if it never is, it's none.
pub fn Compass.heading(self, time: Fraction) -> Vector? {
  now = @track.legs[@track.legs.partition_point(leg => Fraction.of(leg.end.time).is_below(time))]
  vicinity = Vicinity(now, time, @extent)
  if @last_entry(vicinity, now) is some(leg) {
    return vicinity.toward_exit(leg.end.place, leg.start.place).reversed()
  }

  leg = try @next_exit(vicinity, now)
  vicinity.toward_exit(leg.start.place, leg.end.place)
}

// The last leg, up to `now`, that starts outside the vicinity. A leg with both ends inside stays
// inside, so only the ends need looking at.
fn Compass.last_entry(self, vicinity: Vicinity, now: Leg) -> Leg? {
  until = now.start.time
  @path.search<Leg>(
    :backward,
    box => box.time.low <= until and not vicinity.covers(box),
    at => @boxed_legs(at)
      .last_where(leg => leg.start.time <= until and not vicinity.has(leg.start.place)),
  )
}

// The first leg, from `now` on, that ends outside the vicinity.
fn Compass.next_exit(self, vicinity: Vicinity, now: Leg) -> Leg? {
  from = now.end.time
  @path.search<Leg>(
    :forward,
    box => box.time.high >= from and not vicinity.covers(box),
    at => @boxed_legs(at)
      .first_where(leg => leg.end.time >= from and not vicinity.has(leg.end.place)),
  )
}

fn Compass.boxed_legs(self, box: Size) -> [Leg] {
  @track.legs[box * legs_per_box..].first_items(legs_per_box)
}

// Around where the vehicle is at a time on this leg.
fn Vicinity.new(leg: Leg, time: Fraction, extent: Whole) -> Vicinity {
  elapsed = time.minus(Fraction.of(leg.start.time))
  duration = leg.step_time().times(elapsed.bottom)
  place = leg.start.place.vector().times(duration).plus(leg.step().times(elapsed.top))
  Vicinity {
    center: place.times(Whole(strides_per_extent)),
    stride: extent.times(duration),
    scale: duration.times(Whole(strides_per_extent)),
  }
}

fn Vicinity.offset(self, point: Point) -> Vector {
  point.vector().times(@scale).plus(@center.reversed())
}

fn Vicinity.has(self, point: Point) -> Bool {
  offset = @offset(point)
  offset.x.abs().is_below(@stride) and offset.y.abs().is_below(@stride)
}

fn Vicinity.covers(self, box: Bounds) -> Bool {
  @has(Point { x: box.x.low, y: box.y.low }) and @has(Point { x: box.x.high, y: box.y.high })
}

// The direction from the center to where a slide leaves the square. The slide has to pass through
// the square, and end outside it.
fn Vicinity.toward_exit(self, from: Point, to: Point) -> Vector {
  (start, step) = (@offset(from), from.to(to).times(@scale))
  part = match (@part_to_side(start.x, step.x), @part_to_side(start.y, step.y)) {
    (some(in_x), some(in_y)) => least(in_x, in_y)
    (in_x, in_y) => (in_x else in_y) else panic("a slide that leaves the square moves")
  }

  start.times(part.bottom).plus(step.times(part.top))
}

// On one axis, how much of the step it takes to reach the side of the square that it's going to.
fn Vicinity.part_to_side(self, start: Whole, step: Whole) -> Fraction? {
  if step.is_zero() { return none }
  side = if step.is_positive() { @stride } else { @stride.negated() }
  Fraction(side.minus(start), step)
}
