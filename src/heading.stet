// Which way a vehicle is going. Positions can't tell a wobble from a move, so without a facing, a
// heading is taken over a stride: a tenth of the outline's extent. Extents and distances are
// measured in x or in y, whichever is greater.
part proofs/heading

import ./box_tree { Bounds, BoxTree, Walk }
import ./fraction { Fraction, at_most, least }
import ./outline { Outline }
import ./track { Leg, Sample, Track, box_at, is_slide }
import ./vector { Arrow, Place, Point, Vector }
import ./whole { Whole }

const strides_per_extent = 10

// A box for every leg would find the same headings, but take much more memory.
const legs_per_box = 16

// Finds one vehicle's headings. The boxes around its path let a search skip a long wait.
pub type Compass { pub readonly track: read Track, pub readonly extent: Whole, path: BoxTree }
  claim @extent.value() > 0 and is_path(@path.leaves(), @track.legs)

// The square of places that are less than a stride from a vehicle. Its center and the stride are
// multiplied by `scale`, to keep them whole.
type Vicinity {
  center: Vector,
  stride: Whole,
  scale: Whole,
  here: ProofOnly<Place>,
  extent: ProofOnly<Whole>,
}
  claim @center.arrow() == Arrow { x: 10 * @here.x, y: 10 * @here.y }
  claim @scale.value() == 10 * @here.scale and @stride.value() == @extent.value() * @here.scale

pub fn Compass.new(outline: Outline, track: Track) -> Compass {
  claim identical(result.track, track) and result.extent == outline.extent()

  boxes = List.filled_by(track.legs.size.ceil_div(legs_per_box), box => around(track, box))
  Compass { track, extent: outline.extent(), path: BoxTree(boxes) }
}

fn around(track: Track, box: Size) -> Bounds {
  claim every at, leg in track.legs {
    if at / legs_per_box == box {
      result.covers(box_at(leg.start)) and result.covers(box_at(leg.end))
    }
  }

  (first, end) = legs_of_box(track, box)
  var bounds = box_at(track.legs[first].start)
  for at in first..end {
    invariant at >= end or bounds.covers(box_at(track.legs[at].start))

    bounds = bounds.union(box_at(track.legs[at].end))
  }

  bounds
}

// From the vehicle to a point, multiplied by ten and by the place's scale. So a stride is the
// extent times that scale.
pub spec fn offset(here: Place, point: Point) -> Arrow {
  Arrow { x: 10 * (point.x * here.scale - here.x), y: 10 * (point.y * here.scale - here.y) }
}

pub spec fn is_away(here: Place, extent: Int, point: Point) -> Bool {
  opaque

  offset(here, point).length() >= extent * here.scale
}

pub spec data Portion { part: Int, whole: Int }

// The arrow points from the vehicle to where a slide is just a stride away, and getting farther.
pub spec fn points_to_exit(arrow: Arrow, here: Place, extent: Int, from: Point, to: Point) -> Bool {
  opaque

  any portion: Portion {
    is_exit(arrow, offset(here, from), offset(here, to), extent * here.scale, portion)
  }
}

pub spec fn is_exit(arrow: Arrow, start: Arrow, end: Arrow, stride: Int, portion: Portion) -> Bool {
  (step_x, step_y, side) = (end.x - start.x, end.y - start.y, stride * portion.whole)
  0 < portion.part <= portion.whole
    and arrow.x == start.x * portion.whole + step_x * portion.part
    and arrow.y == start.y * portion.whole + step_y * portion.part
    and arrow.length() == side
    and ((step_x != 0 and arrow.x == if step_x > 0 { side } else { -side })
      or (step_y != 0 and arrow.y == if step_y > 0 { side } else { -side }))
}

// The last leg, up to `now`, that starts a stride away or more.
pub spec fn way_in(legs: [Leg], now: Leg, here: Place, extent: Int) -> Leg? {
  legs.last_where(
    leg => leg.start.time <= now.start.time and is_away(here, extent, leg.start.place)
  )
}

// The first leg, from `now` on, that ends a stride away or more.
pub spec fn way_out(legs: [Leg], now: Leg, here: Place, extent: Int) -> Leg? {
  legs.first_where(leg => leg.end.time >= now.end.time and is_away(here, extent, leg.end.place))
}

pub spec fn is_heading(heading: Vector?, legs: [Leg], now: Leg, here: Place, extent: Int) -> Bool {
  if way_in(legs, now, here, extent) is some(leg) {
    heading is some(vector)
      and points_to_exit(vector.arrow().reversed(), here, extent, leg.end.place, leg.start.place)
  } else if way_out(legs, now, here, extent) is some(leg) {
    heading is some(vector)
      and points_to_exit(vector.arrow(), here, extent, leg.start.place, leg.end.place)
  } else {
    heading is none
  }
}

// A vehicle that has a facing heads that way, however it moves.
pub fn Compass.heading(self, time: Fraction) -> Vector? {
  claim every slide: Leg {
    if is_slide(slide, @track.samples)
        and slide.gives_facing_at(time)
        and slide.start.facing is some(facing) {
      result == facing.vector()
    }
  }

  if @track.facing_at(time) is some(facing) { facing.vector() } else { @stride_heading(time) }
}

// Points from where the vehicle last was a stride away to where it is, at a time on its track. If
// it hasn't been that far yet, it points to where it first will be, and if it never is, it's none.
fn Compass.stride_heading(self, time: Fraction) -> Vector? {
  claim if @track.legs.first_where(leg => leg.has(time)) is some(leg) {
    is_heading(result, @track.legs, leg, leg.place_at(time), @extent.value())
  }

  at = @track.leg_at(time)
  now = @track.legs[at]
  proof is_the_first_leg(@track, at, time)
  proof slides_start_inside(@track, at, time, @extent.value())
  vicinity = Vicinity(now, time, @extent)
  if @last_entry(vicinity, now) is some(leg) {
    return vicinity.toward_exit(leg.end.place, leg.start.place).reversed()
  }

  leg = try @next_exit(vicinity, now)
  vicinity.toward_exit(leg.start.place, leg.end.place)
}

// A leg with both ends inside the vicinity stays inside, so only the ends need looking at.
fn Compass.last_entry(self, vicinity: Vicinity, now: Leg) -> Leg? {
  claim result == way_in(@track.legs, now, vicinity.here, vicinity.extent.value())

  until = now.start.time
  var walk = Walk(@path, :backward)
  while walk.peek() is some(box) {
    invariant every at, leg in @track.legs {
      if leg.start.time <= until and vicinity.lacks(leg.start.place) {
        walk.owes(at / legs_per_box)
      }
    }

    if box.time.low > until or vicinity.covers(box) {
      walk.skip()
    } else if walk.enter() is some(entered) {
      (first, end) = legs_of_box(@track, entered)
      for at in reverse first..end {
        invariant every done in at..end {
          @track.legs[done].start.time > until or not vicinity.lacks(@track.legs[done].start.place)
        }

        leg = @track.legs[at]
        if leg.start.time <= until and not vicinity.has(leg.start.place) { return leg }
      }
    }
  }

  none
}

fn Compass.next_exit(self, vicinity: Vicinity, now: Leg) -> Leg? {
  claim result == way_out(@track.legs, now, vicinity.here, vicinity.extent.value())

  from = now.end.time
  var walk = Walk(@path, :forward)
  while walk.peek() is some(box) {
    invariant every at, leg in @track.legs {
      if leg.end.time >= from and vicinity.lacks(leg.end.place) { walk.owes(at / legs_per_box) }
    }

    if box.time.high < from or vicinity.covers(box) {
      walk.skip()
    } else if walk.enter() is some(entered) {
      (first, end) = legs_of_box(@track, entered)
      for at in first..end {
        invariant every done in first..at {
          @track.legs[done].end.time < from or not vicinity.lacks(@track.legs[done].end.place)
        }

        leg = @track.legs[at]
        if leg.end.time >= from and not vicinity.has(leg.end.place) { return leg }
      }
    }
  }

  none
}

// The position of the box's first leg, and of the one after its last.
fn legs_of_box(track: Track, box: Size) -> (Int, Int) {
  (box * legs_per_box, min((box + 1) * legs_per_box, track.legs.size))
}

// Around where the vehicle is at a time on this leg.
fn Vicinity.new(leg: Leg, time: Fraction, extent: Whole) -> Vicinity {
  claim result.here == leg.place_at(time) and result.extent == extent

  elapsed = time.minus(Fraction.of(leg.start.time))
  duration = leg.step_time().times(elapsed.bottom)
  place = leg.start.place.vector().times(duration).plus(leg.step().times(elapsed.top))
  prove place.arrow() == Arrow { x: leg.place_at(time).x, y: leg.place_at(time).y }
  Vicinity {
    center: place.times(Whole(strides_per_extent)),
    stride: extent.times(duration),
    scale: duration.times(Whole(strides_per_extent)),
    here: proof_only(leg.place_at(time)),
    extent: proof_only(extent),
  }
}

fn Vicinity.offset(self, point: Point) -> Vector {
  claim result.arrow() == offset(@here, point)

  point.vector().times(@scale).plus(@center.reversed())
}

spec fn Vicinity.lacks(self, point: Point) -> Bool { is_away(@here, @extent.value(), point) }

fn Vicinity.has(self, point: Point) -> Bool {
  claim result == not @lacks(point)

  step = @offset(point)
  step.x.abs().is_below(@stride) and step.y.abs().is_below(@stride)
}

fn Vicinity.covers(self, box: Bounds) -> Bool {
  claim every sample: Sample {
    if result and box.covers(box_at(sample)) { not @lacks(sample.place) }
  }

  @has(Point { x: box.x.low, y: box.y.low }) and @has(Point { x: box.x.high, y: box.y.high })
}

// The direction from the center to where a slide leaves the square. The slide has to pass through
// the square, and end outside it.
fn Vicinity.toward_exit(self, from: Point, to: Point) -> Vector {
  claim if passes_by(@here, @extent.value(), from, to) and @lacks(to) {
    points_to_exit(result.arrow(), @here, @extent.value(), from, to)
  }

  (start, step) = (@offset(from), from.to(to).times(@scale))
  prove step.x.value() == offset(@here, to).x - start.x.value(),
    step.y.value() == offset(@here, to).y - start.y.value()
  part = match (@part_to_side(start.x, step.x), @part_to_side(start.y, step.y)) {
    (some(in_x), some(in_y)) => least(in_x, in_y)
    (in_x, in_y) => (in_x else in_y) else panic("a slide that leaves the square moves")
  }

  proof if @part_to_side(start.x, step.x) is some(side) {
    stays_short(start.x.value(), step.x.value(), @stride.value(), part, side)
  }

  proof if @part_to_side(start.y, step.y) is some(side) {
    stays_short(start.y.value(), step.y.value(), @stride.value(), part, side)
  }

  exit = start.times(part.bottom).plus(step.times(part.top))
  proof nearest_side_is_the_exit(exit.arrow(), @here, @extent.value(), from, to, Portion {
    part: part.top.value(),
    whole: part.bottom.value(),
  })

  exit
}

// On one axis, how much of the step it takes to reach the side of the square that it's going to.
fn Vicinity.part_to_side(self, start: Whole, step: Whole) -> Fraction? {
  claim (result is none) == (step.value() == 0)
  claim if result is some(part) {
    start.value() * part.bottom.value() + step.value() * part.top.value()
      == if step.value() > 0 {
        @stride.value() * part.bottom.value()
      } else {
        -@stride.value() * part.bottom.value()
      }
  }

  if step.is_zero() { return none }
  side = if step.is_positive() { @stride } else { @stride.negated() }
  Fraction(side.minus(start), step)
}
