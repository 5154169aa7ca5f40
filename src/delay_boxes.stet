// Rules out delays, by boxes around two vehicles' positions and times. A vehicle that's sampled
// densely has thousands of legs within the delay of each of the other's, so they have to be ruled
// out a stretch at a time.
part proofs/delay_boxes

import ./box_tree { Bounds, BoxTree, Extent }
import ./close_call { CloseCall, Handover, Margin, Span }
import ./fraction { Fraction, at_most }
import ./handover { is_handover }
import ./outline { Outline }
import ./proofs/sweep
import ./track { Leg, box_at }
import ./vector { Place }
import ./vehicle { Vehicle }

pub type DelayBoxes {
  pub readonly path: BoxTree,  // It has a box around each leg.
  // How far any of its outlines reaches beyond a position, and the longest delay beyond a time.
  padding: Bounds,
  all_ground: Bounds,
}
  claim every box in @path.leaves() { @all_ground.covers(padded(box, @padding)) }

pub spec fn DelayBoxes.is_of(self, one: Vehicle, max_delay: Int) -> Bool {
  @path.leaves().size == one.track.legs.size and every at, leg in one.track.legs {
    holds(@path.leaves()[at], leg) and @is_padded_for(one.outline_on(leg), max_delay)
  }
}

pub spec fn DelayBoxes.is_padded_for(self, outline: Outline, max_delay: Int) -> Bool {
  @padding.time == Extent { low: 0, high: max_delay } and every corner in outline.corners {
    @padding.x.low <= corner.x <= @padding.x.high and @padding.y.low <= corner.y <= @padding.y.high
  }
}

pub spec fn holds(box: Bounds, leg: Leg) -> Bool {
  box.covers(box_at(leg.start)) and box.covers(box_at(leg.end))
}

pub fn DelayBoxes.new(one: Vehicle, max_delay: Int) -> DelayBoxes {
  claim result.is_of(one, max_delay)

  path = BoxTree(one.track.legs.map(leg => box_at(leg.start).union(box_at(leg.end))))
  var padding = padding_for(one.outline_of(0), max_delay)
  for pose in one.poses { padding = padding.union(padding_for(pose, max_delay)) }

  all_ground = padded(path.whole(), padding)
  DelayBoxes { path, padding, all_ground }
}

fn padding_for(outline: Outline, max_delay: Int) -> Bounds {
  Bounds {
    x: outline.range_on(point => point.x),
    y: outline.range_on(point => point.y),
    time: Extent { low: 0, high: max_delay },
  }
}

// Around the ground that the vehicle covers while it's in the box, until the longest delay is over.
pub fn DelayBoxes.ground(self, box: Bounds) -> Bounds { padded(box, @padding) }

fn padded(box: Bounds, padding: Bounds) -> Bounds {
  Bounds { x: sum(box.x, padding.x), y: sum(box.y, padding.y), time: sum(box.time, padding.time) }
}

fn sum(a: Extent, b: Extent) -> Extent {
  Extent.covering(i128(a.low) + b.low, i128(a.high) + b.high)
}

pub fn DelayBoxes.is_near(self, other: DelayBoxes) -> Bool {
  claim every ours in @path.leaves() {
    every theirs in other.path.leaves() {
      if @ground(ours).meets(other.ground(theirs)) { result }
    }
  }

  @all_ground.meets(other.all_ground)
}

// No delay between legs in these boxes lies outside this close call, or is narrower than its own.
pub fn worst_case(ours: Bounds, theirs: Bounds) -> CloseCall {
  require ours.time.low <= ours.time.high

  (first, second) = (ours.time, theirs.time)
  start = Fraction.of(min(first.low, second.low))
  end = Fraction.of(max(first.high, second.high))
  wait = max(i128(max(first.low, second.low)) - min(first.high, second.high), 0)
  CloseCall {
    span: Span(start, end),
    handover: Handover { delay: Margin { spare: Fraction.of(wait), at: start }, leader: :first },
  }
}

// So two legs that have a short delay are in boxes whose ground meets.
pub proof fn handover_is_boxed(
  handover: Handover,
  arrived: Fraction,
  max_delay: Int,
  one: Outline,
  first: Leg,
  ours: Bounds,
  our_boxes: DelayBoxes,
  other: Outline,
  second: Leg,
  theirs: Bounds,
  their_boxes: DelayBoxes,
) {
  require our_boxes.is_padded_for(one, max_delay), their_boxes.is_padded_for(other, max_delay)
  require holds(ours, first), holds(theirs, second)
  require handover.delay.is_within(max_delay),
    is_handover(handover, arrived, one, first, other, second)
  claim our_boxes.ground(ours).meets(their_boxes.ground(theirs))

  left = handover.delay.at
  (first_time, second_time) = if handover.leader is :first {
    (left, arrived)
  } else {
    (arrived, left)
  }

  ground_has_outline(our_boxes, ours, one, first, max_delay, first_time)

  // And likewise for the other vehicle.
  ground_has_outline(their_boxes, theirs, other, second, max_delay, second_time)
  sweep.touching_boxes_meet(
    one,
    first.place_at(first_time),
    our_boxes.ground(ours),
    other,
    second.place_at(second_time),
    their_boxes.ground(theirs),
  )
  sweep.handover_is_soon(handover, arrived, max_delay, one, first, other, second)
}

// The worst case of those boxes takes in the delay.
pub proof fn handover_is_bounded(
  handover: Handover,
  arrived: Fraction,
  one: Outline,
  first: Leg,
  ours: Bounds,
  other: Outline,
  second: Leg,
  theirs: Bounds,
) {
  require holds(ours, first), holds(theirs, second), handover.delay.spare.top.value() >= 0
  require is_handover(handover, arrived, one, first, other, second)
  claim worst_case(ours, theirs).has_handover(handover, arrived)

  left = handover.delay.at
  (first_time, second_time) = if handover.leader is :first {
    (left, arrived)
  } else {
    (arrived, left)
  }

  // The first vehicle's time is in its box.
  stays_in_its_box(ours, first, first_time)

  // And likewise for the other vehicle.
  stays_in_its_box(theirs, second, second_time)
  worst_case_is_a_bound(handover, arrived, ours, first_time, theirs, second_time)
}
