// What is measured about a pair of vehicles, and when.
import ./fraction { Fraction, at_most, greatest, least }

// The times from `start` to `end`, including both.
pub data Span { start: Fraction, end: Fraction }

pub spec fn Span.has(self, time: Fraction) -> Bool { at_most(@start, time) and at_most(time, @end) }

// How much time there was to spare, and when it was measured.
pub data Margin { spare: Fraction, at: Fraction }

// One of the two vehicles of a pair.
pub type Role = first | second

// The leader left some ground at `delay.at`, and the other vehicle reached it `delay.spare` later.
pub data Handover { delay: Margin, leader: Role }

// A stretch of time in which two vehicles were dangerously close, with its narrowest margins.
pub data CloseCall {
  span: Span,
  // How soon they would have collided if both had held their course. It's 0 for contact.
  collision: Margin? = none,
  handover: Handover? = none,
}

// When the outlines first touched, if they did.
pub fn CloseCall.contact(self) -> Fraction? {
  collision = try @collision
  if collision.spare.top.is_zero() { collision.at } else { none }
}

fn Span.touches(self, other: Span) -> Bool {
  not @end.is_below(other.start) and not other.end.is_below(@start)
}

// Of two equal margins, the earlier one counts as narrower.
fn Margin.is_narrower(self, other: Margin) -> Bool {
  if @spare.is_below(other.spare) { return true }
  not other.spare.is_below(@spare) and @at.is_below(other.at)
}

fn Handover.is_narrower(self, other: Handover) -> Bool {
  if @delay.is_narrower(other.delay) { return true }
  @leader is :first and other.leader is :second and not other.delay.is_narrower(@delay)
}

// Stretches this close call over the other, and keeps the narrower of each margin.
pub fn CloseCall.absorb(edit self, other: CloseCall) {
  @span = Span {
    start: least(@span.start, other.span.start),
    end: greatest(@span.end, other.span.end),
  }

  if other.collision is some(theirs) {
    if @collision.map(ours => theirs.is_narrower(ours)) else true { @collision = theirs }
  }

  if other.handover is some(theirs) {
    if @handover.map(ours => theirs.is_narrower(ours)) else true { @handover = theirs }
  }
}

// Adds the call to the list, as part of the last one if they touch in time. A long drive has
// millions of calls, and most touch the one before, so this keeps the list short until it's
// `joined`.
pub fn add(edit calls: List<CloseCall>, call: CloseCall) {
  if calls.last() is some(last) and last.span.touches(call.span) {
    calls[calls.size - 1].absorb(call)
  } else {
    calls.push(call)
  }
}

// Joins the close calls that overlap or touch in time. The result is in order.
pub fn joined(take calls: List<CloseCall>) -> List<CloseCall> {
  calls.sort_with((a, b) => a.span.start.is_below(b.span.start))

  var groups = List<CloseCall>()
  for call in calls { add(edit groups, call) }
  groups
}
