// What is measured about a pair of vehicles, and when.
part proofs/close_call

import ./fraction { Fraction, at_most, gap, greatest, least }
import ./proofs/signs

// The times from `start` to `end`, including both.
pub type Span { pub readonly start: Fraction, pub readonly end: Fraction }
  claim at_most(@start, @end)

pub fn Span.new(take start: Fraction, take end: Fraction) -> Span {
  proved require at_most(start, end)
  claim result.start == old start and result.end == old end

  Span { start, end }
}

pub spec fn Span.has(self, time: Fraction) -> Bool { at_most(@start, time) and at_most(time, @end) }

// How much time there was to spare, and when it was measured.
pub data Margin { spare: Fraction, at: Fraction }

pub spec fn Margin.is_within(self, limit: Int) -> Bool {
  0 <= @spare.top.value() <= limit * @spare.bottom.value()
}

// The time to spare runs out at this time.
pub spec fn Margin.ends_at(self, time: Fraction) -> Bool {
  opaque

  gap(@at, time) * @spare.bottom.value()
    == @spare.top.value() * time.bottom.value() * @at.bottom.value()
}

// One of the two vehicles of a pair.
pub type Role = first | second

// The leader left some ground at `delay.at`, and the other vehicle reached it `delay.spare` later.
pub data Handover { delay: Margin, leader: Role }

// A stretch of time in which two vehicles were dangerously close, with its narrowest margins.
pub data CloseCall {
  span: Span,
  // How soon they would have collided if both had held their course. It's 0 for contact.
  collision: Margin? = none,
  handover: Handover? = none,
}

// When the outlines first touched, if they did.
pub fn CloseCall.contact(self) -> Fraction? {
  collision = try @collision
  if collision.spare.top.is_zero() { collision.at } else { none }
}

fn Span.touches(self, other: Span) -> Bool {
  claim result == (at_most(other.start, @end) and at_most(@start, other.end))

  not @end.is_below(other.start) and not other.end.is_below(@start)
}

// It's shorter than the other, or it's equal and no later.
pub spec fn Margin.is_as_narrow(self, other: Margin) -> Bool {
  at_most(@spare, other.spare) and if at_most(other.spare, @spare) { at_most(@at, other.at) }
}

// Likewise, and if the other is just as narrow and the first vehicle led it, the first led this
// too.
pub spec fn Handover.is_as_narrow(self, other: Handover) -> Bool {
  @delay.is_as_narrow(other.delay)
    and if other.delay.is_as_narrow(@delay) and other.leader is :first { @leader is :first }
}

fn Margin.is_narrower(self, other: Margin) -> Bool {
  claim result == not other.is_as_narrow(self)

  if @spare.is_below(other.spare) { return true }
  not other.spare.is_below(@spare) and @at.is_below(other.at)
}

fn Handover.is_narrower(self, other: Handover) -> Bool {
  claim result == not other.is_as_narrow(self)

  if @delay.is_narrower(other.delay) { return true }
  @leader is :first and other.leader is :second and not other.delay.is_narrower(@delay)
}

// Any margin is narrower than none.
fn CloseCall.has_narrower_collision(self, other: CloseCall) -> Bool {
  ours = @collision else return false
  theirs = other.collision else return true
  ours.is_narrower(theirs)
}

fn CloseCall.has_narrower_handover(self, other: CloseCall) -> Bool {
  ours = @handover else return false
  theirs = other.handover else return true
  ours.is_narrower(theirs)
}

// It lasts at least as long as the other, and its margins are at least as narrow.
pub spec fn CloseCall.includes(self, other: CloseCall) -> Bool {
  opaque

  at_most(@span.start, other.span.start)
    and at_most(other.span.end, @span.end)
    and if other.collision is some(theirs) {
      @collision is some(ours) and ours.is_as_narrow(theirs)
    }
    and if other.handover is some(theirs) { @handover is some(ours) and ours.is_as_narrow(theirs) }
}

// Absorbing the other would change nothing.
pub fn CloseCall.covers(self, other: CloseCall) -> Bool {
  claim result == @includes(other)

  if other.has_narrower_collision(self) or other.has_narrower_handover(self) { return false }
  not other.span.start.is_below(@span.start) and not @span.end.is_below(other.span.end)
}

// It takes in the moment of this time to collision, and shows that one or a narrower one.
pub spec fn CloseCall.has_collision(self, margin: Margin) -> Bool {
  opaque

  @span.has(margin.at) and @collision is some(shown) and shown.is_as_narrow(margin)
}

// It takes in the whole of this delay, and shows that one or a narrower one.
pub spec fn CloseCall.has_handover(self, handover: Handover, arrived: Fraction) -> Bool {
  opaque

  @span.has(handover.delay.at)
    and @span.has(arrived)
    and @handover is some(shown)
    and shown.is_as_narrow(handover)
}

// Each of its margins is that of one of the calls that it includes.
pub spec fn CloseCall.is_made_of(self, calls: [CloseCall]) -> Bool {
  any call in calls { @includes(call) and @collision == call.collision }
    and any call in calls { @includes(call) and @handover == call.handover }
}

pub spec fn is_close_at(calls: [CloseCall], time: Fraction) -> Bool {
  any call in calls { call.span.has(time) }
}

pub spec fn is_included(call: CloseCall, groups: [CloseCall]) -> Bool {
  any group in groups { group.includes(call) }
}

pub spec fn has_gaps(calls: [CloseCall]) -> Bool {
  every at in 1..calls.size { not at_most(calls[at].span.start, calls[at - 1].span.end) }
}

// Stretches this close call over the other, and keeps the narrower of each margin.
pub fn CloseCall.absorb(edit self, other: CloseCall) {
  claim @includes(old self) and @includes(other)
  claim @span.start == old @span.start or @span.start == other.span.start
  claim @span.end == old @span.end or @span.end == other.span.end
  claim @collision == old @collision or @collision == other.collision
  claim @handover == old @handover or @handover == other.handover

  @span = Span {
    start: least(@span.start, other.span.start),
    end: greatest(@span.end, other.span.end),
  }

  if other.has_narrower_collision(self) { @collision = other.collision }
  if other.has_narrower_handover(self) { @handover = other.handover }
}

// Adds the call to the list, as part of the last one if they touch in time. A long drive has
// millions of calls, and most touch the one before, so this keeps the list short until it's
// `joined`.
pub fn add(edit calls: List<CloseCall>, call: CloseCall) {
  claim every time: Fraction {
    is_close_at(calls, time) == (is_close_at(old calls, time) or call.span.has(time))
  }

  claim is_included(call, calls)
  claim every earlier: CloseCall {
    if is_included(earlier, old calls) { is_included(earlier, calls) }
  }

  claim every group in calls { group.is_made_of(old calls + [call]) }

  claim if has_gaps(old calls)
      and (old calls.is_empty()
        or at_most((old calls)[old calls.size - 1].span.start, call.span.start)) {
    has_gaps(calls)
  }

  prove at_most(call.span.start, call.span.end)
  if calls.last() is some(last) and last.span.touches(call.span) {
    calls[calls.size - 1].absorb(call)
  } else {
    calls.push(call)
  }
}

// Joins the close calls that overlap or touch in time. The result is in order.
pub fn joined(take calls: List<CloseCall>) -> List<CloseCall> {
  // Just the same moments are close as before.
  claim every time: Fraction { is_close_at(result, time) == is_close_at(old calls, time) }

  // No close call is split, and none has a narrower margin than the one that it became part of, or
  // an equal one that's earlier.
  claim every call in old calls { is_included(call, result) }

  // No margin is made up, or taken from a close call that's part of another group.
  claim every group in result { group.is_made_of(old calls) }

  // There's a gap between each and the next.
  claim has_gaps(result)

  calls.sort_with((a, b) => a.span.start.is_below(b.span.start))

  var groups = List<CloseCall>()
  for at, call in calls {
    invariant every time: Fraction { is_close_at(groups, time) == is_close_at(calls[..at], time) }

    // The calls so far are all in groups, which have gaps between them.
    invariant every done in calls[..at] { is_included(done, groups) }
    invariant every group in groups { group.is_made_of(calls) }

    // Sorting by start is what keeps this true.
    invariant has_gaps(groups)

    // The sort's own claims don't cover a comparison that may allocate, so its order is checked.
    if groups.last() is some(last) and call.span.start.is_below(last.span.start) {
      panic("the calls were sorted by their starts")
    }

    add(edit groups, call)
  }

  groups
}
