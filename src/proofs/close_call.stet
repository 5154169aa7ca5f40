// Why a close call that has been absorbed stays included, whatever is absorbed later.
part of close_call

pub proof fn narrowness_is_transitive(a: Margin, b: Margin, c: Margin) {
  about a.is_as_narrow(b), b.is_as_narrow(c)
  claim if a.is_as_narrow(b) and b.is_as_narrow(c) { a.is_as_narrow(c) }
}

pub proof fn includes_itself(call: CloseCall) {
  about call.includes(call)
  claim call.includes(call)
}

pub proof fn including_is_transitive(a: CloseCall, b: CloseCall, c: CloseCall) {
  about a.includes(b), b.includes(c)
  claim if a.includes(b) and b.includes(c) { a.includes(c) }
}

// A margin that starts no later than another and is no longer ends sooner, unless they're the same.
pub proof fn ends_in_order(a: Margin, a_end: Fraction, b: Margin, b_end: Fraction) {
  require a.ends_at(a_end), b.ends_at(b_end)
  claim if at_most(a.at, b.at) and at_most(a.spare, b.spare) {
    at_most(a_end, b_end)
      and at_most(b_end, a_end) == (at_most(b.at, a.at) and at_most(b.spare, a.spare))
  }

  ats = a.at.bottom.value() * b.at.bottom.value()
  spares = a.spare.bottom.value() * b.spare.bottom.value()
  ends = a_end.bottom.value() * b_end.bottom.value()
  prove ats * spares > 0, spares * ends > 0, ats * ends > 0
  signs.weighted_sum(
    gap(a_end, b_end),
    ats * spares,
    gap(a.at, b.at),
    spares * ends,
    gap(a.spare, b.spare),
    ats * ends,
  )
}

pub proof fn ends_no_sooner(margin: Margin, end: Fraction) {
  about margin.ends_at(end)
  claim if margin.ends_at(end) {
    at_most(margin.at, end) == (margin.spare.top.value() >= 0)
      and at_most(end, margin.at) == (margin.spare.top.value() <= 0)
  }
}

pub proof fn including_keeps_collision(group: CloseCall, call: CloseCall, margin: Margin) {
  about group.includes(call), call.has_collision(margin)
  claim if group.includes(call) and call.has_collision(margin) { group.has_collision(margin) }
}

pub proof fn including_keeps_handover(
  group: CloseCall,
  call: CloseCall,
  handover: Handover,
  arrived: Fraction,
) {
  about group.includes(call), call.has_handover(handover, arrived)
  claim if group.includes(call) and call.has_handover(handover, arrived) {
    group.has_handover(handover, arrived)
  }
}
