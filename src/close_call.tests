fn margin(spare: Int, at: Int) -> Margin {
  Margin { spare: Fraction.of(spare), at: Fraction.of(at) }
}

fn lasting(start: Int, end: Int) -> CloseCall {
  CloseCall { span: Span { start: Fraction.of(start), end: Fraction.of(end) } }
}

test "close calls that touch are joined, and those with a gap aren't" {
  expect joined([]) == []
  expect joined([lasting(10, 12), lasting(2, 3), lasting(0, 7), lasting(7, 9), lasting(4, 5)])
    == [lasting(0, 9), lasting(10, 12)]
}

test "joining keeps the narrowest of each margin, and the earliest of a tie" {
  handover = Handover { delay: margin(3, 6), leader: :second }
  calls = [
    CloseCall { ..lasting(0, 9), collision: margin(5, 1) },
    CloseCall { ..lasting(1, 9), collision: margin(2, 8) },
    CloseCall { ..lasting(2, 9), collision: margin(2, 4), handover },
    CloseCall { ..lasting(3, 9), handover: Handover { delay: margin(4, 3), leader: :first } },
  ]

  expect joined(calls) == [CloseCall { ..lasting(0, 9), collision: margin(2, 4), handover }]
}

test "if both vehicles led by the same delay at the same moment, the first is the leader" {
  calls = each([Role.first, :second], [Role.second, :first]).map(leader => CloseCall {
    ..lasting(0, 9),
    handover: Handover { delay: margin(3, 6), leader },
  })

  expect joined(calls).map(call => call.handover?.leader) == [:first]
}

expect CloseCall { ..lasting(0, 9), collision: margin(0, 4) }.contact() == Fraction.of(4)
expect CloseCall { ..lasting(0, 9), collision: margin(1, 4) }.contact() is none

test "a call that's added out of order is only joined if it touches" {
  var calls = List<CloseCall>()
  for call in [lasting(5, 6), lasting(0, 1), lasting(-2, 0)] { add(edit calls, call) }
  expect calls == [lasting(5, 6), lasting(-2, 1)]
}
