// Why measuring the legs finds just what measuring every slide would.
part of closeness

pub spec fn legs_collide(one: Vehicle, a: Int, other: Vehicle, b: Int, margin: Margin) -> Bool {
  0 <= a < one.track.legs.size
    and 0 <= b < other.track.legs.size
    and is_collision(
      margin,
      one.outline_on(one.track.legs[a]),
      one.track.legs[a],
      other.outline_on(other.track.legs[b]),
      other.track.legs[b],
    )
}

pub spec fn legs_share_ground(
  one: Vehicle,
  a: Int,
  other: Vehicle,
  b: Int,
  handover: Handover,
  arrived: Fraction,
) -> Bool {
  0 <= a < one.track.legs.size
    and 0 <= b < other.track.legs.size
    and is_handover(
      handover,
      arrived,
      one.outline_on(one.track.legs[a]),
      one.track.legs[a],
      other.outline_on(other.track.legs[b]),
      other.track.legs[b],
    )
}

proof fn leg_lasts_through_slide(leg: Leg, slide: Leg, time: Fraction) {
  require leg.carries(slide)
  claim leg.start.time <= slide.start.time and slide.end.time <= leg.end.time
  claim if slide.has(time) { leg.has(time) }
}

proof fn has_equal_time(leg: Leg, margin: Margin, hit: Fraction) {
  require leg.has(margin.at), margin.ends_at(hit), margin.spare.top.value() == 0
  claim leg.has(hit)

  prove fraction.gap(margin.at, hit) == 0
}

proof fn same_collision(
  margin: Margin,
  one: Vehicle,
  leg: Leg,
  first: Leg,
  other: Vehicle,
  other_leg: Leg,
  second: Leg,
) {
  require leg.carries(first), other_leg.carries(second), first.has(margin.at), second.has(margin.at)
  require margin.spare.top.value() == 0 or share_time(first, second)
  claim is_collision(margin, one.outline_on(leg), leg, other.outline_on(other_leg), other_leg)
    == is_collision(margin, one.outline_on(first), first, other.outline_on(second), second)

  leg_lasts_through_slide(leg, first, margin.at)

  // And likewise for the other vehicle.
  leg_lasts_through_slide(other_leg, second, margin.at)
  prove every hit: Fraction {
    if margin.ends_at(hit) {
      touching(
        one.outline_on(leg),
        leg.place_at(hit),
        other.outline_on(other_leg),
        other_leg.place_at(hit),
      )
        == touching(
          one.outline_on(first),
          first.place_at(hit),
          other.outline_on(second),
          second.place_at(hit),
        )
    }
  } by {
    // With no time to spare, the hit is on both slides.
    if margin.spare.top.value() == 0 {
      has_equal_time(first, margin, hit)
      has_equal_time(second, margin, hit)
    }

    track.leg_agrees_with_slide(leg, first, hit)

    // And likewise for the other vehicle.
    track.leg_agrees_with_slide(other_leg, second, hit)
    overlap.touching_goes_by_place(
      one.outline_on(leg),
      leg.place_at(hit),
      first.place_at(hit),
      other.outline_on(other_leg),
      other_leg.place_at(hit),
      second.place_at(hit),
    )
  }
}

spec fn times_of(handover: Handover, arrived: Fraction) -> (Fraction, Fraction) {
  if handover.leader is :first {
    (handover.delay.at, arrived)
  } else {
    (arrived, handover.delay.at)
  }
}

proof fn same_handover(
  handover: Handover,
  arrived: Fraction,
  one: Vehicle,
  leg: Leg,
  first: Leg,
  other: Vehicle,
  other_leg: Leg,
  second: Leg,
) {
  (ours, theirs) = (times_of(handover, arrived).0, times_of(handover, arrived).1)

  require leg.carries(first), other_leg.carries(second), first.has(ours), second.has(theirs)

  claim is_handover(
    handover,
    arrived,
    one.outline_on(leg),
    leg,
    other.outline_on(other_leg),
    other_leg,
  )
    == is_handover(
      handover,
      arrived,
      one.outline_on(first),
      first,
      other.outline_on(second),
      second,
    )

  leg_lasts_through_slide(leg, first, ours)
  leg_lasts_through_slide(other_leg, second, theirs)
  track.leg_agrees_with_slide(leg, first, ours)

  // And likewise for the other vehicle.
  track.leg_agrees_with_slide(other_leg, second, theirs)
  overlap.touching_goes_by_place(
    one.outline_on(leg),
    leg.place_at(ours),
    first.place_at(ours),
    other.outline_on(other_leg),
    other_leg.place_at(theirs),
    second.place_at(theirs),
  )
}

pub proof fn collision_is_on_legs(one: Vehicle, other: Vehicle, margin: Margin, limits: Limits) {
  require would_collide(one, other, margin, limits)
  claim margin.is_within(limits.collision)
  claim any a: Size {
    any b: Size { legs_collide(one, a, other, b, margin) }
  }

  prove every first: Leg {
    every second: Leg {
      if is_slide(first, one.track.samples)
          and is_slide(second, other.track.samples)
          and is_collision(margin, one.outline_on(first), first, other.outline_on(second), second) {
        any a: Size {
          any b: Size { legs_collide(one, a, other, b, margin) }
        }
      }
    }
  } by {
    (ours, theirs) = (leg_of(one.track, first), leg_of(other.track, second))
    same_collision(
      margin,
      one,
      one.track.legs[ours],
      first,
      other,
      other.track.legs[theirs],
      second,
    )
  }
}

pub proof fn handover_is_on_legs(
  one: Vehicle,
  other: Vehicle,
  handover: Handover,
  arrived: Fraction,
  limits: Limits,
) {
  require share_ground(one, other, handover, arrived, limits)
  claim handover.delay.is_within(limits.delay)
  claim any a: Size {
    any b: Size { legs_share_ground(one, a, other, b, handover, arrived) }
  }

  prove every first: Leg {
    every second: Leg {
      if is_slide(first, one.track.samples)
          and is_slide(second, other.track.samples)
          and is_handover(
            handover,
            arrived,
            one.outline_on(first),
            first,
            other.outline_on(second),
            second,
          ) {
        any a: Size {
          any b: Size { legs_share_ground(one, a, other, b, handover, arrived) }
        }
      }
    }
  } by {
    (ours, theirs) = (leg_of(one.track, first), leg_of(other.track, second))
    same_handover(
      handover,
      arrived,
      one,
      one.track.legs[ours],
      first,
      other,
      other.track.legs[theirs],
      second,
    )
  }
}

// A prediction needs two slides that go on together, after the moment or else before it.
pub proof fn collision_is_on_slides(
  one: Vehicle,
  a: Int,
  other: Vehicle,
  b: Int,
  margin: Margin,
  limits: Limits,
) {
  require margin.is_within(limits.collision), legs_collide(one, a, other, b, margin)
  claim would_collide(one, other, margin, limits)

  (leg, other_leg, now) = (one.track.legs[a], other.track.legs[b], margin.at)
  side: Side = if margin.spare.top.value() == 0 {
    :exactly
  } else if leg.lasts(:just_after, now) and other_leg.lasts(:just_after, now) {
    :just_after
  } else {
    :just_before
  }

  prove leg.lasts(side, now) and other_leg.lasts(side, now)
  prove is_backed(leg, one.track.samples) and is_backed(other_leg, other.track.samples)
  prove every first: Leg {
    every second: Leg {
      if leg.carries(first)
          and first.lasts(side, now)
          and other_leg.carries(second)
          and second.lasts(side, now) {
        is_collision(margin, one.outline_on(first), first, other.outline_on(second), second)
      }
    }
  } by {
    same_collision(margin, one, leg, first, other, other_leg, second)
  }
}

pub proof fn handover_is_on_slides(
  one: Vehicle,
  a: Int,
  other: Vehicle,
  b: Int,
  handover: Handover,
  arrived: Fraction,
  limits: Limits,
) {
  require handover.delay.is_within(limits.delay),
    legs_share_ground(one, a, other, b, handover, arrived)
  claim share_ground(one, other, handover, arrived, limits)

  (leg, other_leg) = (one.track.legs[a], other.track.legs[b])
  (ours, theirs) = times_of(handover, arrived)
  prove leg.lasts(:exactly, ours) and other_leg.lasts(:exactly, theirs)
  prove is_backed(leg, one.track.samples) and is_backed(other_leg, other.track.samples)
  prove every first: Leg {
    every second: Leg {
      if leg.carries(first)
          and first.has(ours)
          and other_leg.carries(second)
          and second.has(theirs) {
        is_handover(
          handover,
          arrived,
          one.outline_on(first),
          first,
          other.outline_on(second),
          second,
        )
      }
    }
  } by {
    same_handover(handover, arrived, one, leg, first, other, other_leg, second)
  }
}

// Whatever one of the calls shows, one of the groups does.
pub spec fn shows_as_much(groups: [CloseCall], calls: [CloseCall]) -> Bool {
  every call in calls {
    every margin: Margin {
      if call.has_collision(margin) {
        any group in groups { group.has_collision(margin) }
      }
    }
      and every handover: Handover {
        every arrived: Fraction {
          if call.has_handover(handover, arrived) {
            any group in groups { group.has_handover(handover, arrived) }
          }
        }
      }
  }
}

pub proof fn grouping_is_faithful(
  groups: [CloseCall],
  calls: [CloseCall],
  one: Vehicle,
  other: Vehicle,
  limits: Limits,
) {
  require every call in calls { close_call.is_included(call, groups) }
  require every group in groups { group.is_made_of(calls) }
  claim shows_as_much(groups, calls)
  claim if every call in calls { is_real(call, one, other, limits) } {
    every group in groups { is_real(group, one, other, limits) }
  }
}

pub proof fn contact_is_a_collision(one: Vehicle, other: Vehicle, margin: Margin, limits: Limits) {
  require margin.spare.top.value() == 0
  claim touch_at(one, other, margin.at) == would_collide(one, other, margin, limits)

  prove every first: Leg {
    every second: Leg {
      is_collision(margin, one.outline_on(first), first, other.outline_on(second), second)
        == (first.has(margin.at)
          and second.has(margin.at)
          and touching(
            one.outline_on(first),
            first.place_at(margin.at),
            other.outline_on(second),
            second.place_at(margin.at),
          ))
    }
  } by {
    prove every hit: Fraction {
      if margin.ends_at(hit) {
        touching(
          one.outline_on(first),
          first.place_at(hit),
          other.outline_on(second),
          second.place_at(hit),
        )
          == touching(
            one.outline_on(first),
            first.place_at(margin.at),
            other.outline_on(second),
            second.place_at(margin.at),
          )
      }
    } by {
      same_time_same_place(first, margin.at, hit)

      // And likewise for the other vehicle.
      same_time_same_place(second, margin.at, hit)
      overlap.touching_goes_by_place(
        one.outline_on(first),
        first.place_at(margin.at),
        first.place_at(hit),
        other.outline_on(second),
        second.place_at(margin.at),
        second.place_at(hit),
      )
    }
  }
}

proof fn same_time_same_place(leg: Leg, time: Fraction, also: Fraction) {
  require fraction.gap(time, also) == 0
  claim leg.place_at(time).equals(leg.place_at(also))

  (here, there) = (leg.place_at(time), leg.place_at(also))
  prove here.x * also.bottom.value() == there.x * time.bottom.value()

  // The same goes for y.
  prove here.y * also.bottom.value() == there.y * time.bottom.value()
}
