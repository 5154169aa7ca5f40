// Why skipping legs by their boxes loses no close call.
part of encounter

spec fn are_between(walls: Walls, one: Vehicle, a: Int, other: Vehicle, b: Int) -> Bool {
  0 <= a < one.track.legs.size
    and 0 <= b < other.track.legs.size
    and identical(walls.first, one.outline_on(one.track.legs[a]))
    and identical(walls.second, other.outline_on(other.track.legs[b]))
}

spec fn WallCache.is_between(self, one: Vehicle, other: Vehicle) -> Bool {
  are_between(@walls, one, @ours, other, @theirs)
}

// The calls show all that there is to find on leg `a` of one vehicle and leg `b` of the other.
spec fn has_collisions_of(
  calls: [CloseCall],
  one: Vehicle,
  a: Int,
  other: Vehicle,
  b: Int,
  limits: Limits,
) -> Bool {
  every margin: Margin {
    if margin.is_within(limits.collision) and legs_collide(one, a, other, b, margin) {
      any call in calls { call.has_collision(margin) }
    }
  }
}

spec fn has_handovers_led_by(
  leader: Role,
  calls: [CloseCall],
  one: Vehicle,
  a: Int,
  other: Vehicle,
  b: Int,
  limits: Limits,
) -> Bool {
  every found: Handover {
    every arrived: Fraction {
      if found.leader == leader
          and found.delay.is_within(limits.delay)
          and legs_share_ground(one, a, other, b, found, arrived) {
        any call in calls { call.has_handover(found, arrived) }
      }
    }
  }
}

spec fn has_handovers_of(
  calls: [CloseCall],
  one: Vehicle,
  a: Int,
  other: Vehicle,
  b: Int,
  limits: Limits,
) -> Bool {
  has_handovers_led_by(:first, calls, one, a, other, b, limits)
    and has_handovers_led_by(:second, calls, one, a, other, b, limits)
}

// Nothing has been lost, and nothing made up.
spec fn builds_on(
  calls: [CloseCall],
  earlier: [CloseCall],
  one: Vehicle,
  other: Vehicle,
  limits: Limits,
) -> Bool {
  closeness.shows_as_much(calls, earlier)
    and if every call in earlier { is_real(call, one, other, limits) } {
      every call in calls { is_real(call, one, other, limits) }
    }
}

proof fn adding_builds_on(
  calls: [CloseCall],
  earlier: [CloseCall],
  added: CloseCall,
  one: Vehicle,
  other: Vehicle,
  limits: Limits,
) {
  require is_real(added, one, other, limits), close_call.is_included(added, calls)
  require every call: CloseCall {
    if close_call.is_included(call, earlier) { close_call.is_included(call, calls) }
  }

  require every group in calls { group.is_made_of(earlier + [added]) }
  claim builds_on(calls, earlier, one, other, limits) and closeness.shows_as_much(calls, [added])

  closeness.grouping_is_faithful(calls, earlier + [added], one, other, limits)
}

proof fn cutting_loses_nothing(
  one: Vehicle,
  a: Int,
  other: Vehicle,
  b: Int,
  until: Fraction,
  limits: Limits,
) {
  require until.top.value() == min(one.track.last_time(), other.track.last_time()),
    until.bottom.value() == 1
  claim every margin: Margin {
    if margin.is_within(limits.collision) and legs_collide(one, a, other, b, margin) {
      at_most(margin.at, until) and would_collide(one, other, margin, limits)
    }
  } by {
    closeness.collision_is_on_slides(one, a, other, b, margin, limits)
  }
}

proof fn boxes_miss_nothing(first: Filters, second: Filters, limits: Limits) {
  require first.limits == limits, second.limits == limits

  (one, other) = (first.vehicle, second.vehicle)
  claim every margin: Margin {
    if would_collide(one, other, margin, limits) {
      margin.is_within(limits.collision) and any a: Size {
        any b: Size {
          legs_collide(one, a, other, b, margin)
            and boxes_meet(first.collision_boxes, a, second.collision_boxes, b)
        }
      }
    }
  } by {
    closeness.collision_is_on_legs(one, other, margin, limits)
    prove every a: Size {
      every b: Size {
        if legs_collide(one, a, other, b, margin) {
          boxes_meet(first.collision_boxes, a, second.collision_boxes, b)
        }
      }
    } by {
      collision_boxes.collision_is_boxed(
        margin,
        limits.collision,
        one.outline_on(one.track.legs[a]),
        one.track.legs[a],
        first.collision_boxes.leaves()[a],
        other.outline_on(other.track.legs[b]),
        other.track.legs[b],
        second.collision_boxes.leaves()[b],
      )
    }
  }
}

proof fn handovers_are_on_legs(one: Vehicle, other: Vehicle, limits: Limits) {
  claim every found: Handover {
    every arrived: Fraction {
      if share_ground(one, other, found, arrived, limits) {
        found.delay.is_within(limits.delay) and any a: Size {
          any b: Size { legs_share_ground(one, a, other, b, found, arrived) }
        }
      }
    }
  } by {
    closeness.handover_is_on_legs(one, other, found, arrived, limits)
  }
}

// Both legs are in these boxes of the vehicles' paths.
spec fn are_boxed(
  first: Filters,
  a: Int,
  ours: Bounds,
  second: Filters,
  b: Int,
  theirs: Bounds,
) -> Bool {
  0 <= a < first.delay_boxes.path.leaves().size
    and 0 <= b < second.delay_boxes.path.leaves().size
    and ours.covers(first.delay_boxes.path.leaves()[a])
    and theirs.covers(second.delay_boxes.path.leaves()[b])
}

proof fn grounds_meet(
  found: Handover,
  arrived: Fraction,
  first: Filters,
  a: Int,
  ours: Bounds,
  second: Filters,
  b: Int,
  theirs: Bounds,
  limits: Limits,
) {
  (one, other) = (first.vehicle, second.vehicle)

  require first.limits == limits,
    second.limits == limits,
    are_boxed(first, a, ours, second, b, theirs)
  require found.delay.is_within(limits.delay), legs_share_ground(one, a, other, b, found, arrived)

  claim first.delay_boxes.ground(ours).meets(second.delay_boxes.ground(theirs))

  delay_boxes.handover_is_boxed(
    found,
    arrived,
    limits.delay,
    one.outline_on(one.track.legs[a]),
    one.track.legs[a],
    ours,
    first.delay_boxes,
    other.outline_on(other.track.legs[b]),
    other.track.legs[b],
    theirs,
    second.delay_boxes,
  )
}

proof fn skipping_loses_nothing(
  calls: [CloseCall],
  first: Filters,
  ours: Bounds,
  second: Filters,
  theirs: Bounds,
  limits: Limits,
) {
  (one, other) = (first.vehicle, second.vehicle)

  require first.limits == limits, second.limits == limits
  require adds_nothing(calls, first, ours, second, theirs)

  claim every a: Size {
    every b: Size {
      if are_boxed(first, a, ours, second, b, theirs) {
        has_handovers_of(calls, one, a, other, b, limits)
      }
    }
  } by {
    prove every found: Handover {
      every arrived: Fraction {
        if found.delay.is_within(limits.delay)
            and legs_share_ground(one, a, other, b, found, arrived) {
          any call in calls { call.has_handover(found, arrived) }
        }
      }
    } by {
      grounds_meet(found, arrived, first, a, ours, second, b, theirs, limits)
      delay_boxes.handover_is_bounded(
        found,
        arrived,
        one.outline_on(one.track.legs[a]),
        one.track.legs[a],
        ours,
        other.outline_on(other.track.legs[b]),
        other.track.legs[b],
        theirs,
      )
    }
  }
}

proof fn parted_legs_share_nothing(
  calls: [CloseCall],
  one: Vehicle,
  other: Vehicle,
  legs: (Stretch, Stretch),
  limits: Limits,
) {
  require never_touch(one, other, legs)
  claim every a: Size {
    every b: Size {
      if legs.0.holds(a) and legs.1.holds(b) { has_handovers_of(calls, one, a, other, b, limits) }
    }
  }
}

proof fn far_paths_share_nothing(first: Filters, second: Filters, limits: Limits) {
  (one, other) = (first.vehicle, second.vehicle)

  require first.limits == limits,
    second.limits == limits,
    not first.delay_boxes.is_near(second.delay_boxes)

  claim every found: Handover {
    every arrived: Fraction { not share_ground(one, other, found, arrived, limits) }
  } by {
    handovers_are_on_legs(one, other, limits)
    prove every a: Size {
      every b: Size {
        if found.delay.is_within(limits.delay)
            and legs_share_ground(one, a, other, b, found, arrived) {
          false
        }
      }
    } by {
      (ours, theirs) = (first.delay_boxes.path.leaves()[a], second.delay_boxes.path.leaves()[b])
      grounds_meet(found, arrived, first, a, ours, second, b, theirs, limits)
    }
  }
}
