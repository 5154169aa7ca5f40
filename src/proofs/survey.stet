// Why going through the vehicles in order of arrival measures each pair that matters, just once.
part of survey

spec fn lists_all_of(found: [Incident], one: Vehicle, other: Vehicle, limits: Limits) -> Bool {
  opaque

  misses_nothing(calls_between(found, one, other), one, other, limits)
}

spec fn is_real_for(incident: Incident, one: Vehicle, other: Vehicle, limits: Limits) -> Bool {
  incident.is_between(one, other) and is_real(incident.call, one, other, limits)
}

spec fn covers_pair(found: [Incident], one: Vehicle, other: Vehicle, limits: Limits) -> Bool {
  opaque

  lists_all_of(found, one, other, limits)
    and every incident in found { is_real_for(incident, one, other, limits) }
    and are_apart(found)
}

proof fn is_a_call_between(found: [Incident], one: Vehicle, other: Vehicle) {
  claim every call: CloseCall {
    calls_between(found, one, other).has(call)
      == any incident in found { incident.is_between(one, other) and incident.call == call }
  }
}

proof fn more_lists_as_much(
  found: [Incident],
  more: [Incident],
  one: Vehicle,
  other: Vehicle,
  limits: Limits,
) {
  require every incident in found { more.has(incident) }
  claim if lists_all_of(found, one, other, limits) { lists_all_of(more, one, other, limits) }

  is_a_call_between(found, one, other)
  is_a_call_between(more, one, other)
}

proof fn gaps_add_up(groups: [CloseCall], at: Int, later: Int) {
  require has_gaps(groups), 0 <= at < later < groups.size
  decreases later
  claim not at_most(groups[later].span.start, groups[at].span.end)

  if at + 1 < later { gaps_add_up(groups, at, later - 1) }
}

proof fn groups_are_incidents(
  found: [Incident],
  groups: [CloseCall],
  one: Vehicle,
  other: Vehicle,
  limits: Limits,
) {
  require found.size == groups.size,
    every at, incident in found {
      incident.is_between(one, other) and incident.call == groups[at]
    }

  require misses_nothing(groups, one, other, limits), has_gaps(groups)
  require every call in groups { is_real(call, one, other, limits) }
  claim covers_pair(found, one, other, limits)

  prove every i in 0..found.size {
    every j in 0..found.size {
      if i != j { found[i].is_apart_from(found[j]) }
    }
  } by {
    gaps_add_up(groups, min(i, j), max(i, j))
  }
}

spec fn is_lineup(entrants: [Entrant], limits: Limits) -> Bool {
  every entrant in entrants { entrant.filters.limits == limits }
    and every later in 0..entrants.size {
      every at in 0..later {
        entrants[at].vehicle.arrives_before(entrants[later].vehicle)
          and entrants[at].vehicle.name != entrants[later].vehicle.name
      }
    }
}

// Of two vehicles, the one whose name sorts first, and the other.
spec fn first_of(a: Entrant, b: Entrant) -> Vehicle {
  if a.vehicle.name < b.vehicle.name { a.vehicle } else { b.vehicle }
}

spec fn second_of(a: Entrant, b: Entrant) -> Vehicle {
  if a.vehicle.name < b.vehicle.name { b.vehicle } else { a.vehicle }
}

spec fn lists_pair(found: [Incident], a: Entrant, b: Entrant, limits: Limits) -> Bool {
  lists_all_of(found, first_of(a, b), second_of(a, b), limits)
}

spec fn is_of_pair(incident: Incident, a: Entrant, b: Entrant, limits: Limits) -> Bool {
  is_real_for(incident, first_of(a, b), second_of(a, b), limits)
}

// Just the incidents of the vehicle at `at` with each one after it, up to `end`.
spec fn covers_row(
  found: [Incident],
  entrants: [Entrant],
  at: Int,
  end: Int,
  limits: Limits,
) -> Bool {
  opaque

  0 <= at < end <= entrants.size
    and every later in at + 1..end { lists_pair(found, entrants[at], entrants[later], limits) }
    and every incident in found {
      any later in at + 1..end { is_of_pair(incident, entrants[at], entrants[later], limits) }
    }
    and are_apart(found)
}

// Just the incidents of the first `rows` vehicles with each one after them.
spec fn covers_pairs(found: [Incident], entrants: [Entrant], rows: Int, limits: Limits) -> Bool {
  opaque

  0 <= rows <= entrants.size
    and every at in 0..rows {
      every later in at + 1..entrants.size {
        lists_pair(found, entrants[at], entrants[later], limits)
      }
    }
    and every incident in found {
      any at in 0..rows {
        any later in at + 1..entrants.size {
          is_of_pair(incident, entrants[at], entrants[later], limits)
        }
      }
    }
    and are_apart(found)
}

proof fn appending_keeps_both(found: [Incident], batch: [Incident], limits: Limits) {
  require are_apart(found), are_apart(batch)
  require every a in found {
    every b in batch { a.first != b.first or a.second != b.second }
  }

  claim are_apart(found + batch)
  claim every one: Vehicle {
    every other: Vehicle {
      if lists_all_of(found, one, other, limits) or lists_all_of(batch, one, other, limits) {
        lists_all_of(found + batch, one, other, limits)
      }
    }
  } by {
    more_lists_as_much(found, found + batch, one, other, limits)

    // And likewise for the batch.
    more_lists_as_much(batch, found + batch, one, other, limits)
  }
}

proof fn one_more_pair(
  found: [Incident],
  batch: [Incident],
  entrants: [Entrant],
  at: Int,
  later: Int,
  limits: Limits,
) {
  require is_lineup(entrants, limits),
    0 <= at < later < entrants.size,
    covers_row(found, entrants, at, later, limits)
  require covers_pair(
    batch,
    first_of(entrants[at], entrants[later]),
    second_of(entrants[at], entrants[later]),
    limits,
  )
  claim covers_row(found + batch, entrants, at, later + 1, limits)

  appending_keeps_both(found, batch, limits)
}

proof fn one_more_row(
  found: [Incident],
  batch: [Incident],
  entrants: [Entrant],
  at: Int,
  limits: Limits,
) {
  require is_lineup(entrants, limits),
    covers_pairs(found, entrants, at, limits),
    covers_row(batch, entrants, at, entrants.size, limits)
  claim covers_pairs(found + batch, entrants, at + 1, limits)

  appending_keeps_both(found, batch, limits)
}

proof fn the_rest_come_too_late(
  found: [Incident],
  entrants: [Entrant],
  at: Int,
  late: Int,
  limits: Limits,
) {
  require is_lineup(entrants, limits),
    0 <= at < late < entrants.size,
    covers_row(found, entrants, at, late, limits)
  require entrants[late].vehicle.track.first_time()
    > entrants[at].vehicle.track.last_time() + limits.delay
  claim covers_row(found, entrants, at, entrants.size, limits)

  prove every later in late..entrants.size {
    lists_pair(found, entrants[at], entrants[later], limits)
  } by {
    never_close(
      found,
      first_of(entrants[at], entrants[later]),
      second_of(entrants[at], entrants[later]),
      limits,
    )
  }
}

proof fn never_close(found: [Incident], one: Vehicle, other: Vehicle, limits: Limits) {
  require other.track.first_time() > one.track.last_time() + limits.delay
    or one.track.first_time() > other.track.last_time() + limits.delay
  claim lists_all_of(found, one, other, limits)

  prove every margin: Margin {
    if would_collide(one, other, margin, limits) { false }
  } by {
    closeness.collision_is_on_legs(one, other, margin, limits)
  }

  prove every shared: Handover {
    every arrived: Fraction {
      if share_ground(one, other, shared, arrived, limits) { false }
    }
  } by {
    closeness.handover_is_on_legs(one, other, shared, arrived, limits)
    prove every a: Size {
      every b: Size {
        if legs_share_ground(one, a, other, b, shared, arrived) { false }
      }
    } by {
      sweep.handover_is_soon(
        shared,
        arrived,
        limits.delay,
        one.outline_on(one.track.legs[a]),
        one.track.legs[a],
        other.outline_on(other.track.legs[b]),
        other.track.legs[b],
      )
    }
  }
}

spec fn is_faithful(found: [Incident], vehicles: [Vehicle], limits: Limits) -> Bool {
  are_apart(found)
    and every one in vehicles {
      every other in vehicles {
        if one.name < other.name { lists_all_of(found, one, other, limits) }
      }
    }
    and every incident in found {
      any one in vehicles {
        any other in vehicles {
          one.name < other.name and is_real_for(incident, one, other, limits)
        }
      }
    }
}

proof fn nothing_is_left_out(
  listed: [Incident],
  found: [Incident],
  entrants: [Entrant],
  lineup: [Vehicle],
  limits: Limits,
) {
  require is_permutation(listed, found), covers_pairs(found, entrants, entrants.size, limits)
  require is_lineup(entrants, limits), entrants.size == lineup.size
  require every at, entrant in entrants { identical(entrant.vehicle, lineup[at]) }
  claim is_faithful(listed, lineup, limits)

  prove every i, one in lineup {
    every j, other in lineup {
      if one.name < other.name { lists_all_of(listed, one, other, limits) }
    }
  } by {
    prove lists_pair(found, entrants[min(i, j)], entrants[max(i, j)], limits)
    more_lists_as_much(found, listed, one, other, limits)
  }
}

proof fn contact_is_listed(
  found: [Incident],
  vehicles: [Vehicle],
  one: Vehicle,
  other: Vehicle,
  limits: Limits,
  time: Fraction,
) {
  require is_faithful(found, vehicles, limits),
    lists_all_of(found, one, other, limits),
    closeness.touch_at(one, other, time)
  claim any incident in found {
    incident.is_between(one, other)
      and incident.call.span.has(time)
      and incident.call.contact() is some(contact)
      and at_most(contact, time)
  }

  margin = Margin { spare: Fraction.of(0), at: time }
  closeness.contact_is_a_collision(one, other, margin, limits)
  prove any call in calls_between(found, one, other) { call.has_collision(margin) }
  prove any incident in found {
    incident.is_between(one, other) and incident.call.has_collision(margin)
  }

  prove every incident in found {
    if incident.call.collision is some(shown) { shown.is_within(limits.collision) }
  }
}
