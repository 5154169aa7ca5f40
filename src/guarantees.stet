// What the claims on `incidents` come to, in the words of the spec.
part of survey

// If two outlines touch at any moment, as each slides from a sample to the next, then an incident
// of that pair takes in the moment, and shows contact then or earlier.
pub proof fn contact_is_never_missed(
  vehicles: List<Vehicle>,
  limits: Limits,
  one: Vehicle,
  other: Vehicle,
  time: Fraction,
) {
  require have_own_names(vehicles), vehicles.has(one), vehicles.has(other), one.name < other.name
  require closeness.touch_at(one, other, time)
  claim if incidents(vehicles, limits) returns found {
    any incident in found {
      incident.is_between(one, other)
        and incident.call.span.has(time)
        and incident.call.contact() is some(contact)
        and at_most(contact, time)
    }
  }

  if incidents(vehicles, limits) returns found {
    contact_is_listed(found, vehicles, one, other, limits, time)
  }
}

// The outlines do touch when an incident says so.
pub proof fn contact_is_never_false(vehicles: List<Vehicle>, limits: Limits) {
  require have_own_names(vehicles)
  claim every incident in incidents(vehicles, limits) {
    if incident.call.contact() is some(time) {
      any one in vehicles {
        any other in vehicles {
          incident.is_between(one, other) and closeness.touch_at(one, other, time)
        }
      }
    }
  }

  prove every one in vehicles {
    every other in vehicles {
      every margin: Margin {
        if margin.spare.top.value() == 0 and would_collide(one, other, margin, limits) {
          closeness.touch_at(one, other, margin.at)
        }
      }
    }
  } by {
    closeness.contact_is_a_collision(one, other, margin, limits)
  }
}

// The order in which vehicles are listed changes nothing.
pub proof fn order_changes_nothing(
  some_way: List<Vehicle>,
  another_way: List<Vehicle>,
  limits: Limits,
) {
  require have_own_names(some_way),
    have_own_names(another_way),
    is_permutation(some_way, another_way)
  claim incidents(some_way, limits) == incidents(another_way, limits)

  permutation_sorted(
    in_arrival_order(some_way),
    in_arrival_order(another_way),
    (a, b) => a.arrives_before(b),
  )
}
