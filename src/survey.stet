// Measures every pair of vehicles in a run, and lists their incidents.
part guarantees, proofs/survey

import parallel
import ./close_call { CloseCall, Handover, Margin, has_gaps }
import ./closeness {
  is_real, legs_collide, legs_share_ground, misses_nothing, share_ground, would_collide,
}
import ./encounter { Filters }
import ./fraction { Fraction, at_most }
import ./heading { Compass }
import ./kind { Kind }
import ./proofs/sweep
import ./vehicle { Vehicle }

pub type Limit = Int where it >= 0, "can't be negative"

// The longest time to collision and the longest delay that count as close.
pub data Limits { collision: Limit, delay: Limit }

// `first` is the name that sorts first.
pub data Incident { first: Text, second: Text, kind: Kind, call: CloseCall }

pub spec fn have_own_names(vehicles: [Vehicle]) -> Bool {
  every later in 0..vehicles.size {
    every at in 0..later { vehicles[at].name != vehicles[later].name }
  }
}

pub spec fn Incident.is_between(self, one: Vehicle, other: Vehicle) -> Bool {
  @first == one.name and @second == other.name
}

pub spec fn calls_between(found: [Incident], one: Vehicle, other: Vehicle) -> [CloseCall] {
  opaque

  found.filter(incident => incident.is_between(one, other)).map(incident => incident.call)
}

// They're of different pairs, or there's a gap between them.
pub spec fn Incident.is_apart_from(self, other: Incident) -> Bool {
  opaque

  @first != other.first
    or @second != other.second
    or not at_most(@call.span.start, other.call.span.end)
    or not at_most(other.call.span.start, @call.span.end)
}

pub spec fn are_apart(found: [Incident]) -> Bool {
  every i in 0..found.size {
    every j in 0..found.size { i == j or found[i].is_apart_from(found[j]) }
  }
}

// Lists the incidents by when they start, and then by name.
pub fn incidents(take vehicles: List<Vehicle>, limits: Limits) -> List<Incident> {
  proved require have_own_names(vehicles)

  // Every contact, and every time to collision or delay within the limits, is in an incident of its
  // pair. That shows it, or a shorter one, or an equal one that's earlier.
  claim every one in old vehicles {
    every other in old vehicles {
      if one.name < other.name {
        misses_nothing(calls_between(result, one, other), one, other, limits)
      }
    }
  }

  // Each margin that an incident shows really occurred during it.
  claim every incident in result {
    any one in old vehicles {
      any other in old vehicles {
        one.name < other.name
          and incident.is_between(one, other)
          and is_real(incident.call, one, other, limits)
      }
    }
  }

  // No close call is split in two, or listed twice.
  claim are_apart(result)

  lineup = in_arrival_order(vehicles)
  found = of_lineup(lineup, limits)
  found
}

// Vehicles that arrive together go by name, so that nothing depends on how they were listed.
fn in_arrival_order(take vehicles: List<Vehicle>) -> List<Vehicle> {
  proved require have_own_names(vehicles)
  claim is_permutation(result, old vehicles) and have_own_names(result)
  claim result.strictly_sorted((a, b) => a.arrives_before(b))

  vehicles.sort_with((a, b) => a.arrives_before(b))
  vehicles
}

// A vehicle, with what's worked out for it just once, and used in each of its pairs.
type Entrant { vehicle: read Vehicle, filters: Filters, compass: Compass }
  claim identical(@filters.vehicle, @vehicle) and identical(@compass.track, @vehicle.track)

fn Entrant.new(vehicle: Vehicle, limits: Limits) -> Entrant {
  claim identical(result.vehicle, vehicle) and result.filters.limits == limits

  Entrant {
    vehicle,
    filters: Filters(vehicle, limits),
    compass: Compass(vehicle.outline, vehicle.track),
  }
}

fn of_lineup(lineup: [Vehicle], limits: Limits) -> List<Incident> {
  proved require have_own_names(lineup), lineup.strictly_sorted((a, b) => a.arrives_before(b))
  claim is_faithful(result, lineup, limits)

  entrants = parallel.filled_by(lineup.size, at => Entrant(lineup[at], limits))
  var found = of_each_pair(entrants, limits)
  spec unsorted = found
  found.sort_with((a, b) => a.is_before(b))
  proof nothing_is_left_out(found, unsorted, entrants, lineup, limits)
  found
}

fn of_each_pair(entrants: [Entrant], limits: Limits) -> List<Incident> {
  proved require is_lineup(entrants, limits)
  claim covers_pairs(result, entrants, entrants.size, limits)

  batches = parallel.filled_by(entrants.size, at => with_later_arrivals(entrants, at, limits))
  spec all_batches = batches

  var found = List<Incident>()
  for at, batch in take batches {
    // Each vehicle so far has been measured against all who come after it.
    invariant covers_pairs(found, entrants, at, limits)

    proof one_more_row(found, all_batches[at], entrants, at, limits)
    found.append(batch)
  }

  found
}

// The incidents of one vehicle with those that arrive after it, until they come too late.
fn with_later_arrivals(entrants: [Entrant], at: Size, limits: Limits) -> List<Incident> {
  proved require is_lineup(entrants, limits), at < entrants.size
  claim covers_row(result, entrants, at, entrants.size, limits)

  one = entrants[at]
  latest = i128(one.vehicle.track.last_time()) + limits.delay
  var found = List<Incident>()
  for later in at + 1..entrants.size {
    // Each pair so far is measured just once.
    invariant covers_row(found, entrants, at, later, limits)

    other = entrants[later]
    if other.vehicle.track.first_time() > latest {
      proof the_rest_come_too_late(found, entrants, at, later, limits)
      break
    }

    batch = if one.vehicle.name < other.vehicle.name {
      between(one, other, limits)
    } else {
      between(other, one, limits)
    }

    proof one_more_pair(found, batch, entrants, at, later, limits)
    found.append(batch)
  }

  found
}

fn Incident.is_before(self, other: Incident) -> Bool {
  (start, other_start) = (@call.span.start, other.call.span.start)
  if not start.equals(other_start) { return start.is_below(other_start) }
  (@first[..], @second[..]) < (other.first[..], other.second[..])
}

fn between(first: Entrant, second: Entrant, limits: Limits) -> List<Incident> {
  proved require first.filters.limits == limits, second.filters.limits == limits
  claim covers_pair(result, first.vehicle, second.vehicle, limits)

  groups = encounter.close_calls(first.filters, second.filters, limits)
  found = groups.map(call => Incident {
    first: first.vehicle.name,
    second: second.vehicle.name,
    kind: kind_of(call, first.compass, second.compass),
    call,
  })

  proof groups_are_incidents(found, groups, first.vehicle, second.vehicle, limits)
  found
}

// Goes by the headings at the narrowest time to collision, or if there's none, as each vehicle
// covered the ground that had the shortest delay.
fn kind_of(call: CloseCall, first: Compass, second: Compass) -> Kind {
  if call.collision is some(margin) {
    return kind.classify(first.heading(margin.at), second.heading(margin.at))
  }

  shortest = call.handover else panic("a close call has at least one margin")
  (leader, other) = if shortest.leader is :first { (first, second) } else { (second, first) }
  (left, arrived) = (shortest.delay.at, shortest.delay.at.plus(shortest.delay.spare))
  kind.classify(leader.heading(left), other.heading(arrived))
}
