// Leaves out the incidents in which both vehicles only crawl.
import ./closeness
import ./fraction { Fraction, at_most }
import ./pace { Pace, Speed, is_slower, stays_slower }
import ./survey { Incident, Limits, have_own_names }
import ./track { Leg, is_slide }
import ./vehicle { Vehicle }

// Its vehicles don't touch, and both stay slower than the speed throughout it.
pub spec fn is_crawl(incident: Incident, vehicles: [Vehicle], speed: Int) -> Bool {
  speed > 0 and incident.call.contact() is none and every one in vehicles {
    if one.name == incident.first or one.name == incident.second {
      stays_slower(one.track, speed, incident.call.span)
    }
  }
}

// The survey's incidents, less those in which both vehicles stay slower than `min_speed` and never
// touch. Contact is never missed, so it's listed at any speed.
pub fn incidents(take vehicles: List<Vehicle>, limits: Limits, min_speed: Speed) -> List<Incident> {
  proved require have_own_names(vehicles)

  // Just the crawls are left out. The rest are unchanged, and in the same order.
  claim survey.incidents(old vehicles, limits) returns _
  claim result == survey.incidents(old vehicles, limits)
    .filter(incident => not is_crawl(incident, old vehicles, min_speed))

  // Nothing is slower than 0, so there's no need to work out any speed.
  if min_speed == 0 { return survey.incidents(vehicles, limits) }

  // These come first so that the survey can take the vehicles without copying them.
  paces = paces_by_name(vehicles, min_speed)
  found = survey.incidents(vehicles, limits)

  var listed = List<Incident>()
  for at, incident in found {
    invariant listed == found[..at].filter(done => not is_crawl(done, old vehicles, min_speed))

    if is_listed(incident, paces) { listed.push(incident) }
  }

  listed
}

fn paces_by_name(vehicles: [Vehicle], speed: Speed) -> Map<Text, Pace> {
  proved require have_own_names(vehicles), speed > 0
  claim every one in vehicles {
    result.get(one.name) is some(pace) and pace.is_of(one.track, speed)
  }

  var paces = Map<Text, Pace>()
  for one in vehicles { paces[one.name] = Pace(one.track, speed) }
  paces
}

fn is_listed(incident: Incident, paces: Map<Text, Pace>) -> Bool {
  incident.call.contact() is not none
    or paces[incident.first].is_fast_during(incident.call.span)
    or paces[incident.second].is_fast_during(incident.call.span)
}

// An incident is listed if either of its vehicles reaches the speed at any moment of it.
pub proof fn speed_is_never_left_out(
  vehicles: List<Vehicle>,
  limits: Limits,
  min_speed: Speed,
  incident: Incident,
  one: Vehicle,
  slide: Leg,
  time: Fraction,
) {
  require have_own_names(vehicles), vehicles.has(one)
  require one.name == incident.first or one.name == incident.second
  require is_slide(slide, one.track.samples), slide.has(time), incident.call.span.has(time)
  require not is_slower(slide, min_speed)
  claim if survey.incidents(vehicles, limits) returns all
      and incidents(vehicles, limits, min_speed) returns listed {
    listed.has(incident) == all.has(incident)
  }

  prove not stays_slower(one.track, min_speed, incident.call.span)
}

// If two outlines touch at any moment, a listed incident says so, whatever the speed.
pub proof fn contact_is_never_left_out(
  vehicles: List<Vehicle>,
  limits: Limits,
  min_speed: Speed,
  one: Vehicle,
  other: Vehicle,
  time: Fraction,
) {
  require have_own_names(vehicles), vehicles.has(one), vehicles.has(other), one.name < other.name
  require closeness.touch_at(one, other, time)
  claim if incidents(vehicles, limits, min_speed) returns listed {
    any incident in listed {
      incident.is_between(one, other)
        and incident.call.span.has(time)
        and incident.call.contact() is some(contact)
        and at_most(contact, time)
    }
  }

  if incidents(vehicles, limits, min_speed) returns _ {
    survey.contact_is_never_missed(vehicles, limits, one, other, time)
  }
}
