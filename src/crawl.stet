// Leaves out the incidents in which both vehicles only crawl.
import ./pace { Pace, Speed }
import ./survey { Incident, Limits, have_own_names }
import ./vehicle { Vehicle }

// The survey's incidents, less those in which both vehicles stay slower than `min_speed` and never
// touch. Contact is never missed, so it's listed at any speed.
pub fn incidents(take vehicles: List<Vehicle>, limits: Limits, min_speed: Speed) -> List<Incident> {
  proved require have_own_names(vehicles)

  // Nothing is slower than 0, so there's no need to work out any speed.
  if min_speed == 0 { return survey.incidents(vehicles, limits) }

  // These come first so that the survey can take the vehicles without copying them.
  paces = Map.of(vehicles, one => (one.name, Pace(one.track, min_speed)))
  var found = survey.incidents(vehicles, limits)
  found.retain(incident => incident.call.contact() is not none or is_fast(incident, paces))
  found
}

fn is_fast(incident: Incident, paces: Map<Text, Pace>) -> Bool {
  span = incident.call.span
  paces[incident.first].is_fast_during(span) or paces[incident.second].is_fast_during(span)
}
