// Sums up a run by pair of vehicles.
import ./close_call { CloseCall }
import ./survey { Incident }

// `overall` has the narrowest margins from any of the pair's incidents.
pub data Pair { first: Text, second: Text, incident_count: Int, overall: CloseCall }

// Lists the pairs that had any incident, by name.
pub fn summarize(incidents: [Incident]) -> List<Pair> {
  var by_names = Map<(Text, Text), Pair>()
  for incident in incidents {
    edit pair = by_names.get_or_insert((incident.first, incident.second), Pair {
      first: incident.first,
      second: incident.second,
      incident_count: 0,
      overall: incident.call,
    })

    pair.incident_count += 1
    pair.overall.absorb(incident.call)
  }

  by_names.values().sorted_by(pair => (pair.first[..], pair.second[..]))
}
