// Measures every pair of vehicles in a run, and lists their incidents.
import ./close_call { CloseCall, Role }
import ./collision
import ./fraction { Fraction, least }
import ./handover
import ./kind { Kind }
import ./outline { Outline }
import ./overlap
import ./track { Track }

pub data Vehicle { name: Text, outline: Outline, track: Track }

pub type Limit = Int where it >= 0, "can't be negative"

// The longest time to collision and the longest delay that count as close.
pub data Limits { collision: Limit, delay: Limit }

// `first` is the name that sorts first.
pub data Incident { first: Text, second: Text, kind: Kind, call: CloseCall }

// Lists the incidents by when they start, and then by name. No two vehicles may share a name.
pub fn incidents(vehicles: [Vehicle], limits: Limits) -> List<Incident> {
  var found = List<Incident>()
  for first in vehicles {
    for second in vehicles {
      if first.name < second.name { found.append(between(first, second, limits)) }
    }
  }

  found.sort_with((a, b) => a.is_before(b))
  found
}

fn Incident.is_before(self, other: Incident) -> Bool {
  (start, other_start) = (@call.span.start, other.call.span.start)
  if not start.equals(other_start) { return start.is_below(other_start) }
  (@first[..], @second[..]) < (other.first[..], other.second[..])
}

fn between(first: Vehicle, second: Vehicle, limits: Limits) -> List<Incident> {
  close_call.joined(close_calls(first, second, limits)).map(call => Incident {
    first: first.name,
    second: second.name,
    kind: kind_of(call, first.track, second.track),
    call,
  })
}

// The close calls of each leg of one vehicle with each leg of the other.
fn close_calls(first: Vehicle, second: Vehicle, limits: Limits) -> List<CloseCall> {
  walls = overlap.walls_between(first.outline, second.outline)
  together_until = Fraction.of(min(first.track.last_time(), second.track.last_time()))

  var calls = List<CloseCall>()
  for a in first.track.legs {
    for b in second.track.legs {
      if collision.find(walls, a, b, limits.collision) is some(found) {
        // A predicted collision may lie beyond the end of the recording.
        var call = found
        call.span.end = least(call.span.end, together_until)
        calls.push(call)
      }

      for leader in Role.all {
        if handover.find(walls, a, b, leader, limits.delay) is some(call) { calls.push(call) }
      }
    }
  }

  calls
}

// Goes by the headings at the narrowest time to collision, or if there's none, as each vehicle
// covered the ground that had the shortest delay.
fn kind_of(call: CloseCall, first: Track, second: Track) -> Kind {
  if call.collision is some(margin) {
    return kind.classify(first.heading(margin.at), second.heading(margin.at))
  }

  shortest = call.handover else panic("a close call has at least one margin")
  (leader, other) = if shortest.leader is :first { (first, second) } else { (second, first) }
  (left, arrived) = (shortest.delay.at, shortest.delay.at.plus(shortest.delay.spare))
  kind.classify(leader.heading(left), other.heading(arrived))
}
