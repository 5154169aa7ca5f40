// Measures every pair of vehicles in a run, and lists their incidents.
import parallel
import ./box_tree { BoxTree }
import ./close_call { CloseCall, Role, Span }
import ./collision
import ./fraction { Fraction, at_most, least }
import ./handover
import ./heading { Compass }
import ./kind { Kind }
import ./outline { Outline }
import ./overlap { Walls }
import ./sweep
import ./track { Track }

pub data Vehicle { name: Text, outline: Outline, track: Track }

pub type Limit = Int where it >= 0, "can't be negative"

// The longest time to collision and the longest delay that count as close.
pub data Limits { collision: Limit, delay: Limit }

// `first` is the name that sorts first.
pub data Incident { first: Text, second: Text, kind: Kind, call: CloseCall }

// A vehicle, with the boxes that say which legs are worth measuring, and its headings.
data Swept { vehicle: read Vehicle, courses: BoxTree, trail: BoxTree, compass: Compass }

// Lists the incidents by when they start, and then by name. No two vehicles may share a name.
pub fn incidents(vehicles: [Vehicle], limits: Limits) -> List<Incident> {
  var swept = vehicles.map(vehicle => Swept {
    vehicle,
    courses: sweep.courses(vehicle.outline, vehicle.track, limits.collision),
    trail: sweep.trail(vehicle.outline, vehicle.track, limits.delay),
    compass: Compass(vehicle.outline, vehicle.track),
  })

  swept.sort_by_int(entry => entry.vehicle.track.first_time())
  batches =
    parallel.filled_by(swept.size, at => with_later_arrivals(swept[at], swept[at + 1..], limits))

  var found = List<Incident>()
  for batch in take batches { found.append(batch) }
  found.sort_with((a, b) => a.is_before(b))
  found
}

// `later` is in order of arrival, so the search can stop at the first that comes too late.
fn with_later_arrivals(one: Swept, later: [Swept], limits: Limits) -> List<Incident> {
  latest = i128(one.vehicle.track.last_time()) + limits.delay
  var found = List<Incident>()
  for other in later {
    if other.vehicle.track.first_time() > latest { break }
    if one.vehicle.name < other.vehicle.name {
      found.append(between(one, other, limits))
    } else {
      found.append(between(other, one, limits))
    }
  }

  found
}

fn Incident.is_before(self, other: Incident) -> Bool {
  (start, other_start) = (@call.span.start, other.call.span.start)
  if not start.equals(other_start) { return start.is_below(other_start) }
  (@first[..], @second[..]) < (other.first[..], other.second[..])
}

fn between(first: Swept, second: Swept, limits: Limits) -> List<Incident> {
  close_call.joined(close_calls(first, second, limits)).map(call => Incident {
    first: first.vehicle.name,
    second: second.vehicle.name,
    kind: kind_of(call, first.compass, second.compass),
    call,
  })
}

// The close calls of each leg of one vehicle with each leg of the other.
fn close_calls(first: Swept, second: Swept, limits: Limits) -> List<CloseCall> {
  if not first.courses.is_near(second.courses) and not first.trail.is_near(second.trail) {
    return []
  }

  (one, other) = (first.vehicle, second.vehicle)
  walls = overlap.walls_between(one.outline, other.outline)

  var calls = List<CloseCall>()
  var courses = first.courses.meetings(second.courses)
  while courses.next() is some((a, b)) {
    found = collision_on(walls, one.track, a, other.track, b, limits.collision)
    if found is some(call) { close_call.add(edit calls, call) }
  }

  var trails = first.trail.meetings(second.trail)
  while trails.next() is some((a, b)) {
    for leader in Role.all {
      found = handover.find(walls, one.track.legs[a], other.track.legs[b], leader, limits.delay)
      if found is some(call) { close_call.add(edit calls, call) }
    }
  }

  calls
}

fn collision_on(
  walls: Walls,
  first: Track,
  a: Size,
  second: Track,
  b: Size,
  horizon: Limit,
) -> CloseCall? {
  var call = try collision.find(walls, first.legs[a], second.legs[b], horizon)

  // A predicted collision may lie beyond the end of the recording.
  together_until = Fraction.of(min(first.last_time(), second.last_time()))
  prove call.collision is some(margin)
    and at_most(call.span.start, margin.at)
    and first.legs[a].has(margin.at)
    and second.legs[b].has(margin.at)
    and at_most(margin.at, together_until)
  call.span = Span(call.span.start, least(call.span.end, together_until))
  call
}

// Goes by the headings at the narrowest time to collision, or if there's none, as each vehicle
// covered the ground that had the shortest delay.
fn kind_of(call: CloseCall, first: Compass, second: Compass) -> Kind {
  if call.collision is some(margin) {
    return kind.classify(first.heading(margin.at), second.heading(margin.at))
  }

  shortest = call.handover else panic("a close call has at least one margin")
  (leader, other) = if shortest.leader is :first { (first, second) } else { (second, first) }
  (left, arrived) = (shortest.delay.at, shortest.delay.at.plus(shortest.delay.spare))
  kind.classify(leader.heading(left), other.heading(arrived))
}
