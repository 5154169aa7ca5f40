// A slow, plain model of the whole command, for small numbers. It shares no code with the program:
// it joins no legs, skips no pairs, and finds each extreme by trying every candidate.

pub data Car {
  name: Text,
  corners: List<(Int, Int)>,
  rows: List<(Int, Int, Int)>,     // Each is a time, an x and a y. The times rise.
  facings: List<(Int, Int)> = [],  // There's one for each row, or else none.
}

data Ratio { n: Int, d: Int }

fn ratio(n: Int, d: Int = 1) -> Ratio {
  common = n.abs().gcd(d.abs()) * d.sign()
  Ratio { n: n / common, d: d / common }
}

fn less(a: Ratio, b: Ratio) -> Bool { a.n * b.d < b.n * a.d }
fn sub(a: Ratio, b: Ratio) -> Ratio { ratio(a.n * b.d - b.n * a.d, a.d * b.d) }

fn lower(a: Ratio, b: Ratio) -> Ratio {
  if less(a, b) { a } else { b }
}

fn higher(a: Ratio, b: Ratio) -> Ratio {
  if less(a, b) { b } else { a }
}

fn show(a: Ratio) -> Text {
  if a.d == 1 { "{a.n}" } else { "{a.n}/{a.d}" }
}

// Motion from time `start` to `end`, which at time t is at (x + dx * t, y + dy * t) / per.
data Slide {
  start: Int,
  end: Int,
  x: Int,
  y: Int,
  dx: Int,
  dy: Int,
  per: Int,
  corners: List<(Int, Int)>,
}

// The corners as they face at a row. No rounding is near enough to a tie to mislead a float.
fn corners_at(car: Car, row: Int) -> List<(Int, Int)> {
  (east, north) = car.facings.get(row) else return car.corners
  bearing = F64(north).atan2(F64(east))
  car.corners.map(
    ((x, y)) => (
      whole(F64(x) * bearing.cos() - F64(y) * bearing.sin()),
      whole(F64(x) * bearing.sin() + F64(y) * bearing.cos()),
    )
  )
}

fn whole(number: F64) -> Int { number.round().to_int() else panic("the numbers are small") }

// One starts at each row. The last takes no time.
fn slides(car: Car) -> List<Slide> {
  List.filled_by(car.rows.size, at => {
    (start, x0, y0) = car.rows[at]
    (end, x1, y1) = car.rows[min(at + 1, car.rows.size - 1)]
    (dx, dy, per) = (x1 - x0, y1 - y0, max(end - start, 1))
    Slide {
      start,
      end,
      x: x0 * per - dx * start,
      y: y0 * per - dy * start,
      dx,
      dy,
      per,
      corners: corners_at(car, at),
    }
  })
}

// The rule that a * x + b * y <= c.
type Rule = (Int, Int, Int)

// The cars overlap when the second's position, less the first's, is in the hull of the differences
// of their corners. These are that hull's sides.
fn hull(first: [(Int, Int)], second: [(Int, Int)]) -> List<Rule> {
  points = first.flat_map(a => second.map(b => (a.0 - b.0, a.1 - b.1)))
  var rules = List<Rule>()
  for p in points {
    for q in points {
      if p == q { continue }
      common = (q.1 - p.1).abs().gcd((p.0 - q.0).abs())
      (a, b) = ((q.1 - p.1) / common, (p.0 - q.0) / common)
      c = a * p.0 + b * p.1
      if points.all(r => a * r.0 + b * r.1 <= c) { rules.push_unique((a, b, c)) }
    }
  }

  rules
}

// The same rules, about a time s for the first car and a time t for the second.
fn same_ground(sides: [Rule], p: Slide, q: Slide) -> List<Rule> {
  sides.map(
    ((a, b, c)) => (
      -(a * p.dx + b * p.dy) * q.per,
      (a * q.dx + b * q.dy) * p.per,
      c * p.per * q.per + (a * p.x + b * p.y) * q.per - (a * q.x + b * q.y) * p.per,
    )
  )
}

// Every (s, t) that's on two of the rules' lines and breaks no rule.
fn extremes(rules: [Rule]) -> List<(Ratio, Ratio)> {
  var found = List<(Ratio, Ratio)>()
  for (a, b, c) in rules {
    for (d, e, f) in rules {
      (s, t, per) = (c * e - b * f, a * f - c * d, a * e - b * d)
      if per > 0 and rules.all(r => r.0 * s + r.1 * t <= r.2 * per) {
        found.push((ratio(s, per), ratio(t, per)))
      }
    }
  }

  found
}

// The first and last moment, from `start` to `end`, at which the cars are on the same ground.
fn meeting(ground: [Rule], start: Int, end: Int) -> (Ratio, Ratio)? {
  var times = extremes(ground + [(1, -1, 0), (-1, 1, 0), (-1, 0, -start), (1, 0, end)])
  times.sort_with((a, b) => less(a.0, b.0))
  ((try times.first()).0, (try times.last()).0)
}

// `leader` is 0 for a time to collision, and otherwise 1 or 2.
data Finding { start: Ratio, end: Ratio, spare: Ratio, at: Ratio, leader: Int }

fn findings(first: Car, second: Car, horizon: Int, max_delay: Int) -> List<Finding> {
  last = ratio(min(first.rows[first.rows.size - 1].0, second.rows[second.rows.size - 1].0))
  var found = List<Finding>(), hulls = Map<(List<(Int, Int)>, List<(Int, Int)>), List<Rule>>()
  theirs = slides(second)
  for p in slides(first) {
    for q in theirs {
      sides = hulls.get_or_insert_by((p.corners, q.corners), () => hull(p.corners, q.corners))
      ground = same_ground(sides, p, q)
      (from, until) = (max(p.start, q.start), min(p.end, q.end))
      if meeting(ground, from, until) is some((touch, part)) {
        start = higher(ratio(from), sub(touch, ratio(horizon)))
        found.push(Finding { start, end: part, spare: ratio(0), at: touch, leader: 0 })
      } else if from < until and meeting(ground, until, until + horizon) is some((hit, _)) {
        (start, at) = (higher(ratio(from), sub(hit, ratio(horizon))), ratio(until))
        found.push(Finding { start, end: lower(hit, last), spare: sub(hit, at), at, leader: 0 })
      }

      during = ground + [(-1, 0, -p.start), (1, 0, p.end), (0, -1, -q.start), (0, 1, q.end)]
      var shared = List<Finding>()
      for (s, t) in extremes(during + [(1, -1, 0), (-1, 1, max_delay)]) {
        shared.push(Finding { start: s, end: t, spare: sub(t, s), at: s, leader: 1 })
      }

      found.append(throughout(shared))
      shared = []
      for (s, t) in extremes(during + [(-1, 1, 0), (1, -1, max_delay)]) {
        shared.push(Finding { start: t, end: s, spare: sub(s, t), at: t, leader: 2 })
      }

      found.append(throughout(shared))
    }
  }

  found
}

// Ground is shared all the way between two extremes, so each finding gets the span of them all.
fn throughout(group: [Finding]) -> List<Finding> {
  group.map(finding => Finding { ..finding, start: span(group).0, end: span(group).1 })
}

fn span(group: [Finding]) -> (Ratio, Ratio) {
  var start = group[0].start, end = group[0].end
  for finding in group {
    (start, end) = (lower(start, finding.start), higher(end, finding.end))
  }

  (start, end)
}

// Each finding swallows every group that it touches.
fn groups(all: [Finding]) -> List<List<Finding>> {
  var found = List<List<Finding>>()
  for finding in all {
    var joined: List<Finding> = [finding], rest = List<List<Finding>>()
    for group in found {
      if group.any(
        other => not less(other.end, finding.start) and not less(finding.end, other.start)
      ) {
        joined.extend(group)
      } else {
        rest.push(group)
      }
    }

    found = rest + [joined]
  }

  found
}

fn narrowest(group: [Finding]) -> Finding? {
  var sorted = group.sorted_by(finding => finding.leader)
  sorted.sort_with((a, b) => less(a.at, b.at))
  sorted.sort_with((a, b) => less(a.spare, b.spare))
  sorted.first()
}

fn stride(car: Car) -> Ratio {
  extents = car.corners.flat_map(a => car.corners.map(b => max(a.0 - b.0, a.1 - b.1)))
  ratio(extents.max() else panic("a car has corners"), 10)
}

fn covers(slide: Slide, time: Ratio) -> Bool {
  not less(time, ratio(slide.start)) and not less(ratio(slide.end), time)
}

fn place(slide: Slide, time: Ratio) -> (Ratio, Ratio) {
  (x, y) = (slide.x * time.d + slide.dx * time.n, slide.y * time.d + slide.dy * time.n)
  (ratio(x, slide.per * time.d), ratio(y, slide.per * time.d))
}

fn apart(a: Ratio, b: Ratio) -> Ratio { higher(sub(a, b), sub(b, a)) }

// The direction from where the car last was a stride away, or else to where it first will be. Such
// a moment ends a slide, or is when its x or its y is just a stride off.
fn heading(car: Car, time: Ratio) -> (Ratio, Ratio)? {
  now = slides(car).first_where(slide => covers(slide, time)) else panic("the car exists then")
  ((x, y), length) = (place(now, time), stride(car))
  var away = List<(Ratio, Ratio, Ratio)>()  // Each is a time, an x and a y.
  for slide in slides(car) {
    var moments: List<Ratio> = [ratio(slide.start), ratio(slide.end)]
    for (here, origin, rate) in [(x, slide.x, slide.dx), (y, slide.y, slide.dy)] {
      if rate == 0 { continue }
      for line in [sub(here, length), sub(here, sub(ratio(0), length))] {
        moments.push(ratio(line.n * slide.per - origin * line.d, rate * line.d))
      }
    }

    for moment in moments.filter(moment => covers(slide, moment)) {
      (then_x, then_y) = place(slide, moment)
      if higher(apart(x, then_x), apart(y, then_y)) == length {
        away.push((moment, then_x, then_y))
      }
    }
  }

  away.sort_with((a, b) => less(a.0, b.0))
  if away.last_where(it => less(it.0, time)) is some(past) {
    return (sub(x, past.1), sub(y, past.2))
  }

  future = try away.first()
  (sub(future.1, x), sub(future.2, y))
}

// The heading at the time `top` / `bottom`, in lowest terms.
pub fn direction(car: Car, top: Int, bottom: Int) -> (Int, Int)? {
  (x, y) = try heading(car, ratio(top, bottom))
  common = (x.n * y.d).abs().gcd((y.n * x.d).abs())
  (x.n * y.d / common, y.n * x.d / common)
}

fn angle(car: Car, time: Ratio) -> F64? {
  latest = car.rows.count(row => not less(time, ratio(row.0))) - 1
  if car.facings.get(latest) is some((east, north)) { return F64(north).atan2(F64(east)) }

  (x, y) = try heading(car, time)
  (F64(y.n) / F64(y.d)).atan2(F64(x.n) / F64(x.d))
}

fn kind(first: F64?, second: F64?) -> Str {
  (some(a), some(b)) = (first, second) else return "following"
  turn = (a - b).abs().to_degrees()
  degrees = if turn > 180.0 { 360.0 - turn } else { turn }
  if degrees < 30.0 { "following" } else if degrees > 150.0 { "oncoming" } else { "crossing" }
}

fn shortest_ttc(group: [Finding]) -> Finding? { narrowest(group.filter(it => it.leader == 0)) }
fn shortest_pet(group: [Finding]) -> Finding? { narrowest(group.filter(it => it.leader != 0)) }

data Incident { first: Text, second: Text, kind: Text, group: List<Finding> }

fn kind_of(first: Car, second: Car, group: [Finding]) -> Text {
  worst = (shortest_ttc(group) else shortest_pet(group)) else panic("a group isn't empty")
  later = sub(worst.at, sub(ratio(0), worst.spare))
  first_angle = angle(first, if worst.leader == 2 { later } else { worst.at })
  second_angle = angle(second, if worst.leader == 1 { later } else { worst.at })
  kind(first_angle, second_angle)
}

fn incidents(cars: [Car], horizon: Int, max_delay: Int) -> List<Incident> {
  by_name = cars.sorted_by(car => car.name[..])
  var found = List<Incident>()
  for at, first in by_name {
    for second in by_name[at + 1..] {
      for group in groups(findings(first, second, horizon, max_delay)) {
        found.push(Incident {
          first: first.name,
          second: second.name,
          kind: kind_of(first, second, group),
          group,
        })
      }
    }
  }

  found.sort_with((a, b) => less(span(a.group).0, span(b.group).0))
  found
}

fn describe(incident: Incident) -> Text {
  (ttc, pet) = (shortest_ttc(incident.group), shortest_pet(incident.group))
  var line = "{incident.first} {incident.second} {incident.kind} "
  line.add("{show(span(incident.group).0)}..{show(span(incident.group).1)}")
  line.add(" ttc " + (ttc.map(it => "{show(it.spare)}@{show(it.at)}") else "-"))
  line.add(" pet " + (pet.map(it => "{show(it.spare)}@{show(it.at)}") else "-"))
  if pet is some(known) {
    line.add(if known.leader == 1 { " first" } else { " second" })
  }

  line
}

// A line for each incident, in order.
pub fn expected(cars: [Car], horizon: Int, max_delay: Int) -> List<Text> {
  incidents(cars, horizon, max_delay).map(describe)
}

fn cell(time: Ratio, is_exact: Bool) -> Text {
  if is_exact { show(time) } else { "{F64((time.n * 1000).ceil_div(time.d)) / 1000.0}" }
}

// The columns from contact_at to leader.
fn margin_cells(first: Str, second: Str, group: [Finding], is_exact: Bool) -> Text {
  (ttc, pet) = (shortest_ttc(group), shortest_pet(group))
  if ttc is some(contact) and contact.spare.n == 0 {
    at = cell(contact.at, is_exact)
    return "{at},0,{at},0,{at},"
  }

  cells = [ttc, pet].map(
    margin => margin.map(it => "{cell(it.spare, is_exact)},{cell(it.at, is_exact)}") else ","
  )
  leader = pet.map(it => Text(if it.leader == 1 { first } else { second })) else ""
  ",{cells.join(",")},{leader}"
}

// It's slower than the speed on each slide that shares a moment with the group.
fn stays_slower(car: Car, speed: Int, group: [Finding]) -> Bool {
  (start, end) = span(group)
  slides(car)
    .filter(slide => not less(lower(end, ratio(slide.end)), higher(start, ratio(slide.start))))
    .all(slide => (slide.dx.pow(2) + slide.dy.pow(2)) * 1_000_000 < (speed * slide.per).pow(2))
}

fn is_left_out(incident: Incident, cars: [Car], min_speed: Int) -> Bool {
  pair = cars.filter(car => car.name == incident.first or car.name == incident.second)
  incident.group.all(finding => finding.spare.n > 0)
    and pair.all(car => stays_slower(car, min_speed, incident.group))
}

// What the command prints without --pairs, and with it. The names mustn't need quotes.
pub fn reports(
  cars: [Car],
  horizon: Int,
  max_delay: Int,
  is_exact: Bool,
  min_speed: Int = 0,
) -> (Text, Text) {
  found = incidents(cars, horizon, max_delay).filter(it => not is_left_out(it, cars, min_speed))
  var each_incident = "first,second,kind,start,end,contact_at,ttc,ttc_at,pet,pet_at,leader\n"
  for it in found {
    (start, end) = (cell(span(it.group).0, is_exact), cell(span(it.group).1, is_exact))
    margins = margin_cells(it.first, it.second, it.group, is_exact)
    each_incident.add("{it.first},{it.second},{it.kind},{start},{end},{margins}\n")
  }

  var each_pair = "first,second,incidents,contact_at,ttc,ttc_at,pet,pet_at,leader\n"
  names = cars.map(car => car.name).sorted()
  for first in names {
    for second in names {
      theirs = found.filter(it => it.first == first and it.second == second)
      if theirs.is_empty() { continue }
      margins = margin_cells(first, second, theirs.flat_map(it => it.group), is_exact)
      each_pair.add("{first},{second},{theirs.size},{margins}\n")
    }
  }

  (each_incident, each_pair)
}
