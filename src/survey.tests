// First come scenes that are written by hand, and then random ones from traffic.tests: against the
// model, against rules that need no model, and last against a limit on the work.
import random
import ./close_call { Margin, Span }
import ./helpers { Row, outline_of, square, track_of, turning_track }
import ./model { Car }
import ./traffic { built }
import ./whole { Whole }

fn car(name: Str, rows: [Row]) -> Vehicle { Vehicle(name, square(), track_of(rows)) }

fn margin_text(margin: Margin?) -> Text {
  margin.map(known => "{known.spare.exact_text()}@{known.at.exact_text()}") else "-"
}

fn describe(incident: Incident) -> Text {
  call = incident.call
  span = "{call.span.start.exact_text()}..{call.span.end.exact_text()}"
  margins = "ttc {margin_text(call.collision)} pet {margin_text(call.handover?.delay)}"
  leader = call.handover.map(known => " {known.leader}") else ""
  "{incident.first} {incident.second} {incident.kind} {span} {margins}{leader}"
}

fn survey(vehicles: [Vehicle], collision: Limit, delay: Limit) -> List<Text> {
  incidents(vehicles, Limits { collision, delay }).map(describe)
}

test "a close call over many samples is one incident" {
  ahead = car("a", List.filled_by(20, at => (at * 2, 6 + at * 4 + at % 2, 0)))
  behind = car("b", List.filled_by(20, at => (at * 2, at * 4, 0)))
  expect survey([ahead, behind], 0, 3) == ["a b following 0..38 ttc - pet 2@0 first"]
}

test "a pair that meets twice has two incidents, each of its own kind" {
  steady = car("a", [(0, 0, 0), (100, 100, 0)])
  weaving = car("b", [(0, 20, 0), (20, 0, 0), (30, 0, 50), (60, 80, 20), (100, 80, -20)])
  expect survey([steady, weaving], 0, 0)
    == ["a b oncoming 9..11 ttc 0@9 pet 0@9 first", "a b crossing 78..82 ttc 0@78 pet 0@78 first"]
}

test "braking and the narrow pass that follows are one incident" {
  east = car("a", [(0, -20, 0), (40, 20, 0)])
  braking = car("b", [(0, 0, -20), (14, 0, -6), (20, 0, -6), (40, 0, 14)])
  expect survey([east, braking], 5, 0) == ["a b crossing 13..18 ttc 4@14 pet -"]
  expect survey([east, braking], 5, 6) == ["a b crossing 13..28 ttc 4@14 pet 2@22 first"]
}

test "each vehicle has its own stride" {
  // Both drive east, and then step north by 5, which is a stride for the small one alone.
  rows: List<Row> = [(0, -100, 0), (10, 0, 0), (11, 0, 5), (20, 0, 5)]
  large = outline_of([(-50, -1), (50, -1), (50, 1), (-50, 1)])
  (name, other_name) = each(("a", "b"), ("b", "a"))
  passing = car(other_name, [(20, 0, 5), (30, 100, 5)])
  limits = Limits { collision: 0, delay: 0 }
  expect incidents([car(name, rows), passing], limits)[0].kind == :crossing
  expect incidents([Vehicle(name, large, track_of(rows)), passing], limits)[0].kind == :following
}

test "an incident doesn't outlast the recording" {
  expect survey([car("a", [(0, 0, 0), (10, 10, 0)]), car("b", [(0, 30, 0), (10, 20, 0)])], 5, 0)
    == ["a b oncoming 9..10 ttc 4@10 pet -"]
}

test "a collision that's just within the limit is found, however far apart the vehicles stay" {
  (parked, driving) = (car("a", [(0, 0, 0), (3, 0, 0)]), car("b", [(0, 0, 1012), (3, 0, 1002)]))
  expect survey([parked, driving], 300, 0) == ["a b following 3..3 ttc 300@3 pet -"]
  expect survey([parked, driving], 299, 0) == []
}

test "incidents that start together are listed by name" {
  rows: List<Row> = [(0, 0, 0), (1, 0, 0)]
  found = survey([car("c", rows), car("a", rows), car("b", rows)], 0, 0)
  expect found.map(line => Text(line[..3])) == ["a b", "a c", "b c"]
}

// It's 8 long and 2 wide.
fn bus(name: Str, rows: [helpers.FacingRow]) -> Vehicle {
  Vehicle(name, outline_of([(-4, -1), (4, -1), (4, 1), (-4, 1)]), turning_track(rows))
}

test "a vehicle that turns is on the ground of both outlines, and of none between them" {
  turning = bus("a", [(0, 0, 0, 1, 0), (5, 0, 0, 0, 1), (9, 0, 0, 0, 1)])
  expect survey([turning, car("b", [each((5, 5, 0), (5, 0, 5))])], 0, 0)
    == ["a b following 5..5 ttc 0@5 pet 0@5 first"]
  expect survey([turning, car("b", [(0, 3, 3), (9, 3, 3)])], 9, 9) == []
}

test "if both turn at once, the old outline of one can touch the new one of the other" {
  one = bus("a", [(0, 0, 0, 1, 0), (5, 0, 0, 0, 1), (9, 0, 0, 0, 1)])
  other = bus("b", [(0, 8, 0, 0, 1), (5, 8, 0, 1, 0), (9, 8, 0, 1, 0)])
  expect survey([one, other], 0, 0) == ["a b crossing 5..5 ttc 0@5 pet 0@5 first"]
}

test "the last sample's facing predicts nothing" {
  turning = bus("a", [(0, 0, 0, 1, 0), (5, 0, 0, 0, 1)])
  expect survey([turning, car("b", [(0, -9, 4), (5, -4, 4)])], 100, 0) == []
}

test "a contact that lasts through many turns is one incident" {
  spinning = bus("a", List.filled_by(50, at => (at, 0, 0, at % 7 - 3, 1 - 2 * (at % 2))))
  expect survey([spinning, car("b", [(0, 0, 0), (49, 0, 0)])], 0, 0)
    == ["a b following 0..49 ttc 0@0 pet 0@0 first"]
}

test "a brief swing is found wherever it falls in a long wait" {
  swing_at = each(0..40)
  waiting =
    bus("a", List.filled_by(40, at => (at, at % 2, 0, if at == swing_at { 0 } else { 99 }, 1)))
  expect survey([waiting, car("b", [(100, 0, 5)])], 0, 100).size == 1
}

type SmallLimit = Int where 0 <= it <= 6

test "the survey matches the model, in any order" (
  seed: u64,
  horizon: SmallLimit,
  delay: SmallLimit,
) {
  set_time_limit(120s)
  var rng = random.new(seed)
  var cars = traffic.huddle(edit rng, 3, 7)
  expected = model.expected(cars, horizon, delay)
  expect survey(cars.map(built), horizon, delay) == expected

  rng.shuffle(edit cars)
  for edit plan in cars {
    rng.shuffle(edit plan.corners)
    rng.shuffle(edit plan.rows)
  }

  expect survey(cars.map(built), horizon, delay) == expected
}

test "long drives match the model, with trees of unequal depth" (
  seed: u64,
  horizon: SmallLimit,
  delay: SmallLimit,
) {
  set_time_limit(120s)
  var rng = random.new(seed)
  cars = traffic.long_drives(edit rng)
  expect survey(cars.map(built), horizon, delay) == model.expected(cars, horizon, delay)
}

test "long delays match the model, though most of the legs within them are skipped" (seed: u64) {
  set_time_limit(120s)
  var rng = random.new(seed)
  (cars, delay) = (traffic.huddle(edit rng, 2, 40), rng.below(60))
  expect survey(cars.map(built), 0, delay) == model.expected(cars, 0, delay)
}

test "turning vehicles match the model" (seed: u64, horizon: SmallLimit, delay: SmallLimit) {
  set_time_limit(120s)
  var rng = random.new(seed)
  var cars = traffic.huddle(edit rng, 3, 7)
  traffic.give_facings(edit rng, edit cars)
  expect survey(cars.map(built), horizon, delay) == model.expected(cars, horizon, delay)
}

test "long drives with turns and long delays match the model" (seed: u64, horizon: SmallLimit) {
  set_time_limit(120s)
  var rng = random.new(seed)
  var cars = if rng.below(2) == 0 {
    traffic.long_drives(edit rng)
  } else {
    traffic.huddle(edit rng, 2, 40)
  }

  traffic.give_facings(edit rng, edit cars)
  delay = rng.below(1 + rng.below(30))
  expect survey(cars.map(built), horizon, delay) == model.expected(cars, horizon, delay)
}

// A tie for the lead goes to the first by name.
fn without_leader(line: Text) -> Text { line.trim_suffix(" first").trim_suffix(" second") }

test "swapping two vehicles' names changes no measure" (seed: u64) {
  var rng = random.new(seed)
  cars = traffic.huddle(edit rng, 2, 7)
  renamed = [Car { ..cars[0], name: cars[1].name }, Car { ..cars[1], name: cars[0].name }]

  expect survey(renamed.map(built), 2, 3).map(without_leader)
    == survey(cars.map(built), 2, 3).map(without_leader)
}

fn shrunk(time: Fraction, factor: Int) -> Fraction {
  Fraction(time.top, time.bottom.times(Whole(factor)))
}

fn shrink(edit margin: Margin, factor: Int) {
  margin = Margin { spare: shrunk(margin.spare, factor), at: shrunk(margin.at, factor) }
}

test "stretching time and space past 128 bits only stretches the answers" (seed: u64) {
  var rng = random.new(seed)
  cars = traffic.huddle(edit rng, 2, 5)
  (space, time) = (100_000_000_000_000_003, 200_000_000_000_000_009)
  huge = cars.map(plan => traffic.stretched(plan, space, time))

  var found = incidents(huge.map(built), Limits { collision: 2 * time, delay: 3 * time })
  for edit incident in found {
    edit call = incident.call
    call.span = Span(shrunk(call.span.start, time), shrunk(call.span.end, time))
    if edit call.collision is some(margin) { shrink(edit margin, time) }
    if edit call.handover is some(shortest) { shrink(edit shortest.delay, time) }
  }

  expect found.map(describe) == survey(cars.map(built), 2, 3)
}

test "a sample on the steady slide between its neighbors changes nothing" (
  seed: u64,
  is_turning: Bool,
) {
  var rng = random.new(seed)

  // Everything is six times as large, so that each sixth of a slide is whole.
  var cars = traffic.huddle(edit rng, 3, 7).map(plan => traffic.stretched(plan, 6, 6))
  if is_turning { traffic.give_facings(edit rng, edit cars) }
  expected = survey(cars.map(built), 12, 18)
  for edit plan in cars {
    for at in 1..plan.rows.size {
      (from, to, sixths) = (plan.rows[at - 1], plan.rows[at], 1 + rng.below(5))
      if plan.facings.get(at - 1) is some(facing) { plan.facings.push(facing) }
      plan.rows.push(
        (
          from.0 + (to.0 - from.0) / 6 * sixths,
          from.1 + (to.1 - from.1) / 6 * sixths,
          from.2 + (to.2 - from.2) / 6 * sixths,
        )
      )
    }
  }

  expect survey(cars.map(built), 12, 18) == expected
}

test "the roads decide the kind, at any bearing, moving or stopped" (seed: u64) {
  set_time_limit(120s)
  var rng = random.new(seed)
  for (turn, expected) in [(0, Kind.following), (90, :crossing), (180, :oncoming)] {
    (bearing, lag) = (rng.below(360), rng.below(2001))
    pair = [
      traffic.stop_and_go(edit rng, "a", bearing, 0),
      traffic.stop_and_go(edit rng, "b", bearing + turn, lag),
    ]
    found = incidents(pair.map(built), Limits { collision: 1500, delay: lag })
    expect Set.of(found.map(incident => incident.kind)).keys() == [expected]
  }
}

// This relies on the limit that stet puts on a test's steps, so don't give it a time limit instead.
// There are up to 100 million pairs of legs within the delay, and it can't afford to visit them.
test "two vehicles that stay near each other take little work, whatever the delay" (seed: u64) {
  var rng = random.new(seed)
  (bearing, pace, driving) = (rng.below(360), rng.below(2) * rng.below(15), rng.below(20_000))
  start = (rng.below(2) * rng.below(12_000), -rng.below(8000), rng.below(2) * rng.below(3000))
  pair = [
    traffic.densely_sampled(edit rng, "a", bearing, (0, 0, 0), pace, 10_000, driving),
    traffic.densely_sampled(edit rng, "b", bearing, start, pace, 10_000, driving),
  ]

  delay = [1000, 5000, Int.max_value()][rng.below(3)]
  found = incidents(pair.map(built), Limits { collision: 0, delay })
  expect found.all(incident => incident.kind == :following)
}

// This too relies on the limit on a test's steps.
test "two vehicles that stay near each other take little work, though they keep turning" (
  seed: u64,
) {
  var rng = random.new(seed)
  (bearing, pace) = (rng.below(360), rng.below(2) * rng.below(15))
  start = (rng.below(2) * rng.below(6000), -rng.below(8000), rng.below(2) * rng.below(3000))
  pair = [
    traffic.densely_sampled(edit rng, "a", bearing, (0, 0, 0), pace, 5000, is_turning: true),
    traffic.densely_sampled(edit rng, "b", bearing, start, pace, 5000, is_turning: true),
  ]

  found = incidents(pair.map(built), Limits {
    collision: 0,
    delay: [1000, Int.max_value()][rng.below(2)],
  })

  expect found.all(incident => incident.kind == :following)
}

// This too relies on the limit on a test's steps.
test "two vehicles on either side of a line take little work, at any bearing and however they face" (
  seed: u64,
) {
  var rng = random.new(seed)
  (bearing, pace) = (rng.below(360), rng.below(2) * rng.below(15))
  right = traffic.at_the_roadside(edit rng, "a", bearing, -1, pace)
  var left = traffic.at_the_roadside(edit rng, "b", bearing, 1, pace)
  limits = Limits { collision: 0, delay: [1000, Int.max_value()][rng.below(2)] }
  expect incidents([built(right), built(left)], limits).is_empty()

  // One lunges at the other, for a single sample.
  lunge = rng.below(left.rows.size)
  left.rows[lunge] = right.rows[lunge]
  contacts =
    incidents([built(right), built(left)], limits).filter_map(found => found.call.contact())
  expect contacts is [contact]
    and Fraction.of(lunge - 1).is_below(contact)
    and not Fraction.of(lunge).is_below(contact)
}

// This too relies on the limit on a test's steps. It can't afford to try each corner for each edge.
test "outlines with many corners take little work to turn, at any size" {
  var rng = random.new(each(1, 2, 3))
  size = 1_000_000_000 << each(0, 10, 20)
  pair = [
    traffic.round_and_restless(edit rng, "a", (0, 0), size),
    traffic.round_and_restless(edit rng, "b", traffic.on_road(rng.below(360), size / 2, 0), size),
  ]

  expect incidents(pair.map(built), Limits { collision: 5, delay: 5 }) is [crash]
    and crash.call.contact() == Fraction.of(0)
}
