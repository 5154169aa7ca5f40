import ./close_call { Margin }
import ./helpers { Row, square, track_of }

fn car(name: Str, rows: [Row]) -> Vehicle {
  Vehicle { name, outline: square(), track: track_of(rows) }
}

fn margin_text(margin: Margin?) -> Text {
  margin.map(known => "{known.spare.exact_text()}@{known.at.exact_text()}") else "-"
}

fn describe(incident: Incident) -> Text {
  call = incident.call
  span = "{call.span.start.exact_text()}..{call.span.end.exact_text()}"
  margins = "ttc {margin_text(call.collision)} pet {margin_text(call.handover?.delay)}"
  leader = call.handover.map(known => " {known.leader}") else ""
  "{incident.first} {incident.second} {incident.kind} {span} {margins}{leader}"
}

fn survey(vehicles: [Vehicle], collision: Limit, delay: Limit) -> List<Text> {
  incidents(vehicles, Limits { collision, delay }).map(describe)
}

test "a close call over many samples is one incident" {
  ahead = car("a", List.filled_by(20, at => (at * 2, 6 + at * 4 + at % 2, 0)))
  behind = car("b", List.filled_by(20, at => (at * 2, at * 4, 0)))
  expect survey([ahead, behind], 0, 3) == ["a b following 0..38 ttc - pet 2@0 first"]
}

test "a pair that meets twice has two incidents, each of its own kind" {
  steady = car("a", [(0, 0, 0), (100, 100, 0)])
  weaving = car("b", [(0, 20, 0), (20, 0, 0), (30, 0, 50), (60, 80, 20), (100, 80, -20)])
  expect survey([steady, weaving], 0, 0)
    == ["a b oncoming 9..11 ttc 0@9 pet 0@9 first", "a b crossing 78..82 ttc 0@78 pet 0@78 first"]
}

test "braking and the narrow pass that follows are one incident" {
  east = car("a", [(0, -20, 0), (40, 20, 0)])
  braking = car("b", [(0, 0, -20), (14, 0, -6), (20, 0, -6), (40, 0, 14)])
  expect survey([east, braking], 5, 0) == ["a b crossing 13..18 ttc 4@14 pet -"]
  expect survey([east, braking], 5, 6) == ["a b crossing 13..28 ttc 4@14 pet 2@22 first"]
}

test "an incident doesn't outlast the recording" {
  expect survey([car("a", [(0, 0, 0), (10, 10, 0)]), car("b", [(0, 30, 0), (10, 20, 0)])], 5, 0)
    == ["a b oncoming 9..10 ttc 4@10 pet -"]
}

test "incidents that start together are listed by name" {
  rows: List<Row> = [(0, 0, 0), (1, 0, 0)]
  found = survey([car("c", rows), car("a", rows), car("b", rows)], 0, 0)
  expect found.map(line => Text(line[..3])) == ["a b", "a c", "b c"]
}
