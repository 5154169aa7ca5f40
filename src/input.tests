import random
import ./helpers { outline_of, track_of }

const triangles = "vehicle,x,y\na,0,0\nb,0,0\na,1,0\nb,2,0\na,0,1\nb,0,2\n"

fn complaint(outline_rows: Str, position_rows: Str, reads_facings: Bool = false) -> Text {
  _ = vehicles(position_rows, outlines(outline_rows), reads_facings) catch problem {
    return problem.message
  }

  "none"
}

fn position_complaint(rows: Str) -> Text { complaint(triangles, "vehicle,time,x,y\n{rows}") }

test "columns go by name, and an outline may be unused" {
  [only] = vehicles("time,y,lane,x,vehicle\r\n5,-2,left,3,b\r\n\r\n0,0,,0,b", outlines(triangles))
    else panic("expected one vehicle")
  expect only.name == "b"
  expect only.outline.corners == outline_of([(0, 0), (2, 0), (0, 2)]).corners
  expect only.track.legs == track_of([(0, 0, 0), (5, 3, -2)]).legs
}

expect position_complaint("") == "none"
expect position_complaint("d,0,0,0\nc,0,0,0") == `"c" has no outline`
expect position_complaint("a,4,0,0\na,4,0,1") == `"a" is in two places at time 4`
expect position_complaint("a,0,0,0\na,0.5,0,0") == "time: must be a whole number, on line 3"
expect position_complaint("a,0,9223372036854775808,0") == "x: must be a whole number, on line 2"
expect position_complaint("a,0,,0") == "x: is empty, but must be a whole number, on line 2"
expect position_complaint(",0,0,0") == "vehicle: can't be blank, on line 2"

expect position_complaint("a,0,0")
  == "a row has a different number of cells than the header, on line 2"

expect position_complaint("a,0,0,0\n\"a,1,0,0\n") == "a quote isn't closed, on line 3"
expect position_complaint("\"a\r\nb\",0,0,0") == "\"a\r\nb\" has no outline"
expect complaint(triangles, "vehicle,time,x,y,note\na,0,0,0," + "z".repeat(2 << 20)) == "none"
expect complaint(triangles, "vehicle,t,x,y\n") == `the header has no column "time"`
expect complaint("", "") == `the header has no column "vehicle"`
expect complaint("vehicle,x,y\na,0,0\na,1,1", "") == `the outline of "a" has no area`
expect complaint(triangles + "b,9,9\nb,2,2", "") == `the outline of "b" isn't convex`
expect outlines([0xff]) fails BadInput { message: "the file isn't UTF-8 text" }

const turning_header = "vehicle,time,x,y,facing_x,facing_y\n"

fn facing_complaint(rows: Str, outline_rows: Str = triangles) -> Text {
  complaint(outline_rows, turning_header + rows, reads_facings: true)
}

expect facing_complaint("a,0,0,0,,\na,1,0,0,\"\",\nb,0,0,0,1,1\nb,0,0,0,7,7") == "none"
expect facing_complaint("b,0,0,0,1,0\nb,1,0,0,0,0") == `"b" has a facing of 0,0`
expect facing_complaint("b,4,0,0,1,0\nb,4,0,0,-1,0") == `"b" has two facings at time 4`
expect facing_complaint("b,0,0,0,0.5,1") == "facing_x: must be a whole number, on line 2"
expect facing_complaint("b,0,0,0, , ") == "facing_x: must be a whole number, on line 2"

expect facing_complaint("b,0,0,0,1,9223372036854775808")
  == "facing_y: must be a whole number, on line 2"

test "a vehicle's facing cells are all blank or all filled" {
  rows = each("b,0,0,0,1,", "b,0,0,0,,0", "b,0,0,0,,\nb,1,0,0,1,0", "b,0,0,0,1,0\nb,0,0,0,,")
  expect facing_complaint(rows) == `"b" has some facing cells that are blank and some that aren't`
}

test "a turned outline has to have area and fit in 64 bits, even at the last sample" {
  expect facing_complaint("a,0,0,0,1,0\na,3,0,0,1,2", "vehicle,x,y\na,0,0\na,1,0\na,2,1")
    == `the outline of "a" has no area when it's turned at time 3`
  expect facing_complaint("a,3,0,0,-1,0", "vehicle,x,y\na,0,0\na,1,0\na,-9223372036854775808,1")
    == `the outline of "a" has a corner beyond 64 bits when it's turned at time 3`
}

test "the facing columns are needed if they're used, and otherwise ignored" {
  expect complaint(triangles, "vehicle,time,x,y,facing_x\n", reads_facings: true)
    == `the header has no column "facing_y"`
  expect complaint(triangles, turning_header + "a,0,0,0,0,0\na,0,0,0,north,") == "none"
}

test "ignored columns may share a name, in either file" {
  expect complaint(triangles, "vehicle,time,x,y,lane,lane\na,0,0,0,1,1") == "none"
  expect complaint("note,vehicle,x,note,y\n,a,0,,0\n,a,1,,0\n,a,0,,1", "vehicle,time,x,y") == "none"
  expect complaint(triangles, "vehicle,time,x,y,facing_x,facing_y,facing_x\na,0,0,0,1,0,1")
    == "none"
}

test "a column that's read can't appear twice, even with the same cells" {
  twice = "two columns have the same name, on line 1"
  expect complaint("vehicle,x,y,y\n", "") == twice
  expect complaint(triangles, "vehicle,time,x,y,x\na,0,0,0,0") == twice
  expect complaint(triangles, "vehicle,time,x,y,facing_x,facing_y,facing_x\n", reads_facings: true)
    == twice
}

// Some differ from a name that's read only by case or a space.
const odd_names: List<Text> = [
  "lane",
  "",
  "X",
  " y",
  "Vehicle",
  "time",
  "facing_x",
  "facing_y",
  "x,y",
  "x\ny",
  `"x"`,
]

// Adds columns anywhere among the file's own. They have any names but those, and any cells.
fn with_more_columns(edit rng: random.Rng, file: Str, name: Str, cell: Str) -> Text {
  var rows = csv.rows(file, ',')
  names = (odd_names + [name]).filter(other => not rows[0].has(other))
  for _ in 0..rng.below(12) {
    place = rng.below(rows[0].size + 1)
    for at, edit row in rows {
      choices = if at == 0 { copy names } else { odd_names + [cell, "7"] }
      row.insert(place, choices[rng.below(choices.size)])
    }
  }

  var writer =
    csv.Writer.for_programs(',', line_ending: if rng.below(2) == 0 { :lf } else { :crlf })
  for row in rows { writer.write_row(row) }
  writer.take_text()
}

test "ignored columns change nothing that's read, whatever their names and cells" (
  seed: u64,
  name: Text,
  cell: Text,
  reads_facings: Bool,
) {
  var rng = random.new(seed)
  run = if reads_facings {
    turning_header + "a,0,1,2,,\nb,3,4,5,0,1\nb,6,7,8,-1,0"
  } else {
    "vehicle,time,x,y\na,0,1,2\nb,3,4,5\nb,6,7,8"
  }

  shapes = outlines(with_more_columns(edit rng, triangles, name, cell))
  found = vehicles(with_more_columns(edit rng, run, name, cell), shapes, reads_facings)
  expect shapes == outlines(triangles)
  expect found.map(one => (one.name, one.track.legs))
    == vehicles(run, shapes, reads_facings).map(one => (one.name, one.track.legs))
}
