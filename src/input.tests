import ./helpers { outline_of, track_of }

const triangles = "vehicle,x,y\na,0,0\nb,0,0\na,1,0\nb,2,0\na,0,1\nb,0,2\n"

fn complaint(outline_rows: Str, position_rows: Str) -> Text {
  _ = vehicles(position_rows, outlines(outline_rows)) catch problem { return problem.message }
  "none"
}

fn position_complaint(rows: Str) -> Text { complaint(triangles, "vehicle,time,x,y\n{rows}") }

test "columns go by name, and an outline may be unused" {
  [only] = vehicles("time,y,lane,x,vehicle\r\n5,-2,left,3,b\r\n\r\n0,0,,0,b", outlines(triangles))
    else panic("expected one vehicle")
  expect only.name == "b"
  expect only.outline.corners == outline_of([(0, 0), (2, 0), (0, 2)]).corners
  expect only.track.legs == track_of([(0, 0, 0), (5, 3, -2)]).legs
}

expect position_complaint("") == "none"
expect position_complaint("d,0,0,0\nc,0,0,0") == `"c" has no outline`
expect position_complaint("a,4,0,0\na,4,0,1") == `"a" is in two places at time 4`
expect position_complaint("a,0,0,0\na,0.5,0,0") == "time: must be a whole number, on line 3"
expect position_complaint("a,0,9223372036854775808,0") == "x: must be a whole number, on line 2"
expect position_complaint("a,0,,0") == "x: is empty, but must be a whole number, on line 2"
expect position_complaint(",0,0,0") == "vehicle: can't be blank, on line 2"

expect position_complaint("a,0,0")
  == "a row has a different number of cells than the header, on line 2"

expect complaint(triangles, "vehicle,t,x,y\n") == `the header has no column "time"`
expect complaint("", "") == `the header has no column "vehicle"`
expect complaint("vehicle,x,y\na,0,0\na,1,1", "") == `the outline of "a" has no area`
expect complaint(triangles + "b,9,9\nb,2,2", "") == `the outline of "b" isn't convex`
expect outlines([0xff]) fails BadInput { message: "the file isn't UTF-8 text" }
