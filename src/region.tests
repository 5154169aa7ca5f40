import ./fraction { Fraction }

// The corners that are left after the cuts, in the order of their text and without repeats.
fn cut(conditions: [(Int, Int, Int)]) -> Text {
  var region = Region.everything()
  for (first, second, limit) in conditions { region.keep(line(first, second, limit)) }

  var texts = region.points().map(point => {
    (u, v) = (Fraction(point.first, point.scale), Fraction(point.second, point.scale))
    "{u.exact_text()},{v.exact_text()}"
  })

  texts.sort()
  texts.dedup()
  texts.join(" ")
}

expect cut([(0, 0, 0)]) == "0,0 0,1 1,0 1,1"
expect cut([(0, 0, -1)]) == ""
expect cut([(2, 3, 1)]) == "0,0 0,1/3 1/2,0"
expect cut([(2, 3, 1), (-1, 1, 0)]) == "0,0 1/2,0 1/5,1/5"

test "a region can shrink to a line, then a point, then nothing" {
  expect cut([(1, -1, 0), (-1, 1, 0)]) == "0,0 1,1"
  expect cut([(1, -1, 0), (-1, 1, 0), (3, 0, 1)]) == "0,0 1/3,1/3"
  expect cut([(1, -1, 0), (-1, 1, 0), (3, 0, 1), (0, -3, -1)]) == "1/3,1/3"
  expect cut([(1, -1, 0), (-1, 1, 0), (3, 0, 1), (0, -3, -1), (4, 0, 1)]) == ""
}
