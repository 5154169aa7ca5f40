import ./helpers { leg, square }
import ./overlap { walls_between }

fn squares(first: Leg, second: Leg, leader: Role, max_delay: Int) -> Text {
  walls = walls_between(square(), square())
  call = find(walls, first, second, leader, max_delay) else return "nothing"
  handover = call.handover else panic("a handover is what was looked for")
  span = "{call.span.start.exact_text()} to {call.span.end.exact_text()}"
  "{span}, {handover.delay.spare.exact_text()} after {handover.delay.at.exact_text()}"
}

test "at a crossing, the delay runs from one's tail leaving to the other's nose arriving" {
  east = leg((0, -10, 0), (20, 10, 0))    // It's on the crossing from 8 to 12.
  north = leg((10, 0, -15), (20, 0, 15))  // It's there from 43/3 to 47/3.
  expect squares(east, north, :first, 100) == "8 to 47/3, 7/3 after 12"
  expect squares(east, north, :first, 3) == "34/3 to 15, 7/3 after 12"
  expect squares(east, north, :first, 2) == "nothing"
  expect squares(east, north, :second, 100) == "nothing"
  expect squares(north, east, :second, 3) == "34/3 to 15, 7/3 after 12"
}

test "a steady follower's delay is its gap in time, and is dated from when that began" {
  (ahead, behind) = (leg((0, 10, 0), (20, 50, 0)), leg((0, 0, 0), (20, 40, 0)))
  expect squares(ahead, behind, :first, 4) == "0 to 20, 4 after 0"
  expect squares(ahead, behind, :first, 3) == "nothing"
}

test "vehicles in separate lanes share no ground" {
  (near, far) = (leg((0, 0, 0), (20, 40, 0)), leg((0, 40, 3), (20, 0, 3)))
  expect squares(near, far, each(:first, :second), 100) == "nothing"
}

test "vehicles that are never there together can still share ground" {
  expect squares(leg((0, 0, 0), (0, 0, 0)), leg((5, 2, 2), (5, 2, 2)), :first, 5)
    == "0 to 5, 5 after 0"
}
