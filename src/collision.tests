import ./helpers { leg, outline_of, square }
import ./overlap { walls_between }

fn describe(found: CloseCall?) -> Text {
  call = found else return "nothing"
  collision = call.collision else panic("a collision is what was looked for")
  span = "{call.span.start.exact_text()} to {call.span.end.exact_text()}"
  "{span}, {collision.spare.exact_text()} left at {collision.at.exact_text()}"
}

fn squares(first: Leg, second: Leg, horizon: Int = 0) -> Text {
  require horizon >= 0

  describe(find(walls_between(square(), square()), first, second, horizon))
}

fn parked() -> Leg { leg((0, 0, 0), (10, 0, 0)) }

test "a vehicle that passes through another between samples makes contact" {
  expect squares(parked(), leg((0, -3000, 0), (1, 3000, 0)))
    == "1499/3000 to 1501/3000, 0 left at 1499/3000"
}

test "corners that brush for an instant make contact, and a little farther out they don't" {
  expect squares(parked(), leg((0, 0, 4), (3, 4, 0))) == "3/2 to 3/2, 0 left at 3/2"
  expect squares(parked(), leg((0, 0, 5), (3, 4, 0)), 100) == "nothing"
}

test "the time to collision is shortest at the end of the approach" {
  approach = leg((0, 20, 0), (4, 8, 0))
  expect squares(parked(), approach, 3) == "3 to 6, 2 left at 4"
  expect squares(parked(), approach, 2) == "4 to 6, 2 left at 4"
  expect squares(parked(), approach, 1) == "nothing"
}

test "vehicles that part, or keep their distance, aren't on a collision course" {
  expect squares(parked(), leg((0, 3, 0), (4, 8, 0)), 100) == "nothing"
  expect squares(leg((0, 0, 0), (4, 8, 0)), leg((0, 3, 0), (8, 19, 0)), 100) == "nothing"
}

test "legs that share only an instant can make contact, but predict nothing" {
  expect squares(parked(), leg((10, 2, 0), (10, 2, 0)), 5) == "10 to 10, 0 left at 10"
  expect squares(parked(), leg((10, 3, 0), (20, 0, 0)), 5) == "nothing"
  expect squares(parked(), leg((11, 0, 0), (20, 0, 0)), 5) == "nothing"
}

test "a slanted edge keeps outlines apart, whichever vehicle has it" {
  wedge = outline_of([(0, 0), (6, 0), (0, 6)])
  beside = leg((0, 9, 0), (10, 0, 9))
  expect find(walls_between(wedge, square()), parked(), beside, 0) is none
  expect find(walls_between(square(), wedge), beside, parked(), 0) is none
}
