#!/bin/sh
# Runs the built program on two vehicles that stand side by side for two minutes, with a sample every
# millisecond, on roads at several bearings. They're never close.
. "$(dirname "$0")/scene.sh"

# Each run takes a second or two. Measuring every two legs within the delay takes minutes.
time_limit=10

expect_nothing() {
  expect '' --pet 1000 "$@"
  expect '' --pet 60000 "$@"
}

cars='car("a"); car("b")'
walkers='circle("a", 250, 8); circle("b", 250, 8)'
cars_along_the_road='
  corners = road(-2000, -900) " " road(-2000, 900) " " road(2000, -900) " " road(2000, 900)
  outline("a", corners); outline("b", corners)'

# They're a millimetre or two apart, and waver along the road by as much.
wavering='
  waver = road(off * 1.4, 0)
  sample("a", t, waver, road(1e6, 0))
  sample("b", t, plus(road(0, 1802), waver), road(1e6, 0))'

for bearing in 45 20 124; do
  # They're a metre apart, and their facings flip at each sample.
  two_minutes "$cars" '
    facing = road(off ? 1e6 : -1e6, 0)
    sample("a", t, xy(0, 0), facing)
    sample("b", t, road(0, 2828), facing)'
  expect_nothing --turn

  # They face any way at each sample.
  two_minutes "$walkers" '
    x = int(1e6 * cos(t * t)); y = int(1e6 * sin(t * t))
    sample("a", t, xy(0, 0), xy(x, y))
    sample("b", t, road(0, 636), xy(y, x))'
  expect_nothing --turn

  two_minutes "$cars" "$wavering"
  expect_nothing --turn
  two_minutes "$cars_along_the_road" "$wavering"
  expect_nothing

  # They're 10 mm apart, and rock along the road with wavering facings.
  two_minutes "$cars" '
    phase = t % 40
    rock = road((phase > 20 ? 40 - phase : phase) * 1.414, 0)
    sample("a", t, rock, road(1e6, off * 1000))
    sample("b", t, plus(road(0, 1810), rock), road(1e6, off * -1000))'
  expect_nothing --turn
done
