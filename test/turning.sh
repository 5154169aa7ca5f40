#!/bin/sh
# Runs the built program with --turn on two cars that stay near each other for two minutes, and
# whose facings change every millisecond.
. "$(dirname "$0")/scene.sh"

# Each run takes a second or two. Measuring every two legs within the delay takes many minutes.
time_limit=40

cars='car("a"); car("b")'

# They queue on a diagonal road, and their corners waver by 2 mm. One had faced across it.
two_minutes "$cars" '
  if (t == 0) sample("a", -1000, xy(-9000, -9000), xy(1, -1))
  sample("a", t, xy(off, off), xy(500, 500 + off))
  sample("b", t, xy(2900, 2900), xy(500 + off, 500))'
expect '' --turn --ttc 0 --pet 5000

# They stand side by side, and both turn slowly through a right angle while one circles the other.
two_minutes "$cars" '
  x = cos(t / 76400); y = sin(t / 76400)
  facing = xy(int(x * 1e9), int(y * 1e9))
  sample("a", t, xy(0, 0), facing)
  sample("b", t, xy(int(-2200 * y), int(2200 * x)), facing)'
expect '' --turn --ttc 0 --pet 5000

# They've crashed, and stand overlapping.
two_minutes "$cars" '
  sample("a", t, xy(0, 0), xy(500, off))
  sample("b", t, xy(2500, 0), xy(off, 500))'
expect 'a,b,crossing,0,120000,0,0,0,0,0,' --turn --ttc 0

# One follows the other at 10 m/s, and reaches some ground 800 ms after that one has left it.
two_minutes "$cars" '
  sample("a", t, xy(0, 12000 + 10 * t), xy(off, 1000000))
  sample("b", t, xy(0, 10 * t), xy(off, 1000000))'
expect 'a,b,following,0,120000,,,,800,0,a' --turn --ttc 0 --pet 5000
