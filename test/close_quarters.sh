#!/bin/sh
# Runs the built program on two vehicles that stay near each other for two minutes, with a sample
# every millisecond. Each wavers by 1 mm, so that no two legs are joined.
. "$(dirname "$0")/scene.sh"

# Each run takes under a second. Measuring every two legs within the delay takes minutes.
time_limit=20

cars='car_from_corner("a"); car_from_corner("b")'
diagonal_cars='
  corners = "2000,800 800,2000 -2000,-800 -800,-2000"
  outline("a", corners); outline("b", corners)'

# They queue on a diagonal road, where the boxes around their outlines overlap.
two_minutes "$diagonal_cars" '
  sample("a", t, xy(off, off))
  sample("b", t, xy(3500 + off, 3500))'
expect '' --ttc 0 --pet 5000

# They've crashed, and stand overlapping.
two_minutes "$cars" '
  sample("a", t, xy(off, 0))
  sample("b", t, xy(3500, off))'
expect 'a,b,following,0,120000,0,0,0,0,0,' --ttc 0 --pet 1000

# One follows the other at 10 m/s, and reaches some ground 800 ms after that one has left it.
two_minutes "$cars" '
  sample("a", t, xy(12000 + 10 * t, off))
  sample("b", t, xy(10 * t, off))'
expect 'a,b,following,0,120000,,,,800,0,a' --ttc 0 --pet 5000

# They wait on the same spot, one after the other, and every delay counts.
two_minutes "$cars" '
  sample("a", t, xy(off, 0))
  sample("b", 125000 + t, xy(0, off))'
expect 'a,b,following,0,245000,,,,5000,120000,a' --ttc 0 --pet 9223372036854775807
