#!/bin/sh
# Runs the built program on a long wait with many incidents, each of which needs the heading of a
# vehicle that was last a stride away long before, or first will be long after.
. "$(dirname "$0")/scene.sh"

# This takes about a second. Looking through the whole wait for each incident takes minutes.
time_limit=40

# Three cars stand in a row for 200,000 samples, wavering by 1 mm. One came from the south, one
# will leave to the west, and one never goes anywhere. The fourth drives east through them all
# 20,000 times, and goes back by another road.
scene '
  split("arrived leaving parked passing", names)
  for (at = 1; at <= 4; at++) car_from_corner(names[at])

  sample("arrived", -1000, xy(0, -5000))
  sample("leaving", 2001000, xy(15000, 0))
  for (step = 0; step < 200000; step++) {
    t = step * 10; off = step % 2
    sample("arrived", t, xy(off, off))
    sample("leaving", t, xy(20000 + off, off))
    sample("parked", t, xy(40000 + off, off))
  }

  for (lap = 0; lap < 20000; lap++) {
    t = lap * 100
    sample("passing", t, xy(-10000, 0))
    sample("passing", t + 60, xy(50000, 0))
    sample("passing", t + 70, xy(50000, 9000))
    sample("passing", t + 90, xy(-10000, 9000))
  }'

cat > expected <<END
arrived,passing,crossing 20000
leaving,passing,oncoming 20000
parked,passing,following 20000
END

measure --ttc 0 --pet 0
awk -F , 'NR > 1 { count[$1 "," $2 "," $3]++ } END { for (key in count) print key, count[key] }' out | sort | diff expected -
