#!/bin/sh
# Runs the built program on two vehicles that stand side by side for two minutes, with a sample every
# millisecond, on roads at several bearings. They're never close.
set -eu

# Takes the road's bearing in degrees, the header, and awk code that prints rows. There, road(u, v) is
# the point that's u along the road and v to its left.
rows() {
  awk -v OFS=, "
    function whole(n) { return int(n < 0 ? n - 0.5 : n + 0.5) }
    function road(u, v) { return whole(u * c - v * s) OFS whole(u * s + v * c) }
    BEGIN { angle = $1 * atan2(1, 1) / 45; c = cos(angle); s = sin(angle); print \"$2\"; $3 }"
}

outlines() { rows "$1" vehicle,x,y "for (at = 0; at < 2; at++) { name = at ? \"b\" : \"a\"; $2 }"; }

positions() {
  rows "$bearing" vehicle,time,x,y,facing_x,facing_y "for (t = 0; t <= 120000; t++) { $1 }" > positions.csv
}

# Each run takes a second or two. Measuring every two legs within the delay takes minutes.
check() {
  for delay in 1000 60000; do
    timeout 10 "$PROGRAM" "$@" positions.csv --pet $delay > out
    [ "$(wc -l < out)" -eq 1 ]
  done
}

car='for (u = -2000; u <= 2000; u += 4000) { print name, road(u, -900); print name, road(u, 900) }'
outlines 0 "$car" > cars.csv
outlines 0 'for (k = 0; k < 8; k++) print name, road(250 * cos(k * atan2(1, 1)), 250 * sin(k * atan2(1, 1)))' > walkers.csv

for bearing in 45 20 124; do
  # They're a metre apart, and their facings flip at each sample.
  positions 'way = road(t % 2 ? 1e6 : -1e6, 0); print "a", t, 0, 0, way; print "b", t, road(0, 2828), way'
  check --turn cars.csv

  # They face any way at each sample.
  positions 'x = int(1e6 * cos(t * t)); y = int(1e6 * sin(t * t)); print "a", t, 0, 0, x, y; print "b", t, road(0, 636), y, x'
  check --turn walkers.csv

  # They're a millimetre or two apart, and waver along the road by as much.
  positions 'split(road(0, 1802), b, OFS); split(road(t % 2 * 1.4, 0), off, OFS); way = road(1e6, 0)
    print "a", t, off[1], off[2], way; print "b", t, b[1] + off[1], b[2] + off[2], way'
  check --turn cars.csv
  outlines "$bearing" "$car" > drawn.csv
  check drawn.csv

  # They're 10 mm apart, and rock along the road with wavering facings.
  positions 'k = t % 40; if (k > 20) k = 40 - k; split(road(0, 1810), b, OFS); split(road(k * 1.414, 0), off, OFS)
    print "a", t, off[1], off[2], road(1e6, t % 2 * 1000); print "b", t, b[1] + off[1], b[2] + off[2], road(1e6, t % 2 * -1000)'
  check --turn cars.csv
done
