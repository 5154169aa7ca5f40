#!/bin/sh
# Runs the built program on two circles of 360 corners that follow each other round a ring.
. "$(dirname "$0")/scene.sh"

# With --turn, this takes five to eight seconds. Trying every corner for each edge takes over a minute.
time_limit=30

scene '
  for (at = 0; at < 2; at++) {
    name = at ? "b" : "a"
    circle(name, 2e5, 360)
    for (step = 0; step <= 6000; step++) {
      angle = step * 0.005 + at * 0.5
      sample(name, 10 * step, polar(2e6, angle), polar(1e6, angle + 90 * degree))
    }
  }'

expect 'a,b,following,0,60000,,,,793783070/1324457,30656220020/1324457,b' --exact
expect 'a,b,following,0,60000,,,,20822341590/34742491,440557938890/34742491,b' --exact --turn
