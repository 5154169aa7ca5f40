#!/bin/sh
# Runs the built program on two circles of 360 corners that follow each other round a ring.
set -eu

awk -v OFS=, 'function whole(n) { return int(n < 0 ? n - 0.5 : n + 0.5) }
BEGIN {
  print "vehicle,x,y" > "outlines.csv"
  print "vehicle,time,x,y,facing_x,facing_y" > "positions.csv"
  for (at = 0; at < 2; at++) {
    name = at ? "b" : "a"
    for (k = 0; k < 360; k++) {
      angle = k * atan2(1, 1) / 45
      print name, whole(2e5 * cos(angle)), whole(2e5 * sin(angle)) > "outlines.csv"
    }
    for (k = 0; k <= 6000; k++) {
      c = cos(k * 0.005 + at * 0.5); s = sin(k * 0.005 + at * 0.5)
      print name, 10 * k, whole(2e6 * c), whole(2e6 * s), whole(-1e6 * s), whole(1e6 * c) > "positions.csv"
    }
  }
}'

# Takes the options and the incident.
check() {
  timeout 30 "$PROGRAM" outlines.csv positions.csv --exact $1 > out
  [ "$(tail -n +2 out)" = "$2" ]
}

check '' 'a,b,following,0,60000,,,,793783070/1324457,30656220020/1324457,b'

# This takes five to eight seconds. Trying every corner for each edge takes over a minute.
check --turn 'a,b,following,0,60000,,,,20822341590/34742491,440557938890/34742491,b'
