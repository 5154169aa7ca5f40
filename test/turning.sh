#!/bin/sh
# Runs the built program with --turn on long runs in which every facing changes at every sample.
set -eu

awk 'BEGIN {
  print "vehicle,x,y"
  for (car = 1000; car < 2000; car++) print car ",-2000,-900\n" car ",2000,-900\n" car ",2000,900\n" car ",-2000,900"
}' > outlines.csv

# Takes the awk code that prints the samples, and the options. Each run takes a second or two.
measure() {
  awk -v OFS=, "BEGIN { print \"vehicle,time,x,y,facing_x,facing_y\"; $1 }" > positions.csv
  timeout 40 "$PROGRAM" outlines.csv positions.csv --turn $2 > report
  tail -n +2 report > out
}

# A column of 1,000 cars drives north at 10 m/s, each 1.2 s behind the one before. Their facings
# waver by too little to move a corner.
measure 'for (car = 1000; car < 2000; car++) for (step = 0; step < 500; step++)
  print car, car * 1200 + step * 100, 0, step * 1000, step + 1, 100000000' ''
awk 'BEGIN {
  for (car = 1000; car < 1999; car++) {
    start = car * 1200
    print car "," (car + 1) ",following," (start + 200) "," (start + 50900) ",,,,800," (start + 400) "," car
  }
}' | cmp - out

# The rest have a sample every millisecond for two minutes. Measuring every two legs within the delay
# takes many minutes.
dense='for (time = 0; time <= 120000; time++)'

# Two cars queue on a diagonal road, and their corners waver by 2 mm. One had faced across it.
measure "print 1000, -1000, -9000, -9000, 1, -1
  $dense { off = time % 2; print 1000, time, off, off, 500, 500 + off; print 1001, time, 2900, 2900, 500 + off, 500 }" \
  '--ttc 0 --pet 5000'
[ ! -s out ]

# They stand side by side, and both turn slowly through a right angle while one circles the other.
measure "$dense { c = cos(time / 76400); s = sin(time / 76400); x = int(c * 1e9); y = int(s * 1e9)
  print 1000, time, 0, 0, x, y; print 1001, time, int(-2200 * s), int(2200 * c), x, y }" '--ttc 0 --pet 5000'
[ ! -s out ]

# They've crashed, and stand overlapping.
measure "$dense { off = time % 2; print 1000, time, 0, 0, 500, off; print 1001, time, 2500, 0, off, 500 }" '--ttc 0'
[ "$(cat out)" = '1000,1001,crossing,0,120000,0,0,0,0,0,' ]

# One follows the other at 10 m/s, and reaches some ground 800 ms after that one has left it.
measure "$dense { off = time % 2; print 1000, time, 0, 12000 + 10 * time, off, 1000000; print 1001, time, 0, 10 * time, off, 1000000 }" \
  '--ttc 0 --pet 5000'
[ "$(cat out)" = '1000,1001,following,0,120000,,,,800,0,1000' ]
