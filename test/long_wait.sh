#!/bin/sh
# Runs the built program on a long wait with many incidents, each of which needs the heading of a
# vehicle that was last a stride away long before, or first will be long after.
set -eu

awk 'BEGIN {
  print "vehicle,x,y"
  split("arrived leaving parked passing", names)
  for (at = 1; at <= 4; at++) print names[at] ",0,0\n" names[at] ",4000,0\n" names[at] ",4000,1800\n" names[at] ",0,1800"
}' > outlines.csv

# Three cars stand in a row for 200,000 samples, wavering by 1 mm. One came from the south, one
# will leave to the west, and one never goes anywhere. The fourth drives east through them all
# 20,000 times, and goes back by another road.
awk 'BEGIN {
  print "vehicle,time,x,y\narrived,-1000,0,-5000\nleaving,2001000,15000,0"
  for (step = 0; step < 200000; step++) {
    time = step * 10; off = step % 2
    print "arrived," time "," off "," off "\nleaving," time "," (20000 + off) "," off "\nparked," time "," (40000 + off) "," off
  }
  for (lap = 0; lap < 20000; lap++) {
    time = lap * 100
    print "passing," time ",-10000,0\npassing," (time + 60) ",50000,0"
    print "passing," (time + 70) ",50000,9000\npassing," (time + 90) ",-10000,9000"
  }
}' > positions.csv

cat > expected <<END
arrived,passing,crossing 20000
leaving,passing,oncoming 20000
parked,passing,following 20000
END

# This takes about a second. Looking through the whole wait for each incident takes minutes.
timeout 40 "$PROGRAM" outlines.csv positions.csv --ttc 0 --pet 0 > out
awk -F , 'NR > 1 { count[$1 "," $2 "," $3]++ } END { for (key in count) print key, count[key] }' out | sort | diff expected -
