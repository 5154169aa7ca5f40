#!/bin/sh
# Runs the built program on two vehicles that stay near each other for two minutes, with a sample
# every millisecond. Each wavers by 1 mm, so that no two legs are joined.
set -eu

cat > outlines.csv <<END
vehicle,x,y
$(for car in a b; do printf "$car,%s\n" 0,0 4000,0 4000,1800 0,1800; done)
$(for car in c d; do printf "$car,%s\n" 2000,800 800,2000 -2000,-800 -800,-2000; done)
END

# Takes the awk code that prints the samples of one step, the delay that counts as close, and the
# incidents. Each run takes under a second. Measuring every two legs within the delay takes minutes.
check() {
  awk -v OFS=, "BEGIN {
    print \"vehicle,time,x,y\"
    for (time = 0; time <= 120000; time++) { off = time % 2; $1 }
  }" > positions.csv

  timeout 20 "$PROGRAM" outlines.csv positions.csv --ttc 0 --pet "$2" > out
  [ "$(tail -n +2 out)" = "$3" ]
}

# They queue on a diagonal road, where the boxes around their outlines overlap.
check 'print "c", time, off, off; print "d", time, 3500 + off, 3500' 5000 ''

# They've crashed, and stand overlapping.
check 'print "a", time, off, 0; print "b", time, 3500, off' 1000 'a,b,following,0,120000,0,0,0,0,0,'

# One follows the other at 10 m/s, and reaches some ground 800 ms after that one has left it.
check 'print "a", time, 12000 + 10 * time, off; print "b", time, 10 * time, off' 5000 \
  'a,b,following,0,120000,,,,800,0,a'

# They wait on the same spot, one after the other, and every delay counts.
check 'print "a", time, off, 0; print "b", 125000 + time, 0, off' 9223372036854775807 \
  'a,b,following,0,245000,,,,5000,120000,a'
