#!/bin/sh
# Runs the built program on half a million samples: a column of 1,000 cars whose answer is known.
set -eu

# Each car is 4 m long and drives at 10 m/s, 1.2 s behind the one before, so its nose reaches some
# ground 800 ms after that one's tail has left. It weaves by 1 mm, so that no two legs are joined.
awk 'BEGIN {
  print "vehicle,x,y"
  for (car = 1000; car < 2000; car++) print car ",0,0\n" car ",4000,0\n" car ",4000,1800\n" car ",0,1800"
}' > outlines.csv

awk 'BEGIN {
  print "vehicle,time,x,y"
  for (car = 1000; car < 2000; car++)
    for (step = 0; step < 500; step++) print car "," (car * 1200 + step * 100) "," (step * 1000) "," (step % 2)
}' > positions.csv

awk 'BEGIN {
  print "first,second,kind,start,end,contact_at,ttc,ttc_at,pet,pet_at,leader"
  for (car = 1000; car < 1999; car++) {
    start = car * 1200
    print car "," (car + 1) ",following," (start + 200) "," (start + 50900) ",,,,800," (start + 400) "," car
  }
}' > expected

"$PROGRAM" outlines.csv positions.csv > out
cmp expected out

{ head -n 1 positions.csv; tail -n +2 positions.csv | sort -t , -k 3,3nr -k 1,1nr; } > reordered.csv
"$PROGRAM" outlines.csv reordered.csv > out
cmp expected out

# Weaving takes each car a hair over 10 m/s.
"$PROGRAM" outlines.csv positions.csv --min-speed 10000 > out
cmp expected out
"$PROGRAM" outlines.csv positions.csv --min-speed 10001 > out
head -n 1 expected | cmp - out
