#!/bin/sh
# Runs the built program on half a million samples: a column of 1,000 cars whose answer is known.
. "$(dirname "$0")/scene.sh"

# Each car is 4 m long and drives at 10 m/s, 1.2 s behind the one before, so its nose reaches some
# ground 800 ms after that one's tail has left. Takes the statements that draw the car `name`, and
# those that give its sample number `step`, at the time t and `along` the road.
column() {
  scene "for (name = 1000; name < 2000; name++) {
    $1
    for (step = 0; step < 500; step++) { t = name * 1200 + step * 100; along = step * 1000; $2 }
  }"
}

incidents=$(awk -v OFS=, 'BEGIN {
  for (name = 1000; name < 1999; name++) {
    start = name * 1200
    print name, name + 1, "following", start + 200, start + 50900, "", "", "", 800, start + 400, name
  }
}')

# They drive east, and weave by 1 mm, so that no two legs are joined.
column 'car_from_corner(name)' 'sample(name, t, xy(along, step % 2))'
expect "$incidents"

# Weaving takes each car a hair over 10 m/s.
expect "$incidents" --min-speed 10000
expect '' --min-speed 10001

{ head -n 1 positions.csv; tail -n +2 positions.csv | sort -t , -k 3,3nr -k 1,1nr; } > reordered.csv
mv reordered.csv positions.csv
expect "$incidents"

# They drive north, and their facings change at every sample, by too little to move a corner.
column 'car(name)' 'sample(name, t, xy(0, along), xy(step + 1, 100000000))'
time_limit=40
expect "$incidents" --turn
