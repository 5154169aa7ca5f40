# How the scripts here write a scene, and check what the program finds in it.
set -eu

scene_library=$(cat "$(dirname "$0")/scene.awk")

# A script may set these.
bearing=0     # of the scene's road, in degrees
time_limit=0  # for each run, in seconds, or 0 for none

# Takes awk statements that call scene.awk, and writes outlines.csv and positions.csv.
scene() {
  awk -v bearing="$bearing" "$scene_library
    BEGIN { $1 }"
}

# Takes the statements that draw the outlines, and those that give the samples at the time t. There's
# such a time every millisecond, and `off` is 0 and 1 by turns.
two_minutes() {
  scene "$1
    for (t = 0; t <= 120000; t++) { off = t % 2; $2 }"
}

# Runs the program on the scene with these options, and writes its report to `out`.
measure() { timeout "$time_limit" "$PROGRAM" outlines.csv positions.csv "$@" > out; }

# Takes the rows that the report should have under its header, and then the options.
expect() {
  echo first,second,kind,start,end,contact_at,ttc,ttc_at,pet,pet_at,leader > expected
  [ -z "$1" ] || echo "$1" >> expected
  shift
  measure "$@"
  diff expected out
}
