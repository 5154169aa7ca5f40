# What a scene can call. See scene.sh. A place or a facing is held as its two cells, such as "3,4".
BEGIN {
  OFS = ","
  degree = atan2(1, 1) / 45
  road_x = cos(bearing * degree)
  road_y = sin(bearing * degree)
  print "vehicle,x,y" > "outlines.csv"
}

function xy(x, y) { return x "," y }

function rounded(number) { return int(number < 0 ? number - 0.5 : number + 0.5) }

function plus(one, other,    a, b) {
  split(one, a, ",")
  split(other, b, ",")
  return xy(a[1] + b[1], a[2] + b[2])
}

# The place that's so far along a road through the origin, and so far to its left.
function road(along, left) {
  return xy(rounded(along * road_x - left * road_y), rounded(along * road_y + left * road_x))
}

# The place that's so far from the origin, at an angle in radians.
function polar(distance, angle) {
  return xy(rounded(distance * cos(angle)), rounded(distance * sin(angle)))
}

# Takes the corners with spaces between them.
function outline(name, corners,    list, count, at) {
  count = split(corners, list, " ")
  for (at = 1; at <= count; at++) print name, list[at] > "outlines.csv"
}

# Cars are 4 m by 1.8 m. Their position is their middle, or else their right rear corner.
function car(name) { outline(name, "-2000,-900 2000,-900 2000,900 -2000,900") }
function car_from_corner(name) { outline(name, "0,0 4000,0 4000,1800 0,1800") }

function circle(name, radius, corners,    at) {
  for (at = 0; at < corners; at++) outline(name, polar(radius, at * 360 / corners * degree))
}

# Give a facing to all of a scene's samples, or to none.
function sample(name, time, place, facing) {
  if (!sample_count++) print "vehicle,time,x,y" (facing ? ",facing_x,facing_y" : "") > "positions.csv"
  print name, time, place (facing ? "," facing : "") > "positions.csv"
}
