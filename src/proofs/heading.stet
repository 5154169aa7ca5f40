// Why skipping legs by their boxes finds the same heading as looking at each.
part of heading

// Each leg's ends are in its box.
spec fn is_path(boxes: [Bounds], legs: [Leg]) -> Bool {
  boxes.size == (legs.size + legs_per_box - 1) / legs_per_box and every at, leg in legs {
    boxes[at / legs_per_box].covers(box_at(leg.start))
      and boxes[at / legs_per_box].covers(box_at(leg.end))
  }
}

proof fn is_the_first_leg(track: Track, at: Int, time: Fraction) {
  require 0 <= at < track.legs.size,
    at == track.legs.size - 1 or time.top.value() <= track.legs[at].end.time * time.bottom.value()
  require at == 0 or track.legs[at - 1].end.time * time.bottom.value() < time.top.value()
  claim if track.legs.first_where(leg => leg.has(time)) is some(leg) {
    leg == track.legs[at] and leg.has(time)
  }
}

spec fn is_inside(start: Int, end: Int, stride: Int, portion: Portion) -> Bool {
  -stride * portion.whole
    < start * portion.whole + (end - start) * portion.part
    < stride * portion.whole
}

spec fn passes_at(here: Place, extent: Int, from: Point, to: Point, portion: Portion) -> Bool {
  (start, end, stride) = (offset(here, from), offset(here, to), extent * here.scale)
  0 <= portion.part <= portion.whole
    and portion.whole > 0
    and is_inside(start.x, end.x, stride, portion)
    and is_inside(start.y, end.y, stride, portion)
}

// Some of the slide is less than a stride from the vehicle.
spec fn passes_by(here: Place, extent: Int, from: Point, to: Point) -> Bool {
  opaque

  any portion: Portion { passes_at(here, extent, from, to, portion) }
}

proof fn passes_its_own_place(leg: Leg, time: Fraction, extent: Int) {
  require leg.has(time), extent > 0

  here = leg.place_at(time)
  claim passes_by(here, extent, leg.start.place, leg.end.place)
    and passes_by(here, extent, leg.end.place, leg.start.place)

  part = time.top.value() - leg.start.time * time.bottom.value()
  (start, end) = (offset(here, leg.start.place), offset(here, leg.end.place))
  prove start.x * here.scale + (end.x - start.x) * part == 0,
    start.y * here.scale + (end.y - start.y) * part == 0
  prove passes_at(here, extent, leg.start.place, leg.end.place, Portion { part, whole: here.scale })
  prove passes_at(here, extent, leg.end.place, leg.start.place, Portion {
    part: here.scale - part,
    whole: here.scale,
  })
}

proof fn passes_where_it_starts(here: Place, extent: Int, from: Point, to: Point) {
  require not is_away(here, extent, from)
  claim passes_by(here, extent, from, to)

  prove passes_at(here, extent, from, to, Portion { part: 0, whole: 1 })
}

// The way in and the way out are the leg that the vehicle is on, or else have one end near it.
proof fn slides_start_inside(track: Track, at: Int, time: Fraction, extent: Int) {
  require 0 <= at < track.legs.size, extent > 0

  (legs, now) = (track.legs, track.legs[at])
  here = now.place_at(time)
  claim if now.has(time) and way_in(legs, now, here, extent) is some(leg) {
    is_away(here, extent, leg.start.place)
      and passes_by(here, extent, leg.end.place, leg.start.place)
  }

  claim if now.has(time) and way_out(legs, now, here, extent) is some(leg) {
    is_away(here, extent, leg.end.place) and passes_by(here, extent, leg.start.place, leg.end.place)
  }

  if now.has(time) { passes_its_own_place(now, time, extent) }
  if legs.find_last_where(
    leg => leg.start.time <= now.start.time and is_away(here, extent, leg.start.place)
  ) is some(last) and last != at {
    passes_where_it_starts(here, extent, legs[last].end.place, legs[last].start.place)
  }

  // The way out mirrors the way in.
  if legs.find_where(leg => leg.end.time >= now.end.time and is_away(here, extent, leg.end.place))
        is some(first)
      and first != at {
    prove first > at and legs[first - 1].end == legs[first].start
    passes_where_it_starts(here, extent, legs[first].start.place, legs[first].end.place)
  }
}

// On one axis, how far this much of the slide goes beyond the side that it's making for.
spec fn past_side(start: Int, step: Int, stride: Int, portion: Portion) -> Int {
  reached = start * portion.whole + step * portion.part
  (if step > 0 { reached } else { -reached }) - stride * portion.whole
}

proof fn stays_short(start: Int, step: Int, stride: Int, part: Fraction, side: Fraction) {
  require step != 0, at_most(part, side)
  require past_side(start, step, stride, Portion {
    part: side.top.value(),
    whole: side.bottom.value(),
  }) == 0

  claim past_side(start, step, stride, Portion {
    part: part.top.value(),
    whole: part.bottom.value(),
  }) <= 0

  prove past_side(start, step, stride, Portion {
    part: part.top.value(),
    whole: part.bottom.value(),
  }) * side.bottom.value() == max(step, -step) * fraction.gap(side, part)
}

proof fn exit_on_axis(start: Int, end: Int, stride: Int, inside: Portion, exit: Portion) {
  require exit.whole > 0,
    0 <= inside.part <= inside.whole,
    inside.whole > 0,
    is_inside(start, end, stride, inside)

  past = past_side(start, end - start, stride, exit)

  require start == end or past <= 0

  is_later = inside.part * exit.whole < exit.part * inside.whole
  claim if start != end and past == 0 { is_later }
  claim if is_later {
    -stride * exit.whole <= start * exit.whole + (end - start) * exit.part <= stride * exit.whole
  }

  claim if max(end, -end) >= stride { exit.part <= exit.whole }

  step = end - start
  prove -stride * inside.whole * exit.whole
    < (start * inside.whole + step * inside.part) * exit.whole
    < stride * inside.whole * exit.whole
}

proof fn nearest_side_is_the_exit(
  arrow: Arrow,
  here: Place,
  extent: Int,
  from: Point,
  to: Point,
  exit: Portion,
) {
  (start, end, stride) = (offset(here, from), offset(here, to), extent * here.scale)
  (past_x, past_y) = (
    past_side(start.x, end.x - start.x, stride, exit),
    past_side(start.y, end.y - start.y, stride, exit),
  )

  require exit.whole > 0, start.x == end.x or past_x <= 0, start.y == end.y or past_y <= 0
  require (start.x != end.x and past_x == 0) or (start.y != end.y and past_y == 0)
  require arrow.x == start.x * exit.whole + (end.x - start.x) * exit.part
  require arrow.y == start.y * exit.whole + (end.y - start.y) * exit.part

  claim if passes_by(here, extent, from, to) and is_away(here, extent, to) {
    points_to_exit(arrow, here, extent, from, to)
  }

  prove every inside: Portion {
    if passes_at(here, extent, from, to, inside) and is_away(here, extent, to) {
      is_exit(arrow, start, end, stride, exit)
    }
  } by {
    exit_on_axis(start.x, end.x, stride, inside, exit)
    exit_on_axis(start.y, end.y, stride, inside, exit)
  }
}
