// Boxes around the ground that a vehicle sweeps, one for each leg. Two legs whose boxes don't meet
// can't have a close call, so they needn't be measured. A box may be too large, but never too
// small.
import ./box_tree { Bounds, BoxTree, Extent }
import ./outline { Outline }
import ./track { Leg, Track }
import ./vector { Point }

// For collisions: each box also has the ground ahead, if the course were held for `horizon`.
pub fn courses(outline: Outline, track: Track, horizon: Int) -> BoxTree {
  BoxTree(track.legs.map(leg => swept(outline, leg, ahead: horizon, linger: 0)))
}

// For delays: each box lasts until `max_delay` after its leg.
pub fn trail(outline: Outline, track: Track, max_delay: Int) -> BoxTree {
  BoxTree(track.legs.map(leg => swept(outline, leg, ahead: 0, linger: max_delay)))
}

fn swept(outline: Outline, leg: Leg, ahead: Int, linger: Int) -> Bounds {
  Bounds {
    x: along_axis(outline, leg, ahead, point => point.x),
    y: along_axis(outline, leg, ahead, point => point.y),
    time: Extent.covering(leg.start.time, i128(leg.end.time) + linger),
  }
}

fn along_axis(outline: Outline, leg: Leg, ahead: Int, axis: fn(Point) -> Int) -> Extent {
  var back = axis(outline.corners[0]), front = back
  for corner in outline.corners {
    (back, front) = (min(back, axis(corner)), max(front, axis(corner)))
  }

  (from, to) = (i128(axis(leg.start.place)), i128(axis(leg.end.place)))
  step_time = max(i128(leg.end.time) - leg.start.time, 1)
  beyond = ((to - from) * ahead).div_round(step_time, :up) else panic("the step time is positive")
  Extent.covering(min(from, to + beyond) + back, max(from, to + beyond) + front)
}
