// The algebra behind the claims on contact and the time to collision.
part of collision

// Multiplying out a wall's inequality gives the bound that `on_one_clock` works out.
proof fn same_inequality(bound: TimeBound, wall: Wall, first: Leg, second: Leg, time: Fraction) {
  (a0, a1) = (wall.normal.along(first.start.place), wall.normal.along(first.end.place))
  (b0, b1) = (wall.normal.along(second.start.place), wall.normal.along(second.end.place))
  (da, db) = (first.exact_step_time(), second.exact_step_time())

  require bound.rate.value() == (a0 - a1) * db + (b1 - b0) * da
  require bound.limit.value()
    == (wall.limit.value() + a0 - b0) * da * db
      + (a0 - a1) * db * first.start.time
      + (b1 - b0) * da * second.start.time

  (here, there) = (first.place_at(time), second.place_at(time))
  claim bound.allows(time) == wall.holds(here, there)

  prove (bound.rate.value() * time.top.value() - bound.limit.value() * time.bottom.value())
      * time.bottom.value()
    == overlap.lead(wall.normal, here, there) - wall.limit.value() * here.scale * there.scale
}
