// Why two boxes bound the delays of all of the legs in them.
part of delay_boxes

// It takes in the number `top` / `bottom`.
spec fn spans(extent: Extent, top: Int, bottom: Int) -> Bool {
  extent.low * bottom <= top <= extent.high * bottom
}

spec fn has_place(box: Bounds, place: Place) -> Bool {
  spans(box.x, place.x, place.scale) and spans(box.y, place.y, place.scale)
}

spec fn has_time(box: Bounds, time: Fraction) -> Bool {
  spans(box.time, time.top.value(), time.bottom.value())
}

proof fn stays_in_its_box(box: Bounds, leg: Leg, time: Fraction) {
  require holds(box, leg), leg.has(time)
  claim has_place(box, leg.place_at(time)) and has_time(box, time)

  sweep.stays_on_course(leg, 0, leg.start.place.x, leg.end.place.x, 0, time)
  sweep.stays_on_course(leg, 0, leg.start.place.y, leg.end.place.y, 0, time)
}

proof fn sum_takes_in(extent: Extent, top: Int, bottom: Int, padding: Extent, offset: Int) {
  require bottom > 0, spans(extent, top, bottom), padding.low <= offset <= padding.high
  claim sweep.takes_in(sum(extent, padding), top + offset * bottom, bottom)
}

proof fn ground_has_outline(
  boxes: DelayBoxes,
  box: Bounds,
  outline: Outline,
  leg: Leg,
  max_delay: Int,
  time: Fraction,
) {
  require boxes.is_padded_for(outline, max_delay), holds(box, leg), leg.has(time)
  claim sweep.holds_outline(boxes.ground(box), outline, leg.place_at(time))

  stays_in_its_box(box, leg, time)
  place = leg.place_at(time)
  prove every corner in outline.corners {
    sweep.takes_in(boxes.ground(box).x, place.x + corner.x * place.scale, place.scale)
      and sweep.takes_in(boxes.ground(box).y, place.y + corner.y * place.scale, place.scale)
  } by {
    sum_takes_in(box.x, place.x, place.scale, boxes.padding.x, corner.x)
    sum_takes_in(box.y, place.y, place.scale, boxes.padding.y, corner.y)
  }
}

proof fn worst_case_is_a_bound(
  handover: Handover,
  arrived: Fraction,
  ours: Bounds,
  first_time: Fraction,
  theirs: Bounds,
  second_time: Fraction,
) {
  require has_time(ours, first_time), has_time(theirs, second_time)
  require handover.delay.ends_at(arrived), handover.delay.spare.top.value() >= 0
  require (first_time == handover.delay.at and second_time == arrived)
    or (second_time == handover.delay.at and first_time == arrived)
  claim worst_case(ours, theirs).has_handover(handover, arrived)

  // The leader has left by the time that one box ends, and the other arrives once both have begun.
  (early, late) = (min(ours.time.high, theirs.time.high), max(ours.time.low, theirs.time.low))
  prove at_most(handover.delay.at, arrived)
  prove at_most(handover.delay.at, Fraction.of(early)), at_most(Fraction.of(late), arrived)
  wait = Margin { spare: Fraction.of(i128(late) - early), at: Fraction.of(early) }
  close_call.ends_in_order(handover.delay, arrived, wait, Fraction.of(late))
  prove at_most(wait.spare, handover.delay.spare)
}
