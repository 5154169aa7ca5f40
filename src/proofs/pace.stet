// Why a search of the fast legs finds just the fast slides, though steady ones are joined.
part of pace

spec fn are_in_order(spurts: [Spurt]) -> Bool {
  every later in 0..spurts.size {
    every at in 0..later {
      spurts[at].start <= spurts[later].start and spurts[at].end <= spurts[later].end
    }
  }
}

spec fn Spurt.is_of(self, leg: Leg) -> Bool { @start == leg.start.time and @end == leg.end.time }

spec fn are_spurts_of(spurts: [Spurt], legs: [Leg], speed: Int) -> Bool {
  every spurt in spurts {
    any leg in legs { spurt.is_of(leg) and not is_slower(leg, speed) }
  }
    and every leg in legs {
      is_slower(leg, speed) or any spurt in spurts { spurt.is_of(leg) }
    }
}

spec fn Spurt.is_over_before(self, time: Fraction) -> Bool {
  @end * time.bottom.value() < time.top.value()
}

spec fn Spurt.meets(self, span: Span) -> Bool {
  not @is_over_before(span.start) and @start * span.end.bottom.value() <= span.end.top.value()
}

spec fn any_meets(spurts: [Spurt], span: Span) -> Bool {
  any spurt in spurts { spurt.meets(span) }
}

proof fn squares_decide(leg: Leg, speed: Int, x: Int, y: Int, needed: Int) {
  step = leg.start.place.arrow_to(leg.end.place)

  require speed >= 0, x == step.x * 1000, y == step.y * 1000
  require needed == speed * leg.exact_step_time()

  claim is_slower(leg, speed) == (x * x + y * y < needed * needed)
}

proof fn same_speed(leg: Leg, slide: Leg, speed: Int) {
  require leg.carries(slide), slide.start.time < slide.end.time
  claim is_slower(leg, speed) == is_slower(slide, speed)

  (step, part) =
    (leg.start.place.arrow_to(leg.end.place), slide.start.place.arrow_to(slide.end.place))
  (long, short) = (leg.end.time - leg.start.time, slide.end.time - slide.start.time)
  prove part.x * long == step.x * short and part.y * long == step.y * short
  signs.weighted_sum(
    1_000_000 * part.dot(part) - (speed * short) * (speed * short),
    long * long,
    1_000_000 * step.dot(step) - (speed * long) * (speed * long),
    short * short,
    0,
    0,
  )
}

proof fn fast_leg_has_a_fast_slide(route: Track, leg: Leg, speed: Int, span: Span) {
  require speed > 0, route.legs.has(leg), not is_slower(leg, speed)
  require Spurt { start: leg.start.time, end: leg.end.time }.meets(span)
  claim not stays_slower(route, speed, span)

  time = if leg.has(span.start) { span.start } else { Fraction.of(leg.start.time) }
  side: Side = if leg.lasts(:just_after, time) { :just_after } else { :just_before }
  prove span.has(time) and leg.lasts(side, time) and is_backed(leg, route.samples)
  prove every slide: Leg {
    if slide.lasts(side, time) and leg.carries(slide) { not is_slower(slide, speed) }
  } by {
    same_speed(leg, slide, speed)
  }
}

proof fn fast_slide_is_in_a_spurt(
  spurts: [Spurt],
  route: Track,
  speed: Int,
  span: Span,
  slide: Leg,
  time: Fraction,
) {
  require speed > 0, are_spurts_of(spurts, route.legs, speed)
  require is_slide(slide, route.samples), slide.has(time), span.has(time)
  claim is_slower(slide, speed) or any_meets(spurts, span)

  if not is_slower(slide, speed) {
    leg = route.legs[leg_of(route, slide)]
    same_speed(leg, slide, speed)
    prove leg.has(time)
    prove Spurt { start: leg.start.time, end: leg.end.time }.meets(span)
  }
}

proof fn spurts_are_the_fast_slides(spurts: [Spurt], route: Track, speed: Int) {
  require are_spurts_of(spurts, route.legs, speed)
  claim every span: Span {
    if speed > 0 {
      any_meets(spurts, span) == not stays_slower(route, speed, span)
    }
  } by {
    prove every leg in route.legs {
      if not is_slower(leg, speed)
          and Spurt { start: leg.start.time, end: leg.end.time }.meets(span) {
        not stays_slower(route, speed, span)
      }
    } by {
      fast_leg_has_a_fast_slide(route, leg, speed, span)
    }

    prove every slide: Leg {
      every time: Fraction {
        if is_slide(slide, route.samples) and slide.has(time) and span.has(time) {
          is_slower(slide, speed) or any_meets(spurts, span)
        }
      }
    } by {
      fast_slide_is_in_a_spurt(spurts, route, speed, span, slide, time)
    }
  }
}
