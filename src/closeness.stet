// What a survey has to find, and all that it may report. It's put in terms of the outlines and the
// samples alone, so it owes nothing to the legs, walls and boxes by which the survey finds it.
part proofs/closeness

import ./close_call { CloseCall, Handover, Margin }
import ./collision { is_collision, share_time }
import ./fraction { Fraction }
import ./handover { is_handover }
import ./overlap { touching }
import ./survey { Limits }
import ./track { Leg, Side, is_backed, is_slide, leg_of }
import ./vehicle { Vehicle }

// The outlines touch at this time, as each vehicle slides from one of its samples to the next.
pub spec fn touch_at(one: Vehicle, other: Vehicle, time: Fraction) -> Bool {
  opaque

  any first: Leg {
    any second: Leg {
      is_slide(first, one.track.samples)
        and is_slide(second, other.track.samples)
        and first.has(time)
        and second.has(time)
        and touching(
          one.outline_on(first),
          first.place_at(time),
          other.outline_on(second),
          second.place_at(time),
        )
    }
  }
}

// At some moment of two slides, the vehicles have this time to collision, and it's within the
// limit.
pub spec fn would_collide(one: Vehicle, other: Vehicle, margin: Margin, limits: Limits) -> Bool {
  opaque

  margin.is_within(limits.collision) and any first: Leg {
    any second: Leg {
      is_slide(first, one.track.samples)
        and is_slide(second, other.track.samples)
        and is_collision(margin, one.outline_on(first), first, other.outline_on(second), second)
    }
  }
}

// One vehicle arrives on ground that the other was on, with this delay, and it's within the limit.
pub spec fn share_ground(
  one: Vehicle,
  other: Vehicle,
  handover: Handover,
  arrived: Fraction,
  limits: Limits,
) -> Bool {
  opaque

  handover.delay.is_within(limits.delay) and any first: Leg {
    any second: Leg {
      is_slide(first, one.track.samples)
        and is_slide(second, other.track.samples)
        and is_handover(
          handover,
          arrived,
          one.outline_on(first),
          first,
          other.outline_on(second),
          second,
        )
    }
  }
}

// Each of those is within one of the calls, which shows it or a narrower one.
pub spec fn misses_nothing(
  calls: [CloseCall],
  one: Vehicle,
  other: Vehicle,
  limits: Limits,
) -> Bool {
  opaque

  every margin: Margin {
    if would_collide(one, other, margin, limits) {
      any call in calls { call.has_collision(margin) }
    }
  }
    and every handover: Handover {
      every arrived: Fraction {
        if share_ground(one, other, handover, arrived, limits) {
          any call in calls { call.has_handover(handover, arrived) }
        }
      }
    }
}

// The call has a margin, and each one that it has really occurred during it.
pub spec fn is_real(call: CloseCall, one: Vehicle, other: Vehicle, limits: Limits) -> Bool {
  opaque

  (call.collision is not none or call.handover is not none)
    and if call.collision is some(margin) {
      would_collide(one, other, margin, limits) and call.span.has(margin.at)
    }
    and if call.handover is some(handover) {
      any arrived: Fraction {
        share_ground(one, other, handover, arrived, limits) and call.has_handover(handover, arrived)
      }
    }
}
