// How much room a clear speed leaves for the motor's drift, and where a moved run gets the most.
import ./targets { Target }
import ./tenths { Tenths, is_between }
import ./windows { ClearSpeeds, Window }

// Returns a speed's distance to the nearer end of its window, or the drift if that's less. An end
// of the speed range doesn't count.
fn at(speed: Tenths, window: Window, drift: Tenths) -> Int {
  claim result <= drift

  below = if window.has_band_below { speed - window.range.low } else { drift }
  above = if window.has_band_above { window.range.high - speed } else { drift }
  min(min(below, above), drift)
}

// Says that `speed` is one of the tenths in the window of `nearest` that the run can go on to, and
// that each of the others has less room, or has as much and isn't as far.
pub spec fn has_most_room(
  speed: Tenths,
  nearest: Tenths,
  target: Target,
  clear: ClearSpeeds,
) -> Bool {
  target.can_go_on_to(speed, nearest) and any window in clear.windows {
    window.range.has(nearest) and window.range.has(speed) and every other: Tenths {
      if window.range.has(other) and target.can_go_on_to(other, nearest) {
        here = at(speed, window, target.drift)
        there = at(other, window, target.drift)
        there < here
          or (there == here
            and target.overshoot(other, nearest) <= target.overshoot(speed, nearest))
      }
    }
  }
}

// Says that going on from `nearest` to `speed` passes no band, and that if a band is then within
// the drift, one was at least as near before.
pub spec fn loses_no_room(speed: Int, nearest: Int, drift: Tenths, clear: ClearSpeeds) -> Bool {
  (every other: Int {
    if is_between(other, nearest, speed) { clear.has(other) }
  })
    and every risky: Int {
      if clear.is_shaded(risky) and (risky - speed).abs() <= drift {
        any other: Int {
          clear.is_shaded(other) and (other - nearest).abs() <= (risky - speed).abs()
        }
      }
    }
}

// Returns where to set a run that can be moved to the clear tenth `nearest`.
pub fn make_room(nearest: Tenths, target: Target, clear: ClearSpeeds) -> Tenths {
  proved require clear.has(nearest) and target.is_in_leeway(nearest)
  claim clear.has(result) and target.is_in_leeway(result)
  claim has_most_room(result, nearest, target, clear)
  claim loses_no_room(result, nearest, target.drift, clear)

  best_on_way(nearest, target.drift_limit(nearest), clear.window_of(nearest), target.drift)
}

// Returns the window's tenth that has the most room on the way from `start` up or down to `limit`,
// or the furthest of them in a tie.
fn best_on_way(start: Tenths, limit: Int, window: Window, drift: Tenths) -> Tenths {
  proved require window.range.has(start)
  claim window.range.has(result) and is_between(result, start, limit)
  claim every other: Tenths {
    if window.range.has(other) and is_between(other, start, limit) {
      here = at(result, window, drift)
      there = at(other, window, drift)
      there < here or (there == here and is_between(other, start, result))
    }
  }

  // Room grows, stays level and then shrinks, so the place to stop is where it's about to shrink.
  Window { range, has_band_below, has_band_above, .. } = window
  half_width = (range.high - range.low) / 2
  most = if has_band_below and has_band_above { min(drift, half_width) } else { drift }
  if start <= limit {
    stop = if has_band_above { range.high - most } else { range.high }
    stop.clamp(start, limit)
  } else {
    stop = if has_band_below { range.low + most } else { range.low }
    stop.clamp(limit, start)
  }
}

// Says that a run is short of room exactly when a shaded speed is within the drift of its set
// speed, and that its room then ends a tenth before the nearest one.
pub spec fn is_short_room(
  short_room: Tenths?,
  set_speed: Tenths?,
  drift: Tenths,
  clear: ClearSpeeds,
) -> Bool {
  speed = set_speed else return short_room is none
  reach = short_room else drift
  (every risky: Int {
    if clear.is_shaded(risky) { (risky - speed).abs() > reach }
  })
    and if short_room is not none {
      reach < drift and (clear.is_shaded(speed - reach - 1) or clear.is_shaded(speed + reach + 1))
    }
}

// Returns the room at a run's set speed, if it has one and that's less than the drift.
pub fn short_room_at(set_speed: Tenths?, drift: Tenths, clear: ClearSpeeds) -> Tenths? {
  proved require if set_speed is some(speed) { clear.has(speed) }
  claim is_short_room(result, set_speed, drift, clear)

  speed = try set_speed
  found = at(speed, clear.window_of(speed), drift)
  if found < drift { found } else { none }
}
