import ./tenths { Range, Tenths, is_between }

// How much room a clear speed leaves for the motor's drift.

// Returns a speed's distance to the nearer end of its window, or the drift if that's less. An end
// of the speed range doesn't count.
pub fn at(speed: Tenths, window: Range, speed_range: Range, drift: Tenths) -> Int {
  claim result <= drift

  below = if window.low == speed_range.low { drift } else { speed - window.low }
  above = if window.high == speed_range.high { drift } else { window.high - speed }
  min(min(below, above), drift)
}

// Returns the window's tenth that has the most room on the way from `start` up or down to `limit`,
// or the furthest of them in a tie.
pub fn best_on_way(
  start: Tenths,
  limit: Int,
  window: Range,
  speed_range: Range,
  drift: Tenths,
) -> Tenths {
  proved require window.has(start)
  claim window.has(result) and is_between(result, start, limit)
  claim every other: Tenths {
    if window.has(other) and is_between(other, start, limit) {
      here = at(result, window, speed_range, drift)
      there = at(other, window, speed_range, drift)
      there < here or (there == here and is_between(other, start, result))
    }
  }

  // Room grows, stays level and then shrinks, so the place to stop is where it's about to shrink.
  has_band_below = window.low != speed_range.low
  has_band_above = window.high != speed_range.high
  half_width = (window.high - window.low) / 2
  most = if has_band_below and has_band_above { min(drift, half_width) } else { drift }
  if start <= limit {
    stop = if has_band_above { window.high - most } else { window.high }
    stop.clamp(start, limit)
  } else {
    stop = if has_band_below { window.low + most } else { window.low }
    stop.clamp(limit, start)
  }
}
