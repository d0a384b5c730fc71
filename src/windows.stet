// Finds the clear windows that the bands leave, and the speed to recommend in each.
import ./bands { Band }
import ./fraction { Fraction }
import ./rounding { is_no_worse, is_preferred, nearest_in }
import ./tenths { Range, Tenths }

// A stretch of clear speeds, and the one that's recommended in it. An end with no band beside it is
// an end of the speed range.
pub data Window { range: Range, speed: Tenths, has_band_below: Bool, has_band_above: Bool }

// The speed range, and its clear windows in order of speed.
pub type ClearSpeeds { pub readonly speed_range: Range, pub readonly windows: List<Window> }
  // No window reaches outside the speed range.
  claim every speed: Int {
    if is_in_any(speed, @windows) { @speed_range.has(speed) }
  }
  // Each window goes on until it meets a band or an end of the speed range.
  claim every window in @windows {
    not is_in_any(window.range.low - 1, @windows) and not is_in_any(window.range.high + 1, @windows)
  }
  // So an end is at a band unless it's an end of the range.
  claim every window in @windows {
    window.has_band_below == (window.range.low != @speed_range.low)
      and window.has_band_above == (window.range.high != @speed_range.high)
  }
  // Each window's recommended speed is one of its own.
  claim every window in @windows { window.range.has(window.speed) }

spec fn is_in_any(speed: Int, windows: [Window]) -> Bool {
  any window in windows { window.range.has(speed) }
}

pub spec fn ClearSpeeds.has(self, speed: Int) -> Bool { is_in_any(speed, @windows) }

pub spec fn ClearSpeeds.is_shaded(self, speed: Int) -> Bool {
  @speed_range.has(speed) and not @has(speed)
}

spec fn is_unshaded(speed: Int, shaded: [Band], speed_range: Range) -> Bool {
  speed_range.has(speed) and not any band in shaded { band.range.has(speed) }
}

// Says that these are just the speeds in that range which none of the bands shades.
pub spec fn ClearSpeeds.are_left_by(self, shaded: [Band], speed_range: Range) -> Bool {
  @speed_range == speed_range
    and every speed: Int { @has(speed) == is_unshaded(speed, shaded, speed_range) }
}

pub fn ClearSpeeds.new(shaded: [Band], speed_range: Range) -> ClearSpeeds {
  proved require bands.are_apart(shaded)
  claim result.are_left_by(shaded, speed_range)

  windows = unshaded_ranges(shaded, speed_range).map(range => Window {
    range,
    speed: best_speed(range),
    has_band_below: range.low != speed_range.low,
    has_band_above: range.high != speed_range.high,
  })

  ClearSpeeds { speed_range, windows }
}

fn unshaded_ranges(shaded: [Band], speed_range: Range) -> List<Range> {
  proved require bands.are_apart(shaded)
  claim every speed: Int {
    (any range in result { range.has(speed) }) == is_unshaded(speed, shaded, speed_range)
  }

  claim every range in result {
    not is_unshaded(range.low - 1, shaded, speed_range)
      and not is_unshaded(range.high + 1, shaded, speed_range)
  }

  var ranges = List<Range>(), low = Int(speed_range.low)
  for at, band in shaded {
    invariant low
      == if at == 0 { speed_range.low } else { max(speed_range.low, shaded[at - 1].range.high + 1) }
    invariant every speed: Int {
      (any range in ranges { range.has(speed) })
        == (speed < low and is_unshaded(speed, shaded, speed_range))
    }

    high = min(band.range.low - 1, speed_range.high)
    if low <= high { ranges.push(Range { low, high }) }
    low = max(low, band.range.high + 1)
  }

  if low <= speed_range.high { ranges.push(Range { low, high: speed_range.high }) }
  ranges
}

// Returns the speed to recommend in a clear window: its middle, as a whole rpm if there's room.
fn best_speed(window: Range) -> Tenths {
  claim window.has(result)

  middle = (window.low + window.high) / 2
  whole_rpm = (middle + 5) / 10 * 10
  if window.low < whole_rpm < window.high { whole_rpm } else { middle }
}

pub fn ClearSpeeds.includes(self, speed: Tenths) -> Bool {
  claim result == @has(speed)

  @windows.any(window => window.range.includes(speed))
}

pub fn ClearSpeeds.window_of(self, speed: Tenths) -> Window {
  proved require @has(speed)
  claim result.range.has(speed) and @windows.has(result)
  claim result.has_band_below == @is_shaded(result.range.low - 1)
  claim result.has_band_above == @is_shaded(result.range.high + 1)

  found = @windows.first_where(window => window.range.includes(speed))
    else panic("a clear speed is in a window")
  prove @has(found.range.low) and @has(found.range.high)
  found
}

pub spec fn ClearSpeeds.is_nearest(self, nearest: Tenths?, exact: Fraction) -> Bool {
  speed = nearest else return @windows.is_empty()
  @has(speed) and every other: Int {
    if @has(other) { is_no_worse(speed, other, exact) }
  }
}

// Returns the clear tenth that's nearest the exact speed, or the slower of two.
pub fn ClearSpeeds.nearest_to(self, exact: Fraction) -> Tenths? {
  claim @is_nearest(result, exact)

  var nearest: Tenths? = none
  for window in @windows {
    candidate = nearest_in(window.range, exact)
    if nearest is some(best) and not is_preferred(candidate, best, exact) { continue }
    nearest = candidate
  }

  nearest
}
