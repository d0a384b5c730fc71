// Decides where each run is set, or that it's blocked.
import ./bands { Band, Range, Tenths, rpm }
import ./drive_file { Drive }
import ./fraction { Fraction }
import ./margin { Margin }
import ./speed_map { Window }

// A blocked run has the speed that unlimited leeway would move it to, if any speed is clear.
pub type Verdict = clear(Tenths) | moved(Tenths) | blocked(nearest: Tenths?)

pub fn Verdict.set_speed(self) -> Tenths? {
  match self {
    :clear(speed) | :moved(speed) => speed
    :blocked(_) => none
  }
}

// A ray and a mode that shade a run's wanted speed, and the band that they do it in, by position.
pub data Obstacle { band: Size, mode: Size, ray: Size }

// `exact` is in rpm, and can be of any size. `wanted` is that rounded to a tenth, or none if that's
// outside the speed range.
pub data Outcome {
  name: Text,
  exact: Fraction,
  wanted: Tenths?,
  verdict: Verdict,
  obstacles: List<Obstacle>,
}

pub fn of_runs(
  drive: Drive,
  step_speed_per_rpm: Fraction?,
  shaded: [Band],
  windows: [Window],
) -> List<Outcome> {
  drive.runs.map(run => {
    exact = run.exact_speed(step_speed_per_rpm)
    wanted = rounded_within(exact, drive.speeds)
    Outcome {
      name: run.name,
      exact,
      wanted,
      verdict: decide(exact, wanted, run.leeway, windows),
      obstacles: obstacles_at(wanted, shaded),
    }
  })
}

fn decide(exact: Fraction, wanted: Tenths?, leeway: Margin, windows: [Window]) -> Verdict {
  if wanted is some(speed) and windows.any(window => window.range.includes(speed)) {
    return :clear(speed)
  }

  nearest = nearest_clear(exact, windows) else return :blocked(none)
  is_too_far = exact.times(leeway.share).is_below(exact.distance_to(rpm(nearest)))
  if is_too_far { :blocked(nearest) } else { :moved(nearest) }
}

fn obstacles_at(wanted: Tenths?, shaded: [Band]) -> List<Obstacle> {
  speed = wanted else return []
  band = shaded.find_where(each => each.range.includes(speed)) else return []
  shaded[band].causes_at(speed).map(((mode, ray)) => Obstacle { band, mode, ray })
}

// Rounds a speed to a tenth, with halves going up. Returns none if that isn't in the range.
fn rounded_within(exact: Fraction, whole: Range) -> Tenths? {
  raised = exact.times(Fraction(10)).plus(Fraction(1, 2))
  if raised.is_below(Fraction(whole.low)) or not raised.is_below(Fraction(whole.high + 1)) {
    return none
  }

  raised.floor()
}

fn nearest_clear(exact: Fraction, windows: [Window]) -> Tenths? {
  var nearest: Tenths? = none
  for window in windows {
    candidate = nearest_in(window.range, exact)
    if nearest is some(best) and not is_preferred(candidate, best, exact) { continue }
    nearest = candidate
  }

  nearest
}

// Returns the range's tenth that's nearest the exact speed, or the slower of two.
fn nearest_in(range: Range, exact: Fraction) -> Tenths {
  if exact.is_below(rpm(range.low)) { return range.low }
  if rpm(range.high).is_below(exact) { return range.high }
  exact.times(Fraction(10)).minus(Fraction(1, 2)).ceiling()
}

// Returns true if `speed` is nearer the exact speed than `other` is, or is as near and slower.
fn is_preferred(speed: Tenths, other: Tenths, exact: Fraction) -> Bool {
  midway = Fraction(speed + other, 20)
  if speed < other { not midway.is_below(exact) } else { speed > other and midway.is_below(exact) }
}
