// Decides where each run is set, or that it's blocked.
import ./bands { Band }
import ./drive_file { Drive }
import ./fraction { Fraction }
import ./obstacles { Obstacle, are_obstacles, obstacles_at }
import ./room { has_most_room, is_short_room, loses_no_room, make_room, short_room_at }
import ./rounding { distance, rounded_within, rounds_to }
import ./runs { Run }
import ./targets { Target }
import ./tenths { Range, Tenths }
import ./windows { ClearSpeeds }

// A blocked run has the clear tenth that's nearest its exact speed, if any speed is clear.
pub type Verdict = clear(Tenths) | moved(Tenths) | blocked(nearest: Tenths?)

pub fn Verdict.set_speed(self) -> Tenths? {
  claim (result is none) == (self is :blocked(_))
  claim if self is :clear(speed) | :moved(speed) { result == speed }

  match self {
    :clear(speed) | :moved(speed) => speed
    :blocked(_) => none
  }
}

// `exact` is in rpm, and can be of any size. `wanted` is that rounded to a tenth, or none if that's
// outside the speed range. `short_room` is the room at the set speed, if that's less than the
// drift.
pub data Outcome {
  name: Text,
  exact: Fraction,
  wanted: Tenths?,
  verdict: Verdict,
  obstacles: List<Obstacle>,
  short_room: Tenths?,
}

spec fn is_wanted(wanted: Tenths?, exact: Fraction, speed_range: Range) -> Bool {
  match wanted {
    some(speed) => speed_range.has(speed) and rounds_to(exact, speed)
    none => every speed in speed_range.low..=speed_range.high { not rounds_to(exact, speed) }
  }
}

spec fn Verdict.is_right(self, target: Target, clear: ClearSpeeds) -> Bool {
  exact = target.exact
  match self {
    :clear(speed) => rounds_to(exact, speed)
      and clear.has(speed)
      and every other: Int { distance(speed, exact) <= distance(other, exact) }
    :moved(speed) => target.is_in_leeway(speed)
      and clear.has(speed)
      and (any nearest: Tenths {
        clear.is_nearest(nearest, exact)
          and has_most_room(speed, nearest, target, clear)
          and loses_no_room(speed, nearest, target.drift, clear)
      })
      and every other: Int {
        if clear.has(other) { not rounds_to(exact, other) }
      }
    :blocked(nearest) => clear.is_nearest(nearest, exact) and every other: Int {
      if clear.has(other) {
        not rounds_to(exact, other) and not target.is_in_leeway(other)
      }
    }
  }
}

// Two verdicts on one run, whatever their drifts, differ at most in where it's moved to.
//
// No code or proof calls this, but keep it. It's why README.md can say that drift is proved to
// change no run's verdict.
pub proof fn drift_changes_no_verdict(
  a: Verdict,
  b: Verdict,
  target: Target,
  other_drift: Tenths,
  clear: ClearSpeeds,
) {
  require a.is_right(target, clear) and b.is_right(Target { ..target, drift: other_drift }, clear)
  claim a == b or (a is :moved(_) and b is :moved(_))
}

pub spec fn Outcome.is_right(
  self,
  run: Run,
  drift: Tenths,
  shaded: [Band],
  clear: ClearSpeeds,
) -> Bool {
  @name == run.name
    and is_wanted(@wanted, @exact, clear.speed_range)
    and @verdict.is_right(Target { exact: @exact, leeway: run.leeway, drift }, clear)
    and are_obstacles(@obstacles, @wanted, shaded)
    and is_short_room(@short_room, @verdict.set_speed(), drift, clear)
}

pub fn of_runs(
  drive: Drive,
  step_speed_per_rpm: Fraction?,
  shaded: [Band],
  clear: ClearSpeeds,
) -> List<Outcome> {
  proved require bands.are_apart(shaded) and clear.speed_range == drive.speeds
  claim result.size == drive.runs.size
  claim every at, run in drive.runs {
    result[at].is_right(run, drive.drift, shaded, clear)
      and run.has_exact_speed(result[at].exact, step_speed_per_rpm)
  }

  claim every outcome in result {
    if outcome.verdict.set_speed() is some(speed) { clear.has(speed) }
  }

  var found = List<Outcome>()
  for run in drive.runs {
    exact = run.exact_speed(step_speed_per_rpm)
    wanted = rounded_within(exact, drive.speeds)
    verdict = decide(Target { exact, leeway: run.leeway, drift: drive.drift }, wanted, clear)
    found.push(Outcome {
      name: run.name,
      exact,
      wanted,
      verdict,
      obstacles: obstacles_at(wanted, shaded),
      short_room: short_room_at(verdict.set_speed(), drive.drift, clear),
    })
  }

  found
}

fn decide(target: Target, wanted: Tenths?, clear: ClearSpeeds) -> Verdict {
  proved require if wanted is some(speed) { rounds_to(target.exact, speed) }
  proved require every speed: Int {
    if clear.has(speed) and rounds_to(target.exact, speed) {
      wanted is some(tenths) and tenths == speed
    }
  }

  claim result.is_right(target, clear)
  claim if target.drift == 0 and result is :moved(speed) { clear.is_nearest(speed, target.exact) }

  if wanted is some(speed) and clear.includes(speed) { return :clear(speed) }

  nearest = clear.nearest_to(target.exact) else return :blocked(none)
  if target.can_move_to(nearest) { return :moved(make_room(nearest, target, clear)) }

  // If the nearest clear tenth is outside the leeway, then so is every other.
  prove every other: Int {
    if clear.has(other) { not target.is_in_leeway(other) }
  }

  :blocked(nearest)
}
