// The speeds that the drive has to run at, and how the steps' speed follows from the motor's.
import ./fraction { Fraction }
import ./percentage { Percentage }
import ./train { Wheel }

pub type Unit = rpm | meters_per_second

// The run may be moved by the share `leeway` of its speed.
pub data Run { name: Text, speed: Fraction, unit: Unit, leeway: Percentage }

// How far the steps travel for each of the wheel's teeth.
pub data Pitch { wheel: Wheel, millimeters: Fraction }

// Says that at 1 rpm, the wheel's teeth carry the steps this many meters in a second.
pub spec fn Pitch.moves_steps_at(self, speed: Fraction, turns: [Fraction]) -> Bool {
  rate = turns.get(@wheel.shaft) else return false
  speed.top() * 1000 * 60 * rate.bottom() * @millimeters.bottom()
    == rate.top() * @wheel.teeth * @millimeters.top() * speed.bottom()
}

// Returns the steps' speed in m/s for each rpm of the motor, given how often each shaft turns.
pub fn Pitch.step_speed_per_rpm(self, turns: [Fraction]) -> Fraction {
  claim @moves_steps_at(result, turns)

  @wheel.strikes(turns).times(@millimeters).over(Fraction(60 * 1000))
}

// Says that the motor gives exactly the run's speed when it turns at `exact` rpm.
pub spec fn Run.has_exact_speed(self, exact: Fraction, step_speed_per_rpm: Fraction?) -> Bool {
  if @unit is :rpm { return exact == @speed }
  factor = step_speed_per_rpm else return false
  exact.top() * factor.top() * @speed.bottom() == @speed.top() * exact.bottom() * factor.bottom()
}

// Returns the motor's speed in rpm, unrounded.
pub fn Run.exact_speed(self, step_speed_per_rpm: Fraction?) -> Fraction {
  claim @has_exact_speed(result, step_speed_per_rpm)

  match @unit {
    :rpm => @speed
    :meters_per_second => @speed.over(step_speed_per_rpm else panic("a run in m/s has a pitch"))
  }
}
