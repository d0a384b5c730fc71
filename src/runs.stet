// The speeds that the drive has to run at, and how the steps' speed follows from the motor's.
import ./fraction { Fraction }
import ./margin { Margin }
import ./train { Wheel }

pub type Unit = rpm | meters_per_second

// The run may be moved by the share `leeway` of its speed.
pub data Run { name: Text, speed: Fraction, unit: Unit, leeway: Margin }

// How far the steps travel for each of the wheel's teeth.
pub data Pitch { wheel: Wheel, millimeters: Fraction }

// Returns the steps' speed in m/s for each rpm of the motor, given how often each shaft turns.
pub fn Pitch.step_speed_per_rpm(self, turns: [Fraction]) -> Fraction {
  @wheel.strikes(turns).times(@millimeters).over(Fraction(60 * 1000))
}

// Returns the motor's speed in rpm, unrounded.
pub fn Run.exact_speed(self, step_speed_per_rpm: Fraction?) -> Fraction {
  match @unit {
    :rpm => @speed
    :meters_per_second => @speed.over(step_speed_per_rpm else panic("a run in m/s has a pitch"))
  }
}
