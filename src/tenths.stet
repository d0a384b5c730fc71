// Speeds in whole tenths of an rpm, which is how they're printed. So what holds for these numbers
// also holds for the ones that the user reads.
import ./fraction { Fraction }

pub type Tenths = Size

pub fn rpm(speed: Tenths) -> Fraction {
  claim result.top() == speed and result.bottom() == 10

  Fraction(speed, 10)
}

pub spec fn is_between(speed: Int, a: Int, b: Int) -> Bool { a <= speed <= b or b <= speed <= a }

// The speeds from `low` to `high`, with both ends.
pub data Range { low: Tenths, high: Tenths } where low <= high

pub spec fn Range.has(self, speed: Int) -> Bool { @low <= speed <= @high }

pub fn Range.includes(self, speed: Tenths) -> Bool { @low <= speed <= @high }

pub fn rpm_text(speed: Tenths) -> Text { "{speed / 10}.{speed % 10}" }

pub fn Range.rpm_text(self) -> Text { "{rpm_text(@low)} to {rpm_text(@high)}" }
