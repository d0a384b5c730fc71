// A share from 0% up to 100%, but not 100% itself. The margin is one, both of a crossing's speed
// and of a natural frequency, and so is a run's leeway, of its exact speed.
import ./fraction { Fraction }

pub type Percentage { pub readonly share: Fraction, written: Text }
  claim 0 <= @share.top() < @share.bottom()

pub Percentage is Shown {
  fn text(self) -> Text { "{@written}%" }
}

pub Percentage is FromText {
  misfit = "must be a percentage below 100, such as 5% (the % sign is needed)"

  fn read(text: Str) -> Percentage? {
    written = try text.strip_suffix("%")
    share = (try Fraction.parse(written)).over(Fraction(100))
    if share.is_negative() or not share.is_below(Fraction(1)) { return none }
    Percentage { share, written }
  }
}

test "a percentage has its sign, and is below 100" {
  expect Percentage.read("2.5%")?.share.ratio_text() == "1/40"
  expect Percentage.read("0%")?.share.ratio_text() == "0"
  expect Percentage.read(each("100%", "-1%", "%", "five", "five%", "2.5", "0", "5%%")) is none
}
