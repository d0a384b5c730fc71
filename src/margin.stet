// How far a speed has to stay from a crossing, as a share of the crossing's speed.
import ./fraction { Fraction }

pub type Margin { pub readonly share: Fraction, written: Text }
  claim 0 <= @share.top() < @share.bottom()

pub Margin is Shown {
  fn text(self) -> Text { "{@written}%" }
}

pub Margin is FromText {
  misfit = "must be a percentage below 100, such as 5% (the % sign is needed)"

  fn read(text: Str) -> Margin? {
    written = try text.strip_suffix("%")
    share = (try Fraction.parse(written)).over(Fraction(100))
    if share.is_negative() or not share.is_below(Fraction(1)) { return none }
    Margin { share, written }
  }
}

test "a margin is a percentage below 100" {
  expect Margin.read("2.5%")?.share.ratio_text() == "1/40"
  expect Margin.read("0%")?.share.ratio_text() == "0"
  expect Margin.read(each("100%", "-1%", "%", "five", "five%", "2.5", "0", "5%%")) is none
}
