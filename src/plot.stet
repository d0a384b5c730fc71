// Which speeds and frequencies the diagram shows, and where on the page each one goes.
import ./axis { Axis }
import ./fraction { Fraction }
import ./modes { Mode, Piece }
import ./shapes { Point, Rect }
import ./spans { Line, Span }
import ./speed_map { SpeedMap }
import ./tenths { rpm }

pub data Plot { area: Rect, speeds: Axis, hertz: Axis }

pub data Segment { from: Point, to: Point }

// The plot shows the speed range, every listed crossing and every mode.
pub fn Plot.new(map: SpeedMap, area: Rect) -> Plot {
  var low = rpm(map.drive.speeds.low), high = rpm(map.drive.speeds.high)
  for crossing in map.crossings {
    low = low.smaller(crossing.speeds.high)
    high = high.larger(crossing.speeds.low)
  }

  // Rays are easier to read when they fan out from the origin, unless that wastes much room.
  if low.times(Fraction(3)).is_below(high) { low = Fraction(0) }
  speeds = Axis.covering(Span { low, high })

  var highest = Fraction(0)
  for piece in map.drive.modes.flat_map(mode => shown_pieces(mode, speeds)) {
    highest = highest.larger(piece.line.at(piece.span.low)).larger(piece.line.at(piece.span.high))
  }

  with_headroom = highest.times(Fraction(11, 10))
  Plot { area, speeds, hertz: Axis.covering(Span { low: Fraction(0), high: with_headroom }) }
}

// Returns a mode's curve, cut to the axis.
pub fn shown_pieces(mode: Mode, speeds: Axis) -> List<Piece> {
  shown = speeds.span()
  mode.curve(shown.high).filter_map(piece => Piece { ..piece, span: try piece.span.overlap(shown) })
}

pub fn Plot.x(self, speed: Fraction) -> F64 {
  @area.left + @speeds.share(speed) * (@area.right - @area.left)
}

pub fn Plot.y(self, hertz: Fraction) -> F64 {
  @area.bottom - @hertz.share(hertz) * (@area.bottom - @area.top)
}

pub fn Plot.point(self, speed: Fraction, hertz: Fraction) -> Point {
  Point { x: @x(speed), y: @y(hertz) }
}

// Returns the part of a line over this span that's in the plot, if any is.
pub fn Plot.segment(self, line: Line, span: Span) -> Segment? {
  across = try span.overlap(@speeds.span())
  Span { low, high } = try across.where_at_most(line, Line.level(@hertz.span().high))
  Segment { from: @point(low, line.at(low)), to: @point(high, line.at(high)) }
}
