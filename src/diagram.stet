// Draws a speed map as a Campbell diagram.
import markup
import ./bands { Range }
import ./modes { Mode }
import ./plot { Plot, shown_pieces }
import ./report
import ./shapes { Point, Rect }
import ./speed_map { Encounter, SpeedMap, rpm }

const page_width = 1180.0
const page_margin = 32.0
const plot_area = Rect { left: 80.0, top: 130.0, right: 930.0, bottom: 690.0 }

// The strip above the plot is red over each band, and green over each clear window.
const strip_top = 104.0
const strip_bottom = 124.0

// Red and green are kept for risky and clear speeds.
const mode_colors = ["#1565c0", "#8e24aa", "#b26a00", "#00838f", "#5d4037", "#3949ab"]

fn mode_color(position: Size) -> Str { mode_colors[position % mode_colors.size] }

// The shapes so far, from the back to the front.
type Drawing { plot: Plot, shapes: List<Html> = [] }

pub fn svg(map: SpeedMap) -> Text {
  var drawing = Drawing { plot: Plot(map, plot_area) }
  drawing.add_heading(map)
  drawing.add_shading(map)
  drawing.add_axes()
  drawing.add_recommendations(map)
  drawing.add_rays(map)
  for position, mode in map.drive.modes { drawing.add_mode(mode, mode_color(position)) }
  for crossing in map.crossings { drawing.add_crossing(map, crossing) }
  shapes.document(page_width, plot_area.bottom + 70.0, map.drive.title, drawing.shapes)
}

fn Drawing.add(edit self, take shape: Html) { @shapes.push(shape) }

fn Drawing.add_heading(edit self, map: SpeedMap) {
  @add(shapes.text("title", Point { x: page_margin, y: 42.0 }, map.drive.title))
  @add(shapes.text("subtitle", Point { x: page_margin, y: 64.0 }, report.subtitle(map)))
}

fn Drawing.add_shading(edit self, map: SpeedMap) {
  surveyed = @column(map.drive.speeds)
  @add(shapes.rect("unsurveyed", plot_area))
  @add(shapes.rect("surveyed", surveyed))
  @add(shapes.rect("clear-strip", in_strip(surveyed)))
  for band in map.bands {
    column = @column(band.range)
    causes = band.causes().map(((mode, ray)) => report.cause_text(map, mode, ray)).join("; ")
    shaded = [shapes.rect("band", column), shapes.rect("band-strip", in_strip(column))]
    @add(shapes.with_tooltip("Avoid {band.range.rpm_text()} rpm: {causes}", shaded))
  }
}

// The part of the plot that's over these speeds.
fn Drawing.column(self, range: Range) -> Rect {
  Rect { ..plot_area, left: @plot.x(rpm(range.low)), right: @plot.x(rpm(range.high)) }
}

fn in_strip(column: Rect) -> Rect { Rect { ..column, top: strip_top, bottom: strip_bottom } }

fn Drawing.add_recommendations(edit self, map: SpeedMap) {
  for window in map.windows {
    x = @plot.x(rpm(window.speed))
    @add(shapes.line("recommended", Point { x, y: strip_top }, Point { x, y: plot_area.bottom }))
  }
}

fn Drawing.add_axes(edit self) {
  Rect { left, top, right, bottom } = plot_area
  for tick in @plot.speeds.ticks() {
    x = @plot.x(tick.value)
    @add(shapes.line("grid", Point { x, y: top }, Point { x, y: bottom }))
    @add(shapes.text("quiet", Point { x, y: bottom + 18.0 }, tick.label, :middle))
  }

  for tick in @plot.hertz.ticks() {
    y = @plot.y(tick.value)
    @add(shapes.line("grid", Point { x: left, y }, Point { x: right, y }))
    @add(shapes.text("quiet", Point { x: left - 8.0, y: y + 4.0 }, tick.label, :end))
  }

  @add(shapes.rect("frame", plot_area))
  below = Point { x: (left + right) / 2.0, y: bottom + 42.0 }
  @add(shapes.text("subtitle", below, "Motor speed (rpm)", :middle))
  beside = Point { x: page_margin, y: (top + bottom) / 2.0 }
  @add(shapes.upright(beside, shapes.text("subtitle", beside, "Frequency (Hz)", :middle)))
}

fn Drawing.add_rays(edit self, map: SpeedMap) {
  for ray in map.rays {
    segment = @plot.segment(ray.line(), @plot.speeds.span()) else continue
    @add(shapes.line("ray", segment.from, segment.to))
  }
}

fn Drawing.add_mode(edit self, mode: Mode, color: Str) {
  for piece in shown_pieces(mode, @plot.speeds) {
    segment = @plot.segment(piece.line, piece.span) else panic("the plot shows every mode")
    @add(
      shapes.line(
        if piece.is_assumed { "assumed" } else { "mode" },
        segment.from,
        segment.to,
        color,
      )
    )
  }

  shown = @plot.speeds.span()
  for measured in mode.measurements {
    if shown.includes(measured.speed) {
      @add(shapes.dot("measured", @plot.point(measured.speed, measured.hertz), 3.0, color))
    }
  }
}

fn Drawing.add_crossing(edit self, map: SpeedMap, crossing: Encounter) {
  Encounter { speeds, hazard } = crossing
  segment =
    @plot.segment(map.rays[hazard.ray].line(), speeds) else panic("the plot shows every crossing")
  var marks = List<Html>()
  if segment.from != segment.to { marks.push(shapes.line("along", segment.from, segment.to)) }
  marks.push(shapes.dot("crossing", segment.from, 5.0, "#c62828"))
  cause = report.cause_text(map, hazard.mode, hazard.ray)
  @add(shapes.with_tooltip("{report.span_text(speeds, places: 1)} rpm: {cause}", marks))
}
