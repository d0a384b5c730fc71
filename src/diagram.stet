// Draws a speed map as a Campbell diagram.
import markup
import ./axis { Axis }
import ./encounters { Encounter }
import ./fraction { Fraction }
import ./key { Key }
import ./lettering
import ./modes { Mode }
import ./outcomes { Outcome }
import ./placement { Board }
import ./plot { Plot, Segment, shown_pieces }
import ./report
import ./shapes { Point, Rect }
import ./spans { Span }
import ./speed_map { SpeedMap }
import ./tenths { Range, Tenths, rpm, rpm_text }

const page_width = 1180.0
const page_margin = 32.0
const plot_area = Rect { left: 80.0, top: 130.0, right: 930.0, bottom: 690.0 }

// The strip above the plot is red over each band, and green over each clear window.
const strip_top = 104.0
const strip_bottom = 124.0

// The room under the plot for each scale of speeds, with its title.
const scale_height = 60.0

// Runs are marked in the plot's headroom, where there's no mode and so no crossing.
const run_mark_y = plot_area.top + 26.0

// Labels can also be in the strip and above it, and to the right of the plot.
const label_area = Rect { left: 40.0, top: 70.0, right: page_width - 8.0, bottom: 710.0 }
const longest_label = 220.0

// Red and green are kept for risky and clear speeds.
const risky_color = "#b71c1c"
const clear_color = "#1b6e20"
const set_color = "#000000"
const ray_color = "#3e4c59"
const mode_colors = ["#1565c0", "#8e24aa", "#a35f00", "#00838f", "#5d4037", "#3949ab"]

fn mode_color(position: Size) -> Str { mode_colors[position % mode_colors.size] }

// `shapes` go from the back to the front. The labels wait until all else is drawn, to keep clear
// of it.
type Drawing { plot: Plot, board: Board, shapes: List<Html> = [], labels: List<Label> = [] }

// `brief` is used if there's no room for `text`.
type Label { target: Point, side: Side, color: Text, text: Text, brief: Text }
type Side = around | further | beside | over(rows: Size)

pub fn svg(map: SpeedMap) -> Text {
  var drawing = Drawing { plot: Plot(map, plot_area), board: Board(label_area) }
  drawing.add_heading(map)
  drawing.add_shading(map)
  drawing.add_axes()
  var key_top = plot_area.bottom + scale_height
  if map.step_speed_per_rpm is some(factor) {
    drawing.add_step_scale(factor, top: key_top)
    key_top += scale_height
  }

  drawing.add_recommendations(map)
  for position, mode in map.drive.modes { drawing.add_mode(mode, mode_color(position)) }
  drawing.add_rays(map)
  if not map.outcomes.is_empty() { drawing.add(shapes.run_style) }
  run_labels = map.outcomes.filter_map(outcome => drawing.add_run(outcome))
  for position, crossing in map.crossings { drawing.add_crossing(map, position, crossing) }

  // Runs get their labels last, so that they take no other label's room.
  drawing.labels.append(run_labels)
  left_out = drawing.add_labels()

  var key = Key(left: page_margin, right: page_width - page_margin, top: key_top)
  for note in notes(map, drawing.plot, left_out) { key.add_note(note) }
  for table in report.tables(map) { key.add_table(table) }
  shapes.document(
    page_width,
    key.bottom + page_margin,
    map.drive.title,
    drawing.shapes + key.shapes,
  )
}

// Says how to read the plot, and what it doesn't show.
fn notes(map: SpeedMap, plot: Plot, labels_left_out: Int) -> List<Text> {
  var all: List<Text> = [
    "Dark rays are turning and tooth-strike rates. Colored lines are natural frequencies, with a "
      + "dot at each measurement, and dashed where they're only assumed.",
    "Red speeds are risky, green ones are clear, and gray ones are outside the speed range.",
  ]

  if not map.outcomes.is_empty() {
    all.push(
      "A black line with a diamond is a run's set speed. A dashed red line with a cross is the "
        + "wanted speed of a run that's blocked."
    )
  }

  var too_high = List<Text>()
  for position, ray in map.rays {
    if plot.segment(ray.line(), plot.speeds.span()) is none {
      too_high.push(report.ray_label(position))
    }
  }

  if not too_high.is_empty() {
    all.push("Above the plot at these speeds: {too_high.join(", ")}.")
  }

  if labels_left_out > 0 {
    all.push(
      "There was no room for {labels_left_out.with_noun("label", "labels")}. The tables list everything."
    )
  }

  all
}

fn Drawing.add(edit self, take shape: Html) { @shapes.push(shape) }

// Adds a line that labels should keep off.
fn Drawing.add_line(edit self, class: Str, segment: Segment, color: Str) {
  @add(shapes.line(class, segment.from, segment.to, color))
  @board.mark_line(segment.from, segment.to)
}

fn Drawing.add_heading(edit self, map: SpeedMap) {
  // The title's letters are bold, and nearly twice the usual size.
  title = lettering.shortened(map.drive.title, (page_width - 2.0 * page_margin) / 2.0)
  @add(shapes.text("title", Point { x: page_margin, y: 42.0 }, title))
  @add(shapes.text("subtitle", Point { x: page_margin, y: 64.0 }, report.subtitle(map)))
}

fn Drawing.add_shading(edit self, map: SpeedMap) {
  surveyed = @column(map.drive.speeds)
  @add(shapes.rect("unsurveyed", plot_area))
  @add(shapes.rect("surveyed", surveyed))
  @add(shapes.rect("clear-strip", in_strip(surveyed)))
  for position, band in map.bands {
    column = @column(band.range)
    causes = band.causes().map(cause => report.cause_text(map, cause)).join("; ")
    shaded = [shapes.rect("band", column), shapes.rect("band-strip", in_strip(column))]
    @add(shapes.with_tooltip("Avoid {band.range.rpm_text()} rpm: {causes}", shaded))

    name = report.band_label(position)
    target = Point { x: (column.left + column.right) / 2.0, y: (strip_top + strip_bottom) / 2.0 }
    @labels.push(Label { target, side: :over(0), color: shapes.ink, text: name, brief: name })
  }
}

// The part of the plot that's over these speeds.
fn Drawing.column(self, range: Range) -> Rect {
  Rect { ..plot_area, left: @plot.x(rpm(range.low)), right: @plot.x(rpm(range.high)) }
}

fn in_strip(column: Rect) -> Rect { Rect { ..column, top: strip_top, bottom: strip_bottom } }

fn Drawing.add_recommendations(edit self, map: SpeedMap) {
  for window in map.clear.windows {
    x = @plot.x(rpm(window.speed))
    mark = Segment { from: Point { x, y: strip_top }, to: Point { x, y: plot_area.bottom } }
    @add_line("recommended", mark, clear_color)

    speed = rpm_text(window.speed).trim_suffix(".0")
    target = Point { x, y: strip_top - 9.0 }
    @labels.push(Label {
      target,
      side: :over(1),
      color: clear_color,
      text: "{speed} rpm",
      brief: speed,
    })
  }
}

// Returns the run's label, or none if it's blocked outside the speed range and so isn't drawn.
fn Drawing.add_run(edit self, outcome: Outcome) -> Label? {
  name = outcome.name
  if outcome.verdict.set_speed() is some(speed) {
    target = @add_run_line("set", speed, set_color)
    mark = shapes.diamond("set-mark", target, placement.marker_radius + 1.0, set_color)
    @add(shapes.with_tooltip("{name}: set to {rpm_text(speed)} rpm", [mark]))
    return Label { target, side: :around, color: set_color, text: name, brief: name }
  }

  wanted = try outcome.wanted
  target = @add_run_line("blocked", wanted, risky_color)
  mark = shapes.cross("blocked-mark", target, placement.marker_radius, risky_color)
  @add(shapes.with_tooltip("{name}: blocked at {rpm_text(wanted)} rpm", [mark]))
  Label { target, side: :around, color: risky_color, text: "{name} (blocked)", brief: name }
}

// Returns the place that it has kept for the line's mark.
fn Drawing.add_run_line(edit self, class: Str, speed: Tenths, color: Str) -> Point {
  x = @plot.x(rpm(speed))
  line = Segment { from: Point { x, y: plot_area.top }, to: Point { x, y: plot_area.bottom } }
  @add_line(class, line, color)
  mark = Point { x, y: run_mark_y }
  @board.mark_dot(mark)
  mark
}

fn Drawing.add_axes(edit self) {
  Rect { left, top, right, bottom } = plot_area
  for tick in @plot.speeds.ticks() {
    x = @plot.x(tick.value)
    @add(shapes.line("grid", Point { x, y: top }, Point { x, y: bottom }))
    @add(shapes.text("quiet", Point { x, y: bottom + 18.0 }, tick.label, :middle))
  }

  for tick in @plot.hertz.ticks() {
    y = @plot.y(tick.value)
    @add(shapes.line("grid", Point { x: left, y }, Point { x: right, y }))
    @add(shapes.text("quiet", Point { x: left - 8.0, y: y + 4.0 }, tick.label, :end))
  }

  @add(shapes.rect("frame", plot_area))
  below = Point { x: (left + right) / 2.0, y: bottom + 42.0 }
  @add(shapes.text("subtitle", below, "Motor speed (rpm)", :middle))
  beside = Point { x: page_margin, y: (top + bottom) / 2.0 }
  @add(shapes.upright(beside, shapes.text("subtitle", beside, "Frequency (Hz)", :middle)))
}

// Adds a scale with round ticks of its own. `factor` turns the motor's rpm into the steps' m/s.
fn Drawing.add_step_scale(edit self, factor: Fraction, top: F64) {
  Rect { left, right, .. } = plot_area
  @add(shapes.line("step-axis", Point { x: left, y: top }, Point { x: right, y: top }))

  Span { low, high } = @plot.speeds.span()
  shown = Span { low: low.times(factor), high: high.times(factor) }
  for tick in Axis.covering(shown).ticks() {
    if not shown.includes(tick.value) { continue }
    x = @plot.x(tick.value.over(factor))
    @add(shapes.line("step-tick", Point { x, y: top - 5.0 }, Point { x, y: top }))
    @add(shapes.text("quiet step-speed", Point { x, y: top + 18.0 }, tick.label, :middle))
  }

  below = Point { x: (left + right) / 2.0, y: top + 42.0 }
  @add(shapes.text("subtitle", below, "Step speed (m/s)", :middle))
}

fn Drawing.add_rays(edit self, map: SpeedMap) {
  for position, ray in map.rays {
    segment = @plot.segment(ray.line(), @plot.speeds.span()) else continue
    @add_line("ray", segment, ray_color)

    brief = report.ray_label(position)
    text = "{brief} {ray.parts.map(part => part.name).join(", ")}"
    side: Side = if segment.to.x < plot_area.right { :around } else { :beside }
    @labels.push(Label { target: segment.to, side, color: ray_color, text, brief })
  }
}

fn Drawing.add_mode(edit self, mode: Mode, color: Str) {
  segments = shown_pieces(mode, @plot.speeds).map(piece => {
    (
      piece.is_assumed,
      @plot.segment(piece.line, piece.span) else panic("the plot shows every mode"),
    )
  })

  for (is_assumed, segment) in segments {
    @add_line(if is_assumed { "assumed" } else { "mode" }, segment, color)
  }

  shown = @plot.speeds.span()
  for measured in mode.measurements {
    if shown.includes(measured.speed) {
      @add(shapes.dot("measured", @plot.point(measured.speed, measured.hertz), 3.0, color))
    }
  }

  (_, last) = segments.last() else panic("a mode spans the plot")
  @labels.push(Label { target: last.to, side: :beside, color, text: mode.name, brief: mode.name })
}

fn Drawing.add_crossing(edit self, map: SpeedMap, position: Size, crossing: Encounter) {
  Encounter { speeds, hazard } = crossing
  Segment { from, to } = @plot.segment(map.rays[hazard.cause.ray].line(), speeds)
    else panic("the plot shows every crossing")
  var marks = List<Html>()
  if from != to { marks.push(shapes.line("along", from, to, risky_color)) }
  marks.push(shapes.dot("crossing", from, placement.marker_radius, risky_color))
  @board.mark_dot(from)

  brief = report.crossing_label(position)
  text = "{brief}: {report.span_text(speeds, places: 1)} rpm"
  @add(shapes.with_tooltip("{text}, {report.cause_text(map, hazard.cause)}", marks))
  @labels.push(Label { target: from, side: :around, color: risky_color, text, brief })
}

// Returns how many labels there was no room for.
fn Drawing.add_labels(edit self) -> Int {
  // The labels beside the plot are stacked from the bottom, so that their leaders don't cross.
  var labels = replace(edit @labels, []), left_out = 0
  labels.sort_by(label => if label.side is :beside { -label.target.y } else { 0.0 })
  for label in labels {
    is_placed = @add_label(label, label.text)
      or @add_label(label, label.brief)
      or (label.side is :beside and @add_label(Label { ..label, side: :around }, label.brief))
      or (label.side is :around and @add_label(Label { ..label, side: :further }, label.brief))
    if not is_placed { left_out += 1 }
  }

  left_out
}

// Returns false if there's no room for it.
fn Drawing.add_label(edit self, label: Label, wording: Str) -> Bool {
  Label { target, side, color, .. } = label
  text = lettering.shortened(wording, longest_label)
  width = lettering.width(text)
  spots = match side {
    :around => placement.around(target, width).filter(spot => plot_area.surrounds(spot))
    :further => placement.further(target, width).filter(spot => plot_area.surrounds(spot))
    :beside => placement.beside(target, width)
    :over(rows) => placement.over(target, width, rows)
  }

  spot = @board.place(target, spots) else return false
  nearest = spot.nearest_to(target)
  if placement.distance(target, nearest) > 5.0 {
    @add_line("leader", Segment { from: target, to: nearest }, color)
  }

  // The width is only an estimate, so the text is held by the end that's nearest its target.
  anchor: shapes.Anchor = if target.x < spot.left {
    :start
  } else if target.x > spot.right {
    :end
  } else {
    :middle
  }

  x = if anchor is :middle { (spot.left + spot.right) / 2.0 } else { nearest.x }
  class = if side is :around | :further { "label haloed" } else { "label" }
  @add(shapes.text(class, Point { x, y: spot.bottom - 3.0 }, text, anchor, color))
  true
}
