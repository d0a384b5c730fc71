// Puts a speed map into words and tables.
import unicode { Align }
import ./bands { Hazard }
import ./causes { Cause }
import ./encounters { Encounter }
import ./fraction { Fraction }
import ./gaps { Gap }
import ./obstacles { Obstacle }
import ./outcomes { Outcome, Verdict }
import ./spans { Span }
import ./speed_map { SpeedMap }
import ./tenths { Tenths, rpm, rpm_text }
import ./train { Part }

// `if_empty` is shown in place of a table with no rows.
pub data Table {
  heading: Text,
  columns: List<Column>,
  rows: List<List<Text>>,
  if_empty: Text = "None.",
}

pub data Column { name: Text, align: Align }

fn left(name: Str) -> Column { Column { name, align: :left } }
fn right(name: Str) -> Column { Column { name, align: :right } }

pub fn text(map: SpeedMap) -> Text {
  var output = "{map.drive.title}\n{subtitle(map)}\n"
  for table in tables(map) {
    output.add("\n{table.heading}\n")
    for line in table.body_text().lines() { output.add("  {line}\n") }
  }

  output
}

fn Table.body_text(self) -> Text {
  if @rows.is_empty() { return @if_empty }
  names = @columns.map(column => column.name)
  unicode.format_table([names] + @rows, @columns.map(column => column.align))
}

pub fn subtitle(map: SpeedMap) -> Text {
  "Motor speeds {map.drive.speeds.rpm_text()} rpm, margin {map.drive.margin}"
}

pub fn tables(map: SpeedMap) -> List<Table> {
  var all = List<Table>()
  if not map.outcomes.is_empty() { all.push(run_table(map)) }
  all.append([speed_table(map), band_table(map), crossing_table(map)])
  if not map.near_misses.is_empty() { all.push(near_miss_table(map)) }
  all.push(ray_table(map))
  all
}

pub fn band_label(position: Size) -> Text { "B{position + 1}" }
pub fn crossing_label(position: Size) -> Text { "C{position + 1}" }
pub fn ray_label(position: Size) -> Text { "R{position + 1}" }

fn run_table(map: SpeedMap) -> Table {
  var columns: List<Column> = [left("Run"), right("Wanted rpm"), right("Set rpm")]
  if map.step_speed_per_rpm is not none { columns.push(right("m/s")) }
  columns.push(left("Result"))

  var rows = List<List<Text>>()
  for outcome in map.outcomes {
    // A row shows its wanted speed even outside the range, where `outcome.wanted` is none and the
    // speed may be too large for Tenths. So it's rounded again here, in the same way.
    wanted = outcome.exact.to_fixed(1)
    set_rpm = outcome.verdict.set_speed().map(speed => rpm(speed))
    var row: List<Text> = [outcome.name, wanted, set_rpm?.to_fixed(1) else "-"]
    if map.step_speed_per_rpm is some(factor) {
      row.push(set_rpm?.times(factor).to_fixed(3) else "-")
    }

    row.push(verdict_text(outcome.verdict))
    rows.push(row)
    for note in run_notes(map, outcome) { rows.push(List.filled(columns.size - 1, "") + [note]) }
  }

  Table { heading: "Running speeds", columns, rows }
}

table verdict_text(verdict: Verdict) -> Str {
  :clear(_)   => "clear"
  :moved(_)   => "moved"
  :blocked(_) => "blocked"
}

// Returns the lines that go under a run's verdict.
fn run_notes(map: SpeedMap, outcome: Outcome) -> List<Text> {
  var notes = List<Text>()
  if outcome.wanted is none { notes.push("outside the speed range") }
  for Obstacle { band, cause } in outcome.obstacles {
    notes.push("in {band_label(band)}: {cause_text(map, cause)}")
  }

  if outcome.verdict is :blocked(some(nearest)) {
    notes.push("nearest clear: {rpm_text(nearest)} rpm")
  }

  speed = outcome.verdict.set_speed() else return notes
  if outcome.short_room is some(room) {
    notes.push("room: {rpm_text(room)} rpm, less than the drift")
  }

  Gap { cause, share } = gaps.smallest(map.drive.modes, map.rays, rpm(speed))
  percent = share.times(Fraction(100)).to_fixed(1, :floor)
  notes.push("closest: {cause_text(map, cause)}, {percent}% apart")
  if unmeasured_note(map, speed) is some(note) { notes.push(note) }
  notes
}

fn unmeasured_note(map: SpeedMap, speed: Tenths) -> Text? {
  unmeasured = map.drive.modes.filter_map(mode => {
    if mode.is_measured_at(rpm(speed)) { none } else { mode.name }
  })

  if unmeasured.is_empty() { none } else { "not measured at this speed: {unmeasured.join(", ")}" }
}

fn speed_table(map: SpeedMap) -> Table {
  widest = map.clear.windows.find_max_by(window => window.range.high - window.range.low)
  var rows = List<List<Text>>()
  for at, window in map.clear.windows {
    var notes = List<Text>()
    if widest == at { notes.push("widest window") }
    if unmeasured_note(map, window.speed) is some(note) { notes.push(note) }
    rows.push([rpm_text(window.speed), window.range.rpm_text(), notes.join("; ")])
  }

  Table {
    heading: "Recommended speeds",
    columns: [right("rpm"), right("Clear window"), left("Notes")],
    rows,
    if_empty: "None: no speed in the range is clear at this margin.",
  }
}

fn band_table(map: SpeedMap) -> Table {
  var rows = List<List<Text>>()
  for at, band in map.bands {
    for line, cause in band.causes() {
      named = cause_text(map, cause)
      rows.push(
        if line == 0 { [band_label(at), band.range.rpm_text(), named] } else { ["", "", named] }
      )
    }
  }

  Table { heading: "Speeds to avoid", columns: [left("Band"), right("rpm"), left("Causes")], rows }
}

pub fn cause_text(map: SpeedMap, cause: Cause) -> Text {
  Cause { ray, mode } = cause
  parts = map.rays[ray].parts.map(part => part.name).join(", ")
  "{parts} ({ray_label(ray)}) against {map.drive.modes[mode].name}"
}

fn crossing_table(map: SpeedMap) -> Table {
  var rows = List<List<Text>>()
  for at, crossing in map.crossings {
    Encounter { speeds, hazard } = crossing
    line = map.rays[hazard.cause.ray].line()
    rows.push([
      crossing_label(at),
      span_text(speeds, places: 1),
      span_text(Span { low: line.at(speeds.low), high: line.at(speeds.high) }, places: 2),
      band_of(map, hazard),
      cause_text(map, hazard.cause) + caveats(map, crossing),
    ])
  }

  columns = [left("Crossing"), right("rpm"), right("Hz"), left("Band"), left("Cause")]
  Table { heading: "Crossings", columns, rows }
}

pub fn span_text(span: Span, places: Size) -> Text {
  low = span.low.to_fixed(places)
  if span.low.equals(span.high) { low } else { "{low} to {span.high.to_fixed(places)}" }
}

fn band_of(map: SpeedMap, hazard: Hazard) -> Text {
  band_label(bands.position_of(hazard, map.bands))
}

fn caveats(map: SpeedMap, crossing: Encounter) -> Text {
  Span { low, high } = crossing.speeds
  var notes = ""
  if high.is_below(rpm(map.drive.speeds.low)) or rpm(map.drive.speeds.high).is_below(low) {
    notes.add("; outside the speed range")
  }

  if not map.drive.modes[crossing.hazard.cause.mode].is_measured_throughout(crossing.speeds) {
    notes.add("; not measured at this speed")
  }

  notes
}

fn near_miss_table(map: SpeedMap) -> Table {
  var rows = List<List<Text>>()
  for Encounter { hazard, .. } in map.near_misses {
    Hazard { range, cause } = hazard
    speeds = Span { low: rpm(range.low), high: rpm(range.high) }
    is_measured = map.drive.modes[cause.mode].is_measured_throughout(speeds)
    caveat = if is_measured { "" } else { "; reaches beyond the measurements" }
    rows.push([range.rpm_text(), band_of(map, hazard), cause_text(map, cause) + caveat])
  }

  Table {
    heading: "Near misses: within the margin of a natural frequency, away from any listed crossing",
    columns: [right("rpm"), left("Band"), left("Cause")],
    rows,
  }
}

fn ray_table(map: SpeedMap) -> Table {
  top_speed = map.drive.speeds.high
  var rows = List<List<Text>>()
  for at, ray in map.rays {
    hertz = ray.line().at(rpm(top_speed)).to_fixed(3)
    rows.push([
      ray_label(at),
      ray.order.ratio_text(),
      hertz,
      ray.parts.map(described_part).join(", "),
    ])
  }

  columns = [
    left("Ray"),
    right("Per motor turn"),
    right("Hz at {rpm_text(top_speed)} rpm"),
    left("Parts"),
  ]
  Table { heading: "Rays", columns, rows }
}

fn described_part(part: Part) -> Text {
  teeth = part.teeth else return "{part.name} (turning)"
  "{part.name} ({teeth.with_noun("tooth", "teeth")})"
}
