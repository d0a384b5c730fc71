import ./drive_file

// The diagram of a bare motor, whose one ray is at 1 Hz for each 60 rpm.
fn diagram_of(speeds: Str, more: Str) -> Text {
  source = "speeds {speeds} rpm\nmargin 5%\nmotor rotor\n{more}"
  svg(speed_map.survey(drive_file.parse(source)))
}

// From 0 to 1000 rpm, this is drawn at 0.85 pixels to the rpm, and 0 to 10 Hz at 56 to the Hz.
const hum = "mode hum\nat 200 rpm 9 Hz\nat 800 rpm 9 Hz"

test "a ray runs from the origin to the plot's edge" {
  expect diagram_of("100 to 1000", hum)
    .contains(`<line class="ray" x1="80.0" y1="690.0" x2="590.0" y2="130.0"`)
}

test "a mode is solid between its measurements, and dashed beyond them" {
  drawn = diagram_of("100 to 1000", hum)
  expect drawn.contains(`<line class="assumed" x1="80.0" y1="186.0" x2="250.0" y2="186.0"`)
  expect drawn.contains(`<line class="mode" x1="250.0" y1="186.0" x2="760.0" y2="186.0"`)
  expect drawn.contains(`<line class="assumed" x1="760.0" y1="186.0" x2="930.0" y2="186.0"`)
}

test "a name can't become markup" {
  drawn = diagram_of("100 to 1000", "title <script>&\nmode <b>\nat 1 rpm 9 Hz")
  expect drawn.contains("&lt;script&gt;&amp;")
  expect not drawn.contains("<script") and not drawn.contains("<b>")
}
