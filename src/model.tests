// Compares the report and the diagram with the slow model, which is in model_train.tests,
// model_map.tests and model_runs.tests.
import ./diagram
import ./drive_file
import ./model_map { Case, Sample, Samples, Zone, tenths }
import ./model_runs { Drift, Pitch, Run, Runs, Survey }
import ./model_train { Joints, Kind, Pick, Train }
import ./report
import ./report_rows { are_in_order_of_speed, printed_bands, printed_crossings, rows_under }
import ./speed_map
import ./svg_tags { attribute, read_scale, tags_of }

fn check(case: Case) {
  printed = report.text(speed_map.survey(drive_file.parse(case.source())))
  expect rows_under("Rays", printed) == case.ray_rows()
  expect printed_bands(printed).map(((speeds, causes)) => (speeds, causes.sorted()))
    == case.bands().map(band => (band.range.written(), band.causes))
  expect rows_under("Recommended speeds", printed) == case.window_rows()

  crossings = printed_crossings(printed)
  expect crossings.sorted() == case.crossing_rows().sorted()
  expect are_in_order_of_speed(crossings)

  misses = if printed.contains("Near misses") { rows_under("Near misses", printed) } else { [] }
  expect misses.sorted() == case.near_miss_rows().sorted()
  expect are_in_order_of_speed(misses)
}

test "every row of the report matches the model" (case: Case) {
  set_time_limit(120s)
  check(case)
}

test "they match where the motor's ray runs along a mode" {
  along: Samples = [
    Sample { gap: 3, level: 3 },
    Sample { gap: 2, level: 5 },
    Sample { gap: 1, level: 12 },
  ]
  joints: Joints = [:stage(:gear, 0, 2, 5), :stage(:gear, 1, 2, 5)]

  // They're together from 18 to 30 rpm. The range holds all, some or none of that.
  check(Case {
    low: each(2, 5, 7, 8),
    width: each(3, 12),
    percent: each(0, 7, 20),
    joints,
    modes: [along, along],
  })
}

test "they match where it runs along the mode until far beyond the range" {
  along: Samples = [Sample { gap: 5, level: 5 }, Sample { gap: 7, level: 12 }]
  check(Case { low: 4, width: 3, percent: 0, joints: [], modes: [along, along] })
}

test "they match for a train with an idler, a branch, a long chain and a loop" {
  joints: Joints = [
    :shared(:gear, 0, 2, [5, 3]),
    :shared(:sprocket, 1, 3, [4, 1]),
    :ring(each(Kind.all), 2, 1),
    :unlinked(:sprocket, 3, 6),
  ]

  rising: Samples = [Sample { gap: 4, level: 7 }, Sample { gap: 3, level: 9 }]
  modes: [Samples; 2] = [rising, [Sample { gap: 5, level: 2 }]]
  is_backward = each(false, true)
  check(Case { low: 3, width: 12, percent: 2, percent_tenths: 5, joints, modes, is_backward })
}

test "they match where a ray crosses a mode, skims it, and crosses it again" {
  // After n gaps, the motor's ray is at level n.
  skimmed: Samples = [
    Sample { gap: 2, level: 1 },
    Sample { gap: 6, level: 7 },
    Sample { gap: 1, level: 3 },
    Sample { gap: 2, level: 12 },
  ]
  level: Samples = [Sample { gap: 1, level: 4 }]
  case = Case { low: 1, width: 12, percent: 15, joints: [], modes: [skimmed, level] }
  expect case.crossing_rows().size == 3 and case.near_miss_rows().size == 1
  check(case)
}

test "they match where a ray skims a mode at its first or its last measurement" {
  first: Samples = [Sample { gap: 6, level: each(6, 7, 8) }, Sample { gap: 1, level: 12 }]
  last: Samples = [Sample { gap: 2, level: 1 }, Sample { gap: 6, level: each(6, 7, 8) }]
  check(Case {
    low: each(1, 8, 9),
    width: each(2, 12),
    percent: 20,
    joints: [],
    modes: [first, last],
  })
}

test "one tooth too many locks any loop" (case: Case, kind: Kind, from: Pick, to: Pick) {
  var train = Train(case.joints)
  if not train.close_loop(kind, from, to, extra_teeth: 1) { return }
  drive = drive_file.parse(train.source(case.is_backward) + case.source_without_train())
  expect speed_map.survey(drive) fails :locked(_, _)
}

fn check_runs(case: Case, pitch: Pitch?, runs: [Run], drift: Drift?) {
  // The model doesn't put a band's causes in order, so it takes that from the plain report.
  plain = report.text(speed_map.survey(drive_file.parse(case.source())))
  survey = Survey(case, causes_in_order: printed_bands(plain).map(band => band.1))
  (lines, expected) = survey.lines_and_rows(pitch, runs, drift)

  map = speed_map.survey(drive_file.parse(case.source() + lines))
  printed = report.text(map)
  expect rows_under("Running speeds", printed) == expected
  expect printed.cut_text("\nRecommended speeds").1 == plain.cut_text("\nRecommended speeds").1

  drawn = tags_of("cell", diagram.svg(map)).filter_map(tag => tag.cut('>').1?.cut('<').0)
  expect drawn.filter(cell => cell.starts_with("room: ")).join("\n")
    == expected.filter(row => row.starts_with("room: ")).join("\n")
}

test "each run's rows match the model" (case: Case, pitch: Pitch?, runs: Runs) {
  set_time_limit(120s)
  check_runs(case, pitch, runs, drift: none)
}

test "they match with a drift" (case: Case, pitch: Pitch?, runs: Runs, drift: Drift) {
  set_time_limit(120s)
  check_runs(case, pitch, runs, drift)
}

test "they match where the drift ends in a window, in a band, beyond one or outside the range" {
  // The bands are 22.8 to 25.2 rpm and 28.5 to 31.5.
  modes: [Samples; 2] = [[Sample { gap: 1, level: 4 }], [Sample { gap: 1, level: 5 }]]
  case = Case { low: 5, width: 3, percent: 5, joints: [], modes }
  check_runs(case, none, [], drift: each(0, 1, 15, 16, 17, 31, 32, 62, 63, 200))
}

test "they match where a window is a single tenth at an end of the range" {
  // The band is 20.4 to 27.6 rpm.
  level: Samples = [Sample { gap: 1, level: 4 }]
  case = Case { low: 5, width: 2, odd_tenths: 3, percent: 15, joints: [], modes: [level, level] }
  expect case.windows()[0].written() == "20.3 to 20.3"
  check_runs(case, none, [], drift: each(0, 1, 80))
}

fn in_rpm(speed: Int) -> F64 { F64(speed) / 10.0 }

test "the diagram's bands, recommended speeds and crossings are where the model says" (case: Case) {
  set_time_limit(120s)
  drawn = diagram.svg(speed_map.survey(drive_file.parse(case.source())))

  // The plot is above the first table.
  tags = drawn.cut_text(`<text class="heading"`).0.lines()
  speeds = read_scale(tags, "middle", start: 80.0, end: 930.0)
  hertz = read_scale(tags, "end", start: 690.0, end: 130.0)

  bands = case.bands()
  shaded = tags.filter(tag => tag.starts_with(`<rect class="band" `))
  strips = tags.filter(tag => tag.starts_with(`<rect class="band-strip" `))
  expect shaded.size == bands.size and strips.size == bands.size
  for at, Zone { range, causes } in bands {
    left = attribute("x", shaded[at])
    expect speeds.shows(in_rpm(range.low), left)
    expect speeds.shows(in_rpm(range.high), left + attribute("width", shaded[at]))
    expect attribute("width", shaded[at]) > 0.0
    for name in ["x", "width"] {
      expect attribute(name, strips[at]) == attribute(name, shaded[at])
    }

    expect drawn.contains(">{range.written()}</text>")

    tip = drawn.cut_text("<title>Avoid {range.written()} rpm: ").1 else panic("a band has a tip")
    expect tip.cut('<').0.split_text("; ").map(cause => Text(cause)).sorted() == causes
  }

  windows = case.windows()
  marks = tags.filter(tag => tag.starts_with(`<line class="recommended" `))
  expect marks.size == windows.size
  for at, window in windows {
    expect speeds.shows(in_rpm(window.recommended()), attribute("x1", marks[at]))
  }

  // A label with no room is left out, but any that's there has to give its speed exactly.
  recommended = windows.map(window => tenths(window.recommended()))
  for label in tags.filter(tag => tag.contains(`fill="#1b6e20">`)) {
    speed = label.cut('>').1?.cut('<').0.trim_suffix(" rpm") else panic("a label has text")
    expect recommended.has("{speed}") or recommended.has("{speed}.0")
  }

  dots = tags.filter(tag => tag.starts_with(`<circle class="crossing" `))
  expect dots.size == case.pairs().sum(pair => case.crossings(pair).size)
  for pair in case.pairs() {
    for crossing in case.crossings(pair) {
      // A ray may already run along the mode at the plot's left edge.
      start = in_rpm(crossing.first) / F64(crossing.bottom)
      speed = if crossing.first == crossing.last { start } else { max(start, speeds.low) }
      shaking = speed / 60.0 * F64(pair.rate.top) / F64(pair.rate.bottom)
      expect dots.any(dot => {
        speeds.shows(speed, attribute("cx", dot)) and hertz.shows(shaking, attribute("cy", dot))
      })
    }
  }
}
