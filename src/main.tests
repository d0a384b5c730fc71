// These tests run the real main on a simulated machine.
import file_details
import tasks
import server/scenarios { CommandResult, run_command, start_command }

const escalator: [u8] = embed "../examples/escalator.drive"

const hoist = """
  title Hoist
  speeds 150 to 1000 rpm
  margin 10%
  motor rotor
    gear pinion 3 teeth
  shaft drum
    gear wheel 7 teeth
  mesh pinion wheel
  mode frame
    at 100 rpm 10 Hz
    at 800 rpm 10 Hz
  mode cover
    at 100 rpm 33 Hz
    at 1000 rpm 33 Hz
  """

pub fn with_tool(scene: fn()) {
  scenarios.run(main, autostart: false, files: [("hoist", hoist)], scene)
}

pub fn refusal(exit_code: u8, message: Str) -> CommandResult {
  CommandResult { exit_code, stderr: "resonance-map: {message}\n" }
}

test "the report on a drive that was worked out by hand" with scenarios {
  expected = """
    Hoist
    Motor speeds 150.0 to 1000.0 rpm, margin 10%

    Recommended speeds
        rpm     Clear window  Notes
      165.0   150.0 to 179.9
      380.0   220.1 to 539.9  widest window
      863.0  726.1 to 1000.0  not measured at this speed: frame

    Speeds to avoid
      Band             rpm  Causes
      B1    180.0 to 220.0  pinion, wheel (R3) against frame
      B2    540.0 to 726.0  rotor (R2) against frame
                            pinion, wheel (R3) against cover

    Crossings
      Crossing    rpm     Hz  Band  Cause
      C1        200.0  10.00  B1    pinion, wheel (R3) against frame
      C2        600.0  10.00  B2    rotor (R2) against frame
      C3        660.0  33.00  B2    pinion, wheel (R3) against cover

    Rays
      Ray  Per motor turn  Hz at 1000.0 rpm  Parts
      R1              3/7             7.143  drum (turning)
      R2                1            16.667  rotor (turning)
      R3                3            50.000  pinion (3 teeth), wheel (7 teeth)

    """
  with_tool(() => {
    expect run_command("hoist") == CommandResult { stdout: expected }
    expect run_command("-", input: hoist) == CommandResult { stdout: expected }
  })
}

test "--margin replaces the file's margin" with scenarios {
  with_tool(() => {
    printed = run_command("hoist --margin 1%").stdout
    expect printed.contains("margin 1%") and printed.contains("B3    653.4 to 666.6")
    expect run_command("hoist --margin 100%").exit_code == 2
  })
}

test "the example is refused if its margin is written as 0.05" with scenarios {
  as_share = escalator.replace("margin 5%", "margin 0.05")
  with_tool(() => {
    CommandResult { exit_code, stdout, stderr } = run_command("-", input: as_share)
    expect exit_code == 1 and stdout == "" and stderr.contains("line 4: ")
  })
}

type Hundredths = Int where 0 <= it < 10_000

test "wherever a percentage is given, it needs its sign" (amount: Hundredths) with scenarios {
  number = each("0", "{amount / 100}", "{amount / 100}.{(amount % 100).zero_pad(2)}")
  (command, lines, exit_code, place) = each(
    ("-", "margin N", 1, "line 5: "),
    ("-", "margin 5%\nrun r 600 rpm within N", 1, "line 6: "),
    ("- --margin N", "margin 5%", 2, "--margin "),
  )
  drive = "speeds 300 to 900 rpm\nmotor rotor\nmode sway\nat 0 rpm 10 Hz\n{lines}"
  with_tool(() => {
    signed = run_command(command.replace("N", "{number}%"), input: drive.replace("N", "{number}%"))
    expect signed.exit_code == 0

    bare = run_command(command.replace("N", number), input: drive.replace("N", number))
    expect bare.exit_code == exit_code and bare.stdout == ""
    expect bare.stderr.contains(place) and bare.stderr.contains("the % sign is needed")
  })
}

test "--svg saves the diagram, or prints it alone" with scenarios {
  with_tool(() => {
    expect run_command("hoist --svg map.svg") == run_command("hoist")
    saved = scenarios.read_file("map.svg") else panic("the diagram wasn't saved")
    expect saved.starts_with("<svg ") and saved.ends_with("</svg>\n")
    expect run_command("hoist --svg -") == CommandResult { stdout: saved }
  })
}

test "the drive file is never overwritten, and a bad one leaves the old diagram" with scenarios {
  with_tool(() => {
    expect run_command("hoist --svg ./hoist")
      == refusal(3, "the diagram would overwrite the drive file")
    expect scenarios.read_file("hoist") == hoist

    scenarios.write_file("map.svg", "old")
    expect run_command("- --svg map.svg", input: "motor").exit_code == 1
    expect scenarios.read_file("map.svg") == "old"
  })
}

test "a drive file that's given on standard input isn't overwritten" with scenarios {
  with_tool(() => {
    expect run_command("- --svg hoist", input: hoist)
      == refusal(3, "the diagram would overwrite \"hoist\", which doesn't begin with <svg")
    expect scenarios.read_file("hoist") == hoist
  })
}

test "the diagram replaces neither another drive nor one that was changed in a pipe"
    with scenarios {
  changed = hoist.replace("margin 10%", "margin 6%")
  command = each("--svg hoist other", "- --svg hoist")
  with_tool(() => {
    scenarios.write_file("other", changed)
    CommandResult { exit_code, stdout, stderr } = run_command(command, input: changed)
    expect scenarios.read_file("hoist") == hoist
    expect exit_code == 3 and stdout == "" and stderr.contains("overwrite")
  })
}

test "however the drive is given, the diagram replaces only an SVG or an empty file"
    with scenarios {
  drive = each("drive", "./drive", "-")
  target = each("drive", "./drive", "other", "./other")
  source = each(hoist, "\u{feff}{hoist.replace("\n", "\r\n")}\r\n")
  other = each("", "<svg/>", "old", "x".repeat(source.size))
  with_tool(() => {
    scenarios.write_file("drive", source)
    scenarios.write_file("other", other)
    drawn = run_command("drive --svg -").stdout
    exit_code = run_command("{drive} --svg {target}", input: source).exit_code

    is_allowed = target.ends_with("other") and other is "" | "<svg/>"
    expect scenarios.read_file("drive") == source
    expect scenarios.read_file("other") == if is_allowed { drawn } else { other }
    expect exit_code == if is_allowed { 0 } else { 3 }
  })
}

// How a file begins.
table Opening | text: Str {
  nothing     | ""
  svg         | "<svg"
  cut_short   | "<sv"
  capitals    | "<SVG"
  indented    | " <svg"
  marked      | "\u{feff}<svg"
  xml         | "<?xml version=\"1.0\"?>\n<svg"
  drawing     | "<?xml version=\"1.0\"?>\n<svg xmlns=\"http://www.w3.org/2000/svg\"/>\n"
  drive       | "speeds 1 to 2 rpm\n"
}

test "only an empty file or one that begins with <svg is replaced" (rest: List<u8>) with scenarios {
  contents = concat([each(Opening.all).text, rest])
  target = each("file", "link")
  with_tool(() => {
    scenarios.write_file("file", contents)
    scenarios.main_host().edit_disk(disk => {
      with Fs, Disk, FileInfo, FileControl = edit disk {
        file_details.make_symlink("file", "link") catch e { panic("{e}") }
      }
    })

    ran = run_command("hoist --svg {target}")
    if contents.is_empty() or contents.starts_with("<svg") {
      expect ran == run_command("hoist")
      expect scenarios.read_file("file") == run_command("hoist --svg -").stdout
    } else {
      expect ran.exit_code == 3 and ran.stdout == "" and ran.stderr.contains("overwrite")
      expect scenarios.read_file_bytes("file") == contents
    }
  })
}

test "a file that can't be read isn't replaced" with scenarios {
  with_tool(() => {
    scenarios.write_file("sealed", hoist)
    set_mode("sealed", 0o200)
    expect run_command("hoist --svg sealed") == refusal(
      3,
      "the diagram would overwrite a file that can't be read: \"sealed\": access is denied",
    )
    set_mode("sealed", 0o600)
    expect scenarios.read_file("sealed") == hoist
  })
}

fn set_mode(path: Path, mode: Int) {
  scenarios.main_host().edit_disk(disk => {
    with Fs, Disk, FileInfo, FileControl = edit disk {
      file_details.chmod(path, mode) catch e { panic("{e}") }
    }
  })
}

test "two saves of one diagram at once don't refuse or damage each other" with scenarios {
  with_tool(() => {
    scenarios.check_concurrent("hoist --svg map.svg", "hoist --margin 1% --svg map.svg")
  })
}

test "each kind of failure has its message and exit code" with scenarios {
  with_tool(() => {
    expect run_command("-", input: "motor") == refusal(1, "line 1: expected motor NAME")
    expect run_command("-", input: hoist + "\nshaft loose")
      == refusal(1, "no mesh or chain connects the shaft \"loose\" to the motor")
    expect run_command("-", input: hoist + "\ngear extra 8 teeth\nmesh pinion extra") == refusal(
      1,
      "the train is locked: \"pinion\" and \"extra\" are in a loop whose ratios disagree",
    )
    scenarios.write_file("binary", [u8(0xff)])
    expect run_command("binary") == refusal(1, "the drive file isn't UTF-8 text")
    expect run_command("x") == refusal(2, "\"x\": no such file or folder")
    expect run_command("hoist --svg no/map.svg")
      == refusal(3, "\"no/map.svg\": no such file or folder")
    expect run_command("").exit_code == 2
    expect run_command("--help").stdout.contains("usage")
  })
}

test "the example is refused if its last mode line is commented out" with scenarios {
  lost = escalator.replace(`mode "landing plate hum"`, `#mode "landing plate hum"`)
  with_tool(() => {
    CommandResult { exit_code, stdout, stderr } = run_command("-", input: lost)
    expect exit_code == 1 and stdout == "" and stderr.contains("line 38: ")
  })
}

// Changes one byte of the example, or cuts it short there.
test "a damaged drive file never hangs or crashes the program" (position: u16, new_byte: u8?) {
  var input = copy escalator
  index = Int(position) % input.size
  if new_byte is some(byte) { input[index] = byte } else { input.truncate(index) }
  _ = tasks.isolated(limits: tasks.Limits { cpu: :total(5s), memory: 1 << 28 }, () => {
    drive = drive_file.parse(input.utf8_lossy()) catch _ { return 0 }
    map = speed_map.survey(drive) catch _ { return 0 }
    report.text(map).size + diagram.svg(map).size
  })
}

test "a reader that goes away ends the tool with 141" with scenarios {
  with_tool(() => {
    process = start_command("hoist")
    process.close_output()
    expect process.wait_for_exit(1m) == 141
  })
}

fn swaying(speeds: Str) -> Text {
  "speeds {speeds} rpm\nmargin 10%\nmotor rotor\nmode sway\nat 0 rpm 10 Hz\nat 1000 rpm 10 Hz\n"
}

// Checks that the lines `runs` put this table first in the drive's report, and change nothing else.
fn expect_run_table(drive: Str, runs: Str, expected: Str, command: Str = "-") {
  with_tool(() => {
    (heading, some(tables)) =
      run_command(command, input: drive).stdout.cut_text("\n\n") else panic("a report has tables")
    expect run_command(command, input: drive + runs)
      == CommandResult { stdout: "{heading}\n\n{expected}\n\n{tables}" }
  })
}

test "runs on a tie, on a band's edge and outside the range" with scenarios {
  runs = """
    run tie 600 rpm within 20%
    run tight 600 rpm within 10%
    run fixed 660 rpm
    run half 660.05 rpm
    run over 1000 rpm within 10%
    run under 250 rpm within 10%
    """
  expected = """
    Running speeds
      Run    Wanted rpm  Set rpm  Result
      tie         600.0    539.9  moved
                                  in B1: rotor (R1) against sway
                                  closest: rotor (R1) against sway, 10.0% apart
      tight       600.0        -  blocked
                                  in B1: rotor (R1) against sway
                                  nearest clear: 539.9 rpm
      fixed       660.0        -  blocked
                                  in B1: rotor (R1) against sway
                                  nearest clear: 660.1 rpm
      half        660.1    660.1  clear
                                  closest: rotor (R1) against sway, 10.0% apart
      over       1000.0    900.0  moved
                                  outside the speed range
                                  closest: rotor (R1) against sway, 50.0% apart
      under       250.0        -  blocked
                                  outside the speed range
                                  nearest clear: 300.0 rpm
    """
  expect_run_table(swaying("300.0 to 900.0"), runs, expected)
}

test "a run in a range with no clear speed" with scenarios {
  expected = """
    Running speeds
      Run    Wanted rpm  Set rpm  Result
      rated       600.0        -  blocked
                                  in B1: rotor (R1) against sway
    """
  expect_run_table(swaying("550.0 to 650.0"), "run rated 600 rpm within 50%", expected)
}

test "--margin decides whether a run is clear" with scenarios {
  expected = """
    Running speeds
      Run    Wanted rpm  Set rpm  Result
      rated       560.0    560.0  clear
                                  closest: rotor (R1) against sway, 6.6% apart
    """
  expect_run_table(
    swaying("300.0 to 900.0"),
    "run rated 560 rpm within 2%",
    expected,
    "- --margin 5%",
  )
}

test "runs in m/s, at a speed that wasn't measured and on two crossings" with scenarios {
  drive = """
    speeds 300.0 to 900.0 rpm
    margin 10%
    motor rotor
      sprocket step 2 teeth
    mode sway
      at 450 rpm 10 Hz
      at 800 rpm 10 Hz
    mode hum
      at 0 rpm 20 Hz
      at 1000 rpm 20 Hz

    """
  runs = """
    pitch step 25 mm
    run slow 0.35 m/s
    run rated 0.48 m/s within 10%
    """
  expected = """
    Running speeds
      Run    Wanted rpm  Set rpm    m/s  Result
      slow        420.0    420.0  0.350  clear
                                         closest: rotor (R1) against sway, 30.0% apart
                                         not measured at this speed: sway
      rated       576.0    539.9  0.450  moved
                                         in B2: rotor (R1) against sway
                                         in B2: step (R2) against hum
                                         closest: rotor (R1) against sway, 10.0% apart
    """
  expect_run_table(drive, runs, expected)
}

test "a mistake in a pitch or a run is reported with its line" with scenarios {
  drive = swaying("300.0 to 900.0") + "sprocket step 2 teeth\n"
  with_tool(() => {
    expect run_command("-", input: drive + "run rated 0.5 m/s within 5%")
      == refusal(1, "line 8: a run in m/s needs a pitch line, as in: pitch WHEEL 135.5 mm")
    expect run_command("-", input: drive + "pitch rotor 25 mm\nrun rated 0.5 m/s")
      == refusal(1, "line 8: no gear or sprocket above this line is called \"rotor\"")
    expect run_command("-", input: drive + "run rated 500 rpm\nrun Sway 700 rpm")
      == refusal(1, "line 9: the name \"Sway\" is already taken")
  })
}

test "a missing pitch is reported at the first of several runs in m/s" with scenarios {
  drive = """
    speeds 300.0 to 900.0 rpm
    margin 10%
    motor rotor
    mode sway
      at 0 rpm 10 Hz
    run a 400 rpm
    run b 0.5 m/s
    run c 0.6 m/s
    run d 800 rpm
    """
  with_tool(() => {
    expect run_command("-", input: drive)
      == refusal(1, "line 7: a run in m/s needs a pitch line, as in: pitch WHEEL 135.5 mm")
  })
}

test "drift moves a run on, and leaves a clear one and a blocked one" with scenarios {
  runs = """
    run tie 600 rpm within 20%
    run high 640 rpm within 10%
    run edge 660.1 rpm within 10%
    run tight 600 rpm within 10%
    drift 12.5 rpm
    """
  expected = """
    Running speeds
      Run    Wanted rpm  Set rpm  Result
      tie         600.0    527.4  moved
                                  in B1: rotor (R1) against sway
                                  closest: rotor (R1) against sway, 12.1% apart
      high        640.0    672.6  moved
                                  in B1: rotor (R1) against sway
                                  closest: rotor (R1) against sway, 12.1% apart
      edge        660.1    660.1  clear
                                  room: 0.0 rpm, less than the drift
                                  closest: rotor (R1) against sway, 10.0% apart
      tight       600.0        -  blocked
                                  in B1: rotor (R1) against sway
                                  nearest clear: 539.9 rpm
    """
  expect_run_table(swaying("300.0 to 900.0"), runs, expected)
}

test "drift applies to a run that's moved in from outside the range" with scenarios {
  runs = "run over 950 rpm within 10%\nrun under 280 rpm within 20%"
  expected = """
    Running speeds
      Run    Wanted rpm  Set rpm  Result
      over        950.0    880.0  moved
                                  outside the speed range
                                  closest: rotor (R1) against sway, 46.6% apart
      under       280.0    320.0  moved
                                  outside the speed range
                                  closest: rotor (R1) against sway, 46.6% apart
    """
  expect_run_table("drift 20 rpm\n" + swaying("300.0 to 900.0"), runs, expected)
}

test "a run's m/s and its notes follow the drift" with scenarios {
  drive = """
    speeds 300.0 to 900.0 rpm
    margin 10%
    motor rotor
      sprocket step 1 teeth
    mode sway
      at 535 rpm 10 Hz
      at 1000 rpm 10 Hz
    pitch step 50 mm

    """
  expected = """
    Running speeds
      Run    Wanted rpm  Set rpm    m/s  Result
      rated       552.0    529.9  0.442  moved
                                         in B1: rotor, step (R1) against sway
                                         closest: rotor, step (R1) against sway, 11.6% apart
                                         not measured at this speed: sway
    """
  expect_run_table(drive, "run rated 0.46 m/s within 10%\ndrift 10 rpm", expected)
}

test "a drift of 0 leaves a moved run on the nearest clear tenth" with scenarios {
  expected = """
    Running speeds
      Run    Wanted rpm  Set rpm  Result
      rated       640.0    660.1  moved
                                  in B1: rotor (R1) against sway
                                  closest: rotor (R1) against sway, 10.0% apart
    """
  expect_run_table(swaying("300.0 to 900.0"), "run rated 640 rpm within 10%\ndrift 0 rpm", expected)
}

// A bare motor with two level modes, at these frequencies.
fn two_modes(low: Str, high: Str) -> Text {
  """
    speeds 100.0 to 1500.0 rpm
    margin 5%
    motor rotor
    mode low
      at 0 rpm {low} Hz
      at 1500 rpm {low} Hz
    mode high
      at 0 rpm {high} Hz
      at 1500 rpm {high} Hz

    """
}

test "a clear or moved run says if it has less room than the drift" with scenarios {
  runs = """
    run up 625 rpm within 5%
    run down 640 rpm within 5%
    run tight 625 rpm within 1%
    run roomy 700 rpm within 5%
    run near 562 rpm
    run enough 561.9 rpm
    drift 8 rpm
    """
  expected = """
    Running speeds
      Run     Wanted rpm  Set rpm  Result
      up           625.0    632.8  moved
                                   in B1: rotor (R1) against low
                                   room: 2.6 rpm, less than the drift
                                   closest: rotor (R1) against high, 5.4% apart
      down         640.0    632.7  moved
                                   in B2: rotor (R1) against high
                                   room: 2.6 rpm, less than the drift
                                   closest: rotor (R1) against high, 5.4% apart
      tight        625.0    631.2  moved
                                   in B1: rotor (R1) against low
                                   room: 1.1 rpm, less than the drift
                                   closest: rotor (R1) against low, 5.2% apart
      roomy        700.0    710.6  moved
                                   in B2: rotor (R1) against high
                                   closest: rotor (R1) against high, 6.2% apart
      near         562.0    562.0  clear
                                   room: 7.9 rpm, less than the drift
                                   closest: rotor (R1) against low, 6.3% apart
      enough       561.9    561.9  clear
                                   closest: rotor (R1) against low, 6.3% apart
    """
  expect_run_table(two_modes("10", "11.15"), runs, expected)
}

test "a run that the drift could carry over a band is short of room" with scenarios {
  runs = """
    run rated 605 rpm within 5%
    drift 17 rpm
    """
  expected = """
    Running speeds
      Run    Wanted rpm  Set rpm  Result
      rated       605.0    608.3  moved
                                  in B1: rotor (R1) against low
                                  room: 2.2 rpm, less than the drift
                                  closest: rotor (R1) against high, 1.3% apart
    """
  expect_run_table(two_modes("10", "10.28"), runs, expected, "- --margin 1% --svg map.svg")
}

test "an end of the speed range takes no room from a run" with scenarios {
  runs = """
    run over 1510 rpm within 5%
    run inside 1485 rpm within 5%
    run under 95 rpm within 20%
    run slow 104 rpm within 20%
    drift 8 rpm
    """
  expected = """
    Running speeds
      Run     Wanted rpm  Set rpm  Result
      over        1510.0   1498.7  moved
                                   outside the speed range
                                   closest: rotor (R1) against high, 5.5% apart
      inside      1485.0   1498.7  moved
                                   in B2: rotor (R1) against high
                                   closest: rotor (R1) against high, 5.5% apart
      under         95.0    100.0  moved
                                   outside the speed range
                                   room: 2.5 rpm, less than the drift
                                   closest: rotor (R1) against low, 7.4% apart
      slow         104.0    100.0  moved
                                   in B1: rotor (R1) against low
                                   room: 2.5 rpm, less than the drift
                                   closest: rotor (R1) against low, 7.4% apart
    """
  expect_run_table(two_modes("1.8", "23.66"), runs, expected)
}

test "a mistake in a drift is reported with its line" with scenarios {
  drive = swaying("300.0 to 900.0") + "run rated 640 rpm within 10%\n"
  with_tool(() => {
    expect run_command("-", input: drive + "drift 2.55 rpm")
      == refusal(1, "line 8: \"2.55\" isn't a speed to a tenth of an rpm, such as 1450.5")
    expect run_command("-", input: drive + "drift 5 rpm\ndrift 5 rpm")
      == refusal(1, "line 9: there's already a drift line")
  })
}

test "the report on the example escalator and its runs" with scenarios {
  expected = """
    Escalator 4, upper drive
    Motor speeds 200.0 to 1500.0 rpm, margin 5%

    Running speeds
      Run         Wanted rpm  Set rpm    m/s  Result
      standby          383.3    383.3  0.200  clear
                                              closest: drive sprocket, main sprocket (R6) against truss bounce, 14.3% apart
                                              not measured at this speed: landing plate hum
      rated            958.3    958.3  0.500  clear
                                              closest: motor rotor (R7) against machine bed rock, 14.6% apart
      rush hour       1245.8   1280.6  0.668  moved
                                              in B4: drive sprocket, main sprocket (R6) against machine bed rock
                                              closest: drive sprocket, main sprocket (R6) against machine bed rock, 5.0% apart
      metro           1437.5        -      -  blocked
                                              in B5: step sprocket (R4) against truss bounce
                                              nearest clear: 1375.0 rpm
      inspection       320.0    297.6  0.155  moved
                                              in B1: motor rotor (R7) against truss bounce
                                              in B1: drive sprocket, main sprocket (R6) against truss bounce
                                              closest: motor rotor (R7) against truss bounce, 5.0% apart
                                              not measured at this speed: landing plate hum

    Recommended speeds
         rpm      Clear window  Notes
       249.0    200.0 to 297.6  not measured at this speed: landing plate hum
       429.0    351.7 to 506.7
       633.0    562.5 to 703.9
       962.0   848.4 to 1075.8  widest window
      1328.0  1280.6 to 1375.0

    Speeds to avoid
      Band               rpm  Causes
      B1      297.7 to 351.6  motor rotor (R7) against truss bounce
                              drive sprocket, main sprocket (R6) against truss bounce
      B2      506.8 to 562.4  worm, worm wheel (R8) against machine bed rock
      B3      704.0 to 848.3  handrail driver, handrail sprocket (R5) against truss bounce
                              worm, worm wheel (R8) against landing plate hum
      B4    1075.9 to 1280.5  motor rotor (R7) against machine bed rock
                              drive sprocket, main sprocket (R6) against machine bed rock
      B5    1375.1 to 1500.0  step sprocket (R4) against truss bounce
                              motor rotor (R7) against landing plate hum

    Crossings
      Crossing     rpm     Hz  Band  Cause
      C1         313.7   5.23  B1    motor rotor (R7) against truss bounce
      C2         334.5   5.23  B1    drive sprocket, main sprocket (R6) against truss bounce
      C3         534.5  17.82  B2    worm, worm wheel (R8) against machine bed rock
      C4         743.9   5.37  B3    handrail driver, handrail sprocket (R5) against truss bounce
      C5         807.9  26.93  B3    worm, worm wheel (R8) against landing plate hum
      C6        1136.2  18.94  B4    motor rotor (R7) against machine bed rock
      C7        1215.3  19.02  B4    drive sprocket, main sprocket (R6) against machine bed rock
      C8        1451.5   5.59  B5    step sprocket (R4) against truss bounce
      C9        1554.0  25.90  B5    motor rotor (R7) against landing plate hum; outside the speed range; not measured at this speed

    Rays
      Ray  Per motor turn  Hz at 1500.0 rpm  Parts
      R1          46/3185             0.361  main shaft (turning)
      R2         138/8281             0.417  handrail shaft (turning)
      R3             2/49             1.020  gearbox output (turning)
      R4         736/3185             5.777  step sprocket (16 teeth)
      R5          276/637            10.832  handrail driver (30 teeth), handrail sprocket (26 teeth)
      R6            46/49            23.469  drive sprocket (23 teeth), main sprocket (65 teeth)
      R7                1            25.000  motor rotor (turning)
      R8                2            50.000  worm (2 teeth), worm wheel (49 teeth)

    """
  with_tool(() => {
    scenarios.write_file("escalator", escalator)
    expect run_command("escalator") == CommandResult { stdout: expected }
  })
}

test "a drift of 8 rpm changes only the example's moved runs" with scenarios {
  expected = """
    Running speeds
      Run         Wanted rpm  Set rpm    m/s  Result
      standby          383.3    383.3  0.200  clear
                                              closest: drive sprocket, main sprocket (R6) against truss bounce, 14.3% apart
                                              not measured at this speed: landing plate hum
      rated            958.3    958.3  0.500  clear
                                              closest: motor rotor (R7) against machine bed rock, 14.6% apart
      rush hour       1245.8   1288.6  0.672  moved
                                              in B4: drive sprocket, main sprocket (R6) against machine bed rock
                                              closest: drive sprocket, main sprocket (R6) against machine bed rock, 5.6% apart
      metro           1437.5        -      -  blocked
                                              in B5: step sprocket (R4) against truss bounce
                                              nearest clear: 1375.0 rpm
      inspection       320.0    289.6  0.151  moved
                                              in B1: motor rotor (R7) against truss bounce
                                              in B1: drive sprocket, main sprocket (R6) against truss bounce
                                              closest: motor rotor (R7) against truss bounce, 7.5% apart
                                              not measured at this speed: landing plate hum
    """
  with_tool(() => {
    scenarios.write_file("escalator", escalator)
    scenarios.write_file("drifting", concat([escalator, "drift 8 rpm"]))
    var sections = run_command("escalator").stdout.split_text("\n\n").map(each => Text(each))
    sections[1] = expected
    expect run_command("drifting") == CommandResult { stdout: sections.join("\n\n") }
  })
}
