// What the command says about a mistake in the drive file or the options.
import tasks
import server/scenarios { CommandResult, run_command }
import ./bare_motor { BareMotor, mode }
import ./diagram
import ./drive_file
import ./main { escalator, hoist, refusal, with_tool }
import ./report
import ./speed_map

// Its file has six lines.
const sway = BareMotor {
  speeds: "300.0 to 900.0",
  margin: "10%",
  modes: [mode("sway", ["0 rpm 10 Hz", "1000 rpm 10 Hz"])],
}

test "each kind of failure has its message and exit code" with scenarios {
  with_tool(() => {
    expect run_command("-", input: "motor") == refusal(1, "line 1: expected motor NAME")
    expect run_command("-", input: hoist + "\nshaft loose")
      == refusal(1, "no mesh or chain connects the shaft \"loose\" to the motor")
    expect run_command("-", input: hoist + "\ngear extra 8 teeth\nmesh pinion extra") == refusal(
      1,
      "the train is locked: \"pinion\" and \"extra\" are in a loop whose ratios disagree",
    )
    scenarios.write_file("binary", [u8(0xff)])
    expect run_command("binary") == refusal(1, "the drive file isn't UTF-8 text")
    expect run_command("x") == refusal(2, "\"x\": no such file or folder")
    expect run_command("hoist --svg no/map.svg")
      == refusal(3, "\"no/map.svg\": no such file or folder")
  })
}

test "the example is refused if its margin is written as 0.05" with scenarios {
  as_share = escalator.replace("margin 5%", "margin 0.05")
  with_tool(() => {
    CommandResult { exit_code, stdout, stderr } = run_command("-", input: as_share)
    expect exit_code == 1 and stdout == "" and stderr.contains("line 4: ")
  })
}

type Hundredths = Int where 0 <= it < 10_000

test "wherever a percentage is given, it needs its sign" (amount: Hundredths) with scenarios {
  number = each("0", "{amount / 100}", "{amount / 100}.{(amount % 100).zero_pad(2)}")
  (command, drive, exit_code, place) = each(
    ("-", BareMotor { ..sway, margin: "N" }.source(), 1, "line 2: "),
    ("-", BareMotor { ..sway, runs: ["r 600 rpm within N"] }.source(), 1, "line 7: "),
    ("- --margin N", sway.source(), 2, "--margin "),
  )
  with_tool(() => {
    signed = run_command(command.replace("N", "{number}%"), input: drive.replace("N", "{number}%"))
    expect signed.exit_code == 0

    bare = run_command(command.replace("N", number), input: drive.replace("N", number))
    expect bare.exit_code == exit_code and bare.stdout == ""
    expect bare.stderr.contains(place) and bare.stderr.contains("the % sign is needed")
  })
}

test "the example is refused if its last mode line is commented out" with scenarios {
  lost = escalator.replace(`mode "landing plate hum"`, `#mode "landing plate hum"`)
  with_tool(() => {
    CommandResult { exit_code, stdout, stderr } = run_command("-", input: lost)
    expect exit_code == 1 and stdout == "" and stderr.contains("line 38: ")
  })
}

test "a mistake in a pitch or a run is reported with its line" with scenarios {
  drive = BareMotor { ..sway, wheels: ["sprocket step 2 teeth"] }.source()
  with_tool(() => {
    expect run_command("-", input: drive + "run rated 0.5 m/s within 5%")
      == refusal(1, "line 8: a run in m/s needs a pitch line, as in: pitch WHEEL 135.5 mm")
    expect run_command("-", input: drive + "pitch rotor 25 mm\nrun rated 0.5 m/s")
      == refusal(1, "line 8: no gear or sprocket above this line is called \"rotor\"")
    expect run_command("-", input: drive + "run rated 500 rpm\nrun Sway 700 rpm")
      == refusal(1, "line 9: the name \"Sway\" is already taken")
  })
}

test "a missing pitch is reported at the first of several runs in m/s" with scenarios {
  drive = BareMotor {
    ..sway,
    modes: [mode("sway", ["0 rpm 10 Hz"])],
    runs: ["a 400 rpm", "b 0.5 m/s", "c 0.6 m/s", "d 800 rpm"],
  }

  with_tool(() => {
    expect run_command("-", input: drive.source())
      == refusal(1, "line 7: a run in m/s needs a pitch line, as in: pitch WHEEL 135.5 mm")
  })
}

test "a mistake in a drift is reported with its line" with scenarios {
  drive = BareMotor { ..sway, runs: ["rated 640 rpm within 10%"] }.source()
  with_tool(() => {
    expect run_command("-", input: drive + "drift 2.55 rpm")
      == refusal(1, "line 8: \"2.55\" isn't a speed to a tenth of an rpm, such as 1450.5")
    expect run_command("-", input: drive + "drift 5 rpm\ndrift 5 rpm")
      == refusal(1, "line 9: there's already a drift line")
  })
}

// Changes one byte of the example, or cuts it short there.
test "a damaged drive file never hangs or crashes the program" (position: u16, new_byte: u8?) {
  var input = copy escalator
  index = Int(position) % input.size
  if new_byte is some(byte) { input[index] = byte } else { input.truncate(index) }
  _ = tasks.isolated(limits: tasks.Limits { cpu: :total(5s), memory: 1 << 28 }, () => {
    drive = drive_file.parse(input.utf8_lossy()) catch _ { return 0 }
    map = speed_map.survey(drive) catch _ { return 0 }
    report.text(map).size + diagram.svg(map).size
  })
}
