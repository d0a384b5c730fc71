// Runs the real main on a simulated machine, for these tests of its options and streams, and for
// those in saving.tests, mistakes.tests, run_table.tests and whole_reports.tests.
import server/scenarios { CommandResult, run_command, start_command }

pub const escalator: [u8] = embed "../examples/escalator.drive"

pub const hoist = """
  title Hoist
  speeds 150 to 1000 rpm
  margin 10%
  motor rotor
    gear pinion 3 teeth
  shaft drum
    gear wheel 7 teeth
  mesh pinion wheel
  mode frame
    at 100 rpm 10 Hz
    at 800 rpm 10 Hz
  mode cover
    at 100 rpm 33 Hz
    at 1000 rpm 33 Hz
  """

pub fn with_tool(scene: fn()) {
  scenarios.run(main, autostart: false, files: [("hoist", hoist)], scene)
}

pub fn refusal(exit_code: u8, message: Str) -> CommandResult {
  CommandResult { exit_code, stderr: "resonance-map: {message}\n" }
}

test "a drive file has to be named, and --help gives the usage" with scenarios {
  with_tool(() => {
    expect run_command("").exit_code == 2
    expect run_command("--help").stdout.contains("usage")
  })
}

test "--margin replaces the file's margin" with scenarios {
  with_tool(() => {
    printed = run_command("hoist --margin 1%").stdout
    expect printed.contains("margin 1%") and printed.contains("B3    653.4 to 666.6")
    expect run_command("hoist --margin 100%").exit_code == 2
  })
}

test "a reader that goes away ends the tool with 141" with scenarios {
  with_tool(() => {
    process = start_command("hoist")
    process.close_output()
    expect process.wait_for_exit(1m) == 141
  })
}
