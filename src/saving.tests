// What --svg saves, and which files it may replace.
import file_details
import server/scenarios { CommandResult, run_command }
import ./main { hoist, refusal, with_tool }

test "--svg saves the diagram, or prints it alone" with scenarios {
  with_tool(() => {
    expect run_command("hoist --svg map.svg") == run_command("hoist")
    saved = scenarios.read_file("map.svg") else panic("the diagram wasn't saved")
    expect saved.starts_with("<svg ") and saved.ends_with("</svg>\n")
    expect run_command("hoist --svg -") == CommandResult { stdout: saved }
  })
}

test "the drive file is never overwritten, and a bad one leaves the old diagram" with scenarios {
  with_tool(() => {
    expect run_command("hoist --svg ./hoist")
      == refusal(3, "the diagram would overwrite the drive file")
    expect scenarios.read_file("hoist") == hoist

    scenarios.write_file("map.svg", "old")
    expect run_command("- --svg map.svg", input: "motor").exit_code == 1
    expect scenarios.read_file("map.svg") == "old"
  })
}

test "a drive file that's given on standard input isn't overwritten" with scenarios {
  with_tool(() => {
    expect run_command("- --svg hoist", input: hoist)
      == refusal(3, "the diagram would overwrite \"hoist\", which doesn't begin with <svg")
    expect scenarios.read_file("hoist") == hoist
  })
}

test "the diagram replaces neither another drive nor one that was changed in a pipe"
    with scenarios {
  changed = hoist.replace("margin 10%", "margin 6%")
  command = each("--svg hoist other", "- --svg hoist")
  with_tool(() => {
    scenarios.write_file("other", changed)
    CommandResult { exit_code, stdout, stderr } = run_command(command, input: changed)
    expect scenarios.read_file("hoist") == hoist
    expect exit_code == 3 and stdout == "" and stderr.contains("overwrite")
  })
}

test "however the drive is given, the diagram replaces only an SVG or an empty file"
    with scenarios {
  drive = each("drive", "./drive", "-")
  target = each("drive", "./drive", "other", "./other")
  source = each(hoist, "\u{feff}{hoist.replace("\n", "\r\n")}\r\n")
  other = each("", "<svg/>", "old", "x".repeat(source.size))
  with_tool(() => {
    scenarios.write_file("drive", source)
    scenarios.write_file("other", other)
    drawn = run_command("drive --svg -").stdout
    exit_code = run_command("{drive} --svg {target}", input: source).exit_code

    is_allowed = target.ends_with("other") and other is "" | "<svg/>"
    expect scenarios.read_file("drive") == source
    expect scenarios.read_file("other") == if is_allowed { drawn } else { other }
    expect exit_code == if is_allowed { 0 } else { 3 }
  })
}

// How a file begins.
table Opening | text: Str {
  nothing     | ""
  svg         | "<svg"
  cut_short   | "<sv"
  capitals    | "<SVG"
  indented    | " <svg"
  marked      | "\u{feff}<svg"
  xml         | "<?xml version=\"1.0\"?>\n<svg"
  drawing     | "<?xml version=\"1.0\"?>\n<svg xmlns=\"http://www.w3.org/2000/svg\"/>\n"
  drive       | "speeds 1 to 2 rpm\n"
}

test "only an empty file or one that begins with <svg is replaced" (rest: List<u8>) with scenarios {
  contents = concat([each(Opening.all).text, rest])
  target = each("file", "link")
  with_tool(() => {
    scenarios.write_file("file", contents)
    scenarios.main_host().edit_disk(disk => {
      with Fs, Disk, FileInfo, FileControl = edit disk {
        file_details.make_symlink("file", "link") catch e { panic("{e}") }
      }
    })

    ran = run_command("hoist --svg {target}")
    if contents.is_empty() or contents.starts_with("<svg") {
      expect ran == run_command("hoist")
      expect scenarios.read_file("file") == run_command("hoist --svg -").stdout
    } else {
      expect ran.exit_code == 3 and ran.stdout == "" and ran.stderr.contains("overwrite")
      expect scenarios.read_file_bytes("file") == contents
    }
  })
}

test "a file that can't be read isn't replaced" with scenarios {
  with_tool(() => {
    scenarios.write_file("sealed", hoist)
    set_permissions("sealed", 0o200)
    expect run_command("hoist --svg sealed") == refusal(
      3,
      "the diagram would overwrite a file that can't be read: \"sealed\": access is denied",
    )
    set_permissions("sealed", 0o600)
    expect scenarios.read_file("sealed") == hoist
  })
}

fn set_permissions(path: Path, bits: Int) {
  scenarios.main_host().edit_disk(disk => {
    with Fs, Disk, FileInfo, FileControl = edit disk {
      file_details.chmod(path, bits) catch e { panic("{e}") }
    }
  })
}

test "two saves of one diagram at once don't refuse or damage each other" with scenarios {
  with_tool(() => {
    scenarios.check_concurrent("hoist --svg map.svg", "hoist --margin 1% --svg map.svg")
  })
}
