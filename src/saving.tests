// What --svg saves, and which files it may replace.
import file_details
import server/scenarios { CommandResult, run_command }
import ./main { hoist, refusal, with_tool }

test "--svg saves the diagram, or prints it alone" with scenarios {
  with_tool(() => {
    expect run_command("hoist --svg map.svg") == run_command("hoist")
    saved = scenarios.read_file("map.svg") else panic("the diagram wasn't saved")
    expect saved.starts_with("<svg ") and saved.ends_with("</svg>\n")
    expect run_command("hoist --svg -") == CommandResult { stdout: saved }
  })
}

test "a mistake in the drive file leaves what was saved before" with scenarios {
  before = each("<svg/>", "old")
  with_tool(() => {
    scenarios.write_file("map.svg", before)
    expect run_command("- --svg map.svg", input: "motor").exit_code == 1
    expect scenarios.read_file("map.svg") == before
  })
}

fn refusal_to_replace(path: Str) -> CommandResult {
  refusal(3, "the diagram would overwrite \"{path}\", which doesn't begin with <svg")
}

test "however a drive is given, the diagram replaces neither its file nor another" with scenarios {
  given = each("drive", "./drive", "-")
  target = each("drive", "./drive", "other", "./other")
  command = each("{given} --svg {target}", "--svg {target} {given}")
  source = each(hoist, "\u{feff}{hoist.replace("\n", "\r\n")}\r\n")

  // On standard input, the drive is `source`, so `other` stands for one that's changed in a pipe.
  other = each(source.replace("margin 10%", "margin 6%"), "x".repeat(source.size))
  with_tool(() => {
    scenarios.write_file("drive", source)
    scenarios.write_file("other", other)
    expect run_command(command, input: source)
      == if given != "-" and target.ends_with("drive") {
        refusal(3, "the diagram would overwrite the drive file")
      } else {
        refusal_to_replace(target)
      }

    expect scenarios.read_file("drive") == source and scenarios.read_file("other") == other
  })
}

// How a file begins.
table Opening | text: Str {
  nothing     | ""
  svg         | "<svg"
  diagram     | "<svg/>"
  word        | "old"
  cut_short   | "<sv"
  capitals    | "<SVG"
  indented    | " <svg"
  marked      | "\u{feff}<svg"
  xml         | "<?xml version=\"1.0\"?>\n<svg"
  drawing     | "<?xml version=\"1.0\"?>\n<svg xmlns=\"http://www.w3.org/2000/svg\"/>\n"
  drive       | "speeds 1 to 2 rpm\n"
}

test "only an empty file or one that begins with <svg is replaced" (rest: List<u8>) with scenarios {
  set_time_limit(120s)
  opening = each(Opening.all).text
  contents = each(concat([opening]), concat([opening, rest]))
  (given, target) = each(("hoist", "file"), ("hoist", "link"), ("./hoist", "./file"), ("-", "file"))
  with_tool(() => {
    scenarios.write_file("file", contents)
    scenarios.main_host().edit_disk(disk => {
      with Fs, Disk, FileInfo, FileControl = edit disk {
        file_details.make_symlink("file", "link") catch e { panic("{e}") }
      }
    })

    ran = run_command("{given} --svg {target}", input: hoist)
    if contents.is_empty() or contents.starts_with("<svg") {
      expect ran == run_command("hoist")
      expect scenarios.read_file("file") == run_command("hoist --svg -").stdout
    } else {
      expect ran == refusal_to_replace(target)
      expect scenarios.read_file_bytes("file") == contents
    }
  })
}

test "a file that can't be read isn't replaced" with scenarios {
  with_tool(() => {
    scenarios.write_file("sealed", hoist)
    set_permissions("sealed", 0o200)
    expect run_command("hoist --svg sealed") == refusal(
      3,
      "the diagram would overwrite a file that can't be read: \"sealed\": access is denied",
    )
    set_permissions("sealed", 0o600)
    expect scenarios.read_file("sealed") == hoist
  })
}

fn set_permissions(path: Path, bits: Int) {
  scenarios.main_host().edit_disk(disk => {
    with Fs, Disk, FileInfo, FileControl = edit disk {
      file_details.chmod(path, bits) catch e { panic("{e}") }
    }
  })
}

test "two saves of one diagram at once don't refuse or damage each other" with scenarios {
  with_tool(() => {
    scenarios.check_concurrent("hoist --svg map.svg", "hoist --margin 1% --svg map.svg")
  })
}
