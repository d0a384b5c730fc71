// The command: it reads a drive file, prints the report on it, and saves the diagram.
import cli
import io
import system
import ./diagram
import ./drive_file
import ./percentage { Percentage }
import ./report
import ./speed_map

// Finds the motor speeds at which a geared drive shakes its frame.
data Options {
  drive: cli.FileOrDash,  // the drive file, or - for standard input
  margin: Percentage?,    // use this margin, such as 8%, in place of the file's
  svg: cli.FileOrDash?,   // save the diagram, or with - print it in place of the report
}

Options is cli.Cli {
  drive as "DRIVE", margin as "-m --margin PERCENT", svg as "-o --svg FILE"
}

type Failure = bad_drive(Text) | read_failed(Text) | write_failed(Text)

// The diagram only replaces an ordinary file that was seen to be empty, or to begin with <svg.
claim before io.save_or_print(out, _) {
  if out is some(path) and not output_streams.has(path.display()) {
    any io.stat(seen) returned stat {
      seen.display() == path.display() and every contents: List<u8> {
        if stat?.kind == :file and io.holds(path.display(), contents) {
          contents.is_empty() or contents.starts_with("<svg")
        }
      }
    }
  }
}

claim never uses files except [files.read, io.save_or_print]

// These are printed to, so they replace nothing, even if the shell has sent them to a file.
const output_streams: List<Text> = ["/dev/stdout", "/dev/stderr", "/dev/fd/1", "/dev/fd/2"]

fn read_text(file: cli.FileOrDash) -> Text {
  bytes = io.reader_or_stdin(file.path()).read_all() catch e { fail Failure.read_failed("{e}") }
  bytes.into_text() else fail Failure.bad_drive("the drive file isn't UTF-8 text")
}

fn run(options: Options) {
  source = read_text(options.drive)
  var drive = drive_file.parse(source) catch e { fail Failure.bad_drive("{e}") }
  if options.margin is some(margin) { drive.margin = margin }
  map = speed_map.survey(drive) catch e { fail Failure.bad_drive("{e}") }
  if options.svg is some(svg) {
    drawn = diagram.svg(map)
    path = svg.path() else return write(none, drawn)
    refuse_to_overwrite(path, options.drive) catch io.Error(e) { fail Failure.write_failed("{e}") }
    write(path, drawn)
  }

  write(none, report.text(map))
}

// Saves the text, or prints it if there's no path.
fn write(path: Path?, text: Str) {
  io.save_or_print(path, add => add(text)) catch e { fail Failure.write_failed("{e}") }
}

// Fails if the path leads to the drive file, or to an ordinary file that holds anything but an SVG.
fn refuse_to_overwrite(path: Path, drive: cli.FileOrDash) {
  if drive.path() is some(named) and io.is_same_file(named, path) {
    fail Failure.write_failed("the diagram would overwrite the drive file")
  }

  if output_streams.has(path.display()) or io.stat(path)?.kind != :file { return }
  may_replace = is_empty_or_svg(path) catch e {
    fail Failure.write_failed("the diagram would overwrite a file that can't be read: {e}")
  }

  if not may_replace {
    fail Failure.write_failed(
      "the diagram would overwrite \"{path}\", which doesn't begin with <svg"
    )
  }
}

fn is_empty_or_svg(path: Path) -> Bool {
  file = io.open(path)
  file.size() == 0 or (file.read_exact(0, 4) is some(opening) and opening == "<svg".bytes)
}

fn complain(exit_code: u8, message: Str) -> u8 {
  io.report(exit_code, "resonance-map: {system.unquoted_line(message)}")
}

fn main() -> u8 {
  options = cli.read<Options>("resonance-map") catch e { return cli.report(e) }
  run(options) catch failure {
    return match failure {
      :bad_drive(message) => complain(1, message)
      :read_failed(message) => complain(2, message)
      :write_failed(message) => complain(3, message)
    }
  }

  0
}
