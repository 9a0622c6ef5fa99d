// The command: it reads the two input files, and prints a summary of each frame.
import cli
import io
import system
import ./mesh
import ./recording
import ./summary
import ./table_file { Mistake }
import ./temperature { Temperature }

// Summarizes each frame of temperature readings.
data Options {
  mesh: cli.File,          // CSV rows of sensor,NAME,X,Y and triangle,NAME,NAME,NAME
  readings: cli.File,      // CSV with a column for the time, and then one for each sensor
  warn: Temperature = 60,  // the warning temperature, in degrees Celsius
}

Options is cli.Cli {
  mesh as "MESH", readings as "READINGS", warn as "--warn DEGREES"
}

type Failure = bad_input(Text) | write_failed(Text)

// Reads a file and passes it to `parse`, and names the file in any failure.
fn load<T: Owned>(file: cli.File, parse: fn(Str) -> T fails Mistake) -> T {
  bytes = io.reader(file.path()).read_all() catch e { fail Failure.bad_input("{e.unquoted()}") }
  text = bytes.utf8() else fail Failure.bad_input("{file}: the text isn't UTF-8")
  parse(text) catch e { fail Failure.bad_input("{file}:{e.line}: {e.message}") }
}

fn run(options: Options) {
  pack = load(options.mesh, mesh.parse)
  recorded = load(options.readings, text => recording.parse(text, pack.sensors))
  if not recorded.ignored_columns.is_empty() {
    io.print_error(
      "bandmap: ignoring columns that aren't in the mesh: {recorded.ignored_columns.join(", ")}"
    )
  }

  io.with_stdout(add => add(summary.to_csv(pack.sensors, recorded.frames, options.warn))) catch e {
    fail Failure.write_failed("the summary is incomplete: {e.text()}")
  }
}

fn main() -> u8 {
  options = cli.read<Options>("bandmap") catch e { return cli.report(e) }
  run(options) catch failure {
    return match failure {
      :bad_input(message) => io.report(2, "bandmap: {system.unquoted_line(message)}")
      :write_failed(message) => io.report(3, "bandmap: {system.unquoted_line(message)}")
    }
  }

  0
}
