// The command: it checks all of its input, saves a picture of each frame, and prints a summary.
// An overview saves just the pictures that matter, and prints a table of the sensors.
import cli
import io
import system
import ./frame_folder { HasFrames }
import ./layout { MapSize }
import ./log/log_file { LeftOut, LogFile }
import ./mesh
import ./mistake { Mistake, NotUtf8 }
import ./overview { Overview }
import ./page { Page }
import ./plan { Plan }
import ./scale { Scale }
import ./summary
import ./temperature { Temperature }

// Draws a map of temperature bands for each frame of readings, and prints a summary as CSV.
// Temperatures are in degrees Celsius.
data Options {
  mesh: cli.File,          // CSV rows of sensor,NAME,X,Y and triangle,NAME,NAME,NAME
  readings: cli.File,      // CSV with a column for the time, and then one for each sensor
  out: cli.File,           // the folder for the pictures
  warn: Temperature = 60,  // count the pixels and mark the sensors that are over this
  low: Temperature = 20,   // where the coolest band ends
  high: Temperature = 80,  // where the hottest band begins
  step: Temperature = 5,   // the width of a band
  size: MapSize = 800,     // pixels along the longer side of the map
  replace: Bool,           // first remove the frames that are in the folder
  overview: Bool,          // list the sensors, and draw only their peaks and the frames that matter
  skip_missed: Bool,       // keep only the rows in which some sensor works or is hot
} where low <= high, "--low is above --high", step > 0, "--step has to be more than 0"

Options is cli.Cli {
  mesh as "MESH",
  readings as "READINGS",
  out as "-o --out FOLDER",
  warn as "--warn DEGREES",
  low as "--low DEGREES",
  high as "--high DEGREES",
  step as "--step DEGREES",
  size as "--size PIXELS"
}

type Failure = bad_input(Text) | write_failed(Text)

// Calls `read_it`, and names the file in any failure.
fn load<T: Owned>(file: cli.File, read_it: fn(Path) -> T fails io.Error | NotUtf8 | Mistake) -> T {
  read_it(file.path()) catch e {
    fail Failure.bad_input(match e {
      io.Error(reason) => "{reason.unquoted()}"
      NotUtf8(_) => "{file}: the text isn't UTF-8"
      Mistake(mistake) => "{file}:{mistake.line}: {mistake.message}"
    })
  }
}

fn report_left_out(file: cli.File, line: Int, why: LeftOut) {
  io.print_error("bandmap: {file}:{line}: {why.message}")
}

// Saves the pictures, and returns the header and the rows of the table that goes with them.
fn draw(options: Options, drawn: Page, log: LogFile) -> (Text, List<Text>) {
  folder = options.out.path()
  if not options.overview {
    return (summary.header, frame_folder.save_all(folder, drawn, log, options.replace, none))
  }

  whole = Overview.of(log, drawn.plan.sensors.size, drawn.scale.warning())
  rows = summary.overview_rows(drawn.plan.sensors, whole)
  _ = frame_folder.save_all(folder, drawn, log, options.replace, whole)
  (summary.overview_header, [rows])
}

fn run(options: Options) {
  claim before frame_folder.save_all(_, drawn, _, may_replace, _) {
    may_replace == options.replace and drawn.scale.warning() == options.warn
  }

  claim before log_file.open(_, _, skips_missed, _) { skips_missed == options.skip_missed }
  claim before Overview.of(_, _, warning) { warning == options.warn }
  claim never uses files except [files.read, frame_folder.save_all]

  bands = Scale.stepped(options.low, options.high, options.step, options.warn)
    else fail Failure.bad_input("that's more than {scale.max_bands} bands, so use a larger --step")
  plan = load(options.mesh, path => {
    bytes = io.reader(path).read_all()
    text = bytes.utf8() else fail NotUtf8 {}
    Plan(mesh.parse(text), options.size)
  })

  log = load(options.readings, path => {
    log_file.open(path, plan.sensors, options.skip_missed, (line, why) => {
      report_left_out(options.readings, line, why)
    })
  })

  if not log.header.ignored.is_empty() {
    io.print_error(
      "bandmap: ignoring columns that aren't in the mesh: {log.header.ignored.join(", ")}"
    )
  }

  (header, rows) = draw(options, Page(plan, bands), log) catch e {
    match e {
      HasFrames(_) =>
        fail Failure.bad_input("{options.out} already has frames, which --replace would remove")
      io.Error(reason) =>
        fail Failure.write_failed("the frames are incomplete: {reason.unquoted()}")
    }
  }

  io.with_stdout(add => {
    add(header)
    for piece in rows { add(piece) }
  }) catch e {
    fail Failure.write_failed("the summary is incomplete: {e.text()}")
  }
}

fn main() -> u8 {
  options = cli.read<Options>("bandmap") catch e { return cli.report(e) }
  run(options) catch failure {
    return match failure {
      :bad_input(message) => io.report(2, "bandmap: {system.unquoted_line(message)}")
      :write_failed(message) => io.report(3, "bandmap: {system.unquoted_line(message)}")
    }
  }

  0
}
