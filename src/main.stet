// The command: it checks all of its input, saves a picture of each frame, and prints a summary.
// An overview saves just the pictures that matter, and prints a table of the sensors.
import cli
import io
import system
import ./frame_folder { HasFrames }
import ./grid { MapSize }
import ./log/log_file { LeftOut, LogFile }
import ./mesh
import ./mistake { Mistake, NotUtf8 }
import ./overview { Overview }
import ./page { Page }
import ./pictures
import ./plan { Plan }
import ./scale { Scale }
import ./summary
import ./temperature { Temperature }

// Draws a map of temperature bands for each frame of readings, and prints a summary as CSV.
// Temperatures are in degrees Celsius.
data Options {
  mesh: cli.File,          // CSV rows of sensor,NAME,X,Y and triangle,NAME,NAME,NAME
  readings: cli.File,      // CSV with a column for the time, and then one for each sensor
  out: cli.File,           // the folder for the pictures
  warn: Temperature = 60,  // count the pixels and mark the sensors that are over this
  low: Temperature = 20,   // where the coolest band ends
  high: Temperature = 80,  // where the hottest band begins
  step: Temperature = 5,   // the width of a band
  size: MapSize = 800,     // pixels along the longer side of the map
  replace: Bool,           // first remove the frames that are in the folder
  overview: Bool,          // list the sensors, and draw only their peaks and the frames that matter
  skip_missed: Bool,       // keep only the rows in which some sensor works or is hot
} where low <= high, "--low is above --high", step > 0, "--step has to be more than 0"

Options is cli.Cli {
  mesh as "MESH",
  readings as "READINGS",
  out as "-o --out FOLDER",
  warn as "--warn DEGREES",
  low as "--low DEGREES",
  high as "--high DEGREES",
  step as "--step DEGREES",
  size as "--size PIXELS"
}

type Failure = bad_input(Text) | write_failed(Text)

// Calls `read_it`, and names the file in any failure.
fn load<T: Owned>(file: cli.File, read_it: fn(Path) -> T fails io.Error | NotUtf8 | Mistake) -> T {
  read_it(file.path()) catch e {
    fail Failure.bad_input(match e {
      io.Error(reason) => "{reason.unquoted()}"
      NotUtf8(_) => "{file}: the text isn't UTF-8"
      Mistake(mistake) => "{file}:{mistake.line}: {mistake.message}"
    })
  }
}

fn report_left_out(file: cli.File, line: Int, why: LeftOut) {
  io.print_error("bandmap: {file}:{line}: {why.message}")
}

// What's printed once the pictures are saved. The rows are in pieces, which needn't be joined.
data Printout { header: Text, rows: List<Text> }

fn draw_every_frame(options: Options, drawn: Page, log: LogFile) -> Printout {
  rows = frame_folder.fill(options.out.path(), options.replace, folder => {
    pictures.save_every_frame(folder, drawn, log)
  })

  Printout { header: summary.header, rows }
}

// The table comes first, so that the folder is left as it was if the log changes meanwhile.
fn draw_overview(options: Options, drawn: Page, log: LogFile) -> Printout {
  whole = Overview.of(log, drawn.plan.sensors.size, drawn.scale.warning())
  rows = summary.overview_rows(drawn.plan.sensors, whole)
  frame_folder.fill(options.out.path(), options.replace, folder => {
    pictures.save_overview(folder, drawn, log, whole)
  })

  Printout { header: summary.overview_header, rows: [rows] }
}

fn run(options: Options) {
  claim before frame_folder.fill(_, may_replace, _) { may_replace == options.replace }
  claim before pictures.save_every_frame(_, drawn, _) { drawn.scale.warning() == options.warn }
  claim before pictures.save_overview(_, drawn, _, _) { drawn.scale.warning() == options.warn }
  claim before log_file.open(_, _, skips_missed, _) { skips_missed == options.skip_missed }
  claim before Overview.of(_, _, warning) { warning == options.warn }

  // What a run may remove or replace. Only frame_folder.stet changes any file.
  claim never uses files except [
    files.read,
    frame_folder.fill,
    frame_folder.FrameFolder.open_drafts,
    frame_folder.Drafts.save_frame,
    frame_folder.Drafts.save_peaks,
  ]

  claim before io.Folder.remove(_, name, _) {
    options.replace and frame_folder.is_named_as_frame(name)
  }

  claim before io.Folder.remove_tree(_, name, _) { name == frame_folder.drafts_name }
  claim before io.Folder.rename_new(_, _, _, _, _) { io.sync returned _ }
  claim before io.Folder.rename_new(_, _, to, _, _) { frame_folder.is_named_as_frame(to) }

  // None of these replaces a file, and only one that `create_new` made is open for writing.
  claim never uses files except [
    files.read,
    io.make_folders,
    io.lock,
    io.sync,
    io.Folder.open_to_edit,
    io.Folder.remove,
    io.Folder.remove_tree,
    io.Folder.make_folders,
    io.Folder.create_new,
    io.Folder.rename_new,
    io.File.write_at,
    io.File.close,
  ]

  bands = Scale.stepped(options.low, options.high, options.step, options.warn)
    else fail Failure.bad_input("that's more than {scale.max_bands} bands, so use a larger --step")
  plan = load(options.mesh, path => {
    bytes = io.reader(path).read_all()
    text = bytes.utf8() else fail NotUtf8 {}
    Plan(mesh.parse(text), options.size)
  })

  log = load(options.readings, path => {
    log_file.open(path, plan.sensors, options.skip_missed, (line, why) => {
      report_left_out(options.readings, line, why)
    })
  })

  if not log.header.ignored.is_empty() {
    io.print_error(
      "bandmap: ignoring columns that aren't in the mesh: {log.header.ignored.join(", ")}"
    )
  }

  drawn = Page(plan, bands)
  printout = {
    if options.overview {
      draw_overview(options, drawn, log)
    } else {
      draw_every_frame(options, drawn, log)
    }
  } catch e {
    match e {
      HasFrames(_) =>
        fail Failure.bad_input("{options.out} already has frames, which --replace would remove")
      io.Error(reason) =>
        fail Failure.write_failed("the frames are incomplete: {reason.unquoted()}")
    }
  }

  io.with_stdout(add => {
    add(printout.header)
    for piece in printout.rows { add(piece) }
  }) catch e {
    fail Failure.write_failed("the summary is incomplete: {e.text()}")
  }
}

fn main() -> u8 {
  options = cli.read<Options>("bandmap") catch e { return cli.report(e) }
  run(options) catch failure {
    return match failure {
      :bad_input(message) => io.report(2, "bandmap: {system.unquoted_line(message)}")
      :write_failed(message) => io.report(3, "bandmap: {system.unquoted_line(message)}")
    }
  }

  0
}
