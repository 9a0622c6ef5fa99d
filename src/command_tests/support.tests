// What the tests of the whole command share. They run the real main on a simulated machine, which
// `with_tool` starts.
import server/scenarios { CommandResult, read_file_bytes, run_command, write_file }
import ../canvas { Canvas }
import ../ink
import ../reader
import ../summary

// Inputs

pub const triangle = "sensor,A,0,0\nsensor,B,10,0\nsensor,C,0,10\ntriangle,A,B,C\n"

pub const five_sensors = """
  sensor,A,0,0
  sensor,B,10,0
  sensor,C,0,10
  sensor,D,10,10
  sensor,E,20,0
  triangle,A,B,C
  triangle,B,D,C
  triangle,B,E,D
  """

pub const channels = "sensor,101,0,0\nsensor,102,10,0\nsensor,103,0,10\ntriangle,101,102,103\n"

pub const runaway = """
  time,A,B,C,D,E
  0,25,25,25,25,25
  10,25,30,26,45,OPEN
  20,26,41,30,75,OPEN
  30,28,55,38,410.5,OPEN
  40,33,58,52,390,OPEN
  50,41,120,64,OPEN,OPEN
  60,47,180,61,OPEN,OPEN
  70,45,150,55,OPEN,OPEN

  """

pub type Few = Int where 1 <= it <= 6

// Running the command

// Writes the mesh to m.csv and the readings to r.csv, and runs the command on them.
pub fn run_on(
  readings: [u8],
  options: Str = "",
  pack: Str = triangle,
  size: Int = 10,
  folder: Str = "out",
) -> CommandResult {
  write_file("m.csv", pack)
  write_file("r.csv", readings)
  run_command("m.csv r.csv -o {folder} --size {size} {options}")
}

// The log has to be refused whatever the options, with nothing written or removed.
pub fn expect_refusal(readings: [u8], message: Str, pack: Str = triangle) {
  write_file("out/frame-000001.png", "an earlier run's")
  for options in ["", "--overview", "--skip-missed", "--overview --skip-missed"] {
    expect run_on(readings, "--replace {options}", pack) == refusal(message)
    expect pictures() == [concat(["an earlier run's"])] and saved_frames() == [1]
  }
}

// The run has to give the table, the frames and the map of peaks of `runaway`.
pub fn expect_overview_of_runaway(readings: Str, options: Str, stderr: Str) {
  expect run_on(readings, "--overview {options}", pack: five_sensors, size: 100) == CommandResult {
    stdout: overview_of([
      "D,3,20,3,410.5,4,30,6,50,3,burned_out",
      "B,6,50,3,180,7,60,,,0,working",
      "C,6,50,2,64,6,50,,,0,working",
      "A,,,0,47,7,60,,,0,working",
      "E,,,0,25,1,0,2,10,7,lost",
    ]),
    stderr,
  }

  expect saved_frames() == [2, 3, 4, 6]
  picture = peaks_picture()
  expect reader.caption_of(picture) == ["PEAKS OF 8 FRAMES", "1,131 PIXELS OVER 60°C  MAX 410.5°C"]
  expect read_map(picture) == Seen { rings: "BCD", crosses: "DE", bands: ["ABC"] }
}

// What it prints

pub fn summary_of(rows: [Str]) -> Text { summary.header + rows.map(row => "{row}\n").join("") }

pub fn overview_of(rows: [Str]) -> Text {
  "sensor,first_hot_frame,first_hot_time,hot_frames,peak,peak_frame,peak_time,"
    + "first_failed_frame,first_failed_time,failed_frames,ending\n"
    + rows.map(row => "{row}\n").join("")
}

pub fn refusal(message: Str) -> CommandResult {
  CommandResult { exit_code: 2, stderr: "bandmap: {message}\n" }
}

pub fn left_out(line: Int) -> Text {
  "bandmap: r.csv:{line}: the last line has no line break, so it's left out; add one if it's whole\n"
}

pub fn missed(lines: [Int]) -> Text {
  lines
    .map(line => "bandmap: r.csv:{line}: no sensor works in this row, so it's left out\n")
    .join("")
}

pub const no_frame = "bandmap: r.csv:1: expected a header, and then a row for each frame\n"

// What it draws

pub fn saved_frames() -> List<Int> {
  List.filled_by(10, n => n).filter(n => read_file_bytes("out/frame-00000{n}.png") is not none)
}

pub fn picture_in(folder: Str, number: Int) -> List<u8>? {
  read_file_bytes("{folder}/frame-{number.zero_pad(6)}.png")
}

pub const picture_names = [
  "out/frame-000001.png", "out/frame-000002.png", "out/frame-000003.png", "out/frame-peaks.png",
]

pub fn pictures() -> List<List<u8>> { picture_names.filter_map(name => read_file_bytes(name)) }

pub fn peaks_picture() -> Canvas {
  reader.decode(read_file_bytes("out/frame-peaks.png") else panic("the run succeeded"))
}

// The sensors that have each mark, and the triangles that have a band in their middle.
pub data Seen { rings: Text = "", crosses: Text = "", bands: List<Text> = [] }

// Reads a map of the five sensors at size 100.
pub fn read_map(picture: Canvas) -> Seen {
  var seen = Seen {}
  for (name, x, y) in [
    ("A", 16, 118),
    ("B", 66, 118),
    ("C", 16, 69),
    ("D", 66, 69),
    ("E", 115, 118),
  ] {
    if reader.has_ring(picture, x, y) { seen.rings.add(name) }
    if reader.has_cross(picture, x, y) { seen.crosses.add(name) }
  }

  for (name, x, y) in [("ABC", 32, 102), ("BDC", 49, 85), ("BED", 82, 102)] {
    if ink.is_band(picture.row(y)[x]) { seen.bands.push(name) }
  }

  seen
}
