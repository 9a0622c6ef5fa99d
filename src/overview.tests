import random
import system { FakeDisk }
import ./mesh { Sensor }
import ./summary
import ./temperature { Reading }

with Fs, Disk, FileInfo, FileControl = FakeDisk.new()

// A sensor's cell in each frame.
type Column = List<Text>

fn sensors_for(columns: [Column]) -> List<Sensor> {
  List.filled_by(columns.size, n => Sensor { name: "S{n}", x: 0, y: 0 })
}

// The time of frame 7 is t7.
fn overview_of(columns: [Column], warning: Temperature) -> Overview {
  sensors = sensors_for(columns)
  var text = "time,{sensors.map(sensor => sensor.name).join(",")}\n"
  for row in 0..columns[0].size {
    text.add("t{row + 1},{columns.map(column => column[row]).join(",")}\n")
  }

  Fs.files["log"] = text.bytes
  log = log_file.open("log", sensors, false, (_, _) => panic("every line is whole"))
  Overview.of(log, sensors.size, warning)
}

const cells = ["", "OPEN", "9.9E37", "-273.15", "-5", "0", "25", "60", "60.001", "75.5", "10000"]

// Many of these logs take several stretches. Each sensor changes only a few times, anywhere in the
// log, and there are few readings to choose from, so there are many ties.
fn any_columns(seed: u64) -> List<Column> {
  var rng = random.new(seed)
  frames = 1 + rng.below([4, 600, 600][rng.below(3)])
  List.filled_by(5, _ => {
    var cell = cells[rng.below(cells.size)]
    changes = rng.below(6)
    List.filled_by(frames, _ => {
      if rng.below(frames) < changes { cell = cells[rng.below(cells.size)] }
      "{cell}"
    })
  })
}

// The plain version, which searches all of a sensor's readings for each cell of its row.
data PlainRow { first_hot: Int?, peak: Temperature?, text: Text }

fn frame_and_time(index: Int?) -> Text {
  if index is some(at) { "{at + 1},t{at + 1}" } else { "," }
}

fn plain_row(name: Str, readings: [Reading], warning: Temperature) -> PlainRow {
  working = readings.filter_map(reading => reading.temperature())
  (first_hot, peak) = (readings.find_where(reading => reading.is_over(warning)), working.max())
  ending = if not readings[readings.size - 1].has_failed() {
    "working"
  } else if working.last() is some(last) and last > warning {
    "burned_out"
  } else {
    "lost"
  }

  row: List<Text> = [
    name,
    frame_and_time(first_hot),
    "{readings.count(reading => reading.is_over(warning))}",
    if peak is some(value) { temperature.show(value) } else { "" },
    frame_and_time(if peak is some(value) { readings.find(:measured(value)) } else { none }),
    frame_and_time(readings.find_where(reading => reading.has_failed())),
    "{readings.count(reading => reading.has_failed())}",
    ending,
  ]

  PlainRow { first_hot, peak, text: row.join(",") + "\n" }
}

fn PlainRow.comes_before(self, other: PlainRow) -> Bool {
  if @first_hot != other.first_hot {
    mine = @first_hot else return false
    theirs = other.first_hot else return true
    return mine < theirs
  }

  mine = @peak else return false
  theirs = other.peak else return true
  mine > theirs
}

fn readings_of(columns: [Column]) -> List<List<Reading>> {
  columns.map(column => column.map(cell => temperature.parse_reading(cell)))
}

fn plain_table(columns: [Column], warning: Temperature) -> Text {
  var rows = List<PlainRow>()
  for sensor, readings in readings_of(columns) {
    row = plain_row("S{sensor}", readings, warning)
    rows.insert(rows.find_where(other => row.comes_before(other)) else rows.size, row)
  }

  rows.map(row => row.text).join("")
}

table Warning | degrees: Temperature {
  usual       | 60
  freezing    | 0
  least       | -273.15
  most        | 10_000
}

test "the table is the plain version's" (seed: u64, warning: Warning) {
  columns = any_columns(seed)
  expect summary.overview_rows(sensors_for(columns), overview_of(columns, warning.degrees))
    == plain_table(columns, warning.degrees)
}

test "the time of a peak isn't kept once there's a higher one" {
  whole = overview_of([List.filled_by(2000, row => "{row + 1}")], 60)
  expect whole.times.keys().sorted() == [61, 2000]
}

test "the frames that matter are those that a search of each frame finds" (
  seed: u64,
  warning: Warning,
) {
  columns = any_columns(seed)
  all = readings_of(columns)
  highest = all.flatten().filter_map(reading => reading.temperature()).max()
  var seen = Set<Text>(), expected = Set<Int>()
  for row in 0..columns[0].size {
    known = seen.size
    for sensor, readings in all {
      if readings[row].is_over(warning.degrees) { seen.add("{sensor} is hot") }
      if readings[row].has_failed() { seen.add("{sensor} has failed") }
      if readings[row] is :measured(value) and value == highest { seen.add("the highest peak") }
    }

    if seen.size > known { expected.add(row + 1) }
  }

  expect Set.of(overview_of(columns, warning.degrees).frames_that_matter()) == expected
}
