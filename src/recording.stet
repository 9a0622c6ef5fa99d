// The table of readings: a column for the time, a column for each sensor, and a row for each frame.
import ./mesh { Sensor }
import ./table_file { Mistake }
import ./temperature { Reading, Temperature }

// The readings are in the order of the mesh's sensors. The time is only ever shown, so it's text.
pub data Frame { time: Text, readings: List<Reading> }

pub data Recording { frames: List<Frame>, ignored_columns: List<Text> }

// Which column each sensor is in.
type Header { width: Size, columns: List<Size>, ignored: List<Text> }

pub fn parse(text: Str, sensors: [Sensor]) -> Recording {
  var header: Header? = none, frames = List<Frame>()
  table_file.each_row(text, (line, cells) => {
    if header is some(known) {
      frames.push(known.parse_frame(cells, line))
    } else {
      header = parse_header(cells, sensors, line)
    }
  })

  if header is some(known) and not frames.is_empty() {
    return Recording { frames, ignored_columns: known.ignored }
  }

  fail Mistake { line: 1, message: "expected a header, and then a row for each frame" }
}

fn parse_header(cells: [Text], sensors: [Sensor], line: Int) -> Header {
  names = Set.of(sensors.map(sensor => copy sensor.name))
  var found = Map<Text, Size>(), ignored = List<Text>()
  for column in 1..cells.size {
    name = cells[column].trim()
    if found.has(name) {
      fail Mistake { line, message: "sensor {name} has two columns" }
    }

    if names.has(name) { found[name] = column } else if not name.is_empty() { ignored.push(name) }
  }

  columns = sensors.map(sensor => {
    found.get(sensor.name)
      else fail Mistake { line, message: "sensor {sensor.name} has no column after the time" }
  })

  Header { width: cells.size, columns, ignored }
}

fn Header.parse_frame(self, cells: [Text], line: Int) -> Frame {
  // With a cell too few or too many, readings could land on the wrong sensors.
  if cells.size != @width {
    fail Mistake { line, message: "expected {@width} cells, as in the header, not {cells.size}" }
  }

  Frame {
    time: cells[0].trim(),
    readings: @columns.map(column => temperature.parse_reading(cells[column])),
  }
}

pub data Hottest { sensor: Size, temperature: Temperature }

// Returns the first of the working sensors with the highest reading.
pub fn Frame.hottest(self) -> Hottest? {
  var hottest: Hottest? = none
  for sensor, reading in @readings {
    :measured(temperature) = reading else continue
    if hottest is some(best) and best.temperature >= temperature { continue }
    hottest = Hottest { sensor, temperature }
  }

  hottest
}

pub fn Frame.count_over(self, limit: Temperature) -> Int {
  @readings.count(reading => reading.is_over(limit))
}

pub fn Frame.count_failed(self) -> Int { @readings.count(reading => reading.has_failed()) }
