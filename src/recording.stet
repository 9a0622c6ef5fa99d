// The table of readings: a column for the time, a column for each sensor, and a row for each frame.
// It's read in batches of whole rows. Each is checked first, and later read into frames.
import csv
import ./cells
import ./mesh { Sensor }
import ./table_file { Mistake }
import ./temperature { Packed, Temperature, is_packed }

// The readings are in the order of the mesh's sensors. The time is only ever shown, so it's text.
pub data Frame { time: Text, readings: List<Packed> }

// `columns` says which column each sensor is in.
pub type Header { width: Size, columns: List<Size>, pub readonly ignored: List<Text> }

// Checks a whole table, slowly, and fails with its first mistake.
pub fn check(text: Str, sensors: [Sensor]) -> Header {
  var header: Header? = none, has_frame = false
  table_file.each_row(text, (line, row) => {
    known = header else {
      header = parse_header(row, sensors, line)
      return
    }

    // With a cell too few or too many, readings could land on the wrong sensors.
    if row.size != known.width {
      fail Mistake {
        line,
        message: "expected {known.width} cells, as in the header, not {row.size}",
      }
    }

    has_frame = true
  })

  if header is some(known) and has_frame { return known }
  fail Mistake { line: 1, message: "expected a header, and then a row for each frame" }
}

// Returns none unless this line is a whole header.
pub fn Header.of_line(line: [u8], sensors: [Sensor]) -> Header? {
  rows = csv.rows(try line.utf8(), ',') catch _ { return none }
  parse_header(try rows.first(), sensors, 1) catch _ { return none }
}

fn parse_header(row: [Text], sensors: [Sensor], line: Int) -> Header {
  names = Set.of(sensors.map(sensor => copy sensor.name))
  var found = Map<Text, Size>(), ignored = List<Text>()
  for column in 1..row.size {
    name = row[column].trim()
    if found.has(name) {
      fail Mistake { line, message: "sensor {name} has two columns" }
    }

    if names.has(name) { found[name] = column } else if not name.is_empty() { ignored.push(name) }
  }

  columns = sensors.map(sensor => {
    found.get(sensor.name)
      else fail Mistake { line, message: "sensor {sensor.name} has no column after the time" }
  })

  Header { width: row.size, columns, ignored }
}

// How many rows a batch has, and whether they're just lines with commas, which are quicker to read.
pub data Rows { count: Size, are_bare: Bool }

// Returns none if the batch has a mistake, or ends inside quotes. A batch that isn't the first has
// to begin with the line break before it, or it could seem to have a byte-order mark.
pub fn Header.count_rows(self, batch: [u8]) -> Rows? {
  if count_bare_rows(batch, @width) is some(count) { return Rows { count, are_bare: true } }

  var count: Size = 0
  table_file.each_row(try batch.utf8(), (line, row) => {
    if row.size != @width { fail Mistake { line, message: "" } }
    count += 1
  }) catch _ {
    return none
  }

  Rows { count, are_bare: false }
}

// Calls `handle` with each line that isn't blank, without its LF or CR LF.
fn each_line<E>(batch: [u8], handle: fn([u8]) fails E) {
  var at: Size = 0
  while at < batch.size {
    end = at + batch[at..].find_or_end('\n')
    line = if end < batch.size and end > at and batch[end - 1] == '\r' {
      batch[at..end - 1]
    } else {
      batch[at..end]
    }

    if not line.is_empty() { handle(line) }
    at = end + 1
  }
}

fn count_bare_rows(batch: [u8], width: Size) -> Size? {
  var count: Size = 0, are_bare = true
  each_line(batch, line => {
    (commas, is_unusual) = count_commas(line)
    if commas != width - 1 { are_bare = false }
    if is_unusual and (line.has('"') or line.has('\r') or line.utf8() is none) { are_bare = false }
    count += 1
  })

  if are_bare { count } else { none }
}

// Also returns whether there's any byte that might be a quote, a CR or part of a wide character.
simd fn count_commas(line: [u8]) -> (Int, Bool) {
  var commas = 0, least: i8 = 127
  for block in line.chunks(1 << 15) {
    var in_block: u16 = 0
    for byte in block {
      in_block = in_block +% u16(Int(byte == ','))
      least = min(least, i8.wrap(byte))
    }

    commas += in_block
  }

  (commas, least <= '"')
}

// Calls `handle` with each row of a batch that `count_rows` has accepted. If the batch has the
// header, that comes out as a frame too.
pub fn Header.each_frame<E>(self, batch: [u8], rows: Rows, handle: fn(Frame) fails E) {
  var frame = Frame { time: "", readings: List.filled(@columns.size, Packed(0)) }
  if rows.are_bare {
    var by_column = List.filled(@width, Packed(0))
    each_line(batch, line => {
      end = line.find_or_end(',')
      frame.time = line[..end].trim().utf8() else panic("the batch was checked")
      cells.read_all(line[end + 1..], edit by_column[1..])
      for sensor, column in @columns { frame.readings[sensor] = by_column[column] }
      handle(frame)
    })
  } else {
    var reader = csv.reader(batch.utf8() else panic("the batch was checked"), ',')
    while reader.next() catch _ { panic("the batch was checked") } {
      frame.time = reader.row[0].trim()
      for sensor, column in @columns {
        frame.readings[sensor] = temperature.parse_reading(reader.row[column]).pack()
      }

      handle(frame)
    }
  }
}

pub data Hottest { sensor: Size, temperature: Temperature }

// How many sensors are over the limit, and how many have failed. `hottest` is the first of the
// working ones with the highest reading.
pub data Survey { hot: Int, failed: Int, has_off_scale: Bool, hottest: Hottest? }

spec fn is_hottest(hottest: Hottest?, readings: [Packed]) -> Bool {
  found = hottest else return every reading in readings { not temperature.is_measured(reading) }
  found.sensor < readings.size
    and readings[found.sensor] == found.temperature.units
    and every sensor, reading in readings {
      if temperature.is_measured(reading) {
        reading + Int(sensor < found.sensor) <= found.temperature.units
      }
    }
}

pub simd fn survey(readings: [Packed], limit: Temperature) -> Survey {
  claim result.hot == readings.count(reading => reading > limit.units)
  claim result.failed == readings.count(reading => not temperature.is_measured(reading))
  claim if every reading in readings { is_packed(reading) } {
    result.has_off_scale == readings.has(temperature.packed_off_scale)
      and is_hottest(result.hottest, readings)
  }

  units = i32(limit.units)
  var hot = 0, failed = 0, highest = temperature.packed_failed, highest_working = highest
  for at, reading in readings {
    invariant every earlier in readings[..at] {
      earlier <= highest and (earlier <= highest_working or not temperature.is_measured(earlier))
    }

    invariant highest == temperature.packed_failed or readings[..at].has(highest)
    invariant highest_working == temperature.packed_failed
      or temperature.is_measured(highest_working)

    is_working = temperature.is_measured(reading)
    hot += Int(reading > units)
    failed += Int(not is_working)
    highest = max(highest, reading)
    highest_working =
      max(highest_working, if is_working { reading } else { temperature.packed_failed })
  }

  hottest = temperature.unpack(highest_working).temperature().map(found => {
    Hottest { sensor: readings.find(highest_working) else panic("it was read"), temperature: found }
  })

  Survey { hot, failed, has_off_scale: highest == temperature.packed_off_scale, hottest }
}
