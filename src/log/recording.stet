// The table of readings: a column for the time, a column for each sensor, and a row for each frame.
// The header is CSV. After it each line is a row, so no damage to one can reach another. Rows are
// read in batches of whole lines. Each is checked first, and later read into frames.
import csv
import ../mesh { Sensor }
import ../mistake { Mistake }
import ../strict_csv
import ../temperature { Packed, Temperature }
import ./cells
import ./numbers
import ./second_header

// The readings are in the order of the mesh's sensors. The time is only ever shown, so it's text.
pub data Frame { time: Text, readings: List<Packed> }

// `columns` says which column each sensor is in, and `has_sensor` whether each column has one.
pub type Header {
  width: Size,
  sensor_names: Set<Text>,
  columns: List<Size>,
  has_sensor: List<Bool>,
  pub readonly ignored: List<Text>,
}
  claim every column in @columns { column < @has_sensor.size and @has_sensor[column] }
  claim every column, has_sensor in @has_sensor {
    if has_sensor { @columns.has(column) }
  }

// It takes a comma to tell, since garbled bytes can look like a byte-order mark.
pub fn is_utf_16(first_line: [u8]) -> Bool {
  first_line.be16(0) is some(0xfeff | 0xfffe) and first_line.contains("\0,")
}

const comma_or_quote = ascii_set(`,"`)
const line_ending = ascii_set("\r\n")

// Returns the offset past any byte-order mark and blank lines.
fn header_start(bytes: [u8]) -> Size {
  mark = "\u{feff}"
  bytes.skip(if bytes.starts_with(mark) { mark.size } else { 0 }, line_ending)
}

// Returns the size of the header, with any blank lines before it, if it ends within these first
// bytes of the table.
pub fn header_size(start: [u8]) -> Size? {
  var is_in_quotes = false
  for at in header_start(start)..start.size {
    byte = start[at]
    if byte == '\n' and not is_in_quotes { return at + 1 }
    if byte == '"' { is_in_quotes = not is_in_quotes }
  }

  none
}

// Reads the bytes that `header_size` measured, or else the whole table.
pub fn Header.parse(bytes: [u8], sensors: [Sensor]) -> Header {
  claim if succeeds { not bytes.contains("\0\0") }

  var header: (Int, List<Text>)? = none, damage = List<Mistake>()
  if bytes.find_bytes("\0\0") is some(at) {
    damage.push(Mistake { line: line_at(bytes, at), message: zero_bytes })
  }

  strict_csv.each_row(bytes.utf8_lossy(), (line, row) => header = (line, row)) catch mistake {
    damage.push(mistake)
  }

  start = header_start(bytes)
  if may_have_taken_rows(bytes[start..]) {
    damage.push(Mistake {
      line: line_at(bytes, start),
      message: "a quote may be open, since a cell of the header has a comma after a line break",
    })
  }

  // The names come last, since damage on any of the header's lines may be why one is missing.
  if damage.min_by(mistake => mistake.line) is some(first) { fail first }
  (line, row) = header else fail no_frames()
  parse_header(row, sensors, line)
}

const zero_bytes = "this line has zero bytes, so rows may have been lost"

fn line_at(bytes: [u8], offset: Size) -> Int { 1 + bytes[..offset].count(byte => byte == '\n') }

// Whether a quoted cell has a comma after a line break, as one does that a stray quote has opened
// and a row has closed. Quotes that make no cell are left to the reader of CSV.
fn may_have_taken_rows(header: [u8]) -> Bool {
  var at: Size = 0
  while at < header.size {
    if header[at] == '"' {
      size = cells.closed_size(header[at..]) else return false
      if header[at..at + size].cut('\n').1 is some(rest) and rest.has(',') { return true }
      at += size
    } else {
      at += header[at..].find_in(comma_or_quote) else return false
    }

    if header.get(at) != ',' { return false }
    at += 1
  }

  false
}

pub fn no_frames() -> Mistake {
  Mistake { line: 1, message: "expected a header, and then a row for each frame" }
}

fn parse_header(row: [Text], sensors: [Sensor], line: Int) -> Header {
  claim if succeeds {
    every name: Text {
      result.sensor_names.has(name) == sensors.any(sensor => sensor.name == name)
    }
  }

  sensor_names = Set.of(sensors.map(sensor => copy sensor.name))
  var found = Map<Text, Size>(), ignored = List<Text>()
  for column in 1..row.size {
    name = row[column].trim()
    if found.has(name) {
      fail Mistake { line, message: "sensor {name} has two columns" }
    }

    if sensor_names.has(name) {
      found[name] = column
    } else if not name.is_empty() {
      ignored.push(name)
    }
  }

  columns = sensors.map(sensor => {
    found.get(sensor.name)
      else fail Mistake { line, message: "sensor {sensor.name} has no column after the time" }
  })

  var has_sensor = List.filled(row.size, false)
  for column in columns { has_sensor[column] = true }
  Header { width: row.size, sensor_names, columns, has_sensor, ignored }
}

// A mistake in the line that has this index in a batch.
pub data BadRow { index: Size, message: Text }

// What a batch holds. `missed` has the indexes of the lines that are left out as missed scans, in
// order.
pub data Contents { line_breaks: Size, frames: Size, missed: List<Size> }

// Fails with the batch's first mistake, if it has any.
pub fn Header.check(self, batch: [u8], skips_missed: Bool) -> Contents {
  claim if succeeds and not skips_missed { result.missed.is_empty() }

  // No row is left out that has a temperature to show, or a sensor to mark as hot.
  claim if succeeds {
    every index in result.missed { @shows_nothing(line_in(batch, index)) }
  }

  // A second header never becomes a frame or a missed scan.
  claim if succeeds {
    every index in 0..batch.parts('\n').size {
      line = line_in(batch, index)
      line.is_empty() or not second_header.has_every_name(line, @sensor_names)
    }
  }

  // Zero bytes may stand where rows were, so no stretch of them passes, wherever it is.
  claim if succeeds {
    every index in 0..batch.parts('\n').size { not line_in(batch, index).contains("\0\0") }
  }

  var frames: Size = 0, missed = List<Size>()
  line_breaks = each_line(batch, (index, line) => {
    (commas, is_unusual) = count_commas(line)
    if is_unusual and line.contains("\0\0") { fail BadRow { index, message: zero_bytes } }
    if second_header.is_found_in(line, commas, @sensor_names) {
      fail BadRow { index, message: "this is a second header, so split the log here" }
    }

    if is_unusual and line.has('\r') {
      fail BadRow { index, message: "{csv.ErrorKind.bare_cr.message()}" }
    }

    // With a cell too few or too many, readings could land on the wrong sensors.
    width = if is_unusual and line.has('"') {
      cells.each_cell(line, (_, _) => {})
    } else {
      commas + 1
    }

    if width != @width {
      fail BadRow { index, message: "expected {@width} cells, as in the header, not {width}" }
    }

    if skips_missed and @is_missed_scan(line) { missed.push(index) } else { frames += 1 }
  })

  Contents { line_breaks, frames, missed }
}

// Without its LF or CR LF.
spec fn line_in(batch: [u8], index: Int) -> [u8] {
  line = batch.parts('\n').get(index) else return []
  line.strip_suffix("\r") else line
}

spec fn shows_nothing_in(cell: [u8]) -> Bool {
  reading = temperature.parse_reading(cell)
  reading.has_failed() and every limit: Temperature { not reading.is_over(limit) }
}

spec fn Header.shows_nothing(self, line: [u8]) -> Bool {
  every column in @columns { shows_nothing_in(cells.cell_at(line, column)) }
}

// Whether every sensor in this row has failed. One that's off the scale is also hot, and has to be
// marked, so it keeps its row. Most rows are settled by their first reading.
fn Header.is_missed_scan(self, line: [u8]) -> Bool {
  claim result == @shows_nothing(line)

  var at: Size = 0
  for column, has_sensor in @has_sensor {
    invariant at == cells.cell_start(line, column)
    invariant every earlier in 0..column {
      if @has_sensor[earlier] { shows_nothing_in(cells.cell_at(line, earlier)) }
    }

    (cell, size) = cells.first_cell(line[at..])
    if has_sensor and temperature.parse_reading(cell.inside) is not :failed { return false }
    at += size + 1
  }

  true
}

// Calls `handle` with each line that isn't blank, without its LF or CR LF, and with its index
// among all the lines. Returns the number of line breaks.
fn each_line<E>(batch: [u8], handle: fn(Size, [u8]) fails E) -> Size {
  var line_breaks: Size = 0
  for index, piece in batch.split('\n') {
    line = piece.strip_suffix("\r") else piece
    if not line.is_empty() { handle(index, line) }
    line_breaks = index
  }

  line_breaks
}

// Also returns whether there's any byte that might be a quote, a CR or a zero.
simd fn count_commas(line: [u8]) -> (Int, Bool) {
  claim result.0 == line.count(byte => byte == ',')
  claim if line.has(0) { result.1 }

  var commas = 0, least: u8 = 255
  for block in line.chunks(1 << 15) {
    invariant commas + _rest.remaining().flatten().count(byte => byte == ',')
      == line.count(byte => byte == ',')
    invariant if line.has(0) {
      least == 0 or any later in _rest.remaining() { later.has(0) }
    }

    spec had_zero = least == 0
    var in_block: u16 = 0
    for at, byte in block {
      invariant in_block == block[..at].count(earlier => earlier == ',')
      invariant if had_zero or block[..at].has(0) { least == 0 }

      in_block = in_block +% u16(Int(byte == ','))
      least = min(least, byte)
    }

    commas += in_block
  }

  (commas, least <= '"')
}

// Numbers the rows of a batch that `check` has accepted, from `first`, and calls `handle` with
// each one that `is_wanted`. The lines that it found `missed` get no number.
pub fn Header.each_frame<E>(
  self,
  batch: [u8],
  missed: [Size],
  first: Int,
  is_wanted: fn(Int) -> Bool,
  handle: fn(Int, Frame) fails E,
) {
  var frame = Frame { time: "", readings: List.filled(@columns.size, Packed(0)) }
  var by_column = List.filled(@width, Packed(0))
  var number = first - 1, skipped: Size = 0
  _ = each_line(batch, (index, line) => {
    if missed.get(skipped) == index {
      skipped += 1
      return
    }

    number += 1
    if not is_wanted(number) { return }
    if line.has('"') {
      _ = cells.each_cell(line, (column, cell) => {
        if column == 0 {
          frame.time = parse_time(cell.bytes())
        } else {
          by_column[column] = temperature.parse_reading(cell.inside).pack()
        }
      })
    } else {
      end = line.find_or_end(',')
      frame.time = parse_time(line[..end])
      numbers.read_all(line[end + 1..], edit by_column[1..])
    }

    for sensor, column in @columns { frame.readings[sensor] = by_column[column] }
    handle(number, frame)
  })
}

fn parse_time(cell: [u8]) -> Text { cell.trim().utf8_lossy() }
