// Checks the log's rows, a batch of whole lines at a time, before anything is drawn. Each line is a
// row, so no damage to one can reach another.
import ../temperature { Temperature }
import ./cells
import ./header { Header }
import ./refusals { Refusal }
import ./second_header

// A mistake in the line that has this index in a batch.
pub data BadRow { index: Size, refusal: Refusal }

// What a batch holds. `missed` has the indexes of the lines that are left out as missed scans, in
// order.
pub data Contents { line_breaks: Size, frames: Size, missed: List<Size> }

// Fails with the batch's first mistake, if it has any.
pub fn check(header: Header, batch: [u8], skips_missed: Bool) -> Contents {
  claim if succeeds and not skips_missed { result.missed.is_empty() }

  // No row is left out that has a temperature to show, or a sensor to mark as hot.
  claim if succeeds {
    every index in result.missed { shows_nothing(header, line_in(batch, index)) }
  }

  // A second header never becomes a frame or a missed scan.
  claim if succeeds {
    every index in 0..batch.parts('\n').size {
      line = line_in(batch, index)
      line.is_empty() or not second_header.has_every_name(line, header.sensor_names)
    }
  }

  // Zero bytes may stand where rows were, so no stretch of them passes, wherever it is.
  claim if succeeds {
    every index in 0..batch.parts('\n').size { not line_in(batch, index).contains("\0\0") }
  }

  var frames: Size = 0, missed = List<Size>()
  line_breaks = cells.each_line(batch, (index, line) => {
    if refusal_of(header, line) is some(refusal) { fail BadRow { index, refusal } }
    if skips_missed and is_missed_scan(header, line) { missed.push(index) } else { frames += 1 }
  })

  Contents { line_breaks, frames, missed }
}

// Returns why this row gets the log refused, if it does. Users see the order of these tests, since
// a row with several faults is refused for the first. Its width is last, as any of the others may
// be why that's wrong.
inline fn refusal_of(header: Header, line: [u8]) -> Refusal? {
  claim if result is none {
    not line.contains("\0\0") and not second_header.has_every_name(line, header.sensor_names)
  }

  glance = cells.glance_at(line)
  if glance.may_have(0) and line.contains("\0\0") { return :zero_bytes }
  if second_header.is_found_in(line, glance.commas, header.sensor_names) { return :second_header }
  if glance.may_have('\r') and line.has('\r') { return :lone_cr }

  // With a cell too few or too many, readings could land on the wrong sensors.
  width = cells.count_in(line, glance)
  if width != header.width() { return :wrong_width(width, header.width()) }
  none
}

// Without its LF or CR LF.
spec fn line_in(batch: [u8], index: Int) -> [u8] {
  line = batch.parts('\n').get(index) else return []
  line.strip_suffix("\r") else line
}

spec fn shows_nothing_in(cell: [u8]) -> Bool {
  reading = temperature.parse_reading(cell)
  reading.has_failed() and every limit: Temperature { not reading.is_over(limit) }
}

spec fn shows_nothing(header: Header, line: [u8]) -> Bool {
  every column in header.columns { shows_nothing_in(cells.cell_at(line, column)) }
}

// Whether every sensor in this row has failed. One that's off the scale is also hot, and has to be
// marked, so it keeps its row. Most rows are settled by their first reading.
fn is_missed_scan(header: Header, line: [u8]) -> Bool {
  claim result == shows_nothing(header, line)

  var at: Size = 0
  for column, has_sensor in header.has_sensor {
    invariant at == cells.cell_start(line, column)
    invariant every earlier in 0..column {
      if header.has_sensor[earlier] { shows_nothing_in(cells.cell_at(line, earlier)) }
    }

    (cell, size) = cells.first_cell(line[at..])
    if has_sensor and temperature.parse_reading(cell.inside) is not :failed { return false }
    at += size + 1
  }

  true
}
