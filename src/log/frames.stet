// Reads rows of the log into frames, once they've been checked.
import ../temperature { Packed }
import ./cells
import ./header { Header }
import ./numbers

// The readings are in the order of the mesh's sensors. The time is only ever shown, so it's text.
pub data Frame { time: Text, readings: List<Packed> }

// Numbers the rows of a batch that `row_check.check` has accepted, from `first`, and calls `handle`
// with each one that `is_wanted`. The lines that it found `missed` get no number.
pub fn each_frame<E>(
  header: Header,
  batch: [u8],
  missed: [Size],
  first: Int,
  is_wanted: fn(Int) -> Bool,
  handle: fn(Int, Frame) fails E,
) {
  var frame = Frame { time: "", readings: List.filled(header.columns.size, Packed(0)) }
  var by_column = List.filled(header.width(), Packed(0))
  var number = first - 1, skipped: Size = 0
  _ = cells.each_line(batch, (index, line) => {
    if missed.get(skipped) == index {
      skipped += 1
      return
    }

    number += 1
    if not is_wanted(number) { return }
    if line.has('"') {
      _ = cells.each_cell(line, (column, cell) => {
        if column == 0 {
          frame.time = parse_time(cell.bytes())
        } else {
          by_column[column] = temperature.parse_reading(cell.inside).pack()
        }
      })
    } else {
      end = line.find_or_end(',')
      frame.time = parse_time(line[..end])
      numbers.read_all(line[end + 1..], edit by_column[1..])
    }

    for sensor, column in header.columns { frame.readings[sensor] = by_column[column] }
    handle(number, frame)
  })
}

fn parse_time(cell: [u8]) -> Text { cell.trim().utf8_lossy() }
