// Lays the marks over a strip of runs. Few marks change from one frame to the next, so each strip's
// are kept as runs, and are only drawn again when one of its sensors has changed.
import masks
import ./canvas { Canvas, Spot }
import ./map_runs { Sheet }
import ./marks { radius }
import ./runs { Run, lanes }
import ./temperature { Packed, Temperature }

// No other run has this ink or a mark's, so the two lists never have the same run until their end.
const clear: u8 = 255

// The sensors whose marks reach into one strip, and those marks as runs, with `clear` between them.
data Strip { sensors: List<u32> = [], marks: List<Run> = [], is_stale: Bool = false }

// Strip n has `strip_rows` rows of the sheet, from row `1 + n * strip_rows`. `shown` says which
// marks each sensor had in the last frame, and `wanted` is room to work that out for the next.
pub type MarkRuns {
  sheet: Sheet,
  strip_rows: Size,
  strips: List<Strip>,
  shown: List<u8>,
  wanted: List<u8>,
}

pub fn MarkRuns.new(sheet: Sheet, strip_rows: Size, spots: [Spot]) -> MarkRuns {
  var made = MarkRuns {
    sheet,
    strip_rows,
    strips: List.filled((sheet.rows - 2).ceil_div(strip_rows), Strip {}),
    shown: List.filled(spots.size, u8(0)),
    wanted: List.filled(spots.size, u8(0)),
  }

  for sensor, spot in spots {
    for edit strip in made.strips_near(spot) { strip.sensors.push(u32(sensor)) }
  }

  made
}

fn MarkRuns.strips_near(self, spot: Spot) -> edit [Strip] {
  row = @sheet.top + spot.row - 1
  @strips[(row - radius) / @strip_rows..=(row + radius) / @strip_rows]
}

// Begins a frame.
pub fn MarkRuns.update(edit self, spots: [Spot], readings: [Packed], warning: Temperature) {
  find_wanted(readings, i32(warning.units), edit @wanted)
  if @wanted == @shown { return }
  for sensor, spot in spots {
    if @wanted[sensor] == @shown[sensor] { continue }
    for edit strip in @strips_near(spot) { strip.is_stale = true }
  }

  swap(edit @wanted, edit @shown)
  for number in 0..@strips.size {
    if @strips[number].is_stale { @redraw(number, spots, readings, warning) }
  }
}

simd fn find_wanted(readings: [Packed], warning: Packed, edit wanted: [u8]) {
  require wanted.size == readings.size

  for at, reading in readings {
    wanted[at] = u8(Int(reading > warning) + 2 * Int(not temperature.is_measured(reading)))
  }
}

fn MarkRuns.redraw(
  edit self,
  number: Size,
  spots: [Spot],
  readings: [Packed],
  warning: Temperature,
) {
  marked = @strips[number].sensors.filter(sensor => @shown[sensor] != 0)
  edit strip = @strips[number]
  strip.is_stale = false
  strip.marks.clear()
  if marked.is_empty() { return }

  // The canvas has room above and below the strip for the whole of each mark.
  first_row = 1 + number * @strip_rows
  var picture = Canvas(@sheet.row_length, @strip_rows + 4 * radius, clear)
  marks.draw_all(
    edit picture,
    Spot { column: @sheet.left, row: radius },
    marked.map(sensor => Spot {
      ..spots[sensor],
      row: @sheet.top + spots[sensor].row + radius - first_row,
    }),
    marked.map(sensor => temperature.unpack(readings[sensor])),
    warning,
  )

  rows = min(@strip_rows, @sheet.rows - 1 - first_row)
  (start, size) = (2 * radius * @sheet.row_length, rows * @sheet.row_length)
  runs.add_pixels(edit strip.marks, picture.pixels[start..start + size], 0)
  strip.marks.grow_by(1 + lanes, runs.run(size, 0))
}

// Returns a strip's marks, with their end and spare items, or nothing if it has none.
pub fn MarkRuns.of_strip(self, number: Size) -> [Run] { @strips[number].marks }

// Puts the marks over `count` runs, and returns how many runs that makes in `out`, not counting
// their end. It copies from each list in turn, up to the next run of the other.
pub simd fn cover(found: [Run], count: Size, over: [Run], edit out: [Run]) -> Size {
  require out.size >= count + over.size + lanes, found[count] == over[over.size - 1]

  over_count = over.size - 1 - lanes
  var at: Size = 0, over_at: Size = 1, size: Size = 0
  while at + over_at < count + over_count {
    copied =
      copy_before(found[at..at + lanes], over[over_at], next => next, edit out[size..size + lanes])
    at += copied
    size += if runs.ink_of(over[over_at - 1]) == clear { copied } else { 0 }

    beneath = found[at - 1] & 255
    marks_copied = copy_before(
      over[over_at..over_at + lanes],
      found[at],
      next => if next & 255 == i32(clear) { (next & ~255) | beneath } else { next },
      edit out[size..size + lanes],
    )
    over_at += marks_copied
    size += marks_copied
  }

  out[size] = found[count]
  size
}

// Copies a block, and returns how many of its runs come before the first that reaches `limit`.
inline fn copy_before(block: [Run], limit: Run, change: fn(Run) -> Run, edit out: [Run]) -> Size {
  require block.size == lanes, out.size == lanes

  var past: u32 = 1 << lanes
  for k in 0..lanes {
    past |= if block[k] >= limit { u32(1) << k } else { 0 }
  }

  for k in 0..lanes { out[k] = change(block[k]) }
  masks.first_set_bit(u64(past))
}
