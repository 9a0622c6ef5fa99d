// Lays the marks over a strip of runs. Few marks change from one frame to the next, so each strip's
// are kept as runs, and are only drawn again when one of its sensors has changed.
import masks
import ./canvas { Spot }
import ./ink
import ./map_runs { Rows, Sheet }
import ./marks { MarkRow, diameter, radius }
import ./model { Pixel }
import ./runs { Run, are_sorted, ink_at, ink_of, lanes, position_of, strip_rows }
import ./temperature { Packed, Temperature }

part proofs/covering, proofs/marking

// No other run has this ink or a mark's, so the two lists never have the same run until their end.
pub const clear: u8 = 255

// The sensors whose marks reach into one strip, and those marks as runs, with `clear` between them.
data Strip { sensors: List<u32> = [], marks: List<Run> = [], is_stale: Bool = false }

// Strip n has `strip_rows` rows of the sheet, from row `1 + n * strip_rows`. `shown` says which
// marks each sensor had in the last frame, and `wanted` is room to work that out for the next.
pub type MarkRuns { sheet: Sheet, strips: List<Strip>, shown: List<u8>, wanted: List<u8> }

// The rule for the marks, where `color` is `clear` if there's none. A sensor over the warning has
// its whole ring, and no pixel is covered unless it's near a sensor that's over it or has failed.
pub spec fn is_marked_right(
  color: Int,
  pixel: Pixel,
  spots: [Spot],
  readings: [Packed],
  warning: Temperature,
) -> Bool {
  spots.size == readings.size
    and (every n, spot in spots {
      if readings[n] > warning.units and is_on_ring(pixel, spot) { color == ink.black }
    })
    and (color == clear
      or ((color == ink.black or color == ink.white) and any n, spot in spots {
        (readings[n] > warning.units or not temperature.is_measured(readings[n]))
          and is_near(pixel, spot)
      }))
}

pub spec fn is_on_ring(pixel: Pixel, spot: Spot) -> Bool {
  opaque

  (x, y) = (pixel.column - spot.column, pixel.row - spot.row)
  38 <= x * x + y * y < 73
}

pub spec fn is_near(pixel: Pixel, spot: Spot) -> Bool {
  (pixel.column - spot.column).abs() <= radius and (pixel.row - spot.row).abs() <= radius
}

pub fn MarkRuns.new(sheet: Sheet, spots: [Spot]) -> MarkRuns {
  proved require have_room(spots, sheet)
  claim result.is_for(sheet, spots)

  var strips = List.filled((sheet.rows - 2).ceil_div(strip_rows), Strip {})
  for sensor, spot in spots {
    (first, end) = strips_near(sheet, spot)
    for number in first..end { strips[number].sensors.push(u32(sensor)) }
  }

  MarkRuns {
    sheet,
    strips,
    shown: List.filled(spots.size, u8(0)),
    wanted: List.filled(spots.size, u8(0)),
  }
}

// The first strip that a sensor's marks reach into, and the one after the last.
inline fn strips_near(sheet: Sheet, spot: Spot) -> (Size, Size) {
  claim if has_room(spot, sheet) {
    every n in 0..sheet.rows {
      if reaches(spot, sheet, n) { result.0 <= n < result.1 }
    }
  }

  row = sheet.top + spot.row - 1
  ((row - radius) / strip_rows, (row + radius) / strip_rows + 1)
}

// Begins a frame.
pub fn MarkRuns.update(edit self, spots: [Spot], readings: [Packed], warning: Temperature) {
  proved require @is_for(@sheet, spots)
  claim @is_for(old @sheet, spots) and @is_showing(readings, warning)

  find_wanted(readings, i32(warning.units), edit @wanted)
  if @wanted == @shown { return }
  spec strips = @strips
  for sensor, spot in spots {
    if @wanted[sensor] == @shown[sensor] { continue }
    (first, end) = strips_near(@sheet, spot)
    for number in first..end {
      invariant are_alike(@strips, strips)
        and are_stale(@strips, @sheet, spots, @shown, @wanted, sensor)

      @strips[number].is_stale = true
    }
  }

  prove every n, strip in @strips {
    strip.is_stale or has_marks(strip.marks, strip_of(@sheet, n), spots, @wanted)
  } by {
    marks_still_hold(strip.marks, @sheet, n, spots, @shown, @wanted)
  }

  swap(edit @wanted, edit @shown)
  for number in 0..@strips.size {
    invariant every n, strip in @strips {
      (n >= number and strip.is_stale) or has_marks(strip.marks, strip_of(@sheet, n), spots, @shown)
    }

    if not @strips[number].is_stale { continue }
    @strips[number].marks = draw_strip(@sheet, number, @strips[number].sensors, spots, @shown)
    @strips[number].is_stale = false
  }
}

const wants_ring: u8 = 1
const wants_cross: u8 = 2

simd fn find_wanted(readings: [Packed], warning: Packed, edit wanted: [u8]) {
  require wanted.size == readings.size
  claim every n, reading in readings { wanted[n] == marks_for(reading, warning) }

  for at, reading in readings {
    wanted[at] = (if reading > warning { wants_ring } else { 0 })
      | (if temperature.is_measured(reading) { 0 } else { wants_cross })
  }
}

// Draws the crosses and then the rings, so that nothing covers a ring. Each has its halos first, so
// that marks that are close together don't erase each other.
fn draw_strip(sheet: Sheet, number: Size, sensors: [u32], spots: [Spot], shown: [u8]) -> List<Run> {
  spec rows = strip_of(sheet, number)
  proved require have_room(spots, sheet),
    shown.size == spots.size,
    lists_all(sensors, sheet, number, spots, spots.size)
  claim has_marks(result, rows, spots, shown)

  marked = sensors.filter(sensor => shown[sensor] != 0)
  if marked.is_empty() { return [] }

  first_row = 1 + number * strip_rows
  end_row = min(first_row + strip_rows, sheet.rows - 1)
  size = (end_row - first_row) * sheet.row_length
  area = Area { sheet, first_row, end_row, sensors: marked, spots, shown }
  var bits = Bits(size)
  area.stamp(wants_cross, cross_rows, false, edit bits)
  area.stamp(wants_cross, cross_rows, true, edit bits)
  area.stamp(wants_ring, ring_rows, false, edit bits)
  area.stamp(wants_ring, ring_rows, true, edit bits)

  var found = bits.to_runs()
  if position_of(found[found.size - 1]) >= size {
    panic("there's paper to the right of every mark")
  }

  spec starts = found
  found.grow_by(1 + lanes, runs.run(size, 0))
  proof area.bits_are_marks(number, bits, starts, found)
  copy found[..]
}

// The rows of one strip, and its sensors that have marks.
data Area {
  sheet: Sheet,
  first_row: Size,
  end_row: Size,
  sensors: [u32],
  spots: [Spot],
  shown: [u8],
}

// Paints the halo or the core of each sensor that has this mark.
inline fn Area.stamp(self, mark: u8, shape: [MarkRow; diameter], is_core: Bool, edit bits: Bits) {
  proved require have_room(@spots, @sheet), @shown.size == @spots.size, @is_only_near_marks(bits)
  proved require @rows().size() < 1 << 60
  proved require every row in shape { row.halo < 1 << diameter and row.core < 1 << diameter }
  claim @is_only_near_marks(bits) and bits.covered.size == old bits.covered.size
  claim if is_core {
    every sensor in @sensors { @has_core(bits, sensor, mark, shape, diameter) }
  }

  for done, sensor in @sensors {
    invariant if is_core {
      every n in 0..done { @has_core(bits, @sensors[n], mark, shape, diameter) }
    }

    if @shown[sensor] & mark == 0 { continue }
    top = @sheet.top + @spots[sensor].row - radius - @first_row
    left = @sheet.left + @spots[sensor].column - radius
    for row in max(top, 0)..min(top + shape.size, @end_row - @first_row) {
      invariant if is_core { @has_core(bits, sensor, mark, shape, row - top) }
      invariant if is_core {
        every n in 0..done { @has_core(bits, @sensors[n], mark, shape, diameter) }
      }

      pixels = if is_core { shape[row - top].core } else { shape[row - top].halo }
      spec before = bits
      bits.paint(row * @sheet.row_length + left, pixels, is_core)
      proof @row_is_painted(before, bits, sensor, mark, shape, row - top, pixels, is_core)
    }
  }
}

const cross_rows = marks.Mark.cross.rows()
const ring_rows = marks.Mark.ring.rows()

// Two bits for each pixel of a strip, which say whether it's covered by a mark, and whether black.
data Bits { covered: List<u8>, black: List<u8> }

// Bits are painted and read 8 bytes at a time. This leaves room to paint from the last pixel, and
// for a whole word past it, so that `to_runs` sees every mark end.
const spare_bytes = 16

fn Bits.new(size: Size) -> Bits {
  claim result.covered.size == size / 8 + spare_bytes
    and every position: Int { result.ink_at(position) == clear }

  Bits {
    covered: List.filled(size / 8 + spare_bytes, u8(0)),
    black: List.filled(size / 8 + spare_bytes, u8(0)),
  }
}

inline fn Bits.paint(edit self, position: Size, row: u32, is_core: Bool) {
  claim @covered.size == old @covered.size and @is_painted(old self, position, row, is_core)

  (at, pixels) = (position / 8, u64(row) << (position % 8))
  (covered, black) = (@covered.load_le64(at), @black.load_le64(at))
  (now_covered, now_black) =
    (covered | pixels, if is_core { black | pixels } else { black & ~pixels })
  @covered.store_le64(at, now_covered)
  @black.store_le64(at, now_black)
  proof word_is_stored(old @covered, @covered, at, now_covered)
  proof word_is_stored(old @black, @black, at, now_black)
  proof pixels_are_painted(covered, black, row, position % 8, is_core)
}

// A run starts wherever either bit differs from the pixel before. Only a covered pixel is ever
// black, so the sum of its two bits tells the three inks apart.
simd fn Bits.to_runs(self) -> List<Run> {
  claim @is_listed(result, 64 * (@covered.size / 8))

  var found = [runs.run(0, clear)].list(), last_covered: u64 = 0, last_black: u64 = 0
  proof @nothing_is_listed(found)
  for word in 0..@covered.size / 8 {
    (covered, black) = (@covered.load_le64(8 * word), @black.load_le64(8 * word))
    var changes =
      (covered ^ ((covered <<% 1) | last_covered)) | (black ^ ((black <<% 1) | last_black))
    proof @changes_are_found(word, covered, black, last_covered, last_black, changes)
    (last_covered, last_black) = (covered >> 63, black >> 63)
    spec var done = 0
    while changes != 0 {
      bit = masks.first_set_bit(changes)
      proof @skip_to_change(found, changes, word, done, bit)
      changes = masks.clear_first_set_bit(changes)
      color = [clear, ink.white, ink.black][((covered >> bit) & 1) + ((black >> bit) & 1)]
      run = runs.run(64 * word + bit, color)
      proof @list_change(found, run, 64 * word + bit)
      found.push(run)
      spec done = bit + 1
    }

    proof @skip_to_change(found, changes, word, done, 64)
  }

  found
}

// Returns a strip's marks, with their end and spare items, or nothing if it has none.
pub fn MarkRuns.of_strip(self, number: Size) -> [Run] {
  claim number < @strip_count() and result == @marks_of(number)

  @strips[number].marks
}

// Puts the marks over `count` runs, and returns how many runs that makes in `out`, not counting
// their end. It copies from each list in turn, up to the next run of the other.
pub simd fn cover(found: [Run], count: Size, over: [Run], edit out: [Run]) -> Size {
  require out.size >= count + over.size + lanes,
    found[count] == over[over.size - 1],
    over.size > lanes + 1
  spec pixels = Int(position_of(found[count]))
  spec marks = over[..over.size - lanes]
  spec can_merge =
    runs.fill(found[..=count], pixels) and runs.fill(marks, pixels) and ink_of(over[0]) == clear
  claim result < out.size
  claim if can_merge {
    runs.fill(out[..=result], pixels)
      and are_overlaid(out[..result], found[..count], marks[..marks.size - 1])
  }

  over_count = over.size - 1 - lanes
  var at: Size = 0, over_at: Size = 1, size: Size = 0
  while at + over_at < count + over_count {
    invariant if can_merge { are_merged(out[..size], found[..=count], at, marks, over_at) }

    spec before = out[..size]
    copied =
      copy_before(found[at..at + lanes], over[over_at], i32(clear), edit out[size..size + lanes])
    prove every k in 0..lanes { out[size + k] == found[at + k] }
    is_clear = ink_of(over[over_at - 1]) == clear
    proof if can_merge {
      merge_runs(before, found[..=count], at, marks, over_at, copied)
    }

    at += copied
    size += if is_clear { copied } else { 0 }

    beneath = found[at - 1] & 255
    marks_copied =
      copy_before(over[over_at..over_at + lanes], found[at], beneath, edit out[size..size + lanes])
    proof if can_merge {
      merge_marks(
        out[..size + marks_copied],
        size,
        found[..=count],
        at,
        marks,
        over_at,
        marks_copied,
      )
    }

    over_at += marks_copied
    size += marks_copied
  }

  out[size] = found[count]
  size
}

// Copies a block, and returns how many of its runs come before the first that reaches `limit`. The
// clear ones get the ink `beneath`.
inline fn copy_before(block: [Run], limit: Run, beneath: i32, edit out: [Run]) -> Size {
  require block.size == lanes, out.size == lanes
  claim result <= lanes and every k in 0..result { block[k] < limit }
  claim every k in 0..lanes { out[k] == showing(block[k], beneath) }

  var past: u32 = 1 << lanes
  for k in 0..lanes {
    invariant has_bit32(past, lanes) and every done in 0..k {
      if block[done] >= limit { has_bit32(past, done) }
    }

    past |= if block[k] >= limit { u32(1) <<% k } else { 0 }
  }

  for k in 0..lanes { out[k] = showing(block[k], beneath) }
  masks.first_set_bit(u64(past))
}

inline fn showing(run: Run, beneath: i32) -> Run {
  if run & 255 == i32(clear) { (run & ~255) | beneath } else { run }
}
