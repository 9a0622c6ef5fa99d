// Lays the marks over a strip of runs. Few marks change from one frame to the next, so each strip's
// are kept as runs, and are only drawn again when one of its sensors has changed.
import masks
import ./canvas { Spot }
import ./ink
import ./map_runs { Sheet }
import ./marks { MarkRow, radius }
import ./runs { Run, are_sorted, ink_at, ink_of, lanes, position_of, strip_rows }
import ./temperature { Packed, Temperature }

part proofs/covering

// No other run has this ink or a mark's, so the two lists never have the same run until their end.
pub const clear: u8 = 255

// The sensors whose marks reach into one strip, and those marks as runs, with `clear` between them.
data Strip { sensors: List<u32> = [], marks: List<Run> = [], is_stale: Bool = false }

// Strip n has `strip_rows` rows of the sheet, from row `1 + n * strip_rows`. `shown` says which
// marks each sensor had in the last frame, and `wanted` is room to work that out for the next.
pub type MarkRuns { sheet: Sheet, strips: List<Strip>, shown: List<u8>, wanted: List<u8> }

pub fn MarkRuns.new(sheet: Sheet, spots: [Spot]) -> MarkRuns {
  var made = MarkRuns {
    sheet,
    strips: List.filled((sheet.rows - 2).ceil_div(strip_rows), Strip {}),
    shown: List.filled(spots.size, u8(0)),
    wanted: List.filled(spots.size, u8(0)),
  }

  for sensor, spot in spots {
    for edit strip in made.strips_near(spot) { strip.sensors.push(u32(sensor)) }
  }

  made
}

fn MarkRuns.strips_near(self, spot: Spot) -> edit [Strip] {
  row = @sheet.top + spot.row - 1
  @strips[(row - radius) / strip_rows..=(row + radius) / strip_rows]
}

// Begins a frame.
pub fn MarkRuns.update(edit self, spots: [Spot], readings: [Packed], warning: Temperature) {
  find_wanted(readings, i32(warning.units), edit @wanted)
  if @wanted == @shown { return }
  for sensor, spot in spots {
    if @wanted[sensor] == @shown[sensor] { continue }
    for edit strip in @strips_near(spot) { strip.is_stale = true }
  }

  swap(edit @wanted, edit @shown)
  for number in 0..@strips.size {
    if @strips[number].is_stale { @redraw(number, spots) }
  }
}

const wants_ring: u8 = 1
const wants_cross: u8 = 2

simd fn find_wanted(readings: [Packed], warning: Packed, edit wanted: [u8]) {
  require wanted.size == readings.size

  for at, reading in readings {
    wanted[at] = (if reading > warning { wants_ring } else { 0 })
      | (if temperature.is_measured(reading) { 0 } else { wants_cross })
  }
}

// Draws as `marks.draw_all` does: the crosses and then the rings, each with its halos first.
fn MarkRuns.redraw(edit self, number: Size, spots: [Spot]) {
  edit strip = @strips[number]
  strip.is_stale = false
  strip.marks = []
  marked = strip.sensors.filter(sensor => @shown[sensor] != 0)
  if marked.is_empty() { return }

  first_row = 1 + number * strip_rows
  rows = min(strip_rows, @sheet.rows - 1 - first_row)
  size = rows * @sheet.row_length
  var bits = Bits(size)
  for (wanted, shape) in [(wants_cross, cross_rows), (wants_ring, ring_rows)] {
    for is_core in [false, true] {
      for sensor in marked {
        if @shown[sensor] & wanted == 0 { continue }
        top = @sheet.top + spots[sensor].row - radius - first_row
        left = @sheet.left + spots[sensor].column - radius
        for row in max(top, 0)..min(top + shape.size, rows) {
          bits.paint(row * @sheet.row_length + left, shape[row - top], is_core)
        }
      }
    }
  }

  var found = [runs.run(0, clear)].list()
  bits.add_runs(edit found)
  found.grow_by(1 + lanes, runs.run(size, 0))
  strip.marks = copy found[..]
}

const cross_rows = marks.Mark.cross.rows()
const ring_rows = marks.Mark.ring.rows()

// Two bits for each pixel of a strip, which say whether it's covered by a mark, and whether black.
data Bits { covered: List<u8>, black: List<u8> }

fn Bits.new(size: Size) -> Bits {
  Bits { covered: List.filled(size / 8 + 16, u8(0)), black: List.filled(size / 8 + 16, u8(0)) }
}

inline fn Bits.paint(edit self, position: Size, row: MarkRow, is_core: Bool) {
  (at, pixels) = (position / 8, u64(if is_core { row.core } else { row.halo }) << (position % 8))
  black = @black.load_le64(at)
  @covered.store_le64(at, @covered.load_le64(at) | pixels)
  @black.store_le64(at, if is_core { black | pixels } else { black & ~pixels })
}

simd fn Bits.add_runs(self, edit found: List<Run>) {
  var last_covered: u64 = 0, last_black: u64 = 0
  for at in 0..@covered.size - 7 by 8 {
    (covered, black) = (@covered.load_le64(at), @black.load_le64(at))
    var changes =
      (covered ^ ((covered <<% 1) | last_covered)) | (black ^ ((black <<% 1) | last_black))
    (last_covered, last_black) = (covered >> 63, black >> 63)
    while changes != 0 {
      bit = masks.first_set_bit(changes)
      changes = masks.clear_first_set_bit(changes)
      color = [clear, ink.white, ink.black][((covered >> bit) & 1) + ((black >> bit) & 1)]
      found.push(runs.run(8 * at + bit, color))
    }
  }
}

// Returns a strip's marks, with their end and spare items, or nothing if it has none.
pub fn MarkRuns.of_strip(self, number: Size) -> [Run] { @strips[number].marks }

// Puts the marks over `count` runs, and returns how many runs that makes in `out`, not counting
// their end. It copies from each list in turn, up to the next run of the other.
pub simd fn cover(found: [Run], count: Size, over: [Run], edit out: [Run]) -> Size {
  require out.size >= count + over.size + lanes,
    found[count] == over[over.size - 1],
    over.size > lanes + 1
  spec pixels = Int(position_of(found[count]))
  spec marks = over[..over.size - lanes]
  spec can_merge =
    runs.fill(found[..=count], pixels) and runs.fill(marks, pixels) and ink_of(over[0]) == clear
  claim result < out.size
  claim if can_merge {
    runs.fill(out[..=result], pixels)
      and are_overlaid(out[..result], found[..count], marks[..marks.size - 1])
  }

  over_count = over.size - 1 - lanes
  var at: Size = 0, over_at: Size = 1, size: Size = 0
  proof if can_merge { nothing_is_merged(found[..=count], marks) }
  while at + over_at < count + over_count {
    invariant if can_merge { are_merged(out[..size], found[..=count], at, marks, over_at) }
    invariant size <= out.size

    spec before = out[..size]
    copied =
      copy_before(found[at..at + lanes], over[over_at], i32(clear), edit out[size..size + lanes])
    prove every k in 0..lanes { out[size + k] == found[at + k] } by { showing_clear(found[at + k]) }
    is_clear = ink_of(over[over_at - 1]) == clear
    proof if can_merge {
      merge_bounds(before, found[..=count], at, marks, over_at)
      prove at + copied <= count
      merge_runs(before, found[..=count], at, marks, over_at, copied)
      prove out[..size + copied] == before + found[..=count][at..at + copied]
        and out[..size] == before
    }

    at += copied
    size += if is_clear { copied } else { 0 }

    spec between = out[..size]
    beneath = found[at - 1] & 255
    marks_copied =
      copy_before(over[over_at..over_at + lanes], found[at], beneath, edit out[size..size + lanes])
    proof if can_merge {
      merge_bounds(between, found[..=count], at, marks, over_at)
      prove over_at + marks_copied <= over_count
      prove out[..size] == between
      merge_marks(
        out[..size + marks_copied],
        size,
        found[..=count],
        at,
        marks,
        over_at,
        marks_copied,
      )
    }

    over_at += marks_copied
    size += marks_copied
  }

  spec merged = out[..size]
  out[size] = found[count]
  proof if can_merge {
    merge_bounds(merged, found[..=count], at, marks, over_at)
    all_are_merged(merged, found[..=count], marks)
    prove out[..=size] == merged + [found[count]]
      and out[..size] == merged
      and found[..=count][..count] == found[..count]
  }

  size
}

// Copies a block, and returns how many of its runs come before the first that reaches `limit`. The
// clear ones get the ink `beneath`.
inline fn copy_before(block: [Run], limit: Run, beneath: i32, edit out: [Run]) -> Size {
  require block.size == lanes, out.size == lanes
  claim result <= lanes and every k in 0..result { block[k] < limit }
  claim every k in 0..lanes { out[k] == showing(block[k], beneath) }

  var past: u32 = 1 << lanes
  for k in 0..lanes {
    invariant has_bit32(past, lanes) and every done in 0..k {
      if block[done] >= limit { has_bit32(past, done) }
    }

    proof set_bit_if32(past, k, block[k] >= limit)
    past |= if block[k] >= limit { u32(1) <<% k } else { 0 }
  }

  for k in 0..lanes { out[k] = showing(block[k], beneath) }
  masks.first_set_bit(u64(past))
}

inline fn showing(run: Run, beneath: i32) -> Run {
  if run & 255 == i32(clear) { (run & ~255) | beneath } else { run }
}
