// Why each strip's runs have the marks that the readings call for, whatever frames came before.
part of mark_runs

spec fn has_room(spot: Spot, sheet: Sheet) -> Bool {
  radius <= sheet.left + spot.column < sheet.row_length - radius
    and radius + 1 <= sheet.top + spot.row < sheet.rows - 1 - radius
}

pub spec fn have_room(spots: [Spot], sheet: Sheet) -> Bool {
  every spot in spots { has_room(spot, sheet) }
}

pub spec fn strip_of(sheet: Sheet, number: Int) -> Rows {
  Rows {
    sheet,
    first: 1 + number * strip_rows,
    end: min(1 + (number + 1) * strip_rows, sheet.rows - 1),
  }
}

spec fn reaches(spot: Spot, sheet: Sheet, number: Int) -> Bool {
  rows = strip_of(sheet, number)
  rows.first - radius <= sheet.top + spot.row < rows.end + radius and rows.first < rows.end
}

spec fn marks_for(reading: Packed, warning: Int) -> Int {
  Int(reading > warning) + 2 * Int(not temperature.is_measured(reading))
}

// The ink that a strip's marks give a position.
pub spec fn mark_at(over: [Run], position: Int) -> Int {
  if over.size <= lanes { clear } else { ink_at(over[..over.size - 1 - lanes], position) }
}

pub spec fn can_cover(over: [Run], size: Int) -> Bool {
  over.size == 0
    or (over.size > lanes + 1
      and runs.fill(over[..over.size - lanes], size)
      and ink_of(over[0]) == clear)
}

spec fn has_marks(over: [Run], rows: Rows, spots: [Spot], shown: [u8]) -> Bool {
  opaque

  can_cover(over, rows.size()) and every pixel: Pixel {
    if rows.has(pixel) {
      is_shown(mark_at(over, rows.position_of(pixel)), pixel, spots, shown)
    }
  }
}

spec fn is_shown(color: Int, pixel: Pixel, spots: [Spot], shown: [u8]) -> Bool {
  spots.size == shown.size
    and (every n, spot in spots {
      if shown[n] & wants_ring != 0 and is_on_ring(pixel, spot) { color == ink.black }
    })
    and (color == clear
      or ((color == ink.black or color == ink.white) and is_near_mark(pixel, spots, shown)))
}

spec fn is_near_mark(pixel: Pixel, spots: [Spot], shown: [u8]) -> Bool {
  any n, spot in spots { n < shown.size and shown[n] != 0 and is_near(pixel, spot) }
}

pub spec fn MarkRuns.is_for(self, sheet: Sheet, spots: [Spot]) -> Bool {
  @sheet == sheet
    and have_room(spots, sheet)
    and @shown.size == spots.size
    and @wanted.size == spots.size
    and are_listed(@strips, sheet, spots, spots.size)
    and every n, strip in @strips { has_marks(strip.marks, strip_of(sheet, n), spots, @shown) }
}

pub spec fn MarkRuns.is_showing(self, readings: [Packed], warning: Temperature) -> Bool {
  @shown.size == readings.size
    and every n, reading in readings { @shown[n] == marks_for(reading, warning.units) }
}

pub spec fn MarkRuns.strip_count(self) -> Int { @strips.size }

pub spec fn MarkRuns.marks_of(self, number: Int) -> [Run] {
  if 0 <= number < @strips.size { @strips[number].marks } else { [] }
}

pub proof fn MarkRuns.strip_is_marked(
  self,
  sheet: Sheet,
  number: Int,
  spots: [Spot],
  readings: [Packed],
  warning: Temperature,
) {
  spec rows = strip_of(sheet, number)

  require @is_for(sheet, spots), @is_showing(readings, warning), 0 <= number < @strip_count()

  claim can_cover(@marks_of(number), rows.size())
  claim every pixel: Pixel {
    if rows.has(pixel) {
      is_marked_right(
        mark_at(@marks_of(number), rows.position_of(pixel)),
        pixel,
        spots,
        readings,
        warning,
      )
    }
  }

  unfold has_marks(@strips[number].marks, rows, spots, @shown)
}

// Which strips to draw

spec fn lists_all(sensors: [u32], sheet: Sheet, number: Int, spots: [Spot], count: Int) -> Bool {
  every n, spot in spots {
    if n < count and reaches(spot, sheet, number) {
      any listed in sensors { listed == n }
    }
  }
}

spec fn are_listed(strips: [Strip], sheet: Sheet, spots: [Spot], count: Int) -> Bool {
  every number, strip in strips { lists_all(strip.sensors, sheet, number, spots, count) }
}

spec fn are_alike(strips: [Strip], before: [Strip]) -> Bool {
  strips.size == before.size and every n, strip in strips {
    strip.sensors == before[n].sensors and strip.marks == before[n].marks
  }
}

spec fn are_stale(
  strips: [Strip],
  sheet: Sheet,
  spots: [Spot],
  shown: [u8],
  wanted: [u8],
  count: Int,
) -> Bool {
  every number, strip in strips {
    strip.is_stale or is_unchanged(sheet, number, spots, shown, wanted, count)
  }
}

spec fn is_unchanged(
  sheet: Sheet,
  number: Int,
  spots: [Spot],
  shown: [u8],
  wanted: [u8],
  count: Int,
) -> Bool {
  shown.size == spots.size and wanted.size == spots.size and every n, spot in spots {
    if n < count and reaches(spot, sheet, number) { shown[n] == wanted[n] }
  }
}

proof fn ring_is_near(pixel: Pixel, spot: Spot) {
  about is_on_ring(pixel, spot)
  claim if is_on_ring(pixel, spot) { is_near(pixel, spot) }
}

proof fn marks_still_hold(
  over: [Run],
  sheet: Sheet,
  number: Int,
  spots: [Spot],
  shown: [u8],
  wanted: [u8],
) {
  spec rows = strip_of(sheet, number)
  claim if has_marks(over, rows, spots, shown)
      and is_unchanged(sheet, number, spots, shown, wanted, spots.size) {
    has_marks(over, rows, spots, wanted)
  }
}

// Bits

spec fn is_set(bytes: [u8], position: Int) -> Bool {
  opaque

  0 <= position < 8 * bytes.size and has_bit(bytes[position / 8], position % 8)
}

spec fn Bits.ink_at(self, position: Int) -> Int {
  count = Int(is_set(@covered, position)) + Int(is_set(@black, position))
  if count == 0 { clear } else if count == 1 { ink.white } else { ink.black }
}

proof fn word_is_loaded(bytes: [u8], at: Int) {
  require 0 <= at, at + 8 <= bytes.size
  claim every position in 8 * at..8 * at + 64 {
    is_set(bytes, position) == has_bit(bytes.load_le64(at), position - 8 * at)
  } by {
    (k, bit) = (position / 8 - at, position % 8)
    prove bytes[at + k] == u8.wrap(bytes.load_le64(at) >> (8 * k))
  }
}

proof fn word_is_stored(before: [u8], after: [u8], at: Int, word: u64) {
  require 0 <= at, at + 8 <= before.size, after.size == before.size, after.load_le64(at) == word
  require every n, byte in after { at <= n < at + 8 or byte == before[n] }
  claim every position: Int {
    if 8 * at <= position < 8 * at + 64 {
      is_set(after, position) == has_bit(word, position - 8 * at)
        and is_set(before, position) == has_bit(before.load_le64(at), position - 8 * at)
    } else {
      is_set(after, position) == is_set(before, position)
    }
  }

  word_is_loaded(before, at)
  word_is_loaded(after, at)
}

proof fn pixels_are_painted(covered: u64, black: u64, row: u32, shift: Int, is_core: Bool) {
  require 0 <= shift < 8

  spec pixels = u64(row) <<% shift
  claim every k in 0..64 {
    has_bit(covered | pixels, k) == (has_bit(covered, k) or has_bit32(row, k - shift))
      and has_bit(if is_core { black | pixels } else { black & ~pixels }, k)
        == if has_bit32(row, k - shift) { is_core } else { has_bit(black, k) }
  }
}

spec fn Bits.is_painted(self, before: Bits, start: Int, row: u32, is_core: Bool) -> Bool {
  every position: Int {
    @ink_at(position)
      == if not has_bit32(row, position - start) {
        before.ink_at(position)
      } else if is_core {
        ink.black
      } else {
        ink.white
      }
  }
}

// The runs have the inks of the first `done` bits, and go on with the last of those.
spec fn Bits.is_listed(self, found: [Run], done: Int) -> Bool {
  opaque

  found.size > 0
    and found[0] == Int(clear)
    and are_sorted(found)
    and position_of(found[found.size - 1]) <= done
    and every position: Int {
      if position >= 0 { ink_at(found, position) == @ink_at(min(position, done - 1)) }
    }
}

spec fn Bits.changes_at(self, position: Int) -> Bool {
  is_set(@covered, position) != is_set(@covered, position - 1)
    or is_set(@black, position) != is_set(@black, position - 1)
}

spec fn Bits.are_changes(self, changes: u64, word: Int, done: Int) -> Bool {
  every k in 0..64 {
    has_bit(changes, k) == (k >= done and @changes_at(64 * word + k))
  }
}

proof fn Bits.nothing_is_listed(self, found: [Run]) {
  require found.size == 1, found[0] == Int(clear)
  claim @is_listed(found, 0)
}

proof fn Bits.changes_are_found(
  self,
  word: Int,
  covered: u64,
  black: u64,
  last_covered: u64,
  last_black: u64,
  changes: u64,
) {
  require 0 <= word, 8 * word + 8 <= min(@covered.size, @black.size)
  require covered == @covered.load_le64(8 * word), black == @black.load_le64(8 * word)
  require last_covered == Int(is_set(@covered, 64 * word - 1)),
    last_black == Int(is_set(@black, 64 * word - 1))
  require changes
    == (covered ^ ((covered <<% 1) | last_covered)) | (black ^ ((black <<% 1) | last_black))
  claim @are_changes(changes, word, 0)
  claim every k in 0..64 {
    has_bit(covered, k) == is_set(@covered, 64 * word + k)
      and has_bit(black, k) == is_set(@black, 64 * word + k)
  }

  claim covered >> 63 == Int(is_set(@covered, 64 * word + 63))
    and black >> 63 == Int(is_set(@black, 64 * word + 63))

  word_is_loaded(@covered, 8 * word)
  word_is_loaded(@black, 8 * word)
}

proof fn Bits.skip_to_change(self, found: [Run], changes: u64, word: Int, done: Int, next: Int) {
  require 0 <= word,
    0 <= done <= next <= 64,
    @is_listed(found, 64 * word + done),
    @are_changes(changes, word, done)
  require every k in 0..next { not has_bit(changes, k) }
  decreases next - done
  claim @is_listed(found, 64 * word + next)

  if done < next { @skip_to_change(found, changes, word, done, next - 1) }
}

proof fn Bits.list_change(self, found: [Run], run: Run, position: Int) {
  require @is_listed(found, position),
    position_of(run) == position,
    ink_of(run) == @ink_at(position)
  claim @is_listed(found + [run], position + 1)
}

// Stamping

spec fn Area.rows(self) -> Rows { Rows { sheet: @sheet, first: @first_row, end: @end_row } }

spec fn Area.is_only_near_marks(self, bits: Bits) -> Bool {
  every pixel: Pixel {
    if @rows().has(pixel) and bits.ink_at(@rows().position_of(pixel)) != clear {
      is_near_mark(pixel, @spots, @shown)
    }
  }
}

spec fn is_in_core(pixel: Pixel, spot: Spot, shape: [MarkRow; diameter], rows: Int) -> Bool {
  (x, y) = (pixel.column - spot.column + radius, pixel.row - spot.row + radius)
  0 <= y < min(rows, diameter) and has_bit32(shape[y].core, x)
}

// Whether the first few rows of a sensor's core are black.
spec fn Area.has_core(
  self,
  bits: Bits,
  sensor: Int,
  mark: u8,
  shape: [MarkRow; diameter],
  rows: Int,
) -> Bool {
  if 0 <= sensor < min(@spots.size, @shown.size) and @shown[sensor] & mark != 0 {
    every pixel: Pixel {
      if @rows().has(pixel) and is_in_core(pixel, @spots[sensor], shape, rows) {
        bits.ink_at(@rows().position_of(pixel)) == ink.black
      }
    }
  }
}

proof fn Area.row_is_painted(
  self,
  before: Bits,
  after: Bits,
  sensor: Int,
  mark: u8,
  shape: [MarkRow; diameter],
  y: Int,
  pixels: u32,
  is_core: Bool,
) {
  require 0 <= sensor < @spots.size,
    @shown.size == @spots.size,
    @shown[sensor] & mark != 0,
    0 <= y <= 2 * radius

  spec spot = @spots[sensor]
  spec start = (@sheet.top + spot.row - radius - @first_row + y) * @sheet.row_length
    + @sheet.left
    + spot.column
    - radius

  require has_room(spot, @sheet),
    pixels < 1 << diameter,
    @is_only_near_marks(before),
    after.is_painted(before, start, pixels, is_core)
  require @rows().size() < 1 << 60
  require if is_core {
    pixels == shape[y].core and @has_core(before, sensor, mark, shape, y)
  }

  claim @is_only_near_marks(after)
  claim if is_core { @has_core(after, sensor, mark, shape, y + 1) }
  claim if is_core {
    every position: Int {
      if before.ink_at(position) == ink.black { after.ink_at(position) == ink.black }
    }
  }

  prove every pixel: Pixel {
    if @rows().has(pixel) {
      0 <= @rows().position_of(pixel) < 1 << 60
        and has_bit32(pixels, @rows().position_of(pixel) - start)
          == (pixel.row == spot.row - radius + y
            and has_bit32(pixels, pixel.column - spot.column + radius))
        and if has_bit32(pixels, pixel.column - spot.column + radius) {
          pixel.column - spot.column <= radius
        }
    }
  } by {
    rows_are_far_apart(pixel.row - (spot.row - radius + y), @sheet.row_length)
    high_bits_are_clear(pixels, @rows().position_of(pixel) - start)
  }
}

proof fn rows_are_far_apart(rows: Int, length: Int) {
  require length >= 0
  claim if rows > 0 { rows * length >= length } else if rows < 0 { rows * length <= -length }
}

proof fn high_bits_are_clear(pixels: u32, k: Int) {
  require pixels < 1 << diameter
  claim if has_bit32(pixels, k) { 0 <= k < diameter }
}

proof fn ring_is_in_shape(pixel: Pixel, spot: Spot) {
  require is_on_ring(pixel, spot)
  claim is_in_core(pixel, spot, ring_rows, diameter)

  ring_rows_are_whole(pixel.column - spot.column, pixel.row - spot.row)
}

proof fn ring_rows_are_whole(x: Int, y: Int) {
  require -radius <= x <= radius, -radius <= y <= radius, 38 <= x * x + y * y < 73
  claim has_bit32(ring_rows[y + radius].core, x + radius)
}

proof fn Area.bits_are_marks(self, number: Int, bits: Bits, starts: [Run], found: [Run]) {
  spec rows = strip_of(@sheet, number)

  require rows == @rows(), @shown.size == @spots.size, @is_only_near_marks(bits)
  require every sensor in @sensors { @has_core(bits, sensor, wants_ring, ring_rows, diameter) }
  require every n, spot in @spots {
    if @shown[n] != 0 and reaches(spot, @sheet, number) {
      any sensor in @sensors { sensor == n }
    }
  }

  require bits.is_listed(starts, 64 * (bits.covered.size / 8)),
    bits.covered.size == rows.size() / 8 + spare_bytes
  require starts.size > 0,
    position_of(starts[starts.size - 1]) < rows.size(),
    found.size == starts.size + 1 + lanes
  require found[..starts.size] == starts, found[starts.size] == rows.size() * runs.pixel

  claim has_marks(found, rows, @spots, @shown)

  prove every pixel: Pixel {
    if rows.has(pixel) {
      is_shown(mark_at(found, rows.position_of(pixel)), pixel, @spots, @shown)
    }
  } by {
    color = bits.ink_at(rows.position_of(pixel))
    prove every n, spot in @spots {
      if @shown[n] & wants_ring != 0 and is_on_ring(pixel, spot) { color == ink.black }
    } by {
      ring_is_in_shape(pixel, spot)
      prove reaches(spot, @sheet, number) and @has_core(bits, n, wants_ring, ring_rows, diameter)
    }
  }
}
