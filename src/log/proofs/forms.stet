// Why a cell that has a form reads as it would alone.
part of numbers

spec fn byte_of(word: u64, k: Int) -> Int {
  if 0 <= k < 8 { Int((word >> (8 * k)) & 255) } else { 0 }
}

// Where the point is, or the comma if there's none.
spec fn Form.point(self) -> Int { (32 - Int(@shift)) / 8 }

spec fn Form.has_digit_at(self, k: Int) -> Bool {
  Int(@sign < 0) <= k < @size - 1 and k != @point()
}

spec fn Form.expects(self, k: Int) -> Int {
  if @has_digit_at(k) { 48 } else if k == @size - 1 { 44 } else if k == @point() { 46 } else { 45 }
}

spec fn Form.is_sound(self) -> Bool {
  opaque

  (start, point, end) = (Int(@sign < 0), @point(), Int(@size) - 1)
  (@sign == 1 or @sign == -1)
    and @shift == 32 - 8 * point
    and start <= point <= 4 - start
    and point <= end <= min(point + 4, 7)
    and end > start + Int(point < end)
    and every k in 0..8 {
      byte_of(@whole_part, k) == (if k < point { 255 } else { 0 })
        and byte_of(@used, k) == (if k <= end { 255 } else { 0 })
        and byte_of(@template, k) == (if k <= end { @expects(k) } else { 0 })
        and byte_of(@limits, k) == if k > end { 0 } else if @has_digit_at(k) { 0x76 } else { 0x7f }
    }
}

spec fn Form.fits(self, word: u64) -> Bool {
  every k in 0..8 {
    if k < @size {
      if @has_digit_at(k) { 48 <= byte_of(word, k) <= 57 } else { byte_of(word, k) == @expects(k) }
    }
  }
}

spec fn Form.digit(self, word: u64, k: Int) -> Int {
  if @has_digit_at(k) { byte_of(word, k) - 48 } else { 0 }
}

proof fn Form.checks_each_byte(self, word: u64) {
  require @is_sound(), @allows(word)
  claim @fits(word) by bits
  claim every k in 0..8 { byte_of(@digits(word), k) == @digit(word, k) } by bits
}

proof fn Form.lines_up(self, word: u64) {
  require @is_sound(), @allows(word)
  claim every k in 0..8 {
    byte_of(@lined_up(word), k) == @digit(word, @point() + if k < 5 { k - 5 } else { k - 4 })
  }

  @checks_each_byte(word)

  closes_the_gap(@digits(word), @whole_part, @shift, @point())
}

proof fn closes_the_gap(digits: u64, whole_part: u64, shift: u8, point: Int) {
  require 0 <= point <= 4, shift == 32 - 8 * point, byte_of(digits, point) == 0
  require every k in 0..8 {
    byte_of(whole_part, k) == if k < point { 255 } else { 0 }
  }

  spec lined_up = (digits +% (digits & whole_part) *% 255) <<% (shift & 63)
  claim every k in 0..8 {
    byte_of(lined_up, k) == byte_of(digits, point + if k < 5 { k - 5 } else { k - 4 })
  }

  prove whole_part == (u64(1) << (8 * point)) - 1
}

proof fn adds_up(digits: u64) {
  require every k in 0..8 { byte_of(digits, k) <= 9 }
  claim add_up(digits)
    == 10_000_000 * byte_of(digits, 0)
      + 1_000_000 * byte_of(digits, 1)
      + 100_000 * byte_of(digits, 2)
      + 10_000 * byte_of(digits, 3)
      + 1000 * byte_of(digits, 4)
      + 100 * byte_of(digits, 5)
      + 10 * byte_of(digits, 6)
      + byte_of(digits, 7)
}

proof fn Form.reads_the_cell(self, text: [u8], at: Int) {
  require @is_sound(), 0 <= at, at + 8 <= text.size, @allows(text.load_le64(at))
  claim 1 <= @size <= 8 and text[at..].find_or_end(',') == @size - 1
  claim is_short_number(text[at..at + @size - 1])
    and @read(text.load_le64(at)) == short_number(text[at..at + @size - 1])

  word = text.load_le64(at)
  @checks_each_byte(word)
  @lines_up(word)
  prove every k in 0..8 { byte_of(word, k) == text[at + k] }
  @has_shape()
  cell = text[at..at + @size - 1]
  prove text[at + @size - 1] == ','
    and every k in 0..@size - 1 { cell[k] == byte_of(word, k) and cell[k] != ',' }
  prove @point() == cell.size or cell[@point()] == '.'
  prove cell.find_or_end('.') == @point() and (cell.get(0) == '-') == (@sign < 0)
  prove every k in -5..8 { temperature.digit_at(cell, k) == @digit(word, k) }
  adds_up(@lined_up(word))
  prove add_up(@lined_up(word)) == short_number(cell).abs()
    and short_number(cell).abs() < 10_000_000
}

proof fn Form.has_shape(self) {
  spec start = Int(@sign < 0)

  require @is_sound()

  claim (@sign == 1 or @sign == -1) and start <= @point() <= 4 - start
  claim @point() <= @size - 1 <= min(@point() + 4, 7)
    and @size - 1 > start + Int(@point() < @size - 1)
}

// A row

spec fn is_read_as(cell: [u8], reading: Packed) -> Bool {
  opaque

  temperature.parse_reading(cell).pack() == reading
}

// Whether the text before `at` is these cells, each with its comma. The last cell has none.
spec fn has_read(text: [u8], at: Int, readings: [Packed]) -> Bool {
  cells = text.parts(',')
  readings.size <= cells.size
    and (every n, reading in readings { is_read_as(cells[n], reading) })
    and if readings.size == cells.size {
      at == text.size + 1
    } else {
      0 <= at <= text.size and text[at..].parts(',') == cells[readings.size..]
    }
}

proof fn one_more_cell(text: [u8], at: Int, readings: [Packed], reading: Packed) {
  require has_read(text, at, readings), 0 <= at <= text.size

  spec size = text[at..].find_or_end(',')

  require is_read_as(text[at..at + size], reading)

  claim has_read(text, at + size + 1, readings + [reading])
}

proof fn more_cells(text: [u8], at: Int, readings: [Packed], size: Int, more: [Packed]) {
  require has_read(text, at, readings),
    0 <= at,
    0 <= size,
    at + size <= text.size,
    has_read(text[at..], size, more)
  claim has_read(text, at + size, readings + more)
}
