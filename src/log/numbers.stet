// Reads the numbers in a row that has no quotes, where every comma ends a cell. A logger writes
// nearly every number in the same form as the one before it, so a cell is checked and converted
// whole, as one 8-byte word. Any other cell is left to `temperature.parse_reading`.
import ../temperature { Packed, is_short_number, short_number }

part proofs/forms

// A form such as `dd.dd,`. Xor with `template` leaves each digit's value, and 0 in the other bytes
// of `used`. Adding `limits` then sets the top bit of any byte that's wrong.
data Form { template: u64, used: u64, limits: u64, whole_part: u64, shift: u8, size: u8, sign: i32 }

// Returns the form of the cell that `word` begins with, if it has one. It needs up to three decimal
// places, and so few digits before them that any such number is a temperature.
fn Form.of(word: u64) -> Form? {
  claim if result is some(form) { form.is_sound() and form.allows(word) }

  is_negative = u8.wrap(word) == '-'
  var template: u64 = 0, limits: u64 = 0, point: Int? = none, has_digit = false
  for at, byte in word.le_bytes() {
    template |= u64(if byte.is_digit() { '0' } else { byte }) << (8 * at)
    limits |= u64(if byte.is_digit() { 0x76 } else { 0x7f }) << (8 * at)
    if byte.is_digit() {
      has_digit = true
    } else if byte == '.' and point is none {
      point = at
    } else if byte == ',' {
      whole = point else at
      if not has_digit or whole > 4 - Int(is_negative) or at - whole > 4 { return none }
      return Form {
        template,
        used: u64.max_value() >> (56 - 8 * at),
        limits,
        whole_part: (1 << (8 * whole)) - 1,
        shift: u8(32 - 8 * whole),
        size: u8(at + 1),
        sign: if is_negative { -1 } else { 1 },
      }
    } else if at > 0 or not is_negative {
      return none
    }
  }

  none
}

// Reads cells for as long as they have this form. Returns how many, and their size in bytes.
simd fn read_alike(text: [u8], form: Form, edit out: [Packed]) -> (Size, Size) {
  proved require form.is_sound()
  claim result.0 <= out.size and has_read(text, result.1, out[..result.0]) and result.1 <= text.size
  claim if out.size > 0 and text.size >= 8 and form.allows(text.load_le64(0)) { result.0 > 0 }

  var at: Size = 0
  for count in 0..out.size {
    invariant at <= text.size and has_read(text, at, out[..count]) and (count > 0 or at == 0)

    if at + 8 > text.size { return (count, at) }
    word = text.load_le64(at)
    if not form.allows(word) { return (count, at) }
    spec before = out[..count]
    out[count] = form.read(word)
    proof form.reads_the_cell(text, at)
    proof one_more_cell(text, at, before, out[count])
    at += form.size
  }

  (out.size, at)
}

inline fn Form.digits(self, word: u64) -> u64 { (word ^ @template) & @used }

inline fn Form.allows(self, word: u64) -> Bool {
  ((@digits(word) +% @limits) | @digits(word)) & 0x8080_8080_8080_8080 == 0
}

inline fn Form.read(self, word: u64) -> Packed { i32.wrap(add_up(@lined_up(word))) *% @sign }

// Closes the gap at the point, and lines up five digits before it and three after.
inline fn Form.lined_up(self, word: u64) -> u64 {
  (@digits(word) +% (@digits(word) & @whole_part) *% 255) <<% (@shift & 63)
}

// Adds up neighbors, three times over. What the products carry out of the word isn't needed.
inline fn add_up(digits: u64) -> u64 {
  pairs = ((digits *% (10 * 256 + 1)) >> 8) & 0x00ff_00ff_00ff_00ff
  fours = ((pairs *% (100 * 65_536 + 1)) >> 16) & 0x0000_ffff_0000_ffff
  (fours *% ((10_000 << 32) + 1)) >> 32
}

// `text` has as many cells as `out`, with commas between them.
pub fn read_all(text: [u8], edit out: [Packed]) {
  claim same as plain_read_all

  // Wherever the plain version returns, there are enough cells.
  prove plain_read_all.reaches(out.size)
  var count: Size = 0, at: Size = 0
  while count < out.size {
    invariant count <= out.size and has_read(text, at, out[..count])
    decreases out.size - count

    spec before = out[..count]
    if text.le64(at) is some(word) and Form.of(word) is some(form) {
      (cells, size) = read_alike(text[at..], form, edit out[count..])
      proof more_cells(text, at, before, size, out[count..count + cells])
      prove out[..count + cells] == before + out[count..count + cells]
      count += cells
      at += size
    } else {
      size = text[at..].find_or_end(',')
      out[count] = temperature.parse_reading(text[at..at + size]).pack()
      proof one_more_cell(text, at, before, out[count])
      prove out[..count + 1] == before + [out[count]]
      count += 1
      at += size + 1
    }
  }
}

fn plain_read_all(text: [u8], edit out: [Packed]) {
  claim out.size <= text.parts(',').size
    and every n, reading in out { is_read_as(text.parts(',')[n], reading) }

  cells = text.split(',').list()
  for at in 0..out.size { out[at] = temperature.parse_reading(cells[at]).pack() }
}
