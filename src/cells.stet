// Reads the readings of a row that has no quotes. A logger writes nearly every number in the same
// form as the one before it, so a cell is checked and converted whole, as one 8-byte word.
import ./temperature { Packed }

// A form such as `dd.dd,`. Xor with `template` leaves each digit's value, and 0 in the other bytes
// of `used`. Adding `limits` then sets the top bit of any byte that's wrong.
data Form { template: u64, used: u64, limits: u64, whole_part: u64, shift: u8, size: u8, sign: i32 }

// Returns the form of the cell that `word` begins with, if it has one. It needs up to three decimal
// places, and so few digits before them that any such number is a temperature.
fn Form.of(word: u64) -> Form? {
  is_negative = u8.wrap(word) == '-'
  var template: u64 = 0, limits: u64 = 0, point: Int? = none, has_digit = false
  for at, byte in word.le_bytes() {
    template |= u64(if byte.is_digit() { '0' } else { byte }) << (8 * at)
    limits |= u64(if byte.is_digit() { 0x76 } else { 0x7f }) << (8 * at)
    if byte.is_digit() {
      has_digit = true
    } else if byte == '.' and point is none {
      point = at
    } else if byte == ',' {
      whole = point else at
      if not has_digit or whole > 4 - Int(is_negative) or at - whole > 4 { return none }
      return Form {
        template,
        used: u64.max_value() >> (56 - 8 * at),
        limits,
        whole_part: (1 << (8 * whole)) - 1,
        shift: u8(32 - 8 * whole),
        size: u8(at + 1),
        sign: if is_negative { -1 } else { 1 },
      }
    } else if at > 0 or not is_negative {
      return none
    }
  }

  none
}

// Reads cells for as long as they have this form. Returns how many, and their size in bytes.
simd fn read_alike(text: [u8], form: Form, edit out: [Packed]) -> (Size, Size) {
  var at: Size = 0
  for count in 0..out.size {
    if at + 8 > text.size { return (count, at) }
    digits = (text.load_le64(at) ^ form.template) & form.used
    if ((digits +% form.limits) | digits) & 0x8080_8080_8080_8080 != 0 { return (count, at) }

    // Close the gap at the point, and line up five digits before it and three after. Then add up
    // neighbors, three times over. What the products carry out of the word isn't needed.
    lined_up = (digits +% (digits & form.whole_part) *% 255) <<% (form.shift & 63)
    pairs = ((lined_up *% (10 * 256 + 1)) >> 8) & 0x00ff_00ff_00ff_00ff
    fours = ((pairs *% (100 * 65_536 + 1)) >> 16) & 0x0000_ffff_0000_ffff
    out[count] = i32.wrap((fours *% ((10_000 << 32) + 1)) >> 32) *% form.sign
    at += form.size
  }

  (out.size, at)
}

// `text` has as many cells as `out`, with commas between them.
pub fn read_all(text: [u8], edit out: [Packed]) {
  tested claim same as plain_read_all

  var count: Size = 0, at: Size = 0
  while count < out.size {
    if text.le64(at) is some(word) and Form.of(word) is some(form) {
      (cells, size) = read_alike(text[at..], form, edit out[count..])
      count += cells
      at += size
    } else {
      size = text[at..].find_or_end(',')
      out[count] = temperature.parse_reading(text[at..at + size]).pack()
      count += 1
      at += size + 1
    }
  }
}

fn plain_read_all(text: [u8], edit out: [Packed]) {
  cells = text.split(',').list()
  for at in 0..out.size { out[at] = temperature.parse_reading(cells[at]).pack() }
}
