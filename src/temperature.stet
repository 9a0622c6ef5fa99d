// Temperatures, and what a logger's text says about one.

pub type Degrees = Decimal(3)

// From absolute zero to well beyond what any sensor survives, in degrees Celsius.
pub type Temperature = Degrees where -273.15 <= it <= 10_000

pub type Reading =
  | measured(Temperature)
  | failed
  | off_scale  // Too high to be true. The sensor has failed, but heat may be why.

pub fn Reading.temperature(self) -> Temperature? {
  if self is :measured(temperature) { temperature } else { none }
}

pub fn Reading.has_failed(self) -> Bool { self is not :measured(_) }

pub fn Reading.is_over(self, limit: Temperature) -> Bool {
  match self {
    :measured(temperature) => temperature > limit
    :failed => false
    :off_scale => true
  }
}

// Reads one cell of the table. Digits past the thousandths round up, so that a reading that's over
// a limit by any amount is still over it.
pub fn parse_reading(cell: [u8]) -> Reading {
  claim if is_short_number(cell) {
    result is :measured(found) and found.units == short_number(cell)
  }

  // No garbled cell passes for a temperature.
  claim if result is :measured(_) {
    every byte in cell { not is_stray(byte) }
  }

  claim never panics
  claim terminates

  text = cell.trim()
  thousandths = parse_thousandths(text) else {
    return if is_over_range(text) { :off_scale } else { :failed }
  }

  if Temperature.of(Degrees.units(thousandths)) is some(temperature) {
    return :measured(temperature)
  }

  if thousandths > 0 { :off_scale } else { :failed }
}

// Whether this is one of the ways, other than a number, in which loggers write too high a reading.
fn is_over_range(text: [u8]) -> Bool {
  if text.strip_prefix(">") is some(bound) {
    (whole, fraction) = bound.cut('.')
    return is_digits(whole) and (fraction.map(digits => is_digits(digits)) else true)
  }

  word = text.strip_prefix("+") else text
  word.equals_no_case_ascii("OVER")
    or word.equals_no_case_ascii("OVLD")
    or word.equals_no_case_ascii("1.#INF")
    or text.to_inf_or_nan() == F64.infinity()
}

fn is_digits(text: [u8]) -> Bool { not text.is_empty() and text.skip(0, digit) == text.size }

spec fn is_stray(byte: u8) -> Bool { byte == '"' or byte >= 0x80 }

// Such as 9999.999, -99.5 or 7. It has so few digits that it's always a temperature.
pub spec fn is_short_number(cell: [u8]) -> Bool {
  (start, point) = (Int(cell.get(0) == '-'), cell.find_or_end('.'))
  start <= point <= 4 - start
    and cell.size <= point + 4
    and cell.size > start + Int(point < cell.size)
    and every at in start..cell.size { at == point or '0' <= cell[at] <= '9' }
}

// In thousandths.
pub spec fn short_number(cell: [u8]) -> Int {
  point = cell.find_or_end('.')
  whole = 1000 * digit_at(cell, point - 4)
    + 100 * digit_at(cell, point - 3)
    + 10 * digit_at(cell, point - 2)
    + digit_at(cell, point - 1)
  size = 1000 * whole
    + 100 * digit_at(cell, point + 1)
    + 10 * digit_at(cell, point + 2)
    + digit_at(cell, point + 3)
  if cell.get(0) == '-' { -size } else { size }
}

pub spec fn digit_at(text: [u8], at: Int) -> Int {
  if 0 <= at < text.size and '0' <= text[at] <= '9' { text[at] - '0' } else { 0 }
}

// The number that the first `count` digits make, with zeros after the last.
spec fn leading(digits: [u8], count: Int) -> Int {
  decreases count
  claim 0 <= result and (count > 7 or result < Int(10).power(max(count, 0)))

  if count <= 0 {
    0
  } else {
    10 * leading(digits, count - 1) + digit_at(digits, count - 1)
  }
}

proof fn digits_make_number(cell: [u8], whole: [u8], fraction: [u8]) {
  spec point = cell.find_or_end('.')

  require is_short_number(cell), whole == cell[Int(cell.get(0) == '-')..point]
  require fraction == cell[min(point + 1, cell.size)..]

  claim leading(whole + fraction, whole.size + 3) == short_number(cell).abs()
}

// Numbers beyond this many thousandths are all far off the scale, so they aren't told apart.
const huge = 1_000_000_000_000
const digit = ascii_set("0123456789")
const exponent_mark = ascii_set("eE")

// Reads a number such as -12.5 or +6.1E+01, exactly. Going through a float would round it twice.
fn parse_thousandths(text: [u8]) -> Int? {
  claim if is_short_number(text) { result == short_number(text) }
  claim if result is not none {
    every byte in text { not is_stray(byte) }
  }

  (is_negative, unsigned) = split_sign(text)
  (mantissa, exponent_text) = unsigned.cut_in(exponent_mark)
  (whole, after_point) = mantissa.cut('.')
  fraction = after_point else []

  proof if is_short_number(text) { digits_make_number(text, whole, fraction) }
  if whole.is_empty() and fraction.is_empty() { return none }
  if whole.skip(0, digit) < whole.size or fraction.skip(0, digit) < fraction.size { return none }
  exponent = if exponent_text is some(digits) { try parse_exponent(digits) } else { 0 }
  (thousandths, has_remainder) = take_places(whole, fraction, whole.size + exponent + 3)
  if is_negative { -thousandths } else { thousandths + Int(has_remainder) }
}

// Returns the number that the first `places` digits make, and whether any later one isn't 0.
fn take_places(whole: [u8], fraction: [u8], places: Int) -> (Int, Bool) {
  spec digits = whole + fraction
  spec is_short = digits.size <= places <= 7 and every byte in digits { '0' <= byte <= '9' }
  claim if is_short { result == (leading(digits, places), false) }

  var places_left = places, number = 0, has_remainder = false
  for at in 0..whole.size + fraction.size {
    invariant if is_short {
      places_left == places - at and number == leading(digits, at) and not has_remainder
    }

    byte = if at < whole.size { whole[at] } else { fraction[at - whole.size] }
    if places_left > 0 {
      number = min(number * 10 + Int(byte - '0'), huge)
      places_left -= 1
    } else if byte != '0' {
      has_remainder = true
    }
  }

  while places_left > 0 and 0 < number < huge {
    invariant if is_short {
      0 <= places_left <= places - digits.size and number == leading(digits, places - places_left)
    }

    number *= 10
    places_left -= 1
  }

  (number, has_remainder)
}

fn parse_exponent(text: [u8]) -> Int? {
  (is_negative, digits) = split_sign(text)
  size = try digits.parse_size_clamped()
  if is_negative { -size } else { size }
}

// Returns whether there's a minus sign, and what follows any sign.
fn split_sign(text: [u8]) -> (Bool, [u8]) {
  if text.strip_prefix("-") is some(rest) { return (true, rest) }
  (false, text.strip_prefix("+") else text)
}

// Writes a temperature as people do, such as 60 or 61.25.
pub fn show(temperature: Temperature) -> Text { temperature.text().without_trailing_zeros() }

// A reading as one small number, so that a frame's can be compared eight at a time. It's the
// temperature in thousandths, or else one of the two values below.
pub type Packed = i32

pub const packed_failed: Packed = -1_000_000
pub const packed_off_scale: Packed = 20_000_000

pub spec fn is_packed(reading: Packed) -> Bool {
  not is_measured(reading) or -273_150 <= reading <= 10_000_000
}

pub fn Reading.pack(self) -> Packed {
  claim is_packed(result) and is_measured(result) == not @has_failed()
  claim if self is :measured(temperature) { result == temperature.units }
  claim every limit: Temperature { (result > limit.units) == @is_over(limit) }

  match self {
    :measured(temperature) => i32(temperature.units)
    :failed => packed_failed
    :off_scale => packed_off_scale
  }
}

pub inline fn is_measured(reading: Packed) -> Bool {
  (reading != packed_failed) & (reading != packed_off_scale)
}

pub fn unpack(reading: Packed) -> Reading {
  if reading == packed_failed { return :failed }
  if reading == packed_off_scale { :off_scale } else { :measured(Degrees.units(reading)) }
}
