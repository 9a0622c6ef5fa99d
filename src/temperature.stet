// Temperatures, and what a logger's text says about one.

pub type Degrees = Decimal(3)

// From absolute zero to well beyond what any sensor survives, in degrees Celsius.
pub type Temperature = Degrees where -273.15 <= it <= 10_000

pub type Reading =
  | measured(Temperature)
  | failed
  | off_scale  // Too high to be true. The sensor has failed, but heat may be why.

pub fn Reading.temperature(self) -> Temperature? {
  if self is :measured(temperature) { temperature } else { none }
}

pub fn Reading.has_failed(self) -> Bool { self is not :measured(_) }

pub fn Reading.is_over(self, limit: Temperature) -> Bool {
  match self {
    :measured(temperature) => temperature > limit
    :failed => false
    :off_scale => true
  }
}

// Reads one cell of the table. Digits past the thousandths round up, so that a reading that's over
// a limit by any amount is still over it.
pub fn parse_reading(cell: [u8]) -> Reading {
  text = cell.trim()
  thousandths = parse_thousandths(text) else {
    return if text.to_inf_or_nan() == F64.infinity() { :off_scale } else { :failed }
  }

  if Temperature.of(Degrees.units(thousandths)) is some(temperature) {
    return :measured(temperature)
  }

  if thousandths > 0 { :off_scale } else { :failed }
}

// Numbers beyond this many thousandths are all far off the scale, so they aren't told apart.
const huge = 1_000_000_000_000
const digit = ascii_set("0123456789")
const exponent_mark = ascii_set("eE")

// Reads a number such as -12.5 or +6.1E+01, exactly. Going through a float would round it twice.
fn parse_thousandths(text: [u8]) -> Int? {
  (is_negative, unsigned) = split_sign(text)
  (mantissa, exponent_text) = unsigned.cut_in(exponent_mark)
  (whole, after_point) = mantissa.cut('.')
  fraction = after_point else []
  if whole.is_empty() and fraction.is_empty() { return none }
  if whole.skip(0, digit) < whole.size or fraction.skip(0, digit) < fraction.size { return none }
  exponent = if exponent_text is some(digits) { try parse_exponent(digits) } else { 0 }

  var places_left = whole.size + exponent + 3, thousandths = 0, has_remainder = false
  for part in [whole, fraction] {
    for byte in part {
      if places_left > 0 {
        thousandths = min(thousandths * 10 + Int(byte - '0'), huge)
        places_left -= 1
      } else if byte != '0' {
        has_remainder = true
      }
    }
  }

  while places_left > 0 and 0 < thousandths < huge {
    thousandths *= 10
    places_left -= 1
  }

  if is_negative { -thousandths } else { thousandths + Int(has_remainder) }
}

fn parse_exponent(text: [u8]) -> Int? {
  (is_negative, digits) = split_sign(text)
  size = try digits.parse_size_clamped()
  if is_negative { -size } else { size }
}

// Returns whether there's a minus sign, and what follows any sign.
fn split_sign(text: [u8]) -> (Bool, [u8]) {
  if text.strip_prefix("-") is some(rest) { return (true, rest) }
  (false, text.strip_prefix("+") else text)
}

// Writes a temperature as people do, such as 60 or 61.25.
pub fn show(temperature: Temperature) -> Text { temperature.text().without_trailing_zeros() }

// A reading as one small number, so that a frame's can be compared eight at a time. It's the
// temperature in thousandths, or else one of the two values below.
pub type Packed = i32

pub const packed_failed: Packed = -1_000_000
pub const packed_off_scale: Packed = 20_000_000

pub fn Reading.pack(self) -> Packed {
  match self {
    :measured(temperature) => i32(temperature.units)
    :failed => packed_failed
    :off_scale => packed_off_scale
  }
}

pub inline fn is_measured(reading: Packed) -> Bool {
  (reading != packed_failed) & (reading != packed_off_scale)
}

pub fn unpack(reading: Packed) -> Reading {
  if reading == packed_failed { return :failed }
  if reading == packed_off_scale { :off_scale } else { :measured(Degrees.units(reading)) }
}
