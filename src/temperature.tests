import sim

test parse_reading {
  "25"                     => :measured(25)
  " -3.5 "                 => :measured(-3.5)
  ".5"                     => :measured(0.5)
  "7."                     => :measured(7)
  "+6.125E+01"             => :measured(61.25)
  "61250e-3"               => :measured(61.25)
  "0e99999999999999999999" => :measured(0)
  "-273.15"                => :measured(-273.15)
  "10000"                  => :measured(10_000)
}

test "digits past the thousandths round up" {
  expect parse_reading("25.299999999999997") == :measured(25.3)
  expect parse_reading("60.000000000000000000000001") == :measured(60.001)
  expect parse_reading("60.000000000000000000000000") == :measured(60)
  expect parse_reading("-0.0019") == :measured(-0.001)
  expect parse_reading("1e-400") == :measured(0.001)
}

test "whatever isn't a possible temperature is a failed sensor" {
  cell = each("", " ", "NaN", "OPEN", "-", ".", "e5", "1e", "1.2.3", "6l.5", "--1", "-9999", "-inf")
  expect parse_reading(cell) == :failed
}

test "a stray quote or byte makes a failed sensor of any reading, even one that's off the scale" {
  (cell, stray) =
    (each("-9.5", "95", "9.9E37", "inf", "OVER", ">1372.5"), each(u8('"'), 0x80, 0xb0, 0xff))
  at = each(0..=cell.size)
  expect parse_reading(concat([cell.bytes[..at], [stray], cell.bytes[at..]])) == :failed
}

test "a number that's too high has failed, and is over every limit" {
  reading = parse_reading(each("10000.0001", "9.9E37", "1e999", "inf", "+Infinity"))
  expect reading.has_failed() and reading.is_over(10_000)
}

// The plain version: a list of every spelling, in which 0 stands for a bound's digits.
fn is_spelled_over_range(cell: Str) -> Bool {
  shape = cell.trim().char_list().map(letter => if letter.is_digit() { "0" } else { "{letter}" })
  var bound = shape.join("")
  while bound.contains("00") { bound = bound.replace("00", "0") }
  bound is ">0" | ">0.0"
    or cell.trim().upper_ascii() is "OVER" | "+OVER" | "OVLD" | "+OVLD" | "1.#INF" | "+1.#INF"
}

test "each way to say over the range is off the scale, and no near miss is" (
  whole: u16,
  fraction: u8,
) {
  word = sim.one_of(["", "+"]) + sim.one_of(["OVER", "OVLD", "1.#INF"])
  spelling = sim.one_of([word, word, ">{whole}", ">{whole}.{fraction}"])
    .char_list()
    .map(letter => { "{sim.one_of([letter, letter.lower_ascii()])}" })

  cell = sim.one_of(["", " ", "\t "]) + spelling.join("") + sim.one_of(["", " "])
  expect parse_reading(cell) == :off_scale

  // One character is added, changed or dropped.
  for at in 0..=cell.size {
    for put in ["", " ", "+", "-", ">", "<", "=", ".", "0", "7", "e", "D", "\0"] {
      for near in [
        cell[..at] + put + cell[at..],
        cell[..at] + put + cell[min(at + 1, cell.size)..],
      ] {
        if near.trim().to_float() is not none { continue }
        expect parse_reading(near) == if is_spelled_over_range(near) { :off_scale } else { :failed }
      }
    }
  }
}

test "a temperature reads back as it was shown" (temperature: Temperature) {
  expect parse_reading(show(temperature)) == :measured(temperature)
}

test "a reading is over the limit just when its digits are" (limit: Temperature, excess: i8) {
  billionths = limit.units * 1_000_000 + excess
  expect parse_reading("{billionths}e-9").is_over(limit) == (excess > 0)
}
