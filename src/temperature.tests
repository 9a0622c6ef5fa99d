test parse_reading {
  "25"                     => :measured(25)
  " -3.5 "                 => :measured(-3.5)
  ".5"                     => :measured(0.5)
  "7."                     => :measured(7)
  "+6.125E+01"             => :measured(61.25)
  "61250e-3"               => :measured(61.25)
  "0e99999999999999999999" => :measured(0)
  "-273.15"                => :measured(-273.15)
  "10000"                  => :measured(10_000)
}

test "digits past the thousandths round up" {
  expect parse_reading("25.299999999999997") == :measured(25.3)
  expect parse_reading("60.000000000000000000000001") == :measured(60.001)
  expect parse_reading("60.000000000000000000000000") == :measured(60)
  expect parse_reading("-0.0019") == :measured(-0.001)
  expect parse_reading("1e-400") == :measured(0.001)
}

test "whatever isn't a possible temperature is a failed sensor" {
  cell = each("", " ", "NaN", "OPEN", "-", ".", "e5", "1e", "1.2.3", "6l.5", "--1", "-9999", "-inf")
  expect parse_reading(cell) == :failed
}

test "a stray quote or byte makes a failed sensor of any reading, even one that's off the scale" {
  (cell, stray) = (each("-9.5", "95", "9.9E37", "inf"), each(u8('"'), 0x80, 0xb0, 0xff))
  at = each(0..=cell.size)
  expect parse_reading(concat([cell.bytes[..at], [stray], cell.bytes[at..]])) == :failed
}

test "a number that's too high has failed, and is over every limit" {
  reading = parse_reading(each("10000.0001", "9.9E37", "1e999", "inf", "+Infinity"))
  expect reading.has_failed() and reading.is_over(10_000)
}

test "a temperature reads back as it was shown" (temperature: Temperature) {
  expect parse_reading(show(temperature)) == :measured(temperature)
}

test "a reading is over the limit just when its digits are" (limit: Temperature, excess: i8) {
  billionths = limit.units * 1_000_000 + excess
  expect parse_reading("{billionths}e-9").is_over(limit) == (excess > 0)
}
