import sim

fn digits(most: Int) -> Text {
  List.filled_by(Sim.below(most + 1), _ => "{Sim.below(10)}").join("")
}

// Mostly the cell before it with one byte changed, which its form may or may not allow.
fn cell_after(previous: Str) -> Text {
  if previous.is_empty() or Sim.below(4) == 0 {
    return sim.one_of(["", "", "-", "+"]) + digits(5) + sim.one_of([".", ".", ""]) + digits(4)
  }

  var letters = previous.char_list()
  letters[Sim.below(letters.size)] = sim.one_of("01234567890123456789-+./: e°".char_list())
  letters.map(letter => "{letter}").join("")
}

test "each cell reads as it would alone" (count: u8) {
  var row: List<Text> = [cell_after("")]
  for _ in 0..count { row.push(cell_after(row[row.size - 1])) }
  var out = List.filled(row.size, Packed(0))
  read_all(row.join(","), edit out)
  expect out == row.map(cell => temperature.parse_reading(cell).pack())
}

test "no form lets in a number that isn't a temperature" {
  var out = [Packed(0); 7]
  read_all("9999.99,10001,-99.999,-273.1,-273.2,-9999,0.000000", edit out)
  expect out.map(temperature.unpack) == [
    :measured(9999.99),
    :off_scale,
    :measured(-99.999),
    :measured(-273.1),
    :failed,
    :failed,
    :measured(0),
  ]
}
