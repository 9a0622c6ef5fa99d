import ./scale { Band }

type Cell = cool | warm | hottest | paper | stripe

fn Cell.band(self) -> Band? {
  match self {
    :cool => 0
    :warm => 1
    :hottest => scale.max_bands - 1
    :paper | :stripe => none
  }
}

fn Cell.ink(self) -> u8 {
  if @band() is some(band) { return ink.of_band(band) }
  if self is :paper { ink.paper } else { ink.dark_stripe }
}

test "a line is on the warmer side of each change of band, and nowhere else" (
  rows: [[Cell; 40]; 4],
) {
  var picture = Canvas(40, 4, ink.paper)
  for y in 0..4 { picture.row(y).copy_from(rows[y].map(cell => cell.ink())) }
  draw(edit picture)

  for y in 0..4 {
    for x, cell in rows[y] {
      is_line = 0 < x < 39
        and 0 < y < 3
        and cell.band() is some(band)
        and [rows[y][x - 1], rows[y][x + 1], rows[y - 1][x], rows[y + 1][x]].any(
          neighbor => neighbor.band() is some(other) and other < band
        )
      expect picture.row(y)[x] == cell.ink() + u8(Int(is_line))
    }
  }
}
