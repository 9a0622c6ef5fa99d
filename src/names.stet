// Looks for the sensors' names in a row of the log. A row that has them all is a second header.
import ./quotes { Cell }

// As the header's own cells are read.
spec fn text_in(cell: Cell) -> Text {
  unquoted = if cell.is_quoted { cell.inside.replace(`""`, `"`) } else { cell.inside }
  unquoted.trim().utf8_lossy()
}

// The text in each cell, from the one that begins at this offset.
spec fn texts_from(line: [u8], at: Int) -> [Text] {
  decreases line.size + 1 - at

  if not (0 <= at <= line.size) { return [] }
  (cell, size) = quotes.first_cell(line[at..])
  [text_in(cell)] + texts_from(line, at + size + 1)
}

pub spec fn are_all_in(line: [u8], names: Set<Text>) -> Bool {
  every name in names { texts_from(line, quotes.cell_start(line, 1)).has(name) }
}
