// Splits a line of the log into its cells. Unlike in CSV, a row is always one line, and a quote is
// never a mistake, since it may be a garbled byte.
//
// The check of the rows and the search for a second header both go by these cells. So do a frame's
// readings, except that numbers.stet takes a shortcut through a row that has no quotes.

// `inside` is without the quotes around a quoted cell, but any others are still doubled.
pub data Cell { inside: [u8], is_quoted: Bool }

pub fn Cell.bytes(self) -> List<u8> {
  if @is_quoted { @inside.replace(`""`, `"`) } else { copy @inside }
}

// Calls `handle` with each cell and its column, and returns how many there are.
pub fn each_cell(line: [u8], handle: fn(Size, Cell)) -> Size {
  var count: Size = 0, at: Size = 0
  while at <= line.size {
    (cell, size) = first_cell(line[at..])
    handle(count, cell)
    at += size + 1
    count += 1
  }

  count
}

// Where a column's cell begins, which is past the end if the row has no such cell.
pub spec fn cell_start(line: [u8], column: Int) -> Int {
  decreases column
  claim result >= 0

  if column <= 0 { return 0 }
  before = cell_start(line, column - 1)
  if before > line.size { before } else { before + first_cell(line[before..]).1 + 1 }
}

pub spec fn cell_at(line: [u8], column: Int) -> [u8] {
  first_cell(line[min(cell_start(line, column), line.size)..]).0.inside
}

// In a row that has no quotes, those are the cells that a frame is read from.
pub proof fn splits_at_commas(line: [u8], column: Int) {
  require not line.has('"'), 0 <= column < line.parts(',').size
  decreases column
  claim cell_start(line, column) <= line.size
    and line[cell_start(line, column)..].parts(',') == line.parts(',')[column..]
  claim cell_at(line, column) == line.parts(',')[column]

  if column > 0 { splits_at_commas(line, column - 1) }
}

// Also returns the cell's size, with its quotes and without its comma.
pub inline fn first_cell(text: [u8]) -> (Cell, Size) {
  if quoted_size(text) is some(size) {
    return (Cell { inside: text[1..size - 1], is_quoted: true }, size)
  }

  size = text.find_or_end(',')
  (Cell { inside: text[..size], is_quoted: false }, size)
}

// Returns the size of the cell that `text` begins with, if it's quoted. It has to begin with a
// quote, and the next one that isn't doubled has to come just before a comma or the end.
fn quoted_size(text: [u8]) -> Size? {
  claim if result is some(size) {
    2 <= size <= text.size
      and text[0] == '"'
      and text[size - 1] == '"'
      and (size == text.size or text[size] == ',')
  }

  if text.get(0) != '"' { return none }
  size = try closed_size(text)
  if size == text.size or text[size] == ',' { size } else { none }
}

// `text` begins with a quote. Returns the offset just past the next one that isn't doubled.
pub inline fn closed_size(text: [u8]) -> Size? {
  claim if result is some(size) { 2 <= size <= text.size and text[size - 1] == '"' }

  var at: Size = 1
  loop {
    after = at + (try text[at..].find('"')) + 1
    if after == text.size or text[after] != '"' { return after }
    at = after + 1
  }
}
