// Splits the log's rows into lines, and a line into its cells. Unlike in CSV, a row is always one
// line, and a quote is never a mistake, since it may be a garbled byte.
//
// The check of the rows and the search for a second header both go by these cells. So do a frame's
// readings, except that numbers.stet takes a shortcut through a row that has no quotes.

// Calls `handle` with each line that isn't blank, without its LF or CR LF, and with its index
// among all the lines. Returns the number of line breaks.
pub fn each_line<E>(batch: [u8], handle: fn(Size, [u8]) fails E) -> Size {
  var line_breaks: Size = 0
  for index, piece in batch.split('\n') {
    line = piece.strip_suffix("\r") else piece
    if not line.is_empty() { handle(index, line) }
    line_breaks = index
  }

  line_breaks
}

// `inside` is without the quotes around a quoted cell, but any others are still doubled.
pub data Cell { inside: [u8], is_quoted: Bool }

pub fn Cell.bytes(self) -> List<u8> {
  if @is_quoted { @inside.replace(`""`, `"`) } else { copy @inside }
}

// Calls `handle` with each cell and its column, and returns how many there are.
pub fn each_cell(line: [u8], handle: fn(Size, Cell)) -> Size {
  var count: Size = 0, at: Size = 0
  while at <= line.size {
    (cell, size) = first_cell(line[at..])
    handle(count, cell)
    at += size + 1
    count += 1
  }

  count
}

// What one quick pass over a line finds. A quote, a CR and a zero all come before the comma, the
// digits and the letters in ASCII. So in most lines the lowest byte rules them out, with no search.
pub data Glance { commas: Int, lowest_byte: u8 }

pub inline fn Glance.may_have(self, byte: u8) -> Bool { @lowest_byte <= byte }

// Commas are counted in 16 bits, so that a vector holds many counts. A block can't overflow one.
const block_size = 1 << 15

pub simd fn glance_at(line: [u8]) -> Glance {
  claim result.commas == line.count(byte => byte == ',')
  claim if line.has(0) { result.may_have(0) }

  var commas = 0, lowest_byte: u8 = 255
  for block in line.chunks(block_size) {
    invariant commas + _rest.remaining().flatten().count(byte => byte == ',')
      == line.count(byte => byte == ',')
    invariant if line.has(0) {
      lowest_byte == 0 or any later in _rest.remaining() { later.has(0) }
    }

    spec had_zero = lowest_byte == 0
    var in_block: u16 = 0
    for at, byte in block {
      invariant in_block == block[..at].count(earlier => earlier == ',')
      invariant if had_zero or block[..at].has(0) { lowest_byte == 0 }

      in_block = in_block +% u16(Int(byte == ','))
      lowest_byte = min(lowest_byte, byte)
    }

    commas += in_block
  }

  Glance { commas, lowest_byte }
}

// How many cells a line has. `glance` has to be of the same line.
pub inline fn count_in(line: [u8], glance: Glance) -> Int {
  if glance.may_have('"') and line.has('"') {
    each_cell(line, (_, _) => {})
  } else {
    glance.commas + 1
  }
}

// Where a column's cell begins, which is past the end if the row has no such cell.
pub spec fn cell_start(line: [u8], column: Int) -> Int {
  decreases column
  claim result >= 0

  if column <= 0 { return 0 }
  before = cell_start(line, column - 1)
  if before > line.size { before } else { before + first_cell(line[before..]).1 + 1 }
}

pub spec fn cell_at(line: [u8], column: Int) -> [u8] {
  first_cell(line[min(cell_start(line, column), line.size)..]).0.inside
}

// In a row that has no quotes, those are the cells that a frame is read from.
pub proof fn splits_at_commas(line: [u8], column: Int) {
  require not line.has('"'), 0 <= column < line.parts(',').size
  decreases column
  claim cell_start(line, column) <= line.size
    and line[cell_start(line, column)..].parts(',') == line.parts(',')[column..]
  claim cell_at(line, column) == line.parts(',')[column]

  if column > 0 { splits_at_commas(line, column - 1) }
}

// Also returns the cell's size, with its quotes and without its comma.
pub inline fn first_cell(text: [u8]) -> (Cell, Size) {
  if quoted_size(text) is some(size) {
    return (Cell { inside: text[1..size - 1], is_quoted: true }, size)
  }

  size = text.find_or_end(',')
  (Cell { inside: text[..size], is_quoted: false }, size)
}

// Returns the size of the cell that `text` begins with, if it's quoted. It has to begin with a
// quote, and the next one that isn't doubled has to come just before a comma or the end.
fn quoted_size(text: [u8]) -> Size? {
  claim if result is some(size) {
    2 <= size <= text.size
      and text[0] == '"'
      and text[size - 1] == '"'
      and (size == text.size or text[size] == ',')
  }

  if text.get(0) != '"' { return none }
  size = try closed_size(text)
  if size == text.size or text[size] == ',' { size } else { none }
}

// `text` begins with a quote. Returns the offset just past the next one that isn't doubled.
pub inline fn closed_size(text: [u8]) -> Size? {
  claim if result is some(size) { 2 <= size <= text.size and text[size - 1] == '"' }

  var at: Size = 1
  loop {
    after = at + (try text[at..].find('"')) + 1
    if after == text.size or text[after] != '"' { return after }
    at = after + 1
  }
}
