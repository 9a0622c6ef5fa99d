// Splits a row of readings that has quotes into its cells. Unlike in CSV, a row is always one line,
// and a quote is never a mistake, since it may be a garbled byte.

// `inside` is without the quotes around a quoted cell, but any others are still doubled.
pub data Cell { inside: [u8], is_quoted: Bool }

pub fn Cell.bytes(self) -> List<u8> {
  if @is_quoted { @inside.replace(`""`, `"`) } else { copy @inside }
}

// Calls `handle` with each cell and its column, and returns how many there are.
pub fn each_cell(line: [u8], handle: fn(Size, Cell)) -> Size {
  var count: Size = 0, at: Size = 0
  while at <= line.size {
    (cell, size) = first_cell(line[at..])
    handle(count, cell)
    at += size + 1
    count += 1
  }

  count
}

// Also returns the cell's size, with its quotes and without its comma.
pub inline fn first_cell(text: [u8]) -> (Cell, Size) {
  if quoted_size(text) is some(size) {
    return (Cell { inside: text[1..size - 1], is_quoted: true }, size)
  }

  size = text.find_or_end(',')
  (Cell { inside: text[..size], is_quoted: false }, size)
}

// Returns the size of the cell that `text` begins with, if it's quoted. It has to begin with a
// quote, and the next one that isn't doubled has to come just before a comma or the end.
fn quoted_size(text: [u8]) -> Size? {
  claim if result is some(size) {
    2 <= size <= text.size
      and text[0] == '"'
      and text[size - 1] == '"'
      and (size == text.size or text[size] == ',')
  }

  if text.get(0) != '"' { return none }
  var at: Size = 1
  loop {
    after = at + (try text[at..].find('"')) + 1
    if after == text.size or text[after] == ',' { return after }
    if text[after] != '"' { return none }
    at = after + 1
  }
}
