// Finds a second header, as two logs have that were joined. It's a row with every sensor's name.
import ./cells { Cell }

// As the header's own cells are read.
spec fn text_in(cell: Cell) -> Text {
  unquoted = if cell.is_quoted { cell.inside.replace(`""`, `"`) } else { cell.inside }
  unquoted.trim().utf8_lossy()
}

// The text in each cell, from the one that begins at this offset.
spec fn texts_from(line: [u8], at: Int) -> [Text] {
  decreases line.size + 1 - at
  claim if 0 <= at <= line.size { result.size <= line[at..].count(byte => byte == ',') + 1 }

  if not (0 <= at <= line.size) { return [] }
  (cell, size) = cells.first_cell(line[at..])
  [text_in(cell)] + texts_from(line, at + size + 1)
}

pub spec fn has_every_name(line: [u8], names: Set<Text>) -> Bool {
  every name in names { texts_from(line, cells.cell_start(line, 1)).has(name) }
}

// Stops as soon as too few cells are left for the names that are missing. So a row of readings is
// usually settled by one cell, and one more for each column that's ignored.
pub fn is_found_in(line: [u8], commas: Int, names: Set<Text>) -> Bool {
  proved require commas == line.count(byte => byte == ',')
  claim result == has_every_name(line, names)

  var found = Set<Text>(), most_left = commas, at = cells.first_cell(line).1 + 1
  spec texts = texts_from(line, at)
  while at <= line.size and found.size + most_left >= names.size {
    invariant at >= 0 and (at > line.size or most_left > line[at..].count(byte => byte == ','))
    invariant every name in found { names.has(name) }
    invariant every name in names {
      texts.has(name) == (found.has(name) or texts_from(line, at).has(name))
    }

    (cell, size) = cells.first_cell(line[at..])
    if name_in(cell, names) is some(name) { found.add(name) }
    at += size + 1
    most_left -= 1
  }

  proof pigeonhole(found.keys(), name => name, names.keys())
  proof if has_every_name(line, names) {
    pigeonhole(names.keys(), name => name, found.keys() + texts_from(line, at))
  }

  found.size == names.size
}

// Nearly every cell can be looked up without a copy.
inline fn name_in(cell: Cell, names: Set<Text>) -> Str? {
  claim match result {
    some(name) => name == text_in(cell) and names.has(name)
    none => not names.has(text_in(cell))
  }

  has_doubled_quote = cell.is_quoted and cell.inside.has('"')
  position = match cell.inside.trim().utf8() {
    some(text) if not has_doubled_quote => names.position(text)
    else => names.position(cell.bytes().trim().utf8_lossy())
  }

  names.key_at(try position)
}
