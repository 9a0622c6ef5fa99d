// Reads the mesh and the log's header, which are CSV: a quoted cell may run over several lines, and
// a stray quote is a mistake. The log's rows aren't CSV, and are split by log/cells.stet.
import csv
import ./mistake { Mistake }

// Calls `handle` with the line number and the cells of each row that isn't blank.
pub fn each_row(text: Str, handle: fn(Int, [Text]) fails Mistake) {
  var reader = csv.reader(text, ',')
  loop {
    has_row = reader.next() catch e { fail Mistake { line: e.line, message: "{e.kind.message()}" } }
    if not has_row { return }
    handle(reader.line, reader.row)
  }
}
