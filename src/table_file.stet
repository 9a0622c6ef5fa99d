// What the two input files have in common: both are CSV, and a mistake in one has a line number.
import csv

pub data Mistake { line: Int, message: Text }
pub data NotUtf8 {}

pub fn as_text(bytes: [u8]) -> Str { bytes.utf8() else fail NotUtf8 {} }

// Calls `handle` with the line number and the cells of each row that isn't blank.
pub fn each_row(text: Str, handle: fn(Int, [Text]) fails Mistake) {
  var reader = csv.reader(text, ',')
  loop {
    has_row = reader.next() catch e { fail Mistake { line: e.line, message: "{e.kind.message()}" } }
    if not has_row { return }
    handle(reader.line, reader.row)
  }
}
