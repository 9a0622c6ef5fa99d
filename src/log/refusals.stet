// What a user is told when a damaged log is refused.
import csv
import ../mistake { Mistake }

pub type Refusal =
  | zero_bytes
  | open_quote
  | second_header
  | lone_cr
  | wrong_width(found: Int, expected: Int)

pub fn Refusal.at_line(self, line: Int) -> Mistake { Mistake { line, message: @message() } }

fn Refusal.message(self) -> Text {
  match self {
    :zero_bytes => "this line has zero bytes, so rows may have been lost"
    :open_quote => "a quote may be open, since a cell of the header has a comma after a line break"
    :second_header => "this is a second header, so split the log here"
    :lone_cr => "{csv.ErrorKind.bare_cr.message()}"
    :wrong_width(found, expected) => "expected {expected} cells, as in the header, not {found}"
  }
}

pub fn no_frames() -> Mistake {
  Mistake { line: 1, message: "expected a header, and then a row for each frame" }
}
