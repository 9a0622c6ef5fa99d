// Splits the log's header into its cells. Unlike a row, the header is strict CSV, so a quoted cell
// may run over several lines. Its quotes are walked three times, each to answer a question that the
// other two can't:
//
// 1. `size_in` finds where the header ends. It runs while the file is still being read, so that the
//    reader of CSV never sees the rows, whose quotes it would refuse. It has to find an end even if
//    the quotes are wrong, so it only counts them.
// 2. The reader of CSV gives the cells, or else the first quote or CR that CSV doesn't allow.
// 3. `may_have_taken_rows` finds a stray quote that has taken in rows. If a row closes it, that's
//    valid CSV. If not, the reader blames some row below it, and gives no cells to look in.
import ../mistake { Mistake }
import ../strict_csv
import ./cells
import ./refusals { Refusal }

const comma_or_quote = ascii_set(`,"`)
const line_ending = ascii_set("\r\n")

// It takes a comma to tell, since garbled bytes can look like a byte-order mark.
pub fn is_utf_16(first_line: [u8]) -> Bool {
  first_line.be16(0) is some(0xfeff | 0xfffe) and first_line.contains("\0,")
}

// Returns the size of the header, with any blank lines before it, if it ends within these first
// bytes of the log.
pub fn size_in(start: [u8]) -> Size? {
  var is_in_quotes = false
  for at in start_of_header(start)..start.size {
    byte = start[at]
    if byte == '\n' and not is_in_quotes { return at + 1 }
    if byte == '"' { is_in_quotes = not is_in_quotes }
  }

  none
}

// Returns the number of the header's first line, and its cells. `bytes` are those that `size_in`
// measured, or else the whole log.
//
// A damaged header is refused for the fault on the earliest line. If that line has several, it's
// for the one that's looked for first here.
pub fn split(bytes: [u8]) -> (Int, List<Text>) {
  claim if succeeds { not bytes.contains("\0\0") }

  var header: (Int, List<Text>)? = none, damage = List<Mistake>()
  if bytes.find_bytes("\0\0") is some(at) {
    damage.push(Refusal.zero_bytes.at_line(line_at(bytes, at)))
  }

  strict_csv.each_row(bytes.utf8_lossy(), (line, row) => header = (line, row)) catch mistake {
    damage.push(mistake)
  }

  start = start_of_header(bytes)
  if may_have_taken_rows(bytes[start..]) {
    damage.push(Refusal.open_quote.at_line(line_at(bytes, start)))
  }

  if damage.min_by(mistake => mistake.line) is some(first) { fail first }
  header else fail refusals.no_frames()
}

// Whether a quoted cell has a comma after a line break, as one does that a stray quote has opened
// and a row has closed. Quotes that make no cell are left to the reader of CSV.
fn may_have_taken_rows(header: [u8]) -> Bool {
  var at: Size = 0
  while at < header.size {
    if header[at] == '"' {
      size = cells.closed_size(header[at..]) else return false
      if header[at..at + size].cut('\n').1 is some(rest) and rest.has(',') { return true }
      at += size
    } else {
      at += header[at..].find_in(comma_or_quote) else return false
    }

    if header.get(at) != ',' { return false }
    at += 1
  }

  false
}

// Returns the offset past any byte-order mark and blank lines.
fn start_of_header(bytes: [u8]) -> Size {
  mark = "\u{feff}"
  bytes.skip(if bytes.starts_with(mark) { mark.size } else { 0 }, line_ending)
}

fn line_at(bytes: [u8], offset: Size) -> Int { 1 + bytes[..offset].count(byte => byte == '\n') }
