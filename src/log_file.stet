// The file of readings. It's read twice, a batch at a time: once to check all of it before anything
// is written, and again to draw it. So it isn't held in memory, unless it can only be read once.
import cores
import crc
import io
import csv/split
import ./mesh { Sensor }
import ./recording { Frame, Header, Rows }
import ./table_file

type Source = on_disk(io.File, Size) | in_memory(List<u8>)

// Whole rows of the file. The header is row 0, so the number of any other row is its frame's.
pub type Batch { start: Size, size: Size, checksum: u32, rows: Rows, first_row: Size = 0 }

pub type LogFile { source: Source, pub readonly header: Header, pub readonly batches: List<Batch> }

const largest_batch = 1 << 16

// How much to read at a time, when looking for line breaks.
const block_size = 8192

// A small file is still cut into enough batches to keep every core busy.
fn batch_size(file_size: Size) -> Size { (file_size / 256).clamp(256, largest_batch) }

// Fails with the file's first mistake, if it has any. A last line with no line break may have been
// cut short, so it's never read, and `on_left_out` is called with its number.
pub fn open(path: Path, sensors: [Sensor], on_left_out: fn(Int)) -> LogFile {
  reader = io.reader(path)
  var source: Source = match reader.size() {
    some(size) if size > 0 => :on_disk(io.open(path), size)
    else => :in_memory(reader.read_all())
  }

  whole_size = source.size_of_whole_lines()
  if whole_size < source.size() {
    on_left_out(source.line_at(whole_size))
    source.truncate(whole_size)
  }

  if check_by_lines(source, sensors) is some((header, batches)) {
    return LogFile { source, header, batches }
  }

  // There's a mistake, or else a line break inside quotes or before the header.
  var bytes = List<u8>()
  source.read_onto(0, source.size(), edit bytes)
  header = recording.check(table_file.as_text(bytes), sensors)
  var batches = List<Batch>(), start: Size = 0
  for end in split.split_offsets(bytes, batch_size(bytes.size)) + [bytes.size] {
    batches.push(Batch.of(bytes[start..end], start, header) else panic("the table was checked"))
    start = end - 1
  }

  _ = number_rows(edit batches)
  LogFile { source: :in_memory(bytes), header, batches }
}

fn Batch.of(bytes: [u8], start: Size, header: Header) -> Batch? {
  Batch {
    start,
    size: bytes.size,
    checksum: crc.crc32c(0, bytes),
    rows: try header.count_rows(bytes),
  }
}

// Returns how many rows there are, and drops the batches that have none.
fn number_rows(edit batches: List<Batch>) -> Size {
  batches.retain(batch => batch.rows.count > 0)
  var count: Size = 0
  for edit batch in batches {
    batch.first_row = count
    count += batch.rows.count
  }

  count
}

// Checks the batches on all cores, taking every line break for the end of a row. If one is inside
// quotes, the batch that ends there has a mistake. Returns none if any has.
fn check_by_lines(source: Source, sensors: [Sensor]) -> (Header, List<Batch>)? {
  var first_line = List<u8>()
  source.read_past_line(0, edit first_line)
  header = try Header.of_line(first_line, sensors)
  size = batch_size(source.size())
  found = cores.map(List.filled_by(source.size().ceil_div(size), number => number * size), from => {
    var buffer = List<u8>()
    source.check_lines(from, min(from + size, source.size()), header, edit buffer)
  })

  var batches = List<Batch>()
  for batch in found { batches.push(try batch) }
  if number_rows(edit batches) < 2 { return none }
  (header, batches)
}

// Checks the lines that follow the line breaks between two offsets, and the first line if it's
// there.
fn Source.check_lines(self, from: Size, to: Size, header: Header, edit buffer: List<u8>) -> Batch? {
  buffer.clear()
  @read_onto(from, to - from, edit buffer)
  skipped = if from == 0 { 0 } else { buffer.find_or_end('\n') }
  if skipped < buffer.size { @read_past_line(to, edit buffer) }
  Batch.of(buffer[skipped..], from + skipped, header)
}

fn Source.size(self) -> Size {
  match self {
    :on_disk(_, size) => size
    :in_memory(bytes) => bytes.size
  }
}

// The file itself isn't changed.
fn Source.truncate(edit self, new_size: Size) {
  match edit self {
    :on_disk(_, size) => size = new_size
    :in_memory(bytes) => bytes.truncate(new_size)
  }
}

fn Source.read_onto(self, start: Size, size: Size, edit buffer: List<u8>) {
  match self {
    :on_disk(file, _) => {
      buffer.grow_by(size, 0)
      if file.read_at(start, edit buffer.last_items(size)) < size { fail file.error(:changed) }
    }
    :in_memory(bytes) => buffer.extend(bytes[start..start + size])
  }
}

// Reads up to and including the next line break, or else to the end.
fn Source.read_past_line(self, start: Size, edit buffer: List<u8>) {
  var at = start
  while at < @size() {
    (had, size) = (buffer.size, min(block_size, @size() - at))
    @read_onto(at, size, edit buffer)
    if buffer[had..].find('\n') is some(end) { return buffer.truncate(had + end + 1) }
    at += size
  }
}

// Returns the offset just past the last line break, or 0 if there's none.
fn Source.size_of_whole_lines(self) -> Size {
  var block = List<u8>(), end = @size()
  while end > 0 {
    start = max(end - block_size, 0)
    block.clear()
    @read_onto(start, end - start, edit block)
    if block.find_last('\n') is some(at) { return start + at + 1 }
    end = start
  }

  0
}

// Returns the number of the line that this offset is in.
fn Source.line_at(self, offset: Size) -> Int {
  var block = List<u8>(), line = 1
  for start in 0..offset by block_size {
    block.clear()
    @read_onto(start, min(block_size, offset - start), edit block)
    line += block.count(byte => byte == '\n')
  }

  line
}

// Calls `handle` with each of a batch's frames and its number. Fails if the batch is no longer the
// one that was checked.
pub fn LogFile.each_frame(
  self,
  batch: Batch,
  edit buffer: List<u8>,
  handle: fn(Int, Frame) fails io.Error,
) {
  buffer.clear()
  @source.read_onto(batch.start, batch.size, edit buffer)
  if @source is :on_disk(file, _) and crc.crc32c(0, buffer) != batch.checksum {
    fail file.error(:changed)
  }

  var number = batch.first_row
  @header.each_frame(buffer, batch.rows, frame => {
    if number > 0 { handle(number, frame) }
    number += 1
  })
}
