// The file of readings. It's read twice, a batch at a time: once to check all of it before anything
// is written, and again to draw it. So it isn't held in memory, unless it can only be read once.
import cores
import crc
import io
import ../mesh { Sensor }
import ../mistake { Mistake, NotUtf8 }
import ./frames { Frame }
import ./header { Header }
import ./header_cells
import ./refusals
import ./row_check { BadRow }

type Source = on_disk(io.File, Size) | in_memory(List<u8>)

// Whole lines of the file, from after its header. `rows` doesn't count the lines that are left out
// as `missed` scans. If some of its frames are `chosen`, the others are skipped.
pub type Batch {
  start: Size,
  size: Size,
  checksum: u32,
  rows: Size,
  missed: List<Size>,
  first_frame: Size = 0,
  chosen: List<Int>? = none,
}

pub type LogFile { source: Source, pub readonly header: Header, pub readonly batches: List<Batch> }

// Why a line isn't a frame.
pub table LeftOut | message: Str {
  cut_short       | "the last line has no line break, so it's left out; add one if it's whole"
  missed_scan     | "no sensor works in this row, so it's left out"
}

const largest_batch = 1 << 16

// How much to read at a time, when looking for line breaks.
const block_size = 8192

// A small file is still cut into enough batches to keep every core busy.
fn batch_size(file_size: Size) -> Size { (file_size / 256).clamp(256, largest_batch) }

// Fails with the file's first mistake, if it has any. A last line with no line break may have been
// cut short, so it's never read, and `on_left_out` is called with its number. If it `skips_missed`
// scans, then so it is with each of theirs, in order.
pub fn open(
  path: Path,
  sensors: [Sensor],
  skips_missed: Bool,
  on_left_out: fn(Int, LeftOut),
) -> LogFile {
  claim before row_check.check(_, _, skips) { skips == skips_missed }

  reader = io.reader(path)
  var source: Source = match reader.size() {
    some(size) if size > 0 => :on_disk(io.open(path), size)
    else => :in_memory(reader.read_all())
  }

  var first_line = List<u8>()
  source.read_past_line(0, edit first_line)
  if header_cells.is_utf_16(first_line) { fail NotUtf8 {} }

  whole_size = source.size_of_whole_lines()
  if whole_size < source.size() {
    on_left_out(source.line_at(whole_size), :cut_short)
    source.truncate(whole_size)
  }

  header_bytes = source.read_header()
  header = Header.parse(header_bytes, sensors)
  (batches, missed) = source.check_rows(header_bytes, header, skips_missed)
  for line in missed { on_left_out(line, :missed_scan) }
  if batches.is_empty() { fail refusals.no_frames() }
  LogFile { source, header, batches }
}

// Returns everything, if the header never ends.
fn Source.read_header(self) -> List<u8> {
  var bytes = List<u8>()
  while bytes.size < @size() {
    @read_onto(bytes.size, min(bytes.size + block_size, @size() - bytes.size), edit bytes)
    if header_cells.size_in(bytes) is some(size) { return bytes[..size] }
  }

  bytes
}

type Checked = sound(Batch, new_lines: Size) | damaged(BadRow)

// Checks the lines after the header, on all cores, and returns the batches that have rows, and the
// numbers of the lines that are left out. Fails with the first mistake, whichever core finds one
// first.
fn Source.check_rows(
  self,
  header_bytes: [u8],
  header: Header,
  skips_missed: Bool,
) -> (List<Batch>, List<Int>) {
  (start, size) = (header_bytes.size, batch_size(@size()))
  offsets = List.filled_by((@size() - start).ceil_div(size), number => start - 1 + number * size)
  results = cores.map(offsets, from => {
    @check_lines(from, min(from + size, @size()), header, skips_missed)
  })

  var batches = List<Batch>(), missed = List<Int>()
  var frames: Size = 0, line = header_bytes.count(byte => byte == '\n')
  for checked in results {
    match checked {
      :sound(batch, new_lines) => {
        if batch.rows > 0 { batches.push(Batch { ..batch, first_frame: frames + 1 }) }
        for index in batch.missed { missed.push(line + index) }
        frames += batch.rows
        line += new_lines
      }
      :damaged(row) => fail row.refusal.at_line(line + row.index)
    }
  }

  (batches, missed)
}

// Checks the lines that follow the line breaks between two offsets. The batch begins with the first
// of those breaks, so its line 0 is blank, and is really the end of the line before.
fn Source.check_lines(self, from: Size, to: Size, header: Header, skips_missed: Bool) -> Checked {
  var buffer = List<u8>()
  @read_onto(from, to - from, edit buffer)
  skipped = buffer.find_or_end('\n')
  if skipped < buffer.size { @read_past_line(to, edit buffer) }
  (start, lines) = (from + skipped, buffer[skipped..])
  contents = row_check.check(header, lines, skips_missed) catch row { return :damaged(row) }
  batch = Batch {
    start,
    size: lines.size,
    checksum: crc.crc32c(0, lines),
    rows: contents.frames,
    missed: contents.missed,
  }

  :sound(batch, if lines.is_empty() { 0 } else { contents.line_breaks - 1 })
}

fn Source.size(self) -> Size {
  match self {
    :on_disk(_, size) => size
    :in_memory(bytes) => bytes.size
  }
}

// The file itself isn't changed.
fn Source.truncate(edit self, new_size: Size) {
  match edit self {
    :on_disk(_, size) => size = new_size
    :in_memory(bytes) => bytes.truncate(new_size)
  }
}

fn Source.read_onto(self, start: Size, size: Size, edit buffer: List<u8>) {
  match self {
    :on_disk(file, _) => {
      buffer.grow_by(size, 0)
      if file.read_at(start, edit buffer.last_items(size)) < size { fail file.error(:changed) }
    }
    :in_memory(bytes) => buffer.extend(bytes[start..start + size])
  }
}

// Reads up to and including the next line break, or else to the end.
fn Source.read_past_line(self, start: Size, edit buffer: List<u8>) {
  var at = start
  while at < @size() {
    (had, size) = (buffer.size, min(block_size, @size() - at))
    @read_onto(at, size, edit buffer)
    if buffer[had..].find('\n') is some(end) { return buffer.truncate(had + end + 1) }
    at += size
  }
}

// Returns the offset just past the last line break, or 0 if there's none.
fn Source.size_of_whole_lines(self) -> Size {
  var block = List<u8>(), end = @size()
  while end > 0 {
    start = max(end - block_size, 0)
    block.clear()
    @read_onto(start, end - start, edit block)
    if block.find_last('\n') is some(at) { return start + at + 1 }
    end = start
  }

  0
}

// Returns the number of the line that this offset is in.
fn Source.line_at(self, offset: Size) -> Int {
  var block = List<u8>(), line = 1
  for start in 0..offset by block_size {
    block.clear()
    @read_onto(start, min(block_size, offset - start), edit block)
    line += block.count(byte => byte == '\n')
  }

  line
}

// Returns batches that give just the frames with these numbers, once each and in order.
pub fn LogFile.batches_of(self, numbers: [Int]) -> List<Batch> {
  numbers.sorted()
    .chunks_by(number => @find_batch(number))
    .map(chosen => { Batch { ..@batches[@find_batch(chosen[0])], chosen } })
}

fn LogFile.find_batch(self, frame: Int) -> Size {
  @batches.partition_point(batch => batch.first_frame + batch.rows <= frame)
}

// Calls `handle` with each of a batch's frames and its number. Fails if the batch is no longer the
// one that was checked.
pub fn LogFile.each_frame(
  self,
  batch: Batch,
  edit buffer: List<u8>,
  handle: fn(Int, Frame) fails io.Error,
) {
  buffer.clear()
  @source.read_onto(batch.start, batch.size, edit buffer)
  if @source is :on_disk(file, _) and crc.crc32c(0, buffer) != batch.checksum {
    fail file.error(:changed)
  }

  frames.each_frame(
    @header,
    buffer,
    batch.missed,
    batch.first_frame,
    number => batch.chosen?.has(number) else true,
    handle,
  )
}
