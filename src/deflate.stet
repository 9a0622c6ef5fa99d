// Compresses a picture's bytes from its runs, so the work depends on how often the ink changes and
// not on the number of pixels. That goes for the checksum too.
import ./deflate_code { Code, RowLength, literal_count, max_match, min_match, period }
import ./runs { Run, ink_of, position_of }

// Some pixels, compressed. For the checksum, `sum` adds up their inks, and `moment` adds up each
// ink times its position. `buffer` has spare bytes after the first `size`.
pub type Stream {
  buffer: List<u8> = [],
  size: Size = 0,
  pub readonly pixel_count: Size = 0,
  sum: Int = 0,
  moment: Int = 0,
}

pub fn Stream.new() -> Stream { Stream {} }

pub fn Stream.bytes(self) -> [u8] { @buffer[..@size] }

// Starts again, and keeps the memory.
pub fn Stream.clear(edit self) { (@size, @pixel_count, @sum, @moment) = (0, 0, 0, 0) }

// Adds bytes that stand for no pixels, such as a header.
pub fn Stream.add_raw(edit self, raw: [u8]) {
  @make_room(raw.size)
  @buffer[@size..@size + raw.size].copy_from(raw)
  @size += raw.size
}

pub fn Stream.overwrite_be32(edit self, at: Size, number: u32) { @buffer.store_be32(at, number) }

inline fn Stream.make_room(edit self, more: Int) {
  if @buffer.size < @size + more { @buffer.grow_to(@size + more + 4096, 0) }
}

// `moment` is from the first of these pixels.
inline fn Stream.count(edit self, pixels: Int, sum: Int, moment: Int) {
  @moment += moment + @pixel_count * sum
  @sum += sum
  @pixel_count += pixels
}

pub fn Stream.append(edit self, other: Stream) {
  @add_raw(other.bytes())
  @count(other.pixel_count, other.sum, other.moment)
}

// Begins a zlib stream (RFC 1950).
pub fn Stream.begin(edit self) {
  @add_raw([0x78, 0x01])
  @add_raw(deflate_code.block_header)
}

pub fn Stream.end(edit self) {
  low = (1 + @sum) % 65_521
  high = (@pixel_count + @pixel_count * @sum - @moment) % 65_521
  @add_raw([deflate_code.end_of_block])
  @add_raw(u32(high * 65_536 + low).be_bytes())
}

// Matches

const length_codes =
  List.filled_by(max_match - min_match + 1, n => deflate_code.length_code(min_match + n))

const one_back = deflate_code.distance_code(1)
const period_back = deflate_code.distance_code(period)

// Repeats earlier pixels, and leaves it to the caller to count them.
inline fn Stream.add_matches(edit self, length: Int, distance: Code) {
  require length >= min_match

  @make_room(4 * (length >> 8) + 16)
  var left = length
  while left > 0 {
    part = if left <= max_match { left } else { min(left - min_match, max_match) }
    code = length_codes[part - min_match].then(distance)
    @buffer.store_le64(@size, code.bits)
    @size += Int(code.size >> 3)
    left -= part
  }
}

// Adds a row twice, where `add_row` adds it once.
pub fn Stream.add_twice(edit self, add_row: fn(edit Stream)) {
  (start, sum, moment) = (@pixel_count, @sum, @moment)
  add_row(edit self)
  length = @pixel_count - start
  @add_matches(length, deflate_code.distance_code(length))
  @count(length, @sum - sum, @moment - moment - start * (@sum - sum))
}

// Runs

const literals = List.filled_by(literal_count, deflate_code.literal)

// A run up to this long takes at most 8 bytes.
const longest_short_run = 1 + 5 * max_match + 58

// A run's bytes are its ink's literal times `spread`, plus `matches`.
data RunCode { spread: u32, size: u32, matches: u64 }

const run_codes = List.filled_by(longest_short_run + 1, run_code)

fn run_code(length: Int) -> RunCode {
  if length <= min_match {
    return RunCode { spread: 0x010101 >> (24 - 8 * length), size: u32(length), matches: 0 }
  }

  var stream = Stream()
  stream.add_raw([0])
  stream.add_matches(length - 1, one_back)
  RunCode { spread: 1, size: u32(stream.size), matches: stream.bytes().load_le64_padded() }
}

// Adds `count` runs, which are followed by their end and spare items. An ink that's too large for a
// literal stands for a pattern, and `add_pattern` is called with it and its length.
pub fn Stream.add_runs(
  edit self,
  found: [Run],
  count: Size,
  add_pattern: fn(edit Stream, u8, Int),
) {
  origin = @pixel_count - Int(position_of(found[0]))
  (sum, moment) = run_sums(found, count)
  @moment += moment + origin * sum
  @sum += sum

  var done: Size = 0
  loop {
    @make_room(8 * (count - done))
    (written, size) = write_short_runs(found[done..count + 1], edit @buffer[@size..])
    done += written
    @size += size
    @pixel_count = origin + Int(position_of(found[done]))
    if done == count { return }

    ink = ink_of(found[done])
    length = Int(position_of(found[done + 1]) - position_of(found[done]))
    if ink < literal_count {
      @add_raw([literals[ink]])
      @add_matches(length - 1, one_back)
    } else if length > 0 {
      add_pattern(edit self, ink, length)
    }

    done += 1
  }
}

// Stops at a long run or a pattern. Returns how many runs it wrote, and in how many bytes.
simd fn write_short_runs(found: [Run], edit out: [u8]) -> (Size, Size) {
  require found.size >= 1, out.size >= 8 * (found.size - 1)

  var size: Size = 0
  for at in 0..found.size - 1 {
    ink = ink_of(found[at])
    length = Int(position_of(found[at + 1])) - Int(position_of(found[at]))
    if ink >= literal_count or not (0 <= length <= longest_short_run) { return (at, size) }
    code = run_codes[length]
    out.store_le64(size, code.matches | (u64(literals[ink]) * u64(code.spread)))
    size += Int(code.size)
  }

  (found.size - 1, size)
}

// Returns the sum and the moment of the runs that aren't patterns.
simd fn run_sums(found: [Run], count: Size) -> (Int, Int) {
  require count < found.size

  // Inks are below 2^8 and positions below 2^23, so nothing wraps.
  var sum: u32 = 0, doubled_moment: u64 = 0
  for at in 0..count {
    (start, end) = (u32.wrap(found[at]) >> 8, u32.wrap(found[at + 1]) >> 8)
    ink = u32.wrap(found[at]) & 255
    weight = (if ink < literal_count { ink } else { 0 }) *% (end -% start)
    sum = sum +% weight
    doubled_moment = doubled_moment +% u64(weight) *% u64(start +% end -% 1)
  }

  (Int(sum), Int(doubled_moment / 2))
}

// Patterns

// Inks that repeat every 8 pixels. `sums[n]` and `moments[n]` are for the first n of them.
pub type Pattern { literals: u64, sums: [u16; period + 1], moments: [u16; period + 1] }

pub fn Pattern.new(inks: [u8]) -> Pattern {
  require inks.size == period

  var pattern = Pattern { literals: 0, sums: [0; period + 1], moments: [0; period + 1] }
  for at, ink in inks {
    pattern.literals |= u64(literals[ink]) << (8 * at)
    pattern.sums[at + 1] = pattern.sums[at] + u16(ink)
    pattern.moments[at + 1] = pattern.moments[at] + u16(ink) * u16(at)
  }

  pattern
}

pub fn Stream.add_pattern(edit self, pattern: Pattern, length: Size) {
  @make_room(2 * period)
  @buffer.store_le64(@size, pattern.literals)
  @buffer.store_le64(@size + period, pattern.literals)
  if length < period + min_match {
    @size += length
  } else {
    @size += period
    @add_matches(length - period, period_back)
  }

  (whole, rest) = (length / period, length % period)
  (whole_sum, rest_sum) = (whole * Int(pattern.sums[period]), Int(pattern.sums[rest]))
  @count(
    length,
    whole_sum + rest_sum,
    whole * Int(pattern.moments[period])
      + whole_sum * (whole - 1) * (period / 2)
      + Int(pattern.moments[rest])
      + rest_sum * whole * period,
  )
}

// Pixels

// Compresses any pixels, slowly. `above` has those that are one row earlier in the stream, or else
// is empty.
pub fn compress_pixels(pixels: [u8], above: [u8], row_length: RowLength) -> Stream {
  row_back = deflate_code.distance_code(row_length)
  var stream = Stream(), at: Size = 0
  while at < pixels.size {
    rest = pixels[at..]
    repeated = if at > 0 { rest.common_prefix(pixels[at - 1..]).size } else { 0 }
    copied = if above.is_empty() { 0 } else { rest.common_prefix(above[at..]).size }

    // A match with the row above takes up to three more bytes.
    if copied > repeated + 3 {
      stream.add_matches(copied, row_back)
      at += copied
    } else if repeated >= min_match {
      stream.add_matches(repeated, one_back)
      at += repeated
    } else {
      stream.add_raw([literals[rest[0]]])
      at += 1
    }
  }

  for ink in pixels { stream.count(1, Int(ink), 0) }
  stream.buffer = copy stream.bytes()
  stream
}
