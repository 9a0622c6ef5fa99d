// Compresses a picture's bytes from its runs, so the work depends on how often the ink changes and
// not on the number of pixels. That goes for the checksum too.
import masks
import ./deflate_code { Code, RowLength, literal_count, max_match, min_match, period }
import ./runs { Run, ink_of, lanes, position_of }

// Some pixels, compressed. For the checksum, `sum` adds up their inks, and `moment` adds up each
// ink times its position. `buffer` has spare bytes after the first `size`.
pub type Stream {
  buffer: List<u8> = [],
  size: Size = 0,
  pub readonly pixel_count: Size = 0,
  sum: Int = 0,
  moment: Int = 0,
}

pub fn Stream.new() -> Stream { Stream {} }

pub fn Stream.bytes(self) -> [u8] { @buffer[..@size] }

// Starts again, and keeps the memory.
pub fn Stream.clear(edit self) { (@size, @pixel_count, @sum, @moment) = (0, 0, 0, 0) }

// Adds bytes that stand for no pixels, such as a header.
pub fn Stream.add_raw(edit self, raw: [u8]) {
  @make_room(raw.size)
  @buffer[@size..@size + raw.size].copy_from(raw)
  @size += raw.size
}

pub fn Stream.overwrite_be32(edit self, at: Size, number: u32) { @buffer.store_be32(at, number) }

inline fn Stream.make_room(edit self, more: Int) {
  if @buffer.size < @size + more { @buffer.grow_to(@size + more + 4096, 0) }
}

// `moment` is from the first of these pixels.
inline fn Stream.count(edit self, pixels: Int, sum: Int, moment: Int) {
  @moment += moment + @pixel_count * sum
  @sum += sum
  @pixel_count += pixels
}

pub fn Stream.append(edit self, other: Stream) {
  @add_raw(other.bytes())
  @count(other.pixel_count, other.sum, other.moment)
}

// Begins a zlib stream (RFC 1950).
pub fn Stream.begin(edit self) {
  @add_raw([0x78, 0x01])
  @add_raw(deflate_code.block_header)
}

pub fn Stream.end(edit self) {
  low = (1 + @sum) % 65_521
  high = (@pixel_count + @pixel_count * @sum - @moment) % 65_521
  @add_raw([deflate_code.end_of_block])
  @add_raw(u32(high * 65_536 + low).be_bytes())
}

// Matches

const length_codes =
  List.filled_by(max_match - min_match + 1, n => deflate_code.length_code(min_match + n))

const one_back = deflate_code.distance_code(1)
const period_back = deflate_code.distance_code(period)

// Repeats earlier pixels, and leaves it to the caller to count them.
inline fn Stream.add_matches(edit self, length: Int, distance: Code) {
  require length >= min_match

  @make_room(4 * (length >> 8) + 16)
  var left = length
  while left > 0 {
    part = if left <= max_match { left } else { min(left - min_match, max_match) }
    code = length_codes[part - min_match].then(distance)
    @buffer.store_le64(@size, code.bits)
    @size += Int(code.size >> 3)
    left -= part
  }
}

// Adds a row twice, where `add_row` adds it once.
pub fn Stream.add_twice(edit self, add_row: fn(edit Stream)) {
  (start, sum, moment) = (@pixel_count, @sum, @moment)
  add_row(edit self)
  length = @pixel_count - start
  @add_matches(length, deflate_code.distance_code(length))
  @count(length, @sum - sum, @moment - moment - start * (@sum - sum))
}

// Runs

const literals = List.filled_by(literal_count, deflate_code.literal)

// A run up to this long takes at most 7 bytes.
const longest_short_run = 1 + 4 * max_match + (max_match - 1)

// Inks from here up are always in a RunTable. Of those below, a picture uses only the lowest few.
const first_high_ink = 128
const table_size = 1 << 16

// The bytes of each short run, by its ink and its length. Their number is in the top three bits.
pub type RunTable { low_inks: u8, lengths: u16, codes: List<u64> } where codes.size == table_size

// Makes a table for the inks below `low_inks` and the high ones, in rows of this length.
pub fn RunTable.new(low_inks: u8, row_length: Size) -> RunTable {
  require low_inks <= first_high_ink

  inks = literals[..low_inks] + literals[first_high_ink..]
  lengths = min(min(row_length, longest_short_run) + 1, table_size / inks.size)
  var codes = List.filled(table_size, u64(0)), stream = Stream()
  for length in 1..lengths {
    // The first literal is repeated, or else followed by matches.
    stream.clear()
    stream.add_raw([u8(1); 3].first_items(if length <= min_match { length } else { 1 }))
    spread = stream.bytes().load_le64_padded()
    if length > min_match { stream.add_matches(length - 1, one_back) }
    rest = (stream.bytes().load_le64_padded() - spread) | (u64(stream.size) << 61)
    for slot, literal in inks {
      codes[slot * lengths + length] = rest | (spread * u64(literal))
    }
  }

  RunTable { low_inks, lengths: u16(lengths), codes }
}

// Adds `count` runs, which are followed by their end and spare items. An ink that's too large for a
// literal stands for a pattern, and `add_pattern` is called with it and its length.
pub inline fn Stream.add_runs(
  edit self,
  run_table: RunTable,
  found: [Run],
  count: Size,
  add_pattern: fn(edit Stream, u8, Size),
) {
  origin = @pixel_count - Int(position_of(found[0]))
  var done: Size = 0, sums = LaneSums {}
  loop {
    @make_room(7 * (count - done) + 8 * lanes)
    var size = @size
    loop {
      written = write_block(
        run_table,
        found[done..=done + lanes],
        count - done,
        edit sums,
        edit @buffer,
        edit size,
      )
      if written < lanes {
        done += written
        break
      }

      done += lanes
    }

    @size = size
    @pixel_count = origin + Int(position_of(found[done]))
    if done == count { break }

    ink = ink_of(found[done])
    length = Size(position_of(found[done + 1]) - position_of(found[done]))
    if ink < literal_count {
      @add_long_run(ink, length)
    } else {
      add_pattern(edit self, ink, length)
    }

    done += 1
  }

  var sum = 0, doubled_moment = 0
  for k in 0..lanes { sum += sums.sums[k] }
  for k in 0..lanes / 2 { doubled_moment += Int(sums.doubled_moments[k]) }
  @moment += (doubled_moment - sum) / 2 + origin * sum
  @sum += sum
}

// For each run, these add up its ink times its length, and that times the sum of its two ends. Inks
// are below 2^8 and positions below 2^23, so nothing wraps.
data LaneSums {
  sums: [u32; lanes] = [0; lanes],
  doubled_moments: [u64; lanes / 2] = [0; lanes / 2],
}

// Writes up to eight runs, and stops before any that isn't in the table. Returns how many it wrote.
inline fn write_block(
  run_table: RunTable,
  block: [Run],
  most: Int,
  edit sums: LaneSums,
  edit buffer: [u8],
  edit size: Size,
) -> Size {
  require block.size == lanes + 1

  (low_inks, stride) = (i32(run_table.low_inks), i32(run_table.lengths))
  var inks = [i32(0); lanes], lengths = [i32(0); lanes], ends = [i32(0); lanes], unusual: u32 = 0
  for k in 0..lanes {
    (start, end) = (position_of(block[k]), position_of(block[k + 1]))
    (inks[k], lengths[k], ends[k]) = (block[k] & 255, end - start, start + end)
    unusual |= if (inks[k] >= literal_count) | (lengths[k] >= stride) { u32(1) << k } else { 0 }
  }

  var written: Size = lanes
  if unusual != 0 or most < lanes {
    written = min(masks.first_set_bit(u64(unusual)), most)
    for k in 0..lanes {
      is_kept = i32(k) < i32(written)
      (inks[k], lengths[k]) =
        (if is_kept { inks[k] } else { 0 }, if is_kept { lengths[k] } else { 0 })
    }
  }

  var places = [i32(0); lanes], weights = [u32(0); lanes]
  for k in 0..lanes {
    slot = if inks[k] < first_high_ink { inks[k] } else { inks[k] - first_high_ink + low_inks }
    places[k] = slot *% stride +% lengths[k]
    weights[k] = u32.wrap(inks[k] *% lengths[k])
    sums.sums[k] = sums.sums[k] +% weights[k]
  }

  for k in 0..lanes / 2 {
    sums.doubled_moments[k] = sums.doubled_moments[k]
      +% u64(weights[2 * k]) *% u64(u32.wrap(ends[2 * k]))
      +% u64(weights[2 * k + 1]) *% u64(u32.wrap(ends[2 * k + 1]))
  }

  edit out = buffer[size..size + 8 * lanes]
  var at = 0
  for k in 0..lanes {
    code = run_table.codes[u16.wrap(places[k])]
    out.store_le64(at, code)
    at += Int(code >> 61)
  }

  size += at
  written
}

fn Stream.add_long_run(edit self, ink: u8, length: Size) {
  @add_raw([literals[ink]])
  @add_matches(length - 1, one_back)
  @count(length, Int(ink) * length, Int(ink) * length * (length - 1) / 2)
}

// Patterns

// Inks that repeat every 8 pixels. `sums[n]` and `moments[n]` are for the first n of them.
pub type Pattern { literals: u64, sums: [u16; period + 1], moments: [u16; period + 1] }

pub fn Pattern.new(inks: [u8]) -> Pattern {
  require inks.size == period

  var pattern = Pattern { literals: 0, sums: [0; period + 1], moments: [0; period + 1] }
  for at, ink in inks {
    pattern.literals |= u64(literals[ink]) << (8 * at)
    pattern.sums[at + 1] = pattern.sums[at] + u16(ink)
    pattern.moments[at + 1] = pattern.moments[at] + u16(ink) * u16(at)
  }

  pattern
}

pub inline fn Stream.add_pattern(edit self, pattern: Pattern, length: Size) {
  @make_room(2 * period)
  @buffer.store_le64(@size, pattern.literals)
  @buffer.store_le64(@size + period, pattern.literals)
  if length < period + min_match {
    @size += length
  } else {
    @size += period
    @add_matches(length - period, period_back)
  }

  (whole, rest) = (length / period, length % period)
  (whole_sum, rest_sum) = (whole * Int(pattern.sums[period]), Int(pattern.sums[rest]))
  @count(
    length,
    whole_sum + rest_sum,
    whole * Int(pattern.moments[period])
      + whole_sum * (whole - 1) * (period / 2)
      + Int(pattern.moments[rest])
      + rest_sum * whole * period,
  )
}

// Pixels

// Compresses any pixels, slowly. `above` has those that are one row earlier in the stream, or else
// is empty.
pub fn compress_pixels(pixels: [u8], above: [u8], row_length: RowLength) -> Stream {
  row_back = deflate_code.distance_code(row_length)
  var stream = Stream(), at: Size = 0
  while at < pixels.size {
    rest = pixels[at..]
    repeated = if at > 0 { rest.common_prefix(pixels[at - 1..]).size } else { 0 }
    copied = if above.is_empty() { 0 } else { rest.common_prefix(above[at..]).size }

    // A match with the row above takes up to three more bytes.
    if copied > repeated + 3 {
      stream.add_matches(copied, row_back)
      at += copied
    } else if repeated >= min_match {
      stream.add_matches(repeated, one_back)
      at += repeated
    } else {
      stream.add_raw([literals[rest[0]]])
      at += 1
    }
  }

  for ink in pixels { stream.count(1, Int(ink), 0) }
  stream.buffer = copy stream.bytes()
  stream
}
