// Compresses a picture's bytes from its runs, so the work depends on how often the ink changes and
// not on the number of pixels. That goes for the checksum too.
import masks
import ./deflate_code { Code, RowLength, literal_count, max_match, min_match, period }
import ./runs { Run, ink_of, lanes, position_of }

// Some pixels, compressed, as the bytes of `buffer` from `start` up to `end`. For the checksum,
// `sum` adds up their inks, and `moment` adds up each ink times its position.
pub type Stream {
  buffer: List<u8> = [],
  front_room: Size = 0,
  start: Size = 0,
  end: Size = 0,
  pub readonly pixel_count: Size = 0,
  sum: Int = 0,
  moment: Int = 0,
  places: List<u16> = [],  // Room for `add_runs` to work in.
}

pub fn Stream.new() -> Stream { Stream {} }

pub fn Stream.reserve(edit self, bytes: Size) { @buffer.reserve(bytes) }

pub fn Stream.bytes(self) -> [u8] { @buffer[@start..@end] }

// Starts again, and keeps the memory.
pub fn Stream.clear(edit self) {
  (@start, @end, @pixel_count, @sum, @moment) = (@front_room, @front_room, 0, 0, 0)
}

// Adds bytes that stand for no pixels, such as a header.
pub fn Stream.add_raw(edit self, raw: [u8]) {
  @make_room(raw.size)
  @buffer[@end..@end + raw.size].copy_from(raw)
  @end += raw.size
}

pub fn Stream.overwrite_be32(edit self, at: Size, number: u32) {
  @buffer.store_be32(@start + at, number)
}

inline fn Stream.make_room(edit self, more: Int) {
  if @buffer.size < @end + more { @buffer.grow_to(@end + more + 1024, 0) }
}

// `moment` is from the first of these pixels.
inline fn Stream.count(edit self, pixels: Int, sum: Int, moment: Int) {
  @moment += moment + @pixel_count * sum
  @sum += sum
  @pixel_count += pixels
}

// Puts another stream in front. The room that this makes there is kept, as `front_room`, so the
// next time it's unlikely to move anything.
pub fn Stream.prepend(edit self, front: Stream) {
  bytes = front.bytes()
  if @start < bytes.size {
    @buffer.replace_range(0, 0, List.filled(2 * bytes.size, 0))
    (@start, @end) = (@start + 2 * bytes.size, @end + 2 * bytes.size)
    @front_room += 2 * bytes.size
  }

  @start -= bytes.size
  @buffer[@start..@start + bytes.size].copy_from(bytes)
  @moment += front.moment + front.pixel_count * @sum
  @sum += front.sum
  @pixel_count += front.pixel_count
}

// A few pixels that are compressed once, for many streams. It's copied in whole blocks, each the
// size of a vector, so `blocks` has spare bytes after `size`.
pub type Snippet { blocks: List<[u8; 32]>, size: u16, pixel_count: u16, sum: u32, moment: Int }

pub inline fn Stream.append(edit self, snippet: Snippet) {
  @make_room(32 * snippet.blocks.size)
  for number, block in snippet.blocks { @buffer[@end..].chunk(number, 32).copy_from(block) }
  @end += snippet.size
  @count(snippet.pixel_count, snippet.sum, snippet.moment)
}

// Begins a zlib stream (RFC 1950).
pub fn Stream.begin(edit self) {
  @add_raw([0x78, 0x01])
  @add_raw(deflate_code.block_header)
}

// Ends the stream with its Adler-32 checksum, whose two halves are each modulo 65,521.
pub fn Stream.finish(edit self) {
  low = (1 + @sum) % 65_521
  high = (@pixel_count + @pixel_count * @sum - @moment) % 65_521
  @add_raw([deflate_code.end_of_block])
  @add_raw(u32(high * 65_536 + low).be_bytes())
}

// Matches

const length_codes =
  List.filled_by(max_match - min_match + 1, n => deflate_code.length_code(min_match + n))

const one_back = deflate_code.distance_code(1)
const period_back = deflate_code.distance_code(period)

// Repeats earlier pixels, and leaves it to the caller to count them.
inline fn Stream.add_matches(edit self, length: Int, distance: Code) {
  require length >= min_match

  // A match takes at most 4 bytes, all but the last two cover over 256 pixels, and each is stored
  // as 8.
  @make_room(4 * (length >> 8) + 16)
  var left = length
  while left > 0 {
    part = if left <= max_match { left } else { min(left - min_match, max_match) }
    code = length_codes[part - min_match].then(distance)
    @buffer.store_le64(@end, code.bits)
    @end += Int(code.size >> 3)
    left -= part
  }
}

// Adds a row twice, where `add_row` adds it once.
pub fn Stream.add_twice(edit self, add_row: fn(edit Stream)) {
  (start, sum, moment) = (@pixel_count, @sum, @moment)
  add_row(edit self)
  length = @pixel_count - start
  @add_matches(length, deflate_code.distance_code(length))
  @count(length, @sum - sum, @moment - moment - start * (@sum - sum))
}

// Runs

const literals = List.filled_by(literal_count, deflate_code.literal)

// A run up to this long takes at most 7 bytes.
const longest_short_run = 1 + 4 * max_match + (max_match - 1)

// Inks from here up are always in a RunTable. Of those below, a picture uses only the lowest few.
const first_high_ink = 128
const table_size = 1 << 16
const not_in_table = table_size - 1

// A short run's bytes leave the top three bits of a word free, to say how many they are.
const size_shift = 61

// The bytes of each short run, by its ink and its length.
pub type RunTable { low_inks: u8, lengths: u16, codes: List<u64> } where codes.size == table_size

// Makes a table for the inks below `low_inks` and the high ones, in rows of this length.
pub fn RunTable.new(low_inks: u8, row_length: Size) -> RunTable {
  require low_inks <= first_high_ink

  inks = literals[..low_inks] + literals[first_high_ink..]
  lengths = min(min(row_length, longest_short_run) + 1, not_in_table / inks.size)
  var codes = List.filled(table_size, u64(0)), stream = Stream()
  for length in 1..lengths {
    // The first literal is repeated, or else followed by matches.
    stream.clear()
    stream.add_raw([u8(1); 3].first_items(if length <= min_match { length } else { 1 }))
    spread = stream.bytes().load_le64_padded()
    if length > min_match { stream.add_matches(length - 1, one_back) }
    rest = (stream.bytes().load_le64_padded() - spread) | (u64(stream.end) << size_shift)
    for slot, literal in inks {
      codes[slot * lengths + length] = rest | (spread * u64(literal))
    }
  }

  RunTable { low_inks, lengths: u16(lengths), codes }
}

// Adds `count` runs, which are followed by their end and spare items. An ink that's too large for a
// literal stands for a pattern, and `add_pattern` is called with it and its length.
pub inline fn Stream.add_runs(
  edit self,
  run_table: RunTable,
  found: [Run],
  count: Size,
  add_pattern: fn(edit Stream, u8, u16),
) {
  // The places are all found first. Reading each back as soon as it's written is much slower.
  @places.grow_to(count + 2 * lanes, 0)
  origin = @pixel_count - Int(position_of(found[0]))
  (sum, moment) = run_table.find_places(found, count, edit @places)
  @moment += moment + origin * sum
  @sum += sum

  var done: Size = 0
  loop {
    done = @add_from_table(run_table, done)
    @pixel_count = origin + Int(position_of(found[done]))
    if done == count { return }

    ink = ink_of(found[done])
    length = Size(position_of(found[done + 1]) - position_of(found[done]))
    if ink < literal_count {
      @add_long_run(run_table, ink, length)
    } else {
      add_pattern(edit self, ink, u16(length))
    }

    done += 1
  }
}

// Finds each run in the table, and returns the sum and the moment of those that are there.
simd fn RunTable.find_places(self, found: [Run], count: Size, edit places: [u16]) -> (Int, Int) {
  // Inks are below 2^8 and positions below 2^23, so only the lanes that aren't kept can wrap.
  var sums = [u32(0); lanes], doubled_moments = [u64(0); lanes / 2]
  for at in 0..=count by lanes {
    block = found[at..=at + lanes]
    edit out = places[at..at + lanes]
    left = i32(count - at)
    var found_places = [u16(0); lanes], weights = [u32(0); lanes], ends = [u32(0); lanes]
    for k in 0..lanes {
      (start, end, ink) = (position_of(block[k]), position_of(block[k + 1]), block[k] & 255)
      is_kept = (ink < literal_count) & (end - start < i32(@lengths)) & (i32(k) < left)
      found_places[k] = u16.wrap(if is_kept { @place_of(ink, end - start) } else { not_in_table })
      weights[k] = u32.wrap(if is_kept { ink *% (end - start) } else { 0 })
      ends[k] = u32.wrap(start + end)
      sums[k] = sums[k] +% weights[k]
    }

    for k in 0..lanes { out[k] = found_places[k] }
    for k in 0..lanes / 2 {
      doubled_moments[k] = doubled_moments[k]
        +% u64(weights[2 * k]) *% u64(ends[2 * k])
        +% u64(weights[2 * k + 1]) *% u64(ends[2 * k + 1])
    }
  }

  var sum: u32 = 0, doubled_moment: u64 = 0
  for k in 0..lanes { sum = sum +% sums[k] }
  for k in 0..lanes / 2 { doubled_moment = doubled_moment +% doubled_moments[k] }
  (Int(sum), (Int(doubled_moment) - sum) / 2)
}

// Adds runs from number `first` on, and returns the number of the first that isn't in the table.
inline fn Stream.add_from_table(edit self, run_table: RunTable, first: Size) -> Size {
  var at = first
  loop {
    @make_room(8 * lanes)
    edit out = @buffer[@end..@end + 8 * lanes]
    block = @places[at..at + lanes]
    missing = masks.bitmask_x16(k => block[k] == not_in_table)
    var size = 0
    if missing != 0 {
      count = masks.first_set_bit(missing)
      for place in block[..count] { run_table.write(place, edit out, edit size) }
      @end += size
      return at + count
    }

    for k in 0..lanes { run_table.write(block[k], edit out, edit size) }
    @end += size
    at += lanes
  }
}

inline fn RunTable.write(self, place: u16, edit out: [u8], edit size: Int) {
  code = @codes[place]
  out.store_le64(size, code)
  size += Int(code >> size_shift)
}

inline fn RunTable.place_of(self, ink: i32, length: i32) -> i32 {
  slot = if ink < first_high_ink { ink } else { ink - first_high_ink + i32(@low_inks) }
  slot *% i32(@lengths) +% length
}

const longest_repeats =
  deflate_code.length_code(max_match).then(one_back).bits * 0x0101_0101_0101_0101

// Adds a run that's too long for the table, as a shorter one and some of the longest matches.
inline fn Stream.add_long_run(edit self, run_table: RunTable, ink: u8, length: Size) {
  repeats = (length - run_table.lengths) / max_match + 1
  @make_room(repeats + 16)
  place = run_table.place_of(i32(ink), i32(length - repeats * max_match))
  var end: Int = @end
  run_table.write(u16(place), edit @buffer, edit end)
  for at in end..end + repeats by 8 { @buffer.store_le64(at, longest_repeats) }
  @end = end + repeats
  @count(length, Int(ink) * length, Int(ink) * length * (length - 1) / 2)
}

// Patterns

// Inks that repeat every 8 pixels. `sums[n]` and `moments[n]` are for the first n of them.
pub type Pattern { literals: u64, sums: [u16; period + 1], moments: [u16; period + 1] }

pub fn Pattern.new(inks: [u8]) -> Pattern {
  require inks.size == period

  var pattern = Pattern { literals: 0, sums: [0; period + 1], moments: [0; period + 1] }
  for at, ink in inks {
    pattern.literals |= u64(literals[ink]) << (8 * at)
    pattern.sums[at + 1] = pattern.sums[at] + u16(ink)
    pattern.moments[at + 1] = pattern.moments[at] + u16(ink) * u16(at)
  }

  pattern
}

// What follows a pattern's first period, by the length of the whole. The top byte is its size.
const pattern_matches = List.filled_by(period + max_match + 1, length => {
  if length < period + min_match { return u32(length) << 24 }
  code = length_codes[length - period - min_match].then(period_back)
  u32(code.bits) | (u32(period + code.size / 8) << 24)
})

pub inline fn Stream.add_pattern(edit self, pattern: Pattern, length: u16) {
  @make_room(2 * period)
  edit out = @buffer[@end..@end + 2 * period]
  out.store_le64(0, pattern.literals)
  if pattern_matches.get(length) is some(matches) {
    out.store_le64(period, if length < period + min_match { pattern.literals } else { matches })
    @end += matches >> 24
  } else {
    @end += period
    @add_matches(length - period, period_back)
  }

  (whole, rest) = (Int(length / period), length % period)
  (whole_sum, rest_sum) = (whole * Int(pattern.sums[period]), Int(pattern.sums[rest]))
  @count(
    length,
    whole_sum + rest_sum,
    whole * Int(pattern.moments[period])
      + whole_sum * (whole - 1) * (period / 2)
      + Int(pattern.moments[rest])
      + rest_sum * whole * period,
  )
}

// Pixels

// Compresses any pixels, slowly. `above` has those that are one row earlier in the stream, or else
// is empty.
pub fn compress_pixels(pixels: [u8], above: [u8], row_length: RowLength) -> Snippet {
  row_back = deflate_code.distance_code(row_length)
  var stream = Stream(), at: Size = 0
  while at < pixels.size {
    rest = pixels[at..]
    repeated = if at > 0 { rest.common_prefix(pixels[at - 1..]).size } else { 0 }
    copied = if above.is_empty() { 0 } else { rest.common_prefix(above[at..]).size }

    // A match with the row above takes up to three more bytes.
    if copied > repeated + 3 {
      stream.add_matches(copied, row_back)
      at += copied
    } else if repeated >= min_match {
      stream.add_matches(repeated, one_back)
      at += repeated
    } else {
      stream.add_raw([literals[rest[0]]])
      at += 1
    }
  }

  for ink in pixels { stream.count(1, Int(ink), 0) }
  Snippet {
    blocks: stream.bytes().chunks(32).map(part => {
      var block = [u8(0); 32]
      block[..part.size].copy_from(part)
      block
    }),
    size: u16(stream.end),
    pixel_count: u16(stream.pixel_count),
    sum: u32(stream.sum),
    moment: stream.moment,
  }
}
