// A Huffman code for deflate (RFC 1951) in which every literal, and every match with its distance,
// is a whole number of bytes. So nothing is ever shifted into place, and pieces that were
// compressed apart can be joined by copying them.
import cursor/low_bits

// Only bytes below this can be written.
pub const literal_count = 133

pub const min_match = 3
pub const max_match = 258

// A match can reach back by 1, by this, or by the length of a row.
pub const period = 8

pub type RowLength = Int where 512 < it <= 1 << 14

// Bits in the order that they're written, lowest first.
pub data Code { bits: u64, size: u8 }

pub fn Code.then(self, next: Code) -> Code {
  Code { bits: @bits | (next.bits << @size), size: @size + next.size }
}

fn extra_bits(value: Int, size: Int) -> Code {
  Code { bits: u64(value % (1 << size)), size: u8(size) }
}

// With its extra bits, a length takes 7 bits if it's short or the longest, and otherwise 15. The
// symbols from 133 to 137 are never used, but a decoder wants a code with no gaps.
table symbol_size(symbol: Int) -> Int {
  0..=132   => 8
  133       => 6
  134       => 7
  135       => 10
  136       => 11
  137       => 12
  256       => 8
  257..=264 => 7
  265..=275 => 7 - (symbol - 261) / 4
  276..=284 => 15 - (symbol - 261) / 4
  285       => 7
  else      => 0
}

// With its extra bits, a distance takes 1, 9 or 17 bits. Symbols 1 and 2 only fill the gaps.
table distance_size(symbol: Int) -> Int {
  0       => 1
  1       => 2
  2       => 3
  5       => 8
  18..=27 => 17 - (symbol / 2 - 1)
  else    => 0
}

const symbol_sizes = List.filled_by(286, symbol_size)
const distance_sizes = List.filled_by(29, distance_size)
const symbols = canonical_codes(symbol_sizes)
const distances = canonical_codes(distance_sizes)

// Huffman codes are written with their highest bit first.
fn canonical_codes(sizes: [Int]) -> List<Code> {
  var codes = List.filled(sizes.size, Code { bits: 0, size: 0 }), next: u64 = 0
  for size in 1..=15 {
    next *= 2
    for symbol in 0..sizes.size {
      if sizes[symbol] != size { continue }
      codes[symbol] = Code { bits: next.reverse_bits() >> (64 - size), size: u8(size) }
      next += 1
    }
  }

  codes
}

pub fn literal(byte: Int) -> u8 {
  require 0 <= byte < literal_count

  u8(symbols[byte].bits)
}

pub const end_of_block = u8(symbols[256].bits)

pub fn length_code(length: Int) -> Code {
  require min_match <= length <= max_match

  if length == max_match { return symbols[285] }
  excess = length - min_match
  extra = max(excess.bit_width() - 3, 0)
  symbols[257 + 4 * extra + (excess >> extra)].then(extra_bits(excess, extra))
}

pub fn distance_code(distance: Int) -> Code {
  require distance == 1 or distance == period or RowLength.of(distance) is not none

  excess = distance - 1
  extra = max(excess.bit_width() - 2, 0)
  distances[2 * extra + (excess >> extra)].then(extra_bits(excess, extra))
}

// Begins the last block, and lists the code. An empty block comes first, to make whole bytes of it.
pub const block_header = write_header()

fn write_header() -> List<u8> {
  var out = low_bits.Writer.new()
  out.put(0b010, 10)
  out.put(0b101, 3)
  out.put(symbol_sizes.size - 257, 5)
  out.put(distance_sizes.size - 1, 5)

  // Each size from 0 to 15 is written in 4 bits, and the three symbols for repeats aren't used.
  out.put(15, 4)
  for number in 0..19 {
    out.put(if number < 3 { 0 } else { 4 }, 3)
  }

  for size in symbol_sizes + distance_sizes { out.put(Int(u8(size).reverse_bits() >> 4), 4) }
  out.finish()
}
