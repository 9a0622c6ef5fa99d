// A plain decompressor for blocks with fixed or listed codes, written from RFC 1951.
import cursor/low_bits

const length_bases = [
  3, 4, 5, 6, 7, 8, 9, 10, 11, 13, 15, 17, 19, 23, 27, 31, 35, 43, 51, 59, 67, 83, 99, 115, 131,
  163, 195, 227, 258,
]

const distance_bases = [
  1, 2, 3, 4, 5, 7, 9, 13, 17, 25, 33, 49, 65, 97, 129, 193, 257, 385, 513, 769, 1025, 1537, 2049,
  3073, 4097, 6145, 8193, 12_289, 16_385, 24_577,
]

// How many codes there are of each size, and the symbols in the order of their codes.
data Huffman { counts: List<Int>, symbols: List<Int> }

fn Huffman.new(sizes: [Int]) -> Huffman {
  // zlib refuses a code that has gaps.
  expect sizes.sum(size => if size == 0 { 0 } else { 1 << (15 - size) }) == 1 << 15
  var code = Huffman { counts: List.filled(16, 0), symbols: [] }
  for size in 1..=15 {
    for symbol, found in sizes {
      if found != size { continue }
      code.counts[size] += 1
      code.symbols.push(symbol)
    }
  }

  code
}

fn Huffman.read(self, edit bits: low_bits.Reader) -> Int {
  var code = 0, passed = 0
  for count in @counts[1..] {
    code = 2 * code + bits.unsigned(1)
    if code < count { return @symbols[passed + code] }
    code -= count
    passed += count
  }

  panic("the code has no gaps")
}

fn fixed_codes() -> (Huffman, Huffman) {
  sizes = List.filled(144, 8) + List.filled(112, 9) + List.filled(24, 7) + List.filled(8, 8)
  (Huffman(sizes), Huffman(List.filled(32, 5)))
}

// This doesn't know the three symbols for repeated sizes.
fn listed_codes(edit bits: low_bits.Reader) -> (Huffman, Huffman) {
  symbol_count = 257 + bits.unsigned(5)
  distance_count = 1 + bits.unsigned(5)
  order = [16, 17, 18, 0, 8, 7, 9, 6, 10, 5, 11, 4, 12, 3, 13, 2, 14, 1, 15]
  var size_sizes = List.filled(19, 0)
  for symbol in order[..4 + bits.unsigned(4)] { size_sizes[symbol] = bits.unsigned(3) }
  size_code = Huffman(size_sizes)
  sizes = List.filled_by(symbol_count + distance_count, _ => size_code.read(edit bits))
  expect sizes.all(size => size < 16)
  (Huffman(sizes[..symbol_count]), Huffman(sizes[symbol_count..]))
}

pub fn decompress(packed: [u8]) -> List<u8> {
  expect packed.starts_with([0x78, 0x01])
  var bits = low_bits.reader(packed[2..]), out = List<u8>()
  loop {
    is_last = bits.unsigned(1) == 1
    kind = bits.unsigned(2)
    expect kind == 1 or kind == 2
    (symbols, distances) = if kind == 1 { fixed_codes() } else { listed_codes(edit bits) }
    read_block(edit bits, symbols, distances, edit out)
    if is_last { break }
  }

  _ = bits.align()
  expect bits.remaining() == 32 and packed.be32(packed.size - 4) == plain_adler32(out)
  out
}

fn read_block(
  edit bits: low_bits.Reader,
  symbols: Huffman,
  distances: Huffman,
  edit out: List<u8>,
) {
  loop {
    symbol = symbols.read(edit bits)
    if symbol == 256 { return }
    if symbol < 256 {
      out.push(u8(symbol))
      continue
    }

    var length = length_bases[symbol - 257]
      + bits.unsigned(if symbol < 265 or symbol == 285 { 0 } else { (symbol - 261) / 4 })
    code = distances.read(edit bits)
    start = out.size - distance_bases[code] - bits.unsigned(max(code / 2 - 1, 0))
    while length > 0 {
      (at, part) = (out.size, min(length, out.size - start))
      out.grow_by(part, 0)
      out.copy_items(start, at, part)
      length -= part
    }
  }
}

fn plain_adler32(data: [u8]) -> u32 {
  var a = 1, b = 0
  for byte in data {
    a += byte
    b += a
  }

  u32(b % 65_521 * 65_536 + a % 65_521)
}
