// A plain decompressor for one block of fixed codes, written from RFC 1951's tables.
import cursor/low_bits

const length_bases = [
  3, 4, 5, 6, 7, 8, 9, 10, 11, 13, 15, 17, 19, 23, 27, 31, 35, 43, 51, 59, 67, 83, 99, 115, 131,
  163, 195, 227, 258,
]

const distance_bases = [
  1, 2, 3, 4, 5, 7, 9, 13, 17, 25, 33, 49, 65, 97, 129, 193, 257, 385, 513, 769, 1025, 1537, 2049,
  3073, 4097, 6145, 8193, 12_289, 16_385, 24_577,
]

pub fn decompress(packed: [u8]) -> List<u8> {
  expect packed.starts_with([0x78, 0x01])
  var bits = low_bits.reader(packed[2..]), out = List<u8>()
  expect bits.unsigned(3) == 0b011
  loop {
    symbol = read_symbol(edit bits)
    if symbol == 256 { break }
    if symbol < 256 {
      out.push(u8(symbol))
      continue
    }

    length = length_bases[symbol - 257]
      + bits.unsigned(if symbol < 265 or symbol == 285 { 0 } else { (symbol - 261) / 4 })
    code = extend_code(edit bits, 0, 5)
    distance = distance_bases[code] + bits.unsigned(max(code / 2 - 1, 0))
    for _ in 0..length { out.push(out[out.size - distance]) }
  }

  _ = bits.align()
  expect bits.remaining() == 32 and packed.be32(packed.size - 4) == plain_adler32(out)
  out
}

fn read_symbol(edit bits: low_bits.Reader) -> Int {
  seven = extend_code(edit bits, 0, 7)
  if seven <= 0b0010111 { return 256 + seven }
  eight = extend_code(edit bits, seven, 1)
  if eight <= 0b10111111 { return eight - 0b00110000 }
  if eight <= 0b11000111 { return 280 + eight - 0b11000000 }
  144 + extend_code(edit bits, eight, 1) - 0b110010000
}

fn extend_code(edit bits: low_bits.Reader, start: Int, count: Int) -> Int {
  var code = start
  for _ in 0..count { code = 2 * code + bits.unsigned(1) }
  code
}

pub fn plain_adler32(data: [u8]) -> u32 {
  var a = 1, b = 0
  for byte in data {
    a = (a + byte) % 65_521
    b = (b + a) % 65_521
  }

  u32(b * 65_536 + a)
}
