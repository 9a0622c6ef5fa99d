// A zlib compressor (RFC 1950 and 1951) for data whose repeats are at a few known distances, as in
// a picture of flat colors. It needs no hash table, and writes one block with the fixed codes.
import cursor/low_bits

pub type Distance = Int where 1 <= it <= 32_768

const min_match = 3
const max_match = 258

// Bits in the order that they're written, lowest first.
data Code { bits: u32, size: u8 }

fn Code.then(self, bits: Int, size: Int) -> Code {
  Code { bits: @bits | (u32(bits) << @size), size: @size + u8(size) }
}

// Huffman codes are written with their highest bit first.
fn huffman(bits: Int, size: Int) -> Code {
  Code { bits: u32(bits).reverse_bits() >> (32 - size), size: u8(size) }
}

fn symbol_code(symbol: Int) -> Code {
  match symbol {
    0..=143 => huffman(0x30 + symbol, 8)
    144..=255 => huffman(0x190 + symbol - 144, 9)
    256..=279 => huffman(symbol - 256, 7)
    else => huffman(0xc0 + symbol - 280, 8)
  }
}

fn length_code(length: Int) -> Code {
  if length == max_match { return symbol_code(285) }
  excess = length - min_match
  extra = max(excess.bit_width() - 3, 0)
  symbol_code(257 + 4 * extra + (excess >> extra)).then(excess % (1 << extra), extra)
}

fn distance_code(distance: Distance) -> Code {
  excess = distance - 1
  extra = max(excess.bit_width() - 2, 0)
  huffman(2 * extra + (excess >> extra), 5).then(excess % (1 << extra), extra)
}

const literal_codes = List.filled_by(256, symbol_code)
const length_codes = List.filled_by(max_match - min_match + 1, n => length_code(min_match + n))
const end_of_block = symbol_code(256)

// Looks for repeats only at the given distances. On a tie, the earlier distance wins.
pub fn compress(data: [u8], distances: [Distance]) -> List<u8> {
  distance_codes = distances.map(distance_code)
  var out = low_bits.Writer.append_to([0x78, 0x01]), at = 0
  out.put(0b011, 3)  // The last block, with fixed codes.
  while at < data.size {
    var longest = 0, choice = 0
    for number, distance in distances {
      if distance > at or data[at] != data[at - distance] { continue }
      length = data[at..].common_prefix(data[at - distance..]).size
      if length > longest { (longest, choice) = (length, number) }
    }

    if longest < min_match {
      put(edit out, literal_codes[data[at]])
      at += 1
      continue
    }

    while longest >= min_match {
      length = min(longest, max_match)
      put(edit out, length_codes[length - min_match])
      put(edit out, distance_codes[choice])
      longest -= length
      at += length
    }
  }

  put(edit out, end_of_block)
  var bytes = out.finish()
  bytes.put_be32(adler32(data))
  bytes
}

fn put(edit out: low_bits.Writer, code: Code) { out.put(code.bits, code.size) }

const adler_modulus = 65_521
const lanes = 32

// Each lane keeps both sums for every 32nd byte of a block. A block is short enough that they fit.
simd fn adler32(data: [u8]) -> u32 {
  var sum = 1, sum_of_sums = 0
  for block in data.chunks(1 << 16) {
    var lane_sums = [u32(0); lanes], lane_sums_of_sums = [u32(0); lanes], at = 0
    while at + lanes <= block.size {
      for k in 0..lanes {
        lane_sums[k] = lane_sums[k] +% u32(block[at + k])
        lane_sums_of_sums[k] = lane_sums_of_sums[k] +% lane_sums[k]
      }

      at += lanes
    }

    sum_of_sums += at * sum
    for k in 0..lanes {
      sum += lane_sums[k]
      sum_of_sums += lanes * Int(lane_sums_of_sums[k]) - k * Int(lane_sums[k])
    }

    for byte in block[at..] {
      sum += byte
      sum_of_sums += sum
    }

    (sum, sum_of_sums) = (sum % adler_modulus, sum_of_sums % adler_modulus)
  }

  u32((sum_of_sums << 16) | sum)
}
