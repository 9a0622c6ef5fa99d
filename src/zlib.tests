import ./inflate { decompress, plain_adler32 }

type Near = Int where 1 <= it <= 20

test "runs of bytes come back the same" (runs: List<(u8, u8)>, distance: Near) {
  data = runs.flat_map(((byte, count)) => List.filled(count, byte))
  expect decompress(compress(data, [distance, 1])) == data
}

test "every byte and every length of repeat comes back the same" {
  data = List.filled_by(520, n => List.filled(n + 1, u8.wrap(n))).flatten()
  expect decompress(compress(data, [1])) == data
}

test "a repeat is found at any distance" {
  distance = each(1, 2, 4, 5, 6, 7, 8, 9, 256, 257, 801, 8193, 24_576, 24_577, 32_768)
  pattern = List.filled_by(distance, n => u8(n * n % 139))
  data = pattern + pattern.repeat(2000 / distance + 1)
  packed = compress(data, [distance])
  expect decompress(packed) == data
  expect packed.size < distance + data.size / 50 + 10
}

test "the checksum is Adler-32, even of the largest bytes" {
  expect adler32("Wikipedia") == 0x11e6_0398
  data = List.filled(each(0, 1, 31, 32, 33, 4095, 4096, 4097, 65_536, 70_000), u8(255))
  expect adler32(data) == plain_adler32(data)
}
