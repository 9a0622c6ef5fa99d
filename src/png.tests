import codec
import ./inflate { decompress }

test "a small picture has the chunks that the format asks for" {
  palette = [Color { red: 1, green: 2, blue: 3 }, Color { red: 4, green: 5, blue: 6 }]
  header = Header(3, 2, palette)
  var stream = Stream()
  begin(edit stream, header)
  stream.append(deflate.compress_pixels([row_start, 0, 0, 0, row_start, 0, 0, 1], [], 600))
  finish(edit stream, header)

  file = stream.bytes()
  expect codec.hex(file[..8]) == "89504e470d0a1a0a"
  expect codec.hex(file[8..33]) == "0000000d4948445200000003000000020803000000aaaa9628"
  expect codec.hex(file[33..51]) == "00000006504c544501020304050695536f48"
  expect file.be32(51) == u32(file.size - 75) and file[55..59] == "IDAT".bytes
  expect decompress(file[59..file.size - 16]) == [0, 0, 0, 0, 0, 0, 0, 1]
  expect codec.hex(file[file.size - 12..]) == "0000000049454e44ae426082"
}
