// Writes a canvas as a PNG file with a palette.
import crc
import ./canvas { Canvas }
import ./zlib

pub data Color { red: u8, green: u8, blue: u8 }

// `pattern_period` is how far apart a pattern that isn't one flat color repeats along a row.
pub fn encode(picture: Canvas, palette: [Color], pattern_period: zlib.Distance) -> List<u8> {
  require 1 <= palette.size <= 256

  var header = List<u8>()
  header.put_be32(u32(picture.width))
  header.put_be32(u32(picture.height))
  header.extend([8, 3, 0, 0, 0])  // 8 bits for each pixel, a palette, and no interlacing.

  // Each row begins with a 0, which says that it isn't filtered.
  row_size = picture.width + 1
  var rows = List<u8>()
  rows.reserve(row_size * picture.height)
  for y in 0..picture.height {
    rows.push(0)
    rows.extend(picture.row(y))
  }

  var file: List<u8> = [0x89, 'P', 'N', 'G', '\r', '\n', 0x1a, '\n']
  add_chunk(edit file, "IHDR", header)
  add_chunk(edit file, "PLTE", palette.flat_map(color => [color.red, color.green, color.blue]))
  add_chunk(edit file, "IDAT", zlib.compress(rows, [1, pattern_period, row_size]))
  add_chunk(edit file, "IEND", [])
  file
}

fn add_chunk(edit file: List<u8>, kind: [u8], contents: [u8]) {
  file.put_be32(u32(contents.size))
  file.extend(kind)
  file.extend(contents)
  file.put_be32(crc.crc32(crc.crc32(0, kind), contents))
}
