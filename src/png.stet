// Writes PNG files with a palette.
import crc
import ./deflate { Stream }

pub data Color { red: u8, green: u8, blue: u8 }

// Each row begins with this byte, which says that it isn't filtered.
pub const row_start: u8 = 0

// All of a file that comes before the chunk with its pixels.
pub type Header { bytes: List<u8> }

pub fn Header.new(width: Int, height: Int, palette: [Color]) -> Header {
  require 1 <= palette.size <= 256

  var format = List<u8>()
  format.put_be32(u32(width))
  format.put_be32(u32(height))
  format.extend([8, 3, 0, 0, 0])  // 8 bits for each pixel, a palette, and no interlacing.
  colors = palette.flat_map(color => [color.red, color.green, color.blue])
  Header { bytes: concat([signature, chunk("IHDR", format), chunk("PLTE", colors)]) }
}

const signature: List<u8> = [0x89, 'P', 'N', 'G', '\r', '\n', 0x1a, '\n']
const last_chunk = chunk("IEND", [])

fn chunk(kind: [u8], contents: [u8]) -> List<u8> {
  checksum = crc.crc32(crc.crc32(0, kind), contents)
  concat([u32(contents.size).be_bytes(), kind, contents, checksum.be_bytes()])
}

// Starts a file again. Its rows are added next, and then it's finished.
pub fn begin(edit file: Stream, header: Header) {
  file.clear()
  file.add_raw(header.bytes)
  file.add_raw("sizeIDAT")
  file.begin()
}

pub fn finish(edit file: Stream, header: Header) {
  file.finish()
  start = header.bytes.size
  file.overwrite_be32(start, u32(file.bytes().size - start - 8))
  file.add_raw(crc.crc32(0, file.bytes()[start + 4..]).be_bytes())
  file.add_raw(last_chunk)
}
