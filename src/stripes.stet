// The diagonal stripes over whatever is unknown.
import ./deflate { Pattern }
import ./deflate_code { period }
import ./ink

fn ink_at(column: Int, row: Int) -> u8 {
  if (column + row) % period < 3 { ink.dark_stripe } else { ink.light_stripe }
}

// Stripes part of a row, whose first pixel is at this column.
pub fn fill(edit pixels: [u8], column: Size, row: Size) {
  for at in 0..pixels.size { pixels[at] = ink_at(column + at, row) }
}

const patterns =
  List.filled_by(period, row => Pattern(List.filled_by(period, at => ink_at(at, row))))

// The stripes along a row, from this column on.
pub inline fn pattern(column: Size, row: Size) -> read Pattern { patterns[(column + row) % period] }
