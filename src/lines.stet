// Draws the thin lines between bands on a canvas, which the program does only for the legend. Tests
// also use it as the reference drawing of the lines, to check line_runs.stet.
import ./canvas { Canvas }
import ./ink

// A band's pixel is on a line if a cooler band is beside, above or below it. It then gets a dark
// shade of its own band's color, so it still says which band it's in. The canvas's outermost pixels
// are left alone.
pub fn draw(edit picture: Canvas) {
  var before = List.filled(picture.width, u8(0))
  for y in 1..picture.height - 1 {
    before.copy_from(picture.row(y))
    (start, end) = (y * picture.width, (y + 1) * picture.width)
    draw_row(
      picture.pixels[start - picture.width..start],
      before,
      picture.pixels[end..end + picture.width],
      edit picture.pixels[start..end],
    )
  }
}

simd fn draw_row(above: [u8], row: [u8], below: [u8], edit out: [u8]) {
  require above.size == row.size, below.size == row.size, out.size == row.size

  for x in 1..row.size - 1 {
    coolest = min(min(row[x - 1], row[x + 1]), min(above[x], below[x]))
    out[x] = if ink.is_band(row[x]) and ink.on_line(coolest) < row[x] {
      ink.on_line(row[x])
    } else {
      row[x]
    }
  }
}
