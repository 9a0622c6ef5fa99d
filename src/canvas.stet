// A picture with one byte of ink for each pixel.

pub type Side = Int where 1 <= it <= 1 << 14

pub data Spot { column: Size, row: Size }

pub type Canvas { pub readonly width: Side, pub readonly height: Side, pub pixels: List<u8> }

pub fn Canvas.new(width: Side, height: Side, ink: u8) -> Canvas {
  Canvas { width, height, pixels: List.filled(width * height, ink) }
}

pub fn Canvas.row(self, y: Int) -> edit [u8] { @pixels.chunk(y, @width) }

pub spec fn Canvas.ink_at(self, x: Int, y: Int) -> u8? { @pixels.get(y * @width + x) }

pub fn Canvas.fill_box(edit self, x: Int, y: Int, width: Int, height: Int, ink: u8) {
  for row in y..y + height { @row(row)[x..x + width].fill(ink) }
}
