// Puts a frame's picture together.
import ./bands { Counts }
import ./canvas { Canvas }
import ./ink
import ./layout { Layout, Spot }
import ./lines
import ./marks
import ./png { Color }
import ./recording { Frame }
import ./scale { Scale }

const margin = marks.radius + 7
const map_origin = Spot { column: margin, row: margin }

// All that's the same in every frame.
pub type Page { placed: Layout, scale: Scale, palette: List<Color>, background: Canvas }

pub fn Page.new(take placed: Layout, take scale: Scale) -> Page {
  background = Canvas(placed.width + 2 * margin, placed.height + 2 * margin, ink.paper)
  palette = ink.palette(scale)
  Page { placed, scale, palette, background }
}

fn Page.draw(self, frame: Frame) -> (Canvas, Counts) {
  var picture = copy @background
  counts = bands.fill(edit picture, map_origin, @placed, @scale, frame.readings)
  lines.draw(edit picture)
  marks.draw_all(edit picture, map_origin, @placed.spots, frame.readings, @scale.warning())
  (picture, counts)
}

// Returns the frame as a PNG file.
pub fn Page.render(self, frame: Frame) -> (List<u8>, Counts) {
  (picture, counts) = @draw(frame)
  (png.encode(picture, @palette, bands.stripe_period), counts)
}
