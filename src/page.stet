// Puts a frame's picture together.
import ./bands { Counts }
import ./canvas { Canvas, Spot }
import ./deflate
import ./font
import ./ink
import ./layout { Layout }
import ./legend
import ./lines
import ./marks
import ./png { Color }
import ./recording { Frame }
import ./runs
import ./scale { Scale }
import ./temperature { Temperature }

const margin = marks.radius + 7
const line_height = font.height + 8
const map_origin = Spot { column: margin, row: margin + 2 * line_height + marks.radius }

// There's always room for the longest caption that `findings` can give.
const min_width = 2 * margin + 50 * font.advance

// All that's the same in every frame.
pub type Page { placed: Layout, scale: Scale, palette: List<Color>, background: Canvas }

pub fn Page.new(take placed: Layout, take scale: Scale) -> Page {
  legend_left = map_origin.column + placed.width + margin
  var background = Canvas(
    max(legend_left + legend.width(scale) + margin, min_width),
    map_origin.row + max(placed.height, legend.height(scale)) + margin,
    ink.paper,
  )
  legend.draw(edit background, legend_left, map_origin.row, scale)
  palette = ink.palette(scale)
  Page { placed, scale, palette, background }
}

fn Page.draw(self, number: Int, frame: Frame) -> (Canvas, Counts) {
  var picture = copy @background
  counts = bands.fill(edit picture, map_origin, @placed, @scale, frame.readings)
  lines.draw(edit picture)
  font.draw(edit picture, margin, margin, "frame {number}  time {frame.time}")
  font.draw(edit picture, margin, margin + line_height, findings(frame, counts, @scale.warning()))

  // The marks go on last, so that nothing can cover one.
  marks.draw_all(edit picture, map_origin, @placed.spots, frame.readings, @scale.warning())
  (picture, counts)
}

fn findings(frame: Frame, counts: Counts, warning: Temperature) -> Text {
  highest = if frame.readings.has(:off_scale) {
    "off scale"
  } else if frame.hottest() is some(hottest) {
    "{temperature.show(hottest.temperature)}°C"
  } else {
    "unknown"
  }

  pixels = if counts.hot == 1 { "pixel" } else { "pixels" }
  "{counts.hot.with_commas()} {pixels} over {temperature.show(warning)}°C  max {highest}"
}

// Returns the frame as a PNG file.
pub fn Page.render(self, number: Int, frame: Frame) -> (List<u8>, Counts) {
  (picture, counts) = @draw(number, frame)
  var file = deflate.Stream(), found = List<runs.Run>()
  png.write(edit file, png.Header(picture.width, picture.height, @palette), (edit out) => {
    for y in 0..picture.height {
      found = [runs.run(0, png.row_start)]
      runs.add_pixels(edit found, picture.row(y), 1)
      count = found.size
      found.grow_by(1 + runs.lanes, runs.run(picture.width + 1, 0))
      out.add_runs(found, count, (edit _, _, _) => panic("a canvas has no patterns"))
    }
  })

  (copy file.bytes(), counts)
}
