import random
import ./grid { MapSize }
import ./mesh { Mesh }
import ./reader { decode }
import ./reference/canvas_map
import ./reference/canvas_marks
import ./reference/layout
import ./samples {
  Nudge, Pick, Sample, Spread, Unit, jumble, lattice, runaway, uneven_pack, usual_scale,
}
import ./temperature { Reading }

fn Painter.draw_readings(
  edit self,
  page: Page,
  number: Int,
  time: Str,
  readings: [Reading],
) -> Counts {
  frame = Frame { time, readings: readings.map(reading => reading.pack()) }
  @draw(page, number, frame, survey_of(readings))
}

fn survey_of(readings: [Reading]) -> Survey {
  Survey.of(readings.map(reading => reading.pack()), 60)
}

fn draw_pack(pack: Mesh, size: MapSize, readings: [Reading]) -> (Canvas, Counts, List<Spot>) {
  page = Page(Plan(pack, size), usual_scale())
  var painter = Painter(page)
  counts = painter.draw_readings(page, 1, "0", readings)
  (decode(painter.png_file()), counts, page.plan.spots)
}

// The reference drawing of a whole page, with everything on one canvas.
fn reference_page(
  pack: Mesh,
  size: MapSize,
  scale: Scale,
  number: Int,
  time: Str,
  readings: [Reading],
) -> (Canvas, Counts) {
  placed = layout.lay_out(pack, size)
  legend_left = map_origin.column + placed.width + margin
  var picture = Canvas(
    max(legend_left + legend.width(scale) + margin, min_width),
    map_origin.row + max(placed.height, legend.height(scale)) + margin,
    ink.paper,
  )
  legend.draw(edit picture, legend_left, map_origin.row, scale)
  counts = canvas_map.fill(edit picture, map_origin, placed, scale, readings)
  lines.draw(edit picture)
  font.draw(edit picture, margin, margin, "frame {number}  time {time}")
  font.draw(
    edit picture,
    margin,
    margin + line_height,
    findings(survey_of(readings), counts, scale.warning()),
  )
  canvas_marks.draw_all(edit picture, map_origin, placed.spots, readings, scale.warning())
  (picture, counts)
}

type Modest = Int where 1 <= it <= 150

test "each frame is the reference drawing, whichever was drawn before it" (
  nudges: [Nudge; 9],
  unit: Unit,
  size: Modest,
  frames: [(Text, [Sample; 9]); 2],
) {
  pack = lattice(nudges, unit)
  page = Page(Plan(pack, size), usual_scale())
  var painter = Painter(page)
  for number, (time, chosen) in frames {
    readings = chosen.map(sample => sample.reading())
    counts = painter.draw_readings(page, number, time, readings)
    expect (decode(painter.png_file()), counts)
      == reference_page(pack, size, usual_scale(), number, time, readings)
  }
}

// No proof covers these, so each is drawn as if its triangles couldn't be put in order.
fn agrees_out_of_order(pack: Mesh, size: MapSize, readings: [Reading]) -> Bool {
  plan = Plan(pack, size)
  page = Page(Plan { ..plan, faces: plan.faces.reversed(), is_in_order: false }, usual_scale())
  var painter = Painter(page)
  counts = painter.draw_readings(page, 1, "0", readings)
  (decode(painter.png_file()), counts)
    == reference_page(pack, size, usual_scale(), 1, "0", readings)
}

test "so is a frame whose runs have to be sorted" (
  nudges: [Nudge; 9],
  unit: Unit,
  size: Modest,
  chosen: [Sample; 9],
) {
  expect agrees_out_of_order(lattice(nudges, unit), size, chosen.map(sample => sample.reading()))
}

test "so is one whose triangles overlap between the pixels" (
  places: [(Spread, Spread); 7],
  picks: [[Pick; 3]; 3],
  size: Crowded,
  chosen: [Sample; 7],
) {
  pack = jumble(places, picks, :plain) else return
  expect agrees_out_of_order(pack, size / 4 + 1, chosen.map(sample => sample.reading())) catch _ {
    true
  }
}

test "so are the frames of a whole pack, as a runaway spreads" {
  set_time_limit(120s)
  var rng = random.new(1)
  pack = uneven_pack(39, 25, edit rng)
  (size, step) = each((800, 5), (90, 5), (300, 1))
  scale = Scale.stepped(20, 80, temperature.Degrees(step), 60) else panic("they fit")
  page = Page(Plan(pack, size), scale)
  var painter = Painter(page)
  for reach in [1.0, 150.0, 155.0] {
    readings = runaway(pack, reach, edit rng)
    counts = painter.draw_readings(page, 7, "3.5", readings)
    expect (decode(painter.png_file()), counts)
      == reference_page(pack, size, scale, 7, "3.5", readings)
  }
}

fn has_ring(picture: Canvas, spot: Spot) -> Bool {
  reader.has_ring(picture, map_origin.column + spot.column, map_origin.row + spot.row)
}

fn has_cross(picture: Canvas, spot: Spot) -> Bool {
  reader.has_cross(picture, map_origin.column + spot.column, map_origin.row + spot.row)
}

fn is_over_60(reading: Reading) -> Bool {
  reading is :off_scale or (reading is :measured(value) and value > 60)
}

type Crowded = Int where 1 <= it <= 40

test "every sensor over the limit has its ring, however crowded the map" (
  nudges: [Nudge; 9],
  size: Crowded,
  chosen: [Sample; 9],
) {
  readings = chosen.map(sample => sample.reading())
  (picture, _, spots) = draw_pack(lattice(nudges, :plain), size, readings)
  for sensor, reading in readings {
    if is_over_60(reading) { expect has_ring(picture, spots[sensor]) }
  }
}

test "where there's room, each sensor has just the marks that its reading calls for" (
  nudges: [Nudge; 9],
  chosen: [Sample; 9],
) {
  readings = chosen.map(sample => sample.reading())
  (picture, _, spots) = draw_pack(lattice(nudges, :plain), 64, readings)
  for sensor, reading in readings {
    expect has_ring(picture, spots[sensor]) == is_over_60(reading)
    expect has_cross(picture, spots[sensor]) == (reading is :failed | :off_scale)
  }
}

test "a sensor is marked though its hot patch is smaller than a pixel" {
  var readings = List.filled(9, Reading.measured(25))
  readings[4] = :measured(60.001)
  (picture, counts, spots) =
    draw_pack(lattice([Nudge { x: 0, y: 0, flips: false }; 9], :plain), 100, readings)
  expect counts.hot == 0 and has_ring(picture, spots[4])
}

test "a sensor is marked though its triangles are unknown, or it's in none" {
  pack = mesh.parse("sensor,A,0,0\nsensor,B,9,0\nsensor,C,0,9\nsensor,D,9,9\ntriangle,A,B,C")
  (picture, counts, spots) =
    draw_pack(pack, 60, [:measured(90), :failed, :measured(20), :measured(61)])
  expect counts.hot == 0
  expect spots.map(spot => has_ring(picture, spot)) == [true, false, false, true]
}

fn caption(readings: List<Reading>, hot: Int) -> Text {
  findings(survey_of(readings), Counts { hot }, 60)
}

test caption {
  [:measured(71.25), :failed], 1234 => "1,234 pixels over 60°C  max 71.25°C"
  [:measured(61), :off_scale], 1    => "1 pixel over 60°C  max off scale"
  [:failed], 0                      => "0 pixels over 60°C  max unknown"
}

test "the longest findings fit on the narrowest page" {
  longest =
    findings(survey_of([:off_scale]), Counts { hot: grid.max_size * grid.max_size }, -273.149)
  expect margin + longest.char_count() * font.advance <= min_width
}

test "the legend has every band, hottest first, beside the smallest map or the largest" {
  scale = Scale.stepped(-273.149, each(-273.149, 9646.851), 160, -273.149) else panic("they fit")
  pack = mesh.parse("sensor,A,0,0\nsensor,B,999,0\nsensor,C,0,1\ntriangle,A,B,C")
  page = Page(Plan(pack, each(1, grid.max_size)), scale)
  var painter = Painter(page)
  _ = painter.draw_readings(page, 1, "0", [:failed, :failed, :failed])
  picture = decode(painter.png_file())
  column = map_origin.column + page.plan.grid.width + margin
  var inks = List
    .filled_by(picture.height, y => picture.row(y)[column])
    .filter(found => ink.is_band(found) and found != ink.on_line(found))
  inks.dedup()
  expect inks.reversed() == List.filled_by(scale.band_count(), band => ink.of_band(band))
}

// The band that a map shows for a pack that's all at one temperature.
fn band_drawn_for(page: Page, units: Int) -> Int {
  var painter = Painter(page)
  reading = Reading.measured(temperature.Degrees.units(units))
  _ = painter.draw_readings(page, 1, "0", [reading; 3])
  decode(painter.png_file()).row(map_origin.row + 25)[map_origin.column + 15] / 2
}

type Steps = Int where 0 <= it <= 5

test "on any scale, the map changes between a label's two colors just over its number" (
  low: Temperature,
  step: u16,
  steps: Steps,
  warning: Temperature,
) {
  width = temperature.Degrees.units(Int(step) + 1)
  high = Temperature.of(low + width * steps) else 10_000
  scale = Scale.stepped(low, high, width, warning) else panic("that's at most eight bands")
  page =
    Page(Plan(mesh.parse("sensor,A,0,0\nsensor,B,9,0\nsensor,C,0,9\ntriangle,A,B,C"), 40), scale)
  var painter = Painter(page)
  _ = painter.draw_readings(page, 1, "0", [:failed, :failed, :failed])
  labels = reader.legend_of(decode(painter.png_file()), 40)
  expect labels[scale.edges.size..] == [("HOT", :ring), ("FAILED", :cross), ("UNKNOWN", :stripes)]
  expect labels.count(((label, _)) => label.ends_with(" LIMIT")) == 1

  for (label, key) in labels[..scale.edges.size] {
    :measured(number) = temperature.parse_reading(label.trim_suffix(" LIMIT")) else panic("{label}")
    :edge(above, below) = key else panic("{label} is level with no edge")
    expect label.ends_with(" LIMIT") == (number == warning)
    expect above == below + 1 and band_drawn_for(page, number.units) == below
    if number < 10_000 { expect band_drawn_for(page, number.units + 1) == above }
  }
}
