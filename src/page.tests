import ./mesh { Mesh }
import ./samples { Nudge, Sample, lattice, usual_scale }
import ./temperature { Reading }

fn draw_pack(
  pack: Mesh,
  size: layout.MapSize,
  readings: [Reading],
) -> (Canvas, Counts, List<Spot>) {
  page = Page(layout.lay_out(pack, size), usual_scale())
  (picture, counts) = page.draw(1, Frame { time: "0", readings })
  (picture, counts, page.placed.spots)
}

fn is_black_at(picture: Canvas, spot: Spot, offsets: [(Int, Int)]) -> Bool {
  offsets.all(
    ((x, y)) => picture.row(map_origin.row + spot.row + y)[map_origin.column + spot.column + x]
      == ink.black
  )
}

fn has_ring(picture: Canvas, spot: Spot) -> Bool {
  is_black_at(picture, spot, [(7, 0), (5, 5), (0, 7), (-5, 5), (-7, 0), (-5, -5), (0, -7), (5, -5)])
}

fn has_cross(picture: Canvas, spot: Spot) -> Bool {
  is_black_at(picture, spot, [(0, 0), (2, 2), (-2, 2), (-2, -2), (2, -2)])
}

fn is_over_60(reading: Reading) -> Bool {
  reading is :off_scale or (reading is :measured(value) and value > 60)
}

type Crowded = Int where 1 <= it <= 40

test "every sensor over the limit has its ring, however crowded the map" (
  nudges: [Nudge; 9],
  size: Crowded,
  chosen: [Sample; 9],
) {
  readings = chosen.map(sample => sample.reading())
  (picture, _, spots) = draw_pack(lattice(nudges, :plain), size, readings)
  for sensor, reading in readings {
    if is_over_60(reading) { expect has_ring(picture, spots[sensor]) }
  }
}

test "where there's room, each sensor has just the marks that its reading calls for" (
  nudges: [Nudge; 9],
  chosen: [Sample; 9],
) {
  readings = chosen.map(sample => sample.reading())
  (picture, _, spots) = draw_pack(lattice(nudges, :plain), 64, readings)
  for sensor, reading in readings {
    expect has_ring(picture, spots[sensor]) == is_over_60(reading)
    expect has_cross(picture, spots[sensor]) == (reading is :failed | :off_scale)
  }
}

test "a sensor is marked though its hot patch is smaller than a pixel" {
  var readings = List.filled(9, Reading.measured(25))
  readings[4] = :measured(60.001)
  (picture, counts, spots) =
    draw_pack(lattice([Nudge { x: 0, y: 0, flips: false }; 9], :plain), 100, readings)
  expect counts.hot == 0 and has_ring(picture, spots[4])
}

test "a sensor is marked though its triangles are unknown, or it's in none" {
  pack = mesh.parse("sensor,A,0,0\nsensor,B,9,0\nsensor,C,0,9\nsensor,D,9,9\ntriangle,A,B,C")
  (picture, counts, spots) =
    draw_pack(pack, 60, [:measured(90), :failed, :measured(20), :measured(61)])
  expect counts.hot == 0
  expect spots.map(spot => has_ring(picture, spot)) == [true, false, false, true]
}

fn caption(readings: List<Reading>, hot: Int) -> Text {
  findings(Frame { time: "0", readings }, Counts { hot }, 60)
}

test caption {
  [:measured(71.25), :failed], 1234 => "1,234 pixels over 60°C  max 71.25°C"
  [:measured(61), :off_scale], 1    => "1 pixel over 60°C  max off scale"
  [:failed], 0                      => "0 pixels over 60°C  max unknown"
}

test "the longest findings fit on the narrowest page" {
  frame = Frame { time: "0", readings: [:off_scale] }
  longest = findings(frame, Counts { hot: layout.max_size * layout.max_size }, -273.149)
  expect margin + longest.char_count() * font.advance <= min_width
}

test "the legend has every band, hottest first, beside the smallest map or the largest" {
  scale = Scale.stepped(-273.149, each(-273.149, 9646.851), 160, -273.149) else panic("they fit")
  placed = layout.lay_out(
    mesh.parse("sensor,A,0,0\nsensor,B,999,0\nsensor,C,0,1\ntriangle,A,B,C"),
    each(1, layout.max_size),
  )
  picture = Page(placed, scale).background
  column = map_origin.column + placed.width + margin
  var inks = List.filled_by(picture.height, y => picture.row(y)[column]).filter(ink.is_band)
  inks.dedup()
  expect inks.reversed() == List.filled_by(scale.band_count(), band => ink.of_band(band))
}
