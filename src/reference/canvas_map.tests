import ../grid { MapSize }
import ../mesh { Mesh }
import ../samples { Nudge, Sample, Unit, lattice, usual_scale }

fn draw(pack: Mesh, size: MapSize, readings: [Reading]) -> (Canvas, Counts) {
  placed = layout.lay_out(pack, size)
  var picture = Canvas(placed.width, placed.height, ink.paper)
  counts = fill(edit picture, Spot { column: 0, row: 0 }, placed, usual_scale(), readings)
  (picture, counts)
}

// The check of the reference drawing, which works out each pixel alone, from the mesh.

type Pixel = outside | unknown | known(band: Int, is_hot: Bool)
data Point { x: i128, y: i128 }

fn area(a: Point, b: Point, c: Point) -> i128 {
  (b.x - a.x) * (c.y - a.y) - (b.y - a.y) * (c.x - a.x)
}

// A point on the side from a to b counts as being a little to the right, or else a little lower.
fn is_left_of(a: Point, b: Point, p: Point) -> Bool {
  tries = [p, Point { x: p.x + 1, y: p.y }, Point { x: p.x, y: p.y - 1 }]
  tries.map(point => area(a, b, point)).first_where(found => found != 0) is some(first)
    and first > 0
}

fn pixel_alone(pack: Mesh, size: Int, readings: [Reading], column: Int, row: Int) -> Pixel {
  xs = pack.sensors.map(sensor => sensor.x.units).sorted()
  ys = pack.sensors.map(sensor => sensor.y.units).sorted()
  extent = max(xs[xs.size - 1] - xs[0], ys[ys.size - 1] - ys[0])

  // Everything is 2 * size times as large here, so that a pixel's center is a whole number.
  points =
    pack.sensors.map(sensor => Point { x: sensor.x.units * 2 * size, y: sensor.y.units * 2 * size })
  p = Point {
    x: xs[0] * 2 * size + (2 * column + 1) * extent,
    y: ys[ys.size - 1] * 2 * size - (2 * row + 1) * extent,
  }

  for triangle in pack.triangles {
    [i, j, k] = triangle.corners
    (a, b, c) = (points[i], points[j], points[k])
    if is_left_of(a, b, p) != is_left_of(b, c, p) or is_left_of(a, b, p) != is_left_of(c, a, p) {
      continue
    }

    (:measured(at_a), :measured(at_b), :measured(at_c)) =
      (readings[i], readings[j], readings[k]) else return :unknown

    // The temperature is sum / whole.
    whole = area(a, b, c).abs()
    sum = area(p, b, c).abs() * at_a.units
      + area(a, p, c).abs() * at_b.units
      + area(a, b, p).abs() * at_c.units
    band = List.filled_by(13, n => 20_000 + 5000 * n).count(edge => sum > whole * edge)
    return :known(band, sum > whole * 60_000)
  }

  :outside
}

fn shows(found: u8, pixel: Pixel) -> Bool {
  match pixel {
    :outside => found == ink.paper
    :unknown => found == ink.light_stripe or found == ink.dark_stripe
    :known(band, _) => found == ink.of_band(band)
  }
}

type SmallSize = Int where 1 <= it <= 24

test "every pixel is as it is when worked out alone, and so are both counts" (
  nudges: [Nudge; 9],
  unit: Unit,
  size: SmallSize,
  chosen: [Sample; 9],
) {
  pack = lattice(nudges, unit)
  readings = chosen.map(sample => sample.reading())
  (picture, counts) = draw(pack, size, readings)
  var expected = Counts {}
  for at, found in picture.pixels {
    pixel = pixel_alone(pack, size, readings, at % picture.width, at / picture.width)
    expect shows(found, pixel)
    expected.hot += Int(pixel is :known(_, true))
    expected.unknown += Int(pixel is :unknown)
  }

  expect counts == expected
}

test "no pixel is hotter than the hottest sensor or cooler than the coolest" (
  nudges: [Nudge; 9],
  unit: Unit,
  pair: [Sample; 2],
  picks: [Bool; 9],
) {
  readings = picks.map(pick => pair[Int(pick)].reading())
  inks = readings
    .filter_map(reading => reading.temperature())
    .map(value => ink.of_band(band_of(usual_scale(), value)))
  (picture, _) = draw(lattice(nudges, unit), 50, readings)
  for found in picture.pixels {
    if found < ink.paper {
      expect inks.any(low => low <= found) and inks.any(high => found <= high)
    }
  }
}

// Draws a strip of 8 pixels with these readings at its ends, and writes each pixel's band.
fn strip(left: Reading, right: Reading) -> Text {
  pack = mesh.parse(
    "sensor,A,0,0\nsensor,B,0,1\nsensor,C,8,0\nsensor,D,8,1\ntriangle,A,B,C\ntriangle,B,C,D"
  )
  (picture, counts) = draw(pack, 8, [left, left, right, right])
  cells = picture.pixels.map(found => {
    if found < ink.paper { "{found / 2}" } else if found == ink.dark_stripe { "/" } else { "_" }
  })

  "{cells.join(" ")}, {counts.hot} hot, {counts.unknown} unknown"
}

test strip {
  :measured(60), :measured(60)     => "8 8 8 8 8 8 8 8, 0 hot, 0 unknown"
  :measured(60), :measured(60.001) => "9 9 9 9 9 9 9 9, 8 hot, 0 unknown"
  :measured(53), :measured(69)     => "7 8 8 8 9 9 10 10, 4 hot, 0 unknown"
  :measured(69), :measured(53)     => "10 10 9 9 8 8 8 7, 4 hot, 0 unknown"
  :measured(0), :measured(160)     => "0 2 6 10 13 13 13 13, 5 hot, 0 unknown"
  :measured(90), :failed           => "/ / / _ _ _ _ _, 0 hot, 8 unknown"
  :off_scale, :measured(90)        => "/ / / _ _ _ _ _, 0 hot, 8 unknown"
}

test "a temperature on an edge is in the cooler band" {
  scale = Scale.stepped(20, 40, 10, 30) else panic("that's four bands")
  temperatures: List<Temperature> = [-100, 20, 20.001, 30, 30.001, 40, 900]
  expect temperatures.map(value => band_of(scale, value)) == [0, 0, 1, 1, 2, 2, 3]
  expect scale.first_hot == 2
}
