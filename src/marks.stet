// Marks the sensors that need attention. A mark depends only on the sensor's reading, so it's there
// even if no pixel around the sensor is hot or unknown.
import ./canvas { Canvas, Spot }
import ./ink
import ./temperature { Reading, Temperature }

// How far a mark reaches from its sensor.
pub const radius = 9

// A ring is for a sensor that's over the limit, and leaves the hot patch itself in view. A cross is
// for one that has failed.
pub type Mark = ring | cross

data Offset { x: Int, y: Int }

// A mark is black with a white halo, so it shows on any color.
data Shape { halo: List<Offset>, core: List<Offset> }

const ring = Shape {
  halo: offsets((x, y) => 25 <= x * x + y * y < 100),
  core: offsets((x, y) => 38 <= x * x + y * y < 73),
}

const cross = Shape {
  halo: offsets((x, y) => max(x.abs(), y.abs()) <= 5 and (x.abs() - y.abs()).abs() <= 2),
  core: offsets((x, y) => max(x.abs(), y.abs()) <= 4 and (x.abs() - y.abs()).abs() <= 1),
}

fn Mark.shape(self) -> read Shape {
  match self {
    :ring => ring
    :cross => cross
  }
}

// A bit for each pixel of one row of a mark, from `radius` to the left of its sensor.
pub data MarkRow { halo: u32 = 0, core: u32 = 0 }

pub fn Mark.rows(self) -> [MarkRow; 2 * radius + 1] {
  var rows = [MarkRow {}; 2 * radius + 1]
  for offset in @shape().halo { rows[radius + offset.y].halo |= 1 << (radius + offset.x) }
  for offset in @shape().core { rows[radius + offset.y].core |= 1 << (radius + offset.x) }
  rows
}

fn offsets(has: fn(Int, Int) -> Bool) -> List<Offset> {
  var found = List<Offset>()
  for y in -radius..=radius {
    for x in -radius..=radius {
      if has(x, y) { found.push(Offset { x, y }) }
    }
  }

  found
}

// The plain version of mark_runs. The map's top left pixel is at `origin`, and there has to be room
// for a mark all around the map. The rings go on last, so that nothing covers one.
pub fn draw_all(
  edit picture: Canvas,
  origin: Spot,
  spots: [Spot],
  readings: [Reading],
  warning: Temperature,
) {
  require readings.size == spots.size
  claim every sensor, reading in readings {
    if reading is :off_scale or (reading is :measured(value) and value > warning) {
      is_stamped(picture, ring.core, origin, spots[sensor], ink.black)
    }
  }

  var failed = List<Spot>(), hot = List<Spot>()
  for sensor, reading in readings {
    invariant every earlier in 0..sensor {
      if readings[earlier].is_over(warning) { hot.has(spots[earlier]) }
    }

    if reading.has_failed() { failed.push(spots[sensor]) }
    if reading.is_over(warning) { hot.push(spots[sensor]) }
  }

  draw(edit picture, :cross, origin, failed)
  draw(edit picture, :ring, origin, hot)
}

// All the halos go on before any core, so that marks that are close together don't erase each
// other.
pub fn draw(edit picture: Canvas, mark: Mark, origin: Spot, spots: [Spot]) {
  claim if mark is :ring {
    every spot in spots { is_stamped(picture, ring.core, origin, spot, ink.black) }
  }

  shape = mark.shape()
  stamp(edit picture, shape.halo, origin, spots, ink.white)
  stamp(edit picture, shape.core, origin, spots, ink.black)
}

spec fn is_stamped(picture: Canvas, shape: [Offset], origin: Spot, spot: Spot, color: u8) -> Bool {
  every offset in shape {
    picture.ink_at(origin.column + spot.column + offset.x, origin.row + spot.row + offset.y)
      == color
  }
}

fn stamp(edit picture: Canvas, shape: [Offset], origin: Spot, spots: [Spot], color: u8) {
  claim every spot in spots { is_stamped(picture, shape, origin, spot, color) }

  for spot in spots {
    for offset in shape {
      picture.row(origin.row + spot.row + offset.y)[origin.column + spot.column + offset.x] = color
    }
  }
}
