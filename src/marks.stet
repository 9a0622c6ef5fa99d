// The shapes that mark the sensors that need attention. A mark depends only on the sensor's
// reading, so it's there even if no pixel around the sensor is hot or unknown. The program draws
// them on a canvas only for the legend, and on the map by mark_runs.stet.
import ./canvas { Canvas, Spot }
import ./ink

// How far a mark reaches from its sensor.
pub const radius = 9

// How many rows a mark has, and how many pixels are in each.
pub const diameter = 2 * radius + 1

// A ring is for a sensor that's over the limit, and leaves the hot patch itself in view. A cross is
// for one that has failed.
pub type Mark = ring | cross

data Offset { x: Int, y: Int }

// A mark is black with a white halo, so it shows on any color.
data Shape { halo: List<Offset>, core: List<Offset> }

const ring = Shape {
  halo: offsets((x, y) => 25 <= x * x + y * y < 100),
  core: offsets((x, y) => 38 <= x * x + y * y < 73),
}

const cross = Shape {
  halo: offsets((x, y) => max(x.abs(), y.abs()) <= 5 and (x.abs() - y.abs()).abs() <= 2),
  core: offsets((x, y) => max(x.abs(), y.abs()) <= 4 and (x.abs() - y.abs()).abs() <= 1),
}

fn Mark.shape(self) -> read Shape {
  match self {
    :ring => ring
    :cross => cross
  }
}

// A bit for each pixel of one row of a mark, from `radius` to the left of its sensor.
pub data MarkRow { halo: u32 = 0, core: u32 = 0 }

pub fn Mark.rows(self) -> [MarkRow; diameter] {
  var rows = [MarkRow {}; diameter]
  for offset in @shape().halo { rows[radius + offset.y].halo |= 1 << (radius + offset.x) }
  for offset in @shape().core { rows[radius + offset.y].core |= 1 << (radius + offset.x) }
  rows
}

fn offsets(has: fn(Int, Int) -> Bool) -> List<Offset> {
  var found = List<Offset>()
  for y in -radius..=radius {
    for x in -radius..=radius {
      if has(x, y) { found.push(Offset { x, y }) }
    }
  }

  found
}

// All the halos go on before any core, so that marks that are close together don't erase each
// other.
pub fn draw(edit picture: Canvas, mark: Mark, origin: Spot, spots: [Spot]) {
  claim if mark is :ring {
    every spot in spots { has_ring(picture, origin, spot) }
  }

  shape = mark.shape()
  stamp(edit picture, shape.halo, origin, spots, ink.white)
  stamp(edit picture, shape.core, origin, spots, ink.black)
}

pub spec fn has_ring(picture: Canvas, origin: Spot, spot: Spot) -> Bool {
  is_stamped(picture, ring.core, origin, spot, ink.black)
}

spec fn is_stamped(picture: Canvas, shape: [Offset], origin: Spot, spot: Spot, color: u8) -> Bool {
  every offset in shape {
    picture.ink_at(origin.column + spot.column + offset.x, origin.row + spot.row + offset.y)
      == color
  }
}

fn stamp(edit picture: Canvas, shape: [Offset], origin: Spot, spots: [Spot], color: u8) {
  claim every spot in spots { is_stamped(picture, shape, origin, spot, color) }

  for spot in spots {
    for offset in shape {
      picture.row(origin.row + spot.row + offset.y)[origin.column + spot.column + offset.x] = color
    }
  }
}
