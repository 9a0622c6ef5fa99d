// What a map has to show, for the claims to be stated in. It's worked out for one pixel at a time,
// from the sensors' own positions. None of it is built, and it shares no code with the drawing.
import ./grid { Grid }
import ./mesh { Sensor }
import ./scale { Scale }

// It may be outside the map.
pub data Pixel { column: Int, row: Int }

// How far a point is to the right of the top left pixel's center, and how far below it. A pixel is
// `2 * grid.extent` wide, so these are whole numbers.
pub spec data Place { x: Int, y: Int }

pub spec fn place(grid: Grid, sensor: Sensor) -> Place {
  Place {
    x: 2 * (sensor.x.units - grid.left.units) * grid.size - grid.extent,
    y: 2 * (grid.top.units - sensor.y.units) * grid.size - grid.extent,
  }
}

pub spec fn center(grid: Grid, column: Int, row: Int) -> Place {
  Place { x: 2 * grid.extent * column, y: 2 * grid.extent * row }
}

// Twice the area between three points. It's positive if they run counterclockwise in the picture.
pub spec fn area(a: Place, b: Place, c: Place) -> Int {
  (b.y - a.y) * (c.x - a.x) - (b.x - a.x) * (c.y - a.y)
}

// Whether a point is on the inner side of one side of a counterclockwise triangle. A point that's
// exactly on a side goes to the triangle to its right, or else below it.
pub spec fn is_within(start: Place, end: Place, at: Place) -> Bool {
  area(start, end, at) > 0
    or (area(start, end, at) == 0 and (start.y < end.y or (start.y == end.y and end.x < start.x)))
}

pub spec fn is_inside(a: Place, b: Place, c: Place, at: Place) -> Bool {
  is_within(a, b, at) and is_within(b, c, at) and is_within(c, a, at)
}

// A sensor's place, and its reading in thousandths of a degree.
pub spec data Probe { at: Place, reading: Int }

// Three probes, which run counterclockwise.
pub spec data Trio { a: Probe, b: Probe, c: Probe }

// How far the temperature at a point is over a limit, times the triangle's area. Each corner counts
// for as much as the area between the point and the opposite side.
pub spec fn Trio.excess(self, limit: Int, at: Place) -> Int {
  area(@b.at, @c.at, at) * (@a.reading - limit)
    + area(@c.at, @a.at, at) * (@b.reading - limit)
    + area(@a.at, @b.at, at) * (@c.reading - limit)
}

// What a step to the right adds to any excess.
pub spec fn Trio.warming(self) -> Int {
  (@c.at.y - @b.at.y) * @a.reading
    + (@a.at.y - @c.at.y) * @b.reading
    + (@b.at.y - @a.at.y) * @c.reading
}

// A band holds the temperatures above its lower edge, up to and including its upper edge.
pub spec fn Trio.is_in_band(self, scale: Scale, at: Place, band: Int) -> Bool {
  0 <= band <= scale.edges.size
    and (band == 0 or @excess(scale.edges[band - 1].units, at) > 0)
    and (band == scale.edges.size or @excess(scale.edges[band].units, at) <= 0)
}

// No false color: a point inside a triangle is only over a limit if a corner is, and it's always
// over one that all the corners are over.
pub proof fn no_false_color(trio: Trio, limit: Int, at: Place) {
  require is_inside(trio.a.at, trio.b.at, trio.c.at, at)
  claim if max(trio.a.reading, max(trio.b.reading, trio.c.reading)) <= limit {
    trio.excess(limit, at) <= 0
  }

  claim if min(trio.a.reading, min(trio.b.reading, trio.c.reading)) > limit {
    trio.excess(limit, at) > 0
  }
}

// Cooling a triangle's corners, or raising the limit, takes no point inside it further over.
pub proof fn cooler_corners(cool: Trio, limit: Int, warm: Trio, warm_limit: Int, at: Place) {
  require cool.a.at == warm.a.at, cool.b.at == warm.b.at, cool.c.at == warm.c.at
  require is_inside(warm.a.at, warm.b.at, warm.c.at, at), warm_limit <= limit
  require cool.a.reading <= warm.a.reading,
    cool.b.reading <= warm.b.reading,
    cool.c.reading <= warm.c.reading
  claim cool.excess(limit, at) <= warm.excess(warm_limit, at)
}

// No pixel is counted twice: of the two triangles that share a side, a point is within just one.
pub proof fn sides_are_shared_out(start: Place, end: Place, at: Place) {
  require start != end
  claim is_within(start, end, at) != is_within(end, start, at)
}
