// Works out which pixels each triangle covers and how much each corner counts at each of them. It's
// all exact: sensors aren't moved to the pixel grid, and nothing is rounded. The program only lists
// the pixels when triangles may overlap, but the plain version always does.
import ./canvas { Spot }
import ./mesh { Coordinate, Mesh, Sensor }
import ./mistake { Mistake }
import ./model { area, center }

pub const max_size = 8192

// The number of pixels along the longer side of the map.
pub type MapSize = Int where 1 <= it <= max_size
pub type Pixels = Int where 0 <= it <= max_size

pub type Extent = Int where 1 <= it <= 2_000_000_000_000

// The ranges follow from those of Coordinate and MapSize. They leave room to multiply by a
// temperature in an i128.
pub type Weight = i128 where -(1 << 98) <= it <= 1 << 98
pub type WeightStep = i128 where -(1 << 83) <= it <= 1 << 83
pub type TotalWeight = i128 where 0 < it <= 1 << 98

// A sensor's weight at the center of each pixel. It's 0 along the opposite side of the triangle.
pub data Corner { sensor: Size, at_origin: Weight, per_column: WeightStep, per_row: WeightStep }

// The pixels of one row from `start` up to, but not including, `end`.
pub data Span { row: Pixels, start: Pixels, end: Pixels } where start < end

// A triangle as pixels. At every pixel, its corners' weights add up to `total`.
pub data Patch { corners: [Corner; 3], total: TotalWeight, spans: List<Span>, pixel_count: Size }

// `spots` has the pixel that each sensor is in, and `patches` is in the order of the triangles.
pub data Layout { width: MapSize, height: MapSize, spots: List<Spot>, patches: List<Patch> }

// Square pixels over the box around the sensors. `size` of them make up a length of `extent`.
pub data Grid {
  left: Coordinate,
  top: Coordinate,
  extent: Extent,
  size: MapSize,
  width: MapSize,
  height: MapSize,
}

// Fails if two triangles cover the same pixel, since it would have two temperatures.
pub fn lay_out(pack: Mesh, size: MapSize) -> Layout {
  grid = Grid.around(pack.sensors, size)
  var patches = List<Patch>(), is_covered = List.filled(grid.width * grid.height, false)
  for triangle in pack.triangles {
    patch = grid.patch(pack.sensors, triangle.corners)
    for span in patch.spans {
      edit pixels = is_covered.chunk(span.row, grid.width)[span.start..span.end]
      if pixels.has(true) {
        other =
          patches.find_where(earlier => earlier.overlaps(span)) else panic("a patch covered it")
        fail Mistake {
          line: triangle.line,
          message: "this triangle overlaps the one on line {pack.triangles[other].line}",
        }
      }

      pixels.fill(true)
    }

    patches.push(patch)
  }

  Layout {
    width: grid.width,
    height: grid.height,
    spots: pack.sensors.map(sensor => grid.spot(sensor)),
    patches,
  }
}

fn Patch.overlaps(self, other: Span) -> Bool {
  @spans.any(span => span.row == other.row and span.start < other.end and other.start < span.end)
}

// The sensors have to include a triangle's, so that the box has an area.
pub fn Grid.around(sensors: [Sensor], size: MapSize) -> Grid {
  claim every sensor in sensors { result.holds(model.place(result, sensor)) }

  var left = sensors[0].x, right = sensors[0].x, bottom = sensors[0].y, top = sensors[0].y
  for at, sensor in sensors {
    invariant every earlier in sensors[..at] {
      left <= earlier.x <= right and bottom <= earlier.y <= top
    }

    (left, right) = (min(left, sensor.x), max(right, sensor.x))
    (bottom, top) = (min(bottom, sensor.y), max(top, sensor.y))
  }

  (across, down) = ((right - left).units, (top - bottom).units)
  extent = max(across, down)
  Grid {
    left,
    top,
    extent,
    size,
    width: (across * size).ceil_div(extent),
    height: (down * size).ceil_div(extent),
  }
}

pub spec fn Grid.holds(self, at: model.Place) -> Bool {
  -@extent <= at.x <= @extent * (2 * @width - 1) and -@extent <= at.y <= @extent * (2 * @height - 1)
}

// Whether this is a pixel of the map, and the point is in it.
pub spec fn Grid.is_spot_of(self, spot: Spot, at: model.Place) -> Bool {
  middle = center(self, spot.column, spot.row)
  spot.column < @width
    and spot.row < @height
    and (at.x - middle.x).abs() <= @extent
    and (at.y - middle.y).abs() <= @extent
}

// A sensor on the right or bottom side of the box belongs to the last pixel.
pub fn Grid.spot(self, sensor: Sensor) -> Spot {
  claim if @holds(model.place(self, sensor)) { @is_spot_of(result, model.place(self, sensor)) }

  Spot {
    column: min((sensor.x - @left).units * @size / @extent, @width - 1),
    row: min((@top - sensor.y).units * @size / @extent, @height - 1),
  }
}

fn Grid.patch(self, sensors: [Sensor], numbers: [Size; 3]) -> Patch {
  [a, b, c] = mesh.counterclockwise(sensors, numbers)
  corners = [
    @corner(a, sensors[b], sensors[c]),
    @corner(b, sensors[c], sensors[a]),
    @corner(c, sensors[a], sensors[b]),
  ]

  (row_a, row_b, row_c) = (@spot(sensors[a]).row, @spot(sensors[b]).row, @spot(sensors[c]).row)
  var spans = List<Span>()
  for row in min(row_a, min(row_b, row_c))..=max(row_a, max(row_b, row_c)) {
    if covered_span(corners, row, @width) is some(span) { spans.push(span) }
  }

  Patch {
    corners,
    total: mesh.doubled_area(sensors[a], sensors[b], sensors[c]) * 2 * @size,
    spans,
    pixel_count: spans.sum(span => span.end - span.start),
  }
}

// A corner's weight at a point is the area between the point and the opposite side, which runs
// counterclockwise. Lengths to a pixel's center are multiplied by 2 * size, which makes them whole.
pub fn Grid.corner(self, sensor: Size, side_start: Sensor, side_end: Sensor) -> Corner {
  spec start = model.place(self, side_start)
  spec end = model.place(self, side_end)
  claim result.sensor == sensor
  claim every column: Int {
    every row: Int {
      2 * @size * result.weight(column, row) == area(start, end, center(self, column, row))
    }
  }

  claim @size * result.per_column == @extent * (end.y - start.y)
  claim @size * result.per_row == @extent * (start.x - end.x)

  side_x = i128((side_end.x - side_start.x).units)
  side_y = i128((side_end.y - side_start.y).units)
  to_origin_x = (@left - side_start.x).units * 2 * @size + @extent
  to_origin_y = (@top - side_start.y).units * 2 * @size - @extent
  Corner {
    sensor,
    at_origin: side_x * to_origin_y - side_y * to_origin_x,
    per_column: -side_y * 2 * @extent,
    per_row: -side_x * 2 * @extent,
  }
}

pub spec fn Corner.weight(self, column: Int, row: Int) -> Int {
  @at_origin + @per_column * column + @per_row * row
}

// The least weight at which a pixel is inside the side opposite this corner. A center that's
// exactly on a side goes to the triangle to its right, or else below it, so two triangles never
// share one.
pub fn Corner.least_inside(self) -> Int {
  if @per_column > 0 or (@per_column == 0 and @per_row > 0) { 0 } else { 1 }
}

spec fn is_inside(corner: Corner, column: Int, row: Int) -> Bool {
  corner.at_origin + corner.per_column * column + corner.per_row * row >= corner.least_inside()
}

// Solves for the columns of a row that are inside all three sides.
fn covered_span(corners: [Corner; 3], row: Pixels, width: MapSize) -> Span? {
  claim every column in 0..width {
    (result is some(span) and span.row == row and span.start <= column < span.end)
      == (is_inside(corners[0], column, row)
        and is_inside(corners[1], column, row)
        and is_inside(corners[2], column, row))
  }

  var start: i128 = 0, end: i128 = width
  for corner in corners {
    spare = corner.at_origin + corner.per_row * row - corner.least_inside()
    if corner.per_column > 0 {
      start = max(start, -spare.floor_div(corner.per_column))
    } else if corner.per_column < 0 {
      end = min(end, spare.floor_div(-corner.per_column) + 1)
    } else if spare < 0 {
      return none
    }
  }

  if start < end { Span { row, start: Int(start), end: Int(end) } } else { none }
}
