// Fits square pixels around the sensors, and says how much each corner of a triangle counts at each
// pixel. It's all exact: sensors aren't moved to the pixel grid, and nothing is rounded.
import ./canvas { Spot }
import ./mesh { Coordinate, Sensor }
import ./model { area, center }

pub const max_size = 8192

// The number of pixels along the longer side of the map.
pub type MapSize = Int where 1 <= it <= max_size

pub type Extent = Int where 1 <= it <= 2_000_000_000_000

// The ranges follow from those of Coordinate and MapSize. They leave room to multiply by a
// temperature in an i128.
pub type Weight = i128 where -(1 << 98) <= it <= 1 << 98
pub type WeightStep = i128 where -(1 << 83) <= it <= 1 << 83

// A sensor's weight at the center of each pixel. It's 0 along the opposite side of the triangle.
pub data Corner { sensor: Size, at_origin: Weight, per_column: WeightStep, per_row: WeightStep }

// Square pixels over the box around the sensors. `size` of them make up a length of `extent`.
pub data Grid {
  left: Coordinate,
  top: Coordinate,
  extent: Extent,
  size: MapSize,
  width: MapSize,
  height: MapSize,
}

// The sensors have to include a triangle's, so that the box has an area.
pub fn Grid.around(sensors: [Sensor], size: MapSize) -> Grid {
  claim every sensor in sensors { result.holds(model.place(result, sensor)) }

  var left = sensors[0].x, right = sensors[0].x, bottom = sensors[0].y, top = sensors[0].y
  for at, sensor in sensors {
    invariant every earlier in sensors[..at] {
      left <= earlier.x <= right and bottom <= earlier.y <= top
    }

    (left, right) = (min(left, sensor.x), max(right, sensor.x))
    (bottom, top) = (min(bottom, sensor.y), max(top, sensor.y))
  }

  (across, down) = ((right - left).units, (top - bottom).units)
  extent = max(across, down)
  Grid {
    left,
    top,
    extent,
    size,
    width: (across * size).ceil_div(extent),
    height: (down * size).ceil_div(extent),
  }
}

pub spec fn Grid.holds(self, at: model.Place) -> Bool {
  -@extent <= at.x <= @extent * (2 * @width - 1) and -@extent <= at.y <= @extent * (2 * @height - 1)
}

// Whether this is a pixel of the map, and the point is in it.
pub spec fn Grid.is_spot_of(self, spot: Spot, at: model.Place) -> Bool {
  middle = center(self, spot.column, spot.row)
  spot.column < @width
    and spot.row < @height
    and (at.x - middle.x).abs() <= @extent
    and (at.y - middle.y).abs() <= @extent
}

// A sensor on the right or bottom side of the box belongs to the last pixel.
pub fn Grid.spot(self, sensor: Sensor) -> Spot {
  claim if @holds(model.place(self, sensor)) { @is_spot_of(result, model.place(self, sensor)) }

  Spot {
    column: min((sensor.x - @left).units * @size / @extent, @width - 1),
    row: min((@top - sensor.y).units * @size / @extent, @height - 1),
  }
}

// Returns a triangle's corners, counterclockwise.
pub fn Grid.corners(self, sensors: [Sensor], numbers: [Size; 3]) -> [Corner; 3] {
  [a, b, c] = mesh.counterclockwise(sensors, numbers)
  [
    @corner(a, sensors[b], sensors[c]),
    @corner(b, sensors[c], sensors[a]),
    @corner(c, sensors[a], sensors[b]),
  ]
}

// A corner's weight at a point is the area between the point and the opposite side, which runs
// counterclockwise. Lengths to a pixel's center are multiplied by 2 * size, which makes them whole.
pub fn Grid.corner(self, sensor: Size, side_start: Sensor, side_end: Sensor) -> Corner {
  spec start = model.place(self, side_start)
  spec end = model.place(self, side_end)
  claim result.sensor == sensor
  claim every column: Int {
    every row: Int {
      2 * @size * result.weight(column, row) == area(start, end, center(self, column, row))
    }
  }

  claim @size * result.per_column == @extent * (end.y - start.y)
  claim @size * result.per_row == @extent * (start.x - end.x)

  side_x = i128((side_end.x - side_start.x).units)
  side_y = i128((side_end.y - side_start.y).units)
  to_origin_x = (@left - side_start.x).units * 2 * @size + @extent
  to_origin_y = (@top - side_start.y).units * 2 * @size - @extent
  Corner {
    sensor,
    at_origin: side_x * to_origin_y - side_y * to_origin_x,
    per_column: -side_y * 2 * @extent,
    per_row: -side_x * 2 * @extent,
  }
}

pub spec fn Corner.weight(self, column: Int, row: Int) -> Int {
  @at_origin + @per_column * column + @per_row * row
}

// The least weight at which a pixel is inside the side opposite this corner. A center that's
// exactly on a side goes to the triangle to its right, or else below it, so two triangles never
// share one.
pub fn Corner.least_inside(self) -> Int {
  if @per_column > 0 or (@per_column == 0 and @per_row > 0) { 0 } else { 1 }
}
