// Where a straight line crosses the rows of pixels, in whole numbers, so that nothing is rounded.
import ./layout { Corner, Grid }
import ./mesh { Sensor }

// A pixel is past the line if `at_origin + per_column * column + per_row * row` is 0 or more.
pub data Line { at_origin: i128, per_column: i128, per_row: i128 } where per_column > 0

// The line at which a sum starts or stops being `least` or more, along each row.
fn Line.where_reaches(sum: (i128, i128, i128), least: i128) -> Line {
  (at_origin, per_column, per_row) = sum
  if per_column > 0 {
    return Line { at_origin: at_origin - least, per_column, per_row }
  }

  Line { at_origin: least - 1 - at_origin, per_column: -per_column, per_row: -per_row }
}

// A side of a triangle. It mustn't be level.
pub fn Line.of_side(grid: Grid, start: Sensor, end: Sensor) -> Line {
  opposite = grid.corner(0, start, end)
  Line.where_reaches(
    (opposite.at_origin, opposite.per_column, opposite.per_row),
    opposite.least_inside(),
  )
}

// Where the temperature in a triangle starts or stops being over an edge. `excess` is how far each
// corner is over it. The corners run counterclockwise, and the line mustn't be level.
pub fn Line.of_edge(grid: Grid, a: Sensor, b: Sensor, c: Sensor, excess: [Int; 3]) -> Line {
  corners: [Corner; 3] = [grid.corner(0, b, c), grid.corner(1, c, a), grid.corner(2, a, b)]
  var at_origin: i128 = 0, per_column: i128 = 0, per_row: i128 = 0
  for number, corner in corners {
    at_origin += corner.at_origin * excess[number]
    per_column += corner.per_column * excess[number]
    per_row += corner.per_row * excess[number]
  }

  Line.where_reaches((at_origin, per_column, per_row), 1)
}

// Calls `visit` with each of these rows and its first column that's past the line.
pub fn Line.each_column(self, first_row: Int, end_row: Int, visit: fn(Int, Int)) {
  level = @at_origin + @per_row * first_row
  var before = level.floor_div(@per_column), spare = level - before * @per_column
  visit(first_row, Int(-before))
  if end_row == first_row + 1 { return }

  shift = @per_row.floor_div(@per_column)
  spare_shift = @per_row - shift * @per_column
  for row in first_row + 1..end_row {
    before += shift
    spare += spare_shift
    if spare >= @per_column { (before, spare) = (before + 1, spare - @per_column) }
    visit(row, Int(-before))
  }
}

pub fn Line.column_at(self, row: Int) -> Int {
  Int(-(@at_origin + @per_row * row).floor_div(@per_column))
}

// A sensor's distance below the center of row 0, in units of which a pixel has `2 * grid.extent`.
pub fn depth(grid: Grid, sensor: Sensor) -> Int {
  2 * (grid.top - sensor.y).units * grid.size - grid.extent
}

// The first row whose center isn't above this sensor.
pub fn first_row(grid: Grid, sensor: Sensor) -> Int {
  depth(grid, sensor).ceil_div(2 * grid.extent)
}

// The first row that's past the point between two sensors where the temperature goes over an edge.
// One sensor is `under` the edge by that much, and the other is `over` it. A row that's exactly at
// the edge goes with the cooler sensor.
pub fn first_row_past(grid: Grid, cool: Sensor, warm: Sensor, under: Int, over: Int) -> Int {
  require under >= 0, over > 0

  (cool_depth, warm_depth) = (i128(depth(grid, cool)), i128(depth(grid, warm)))
  point = cool_depth * over + warm_depth * under
  row = i128(2 * grid.extent) * (under + over)
  Int((if warm_depth > cool_depth { point } else { point - 1 }).floor_div(row)) + 1
}
