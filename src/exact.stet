// Where a straight line crosses the rows of pixels, in whole numbers, so that nothing is rounded.
import ./geometry { is_below }
import ./grid { Corner, Grid }
import ./mesh { Sensor }
import ./model { Probe, Trio, center, is_within, place }

pub data Line { at_origin: i128, per_column: i128, per_row: i128 } where per_column > 0

pub spec fn Line.is_past(self, column: Int, row: Int) -> Bool {
  @at_origin + @per_column * column + @per_row * row >= 0
}

// Whether `first` is the row's first column that's past the line.
pub spec fn Line.starts_at(self, first: Int, row: Int) -> Bool {
  every column: Int { @is_past(column, row) == (column >= first) }
}

// The line at which a sum starts or stops being `least` or more, along each row.
fn Line.where_reaches(sum: (i128, i128, i128), least: i128) -> Line {
  claim every column: Int {
    every row: Int {
      result.is_past(column, row)
        == ((sum.0 + sum.1 * column + sum.2 * row >= least) == (sum.1 > 0))
    }
  }

  (at_origin, per_column, per_row) = sum
  if per_column > 0 {
    return Line { at_origin: at_origin - least, per_column, per_row }
  }

  Line { at_origin: least - 1 - at_origin, per_column: -per_column, per_row: -per_row }
}

// A side of a triangle. It mustn't be level.
pub fn Line.of_side(grid: Grid, start: Sensor, end: Sensor) -> Line {
  // A side that runs down the picture has its triangle on its right.
  spec from = place(grid, start)
  spec to = place(grid, end)
  claim every column: Int {
    every row: Int {
      result.is_past(column, row)
        == (is_within(from, to, center(grid, column, row)) == (from.y < to.y))
    }
  }

  opposite = grid.corner(0, start, end)
  Line.where_reaches(
    (opposite.at_origin, opposite.per_column, opposite.per_row),
    opposite.least_inside(),
  )
}

pub spec fn probe(grid: Grid, sensor: Sensor, reading: Int) -> Probe {
  Probe { at: place(grid, sensor), reading }
}

// Where the temperature in a triangle starts or stops being over an edge. `excess` is how far each
// corner is over it. The corners run counterclockwise, and the line mustn't be level.
pub fn Line.of_edge(grid: Grid, a: Sensor, b: Sensor, c: Sensor, excess: [Int; 3]) -> Line {
  spec trio = Trio {
    a: probe(grid, a, excess[0]),
    b: probe(grid, b, excess[1]),
    c: probe(grid, c, excess[2]),
  }

  claim every column: Int {
    every row: Int {
      result.is_past(column, row)
        == ((trio.excess(0, center(grid, column, row)) > 0) == (trio.warming() > 0))
    }
  }

  (at_a, at_b, at_c) = (grid.corner(0, b, c), grid.corner(1, c, a), grid.corner(2, a, b))
  at_origin = at_a.at_origin * excess[0] + at_b.at_origin * excess[1] + at_c.at_origin * excess[2]
  per_column =
    at_a.per_column * excess[0] + at_b.per_column * excess[1] + at_c.per_column * excess[2]
  per_row = at_a.per_row * excess[0] + at_b.per_row * excess[1] + at_c.per_row * excess[2]
  prove grid.size * per_column == grid.extent * trio.warming()
  prove (per_column > 0) == (trio.warming() > 0)
  prove every column: Int {
    every row: Int {
      2 * grid.size * (at_origin + per_column * column + per_row * row)
        == trio.excess(0, center(grid, column, row))
    }
  }

  prove every column: Int {
    every row: Int {
      (at_origin + per_column * column + per_row * row >= 1)
        == (trio.excess(0, center(grid, column, row)) > 0)
    }
  }

  Line.where_reaches((at_origin, per_column, per_row), 1)
}

pub fn Line.column_at(self, row: Int) -> Int {
  claim @starts_at(result, row)

  Int(-(@at_origin + @per_row * row).floor_div(@per_column))
}

// Follows a line down the rows without dividing. The first column that's past it is `-before`.
pub type Descent {
  pub readonly line: Line,
  pub readonly row: Int,
  before: i128,
  spare: i128,
  shift: i128,
  spare_shift: i128,
}
  claim @line.at_origin + @line.per_row * @row == @before * @line.per_column + @spare
  claim @line.per_row == @shift * @line.per_column + @spare_shift
  claim 0 <= @spare < @line.per_column and 0 <= @spare_shift < @line.per_column

pub fn Descent.new(line: Line, row: Int) -> Descent {
  claim result.line == line and result.row == row

  level = line.at_origin + line.per_row * row
  (before, shift) = (level.floor_div(line.per_column), line.per_row.floor_div(line.per_column))
  (spare, spare_shift) = (level - before * line.per_column, line.per_row - shift * line.per_column)
  Descent { line, row, before, spare, shift, spare_shift }
}

// Returns this row's first column that's past the line, and moves to the next row.
pub inline fn Descent.next_column(edit self) -> Int {
  claim @line.starts_at(result, old @row)
  claim @line == old @line and @row == old @row + 1

  column = Int(-@before)
  @row += 1
  @before += @shift
  @spare += @spare_shift
  if @spare >= @line.per_column { (@before, @spare) = (@before + 1, @spare - @line.per_column) }
  column
}

// A sensor's distance below the center of row 0, in units of which a pixel has `2 * grid.extent`.
pub fn depth(grid: Grid, sensor: Sensor) -> Int {
  2 * (grid.top - sensor.y).units * grid.size - grid.extent
}

// The first row whose center isn't above this sensor.
pub fn first_row(grid: Grid, sensor: Sensor) -> Int {
  claim every row: Int {
    (row >= result) == (center(grid, 0, row).y >= place(grid, sensor).y)
  }

  depth(grid, sensor).ceil_div(2 * grid.extent)
}

// The first row that's past the point between two sensors where the temperature goes over an edge.
// One sensor is `under` the edge by that much, and the other is `over` it. A row that's exactly at
// the edge goes with the cooler sensor.
pub fn first_row_past(grid: Grid, cool: Sensor, warm: Sensor, under: Int, over: Int) -> Int {
  require under >= 0, over > 0
  claim every row: Int {
    (row >= result)
      == is_below(probe(grid, cool, -under), probe(grid, warm, over), 0, center(grid, 0, row).y)
  }

  (cool_depth, warm_depth) = (i128(depth(grid, cool)), i128(depth(grid, warm)))
  point = cool_depth * over + warm_depth * under
  row = i128(2 * grid.extent) * (under + over)
  Int((if warm_depth > cool_depth { point } else { point - 1 }).floor_div(row)) + 1
}
