// Lists the pixels that each triangle covers, to find two that overlap. That takes a flag for every
// pixel of the map, so the program only does it if `Plan` can't put the triangles in order.
import ./grid { Corner, Grid, MapSize, max_size }
import ./mesh { Mesh, Sensor }
import ./mistake { Mistake }

pub type Pixels = Int where 0 <= it <= max_size

// The pixels of one row from `start` up to, but not including, `end`.
pub data Span { row: Pixels, start: Pixels, end: Pixels } where start < end

// Returns the spans of each triangle, in the mesh's order. Fails if two triangles cover the same
// pixel, since it would have two temperatures.
pub fn list_spans(pack: Mesh, grid: Grid) -> List<List<Span>> {
  var listed = List<List<Span>>(), is_covered = List.filled(grid.width * grid.height, false)
  for triangle in pack.triangles {
    spans = spans_of(grid, pack.sensors, triangle.corners)
    for span in spans {
      edit pixels = is_covered.chunk(span.row, grid.width)[span.start..span.end]
      if pixels.has(true) {
        other = listed.find_where(earlier => span.overlaps_any(earlier))
          else panic("a triangle covered it")
        fail Mistake {
          line: triangle.line,
          message: "this triangle overlaps the one on line {pack.triangles[other].line}",
        }
      }

      pixels.fill(true)
    }

    listed.push(spans)
  }

  listed
}

fn Span.overlaps_any(self, others: [Span]) -> Bool {
  others.any(other => other.row == @row and other.start < @end and @start < other.end)
}

fn spans_of(grid: Grid, sensors: [Sensor], numbers: [Size; 3]) -> List<Span> {
  corners = grid.corners(sensors, numbers)
  [a, b, c] = numbers
  (row_a, row_b, row_c) =
    (grid.spot(sensors[a]).row, grid.spot(sensors[b]).row, grid.spot(sensors[c]).row)
  var spans = List<Span>()
  for row in min(row_a, min(row_b, row_c))..=max(row_a, max(row_b, row_c)) {
    if covered_span(corners, row, grid.width) is some(span) { spans.push(span) }
  }

  spans
}

spec fn is_inside(corner: Corner, column: Int, row: Int) -> Bool {
  corner.at_origin + corner.per_column * column + corner.per_row * row >= corner.least_inside()
}

// Solves for the columns of a row that are inside all three sides.
fn covered_span(corners: [Corner; 3], row: Pixels, width: MapSize) -> Span? {
  claim every column in 0..width {
    (result is some(span) and span.row == row and span.start <= column < span.end)
      == (is_inside(corners[0], column, row)
        and is_inside(corners[1], column, row)
        and is_inside(corners[2], column, row))
  }

  var start: i128 = 0, end: i128 = width
  for corner in corners {
    spare = corner.at_origin + corner.per_row * row - corner.least_inside()
    if corner.per_column > 0 {
      start = max(start, -spare.floor_div(corner.per_column))
    } else if corner.per_column < 0 {
      end = min(end, spare.floor_div(-corner.per_column) + 1)
    } else if spare < 0 {
      return none
    }
  }

  if start < end { Span { row, start: Int(start), end: Int(end) } } else { none }
}
