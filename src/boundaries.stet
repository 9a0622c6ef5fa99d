// Finds the straight lines along which a frame's ink changes. Inside a triangle the temperature is
// a plane, so a band ends on one line, and a triangle that's all in one band usually needs no work.
//
// A line is found in floating point, with a known bound on its error. Wherever that could make a
// difference to any pixel, it's solved exactly instead.
import ./exact { Line }
import ./ink
import ./plan { Face, Plan, Point, next }
import ./scale { Scale }
import ./temperature { Packed }

// A place in pixels, with 32 bits after the point. It's raised by one pixel and `tolerance`, so its
// whole part is the first center that's past it, unless it `is_doubtful`.
pub type Estimate = Int

pub const one: Estimate = 1 << 32

// A point on a side is within 2^-36 of a pixel, which a slope of up to 2^12 makes 2^-24. Rounding
// the slope adds at most 2^-32 for each of 2^13 rows. All that is well under this, which is 2^-17.
const tolerance: Estimate = 1 << 15
const steepest = 4096.0

pub inline fn is_doubtful(place: Estimate) -> Bool { u32.wrap(place) < 2 * tolerance }

inline fn to_fixed_point(pixels: F64) -> Int {
  (pixels * F64(one)).to_int(-1 << 46, 1 << 46) else panic("it's within the map")
}

inline fn estimate(pixels: F64) -> Estimate { to_fixed_point(pixels) + one + tolerance }

// What a boundary follows: a side of its face, or the edge above a band.
pub type Course = side(u8) | edge(u8)

// In each of its rows, the ink changes from `left` to `right`. `column` is for the first row, and
// `slope` is what each row adds.
pub data Boundary {
  column: Estimate,
  slope: Int,
  first_row: u16,
  end_row: u16,
  left: u8,
  right: u8,
  course: Course,
  face: u32,
}

// A boundary that runs straight down from row 0, and belongs to no face.
pub fn Boundary.upright(column: Int, rows: Int, left: u8, right: u8) -> Boundary {
  Boundary {
    column: column * one + one / 2,
    slope: 0,
    first_row: 0,
    end_row: u16(rows),
    left,
    right,
    course: :side(0),
    face: 0,
  }
}

pub fn Boundary.exact_line(self, plan: Plan, scale: Scale, readings: [Packed]) -> Line {
  face = plan.faces[@face]
  [a, b, c] = face.corners
  match @course {
    :side(side) => plan.side_line(face, side)
    :edge(band) => {
      edge = scale.edges[band].units
      excess = [readings[a] - edge, readings[b] - edge, readings[c] - edge]
      Line.of_edge(plan.grid, plan.sensors[a], plan.sensors[b], plan.sensors[c], excess)
    }
  }
}

// In place of a band, for a failed sensor and for `Plan.outside()`.
const unknown: u8 = 128
const nothing: u8 = 64

// The boundaries of one frame, in the order that every row meets them. `bands` has each sensor's,
// and `busy` is room to list the faces that need work.
pub type Boundaries { pub found: List<Boundary>, bands: List<u8>, busy: List<u32> }

pub fn Boundaries.new(plan: Plan) -> Boundaries {
  Boundaries {
    found: [],
    bands: List.filled(plan.sensors.size + 1, nothing),
    busy: List.filled(plan.faces.size, u32(0)),
  }
}

pub fn Boundaries.find(edit self, plan: Plan, scale: Scale, readings: [Packed]) {
  find_bands(scale, readings, edit @bands[..readings.size])
  busy_count = find_busy(plan.faces, @bands, edit @busy)
  @found.clear()
  trace_faces(Scene { plan, scale, readings, bands: @bands }, @busy[..busy_count], edit @found)
}

simd fn find_bands(scale: Scale, readings: [Packed], edit bands: [u8]) {
  require bands.size == readings.size

  for at, reading in readings {
    bands[at] = if temperature.is_measured(reading) { 0 } else { unknown }
  }

  for edge in scale.edges {
    units = i32(edge.units)
    for at, reading in readings { bands[at] = bands[at] +% u8(Int(reading > units)) }
  }
}

// Lists the faces that have more than one band, a failed sensor or a side with no neighbor.
fn find_busy(faces: [Face], bands: [u8], edit busy: [u32]) -> Size {
  var count: Size = 0
  for number, face in faces {
    [a, b, c] = face.corners
    busy[count] = u32(number)
    count += Int(
      (bands[a] ^ bands[b]) | (bands[a] ^ bands[c]) | (bands[a] & unknown) | u8(Int(face.is_open))
        != 0
    )
  }

  count
}

data Scene { plan: read Plan, scale: read Scale, readings: [Packed], bands: [u8] }

simd fn trace_faces(scene: Scene, busy: [u32], edit found: List<Boundary>) {
  for number in busy {
    face = scene.plan.faces[number]
    [a, b, c] = face.corners
    bands = [scene.bands[a], scene.bands[b], scene.bands[c]]
    (coolest, warmest) =
      (min(bands[0], min(bands[1], bands[2])), max(bands[0], max(bands[1], bands[2])))
    is_known = warmest < unknown
    has_sides = face.is_open | (not is_known)
    if has_sides { scene.trace_sides(number, is_known, true, edit found) }
    if is_known {
      first = found.size
      for band in coolest..warmest { scene.trace_edge(number, bands, band, edit found) }
      if found.size > first + 1 and found[first].left > found[first].right {
        found[first..].reverse()
      }
    }

    if has_sides { scene.trace_sides(number, is_known, false, edit found) }
  }
}

// Adds the line across a face where this band ends.
inline fn Scene.trace_edge(
  self,
  number: u32,
  bands: [u8; 3],
  band: u8,
  edit found: List<Boundary>,
) {
  // The line cuts off one corner from the other two.
  is_over = [Int(bands[0] > band), Int(bands[1] > band), Int(bands[2] > band)]
  alone = (1 ^ is_over[0] ^ is_over[2]) + 2 * (1 ^ is_over[0] ^ is_over[1])
  corners = @plan.faces[number].corners
  before = @crossing(corners[alone], corners[[2, 0, 1][alone]], band)
  after = @crossing(corners[alone], corners[[1, 2, 0][alone]], band)
  if before.row == after.row { return }

  // Going counterclockwise, the side that warms is the lower one if it's warmer on the right.
  warms = u8(Int(before.row > after.row) ^ is_over[alone] ^ 1)
  (first_row, end_row) = (min(before.row, after.row), max(before.row, after.row))
  (column, slope) = line_through(before, after, first_row)
  found.push(Boundary {
    column,
    slope,
    first_row: u16(first_row),
    end_row: u16(end_row),
    left: 2 * (band + 1 - warms),
    right: 2 * (band + warms),
    course: :edge(band),
    face: number,
  })
}

// The point between two sensors where this band ends. One of them has to be over it.
inline fn Scene.crossing(self, from: u32, to: u32, band: u8) -> Point {
  edge = @scale.edges[band].units
  (start, end) = (@plan.points[from], @plan.points[to])
  share = F64(edge - @readings[from]) / F64(Int(@readings[to]) - @readings[from])
  y = start.y + share * (end.y - start.y)
  row = estimate(y)
  Point {
    x: start.x + share * (end.x - start.x),
    y,
    row: if is_doubtful(row) { @exact_row(from, to, edge) } else { row >> 32 },
  }
}

fn Scene.exact_row(self, from: u32, to: u32, edge: Int) -> Int {
  (cool, warm) = if @readings[from] > edge { (to, from) } else { (from, to) }
  (under, over) = (edge - @readings[cool], @readings[warm] - edge)
  exact.first_row_past(@plan.grid, @plan.sensors[cool], @plan.sensors[warm], under, over)
}

// Returns the column in this row, and the slope. For a line that's nearly level, it's all doubtful.
inline fn line_through(first: Point, second: Point, row: Int) -> (Estimate, Int) {
  slope = (second.x - first.x) / (second.y - first.y)
  if not (slope.abs() <= steepest) { return (0, 0) }
  (estimate(first.x + slope * (F64(row) - first.y)), to_fixed_point(slope))
}

// Adds a face's left or right sides, where they meet the paper. A face that's unknown also adds
// those that meet a known face.
fn Scene.trace_sides(self, number: u32, is_known: Bool, on_left: Bool, edit found: List<Boundary>) {
  face = @plan.faces[number]
  for side in 0..3 {
    (start, end) = (face.corners[side], face.corners[next(side)])
    (top, bottom) = if on_left { (start, end) } else { (end, start) }
    beyond = @bands[face.across[side]]
    if beyond != nothing and (is_known or beyond | @bands[top] | @bands[bottom] >= unknown) {
      continue
    }

    (upper, lower) = (@plan.points[top], @plan.points[bottom])
    if upper.row >= lower.row { continue }

    // The side is cut wherever the band beside it changes.
    var band = @bands[top], first_row = upper.row
    last_band = if is_known or beyond != nothing { @bands[bottom] } else { band }
    loop {
      next_band = band + u8(Int(band < last_band)) - u8(Int(band > last_band))
      end_row = if band == last_band {
        lower.row
      } else {
        @crossing(top, bottom, min(band, next_band)).row
      }

      if first_row < end_row {
        inner = if is_known { ink.of_band(band) } else { ink.stripes }
        outer = if beyond == nothing { ink.paper } else { ink.of_band(band) }
        (column, slope) = line_through(upper, lower, first_row)
        found.push(Boundary {
          column,
          slope,
          first_row: u16(first_row),
          end_row: u16(end_row),
          left: if on_left { outer } else { inner },
          right: if on_left { inner } else { outer },
          course: :side(u8(side)),
          face: number,
        })
      }

      if band == last_band { break }
      (band, first_row) = (next_band, end_row)
    }
  }
}
