// Finds the straight lines along which a frame's ink changes. Inside a triangle the temperature is
// a plane, so a band ends on one line, and a triangle that's all in one band usually needs no work.
//
// A line is found in floating point, with a known bound on its error. Wherever that could make a
// difference to any pixel, it's solved exactly instead.
import masks
import ./exact { Line }
import ./floats { fine, unit }
import ./ink
import ./plan { Face, Plan, Sides, next }
import ./scale { Scale }
import ./temperature { Packed }

part proofs/rounding

// A place in pixels, with 32 bits after the point. It's raised by one pixel and `tolerance`, so its
// whole part is the first center that's past it, unless it `is_doubtful`.
pub type Estimate = Int

pub const one: Estimate = 1 << 32

// It's 2^-17 of a pixel, and `line_is_close` proves that rounding stays under it. Most of the error
// is in the slope, which adds up to 2^-32 in each row.
const tolerance: Estimate = 1 << 15
const widest_slope = 4096.0
const least_height = 1e-9

pub inline fn is_doubtful(place: Estimate) -> Bool { u32.wrap(place) < 2 * tolerance }

// It suits numbers within 2^15. AVX2 can only convert floats to 32 bits, so this does it in halves.
inline fn to_fixed_point(pixels: F64) -> Int {
  scaled = pixels * 65_536.0
  high = i32(scaled.to_int_clamped(-2_000_000_000, 2_000_000_000))
  low = i32(((scaled - F64(high)) * 65_536.0).to_int_clamped(-100_000, 100_000))
  Int(high) * 65_536 + low
}

inline fn estimate(pixels: F64) -> Estimate { to_fixed_point(pixels) + one + tolerance }

// What a boundary follows: a side of its face, or the edge above a band.
pub type Course = side(u8) | edge(u8)

// In each of its rows, the ink changes from `left` to `right`. `column` is for the first row, and
// `slope` is what each row adds.
pub data Boundary {
  column: Estimate = 0,
  slope: Int = 0,
  first_row: u16 = 0,
  end_row: u16 = 0,
  left: u8 = 0,
  right: u8 = 0,
  course: Course,
  face: u32,
}

// A boundary that runs straight down from row 0, and belongs to no face.
pub fn Boundary.upright(column: Int, rows: Int, left: u8, right: u8) -> Boundary {
  Boundary {
    column: column * one + one / 2,
    end_row: u16(rows),
    left,
    right,
    course: :side(0),
    face: 0,
  }
}

pub fn Boundary.exact_line(self, plan: Plan, scale: Scale, readings: [Packed]) -> Line {
  face = plan.faces[@face]
  [a, b, c] = face.corners
  match @course {
    :side(side) => plan.rim_line(face.rim(side, (face.left >> side) & 1 == 1))
    :edge(band) => {
      edge = scale.edges[band].units
      excess = [readings[a] - edge, readings[b] - edge, readings[c] - edge]
      Line.of_edge(plan.grid, plan.sensors[a], plan.sensors[b], plan.sensors[c], excess)
    }
  }
}

// In place of a band, for a failed sensor and for `Plan.outside()`.
const unknown: u8 = 128
const nothing: u8 = 64

// The boundaries of one frame, in the order that every row meets them. `bands` has each sensor's.
// `busy` is room to list the faces that need work, and `unsolved` for the lines across them.
pub type Boundaries {
  pub found: List<Boundary> = [],
  bands: List<u8>,
  busy: List<u32>,
  unsolved: List<Cut> = [],
}

// The line across a face where a band ends, and the number of the boundary that it's to be.
data Cut { corners: [u32; 3], band: u8, boundary: u32 }

pub fn Boundaries.new(plan: Plan) -> Boundaries {
  Boundaries {
    bands: List.filled(plan.sensors.size + 1, nothing),
    busy: List.filled(plan.faces.size, u32(0)),
  }
}

pub fn Boundaries.find(edit self, plan: Plan, scale: Scale, readings: [Packed]) {
  find_bands(scale, readings, edit @bands[..readings.size])
  busy_count = find_busy(plan.faces, @bands, edit @busy)
  scene = Scene { plan, scale, readings, bands: @bands }
  @found.clear()
  for faces in @busy[..busy_count].chunks(256) {
    @unsolved.clear()
    scene.list_boundaries(faces, edit @found, edit @unsolved)
    last = @unsolved.last() else continue
    @unsolved.grow_to(@unsolved.size.round_up(lanes), copy last)
    scene.solve(@unsolved, edit @found)
  }
}

simd fn find_bands(scale: Scale, readings: [Packed], edit bands: [u8]) {
  require bands.size == readings.size

  for at, reading in readings {
    bands[at] = if temperature.is_measured(reading) { 0 } else { unknown }
  }

  // There are at most 63 edges, so this stays below 256.
  for edge in scale.edges {
    units = i32(edge.units)
    for at, reading in readings { bands[at] = bands[at] +% u8(Int(reading > units)) }
  }
}

// Lists the faces that have more than one band, a failed sensor or an open side.
fn find_busy(faces: [Face], bands: [u8], edit busy: [u32]) -> Size {
  require busy.size == faces.size

  var count: Size = 0
  for number, face in faces {
    [a, b, c] = face.corners
    busy[count] = u32(number)
    count += Int(((bands[a] & ~unknown) ^ bands[b]) | (bands[a] ^ bands[c]) | face.open != 0)
  }

  count
}

data Scene { plan: read Plan, scale: read Scale, readings: [Packed], bands: [u8] }

// Puts the boundaries in order. It solves those along the sides, and leaves the rest blank.
fn Scene.list_boundaries(self, busy: [u32], edit found: List<Boundary>, edit unsolved: List<Cut>) {
  for number in busy {
    face = @plan.faces[number]
    [a, b, c] = face.corners
    coolest = min(@bands[a], min(@bands[b], @bands[c]))
    warmest = max(@bands[a], max(@bands[b], @bands[c]))
    if warmest >= unknown {
      @add_sides(number, face.left, false, edit found)
      @add_sides(number, face.right, false, edit found)
      continue
    }

    if face.open & face.left != 0 { @add_sides(number, face.open & face.left, true, edit found) }
    cools = warmest > coolest + 1 and @cools_to_the_right(face)
    for passed in 0..warmest - coolest {
      band = if cools { warmest - 1 - passed } else { coolest + passed }
      unsolved.push(Cut { corners: face.corners, band, boundary: u32(found.size) })
      found.push(Boundary { course: :edge(band), face: number })
    }

    if face.open & face.right != 0 { @add_sides(number, face.open & face.right, true, edit found) }
  }
}

fn Scene.cools_to_the_right(self, face: Face) -> Bool {
  [a, b, c] = face.corners
  sensors = @plan.sensors
  i128((sensors[c].y - sensors[a].y).units) * (@readings[b] - @readings[a])
    < i128((sensors[b].y - sensors[a].y).units) * (@readings[c] - @readings[a])
}

const lanes = 8

// A corner of each of several faces, and how far it's over the edge of a band.
data Corners {
  x: [F64; lanes] = [0.0; lanes],
  y: [F64; lanes] = [0.0; lanes],
  excess: [F64; lanes] = [0.0; lanes],
}

// Solves eight cuts at a time. Each parts one corner, which is `alone`, from the other two, and so
// crosses the sides `before` and `after` that corner.
simd fn Scene.solve(self, cuts: [Cut], edit found: [Boundary]) {
  (points, readings) = (@plan.points[..], @readings[..@plan.points.size])
  var corners = [Corners {}; 3]
  for at in 0..cuts.size by lanes {
    block = cuts[at..at + lanes]
    for k, cut in block {
      edge = @scale.edges[cut.band].units
      for n in 0..3 {
        sensor = cut.corners[n]
        (corners[n].x[k], corners[n].y[k]) = (points[sensor].x, points[sensor].y)
        corners[n].excess[k] = F64(readings[sensor] - edge)
      }
    }

    var columns = [0; lanes], slopes = [0; lanes], warms = [0; lanes]
    var first_rows = [0; lanes], end_rows = [0; lanes], doubts: u32 = 0
    for k in 0..lanes {
      [a, b, c] = corners
      (is_b, is_c) =
        ((a.excess[k] > 0.0) == (c.excess[k] > 0.0), (a.excess[k] > 0.0) == (b.excess[k] > 0.0))
      alone = choose(is_b, is_c, a.lane(k), b.lane(k), c.lane(k))
      before = alone.zero_toward(choose(is_b, is_c, c.lane(k), a.lane(k), b.lane(k)))
      after = alone.zero_toward(choose(is_b, is_c, b.lane(k), c.lane(k), a.lane(k)))
      (before_row, after_row) = (estimate(before.y), estimate(after.y))
      doubts |= if is_doubtful(before_row) | is_doubtful(after_row) { u32(1) << k } else { 0 }
      (first_rows[k], end_rows[k]) =
        (min(before_row, after_row) >> 32, max(before_row, after_row) >> 32)
      warms[k] = Int(warms_to_the_right(before_row, after_row, alone.excess > 0.0))
      (columns[k], slopes[k]) =
        line_through(before.x, before.y, after.x, after.y, F64(i32(first_rows[k])))
    }

    for k, cut in block {
      found[cut.boundary].solve(
        columns[k],
        slopes[k],
        first_rows[k],
        end_rows[k],
        cut.band,
        warms[k],
      )
    }

    if doubts == 0 { continue }
    for k, cut in block {
      if (doubts >> k) & 1 == 1 { @solve_exactly(cut, edit found[cut.boundary]) }
    }
  }
}

data Sample { x: F64, y: F64, excess: F64 }

inline fn Corners.lane(self, k: Int) -> Sample { Sample { x: @x[k], y: @y[k], excess: @excess[k] } }

inline fn choose(is_b: Bool, is_c: Bool, a: Sample, b: Sample, c: Sample) -> Sample {
  Sample {
    x: if is_b { b.x } else if is_c { c.x } else { a.x },
    y: if is_b { b.y } else if is_c { c.y } else { a.y },
    excess: if is_b { b.excess } else if is_c { c.excess } else { a.excess },
  }
}

// The point on the way to `other` where there's no excess.
inline fn Sample.zero_toward(self, other: Sample) -> Sample {
  share = @excess / (@excess - other.excess)
  Sample { x: @x + share * (other.x - @x), y: @y + share * (other.y - @y), excess: 0.0 }
}

// Going counterclockwise, the side that warms is the lower one if it's warmer on the right.
inline fn warms_to_the_right(before_row: Int, after_row: Int, is_alone_over: Bool) -> Bool {
  (before_row > after_row) == is_alone_over
}

inline fn Boundary.solve(
  edit self,
  column: Estimate,
  slope: Int,
  first_row: Int,
  end_row: Int,
  band: u8,
  warms: Int,
) {
  (@column, @slope, @first_row, @end_row) = (column, slope, u16(first_row), u16(end_row))
  (@left, @right) = (u8(2 * (band + 1 - warms)), u8(2 * (band + warms)))
}

// Finds the rows, and leaves the columns doubtful.
fn Scene.solve_exactly(self, cut: Cut, edit boundary: Boundary) {
  is_over = cut.corners.map(sensor => @bands[sensor] > cut.band)
  alone = if is_over[0] == is_over[2] { 1 } else if is_over[0] == is_over[1] { 2 } else { 0 }
  before = @exact_row(cut.corners[alone], cut.corners[next(next(alone))], cut.band)
  after = @exact_row(cut.corners[alone], cut.corners[next(alone)], cut.band)
  warms = Int(warms_to_the_right(before, after, is_over[alone]))
  boundary.solve(0, 0, min(before, after), max(before, after), cut.band, warms)
}

// The first row that's past the point between two sensors where this band ends.
fn Scene.exact_row(self, from: u32, to: u32, band: u8) -> Int {
  edge = @scale.edges[band].units
  (cool, warm) = if @readings[from] > edge { (to, from) } else { (from, to) }
  (under, over) = (edge - @readings[cool], @readings[warm] - edge)
  exact.first_row_past(@plan.grid, @plan.sensors[cool], @plan.sensors[warm], under, over)
}

// Returns the column in this row, and the slope. For a line that's nearly level, it's all doubtful.
inline fn line_through(x: F64, y: F64, other_x: F64, other_y: F64, row: F64) -> (Estimate, Int) {
  slope = (other_x - x) / (other_y - y)
  column = estimate(x + slope * (row - y))
  is_usable = (slope.abs() <= widest_slope) & ((other_y - y).abs() >= least_height)
  (if is_usable { column } else { 0 }, if is_usable { to_fixed_point(slope) } else { 0 })
}

// Adds these sides of a face, unless there are stripes on both sides of one.
fn Scene.add_sides(self, number: u32, sides: Sides, is_known: Bool, edit found: List<Boundary>) {
  face = @plan.faces[number]
  var rest = u64(sides)
  while rest != 0 {
    side = masks.first_set_bit(rest)
    rest = masks.clear_first_set_bit(rest)
    on_left = (face.left >> side) & 1 == 1
    (start, end) = (face.corners[side], face.corners[next(side)])
    (top, bottom) = (if on_left { start } else { end }, if on_left { end } else { start })
    beyond = @bands[face.across[side]]
    if beyond != nothing and beyond | @bands[top] | @bands[bottom] >= unknown { continue }

    (upper, lower) = (@plan.points[top], @plan.points[bottom])

    // The side is cut wherever the band beside it changes.
    var band = @bands[top], first_row = upper.row
    last_band = if is_known or beyond != nothing { @bands[bottom] } else { band }
    loop {
      next_band = band + u8(Int(band < last_band)) - u8(Int(band > last_band))
      end_row = if band == last_band {
        lower.row
      } else {
        @exact_row(top, bottom, min(band, next_band))
      }

      if first_row < end_row {
        inner = if is_known { ink.of_band(band) } else { ink.stripes }
        outer = if beyond == nothing { ink.paper } else { ink.of_band(band) }
        (column, slope) = line_through(upper.x, upper.y, lower.x, lower.y, F64(first_row))
        found.push(Boundary {
          column,
          slope,
          first_row: u16(first_row),
          end_row: u16(end_row),
          left: if on_left { outer } else { inner },
          right: if on_left { inner } else { outer },
          course: :side(u8(side)),
          face: number,
        })
      }

      if band == last_band { break }
      (band, first_row) = (next_band, end_row)
    }
  }
}
