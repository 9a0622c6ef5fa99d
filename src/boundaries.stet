// Finds the straight lines along which a frame's ink changes. Inside a triangle the temperature is
// a plane, so a band ends on one line, and a triangle that's all in one band usually needs no work.
//
// A line is found in floating point, with a known bound on its error. Wherever that could make a
// difference to any pixel, it's solved exactly instead.
import masks
import ./exact { Line }
import ./floats { fine, unit }
import ./geometry { Side, band_at, is_below, is_cut, is_past_cut, right_side }
import ./history
import ./ink
import ./model { Pixel, Probe, Trio, area, center }
import ./plan { Face, Plan, Point, Rim, Sides, has_side, next }
import ./png
import ./scale { Scale }
import ./temperature { Packed }

part proofs/lines, proofs/rounding, proofs/walk

// A place in pixels, with 32 bits after the point. It's raised by one pixel and `tolerance`, so its
// whole part is the first center that's past it, unless it `is_doubtful`.
pub type Estimate = Int

pub const one: Estimate = 1 << 32

// It's 2^-17 of a pixel, and `line_is_close` proves that rounding stays under it. Most of the error
// is in the slope, which adds up to 2^-32 in each row.
const tolerance: Estimate = 1 << 15

// That only holds of a line that isn't nearly level, so one that's beyond these gets no estimate.
const widest_slope = 4096.0
const least_height = 1e-9

// Whether a place is within `tolerance` of a pixel's center, so that it may be on either side.
pub inline fn is_doubtful(place: Estimate) -> Bool { u32.wrap(place) < 2 * tolerance }

// The column of a line that has no estimate. It has no fraction, so it `is_doubtful`, and with a
// slope of 0 it stays so in every row. Each of its columns is then solved exactly.
const doubtful_column: Estimate = 0

// It suits numbers within 2^15. AVX2 can only convert floats to 32 bits, so this does it in halves.
inline fn to_fixed_point(pixels: F64) -> Int {
  scaled = pixels * 65_536.0
  high = i32(scaled.to_int_clamped(-2_000_000_000, 2_000_000_000))
  low = i32(((scaled - F64(high)) * 65_536.0).to_int_clamped(-100_000, 100_000))
  Int(high) * 65_536 + low
}

inline fn estimate(pixels: F64) -> Estimate { to_fixed_point(pixels) + one + tolerance }

// What a boundary follows: a side of its face, the edge above a band, or the left of the legend.
pub type Course = side(u8) | edge(u8) | legend

// In each of its rows, the ink changes from `left` to `right`. `column` is for the first row, and
// `slope` is what each row adds.
pub data Boundary {
  column: Estimate = 0,
  slope: Int = 0,
  first_row: u16 = 0,
  end_row: u16 = 0,
  left: u8 = 0,
  right: u8 = 0,
  course: Course,
  face: u32,
}

// All that a frame's map depends on.
pub data Scene { plan: read Plan, scale: read Scale, readings: [Packed] }

// The rule for a pixel's ink, which is paper unless a triangle covers it.
pub spec fn Scene.shows(self, color: Int, pixel: Pixel) -> Bool {
  opaque

  if not @is_on_map(pixel.column, pixel.row) {
    return color == ink.paper
      or color == ink.legend
      or (pixel.column < 0 and color == png.row_start)
  }

  (every face in @plan.faces {
    if @covers(face, pixel) { @suits(color, face, pixel) }
  }) and (color == ink.paper or any face in @plan.faces { @covers(face, pixel) })
}

pub spec fn Scene.is_on_map(self, column: Int, row: Int) -> Bool {
  0 <= column < @plan.grid.width and 0 <= row < @plan.grid.height
}

pub spec fn Scene.covers(self, face: Face, pixel: Pixel) -> Bool {
  opaque

  trio = @trio(face.corners)
  model.is_inside(trio.a.at, trio.b.at, trio.c.at, @center_of(pixel))
}

// A triangle with a failed sensor is striped, and any other has the band of each pixel's center.
pub spec fn Scene.suits(self, color: Int, face: Face, pixel: Pixel) -> Bool {
  if not @is_known(face) { return color == ink.stripes }
  color % 2 == 0 and @trio(face.corners).is_in_band(@scale, @center_of(pixel), color / 2)
}

// No false color: a pixel's band is neither hotter than the hottest corner's of its triangle, nor
// cooler than the coolest's. And nothing is shown as a temperature unless all three sensors work.
pub proof fn Scene.shows_no_false_color(self, color: u8, pixel: Pixel) {
  require @shows(color, pixel), @is_on_map(pixel.column, pixel.row), ink.is_band(color)

  spec edges = @scale.edges
  spec band = color / 2
  claim any face in @plan.faces { @covers(face, pixel) }
  claim every face in @plan.faces {
    if @covers(face, pixel) {
      @is_known(face)
        and band <= edges.size
        and (band == 0 or any corner in face.corners { @reading(corner) > edges[band - 1].units })
        and (band == edges.size
          or any corner in face.corners { @reading(corner) <= edges[band].units })
    }
  } by {
    if 0 < band <= edges.size {
      model.no_false_color(@trio(face.corners), edges[band - 1].units, @center_of(pixel))
    }

    if band < edges.size {
      model.no_false_color(@trio(face.corners), edges[band].units, @center_of(pixel))
    }
  }
}

// The map of peaks hides no heat: wherever it has a band, a frame has that band or a cooler one.
pub proof fn Scene.hides_no_heat(self, color: u8, frame: Scene, in_frame: u8, pixel: Pixel) {
  require identical(frame.plan, @plan), frame.scale == @scale, frame.readings.size == @readings.size
  require every n, shown in @readings {
    history.hides_no_heat(shown, frame.readings[n], @scale.warning())
  }

  require @shows(color, pixel), frame.shows(in_frame, pixel)
  require @is_on_map(pixel.column, pixel.row), ink.is_band(color)
  claim ink.is_band(in_frame) and in_frame <= color

  prove every face in @plan.faces { frame.covers(face, pixel) == @covers(face, pixel) }
  prove every face in @plan.faces {
    if @covers(face, pixel) { in_frame <= color }
  } by {
    prove frame.is_known(face) and frame.suits(in_frame, face, pixel)
    if in_frame > color {
      model.cooler_corners(
        frame.trio(face.corners),
        @scale.edges[in_frame / 2 - 1].units,
        @trio(face.corners),
        @scale.edges[color / 2].units,
        @center_of(pixel),
      )
    }
  }
}

pub type Counted = hot | unknown

// How many pixels of these rows are over the warning, or are in a triangle with a failed sensor.
pub spec fn Scene.count(self, kind: Counted, first_row: Int, end_row: Int) -> Int {
  range_list(first_row, end_row).sum(row => @count_in_row(kind, row, 0, @plan.grid.width))
}

pub spec fn Scene.count_in_row(self, kind: Counted, row: Int, first: Int, end: Int) -> Int {
  range_list(first, end).count(column => @is_counted(kind, column, row))
}

pub spec fn Scene.is_counted(self, kind: Counted, column: Int, row: Int) -> Bool {
  opaque

  if not @is_on_map(column, row) { return false }
  pixel = Pixel { column, row }
  any face in @plan.faces {
    @covers(face, pixel) and match kind {
      :hot => @is_known(face)
        and @trio(face.corners).excess(@scale.warning().units, @center_of(pixel)) > 0
      :unknown => not @is_known(face)
    }
  }
}

pub spec fn Scene.center_of(self, pixel: Pixel) -> model.Place {
  center(@plan.grid, pixel.column, pixel.row)
}

pub fn Scene.exact_line(self, boundary: Boundary) -> Line {
  claim boundary.course is not :legend
  claim if @is_solved(boundary) {
    every column: Int {
      every row: Int {
        result.is_past(column, row) == @is_past(boundary, column, row)
      }
    }
  }

  face = @plan.faces[boundary.face]
  [a, b, c] = face.corners
  match boundary.course {
    :side(side) => @plan.rim_line(face.rim(side, (face.left >> side) & 1 == 1))
    :edge(band) => {
      (sensors, edge) = (@plan.sensors[..], @scale.edges[band].units)
      excess = [@readings[a] - edge, @readings[b] - edge, @readings[c] - edge]
      proof @only_excess_matters(face.corners, edge)
      Line.of_edge(@plan.grid, sensors[a], sensors[b], sensors[c], excess)
    }
    :legend => panic("the legend's column is never doubtful")
  }
}

// Each sensor has a byte for its band, and so has `Plan.outside()`. No band needs the top two bits,
// so they're flags. A failed sensor has `unknown` on top of whichever band its packed reading is
// in, and the outside has `nothing` alone.
const unknown: u8 = 1 << 7
const nothing: u8 = 1 << 6

// `unknown` is the highest bit, so this also works on the `|` or the `max` of several bytes, and
// then says whether any of their sensors has failed.
inline fn has_failed(band: u8) -> Bool { band >= unknown }

// The cuts are solved after each group of this many faces, while their boundaries are in the cache.
const faces_per_group = 256

// The boundaries of one frame, in the order that every row meets them. `bands` has each sensor's.
// `busy` is room to list the faces that need work, and `unsolved` for the lines across them.
pub type Boundaries {
  pub readonly found: List<Boundary> = [],
  bands: List<u8>,
  busy: List<u32>,
  unsolved: List<Cut> = [],
}

// The line across a face where a band ends, and the number of the boundary that it's to be.
data Cut { corners: [u32; 3], band: u8, boundary: u32 }

pub fn Boundaries.new(plan: Plan) -> Boundaries {
  Boundaries {
    bands: List.filled(plan.sensors.size + 1, u8(0)),
    busy: List.filled(plan.faces.size, u32(0)),
  }
}

// The legend is in the first `legend_rows` rows, from `legend_column` on.
pub fn Boundaries.find(edit self, scene: Scene, legend_column: Size, legend_rows: u16) {
  require legend_column >= scene.plan.grid.width
  proved require scene.is_sound()
  claim if scene.plan.is_in_order {
    every last in legend_column..1 << 32 { scene.is_drawn_by(@found, last) }
  }

  scene.find_bands(edit @bands)
  busy_count = scene.find_busy(@bands, edit @busy)
  @found.clear()
  var done: Size = 0
  while done < busy_count {
    // So far, every pixel gets what the first `done` busy faces give it.
    invariant scene.has_faces(@found, @busy[..done])

    end = min(done + faces_per_group, busy_count)
    scene.add_faces(@bands, @busy[..end], done, edit @found, edit @unsolved)
    done = end
  }

  legend = Boundary {
    column: legend_column * one + one / 2,
    end_row: legend_rows,
    left: ink.paper,
    right: ink.legend,
    course: :legend,
    face: 0,
  }

  proof if scene.plan.is_in_order {
    prove every last in legend_column..1 << 32 { scene.is_drawn_by(@found + [legend], last) } by {
      scene.frame_is_drawn(@found, legend, legend_column, last)
    }
  }

  @found.push(legend)
}

simd fn Scene.find_bands(self, edit bands: [u8]) {
  require bands.size == @readings.size + 1
  claim @has_bands(bands)

  readings = @readings
  bands[readings.size] = nothing
  for at, reading in readings {
    bands[at] = if temperature.is_measured(reading) { 0 } else { unknown }
  }

  for done, edge in @scale.edges {
    invariant bands[readings.size] == nothing
      and every n in 0..readings.size { bands[n] == @band_among(done, n) }

    units = i32(edge.units)
    for at, reading in readings {
      // There are at most 63 edges, so this stays below 256.
      bands[at] = bands[at] +% u8(Int(reading > units))
    }
  }
}

// Lists the faces that `needs_work` picks. It writes every number, and counts only those, so as not
// to branch.
fn Scene.find_busy(self, bands: [u8], edit busy: [u32]) -> Size {
  require busy.size == @plan.faces.size
  proved require @is_sound(), @has_bands(bands)

  // Leaving out the others changes no pixel.
  claim result <= busy.size and every pixel: Pixel {
    @after_faces(busy[..result], pixel) == @drawn(@plan.faces.size, pixel)
  }

  var count: Size = 0
  for number, face in @plan.faces {
    invariant count <= number
      and every pixel: Pixel { @after_faces(busy[..count], pixel) == @drawn(number, pixel) }

    busy[count] = u32(number)
    is_busy = needs_work(face, bands)
    prove if not is_busy {
      every pixel: Pixel { @drawn(number + 1, pixel) == @drawn(number, pixel) }
    } by {
      prove every pixel: Pixel { @drawn(number + 1, pixel) == @drawn(number, pixel) } by {
        @idle_face_adds_nothing(number, bands, @drawn(number, pixel), pixel)
      }
    }

    count += Int(is_busy)
  }

  count
}

// Whether the corners' bytes differ, or a side is open. Otherwise the face has one band, which goes
// on past each side, or else all its sensors have failed, and its neighbors are unknown too.
inline fn needs_work(face: Face, bands: [u8]) -> Bool {
  claim result or is_idle(face, bands)

  [a, b, c] = face.corners
  (bands[a] ^ bands[b]) | (bands[a] ^ bands[c]) | face.open != 0
}

// Adds the boundaries of the busy faces from `first` on.
fn Scene.add_faces(
  self,
  bands: [u8],
  busy: [u32],
  first: Size,
  edit found: List<Boundary>,
  edit unsolved: List<Cut>,
) {
  proved require @is_sound(), @has_bands(bands), every boundary in found { @is_solved(boundary) }
  proved require first <= busy.size and @has_faces(found, busy[..first])
  claim every boundary in found { @is_solved(boundary) }
  claim @has_faces(found, busy)

  unsolved.clear()
  for at in first..busy.size { @add_face(bands, busy[at], edit found, edit unsolved) }

  last = unsolved.last() else return
  unsolved.grow_to(unsolved.size.round_up(lanes), copy last)
  spec blank = found
  @solve(unsolved, edit found)
  prove every pixel: Pixel { @walk(found, pixel) == @walk(blank, pixel) } by {
    @filling_in_keeps_walk(blank, found, pixel)
  }
}

// Puts a face's boundaries in order. It solves those along the sides, and leaves the rest blank.
inline fn Scene.add_face(
  self,
  bands: [u8],
  number: u32,
  edit found: List<Boundary>,
  edit unsolved: List<Cut>,
) {
  proved require @is_sound(), @has_bands(bands), @is_solved_but_for(found, unsolved)
  claim @is_solved_but_for(found, unsolved)
  claim every pixel: Pixel {
    @walk(found, pixel) == @after_face(@walk(old found, pixel), @face(number), pixel)
  }

  face = @plan.faces[number]
  [a, b, c] = face.corners
  coolest = min(bands[a], min(bands[b], bands[c]))
  warmest = max(bands[a], max(bands[b], bands[c]))
  proof @face_is_sound(number)
  if has_failed(warmest) {
    @add_sides(bands, number, face.left, true, false, edit found)
    @add_sides(bands, number, face.right, false, false, edit found)
    return
  }

  if face.open & face.left != 0 {
    @add_sides(bands, number, face.open & face.left, true, true, edit found)
  }

  cools = warmest > coolest + 1 and @cools_to_the_right(face)
  spec before = found
  prove every pixel: Pixel {
    @walk(before, pixel)
      == @after_sides(@walk(old found, pixel), face, face.open & face.left, true, pixel)
  }

  prove coolest == @coolest(face) and warmest == @warmest(face) and cools == @cools(face)
  for passed in 0..warmest - coolest {
    invariant every pixel: Pixel {
      @walk(found, pixel) == @after_cuts(@walk(before, pixel), face, passed, pixel)
    }

    band = if cools { warmest - 1 - passed } else { coolest + passed }
    prove @is_straddled(face.corners, band)
    @add_cut(number, face.corners, band, edit found, edit unsolved)
  }

  if face.open & face.right != 0 {
    @add_sides(bands, number, face.open & face.right, false, true, edit found)
  }
}

inline fn Scene.add_cut(
  self,
  number: u32,
  corners: [u32; 3],
  band: u8,
  edit found: List<Boundary>,
  edit unsolved: List<Cut>,
) {
  proved require @is_solved_but_for(found, unsolved), @is_straddled(corners, band)
  proved require number < @plan.faces.size and corners == @plan.faces[number].corners
  claim @is_solved_but_for(found, unsolved)
  claim every pixel: Pixel {
    @walk(found, pixel) == @after_cut(@walk(old found, pixel), corners, band, pixel)
  }

  unsolved.push(Cut { corners, band, boundary: u32(found.size) })
  found.push(Boundary { course: :edge(band), face: number })
}

fn Scene.cools_to_the_right(self, face: Face) -> Bool {
  claim result == (geometry.warming_sign(@trio(face.corners)) < 0)

  [a, b, c] = face.corners
  sensors = @plan.sensors
  (by_b, by_c) = (
    i128((sensors[c].y - sensors[a].y).units) * (@readings[b] - @readings[a]),
    i128((sensors[b].y - sensors[a].y).units) * (@readings[c] - @readings[a]),
  )
  prove @trio(face.corners).warming() == 2 * @plan.grid.size * (by_b - by_c)
  by_b < by_c
}

const lanes = 16

// A corner of each of several faces, and how far it's over the edge of a band.
data Corners {
  x: [F64; lanes] = [0.0; lanes],
  y: [F64; lanes] = [0.0; lanes],
  excess: [F64; lanes] = [0.0; lanes],
}

// `warms` is 1 if it's warmer on the right, and else 0.
data Solution { column: Estimate, slope: Int, first_row: Int, end_row: Int, warms: Int }

data Solutions {
  columns: [Estimate; lanes] = [0; lanes],
  slopes: [Int; lanes] = [0; lanes],
  first_rows: [Int; lanes] = [0; lanes],
  end_rows: [Int; lanes] = [0; lanes],
  warms: [Int; lanes] = [0; lanes],
}

inline fn Solutions.lane(self, k: Int) -> Solution {
  Solution {
    column: @columns[k],
    slope: @slopes[k],
    first_row: @first_rows[k],
    end_row: @end_rows[k],
    warms: @warms[k],
  }
}

inline fn Solutions.put(edit self, k: Int, solution: Solution) {
  (@columns[k], @slopes[k], @warms[k]) = (solution.column, solution.slope, solution.warms)
  (@first_rows[k], @end_rows[k]) = (solution.first_row, solution.end_row)
}

// Solves sixteen cuts at a time.
simd fn Scene.solve(self, cuts: [Cut], edit found: [Boundary]) {
  proved require @is_sound(), @is_solved_but_for(found, cuts)
  claim every n, boundary in found { @is_solved(boundary) and boundary.fills_in((old found)[n]) }

  var corners = [Corners {}; 3], solutions = Solutions {}, at: Size = 0
  while at < cuts.size {
    block = cuts[at..at + lanes]
    @gather(block, edit corners)
    doubts = @estimate_all(block, corners, edit solutions)
    if doubts != 0 { @settle_doubts(block, doubts, edit solutions) }
    for k, cut in block {
      spec before = found
      found[cut.boundary].fill_in(solutions.lane(k), cut.band)
      proof @one_more_is_solved(before, found, old found, cuts, at + k, solutions.lane(k))
    }

    at += lanes
  }
}

fn Scene.settle_doubts(self, block: [Cut], doubts: u32, edit solutions: Solutions) {
  proved require @is_sound(),
    block.size == lanes,
    every cut in block { @is_straddled(cut.corners, cut.band) }
  proved require every k in 0..lanes {
    has_bit32(doubts, k) or @solves(block[k].corners, block[k].band, solutions.lane(k))
  }

  claim every k in 0..lanes { @solves(block[k].corners, block[k].band, solutions.lane(k)) }

  for k, cut in block {
    if (doubts >> k) & 1 == 1 { solutions.put(k, @solve_exactly(cut)) }
  }
}

inline fn Scene.gather(self, block: [Cut], edit corners: [Corners; 3]) {
  require block.size == lanes
  claim every k in 0..lanes { @are_samples_of(corners, k, block[k]) }

  (points, readings) = (@plan.points[..], @readings[..@plan.points.size])
  for k, cut in block {
    edge = @scale.edges[cut.band].units
    [a, b, c] = cut.corners
    corners[0].put(k, points[a], readings[a] - edge)
    corners[1].put(k, points[b], readings[b] - edge)
    corners[2].put(k, points[c], readings[c] - edge)
  }
}

inline fn Corners.put(edit self, k: Int, point: Point, excess: Int) {
  (@x[k], @y[k], @excess[k]) = (point.x, point.y, F64(excess))
}

// Returns a bit for each cut whose rows are doubtful.
inline fn Scene.estimate_all(
  self,
  block: [Cut],
  corners: [Corners; 3],
  edit all: Solutions,
) -> u32 {
  proved require @is_sound(), block.size == lanes
  proved require every k in 0..lanes {
    @is_straddled(block[k].corners, block[k].band) and @are_samples_of(corners, k, block[k])
  }

  claim every k in 0..lanes {
    has_bit32(result, k) or @solves(block[k].corners, block[k].band, all.lane(k))
  }

  var doubts: u32 = 0
  for k in 0..lanes {
    [a, b, c] = corners
    (found, is_in_doubt) = estimate_cut(a.lane(k), b.lane(k), c.lane(k))
    proof @estimate_solves(block[k], a.lane(k), b.lane(k), c.lane(k))
    doubts |= if is_in_doubt { u32(1) <<% k } else { 0 }
    all.put(k, found)
  }

  doubts
}

// A cut parts one corner, which is `alone`, from the other two, and so crosses the sides before and
// after that corner. Also returns whether its rows are doubtful.
inline fn estimate_cut(a: Sample, b: Sample, c: Sample) -> (Solution, Bool) {
  (is_b, is_c) = ((a.excess > 0.0) == (c.excess > 0.0), (a.excess > 0.0) == (b.excess > 0.0))
  estimate_from(
    choose(is_b, is_c, a, b, c),
    choose(is_b, is_c, b, c, a),
    choose(is_b, is_c, c, a, b),
  )
}

inline fn estimate_from(alone: Sample, second: Sample, third: Sample) -> (Solution, Bool) {
  (before, after) = (alone.zero_toward(third), alone.zero_toward(second))
  (before_row, after_row) = (estimate(before.y), estimate(after.y))
  (first_row, end_row) = (min(before_row, after_row) >> 32, max(before_row, after_row) >> 32)
  warms = Int(warms_to_the_right(before_row, after_row, alone.excess > 0.0))
  (column, slope) = line_through(before.x, before.y, after.x, after.y, F64(i32(first_row)))
  (
    Solution { column, slope, first_row, end_row, warms },
    is_doubtful(before_row) | is_doubtful(after_row),
  )
}

data Sample { x: F64, y: F64, excess: F64 }

inline fn Corners.lane(self, k: Int) -> Sample { Sample { x: @x[k], y: @y[k], excess: @excess[k] } }

inline fn choose(is_b: Bool, is_c: Bool, a: Sample, b: Sample, c: Sample) -> Sample {
  Sample {
    x: if is_b { b.x } else if is_c { c.x } else { a.x },
    y: if is_b { b.y } else if is_c { c.y } else { a.y },
    excess: if is_b { b.excess } else if is_c { c.excess } else { a.excess },
  }
}

// The point on the way to `other` where there's no excess.
inline fn Sample.zero_toward(self, other: Sample) -> Sample {
  share = @excess / (@excess - other.excess)
  Sample { x: @x + share * (other.x - @x), y: @y + share * (other.y - @y), excess: 0.0 }
}

// Going counterclockwise, the side that warms is the lower one if it's warmer on the right.
inline fn warms_to_the_right(before_row: Int, after_row: Int, is_alone_over: Bool) -> Bool {
  (before_row > after_row) == is_alone_over
}

inline fn Boundary.fill_in(edit self, solution: Solution, band: u8) {
  claim @face == old @face and @course == old @course and @is_drawn_as(solution, band)

  Solution { column, slope, first_row, end_row, warms } = solution
  (@column, @slope, @first_row, @end_row) = (column, slope, u16(first_row), u16(end_row))
  (@left, @right) = (u8(2 * (band + 1 - warms)), u8(2 * (band + warms)))
}

// Finds the rows, and leaves the columns doubtful.
fn Scene.solve_exactly(self, cut: Cut) -> Solution {
  proved require @is_sound(), @is_straddled(cut.corners, cut.band)
  claim @solves(cut.corners, cut.band, result)

  edge = @scale.edges[cut.band].units
  [a, b, c] = cut.corners
  (alone, second, third) = if (@readings[a] > edge) == (@readings[c] > edge) {
    (b, c, a)
  } else if (@readings[a] > edge) == (@readings[b] > edge) {
    (c, a, b)
  } else {
    (a, b, c)
  }

  (before, after) = (@exact_row(alone, third, cut.band), @exact_row(alone, second, cut.band))
  warms = Int(warms_to_the_right(before, after, @readings[alone] > edge))
  solution = Solution {
    column: doubtful_column,
    slope: 0,
    first_row: min(before, after),
    end_row: max(before, after),
    warms,
  }

  proof @rows_are_right(@trio(cut.corners), edge, before, after, solution)
  solution
}

// The first row that's past the point between two sensors where this band ends.
fn Scene.exact_row(self, from: u32, to: u32, band: u8) -> Int {
  claim @is_first_below(result, @probe(from), @probe(to), @edge(band))

  edge = @scale.edges[band].units
  (cool, warm) = if @readings[from] > edge { (to, from) } else { (from, to) }
  (under, over) = (edge - @readings[cool], @readings[warm] - edge)
  first = exact.first_row_past(@plan.grid, @plan.sensors[cool], @plan.sensors[warm], under, over)
  prove every row: Int {
    (row >= first) == is_below(@probe(from), @probe(to), edge, @y_of(row))
  } by {
    geometry.below_by_excess(@probe(from), @probe(to), edge, @y_of(row))
  }

  first
}

// Returns the column in this row, and the slope. For a line that's nearly level, it's all doubtful.
inline fn line_through(x: F64, y: F64, other_x: F64, other_y: F64, row: F64) -> (Estimate, Int) {
  slope = (other_x - x) / (other_y - y)
  column = estimate(x + slope * (row - y))
  is_usable = (slope.abs() <= widest_slope) & ((other_y - y).abs() >= least_height)
  (
    if is_usable { column } else { doubtful_column },
    if is_usable { to_fixed_point(slope) } else { 0 },
  )
}

// Adds these sides of a face, which are all on its left or all on its right.
fn Scene.add_sides(
  self,
  bands: [u8],
  number: u32,
  sides: Sides,
  on_left: Bool,
  is_known: Bool,
  edit found: List<Boundary>,
) {
  proved require @is_sound(),
    @has_bands(bands),
    @are_sides_of(number, sides, on_left),
    is_known == @is_known(@face(number))
  claim @adds_solved(old found, found)
  claim every pixel: Pixel {
    @walk(found, pixel)
      == @after_sides(@walk(old found, pixel), @face(number), sides, on_left, pixel)
  }

  // A triangle has three sides, so only three bits count. `rest & (rest - 1)` clears the lowest.
  var rest = sides & 7
  while rest != 0 {
    invariant rest & ~(sides & 7) == 0 and @adds_solved(old found, found)
    invariant every pixel: Pixel {
      @walk(found, pixel)
        == if not has_side(rest, @plan.side_in(@face(number), on_left, pixel.row)) {
          @after_sides(@walk(old found, pixel), @face(number), sides, on_left, pixel)
        } else {
          @walk(old found, pixel)
        }
    }

    side = masks.first_set_bit(u64(rest))
    prove has_side(rest, side) and has_side(sides, side)
    prove every other in 0..3 {
      has_side(rest & (rest - 1), other) == (has_side(rest, other) and other != side)
    }

    rest &= rest - 1
    @add_side(bands, number, side, on_left, is_known, edit found)
  }
}

// Adds nothing if there are stripes on both sides of it.
inline fn Scene.add_side(
  self,
  bands: [u8],
  number: u32,
  side: Int,
  on_left: Bool,
  is_known: Bool,
  edit found: List<Boundary>,
) {
  proved require @is_sound(),
    @has_bands(bands),
    @is_side_of(number, side, on_left),
    is_known == @is_known(@face(number))
  claim @adds_solved(old found, found)
  claim every pixel: Pixel {
    @walk(found, pixel) == @after_side(
      @walk(old found, pixel),
      @face(number).rim_at(side, on_left),
      on_left,
      is_known,
      pixel,
    )
  }

  rim = @plan.faces[number].rim(side, on_left)
  Rim { top, bottom, .. } = rim
  beyond = bands[rim.beyond]
  is_hidden = beyond != nothing and has_failed(beyond | bands[top] | bands[bottom])
  prove (beyond == nothing) == @is_open(rim) and is_hidden == @is_hidden(rim)
  if is_hidden { return }

  (upper, lower) = (@plan.points[top], @plan.points[bottom])

  // The side is cut wherever the band beside it changes.
  var band = bands[top], first_row = upper.row
  shows_bands = is_known or beyond != nothing
  last_band = if shows_bands { bands[bottom] } else { band }
  prove if shows_bands { band == @band(top) and last_band == @band(bottom) }
  proof @side_stays_in_range(rim)
  loop {
    invariant @adds_solved(old found, found) and upper.row <= first_row
    invariant min(bands[top], last_band) <= band <= max(bands[top], last_band)
    invariant every pixel: Pixel {
      @walk(found, pixel)
        == if pixel.row < first_row {
          @after_side(@walk(old found, pixel), rim, on_left, is_known, pixel)
        } else {
          @walk(old found, pixel)
        }
    }

    next_band = band + u8(Int(band < last_band)) - u8(Int(band > last_band))
    end_row = if band == last_band {
      lower.row
    } else {
      @exact_row(top, bottom, min(band, next_band))
    }

    proof if shows_bands { @band_lasts(rim, band, next_band, first_row, end_row) }
    spec before = found
    if first_row < end_row {
      inner = if is_known { ink.of_band(band) } else { ink.stripes }
      outer = if beyond == nothing { ink.paper } else { ink.of_band(band) }
      (column, slope) = line_through(upper.x, upper.y, lower.x, lower.y, F64(first_row))
      boundary = Boundary {
        column,
        slope,
        first_row: u16(first_row),
        end_row: u16(end_row),
        left: if on_left { outer } else { inner },
        right: if on_left { inner } else { outer },
        course: :side(u8(side)),
        face: number,
      }

      proof @side_is_solved(boundary, side, on_left, upper, lower)
      found.push(boundary)
      prove found[..found.size - 1] == before
      prove every pixel: Pixel {
        @walk(found, pixel)
          == if first_row <= pixel.row < end_row {
            @after_side(@walk(before, pixel), rim, on_left, is_known, pixel)
          } else {
            @walk(before, pixel)
          }
      }
    }

    if band == last_band { break }
    (band, first_row) = (next_band, end_row)
  }
}
