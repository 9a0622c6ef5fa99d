// Works out, once for all frames, an order of the triangles in which every row of pixels meets them
// from left to right. Whatever is found by visiting them in that order needs no sorting.
import ./canvas { Spot }
import ./coverage
import ./exact { Line }
import ./floats
import ./geometry
import ./grid { Grid, MapSize }
import ./mesh { Mesh, Sensor, Triangle }
import ./model { Place, area, center, place }

part proofs/order

// A sensor's place, measured in pixels from the center of the top left one, to within 2^-35. `row`
// is exact: it's the first whose center isn't above the sensor.
pub data Point { x: F64, y: F64, row: Int }

// A bit for each side of a triangle. Side n runs from corner n to the next.
pub type Sides = u8

// A triangle that crosses at least one row. Its corners are sensors, and run counterclockwise.
// `across[n]` is the far corner of the triangle beyond side n, or else `Plan.outside()`, which
// makes that side `open`. A side that crosses no row isn't on the left or the right, and isn't
// open.
pub data Face { corners: [u32; 3], across: [u32; 3], left: Sides, right: Sides, open: Sides }

// `spots` has the pixel that each sensor is in. If triangles overlap between the pixels' centers,
// there may be no order that suits every row, and then `is_in_order` is false.
pub data Plan {
  grid: Grid,
  sensors: List<Sensor>,
  points: List<Point>,
  spots: List<Spot>,
  faces: List<Face>,
  is_in_order: Bool,
}

// Fails if two triangles cover the same pixel.
pub fn Plan.new(pack: Mesh, size: MapSize) -> Plan {
  claim if succeeds {
    result.is_sound() and result.sensors == pack.sensors and result.has_faces_of(pack.triangles)
  }

  grid = Grid.around(pack.sensors, size)
  var plan = Plan {
    grid,
    sensors: pack.sensors,
    points: pack.sensors.map(sensor => point_of(grid, sensor)),
    spots: pack.sensors.map(sensor => grid.spot(sensor)),
    faces: [],
    is_in_order: true,
  }

  prove plan.has_sound_points() and plan.has_sound_spots()
  var faces = plan.list_faces(pack.triangles)
  spec listed = faces
  join_faces(edit faces, plan.outside())
  proof plan.joining_keeps_faces(pack.triangles, listed, faces)
  sorted = reorder(faces, plan.sweep(faces))
  proof plan.sorting_keeps_faces(pack.triangles, faces, sorted)
  plan.faces = sorted

  // Triangles that are in order can't share a pixel. Listing the others' pixels fails if they do.
  if not plan.check_order(plan.faces) {
    plan.is_in_order = false
    _ = coverage.list_spans(pack, grid)
  }

  plan
}

// A number that's no sensor's.
pub fn Plan.outside(self) -> u32 { u32(@sensors.size) }

pub inline fn next(corner: Int) -> Int {
  if corner == 2 { 0 } else { corner + 1 }
}

fn point_of(grid: Grid, sensor: Sensor) -> Point {
  spec at = place(grid, sensor)
  proved require grid.holds(at)
  claim result.stands_for(grid, at)

  proof floats.quotient_is_near(at.x, 2 * grid.extent)
  proof floats.quotient_is_near(at.y, 2 * grid.extent)
  pixel = F64(2 * grid.extent)
  Point {
    x: F64(2 * (sensor.x - grid.left).units * grid.size - grid.extent) / pixel,
    y: F64(exact.depth(grid, sensor)) / pixel,
    row: exact.first_row(grid, sensor),
  }
}

fn Plan.list_faces(self, triangles: [Triangle]) -> List<Face> {
  proved require @has_sound_points()
  claim every face in result {
    @is_sound_face(face) and any triangle in triangles { @is_face_of(face, triangle) }
  }

  claim every triangle in triangles {
    @is_flat(triangle) or any face in result { @is_face_of(face, triangle) }
  }

  var faces = List<Face>()
  for triangle in triangles {
    face = @face(triangle)
    if face.left != 0 { faces.push(face) }
  }

  faces
}

fn Plan.face(self, triangle: Triangle) -> Face {
  proved require @has_sound_points()
  claim @is_sound_face(result) and @is_face_of(result, triangle)
  claim result.left != 0 or @is_flat(triangle)

  [a, b, c] = mesh.counterclockwise(@sensors, triangle.corners)
  if mesh.doubled_area(@sensors[a], @sensors[b], @sensors[c]) <= 0 {
    panic("a mesh's triangles have areas")
  }

  proof area_is_scaled(@grid, @sensors[a], @sensors[b], @sensors[c])
  corners = [u32(a), u32(b), u32(c)]
  var left: Sides = 0, right: Sides = 0
  for side in 0..3 {
    (start, end) = (@points[corners[side]].row, @points[corners[next(side)]].row)
    if start < end { left |= 1 << side } else if start > end { right |= 1 << side }
  }

  Face { corners, across: [@outside(); 3], left, right, open: left | right }
}

fn Plan.row_of(self, face: Face, corner: Int) -> Int { @points[face.corners[corner]].row }

fn Plan.first_row(self, face: Face) -> Int {
  min(@row_of(face, 0), min(@row_of(face, 1), @row_of(face, 2)))
}

fn Plan.end_row(self, face: Face) -> Int {
  max(@row_of(face, 0), max(@row_of(face, 1), @row_of(face, 2)))
}

// Pairs each side with one that runs the other way between the same sensors.
fn join_faces(edit faces: [Face], outside: u32) {
  proved require every face in faces { face.is_well_joined(outside) }
  claim every n, face in faces {
    face.is_well_joined(outside) and face.has_shape_of((old faces)[n])
  }

  var unpaired = Map<(u32, u32), (Size, Size)>()
  for number in 0..faces.size {
    invariant every n, face in faces {
      face.is_well_joined(outside) and face.has_shape_of((old faces)[n])
    }

    corners = faces[number].corners
    for side in 0..3 {
      (start, end) = (corners[side], corners[next(side)])
      if unpaired.swap_remove((end, start)) is some((other, other_side)) {
        far_corner = faces[other].corners[next(next(other_side))]
        faces[number].close(side, far_corner)
        faces[other].close(other_side, corners[next(next(side))])
      } else {
        unpaired[(start, end)] = (number, side)
      }
    }
  }
}

fn Face.close(edit self, side: Int, far_corner: u32) {
  claim @has_shape_of(old self)
  claim every outside: u32 {
    if far_corner < outside and (old self).is_well_joined(outside) { @is_well_joined(outside) }
  }

  @across[side] = far_corner
  @open &= ~(1 << side)
}

// Sweeps down the rows, and returns the faces' numbers in what's likely to be their order. A face
// goes into it straight after the one that's on its left when it first appears.
fn Plan.sweep(self, faces: [Face]) -> List<Size> {
  var waiting = List.filled_by(faces.size, number => number)
  waiting.sort_by_int(number => -@first_row(faces[number]))

  // The order is a ring, which starts and ends at `head`.
  head = faces.size
  var follower = List.filled(head + 1, head), crossed = List<Crossed>()
  for row in 0..@grid.height {
    crossed.retain(face => face.end_row > row)
    var arriving = List<Size>()
    while waiting.last() is some(number) and @first_row(faces[number]) == row {
      arriving.push(number)
      waiting.pop()
    }

    // A row may have any number of new faces, so they're merged in, not inserted one at a time.
    arriving.sort_with((first, second) => @is_left_of(faces[first], faces[second]))
    var merged = List<Crossed>(), rest = crossed[..]
    for number in arriving {
      at = rest.partition_point(other => @is_left_of(faces[other.number], faces[number]))
      merged.extend(rest[..at])
      rest = rest[at..]
      before = merged.last()?.number else head
      (follower[number], follower[before]) = (follower[before], number)
      merged.push(Crossed { number, end_row: @end_row(faces[number]) })
    }

    merged.extend(rest)
    crossed = merged
  }

  var order = List<Size>(), number = follower[head]
  while number != head {
    order.push(number)
    number = follower[number]
  }

  order
}

data Crossed { number: Size, end_row: Int }

fn reorder(faces: [Face], order: [Size]) -> List<Face> {
  claim every face in result { faces.has(face) }
  claim every face in faces { result.has(face) }

  var sorted = List<Face>(), is_taken = List.filled(faces.size, false)
  for number in order {
    invariant every n, face in faces {
      if is_taken[n] { sorted.has(face) }
    }

    sorted.push(faces[number])
    is_taken[number] = true
  }

  if is_taken.has(false) { panic("the sweep meets every face") }
  sorted
}

// This is only an estimate. It compares them halfway down the height that they share.
fn Plan.is_left_of(self, first: Face, second: Face) -> Bool {
  ((first_top, first_bottom), (second_top, second_bottom)) = (@heights(first), @heights(second))
  y = (max(first_top, second_top) + min(first_bottom, second_bottom)) / 2.0
  @sum_of_sides(first, y) < @sum_of_sides(second, y)
}

fn Plan.heights(self, face: Face) -> (F64, F64) {
  [a, b, c] = face.corners
  (at_a, at_b, at_c) = (@points[a].y, @points[b].y, @points[c].y)
  (min(at_a, min(at_b, at_c)), max(at_a, max(at_b, at_c)))
}

fn Plan.sum_of_sides(self, face: Face, y: F64) -> F64 {
  var sum = 0.0
  for side in 0..3 {
    (start, end) = (@points[face.corners[side]], @points[face.corners[next(side)]])
    if (start.y <= y) != (end.y <= y) {
      sum += start.x + (end.x - start.x) * (y - start.y) / (end.y - start.y)
    }
  }

  sum
}

// A side that crosses some rows, the far corner of its own face, and that of the one beyond it.
pub data Rim { top: u32, bottom: u32, inner: u32, beyond: u32 }

pub fn Face.rim(self, side: Int, on_left: Bool) -> Rim {
  claim result == @rim_at(side, on_left)

  (start, end) = (@corners[side], @corners[next(side)])
  Rim {
    top: if on_left { start } else { end },
    bottom: if on_left { end } else { start },
    inner: @corners[next(next(side))],
    beyond: @across[side],
  }
}

pub fn Plan.rim_line(self, rim: Rim) -> Line {
  claim if @place_of(rim.top).y < @place_of(rim.bottom).y {
    every column: Int {
      every row: Int { result.is_past(column, row) == @is_past(rim, column, row) }
    }
  }

  Line.of_side(@grid, @sensors[rim.top], @sensors[rim.bottom])
}

// This is exact. It goes through the faces in order, keeping the last right side in each row.
fn Plan.check_order(self, faces: [Face]) -> Bool {
  proved require @has_sound_points(), every face in faces { @is_sound_face(face) }
  claim if result {
    every row in 0..@grid.height { @is_row_in_order(faces, row) }
  }

  var last = List.filled<Rim?>(@grid.height, none)
  for number, face in faces {
    invariant every row, rim in last {
      rim == @last_rim(faces, number, row) and @is_chained(faces, number, row)
    }

    if not @add_to_rows(face, edit last) { return false }
  }

  last.all(rim => rim is not some(found) or found.beyond == @outside())
}

// Returns whether the face follows the last one in each of its rows.
fn Plan.add_to_rows(self, face: Face, edit last: [Rim?]) -> Bool {
  proved require @has_sound_points(), @is_sound_face(face)
  claim if result {
    every row, rim in last { @is_added(face, row, (old last)[row], rim) }
  }

  (first_row, end_row) = (@first_row(face), @end_row(face))
  (a, b, c) = (@row_of(face, 0), @row_of(face, 1), @row_of(face, 2))
  for row in first_row..end_row {
    left = if a <= row < b { 0 } else if b <= row < c { 1 } else { 2 }
    right = if b <= row < a { 0 } else if c <= row < b { 1 } else { 2 }
    if not @check_meeting(last[row], face.rim(left, true), row) { return false }
    last[row] = face.rim(right, false)
  }

  true
}

inline fn Plan.check_meeting(self, last: Rim?, left: Rim, row: Int) -> Bool {
  claim if result { @meets(last, left, row) }

  right = last else return left.beyond == @outside()
  if right.beyond != @outside() {
    return left == Rim { ..right, inner: right.beyond, beyond: right.inner }
  }

  left.beyond == @outside() and @rim_line(right).column_at(row) <= @rim_line(left).column_at(row)
}
