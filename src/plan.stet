// Works out, once for all frames, an order of the triangles in which every row of pixels meets them
// from left to right. Whatever is found by visiting them in that order needs no sorting.
import ./canvas { Spot }
import ./exact { Line }
import ./layout { Grid, MapSize }
import ./mesh { Mesh, Sensor }

// A sensor's place, measured in pixels from the center of the top left one, to within 2^-38. `row`
// is exact: it's the first whose center isn't above the sensor.
pub data Point { x: F64, y: F64, row: Int }

// A bit for each side of a triangle. Side n runs from corner n to the next.
pub type Sides = u8

// A triangle that crosses at least one row. Its corners are sensors, and run counterclockwise.
// `across[n]` is the far corner of the triangle beyond side n, or else `Plan.outside()`, which
// makes that side `open`. A side that crosses no row isn't on the left or the right, and isn't
// open.
pub data Face { corners: [u32; 3], across: [u32; 3], left: Sides, right: Sides, open: Sides }

// `spots` has the pixel that each sensor is in. If triangles overlap between the pixels' centers,
// there may be no order that suits every row, and then `is_in_order` is false.
pub data Plan {
  grid: Grid,
  sensors: List<Sensor>,
  points: List<Point>,
  spots: List<Spot>,
  faces: List<Face>,
  is_in_order: Bool,
}

// Fails if two triangles cover the same pixel.
pub fn Plan.new(pack: Mesh, size: MapSize) -> Plan {
  grid = Grid.around(pack.sensors, size)
  var plan = Plan {
    grid,
    sensors: pack.sensors,
    points: pack.sensors.map(sensor => point_of(grid, sensor)),
    spots: pack.sensors.map(sensor => grid.spot(sensor)),
    faces: [],
    is_in_order: true,
  }

  for triangle in pack.triangles {
    [a, b, c] = mesh.counterclockwise(pack.sensors, triangle.corners)
    face = plan.face([u32(a), u32(b), u32(c)])
    if face.left != 0 { plan.faces.push(face) }
  }

  plan.join_faces()
  plan.sort_faces()

  // Triangles that are in order can't share a pixel.
  if not plan.is_in_order { _ = layout.lay_out(pack, size) }
  plan
}

// A number that's no sensor's.
pub fn Plan.outside(self) -> u32 { u32(@sensors.size) }

pub inline fn next(corner: Int) -> Int {
  if corner == 2 { 0 } else { corner + 1 }
}

fn point_of(grid: Grid, sensor: Sensor) -> Point {
  pixel = F64(2 * grid.extent)
  Point {
    x: F64(2 * (sensor.x - grid.left).units * grid.size - grid.extent) / pixel,
    y: F64(exact.depth(grid, sensor)) / pixel,
    row: exact.first_row(grid, sensor),
  }
}

fn Plan.face(self, corners: [u32; 3]) -> Face {
  var left: Sides = 0, right: Sides = 0
  for side in 0..3 {
    (start, end) = (@points[corners[side]].row, @points[corners[next(side)]].row)
    if start < end { left |= 1 << side } else if start > end { right |= 1 << side }
  }

  Face { corners, across: [@outside(); 3], left, right, open: left | right }
}

fn Plan.row_of(self, face: Face, corner: Int) -> Int { @points[face.corners[corner]].row }

fn Plan.first_row(self, face: Face) -> Int {
  min(@row_of(face, 0), min(@row_of(face, 1), @row_of(face, 2)))
}

fn Plan.end_row(self, face: Face) -> Int {
  max(@row_of(face, 0), max(@row_of(face, 1), @row_of(face, 2)))
}

pub fn Plan.side_line(self, face: Face, side: Int) -> Line {
  Line.of_side(@grid, @sensors[face.corners[side]], @sensors[face.corners[next(side)]])
}

// Pairs each side with one that runs the other way between the same sensors.
fn Plan.join_faces(edit self) {
  var unpaired = Map<(u32, u32), (Size, Size)>()
  for number in 0..@faces.size {
    corners = @faces[number].corners
    for side in 0..3 {
      (start, end) = (corners[side], corners[next(side)])
      if unpaired.swap_remove((end, start)) is some((other, other_side)) {
        far_corner = @faces[other].corners[next(next(other_side))]
        @faces[number].close(side, far_corner)
        @faces[other].close(other_side, corners[next(next(side))])
      } else {
        unpaired[(start, end)] = (number, side)
      }
    }
  }
}

fn Face.close(edit self, side: Int, far_corner: u32) {
  @across[side] = far_corner
  @open &= ~(1 << side)
}

// A face in the current row, with the sides that it has there on its left and right. They stay the
// same until the row `turns_at`.
data Crossed { number: Size, left: Size = 0, right: Size = 0, turns_at: Int }

// Sweeps down the rows. A face goes into the order straight after the one that's on its left when
// it first appears.
fn Plan.sort_faces(edit self) {
  var waiting = List.filled_by(@faces.size, number => number)
  waiting.sort_by_int(number => -@first_row(@faces[number]))

  // The order is a ring, which starts and ends at `head`.
  head = @faces.size
  var follower = List.filled(head + 1, head), crossed = List<Crossed>()
  for row in 0..@grid.height {
    crossed.retain(old_face => old_face.turns_at > row or @end_row(@faces[old_face.number]) > row)
    while waiting.last() is some(number) and @first_row(@faces[number]) == row {
      at = crossed.partition_point(other => @is_left_of(@faces[other.number], @faces[number]))
      before = if at == 0 { head } else { crossed[at - 1].number }
      (follower[number], follower[before]) = (follower[before], number)
      crossed.insert(at, Crossed { number, turns_at: row })
      waiting.pop()
    }

    for edit face in crossed {
      if face.turns_at == row { face = @cross(face.number, row) }
    }

    if not @is_row_in_order(crossed, row) { @is_in_order = false }
  }

  var sorted = List<Face>(), number = follower[head]
  while number != head {
    sorted.push(@faces[number])
    number = follower[number]
  }

  @faces = sorted
}

fn Plan.cross(self, number: Size, row: Int) -> Crossed {
  face = @faces[number]
  var crossed = Crossed { number, turns_at: @grid.height }
  for side in 0..3 {
    (start, end) = (@row_of(face, side), @row_of(face, next(side)))
    if start <= row < end { crossed.left = side }
    if end <= row < start { crossed.right = side }
    if start > row { crossed.turns_at = min(crossed.turns_at, start) }
  }

  crossed
}

// This is only an estimate. It compares them halfway down the height that they share.
fn Plan.is_left_of(self, first: Face, second: Face) -> Bool {
  ((first_top, first_bottom), (second_top, second_bottom)) = (@heights(first), @heights(second))
  y = (max(first_top, second_top) + min(first_bottom, second_bottom)) / 2.0
  @sum_of_sides(first, y) < @sum_of_sides(second, y)
}

fn Plan.heights(self, face: Face) -> (F64, F64) {
  [a, b, c] = face.corners
  (at_a, at_b, at_c) = (@points[a].y, @points[b].y, @points[c].y)
  (min(at_a, min(at_b, at_c)), max(at_a, max(at_b, at_c)))
}

fn Plan.sum_of_sides(self, face: Face, y: F64) -> F64 {
  var sum = 0.0
  for side in 0..3 {
    (start, end) = (@points[face.corners[side]], @points[face.corners[next(side)]])
    if (start.y <= y) != (end.y <= y) {
      sum += start.x + (end.x - start.x) * (y - start.y) / (end.y - start.y)
    }
  }

  sum
}

// This is exact. Each face has to share its side with the next, or else neither has a neighbor
// there, and the first ends before the second begins.
fn Plan.is_row_in_order(self, crossed: [Crossed], row: Int) -> Bool {
  for at in 1..crossed.size {
    (first, right) = (@faces[crossed[at - 1].number], crossed[at - 1].right)
    (second, left) = (@faces[crossed[at].number], crossed[at].left)
    is_fine = if first.across[right] == @outside() {
      second.across[left] == @outside()
        and @side_line(first, right).column_at(row) <= @side_line(second, left).column_at(row)
    } else {
      first.corners[right] == second.corners[next(left)]
        and first.corners[next(right)] == second.corners[left]
        and first.across[right] == second.corners[next(next(left))]
        and second.across[left] == first.corners[next(next(right))]
    }

    if not is_fine { return false }
  }

  last = crossed.last() else return true
  @faces[last.number].across[last.right] == @outside()
}
