// What's true of a plan, for the proofs about its frames.
part of plan

pub spec fn Plan.is_sound(self) -> Bool {
  @has_sound_points()
    and @has_sound_spots()
    and (every face in @faces { @is_sound_face(face) })
    and if @is_in_order {
      every row in 0..@grid.height { @is_row_in_order(@faces, row) }
    }
}

// Points

pub spec fn Plan.place_of(self, sensor: Int) -> Place {
  if 0 <= sensor < @sensors.size { place(@grid, @sensors[sensor]) } else { Place { x: 0, y: 0 } }
}

pub spec fn Plan.has_sound_points(self) -> Bool {
  @points.size == @sensors.size
    and every n, point in @points { point.stands_for(@grid, @place_of(n)) }
}

pub spec fn Plan.has_sound_spots(self) -> Bool {
  @spots.size == @sensors.size and every n, spot in @spots { @grid.is_spot_of(spot, @place_of(n)) }
}

pub spec fn Point.stands_for(self, grid: Grid, at: Place) -> Bool {
  opaque

  grid.holds(at)
    and @x.abs() <= 8193.0
    and @y.abs() <= 8193.0
    and floats.is_near(@x, at.x, 2 * grid.extent, 8000)
    and floats.is_near(@y, at.y, 2 * grid.extent, 8000)
    and every row: Int { (row >= @row) == (center(grid, 0, row).y >= at.y) }
}

// Faces

pub spec fn has_side(sides: Sides, side: Int) -> Bool {
  (side == 0 and sides & 1 != 0) or (side == 1 and sides & 2 != 0) or (side == 2 and sides & 4 != 0)
}

pub spec fn Plan.row_at(self, sensor: Int) -> Int {
  if 0 <= sensor < @points.size { @points[sensor].row } else { 0 }
}

pub spec fn Plan.is_sound_face(self, face: Face) -> Bool {
  opaque

  [a, b, c] = face.corners
  face.is_well_joined(@sensors.size)
    and area(@place_of(a), @place_of(b), @place_of(c)) > 0
    and face.left
      == Int(@row_at(a) < @row_at(b))
        + 2 * Int(@row_at(b) < @row_at(c))
        + 4 * Int(@row_at(c) < @row_at(a))
    and face.right
      == Int(@row_at(a) > @row_at(b))
        + 2 * Int(@row_at(b) > @row_at(c))
        + 4 * Int(@row_at(c) > @row_at(a))
}

pub spec fn Face.is_well_joined(self, outside: Int) -> Bool {
  opaque

  @open < 8 and every side in 0..3 {
    @corners[side] < outside
      and @across[side] <= outside
      and has_side(@open, side)
        == (@across[side] == outside and (has_side(@left, side) or has_side(@right, side)))
  }
}

spec fn Face.has_shape_of(self, other: Face) -> Bool {
  @corners == other.corners and @left == other.left and @right == other.right
}

// Each face is one of the triangles, and each triangle that crosses a row has a face.
pub spec fn Plan.has_faces_of(self, triangles: [Triangle]) -> Bool {
  @are_faces_of(@faces, triangles)
}

spec fn Plan.are_faces_of(self, faces: [Face], triangles: [Triangle]) -> Bool {
  (every face in faces {
    any triangle in triangles { @is_face_of(face, triangle) }
  })
    and every triangle in triangles {
      @is_flat(triangle) or any face in faces { @is_face_of(face, triangle) }
    }
}

spec fn Plan.is_face_of(self, face: Face, triangle: Triangle) -> Bool {
  [a, b, c] = face.corners
  [first, second, third] = triangle.corners
  a == first and ((b == second and c == third) or (b == third and c == second))
}

spec fn Plan.is_flat(self, triangle: Triangle) -> Bool {
  @row_at(triangle.corners[0]) == @row_at(triangle.corners[1]) == @row_at(triangle.corners[2])
}

// No pixel is lost with a triangle that has no face.
pub proof fn Plan.flat_triangle_has_no_pixel(
  self,
  a: Size,
  b: Size,
  c: Size,
  column: Int,
  row: Int,
) {
  require @has_sound_points(),
    max(a, max(b, c)) < @sensors.size,
    @row_at(a) == @row_at(b) == @row_at(c)
  require area(@place_of(a), @place_of(b), @place_of(c)) > 0,
    Int.min_value() <= row <= Int.max_value()
  claim not model.is_inside(@place_of(a), @place_of(b), @place_of(c), center(@grid, column, row))

  unfold @points[a].stands_for(@grid, @place_of(a))
  unfold @points[b].stands_for(@grid, @place_of(b))
  unfold @points[c].stands_for(@grid, @place_of(c))
  trio = model.Trio {
    a: model.Probe { at: @place_of(a), reading: 0 },
    b: model.Probe { at: @place_of(b), reading: 0 },
    c: model.Probe { at: @place_of(c), reading: 0 },
  }

  geometry.inside_is_between(trio, center(@grid, column, row))
}

proof fn area_is_scaled(grid: Grid, a: Sensor, b: Sensor, c: Sensor) {
  require mesh.doubled_area(a, b, c) > 0
  claim area(place(grid, a), place(grid, b), place(grid, c)) > 0
}

proof fn Plan.joining_keeps_faces(self, triangles: [Triangle], before: [Face], after: [Face]) {
  require @are_faces_of(before, triangles), every face in before { @is_sound_face(face) }
  require after.size == before.size,
    every n, face in after {
      face.is_well_joined(@sensors.size) and face.has_shape_of(before[n])
    }

  claim @are_faces_of(after, triangles)
  claim every face in after { @is_sound_face(face) }
}

proof fn Plan.sorting_keeps_faces(self, triangles: [Triangle], before: [Face], after: [Face]) {
  require @are_faces_of(before, triangles), every face in before { @is_sound_face(face) }
  require every face in after { before.has(face) }, every face in before { after.has(face) }
  claim @are_faces_of(after, triangles)
  claim every face in after { @is_sound_face(face) }
}

// Rows

pub spec fn Face.rim_at(self, side: Int, on_left: Bool) -> Rim {
  [a, b, c] = @corners
  (start, end, inner) = if side == 0 {
    (a, b, c)
  } else if side == 1 {
    (b, c, a)
  } else {
    (c, a, b)
  }

  Rim {
    top: if on_left { start } else { end },
    bottom: if on_left { end } else { start },
    inner,
    beyond: if side == 0 { @across[0] } else if side == 1 { @across[1] } else { @across[2] },
  }
}

pub spec fn Plan.spans(self, rim: Rim, row: Int) -> Bool {
  @row_at(rim.top) <= row < @row_at(rim.bottom)
}

pub spec fn Plan.crosses(self, face: Face, row: Int) -> Bool {
  [a, b, c] = face.corners
  min(@row_at(a), min(@row_at(b), @row_at(c))) <= row < max(@row_at(a), max(@row_at(b), @row_at(c)))
}

// Which side a face has on its left or its right, in a row that it crosses.
pub spec fn Plan.side_in(self, face: Face, on_left: Bool, row: Int) -> Int {
  if @spans(face.rim_at(0, on_left), row) {
    0
  } else if @spans(face.rim_at(1, on_left), row) {
    1
  } else {
    2
  }
}

pub spec fn Plan.rim_in(self, face: Face, on_left: Bool, row: Int) -> Rim {
  face.rim_at(@side_in(face, on_left, row), on_left)
}

pub spec fn Plan.is_past(self, rim: Rim, column: Int, row: Int) -> Bool {
  area(@place_of(rim.top), @place_of(rim.bottom), center(@grid, column, row)) >= 0
}

// The right side of the last of the first `count` faces that crosses a row.
pub spec fn Plan.last_rim(self, faces: [Face], count: Int, row: Int) -> Rim? {
  decreases count

  if count <= 0 or count > faces.size { return none }
  face = faces[count - 1]
  if @crosses(face, row) { @rim_in(face, false, row) } else { @last_rim(faces, count - 1, row) }
}

// A face shares its left side with the one before it, or else neither has a neighbor there, and
// that one ends before it begins.
pub spec fn Plan.meets(self, last: Rim?, left: Rim, row: Int) -> Bool {
  right = last else return left.beyond == @sensors.size
  if right.beyond != @sensors.size {
    return left == Rim { ..right, inner: right.beyond, beyond: right.inner }
  }

  left.beyond == @sensors.size
    and if @place_of(left.top).y < @place_of(left.bottom).y
        and @place_of(right.top).y < @place_of(right.bottom).y {
          every column: Int {
            if @is_past(left, column, row) { @is_past(right, column, row) }
          }
        }
}

pub spec fn Plan.is_chained(self, faces: [Face], count: Int, row: Int) -> Bool {
  decreases count

  if count <= 0 or count > faces.size { return true }
  face = faces[count - 1]
  @is_chained(faces, count - 1, row)
    and if @crosses(face, row) {
      @meets(@last_rim(faces, count - 1, row), @rim_in(face, true, row), row)
    }
}

pub spec fn Plan.is_row_in_order(self, faces: [Face], row: Int) -> Bool {
  @is_chained(faces, faces.size, row)
    and if @last_rim(faces, faces.size, row) is some(rim) { rim.beyond == @sensors.size }
}

spec fn Plan.is_added(self, face: Face, row: Int, before: Rim?, after: Rim?) -> Bool {
  if @crosses(face, row) {
    @meets(before, @rim_in(face, true, row), row) and after == @rim_in(face, false, row)
  } else {
    after == before
  }
}
