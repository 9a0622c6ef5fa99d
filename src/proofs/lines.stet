// Why each boundary is just where the model puts it.
part of boundaries

pub spec fn Scene.is_sound(self) -> Bool {
  @plan.is_sound() and @readings.size == @plan.sensors.size
}

// The scene in the model's terms

spec fn Scene.reading(self, sensor: Int) -> Int {
  if 0 <= sensor < @readings.size { @readings[sensor] } else { temperature.packed_failed }
}

spec fn Scene.is_working(self, sensor: Int) -> Bool {
  @reading(sensor) != temperature.packed_failed and @reading(sensor) != temperature.packed_off_scale
}

pub spec fn Scene.is_known(self, face: Face) -> Bool {
  @is_working(face.corners[0]) and @is_working(face.corners[1]) and @is_working(face.corners[2])
}

spec fn Scene.probe(self, sensor: Int) -> Probe {
  Probe { at: @plan.place_of(sensor), reading: @reading(sensor) }
}

pub spec fn Scene.trio(self, corners: [u32; 3]) -> Trio {
  Trio { a: @probe(corners[0]), b: @probe(corners[1]), c: @probe(corners[2]) }
}

spec fn Scene.side(self, rim: Rim) -> Side {
  Side { top: @probe(rim.top), bottom: @probe(rim.bottom) }
}

spec fn Scene.edge(self, band: Int) -> Int {
  if 0 <= band < @scale.edges.size { @scale.edges[band].units } else { 0 }
}

spec fn Scene.face(self, number: Int) -> Face {
  @plan.faces.get(number) else Face { corners: [0; 3], across: [0; 3], left: 0, right: 0, open: 0 }
}

spec fn Scene.y_of(self, row: Int) -> Int { center(@plan.grid, 0, row).y }

// The sensors' bands

spec fn Scene.band(self, sensor: Int) -> Int { band_at(@scale, 1, @reading(sensor)) }

spec fn Scene.band_among(self, edges: Int, sensor: Int) -> Int {
  min(@band(sensor), edges) + if @is_working(sensor) { 0 } else { unknown }
}

spec fn Scene.has_bands(self, bands: [u8]) -> Bool {
  bands.size == @readings.size + 1
    and bands[@readings.size] == nothing
    and every n in 0..@readings.size { bands[n] == @band_among(@scale.edges.size, n) }
}

// A solved boundary

// Whether a pixel is past the whole line that a boundary is part of.
pub spec fn Scene.is_past(self, boundary: Boundary, column: Int, row: Int) -> Bool {
  face = @face(boundary.face)
  match boundary.course {
    :side(side) => @plan.is_past(face.rim_at(side, has_side(face.left, side)), column, row)
    :edge(band) => is_past_cut(@trio(face.corners), @edge(band), center(@plan.grid, column, row))
    :legend => column >= boundary.column.floor_div(one)
  }
}

// In each of its rows, an estimate that isn't doubtful has the first column that's past the line.
pub spec fn Scene.is_estimated(self, boundary: Boundary) -> Bool {
  every row in Int(boundary.first_row)..boundary.end_row {
    place = boundary.column + boundary.slope * (row - boundary.first_row)
    not is_sure(place) or every column: Int {
      @is_past(boundary, column, row) == (column >= place.floor_div(one))
    }
  }
}

pub spec fn is_sure(place: Int) -> Bool { place.floor_mod(one) >= 2 * tolerance }

// A cut has to have the right rows and ink too.
pub spec fn Scene.is_solved(self, boundary: Boundary) -> Bool {
  opaque

  face = @face(boundary.face)
  boundary.first_row <= boundary.end_row and @is_estimated(boundary) and match boundary.course {
    :side(side) => {
      rim = face.rim_at(side, has_side(face.left, side))
      @is_side_of(boundary.face, side, has_side(face.left, side))
        and @plan.row_at(rim.top) <= boundary.first_row
        and boundary.end_row <= @plan.row_at(rim.bottom)
    }
    :edge(band) => boundary.face < @plan.faces.size
      and boundary.right % 2 == 0
      and @has_rows(
        @trio(face.corners),
        @edge(band),
        boundary.first_row,
        boundary.end_row,
        boundary.right / 2 - band,
      )
    :legend => false
  }
}

spec fn Scene.has_rows(
  self,
  trio: Trio,
  limit: Int,
  first_row: Int,
  end_row: Int,
  warms: Int,
) -> Bool {
  first_row <= end_row and every row: Int {
    (first_row <= row < end_row) == is_cut(trio, limit, @y_of(row))
      and if first_row <= row < end_row {
        warms == Int(right_side(trio, @y_of(row)).is_over(limit, @y_of(row)))
      }
  }
}

spec fn Scene.has_columns(self, trio: Trio, limit: Int, solution: Solution) -> Bool {
  every row in solution.first_row..solution.end_row {
    place = solution.column + solution.slope * (row - solution.first_row)
    not is_sure(place) or every column: Int {
      is_past_cut(trio, limit, center(@plan.grid, column, row)) == (column >= place.floor_div(one))
    }
  }
}

spec fn Scene.solves(self, corners: [u32; 3], band: Int, solution: Solution) -> Bool {
  opaque

  @has_rows(@trio(corners), @edge(band), solution.first_row, solution.end_row, solution.warms)
    and @has_columns(@trio(corners), @edge(band), solution)
}

proof fn Scene.only_excess_matters(self, corners: [u32; 3], limit: Int) {
  spec trio = @trio(corners)
  spec moved = Trio {
    a: Probe { ..trio.a, reading: trio.a.reading - limit },
    b: Probe { ..trio.b, reading: trio.b.reading - limit },
    c: Probe { ..trio.c, reading: trio.c.reading - limit },
  }

  claim every column: Int {
    every row: Int {
      at = center(@plan.grid, column, row)
      is_past_cut(trio, limit, at) == ((moved.excess(0, at) > 0) == (moved.warming() > 0))
    }
  }
}

// Faces and their sides

proof fn Scene.face_is_sound(self, number: Int) {
  spec face = @face(number)

  require @is_sound(), 0 <= number < @plan.faces.size

  claim @plan.is_sound_face(face) and geometry.is_counterclockwise(@trio(face.corners))
  claim every side in 0..3 {
    face.corners[side] < @readings.size and face.across[side] <= @readings.size
  }

  claim @are_sides_of(number, face.left, true)
    and @are_sides_of(number, face.open & face.left, true)
  claim @are_sides_of(number, face.right, false)
    and @are_sides_of(number, face.open & face.right, false)

  unfold @plan.is_sound_face(face)
  @rows_match_places(face.corners[0], @plan.row_at(face.corners[0]))
  @rows_match_places(face.corners[1], @plan.row_at(face.corners[0]))
  @rows_match_places(face.corners[2], @plan.row_at(face.corners[0]))
  @rows_match_places(face.corners[0], @plan.row_at(face.corners[1]))
  @rows_match_places(face.corners[1], @plan.row_at(face.corners[1]))
  @rows_match_places(face.corners[2], @plan.row_at(face.corners[1]))
  @rows_match_places(face.corners[0], @plan.row_at(face.corners[2]))
  @rows_match_places(face.corners[1], @plan.row_at(face.corners[2]))
  @rows_match_places(face.corners[2], @plan.row_at(face.corners[2]))
}

proof fn Scene.rows_match_places(self, sensor: Int, row: Int) {
  require @is_sound(), 0 <= sensor < @readings.size, Int.min_value() <= row <= Int.max_value()
  claim (row >= @plan.row_at(sensor)) == (@y_of(row) >= @plan.place_of(sensor).y)
}

spec fn Scene.is_side_of(self, number: Int, side: Int, on_left: Bool) -> Bool {
  rim = @face(number).rim_at(side, on_left)
  0 <= number < @plan.faces.size
    and 0 <= side < 3
    and on_left == has_side(@face(number).left, side)
    and @plan.place_of(rim.top).y < @plan.place_of(rim.bottom).y
    and max(rim.top, max(rim.bottom, rim.inner)) < @readings.size
    and rim.beyond <= @readings.size
}

spec fn Scene.are_sides_of(self, number: Int, sides: Sides, on_left: Bool) -> Bool {
  every side in 0..3 {
    if has_side(sides, side) { @is_side_of(number, side, on_left) }
  }
}

spec fn Scene.adds_solved(self, before: [Boundary], after: [Boundary]) -> Bool {
  before.size <= after.size and every n, boundary in after {
    if n < before.size { boundary == before[n] } else { @is_solved(boundary) }
  }
}

spec fn Scene.is_first_below(self, first: Int, p: Probe, q: Probe, limit: Int) -> Bool {
  every row: Int { (row >= first) == is_below(p, q, limit, @y_of(row)) }
}

// Along a side, the band passes an edge in the row that `exact_row` gives.
proof fn Scene.band_changes_at(self, rim: Rim, edge: Int, first: Int) {
  spec top = @band(rim.top)
  spec bottom = @band(rim.bottom)

  require @is_sound(), rim.top < @readings.size, rim.bottom < @readings.size
  require @plan.place_of(rim.top).y < @plan.place_of(rim.bottom).y
  require min(top, bottom) <= edge < max(top, bottom), Int.min_value() <= first <= Int.max_value()
  require @is_first_below(first, @probe(rim.top), @probe(rim.bottom), @edge(edge))

  claim @plan.row_at(rim.top) <= first <= @plan.row_at(rim.bottom)
  claim every row in @plan.row_at(rim.top)..@plan.row_at(rim.bottom) {
    (row >= first) == ((@side(rim).band(@scale, @y_of(row)) > edge) == (bottom > edge))
  } by {
    geometry.along_side(@side(rim), @edge(edge), @y_of(row))
  }

  @rows_match_places(rim.top, first)
  @rows_match_places(rim.bottom, @plan.row_at(rim.bottom))
  geometry.along_side(@side(rim), @edge(edge), @y_of(first))
  geometry.along_side(@side(rim), @edge(edge), @y_of(@plan.row_at(rim.bottom)))
}

spec fn Scene.ratio(self, at: model.Place) -> Ratio {
  Ratio { x: at.x, y: at.y, w: 2 * @plan.grid.extent }
}

proof fn Scene.side_is_solved(
  self,
  boundary: Boundary,
  side: Int,
  on_left: Bool,
  upper: Point,
  lower: Point,
) {
  spec rim = @face(boundary.face).rim_at(side, on_left)
  spec line = line_through(upper.x, upper.y, lower.x, lower.y, F64(Int(boundary.first_row)))

  require @is_sound(),
    @is_side_of(boundary.face, side, on_left),
    boundary.course is :side(its) and its == side
  require identical(upper, @plan.points[rim.top]), identical(lower, @plan.points[rim.bottom])
  require upper.row <= boundary.first_row < boundary.end_row <= lower.row
  require boundary.column == line.0, boundary.slope == line.1

  claim @is_solved(boundary)

  (top, bottom) = (@plan.place_of(rim.top), @plan.place_of(rim.bottom))
  (p, q, pixel) = (@ratio(top), @ratio(bottom), 2 * @plan.grid.extent)
  plane = Plane {
    at_origin: area(top, bottom, model.Place { x: 0, y: 0 }),
    per_column: pixel * (bottom.y - top.y),
    per_row: pixel * (top.x - bottom.x),
  }

  unfold upper.stands_for(@plan.grid, top)
  prove every row in Int(boundary.first_row)..boundary.end_row { is_between(row, p, q) } by {
    @rows_match_places(rim.top, row)
    @rows_match_places(rim.bottom, row)
  }

  line_is_close(p, q, upper.x, upper.y, lower.x, lower.y, boundary.first_row)
  prove every row in Int(boundary.first_row)..boundary.end_row {
    place = boundary.column + boundary.slope * (row - boundary.first_row)
    not is_sure(place) or every column: Int {
      (area(top, bottom, center(@plan.grid, column, row)) >= 0) == (column >= place.floor_div(one))
    }
  } by {
    if is_sure(boundary.column + boundary.slope * (row - boundary.first_row)) {
      prove every column: Int {
        (area(top, bottom, center(@plan.grid, column, row)) >= 0)
          == (column
            >= (boundary.column + boundary.slope * (row - boundary.first_row)).floor_div(one))
      } by {
        estimate_decides(
          plane, p, q, boundary.column, boundary.slope, boundary.first_row, row, column,
        )
        prove plane.at(Ratio { x: column, y: row, w: 1 })
          == area(top, bottom, center(@plan.grid, column, row))
      }
    }
  }
}

// Cuts

spec fn Scene.is_straddled(self, corners: [u32; 3], band: Int) -> Bool {
  0 <= band < @scale.edges.size
    and max(corners[0], max(corners[1], corners[2])) < @readings.size
    and geometry.is_counterclockwise(@trio(corners))
    and geometry.straddles(@trio(corners), @edge(band))
}

// Each cut is of a blank boundary, and each boundary is solved unless it has a cut.
spec fn Scene.is_solved_but_for(self, found: [Boundary], cuts: [Cut]) -> Bool {
  (every cut in cuts {
    cut.boundary < found.size and @is_cut_of(cut, found[cut.boundary])
  })
    and every n, boundary in found {
      @is_solved(boundary) or any cut in cuts { cut.boundary == n }
    }
}

spec fn Scene.is_cut_of(self, cut: Cut, boundary: Boundary) -> Bool {
  boundary.course == :edge(cut.band)
    and boundary.face < @plan.faces.size
    and cut.corners == @face(boundary.face).corners
    and @is_straddled(cut.corners, cut.band)
}

spec fn Boundary.fills_in(self, before: Boundary) -> Bool {
  @face == before.face and @course == before.course and (@course is :edge(_) or self == before)
}

spec fn Boundary.is_drawn_as(self, solution: Solution, band: Int) -> Bool {
  @column == solution.column
    and @slope == solution.slope
    and @first_row == solution.first_row
    and @end_row == solution.end_row
    and @right == 2 * (band + solution.warms)
}

spec fn Scene.is_solved_up_to(
  self,
  found: [Boundary],
  blank: [Boundary],
  cuts: [Cut],
  done: Int,
) -> Bool {
  found.size == blank.size
    and (every n, boundary in found {
      boundary.fills_in(blank[n]) and (@is_solved(boundary) or not @is_solved(blank[n]))
    })
    and every n, cut in cuts {
      n >= done or (cut.boundary < found.size and @is_solved(found[cut.boundary]))
    }
}

proof fn Scene.one_more_is_solved(
  self,
  before: [Boundary],
  after: [Boundary],
  blank: [Boundary],
  cuts: [Cut],
  done: Int,
  solution: Solution,
) {
  require @is_solved_but_for(blank, cuts),
    @is_solved_up_to(before, blank, cuts, done),
    0 <= done < cuts.size

  spec cut = cuts[done]

  require after.size == before.size,
    every n, boundary in after { n == cut.boundary or boundary == before[n] }

  spec filled = after[cut.boundary]

  require filled.face == before[cut.boundary].face, filled.course == before[cut.boundary].course
  require filled.is_drawn_as(solution, cut.band), @solves(cut.corners, cut.band, solution)

  claim @is_solved_up_to(after, blank, cuts, done + 1)

  @filling_in_solves(cut, filled, solution)
}

proof fn Scene.filling_in_solves(self, cut: Cut, filled: Boundary, solution: Solution) {
  require @is_cut_of(cut, filled),
    filled.is_drawn_as(solution, cut.band),
    @solves(cut.corners, cut.band, solution)
  claim @is_solved(filled)
}

proof fn Scene.rows_are_right(
  self,
  trio: Trio,
  limit: Int,
  before: Int,
  after: Int,
  solution: Solution,
) {
  spec turned = geometry.from_alone(trio, limit)

  require geometry.straddles(trio, limit)
  require @is_first_below(before, turned.a, turned.c, limit),
    @is_first_below(after, turned.a, turned.b, limit)
  require solution.first_row == min(before, after), solution.end_row == max(before, after)
  require before == after or solution.warms == Int((before > after) == (turned.a.reading > limit))

  claim @has_rows(trio, limit, solution.first_row, solution.end_row, solution.warms)

  prove every row: Int {
    (solution.first_row <= row < solution.end_row) == is_cut(trio, limit, @y_of(row))
      and if solution.first_row <= row < solution.end_row {
        solution.warms == Int(right_side(trio, @y_of(row)).is_over(limit, @y_of(row)))
      }
  } by {
    geometry.rows_of_cut(trio, limit, @y_of(row))
  }
}

spec fn Scene.is_sample_of(self, sample: Sample, sensor: Int, band: Int) -> Bool {
  0 <= sensor < min(@plan.points.size, @readings.size)
    and identical(sample.x, @plan.points[sensor].x)
    and identical(sample.y, @plan.points[sensor].y)
    and identical(sample.excess, F64(@reading(sensor) - @edge(band)))
}

spec fn Scene.are_samples_of(self, corners: [Corners; 3], k: Int, cut: Cut) -> Bool {
  0 <= k < lanes
    and @is_sample_of(corners[0].lane(k), cut.corners[0], cut.band)
    and @is_sample_of(corners[1].lane(k), cut.corners[1], cut.band)
    and @is_sample_of(corners[2].lane(k), cut.corners[2], cut.band)
}

spec fn Scene.stands_for(self, sample: Sample, probe: Probe, limit: Int) -> Bool {
  -(1 << 32) <= probe.reading - limit <= 1 << 32
    and identical(sample.excess, F64(probe.reading - limit))
    and sample.x.abs() <= 8193.0
    and sample.y.abs() <= 8193.0
    and floats.is_near(sample.x, probe.at.x, 2 * @plan.grid.extent, 8000)
    and floats.is_near(sample.y, probe.at.y, 2 * @plan.grid.extent, 8000)
}

proof fn Scene.sample_stands_for(self, sample: Sample, sensor: Int, band: Int) {
  require @is_sound(), @is_sample_of(sample, sensor, band)
  claim @stands_for(sample, @probe(sensor), @edge(band))
  claim (sample.excess > 0.0) == (@reading(sensor) > @edge(band))
}

proof fn Scene.estimate_solves(self, cut: Cut, a: Sample, b: Sample, c: Sample) {
  require @is_sound(), @is_straddled(cut.corners, cut.band)
  require @is_sample_of(a, cut.corners[0], cut.band),
    @is_sample_of(b, cut.corners[1], cut.band),
    @is_sample_of(c, cut.corners[2], cut.band)

  spec found = estimate_cut(a, b, c)
  claim found.1 or @solves(cut.corners, cut.band, found.0)

  (trio, limit) = (@trio(cut.corners), @edge(cut.band))
  @sample_stands_for(a, cut.corners[0], cut.band)
  @sample_stands_for(b, cut.corners[1], cut.band)
  @sample_stands_for(c, cut.corners[2], cut.band)
  if (trio.a.reading > limit) == (trio.c.reading > limit) {
    @estimate_is_right(trio, limit, b, c, a)
  } else if (trio.a.reading > limit) == (trio.b.reading > limit) {
    @estimate_is_right(trio, limit, c, a, b)
  } else {
    @estimate_is_right(trio, limit, a, b, c)
  }
}

// The point between two probes where the temperature is at a limit.
spec fn Scene.zero_between(self, p: Probe, q: Probe, limit: Int) -> Ratio {
  opaque

  (u, v) = ((p.reading - limit).abs(), (q.reading - limit).abs())
  Ratio {
    x: p.at.x * v + q.at.x * u,
    y: p.at.y * v + q.at.y * u,
    w: 2 * @plan.grid.extent * (u + v),
  }
}

proof fn Scene.zero_is_near(self, from: Sample, to: Sample, p: Probe, q: Probe, limit: Int) {
  require @stands_for(from, p, limit),
    @stands_for(to, q, limit),
    (p.reading > limit) != (q.reading > limit)

  spec zero = from.zero_toward(to)
  claim @zero_between(p, q, limit).is_near(zero.x, zero.y)

  (u, v, pixel) = (p.reading - limit, q.reading - limit, 2 * @plan.grid.extent)
  floats.blend_is_close(from.x, to.x, u, v)
  floats.blend_is_close(from.y, to.y, u, v)
  blend_is_near(fine(zero.x), fine(from.x), fine(to.x), p.at.x, q.at.x, u.abs(), v.abs(), pixel)
  blend_is_near(fine(zero.y), fine(from.y), fine(to.y), p.at.y, q.at.y, u.abs(), v.abs(), pixel)
}

proof fn blend_is_near(x: Int, from: Int, to: Int, p: Int, q: Int, u: Int, v: Int, d: Int) {
  require u >= 0,
    v >= 0,
    u + v > 0,
    d > 0,
    (x * (u + v) - from * v - to * u).abs() <= 12_000 * (u + v)
  require (from * d - p * unit).abs() <= 8000 * d, (to * d - q * unit).abs() <= 8000 * d
  claim (x * (d * (u + v)) - (p * v + q * u) * unit).abs() <= (1 << 15) * (d * (u + v))
    and d * (u + v) > 0

  small_product(x * (u + v) - from * v - to * u, d, 12_000 * (u + v), d)
}

// A row that an estimate is sure of is the first below the point where the limit is passed.
proof fn Scene.row_is_first_below(self, y: F64, p: Probe, q: Probe, limit: Int) {
  spec zero = @zero_between(p, q, limit)
  spec first = estimate(y) >> 32

  require (p.reading > limit) != (q.reading > limit), zero.w > 0, y.abs() <= 8200.0
  require floats.is_near(y, zero.y, zero.w, 1 << 15), not is_doubtful(estimate(y))

  claim @is_first_below(first, p, q, limit)
  claim every row: Int {
    if row >= first { row * zero.w > zero.y } else { row * zero.w < zero.y }
  }

  row_is_decided(y, zero.y, zero.w)

  prove every row: Int { (row >= first) == is_below(p, q, limit, @y_of(row)) } by {
    @below_zero(p, q, limit, row)
  }
}

proof fn Scene.below_zero(self, p: Probe, q: Probe, limit: Int, row: Int) {
  spec zero = @zero_between(p, q, limit)

  require (p.reading > limit) != (q.reading > limit), row * zero.w != zero.y

  claim is_below(p, q, limit, @y_of(row)) == (row * zero.w > zero.y)
}

spec fn Scene.plane(self, trio: Trio, limit: Int) -> Plane {
  opaque

  at_origin = trio.excess(limit, center(@plan.grid, 0, 0))
  Plane {
    at_origin,
    per_column: trio.excess(limit, center(@plan.grid, 1, 0)) - at_origin,
    per_row: trio.excess(limit, center(@plan.grid, 0, 1)) - at_origin,
  }
}

proof fn Scene.plane_is_excess(self, trio: Trio, limit: Int, column: Int, row: Int) {
  spec plane = @plane(trio, limit)
  claim plane.per_column.sign() == geometry.warming_sign(trio)
  claim (plane.at(Ratio { x: column, y: row, w: 1 }) > 0)
    == geometry.is_over(trio, limit, center(@plan.grid, column, row))

  prove plane.per_column == 2 * @plan.grid.extent * trio.warming()
  geometry.sign_of_product(2 * @plan.grid.extent, trio.warming())
}

proof fn Scene.plane_is_zero(self, trio: Trio, limit: Int, p: Probe, q: Probe) {
  require p == trio.a or p == trio.b or p == trio.c, q == trio.a or q == trio.b or q == trio.c
  require (p.reading > limit) != (q.reading > limit)
  claim @plane(trio, limit).at(@zero_between(p, q, limit)) == 0

  plane = @plane(trio, limit)
  whole = 2 * @plan.grid.extent * area(trio.a.at, trio.b.at, trio.c.at)
  @plane_at_corners(trio, limit)
  (u, v) = ((p.reading - limit).abs(), (q.reading - limit).abs())
  prove plane.at(@ratio(p.at)) == whole * (p.reading - limit)
  prove plane.at(@zero_between(p, q, limit))
    == v * plane.at(@ratio(p.at)) + u * plane.at(@ratio(q.at))
}

proof fn Scene.plane_at_corners(self, trio: Trio, limit: Int) {
  spec whole = 2 * @plan.grid.extent * area(trio.a.at, trio.b.at, trio.c.at)
  claim @plane(trio, limit).at(@ratio(trio.a.at)) == whole * (trio.a.reading - limit)
  claim @plane(trio, limit).at(@ratio(trio.b.at)) == whole * (trio.b.reading - limit)
  claim @plane(trio, limit).at(@ratio(trio.c.at)) == whole * (trio.c.reading - limit)

  unfold @plane(trio, limit)
}

proof fn Scene.estimate_is_right(
  self,
  trio: Trio,
  limit: Int,
  alone: Sample,
  second: Sample,
  third: Sample,
) {
  spec turned = geometry.from_alone(trio, limit)

  require geometry.straddles(trio, limit), geometry.is_counterclockwise(trio)
  require @stands_for(alone, turned.a, limit),
    @stands_for(second, turned.b, limit),
    @stands_for(third, turned.c, limit)
  require (alone.excess > 0.0) == (turned.a.reading > limit)

  spec found = estimate_from(alone, second, third)
  claim found.1
    or (@has_rows(trio, limit, found.0.first_row, found.0.end_row, found.0.warms)
      and @has_columns(trio, limit, found.0))

  if not found.1 {
    (before, after, solution) = (alone.zero_toward(third), alone.zero_toward(second), found.0)
    (p, q) = (@zero_between(turned.a, turned.c, limit), @zero_between(turned.a, turned.b, limit))
    @zero_is_near(alone, third, turned.a, turned.c, limit)
    @zero_is_near(alone, second, turned.a, turned.b, limit)
    @row_is_first_below(before.y, turned.a, turned.c, limit)
    @row_is_first_below(after.y, turned.a, turned.b, limit)
    @rows_are_right(trio, limit, estimate(before.y) >> 32, estimate(after.y) >> 32, solution)
    if solution.first_row < solution.end_row {
      line_is_close(p, q, before.x, before.y, after.x, after.y, solution.first_row)
      @plane_is_zero(trio, limit, turned.a, turned.c)
      @plane_is_zero(trio, limit, turned.a, turned.b)
      geometry.across_row(trio, limit, center(@plan.grid, 0, solution.first_row))
      @columns_are_right(trio, limit, p, q, solution)
    }
  }
}

proof fn Scene.columns_are_right(
  self,
  trio: Trio,
  limit: Int,
  p: Ratio,
  q: Ratio,
  solution: Solution,
) {
  require p.w > 0,
    q.w > 0,
    @plane(trio, limit).at(p) == 0,
    @plane(trio, limit).at(q) == 0,
    geometry.warming_sign(trio) != 0
  require every row in solution.first_row..solution.end_row { is_between(row, p, q) }
  require (solution.column == doubtful_column and solution.slope == 0)
    or (p.is_within_tolerance(solution.column, solution.slope, solution.first_row)
      and q.is_within_tolerance(solution.column, solution.slope, solution.first_row))
  claim @has_columns(trio, limit, solution)

  prove every row in solution.first_row..solution.end_row {
    place = solution.column + solution.slope * (row - solution.first_row)
    not is_sure(place) or every column: Int {
      is_past_cut(trio, limit, center(@plan.grid, column, row)) == (column >= place.floor_div(one))
    }
  } by {
    if is_sure(solution.column + solution.slope * (row - solution.first_row)) {
      prove every column: Int {
        is_past_cut(trio, limit, center(@plan.grid, column, row))
          == (column
            >= (solution.column + solution.slope * (row - solution.first_row)).floor_div(one))
      } by {
        estimate_decides(
          @plane(trio, limit),
          p,
          q,
          solution.column,
          solution.slope,
          solution.first_row,
          row,
          column,
        )
        @plane_is_excess(trio, limit, column, row)
      }
    }
  }
}
