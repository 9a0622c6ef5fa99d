// Why the boundaries, taken in order, give each pixel the ink that the model does.
part of boundaries

// What's known after going through some boundaries on the way to a pixel. `ink` is to the right of
// the last one that it's past. They're sorted if it isn't past any that follows one that it's not.
pub spec data Walk { ink: Int = ink.paper, is_stopped: Bool = false, is_sorted: Bool = true }

pub spec fn Walk.step(self, is_past: Bool, right: Int) -> Walk {
  Walk {
    ink: if is_past { right } else { @ink },
    is_stopped: @is_stopped or not is_past,
    is_sorted: @is_sorted and not (is_past and @is_stopped),
  }
}

pub spec fn Scene.walk(self, found: [Boundary], pixel: Pixel) -> Walk {
  if found.size == 0 { return Walk {} }
  @after(@walk(found[..found.size - 1], pixel), found[found.size - 1], pixel)
}

// This goes by where a cut ought to be, so it makes no difference whether that's still blank.
pub spec fn Scene.after(self, walk: Walk, boundary: Boundary, pixel: Pixel) -> Walk {
  if boundary.course is :edge(band) {
    return @after_cut(walk, @face(boundary.face).corners, band, pixel)
  }

  if not (boundary.first_row <= pixel.row < boundary.end_row) { return walk }
  walk.step(@is_past(boundary, pixel.column, pixel.row), boundary.right)
}

spec fn Scene.after_cut(self, walk: Walk, corners: [u32; 3], band: Int, pixel: Pixel) -> Walk {
  opaque

  (trio, at) = (@trio(corners), @center_of(pixel))
  if not is_cut(trio, @edge(band), at.y) { return walk }
  walk.step(
    is_past_cut(trio, @edge(band), at),
    2 * (band + Int(right_side(trio, at.y).is_over(@edge(band), at.y))),
  )
}

proof fn Scene.filling_in_keeps_walk(self, blank: [Boundary], found: [Boundary], pixel: Pixel) {
  require found.size == blank.size, every n, boundary in found { boundary.fills_in(blank[n]) }
  claim @walk(found, pixel) == @walk(blank, pixel)

  if found.size > 0 {
    @filling_in_keeps_walk(blank[..found.size - 1], found[..found.size - 1], pixel)
  }
}

// All that the runs need of a frame's boundaries, none of which is to the right of `last_column`.
pub spec fn Scene.is_drawn_by(self, found: [Boundary], last_column: Int) -> Bool {
  opaque

  (every boundary in found { @can_be_placed(boundary, last_column) }) and every pixel: Pixel {
    @walk(found, pixel).is_sorted and @shows(@walk(found, pixel).ink, pixel)
  }
}

pub spec fn Scene.can_be_placed(self, boundary: Boundary, last_column: Int) -> Bool {
  opaque

  (boundary.course is :legend or @is_solved(boundary))
    and boundary.first_row <= boundary.end_row
    and @is_estimated(boundary)
    and every row in Int(boundary.first_row)..boundary.end_row {
      not @is_past(boundary, -1, row) and @is_past(boundary, last_column, row)
    }
}

pub proof fn Scene.rows_are_sane(self, found: [Boundary], last_column: Int) {
  claim if @is_drawn_by(found, last_column) {
    every boundary in found {
      @can_be_placed(boundary, last_column) and boundary.first_row <= boundary.end_row
    }
  }
}

// Once a boundary is solved, the walk goes by its own rows and ink.
pub proof fn Scene.walk_takes_it_as_it_is(self, walk: Walk, boundary: Boundary, pixel: Pixel) {
  require boundary.course is :legend or @is_solved(boundary)
  claim @after(walk, boundary, pixel)
    == if boundary.first_row <= pixel.row < boundary.end_row {
      walk.step(@is_past(boundary, pixel.column, pixel.row), boundary.right)
    } else {
      walk
    }

  unfold @is_solved(boundary)
  if boundary.course is :edge(band) {
    unfold @after_cut(walk, @face(boundary.face).corners, band, pixel)
  }
}

// What the code adds for each side, cut and face

spec fn Scene.is_open(self, rim: Rim) -> Bool { rim.beyond == @readings.size }

// Whether it's between two unknown faces, if one of them is.
spec fn Scene.is_hidden(self, rim: Rim) -> Bool {
  not @is_open(rim)
    and not (@is_working(rim.beyond) and @is_working(rim.top) and @is_working(rim.bottom))
}

spec fn Scene.band_on(self, rim: Rim, row: Int) -> Int { @side(rim).band(@scale, @y_of(row)) }

spec fn Scene.after_side(
  self,
  walk: Walk,
  rim: Rim,
  on_left: Bool,
  is_known: Bool,
  pixel: Pixel,
) -> Walk {
  if @is_hidden(rim) or not @plan.spans(rim, pixel.row) { return walk }
  beside = 2 * @band_on(rim, pixel.row)
  inner = if is_known { beside } else { ink.stripes }
  outer = if @is_open(rim) { ink.paper } else { beside }
  walk.step(@plan.is_past(rim, pixel.column, pixel.row), if on_left { inner } else { outer })
}

spec fn Scene.after_sides(
  self,
  walk: Walk,
  face: Face,
  sides: Sides,
  on_left: Bool,
  pixel: Pixel,
) -> Walk {
  if not has_side(sides, @plan.side_in(face, on_left, pixel.row)) { return walk }
  @after_side(walk, @plan.rim_in(face, on_left, pixel.row), on_left, @is_known(face), pixel)
}

spec fn Scene.coolest(self, face: Face) -> Int {
  min(@band(face.corners[0]), min(@band(face.corners[1]), @band(face.corners[2])))
}

spec fn Scene.warmest(self, face: Face) -> Int {
  max(@band(face.corners[0]), max(@band(face.corners[1]), @band(face.corners[2])))
}

spec fn Scene.cools(self, face: Face) -> Bool {
  @warmest(face) > @coolest(face) + 1 and geometry.warming_sign(@trio(face.corners)) < 0
}

spec fn Scene.after_cuts(self, walk: Walk, face: Face, count: Int, pixel: Pixel) -> Walk {
  decreases count

  if count <= 0 { return walk }
  band = if @cools(face) { @warmest(face) - count } else { @coolest(face) + count - 1 }
  @after_cut(@after_cuts(walk, face, count - 1, pixel), face.corners, band, pixel)
}

spec fn Scene.after_face(self, walk: Walk, face: Face, pixel: Pixel) -> Walk {
  opaque

  if not @is_known(face) {
    return @after_sides(
      @after_sides(walk, face, face.left, true, pixel),
      face,
      face.right,
      false,
      pixel,
    )
  }

  entered = @after_sides(walk, face, face.open & face.left, true, pixel)
  crossed = @after_cuts(entered, face, @warmest(face) - @coolest(face), pixel)
  @after_sides(crossed, face, face.open & face.right, false, pixel)
}

spec fn Scene.after_faces(self, numbers: [u32], pixel: Pixel) -> Walk {
  if numbers.size == 0 { return Walk {} }
  @after_face(
    @after_faces(numbers[..numbers.size - 1], pixel),
    @face(numbers[numbers.size - 1]),
    pixel,
  )
}

spec fn Scene.has_faces(self, found: [Boundary], numbers: [u32]) -> Bool {
  every pixel: Pixel { @walk(found, pixel) == @after_faces(numbers, pixel) }
}

// The same for the first `count` faces, busy or not.
spec fn Scene.drawn(self, count: Int, pixel: Pixel) -> Walk {
  decreases count

  if count <= 0 {
    Walk {}
  } else {
    @after_face(@drawn(count - 1, pixel), @face(count - 1), pixel)
  }
}

spec fn is_idle(face: Face, bands: [u8]) -> Bool {
  [a, b, c] = face.corners
  max(a, max(b, c)) < bands.size
    and face.open == 0
    and bands[a] == bands[c]
    and bands[a] == bands[b]
}

proof fn Scene.idle_face_adds_nothing(self, number: Int, bands: [u8], walk: Walk, pixel: Pixel) {
  require @is_sound(),
    @has_bands(bands),
    0 <= number < @plan.faces.size,
    is_idle(@face(number), bands)
  claim @after_face(walk, @face(number), pixel) == walk

  @face_is_sound(number)
}

// The bands along a side

spec fn Scene.is_downward(self, rim: Rim) -> Bool {
  max(rim.inner, max(rim.top, rim.bottom)) < @readings.size
    and @plan.place_of(rim.top).y < @plan.place_of(rim.bottom).y
}

// Whether `first` is the side's first row that has got as far as this band.
spec fn Scene.band_begins(self, rim: Rim, band: Int, first: Int) -> Bool {
  opaque

  @plan.row_at(rim.top) <= first <= @plan.row_at(rim.bottom)
    and every row in @plan.row_at(rim.top)..@plan.row_at(rim.bottom) {
      (row >= first)
        == if @band(rim.top) <= @band(rim.bottom) {
          @band_on(rim, row) >= band
        } else {
          @band_on(rim, row) <= band
        }
    }
}

proof fn Scene.band_is_between_ends(self, rim: Rim, row: Int) {
  spec low = min(@band(rim.top), @band(rim.bottom))
  spec high = max(@band(rim.top), @band(rim.bottom))

  require @is_sound(), @is_downward(rim), @plan.spans(rim, row)

  claim low <= @band_on(rim, row) <= high

  @rows_match_places(rim.top, row)
  @rows_match_places(rim.bottom, row)
  if low > 0 {
    geometry.along_side(@side(rim), @scale.edges[low - 1].units, @y_of(row))
  }

  if high < @scale.edges.size {
    geometry.along_side(@side(rim), @scale.edges[high].units, @y_of(row))
  }
}

proof fn Scene.side_stays_in_range(self, rim: Rim) {
  require @is_sound(), @is_downward(rim)
  claim @band_begins(rim, @band(rim.top), @plan.row_at(rim.top))
  claim @plan.row_at(rim.top) <= @plan.row_at(rim.bottom)

  @rows_match_places(rim.top, @plan.row_at(rim.bottom))
  prove every row in @plan.row_at(rim.top)..@plan.row_at(rim.bottom) {
    min(@band(rim.top), @band(rim.bottom))
      <= @band_on(rim, row)
      <= max(@band(rim.top), @band(rim.bottom))
  } by {
    @band_is_between_ends(rim, row)
  }
}

proof fn Scene.band_lasts(self, rim: Rim, band: Int, next_band: Int, first: Int, end: Int) {
  spec last = @band(rim.bottom)

  require @is_sound(),
    @is_downward(rim),
    @band_begins(rim, band, first),
    Int.min_value() <= end <= Int.max_value()
  require min(@band(rim.top), last) <= band <= max(@band(rim.top), last),
    next_band == band + (last - band).sign()
  require if band == last {
    end == @plan.row_at(rim.bottom)
  } else {
    @is_first_below(end, @probe(rim.top), @probe(rim.bottom), @edge(min(band, next_band)))
  }

  claim @plan.row_at(rim.top) <= first <= end <= @plan.row_at(rim.bottom)
  claim every row in first..end { @band_on(rim, row) == band }
  claim band == last or @band_begins(rim, next_band, end)

  if band == last {
    prove every row in first..end { @band_on(rim, row) == band } by {
      @band_is_between_ends(rim, row)
    }
  } else {
    @band_changes_at(rim, min(band, next_band), end)
  }
}

// One face

// The ink at a side, after the boundaries of the face on its left and before those on its right.
spec fn Scene.ink_on(self, rim: Rim, row: Int) -> Int {
  if @is_open(rim) { return ink.paper }
  if @is_working(rim.top)
      and @is_working(rim.bottom)
      and (@is_working(rim.inner) or @is_working(rim.beyond)) {
    2 * @band_on(rim, row)
  } else {
    ink.stripes
  }
}

spec fn Scene.ink_of(self, face: Face, pixel: Pixel) -> Int {
  if @is_known(face) {
    2 * geometry.band_of(@trio(face.corners), @scale, @center_of(pixel))
  } else {
    ink.stripes
  }
}

// What a row's first `count` cuts do, if its ends are in the bands `left` and `right` and the pixel
// is in `here`.
spec fn passing(
  walk: Walk,
  left: Int,
  right: Int,
  here: Int,
  low: Int,
  high: Int,
  count: Int,
) -> Walk {
  done = if left <= right {
    (low + count).clamp(left, right)
  } else {
    (high - count).clamp(right, left)
  }

  reached = here.clamp(min(left, done), max(left, done))
  Walk {
    ink: if reached == left { walk.ink } else { 2 * reached },
    is_stopped: walk.is_stopped or reached != done,
    is_sorted: walk.is_sorted and not (reached != left and walk.is_stopped),
  }
}

proof fn Scene.cuts_pass_bands(self, walk: Walk, face: Face, count: Int, pixel: Pixel) {
  spec trio = @trio(face.corners)
  spec at = @center_of(pixel)
  spec left = geometry.left_side(trio, at.y).band(@scale, at.y)
  spec right = right_side(trio, at.y).band(@scale, at.y)
  spec here = geometry.band_of(trio, @scale, at)

  require geometry.is_counterclockwise(trio),
    geometry.crosses(trio, at.y),
    0 <= count <= @warmest(face) - @coolest(face)
  require @coolest(face) <= min(left, right), max(left, right) <= @warmest(face)
  require left == right or geometry.warming_sign(trio) == (right - left).sign()
  decreases count

  claim @after_cuts(walk, face, count, pixel)
    == passing(walk, left, right, here, @coolest(face), @warmest(face), count)

  if count > 0 {
    @cuts_pass_bands(walk, face, count - 1, pixel)
    band = if @cools(face) { @warmest(face) - count } else { @coolest(face) + count - 1 }
    so_far = @after_cuts(walk, face, count - 1, pixel)
    @cut_by_bands(so_far, face.corners, band, pixel)
    one_more_cut(walk, left, right, here, @coolest(face), @warmest(face), count, @cools(face))
  }
}

spec fn cutting(walk: Walk, left: Int, right: Int, here: Int, band: Int) -> Walk {
  if (left > band) == (right > band) { return walk }
  walk.step((here > band) == (right > band), 2 * (band + Int(right > band)))
}

proof fn one_more_cut(
  walk: Walk,
  left: Int,
  right: Int,
  here: Int,
  low: Int,
  high: Int,
  count: Int,
  cools: Bool,
) {
  require low <= min(left, right), max(left, right) <= high, 0 < count <= high - low
  require left == right or cools == (high > low + 1 and right < left)
  claim passing(walk, left, right, here, low, high, count) == cutting(
    passing(walk, left, right, here, low, high, count - 1),
    left,
    right,
    here,
    if cools { high - count } else { low + count - 1 },
  )
}

proof fn Scene.cut_by_bands(self, walk: Walk, corners: [u32; 3], band: Int, pixel: Pixel) {
  spec trio = @trio(corners)
  spec at = @center_of(pixel)
  spec left = geometry.left_side(trio, at.y).band(@scale, at.y)
  spec right = right_side(trio, at.y).band(@scale, at.y)

  require geometry.is_counterclockwise(trio),
    geometry.crosses(trio, at.y),
    0 <= band < @scale.edges.size
  require left == right or geometry.warming_sign(trio) == (right - left).sign()

  claim @after_cut(walk, corners, band, pixel)
    == cutting(walk, left, right, geometry.band_of(trio, @scale, at), band)
}

proof fn Scene.no_cuts_in_other_rows(self, walk: Walk, face: Face, count: Int, pixel: Pixel) {
  require not geometry.crosses(@trio(face.corners), @y_of(pixel.row))
  decreases count
  claim @after_cuts(walk, face, count, pixel) == walk

  if count > 0 { @no_cuts_in_other_rows(walk, face, count - 1, pixel) }
}

// The plan's sides of a face in a row are the model's.
proof fn Scene.rims_are_sides(self, number: Int, row: Int) {
  spec face = @face(number)
  spec left = @plan.rim_in(face, true, row)
  spec right = @plan.rim_in(face, false, row)
  spec left_bit = @plan.side_in(face, true, row)
  spec right_bit = @plan.side_in(face, false, row)

  require @is_sound(), 0 <= number < @plan.faces.size, Int.min_value() <= row <= Int.max_value()

  claim @plan.crosses(face, row) == geometry.crosses(@trio(face.corners), @y_of(row))
  claim @plan.spans(left, row) == @plan.crosses(face, row)
    and @plan.spans(right, row) == @plan.crosses(face, row)
  claim if @plan.crosses(face, row) {
    @side(left) == geometry.left_side(@trio(face.corners), @y_of(row))
      and @side(right) == right_side(@trio(face.corners), @y_of(row))
      and @is_downward(left)
      and @is_downward(right)
  }

  claim if @plan.crosses(face, row) {
    has_side(face.left, left_bit)
      and has_side(face.right, right_bit)
      and has_side(face.open & face.left, left_bit) == @is_open(left)
      and has_side(face.open & face.right, right_bit) == @is_open(right)
  }

  claim @is_rim_of(left, face) and @is_rim_of(right, face)

  @face_is_sound(number)
  @rows_match_places(face.corners[0], row)
  @rows_match_places(face.corners[1], row)
  @rows_match_places(face.corners[2], row)
  unfold @plan.is_sound_face(face)
  unfold face.is_well_joined(@plan.sensors.size)
}

spec fn Scene.is_rim_of(self, rim: Rim, face: Face) -> Bool {
  @is_known(face) == (@is_working(rim.top) and @is_working(rim.bottom) and @is_working(rim.inner))
    and @coolest(face) <= min(@band(rim.top), @band(rim.bottom))
    and max(@band(rim.top), @band(rim.bottom)) <= @warmest(face)
}

// Where a pixel is in a face's row, and what the face's boundaries do to the way there.
spec fn Scene.goes_through(
  self,
  before: Walk,
  after: Walk,
  face: Face,
  left: Rim,
  right: Rim,
  pixel: Pixel,
) -> Bool {
  Pixel { column, row } = pixel
  if not @plan.is_past(left, column, row) {
    return after.ink == before.ink
      and after.is_sorted == before.is_sorted
      and not @plan.is_past(right, column, row)
      and not @covers(face, pixel)
  }

  @covers(face, pixel) != @plan.is_past(right, column, row)
    and if before == Walk { ink: @ink_on(left, row) } {
      if @covers(face, pixel) {
        after.is_sorted and after.ink == @ink_of(face, pixel)
      } else {
        after == Walk { ink: @ink_on(right, row) }
      }
    }
}

proof fn Scene.face_is_drawn(self, walk: Walk, number: Int, pixel: Pixel) {
  spec face = @face(number)
  spec left = @plan.rim_in(face, true, pixel.row)
  spec right = @plan.rim_in(face, false, pixel.row)

  require @is_sound(), 0 <= number < @plan.faces.size

  claim if @plan.crosses(face, pixel.row) {
    @goes_through(walk, @after_face(walk, face, pixel), face, left, right, pixel)
      and @is_downward(left)
      and @is_downward(right)
  } else {
    @after_face(walk, face, pixel) == walk and not @covers(face, pixel)
  }

  (trio, at, count) = (@trio(face.corners), @center_of(pixel), @warmest(face) - @coolest(face))
  @face_is_sound(number)
  @rims_are_sides(number, pixel.row)
  geometry.inside_is_between(trio, at)
  entered = @after_sides(walk, face, face.open & face.left, true, pixel)
  unfold @after_face(walk, face, pixel)
  if @plan.crosses(face, pixel.row) {
    geometry.bands_across_row(trio, @scale, at)
    @band_is_between_ends(left, pixel.row)
    @band_is_between_ends(right, pixel.row)
    @cuts_pass_bands(entered, face, count, pixel)
    prove @covers(face, pixel)
      == (@plan.is_past(left, pixel.column, pixel.row)
        and not @plan.is_past(right, pixel.column, pixel.row))
    prove @goes_through(walk, @after_face(walk, face, pixel), face, left, right, pixel)
  } else {
    @no_cuts_in_other_rows(entered, face, count, pixel)
  }
}

// The whole row

spec fn Scene.is_clear(self, count: Int, pixel: Pixel) -> Bool {
  every n in 0..count { not @covers(@face(n), pixel) }
}

spec fn Scene.is_settled(self, count: Int, color: Int, pixel: Pixel) -> Bool {
  (every n in 0..count {
    if @covers(@face(n), pixel) { color == @ink_of(@face(n), pixel) }
  }) and (color == ink.paper or any n in 0..count { @covers(@face(n), pixel) })
}

// After the first `count` faces, a pixel is past all of their boundaries, or else its ink is
// settled.
spec fn Scene.is_on_course(self, walk: Walk, last: Rim?, count: Int, pixel: Pixel) -> Bool {
  rim = last else return walk == Walk {} and @is_clear(count, pixel)
  @is_downward(rim)
    and if @plan.is_past(rim, pixel.column, pixel.row) {
      walk == Walk { ink: @ink_on(rim, pixel.row) } and @is_clear(count, pixel)
    } else {
      walk.is_sorted and @is_settled(count, walk.ink, pixel)
    }
}

proof fn Scene.one_more_face(
  self,
  before: Walk,
  after: Walk,
  last: Rim?,
  number: Int,
  left: Rim,
  right: Rim,
  pixel: Pixel,
) {
  require @readings.size == @plan.sensors.size, number >= 0, @is_downward(left), @is_downward(right)
  require @is_on_course(before, last, number, pixel), @plan.meets(last, left, pixel.row)
  require @goes_through(before, after, @face(number), left, right, pixel)
  claim @is_on_course(after, right, number + 1, pixel)
}

proof fn Scene.faces_are_drawn(self, count: Int, pixel: Pixel) {
  require @is_sound(),
    0 <= count <= @plan.faces.size,
    @plan.is_chained(@plan.faces, count, pixel.row)
  decreases count
  claim @is_on_course(
    @drawn(count, pixel),
    @plan.last_rim(@plan.faces, count, pixel.row),
    count,
    pixel,
  )

  if count > 0 {
    (face, before) = (@face(count - 1), @drawn(count - 1, pixel))
    @faces_are_drawn(count - 1, pixel)
    @face_is_drawn(before, count - 1, pixel)
    if @plan.crosses(face, pixel.row) {
      @one_more_face(
        before,
        @drawn(count, pixel),
        @plan.last_rim(@plan.faces, count - 1, pixel.row),
        count - 1,
        @plan.rim_in(face, true, pixel.row),
        @plan.rim_in(face, false, pixel.row),
        pixel,
      )
    }
  }
}

proof fn Scene.map_is_right(self, pixel: Pixel) {
  spec walk = @drawn(@plan.faces.size, pixel)

  require @is_sound(), @plan.is_in_order

  claim walk.is_sorted and @shows(walk.ink, pixel)

  if pixel.row < 0 or pixel.row >= @plan.grid.height {
    @other_rows_are_empty(@plan.faces.size, pixel.row)
  }

  @faces_are_drawn(@plan.faces.size, pixel)
  prove every n, face in @plan.faces {
    if @covers(face, pixel) {
      @suits(walk.ink, face, pixel) and @is_on_map(pixel.column, pixel.row)
    }
  } by {
    @band_is_the_models(face, pixel)
    @face_is_on_map(n, pixel)
  }
}

proof fn Scene.band_is_the_models(self, face: Face, pixel: Pixel) {
  require geometry.is_counterclockwise(@trio(face.corners))
  claim @suits(@ink_of(face, pixel), face, pixel)

  band = geometry.band_of(@trio(face.corners), @scale, @center_of(pixel))
  if band > 0 {
    prove geometry.is_over(@trio(face.corners), @scale.edges[band - 1].units, @center_of(pixel))
  }
}

// The edges of the map

proof fn Scene.sensor_is_on_map(self, sensor: Int) {
  require @is_sound(), 0 <= sensor < @readings.size
  claim @plan.grid.holds(@plan.place_of(sensor)) and 0 <= @plan.row_at(sensor) <= @plan.grid.height

  @rows_match_places(sensor, -1)
  @rows_match_places(sensor, @plan.grid.height)
}

proof fn Scene.other_rows_are_empty(self, count: Int, row: Int) {
  require @is_sound(), 0 <= count <= @plan.faces.size, row < 0 or row >= @plan.grid.height
  decreases count
  claim @plan.is_chained(@plan.faces, count, row)
    and @plan.last_rim(@plan.faces, count, row) is none

  if count > 0 {
    @other_rows_are_empty(count - 1, row)
    @sensor_is_on_map(@face(count - 1).corners[0])
  }
}

proof fn Scene.rim_is_on_map(self, rim: Rim, column: Int, row: Int) {
  require @is_sound(), @is_downward(rim), @plan.spans(rim, row)
  claim 0 <= row < @plan.grid.height
  claim if column < 0 { not @plan.is_past(rim, column, row) }
  claim if column >= @plan.grid.width { @plan.is_past(rim, column, row) }

  @sensor_is_on_map(rim.top)
  @sensor_is_on_map(rim.bottom)
  @rows_match_places(rim.top, row)
  @rows_match_places(rim.bottom, row)
  (top, bottom, at) =
    (@plan.place_of(rim.top), @plan.place_of(rim.bottom), center(@plan.grid, column, row))
  geometry.sign_of_product(at.x - top.x, bottom.y - at.y)
  geometry.sign_of_product(at.x - bottom.x, at.y - top.y)
}

proof fn Scene.face_is_on_map(self, number: Int, pixel: Pixel) {
  spec face = @face(number)

  require @is_sound(), 0 <= number < @plan.faces.size, @covers(face, pixel)

  claim @is_on_map(pixel.column, pixel.row)

  @face_is_drawn(Walk {}, number, pixel)
  @rim_is_on_map(@plan.rim_in(face, true, pixel.row), pixel.column, pixel.row)
  @rim_is_on_map(@plan.rim_in(face, false, pixel.row), pixel.column, pixel.row)
}

proof fn Scene.boundary_is_on_map(self, boundary: Boundary, column: Int, row: Int) {
  require @is_sound(), @is_solved(boundary), boundary.first_row <= row < boundary.end_row
  claim if column < 0 { not @is_past(boundary, column, row) }
  claim if column >= @plan.grid.width { @is_past(boundary, column, row) }

  face = @face(boundary.face)
  if boundary.course is :side(side) {
    @rim_is_on_map(face.rim_at(side, has_side(face.left, side)), column, row)
  }

  if boundary.course is :edge(band) {
    prove is_cut(@trio(face.corners), @edge(band), @y_of(row))
    @face_is_sound(boundary.face)
    @rims_are_sides(boundary.face, row)
    @rim_is_on_map(@plan.rim_in(face, true, row), column, row)
    @rim_is_on_map(@plan.rim_in(face, false, row), column, row)
    geometry.across_row(@trio(face.corners), @edge(band), center(@plan.grid, column, row))
  }
}

proof fn Scene.all_are_passed(self, found: [Boundary], pixel: Pixel) {
  require @is_sound(),
    every boundary in found { @is_solved(boundary) },
    pixel.column >= @plan.grid.width
  claim not @walk(found, pixel).is_stopped

  if found.last() is some(last) {
    @all_are_passed(found[..found.size - 1], pixel)
    @walk_takes_it_as_it_is(@walk(found[..found.size - 1], pixel), last, pixel)
    if last.first_row <= pixel.row < last.end_row {
      @boundary_is_on_map(last, pixel.column, pixel.row)
    }
  }
}

proof fn Scene.solved_can_be_placed(self, boundary: Boundary, column: Int) {
  require @is_sound(), @is_solved(boundary), column >= @plan.grid.width
  claim @can_be_placed(boundary, column)

  prove every row in Int(boundary.first_row)..boundary.end_row {
    not @is_past(boundary, -1, row) and @is_past(boundary, column, row)
  } by {
    @boundary_is_on_map(boundary, -1, row)
    @boundary_is_on_map(boundary, column, row)
  }
}

proof fn Scene.frame_is_drawn(self, found: [Boundary], legend: Boundary, column: Int, last: Int) {
  require @is_sound(), @plan.is_in_order, every boundary in found { @is_solved(boundary) }
  require every pixel: Pixel { @walk(found, pixel) == @drawn(@plan.faces.size, pixel) }
  require legend.course is :legend, legend.column == column * one + one / 2, legend.slope == 0
  require legend.first_row == 0, legend.right == ink.legend, last >= column >= @plan.grid.width
  claim @is_drawn_by(found + [legend], last)

  all = found + [legend]
  prove every boundary in found { @can_be_placed(boundary, last) } by {
    @solved_can_be_placed(boundary, last)
  }

  prove every pixel: Pixel {
    @walk(all, pixel).is_sorted and @shows(@walk(all, pixel).ink, pixel)
  } by {
    @map_is_right(pixel)
    if pixel.column >= column { @all_are_passed(found, pixel) }
  }
}

// Counting

pub spec fn Counted.has_ink(self, color: Int, first_hot: Int) -> Bool {
  if self is :hot { first_hot <= color < ink.paper } else { color == ink.stripes }
}

pub proof fn Scene.ink_says_what_counts(self, kind: Counted, color: Int, pixel: Pixel) {
  require @is_sound(), @shows(color, pixel)
  claim @is_counted(kind, pixel.column, pixel.row) == kind.has_ink(color, 2 * @scale.first_hot)

  unfold @is_counted(kind, pixel.column, pixel.row)
  prove every n, face in @plan.faces {
    if @is_known(face) and @suits(color, face, pixel) {
      (@trio(face.corners).excess(@scale.warning().units, @center_of(pixel)) > 0)
        == (color >= 2 * @scale.first_hot)
    }
  } by {
    @face_is_sound(n)
    geometry.band_is_unique(
      @trio(face.corners),
      @scale,
      @center_of(pixel),
      color / 2,
      @scale.first_hot - 1,
    )
  }
}
