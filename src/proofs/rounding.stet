// Why an estimate that isn't doubtful is right.
part of boundaries

// The exact point (x / w, y / w), in pixels.
spec data Ratio { x: Int, y: Int, w: Int }

// Whether two floats are within 2^-33 of a point that's on the map.
spec fn Ratio.is_near(self, x: F64, y: F64) -> Bool {
  @w > 0
    and x.abs() <= 8200.0
    and y.abs() <= 8200.0
    and floats.is_near(x, @x, @w, 1 << 15)
    and floats.is_near(y, @y, @w, 1 << 15)
}

// How far a point is to the right of the line that `column` and `slope` stand for, times its `w`.
spec fn Ratio.miss(self, column: Int, slope: Int, row: Int) -> Int {
  @x * one - (column - one - tolerance) * @w - slope * (@y - row * @w)
}

spec fn Ratio.is_within_tolerance(self, column: Int, slope: Int, row: Int) -> Bool {
  -tolerance * @w < @miss(column, slope, row) < tolerance * @w
}

spec fn is_between(row: Int, p: Ratio, q: Ratio) -> Bool {
  (p.y <= row * p.w and row * q.w < q.y) or (q.y <= row * q.w and row * p.w < p.y)
}

proof fn fixed_point_is_close(x: F64) {
  require x.abs() <= 30_000.0
  claim (to_fixed_point(x) * (1 << 16) - fine(x)).abs() <= (1 << 16) + 20_000

  floats.fine_is_close(x)
}

// The bound on rounding: the line that's worked out in floats passes within `tolerance` of both
// exact points.
proof fn line_is_close(p: Ratio, q: Ratio, x: F64, y: F64, other_x: F64, other_y: F64, row: Int) {
  require p.is_near(x, y), q.is_near(other_x, other_y), is_between(row, p, q)

  spec line = line_through(x, y, other_x, other_y, F64(row))
  claim (line.0 == 0 and line.1 == 0)
    or (p.is_within_tolerance(line.0, line.1, row) and q.is_within_tolerance(line.0, line.1, row))

  slope = (other_x - x) / (other_y - y)
  if slope.abs() <= widest_slope and (other_y - y).abs() >= least_height {
    (across, down, to_row) = (other_x - x, other_y - y, F64(row) - y)
    floats.fine_is_close(x)
    floats.fine_is_close(y)
    floats.fine_is_close(other_y)
    floats.fine_is_close(slope)
    row_is_between(p, q, fine(y), fine(other_y), row)
    prove -8202 <= row <= 8202
    floats.whole_is_close(row)
    floats.sum_is_close(other_x, x)
    floats.sum_is_close(other_y, y)
    floats.sum_is_close(F64(row), y)
    shorter_in_floats(to_row, down)
    slope_is_close(across, down, to_row)
    floats.product_is_close(slope, down)
    floats.product_is_close(slope, to_row)
    floats.sum_is_close(x, slope * to_row)
    fixed_point_is_close(slope)
    fixed_point_is_close(x + slope * to_row)
    (s, c) = (fine(slope), fine(x + slope * to_row))
    prove -4097 * unit <= s <= 4097 * unit
    prove -8201 * unit <= fine(y) <= 8201 * unit and -8201 * unit <= fine(other_y) <= 8201 * unit
    small_product(s, fine(to_row) - (row * unit - fine(y)), 4097 * unit, 30_000)
    small_product(s, fine(down) - (fine(other_y) - fine(y)), 4097 * unit, 30_000)
    prove line.0 - one - tolerance == to_fixed_point(x + slope * to_row)
      and line.1 == to_fixed_point(slope)
    end_is_close(p, fine(x), fine(y), c, s, line.0, line.1, row)
    end_is_close(q, fine(other_x), fine(other_y), c, s, line.0, line.1, row)
  }
}

proof fn small_product(a: Int, b: Int, most_a: Int, most_b: Int) {
  require -most_a <= a <= most_a, -most_b <= b <= most_b
  claim -most_a * most_b <= a * b <= most_a * most_b
}

proof fn row_is_between(p: Ratio, q: Ratio, y: Int, other_y: Int, row: Int) {
  require p.w > 0, q.w > 0, is_between(row, p, q)
  require (y * p.w - p.y * unit).abs() <= (1 << 15) * p.w,
    (other_y * q.w - q.y * unit).abs() <= (1 << 15) * q.w
  claim min(y, other_y) - (1 << 15) <= row * unit <= max(y, other_y) + (1 << 15)
}

proof fn shorter_in_floats(a: F64, b: F64) {
  require a.abs() <= 17_000.0, b.abs() <= 17_000.0, fine(a).abs() <= fine(b).abs() + 200_000
  claim a.abs() <= b.abs() + 1e-6

  floats.fine_is_close(a)
  floats.fine_is_close(b)
}

proof fn slope_is_close(across: F64, down: F64, to_row: F64) {
  spec slope = across / down

  require across.abs() <= 16_500.0,
    least_height <= down.abs() <= 17_000.0,
    slope.abs() <= widest_slope
  require to_row.abs() <= down.abs() + 1e-6

  claim (slope * down).abs() <= 17_000.0 and (slope * to_row).abs() <= 17_000.0
  claim (fine(slope * down) - fine(across)).abs() <= 50_000

  prove (slope * down - across).abs() <= 2e-11
  prove (slope * to_row).abs() <= 17_000.0 by { cases down > 0.0, slope > 0.0 }
  floats.fine_is_close(across)
  floats.fine_is_close(slope * down)
}

// (x, y) is near the point, and near the line through (c, row) with the slope s.
proof fn end_is_close(p: Ratio, x: Int, y: Int, c: Int, s: Int, column: Int, slope: Int, row: Int) {
  require p.w > 0,
    -8202 <= row <= 8202,
    -4097 * unit <= s <= 4097 * unit,
    -8201 * unit <= y <= 8201 * unit
  require (x * p.w - p.x * unit).abs() <= (1 << 15) * p.w,
    (y * p.w - p.y * unit).abs() <= (1 << 15) * p.w
  require ((x - c) * unit - s * (y - row * unit)).abs() <= (1 << 29) * unit
  require (slope * (1 << 16) - s).abs() <= 86_000,
    ((column - one - tolerance) * (1 << 16) - c).abs() <= 86_000
  claim p.is_within_tolerance(column, slope, row)

  // In units of 2^-32, cutting the slope short costs up to 22,000, and the floats' own rounding
  // 8,200.
  small_product(slope * (1 << 16) - s, y - row * unit, 86_000, 16_403 * unit)
  near_miss = x * one - (column - one - tolerance) * unit - slope * (y - row * unit)
  prove near_miss.abs() <= 30_000 * unit

  // Going from (x, y) to the exact point costs up to 2,100 more, at the widest slope.
  small_product(near_miss, p.w, 30_000 * unit, p.w)
  small_product(slope, y * p.w - p.y * unit, 4098 * one, (1 << 15) * p.w)
  prove p.miss(column, slope, row) * unit
    == near_miss * p.w - (x * p.w - p.x * unit) * one + slope * (y * p.w - p.y * unit)
}

// A quantity that changes evenly from pixel to pixel, such as a triangle's excess.
spec data Plane { at_origin: Int, per_column: Int, per_row: Int }

spec fn Plane.at(self, point: Ratio) -> Int {
  @at_origin * point.w + @per_column * point.x + @per_row * point.y
}

// If a plane is 0 at two points that an estimated line passes near, then in each row between them
// it changes sign just where the estimate says, unless that's doubtful.
proof fn estimate_decides(
  plane: Plane,
  p: Ratio,
  q: Ratio,
  first: Int,
  slope: Int,
  first_row: Int,
  row: Int,
  column: Int,
) {
  spec place = first + slope * (row - first_row)
  spec value = plane.at(Ratio { x: column, y: row, w: 1 })

  require p.w > 0, q.w > 0, is_between(row, p, q), plane.at(p) == 0, plane.at(q) == 0
  require p.is_within_tolerance(first, slope, first_row),
    q.is_within_tolerance(first, slope, first_row)
  require place.floor_mod(one) >= 2 * tolerance

  claim value.sign()
    == if column >= place.floor_div(one) {
      plane.per_column.sign()
    } else {
      -plane.per_column.sign()
    }

  // The line between the points crosses the row at a blend of them, which is as near as they are.
  (a, b) = ((q.y - row * q.w).abs(), (p.y - row * p.w).abs())
  crossing = Ratio { x: a * p.x + b * q.x, y: a * p.y + b * q.y, w: a * p.w + b * q.w }
  prove crossing.w > 0
  prove crossing.y == row * crossing.w
  prove plane.at(crossing) == a * plane.at(p) + b * plane.at(q)
  prove plane.at(crossing) == 0
  prove crossing.miss(first, slope, first_row)
    == a * p.miss(first, slope, first_row) + b * q.miss(first, slope, first_row)
  prove crossing.is_within_tolerance(first, slope, first_row) by {
    blend_is_positive(
      a,
      tolerance * p.w - p.miss(first, slope, first_row),
      b,
      tolerance * q.w - q.miss(first, slope, first_row),
    )
    blend_is_positive(
      a,
      tolerance * p.w + p.miss(first, slope, first_row),
      b,
      tolerance * q.w + q.miss(first, slope, first_row),
    )
  }

  crossing_decides(plane, crossing, place, row, column)
}

proof fn blend_is_positive(a: Int, x: Int, b: Int, y: Int) {
  require a >= 0, b >= 0, a + b > 0, x > 0, y > 0
  claim a * x + b * y > 0
}

proof fn crossing_decides(plane: Plane, crossing: Ratio, place: Int, row: Int, column: Int) {
  spec value = plane.at(Ratio { x: column, y: row, w: 1 })

  require crossing.w > 0, crossing.y == row * crossing.w, plane.at(crossing) == 0
  require (place - one - 2 * tolerance) * crossing.w < crossing.x * one < (place - one) * crossing.w
  require place.floor_mod(one) >= 2 * tolerance

  claim value.sign()
    == if column >= place.floor_div(one) {
      plane.per_column.sign()
    } else {
      -plane.per_column.sign()
    }

  past = column * crossing.w - crossing.x
  prove value * crossing.w == plane.per_column * past

  // No center lies between the estimate and the crossing.
  if column >= place.floor_div(one) {
    mul_monotonic(place - one, column * one, crossing.w)
    prove past > 0
  } else {
    mul_monotonic(column * one, place - one - 2 * tolerance, crossing.w)
    prove past < 0
  }
}

// A row's estimate needs no slope.
proof fn row_is_decided(y: F64, n: Int, w: Int) {
  require w > 0, y.abs() <= 8200.0, floats.is_near(y, n, w, 1 << 15), not is_doubtful(estimate(y))

  spec row = estimate(y) >> 32
  claim (row - 1) * w < n < row * w

  fixed_point_is_close(y)
  floats.fine_is_close(y)
  prove (row - 1) * unit + (1 << 20) < fine(y) < row * unit - (1 << 20)
  mul_monotonic((row - 1) * unit + (1 << 20), fine(y), w)
  mul_monotonic(fine(y), row * unit - (1 << 20), w)
}
