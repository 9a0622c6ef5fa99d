// What follows from the model about one row of one triangle: the temperature there runs evenly from
// its left side to its right. Only proofs use this.
import ./model { Place, Probe, Trio, area, is_inside }
import ./scale { Scale }

pub spec data Side { top: Probe, bottom: Probe }

pub spec fn Side.spans(self, y: Int) -> Bool { @top.at.y <= y < @bottom.at.y }

pub spec fn Side.is_past(self, at: Place) -> Bool { area(@top.at, @bottom.at, at) >= 0 }

// How far the temperature is over a limit where the side crosses `y`, times the side's height.
pub spec fn Side.excess(self, limit: Int, y: Int) -> Int {
  (@bottom.at.y - y) * (@top.reading - limit) + (y - @top.at.y) * (@bottom.reading - limit)
}

pub spec fn Side.is_over(self, limit: Int, y: Int) -> Bool {
  opaque

  @excess(limit, y) > 0
}

// Whether `y` is below the point between two probes where the temperature goes over a limit. If
// it's exactly there, it goes with the cooler one.
pub spec fn is_below(p: Probe, q: Probe, limit: Int, y: Int) -> Bool {
  opaque

  (cool, warm) = if p.reading > limit { (q, p) } else { (p, q) }
  excess = Side { top: cool, bottom: warm }.excess(limit, y)
  if cool.at.y < warm.at.y { excess > 0 } else { excess >= 0 }
}

pub proof fn below_by_excess(p: Probe, q: Probe, limit: Int, y: Int) {
  spec cool = if p.reading > limit { q } else { p }
  spec warm = if p.reading > limit { p } else { q }

  require cool.reading <= limit

  claim is_below(p, q, limit, y) == is_below(
    Probe { ..cool, reading: cool.reading - limit },
    Probe { ..warm, reading: warm.reading - limit },
    0,
    y,
  )
}

pub proof fn along_side(side: Side, limit: Int, y: Int) {
  spec is_top_over = side.top.reading > limit
  spec is_bottom_over = side.bottom.reading > limit
  spec below = is_below(side.top, side.bottom, limit, y)
  claim if side.spans(y) and is_top_over == is_bottom_over { side.is_over(limit, y) == is_top_over }
  claim if is_top_over != is_bottom_over {
    below == is_below(side.bottom, side.top, limit, y)
      and (if side.spans(y) { below == (side.is_over(limit, y) == is_bottom_over) })
      and (if y < min(side.top.at.y, side.bottom.at.y) { not below })
      and (if y >= max(side.top.at.y, side.bottom.at.y) { below })
  }

  sign_of_product(side.bottom.at.y - y, side.top.reading - limit)
  sign_of_product(y - side.top.at.y, side.bottom.reading - limit)
}

pub spec fn is_counterclockwise(trio: Trio) -> Bool { area(trio.a.at, trio.b.at, trio.c.at) > 0 }

pub spec fn crosses(trio: Trio, y: Int) -> Bool {
  min(trio.a.at.y, min(trio.b.at.y, trio.c.at.y))
    <= y
    < max(trio.a.at.y, max(trio.b.at.y, trio.c.at.y))
}

pub spec fn left_side(trio: Trio, y: Int) -> Side {
  if trio.a.at.y <= y < trio.b.at.y { return Side { top: trio.a, bottom: trio.b } }
  if trio.b.at.y <= y < trio.c.at.y { return Side { top: trio.b, bottom: trio.c } }
  Side { top: trio.c, bottom: trio.a }
}

pub spec fn right_side(trio: Trio, y: Int) -> Side {
  if trio.b.at.y <= y < trio.a.at.y { return Side { top: trio.b, bottom: trio.a } }
  if trio.c.at.y <= y < trio.b.at.y { return Side { top: trio.c, bottom: trio.b } }
  Side { top: trio.a, bottom: trio.c }
}

pub spec fn rotated(trio: Trio) -> Trio { Trio { a: trio.b, b: trio.c, c: trio.a } }

pub spec fn is_over(trio: Trio, limit: Int, at: Place) -> Bool {
  opaque

  trio.excess(limit, at) > 0
}

pub spec fn warming_sign(trio: Trio) -> Int {
  opaque

  trio.warming().sign()
}

pub proof fn rotating_changes_nothing(trio: Trio, limit: Int, at: Place) {
  claim is_over(rotated(trio), limit, at) == is_over(trio, limit, at)
  claim warming_sign(rotated(trio)) == warming_sign(trio)
  claim is_counterclockwise(rotated(trio)) == is_counterclockwise(trio)
}

// A row's pixels that are inside a triangle are just those between its left and right sides.
pub proof fn inside_is_between(trio: Trio, at: Place) {
  spec left = left_side(trio, at.y)
  spec right = right_side(trio, at.y)

  require is_counterclockwise(trio)

  claim is_inside(trio.a.at, trio.b.at, trio.c.at, at)
    == (crosses(trio, at.y) and left.is_past(at) and not right.is_past(at))
  claim if crosses(trio, at.y) and right.is_past(at) { left.is_past(at) }

  (a, b, c) = (trio.a.at, trio.b.at, trio.c.at)
  (wa, wb, wc) = (area(b, c, at), area(c, a, at), area(a, b, at))
  prove wa + wb + wc == area(a, b, c)
  prove wa * (a.y - at.y) + wb * (b.y - at.y) + wc * (c.y - at.y) == 0
  prove area(c, b, at) == -wa and area(a, c, at) == -wb and area(b, a, at) == -wc
  level_side(a, b, c, at)
  level_side(c, a, b, at)
  weights_place_the_row(wa, wb, wc, a.y - at.y, b.y - at.y, c.y - at.y)
}

// A level side runs to the left if it's the top one.
proof fn level_side(a: Place, b: Place, c: Place, at: Place) {
  require area(a, b, c) > 0 or area(b, c, a) > 0 or area(c, a, b) > 0
  claim if a.y == b.y {
    c.y != a.y and (b.x < a.x) == (c.y > a.y) and (at.y != a.y or area(a, b, at) == 0)
  }
}

// Three weights balance three heights, so their products can't all have one sign.
proof fn weights_place_the_row(wa: Int, wb: Int, wc: Int, ya: Int, yb: Int, yc: Int) {
  require wa * ya + wb * yb + wc * yc == 0
  claim (max(product_sign(wa, ya), max(product_sign(wb, yb), product_sign(wc, yc))) > 0)
    == (min(product_sign(wa, ya), min(product_sign(wb, yb), product_sign(wc, yc))) < 0)
}

pub spec fn product_sign(a: Int, b: Int) -> Int {
  if a == 0 or b == 0 { 0 } else if (a > 0) == (b > 0) { 1 } else { -1 }
}

pub proof fn sign_of_product(a: Int, b: Int) { claim (a * b).sign() == product_sign(a, b) }

// If a row's two ends are on different sides of a limit, the limit is passed once between them. If
// they aren't, it isn't passed.
pub proof fn across_row(trio: Trio, limit: Int, at: Place) {
  require is_counterclockwise(trio), crosses(trio, at.y)
  claim runs_evenly(trio, limit, at)

  rotating_changes_nothing(trio, limit, at)
  rotating_changes_nothing(rotated(trio), limit, at)

  // Turns the triangle until the row's left side is its first.
  turned = if trio.a.at.y <= at.y < trio.b.at.y {
    trio
  } else if trio.b.at.y <= at.y < trio.c.at.y {
    rotated(trio)
  } else {
    rotated(rotated(trio))
  }

  across_from_first_side(turned, limit, at)
}

pub spec fn runs_evenly(trio: Trio, limit: Int, at: Place) -> Bool {
  (left, right) = (left_side(trio, at.y), right_side(trio, at.y))
  (on_left, on_right, here) =
    (left.is_over(limit, at.y), right.is_over(limit, at.y), is_over(trio, limit, at))
  if on_left == on_right {
    return not left.is_past(at) or right.is_past(at) or here == on_left
  }

  warming_sign(trio) == (if on_right { 1 } else { -1 })
    and (left.is_past(at) or here == on_left)
    and (not right.is_past(at) or here == on_right)
}

proof fn across_from_first_side(trio: Trio, limit: Int, at: Place) {
  require is_counterclockwise(trio), trio.a.at.y <= at.y < trio.b.at.y
  claim runs_evenly(trio, limit, at)

  (left, right) = (left_side(trio, at.y), right_side(trio, at.y))
  whole = area(trio.a.at, trio.b.at, trio.c.at)
  (past_left, past_right) =
    (area(left.top.at, left.bottom.at, at), area(right.top.at, right.bottom.at, at))
  (left_height, right_height) =
    (left.bottom.at.y - left.top.at.y, right.bottom.at.y - right.top.at.y)
  (here, warming) = (trio.excess(limit, at), trio.warming())
  prove here * left_height == whole * left.excess(limit, at.y) + warming * past_left
  prove here * right_height == whole * right.excess(limit, at.y) + warming * past_right

  prove past_left * right_height - past_right * left_height
    == whole * if trio.c.at.y <= at.y { trio.b.at.y - at.y } else { at.y - trio.a.at.y }

  signs_across(
    here,
    warming,
    whole,
    left.excess(limit, at.y),
    right.excess(limit, at.y),
    past_left,
    past_right,
    left_height,
    right_height,
  )
}

proof fn signs_across(
  here: Int,
  warming: Int,
  whole: Int,
  left: Int,
  right: Int,
  past_left: Int,
  past_right: Int,
  left_height: Int,
  right_height: Int,
) {
  require whole > 0,
    left_height > 0,
    right_height > 0,
    past_left * right_height >= past_right * left_height
  require here * left_height == whole * left + warming * past_left
  require here * right_height == whole * right + warming * past_right
  claim if (left > 0) == (right > 0) {
    past_left < 0 or past_right >= 0 or (here > 0) == (left > 0)
  } else {
    warming.sign() == (if right > 0 { 1 } else { -1 })
      and (past_left >= 0 or (here > 0) == (left > 0))
      and (past_right < 0 or (here > 0) == (right > 0))
  }

  width = past_left * right_height - past_right * left_height
  rise = right * left_height - left * right_height
  prove warming * width == whole * rise
}

// Whether a limit is passed in this row of a triangle.
pub spec fn is_cut(trio: Trio, limit: Int, y: Int) -> Bool {
  crosses(trio, y) and left_side(trio, y).is_over(limit, y) != right_side(trio, y).is_over(limit, y)
}

pub spec fn is_past_cut(trio: Trio, limit: Int, at: Place) -> Bool {
  is_over(trio, limit, at) == (warming_sign(trio) > 0)
}

// The same triangle, from the corner that's alone on its side of a limit.
pub spec fn from_alone(trio: Trio, limit: Int) -> Trio {
  (a, b, c) = (trio.a.reading > limit, trio.b.reading > limit, trio.c.reading > limit)
  if a == c { rotated(trio) } else if a == b { rotated(rotated(trio)) } else { trio }
}

pub spec fn straddles(trio: Trio, limit: Int) -> Bool {
  min(trio.a.reading, min(trio.b.reading, trio.c.reading))
    <= limit
    < max(trio.a.reading, max(trio.b.reading, trio.c.reading))
}

// A cut's rows are those between the points where it crosses the sides of the corner that's alone.
pub proof fn rows_of_cut(trio: Trio, limit: Int, y: Int) {
  spec turned = from_alone(trio, limit)
  spec after = is_below(turned.a, turned.b, limit, y)

  require straddles(trio, limit)

  claim is_cut(trio, limit, y) == (after != is_below(turned.a, turned.c, limit, y))
  claim if is_cut(trio, limit, y) {
    right_side(trio, y).is_over(limit, y) == (after == (turned.a.reading > limit))
  }

  along_side(Side { top: trio.a, bottom: trio.b }, limit, y)
  along_side(Side { top: trio.b, bottom: trio.a }, limit, y)
  along_side(Side { top: trio.b, bottom: trio.c }, limit, y)
  along_side(Side { top: trio.c, bottom: trio.b }, limit, y)
  along_side(Side { top: trio.c, bottom: trio.a }, limit, y)
  along_side(Side { top: trio.a, bottom: trio.c }, limit, y)
}

// Bands

// The band of the temperature `level / total`.
pub spec fn band_at(scale: Scale, total: Int, level: Int) -> Int {
  opaque

  claim 0 <= result <= scale.edges.size
  claim if total > 0 {
    every n, edge in scale.edges { (result > n) == (level > total * edge.units) }
  }

  scale.edges.find_where(edge => level <= total * edge.units) else scale.edges.size
}

pub spec fn Side.band(self, scale: Scale, y: Int) -> Int {
  opaque

  claim 0 <= result <= scale.edges.size
  claim if @spans(y) {
    every n, edge in scale.edges { (result > n) == @is_over(edge.units, y) }
  }

  band_at(scale, @bottom.at.y - @top.at.y, @excess(0, y))
}

pub spec fn band_of(trio: Trio, scale: Scale, at: Place) -> Int {
  opaque

  claim 0 <= result <= scale.edges.size
  claim if is_counterclockwise(trio) {
    every n, edge in scale.edges { (result > n) == is_over(trio, edge.units, at) }
  } by {
    prove every limit: Int {
      trio.excess(limit, at) == trio.excess(0, at) - area(trio.a.at, trio.b.at, trio.c.at) * limit
    }
  }

  band_at(scale, area(trio.a.at, trio.b.at, trio.c.at), trio.excess(0, at))
}

pub proof fn band_is_unique(trio: Trio, scale: Scale, at: Place, band: Int, edge: Int) {
  require is_counterclockwise(trio), trio.is_in_band(scale, at, band), 0 <= edge < scale.edges.size
  claim (trio.excess(scale.edges[edge].units, at) > 0) == (band > edge)

  prove band_of(trio, scale, at) == band
}

// The same as `across_row`, for all the edges at once.
pub proof fn bands_across_row(trio: Trio, scale: Scale, at: Place) {
  spec left = left_side(trio, at.y).band(scale, at.y)
  spec right = right_side(trio, at.y).band(scale, at.y)
  spec here = band_of(trio, scale, at)

  require is_counterclockwise(trio), crosses(trio, at.y)

  claim left == right or warming_sign(trio) == (right - left).sign()
  claim if not left_side(trio, at.y).is_past(at) {
    here.clamp(min(left, right), max(left, right)) == left
  } else if right_side(trio, at.y).is_past(at) {
    here.clamp(min(left, right), max(left, right)) == right
  } else {
    min(left, right) <= here <= max(left, right)
  }

  (low, high) = (min(left, right), max(left, right))
  if low > 0 { across_row(trio, scale.edges[low - 1].units, at) }
  if low < scale.edges.size { across_row(trio, scale.edges[low].units, at) }
  if high > 0 { across_row(trio, scale.edges[high - 1].units, at) }
  if high < scale.edges.size { across_row(trio, scale.edges[high].units, at) }
}
