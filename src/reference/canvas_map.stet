// The reference drawing of the map, which fills a canvas. Only tests use this, to check the runs
// that the program draws. Along a row the temperature is a straight line, so each band is one run
// of pixels, whose end takes one division to find.
import ../canvas { Canvas, Spot }
import ../coverage { Pixels, Span }
import ../grid
import ../ink
import ../map_runs { Counts }
import ../scale { Band, Scale }
import ../stripes
import ../temperature { Reading, Temperature }
import ./layout { Layout, Patch, TotalWeight }

// Draws the map with its top left pixel at `origin`.
pub fn fill(
  edit picture: Canvas,
  origin: Spot,
  placed: Layout,
  scale: Scale,
  readings: [Reading],
) -> Counts {
  var counts = Counts {}
  for patch in placed.patches {
    if corner_temperatures(patch, readings) is some(temperatures) {
      counts.hot += fill_known(edit picture, origin, patch, scale, temperatures)
    } else {
      for span in patch.spans {
        stripes.fill(edit pixels_of(edit picture, origin, span), span.start, span.row)
      }

      counts.unknown += patch.pixel_count
    }
  }

  counts
}

fn pixels_of(edit picture: Canvas, origin: Spot, span: Span) -> edit [u8] {
  picture.row(origin.row + span.row)[origin.column + span.start..origin.column + span.end]
}

fn corner_temperatures(patch: Patch, readings: [Reading]) -> [Temperature; 3]? {
  [
    try readings[patch.corners[0].sensor].temperature(),
    try readings[patch.corners[1].sensor].temperature(),
    try readings[patch.corners[2].sensor].temperature(),
  ]
}

fn band_of(scale: Scale, value: Temperature) -> Band {
  scale.edges.partition_point(edge => edge < value)
}

// A level is a temperature in thousandths times its patch's total weight. Comparing levels in place
// of temperatures needs no division, so nothing is ever rounded.
type Level = i128 where -(1 << 125) <= it <= 1 << 125
type LevelStep = i128 where -(1 << 109) <= it <= 1 << 109

// A band holds the temperatures above its lower edge, up to and including its upper edge.
spec fn is_in_band(scale: Scale, total: Int, level: Int, band: Int) -> Bool {
  0 <= band <= scale.edges.size
    and (band == 0 or level > total * scale.edges[band - 1].units)
    and (band == scale.edges.size or level <= total * scale.edges[band].units)
}

spec fn shows(pixel: u8, scale: Scale, total: Int, level: Int) -> Bool {
  pixel % 2 == 0 and is_in_band(scale, total, level, pixel / 2)
}

spec fn is_hot(scale: Scale, total: Int, level: Int) -> Bool {
  level > total * scale.warning().units
}

// Returns the number of hot pixels.
fn fill_known(
  edit picture: Canvas,
  origin: Spot,
  patch: Patch,
  scale: Scale,
  temperatures: [Temperature; 3],
) -> Int {
  // Most triangles are all in one band.
  var band = band_of(scale, temperatures[0])
  if band_of(scale, temperatures[1]) == band and band_of(scale, temperatures[2]) == band {
    for span in patch.spans {
      pixels_of(edit picture, origin, span).fill(ink.of_band(band))
    }

    return if band >= scale.first_hot { patch.pixel_count } else { 0 }
  }

  [a, b, c] = patch.corners
  (at_a, at_b, at_c) = (temperatures[0].units, temperatures[1].units, temperatures[2].units)
  at_origin = a.at_origin * at_a + b.at_origin * at_b + c.at_origin * at_c
  per_column = a.per_column * at_a + b.per_column * at_b + c.per_column * at_c
  per_row = a.per_row * at_a + b.per_row * at_b + c.per_row * at_c

  var hot = 0
  for span in patch.spans {
    first = at_origin + per_row * span.row + per_column * span.start
    band = find_band(scale, patch.total, first, band)
    edit pixels = pixels_of(edit picture, origin, span)
    hot += fill_span(edit pixels, scale, patch.total, first, per_column, band)
  }

  hot
}

// Fills pixels whose levels are `first`, `first + step` and so on, and returns how many are hot.
fn fill_span(
  edit pixels: [u8],
  scale: Scale,
  total: TotalWeight,
  first: Level,
  step: LevelStep,
  first_band: Band,
) -> Int {
  require 1 <= pixels.size <= grid.max_size
  proved require is_in_band(scale, total, first, first_band)
  claim every x in 0..pixels.size { shows(pixels[x], scale, total, first + step * x) }
  claim result == range_list(0, pixels.size).count(x => is_hot(scale, total, first + step * x))
  claim terminates

  var start = 0, hot = 0, band = first_band
  loop {
    invariant 0 <= start < pixels.size and is_in_band(scale, total, first + step * start, band)
    invariant every x in 0..start { shows(pixels[x], scale, total, first + step * x) }
    invariant hot == range_list(0, start).count(x => is_hot(scale, total, first + step * x))
    decreases pixels.size - start

    end = run_end(scale, total, first, step, band, start, pixels.size)
    pixels[start..end].fill(ink.of_band(band))
    if band >= scale.first_hot { hot += end - start }
    if end == pixels.size { return hot }
    start = end
    band = find_band(scale, total, first + step * start, band)
  }
}

// Returns the first pixel after `start` that's past its band, or `size` if the band lasts to the
// end.
fn run_end(
  scale: Scale,
  total: TotalWeight,
  first: Level,
  step: LevelStep,
  band: Band,
  start: Pixels,
  size: Pixels,
) -> Int {
  proved require start < size and is_in_band(scale, total, first + step * start, band)
  claim start < result <= size
  claim every x in start..result { is_in_band(scale, total, first + step * x, band) }

  // The run is filled whole.
  claim result == size or not is_in_band(scale, total, first + step * result, band)

  last = first + step * (size - 1)
  if step > 0 and band < scale.edges.size {
    ceiling = total * scale.edges[band].units
    if last > ceiling { return Int((ceiling - first) / step) + 1 }
  } else if step < 0 and band > 0 {
    floor = total * scale.edges[band - 1].units
    if last <= floor { return Int((first - floor - 1) / -step) + 1 }
  }

  size
}

// Searches outward from a neighboring pixel's band, which is usually right or off by one.
fn find_band(scale: Scale, total: TotalWeight, level: Level, nearby: Band) -> Band {
  proved require nearby <= scale.edges.size
  claim is_in_band(scale, total, level, result)

  var band = nearby
  while band < scale.edges.size and level > total * scale.edges[band].units { band += 1 }
  while band > 0 and level <= total * scale.edges[band - 1].units { band -= 1 }
  band
}
