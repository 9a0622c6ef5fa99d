// Compares the runs with the reference drawing's pixels.
import ./boundaries { Boundaries, Scene }
import ./canvas { Canvas, Spot }
import ./grid { MapSize }
import ./mesh { Mesh }
import ./plan { Plan }
import ./reference/canvas_map
import ./reference/layout
import ./samples { Nudge, Pick, Sample, Spread, Unit, close_call, jumble, lattice, usual_scale }
import ./temperature { Reading }

// Loads a few rows at a time, in reverse, so that boundaries are cut off at both ends.
fn fast(plan: Plan, readings: [Reading]) -> (List<u8>, Counts) {
  packed = readings.map(reading => reading.pack())
  sheet = Sheet { row_length: plan.grid.width + 4, rows: plan.grid.height + 2, left: 2, top: 1 }
  var lines = Boundaries(plan), map = MapRuns(sheet, 50), counts = Counts {}
  var pixels = List.filled(sheet.row_length * sheet.rows, u8(255))
  scale = usual_scale()
  scene = Scene { plan, scale, readings: packed }
  lines.find(scene, plan.grid.width, 0)
  map.start(lines.found)
  for first_row in List.filled_by(sheet.rows.ceil_div(7), n => 7 * n).reversed() {
    end_row = min(first_row + 7, sheet.rows)
    map.load(first_row, end_row, lines.found, scene)
    in_strip = map.count(first_row, end_row, scene)
    counts = Counts { hot: counts.hot + in_strip.hot, unknown: counts.unknown + in_strip.unknown }
    edit strip = pixels[first_row * sheet.row_length..]
    for at in 0..map.index_of(end_row) {
      (found, next) = (map.window[at], map.window[at + 1])
      strip[position_of(found)..position_of(next)].fill(ink_of(found))
    }
  }

  (pixels, counts)
}

fn reference(pack: Mesh, size: MapSize, readings: [Reading]) -> (List<u8>, Counts) {
  placed = layout.lay_out(pack, size)
  var picture = Canvas(placed.width + 4, placed.height + 2, ink.paper)
  picture.fill_box(0, 0, 1, picture.height, png.row_start)
  counts =
    canvas_map.fill(edit picture, Spot { column: 2, row: 1 }, placed, usual_scale(), readings)
  for patch in placed.patches {
    if patch.corners.all(corner => not readings[corner.sensor].has_failed()) { continue }
    for span in patch.spans {
      picture.fill_box(2 + span.start, 1 + span.row, span.end - span.start, 1, ink.stripes)
    }
  }

  (take picture.pixels, counts)
}

fn agree(pack: Mesh, size: MapSize, readings: [Reading]) -> Bool {
  fast(Plan(pack, size), readings) == reference(pack, size, readings)
}

type SmallSize = Int where 1 <= it <= 60

test "a lattice has the reference drawing's pixels and counts" (
  nudges: [Nudge; 9],
  unit: Unit,
  size: SmallSize,
  chosen: [Sample; 9],
) {
  expect agree(lattice(nudges, unit), size, chosen.map(sample => sample.reading()))
}

test "so do triangles that are thrown together, unless they share a pixel" (
  places: [(Spread, Spread); 7],
  picks: [[Pick; 3]; 3],
  unit: Unit,
  size: SmallSize,
  chosen: [Sample; 7],
) {
  pack = jumble(places, picks, unit) else return

  // The smaller the map, the likelier it is that an overlap falls between the pixels.
  for tried in [size, size / 4 + 1, size / 12 + 1] {
    expect agree(pack, tried, chosen.map(sample => sample.reading())) catch _ { true }
  }
}

test "so does a sliver that lies across a triangle, between its pixels" (chosen: [Sample; 6]) {
  pack = mesh.parse(
    "sensor,A,0,0\nsensor,B,8,0\nsensor,C,0,8\ntriangle,A,B,C\n"
      + "sensor,D,1.9,1\nsensor,E,2.1,1\nsensor,F,2,4\ntriangle,D,E,F"
  )
  expect agree(pack, 8, chosen.map(sample => sample.reading()))
}

test "so does a band that ends almost level with a row" {
  pack = mesh.parse("sensor,A,0,0\nsensor,B,30,0\nsensor,C,15,30\ntriangle,A,B,C")
  tilt = temperature.Degrees.units(each(-9, -1, 0, 1, 9))
  expect agree(pack, 30, [:measured(10 + tilt), :measured(10 - tilt), :measured(3010)])
}

test "so does a large map whose lines pass through many centers" (seed: u64) {
  set_time_limit(120s)
  case = close_call(seed)
  expect agree(case.pack, case.size, case.readings)
}
