import ./samples { close_call, usual_scale }

// Whether a place in this row, with 32 bits after the point, is past the line.
fn is_past(line: Line, row: Int, place: Int) -> Bool {
  at_center = line.at_origin + line.per_row * row + line.per_column * (place >> 32)
  (high, low) = (line.per_column >> 32, line.per_column & (one - 1))
  at_center + high * (place & (one - 1)) + ((low * (place & (one - 1))) >> 32) >= 0
}

fn check_estimates(seed: u64) {
  case = close_call(seed)
  (plan, readings) = (Plan(case.pack, case.size), case.readings.map(reading => reading.pack()))
  var lines = Boundaries(plan)
  scale = usual_scale()
  scene = Scene { plan, scale, readings }
  lines.find(scene, plan.grid.width, 0)
  for boundary in lines.found {
    if boundary.column == doubtful_column or boundary.first_row == boundary.end_row { continue }
    var line = scene.exact_line(boundary)

    // Where it warms, that line is where the excess reaches 1, and the estimate is of where it's 0.
    if boundary.course is :edge(_) and boundary.left < boundary.right { line.at_origin += 1 }

    // The error changes steadily from row to row, so it's largest at an end.
    for row in [Int(boundary.first_row), boundary.end_row - 1] {
      place = boundary.column + boundary.slope * (row - boundary.first_row)
      expect not is_past(line, row, place - one - 2 * tolerance) and is_past(line, row, place - one)
    }
  }
}

test "no estimate is off by as much as the tolerance" (seed: u64) { check_estimates(seed) }

test "nor is one in a sliver, where an excess of 1 is more than the tolerance" {
  check_estimates(65_536)
}
