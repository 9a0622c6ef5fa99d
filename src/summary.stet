// The table that the command prints, with a row for each frame.
import csv
import ./map_runs { Counts }
import ./mesh { Sensor }
import ./recording { Survey }
import ./temperature

pub const header =
  "frame,time,hot_pixels,unknown_pixels,hot_sensors,failed_sensors,hottest_sensor,hottest\n"

pub fn new_rows() -> csv.Writer { csv.Writer.for_programs(',', line_ending: :lf) }

pub fn add_row(
  edit out: csv.Writer,
  sensors: [Sensor],
  number: Int,
  time: Str,
  counts: Counts,
  survey: Survey,
) {
  out.write_cell("{number}")
  out.write_cell(time)
  for count in [counts.hot, counts.unknown, survey.hot, survey.failed] { out.write_cell("{count}") }
  hottest = survey.hottest
  out.write_cell(if hottest is some(found) { sensors[found.sensor].name } else { "" })
  out.write_cell(if hottest is some(found) { temperature.show(found.temperature) } else { "" })
  out.end_row()
}
