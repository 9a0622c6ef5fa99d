// The tables that the command prints: the summary, with a row for each frame, or else an
// overview's, with a row for each sensor.
import csv
import ./map_runs { Counts }
import ./mesh { Sensor }
import ./overview { Overview }
import ./survey { Survey }
import ./temperature

pub const header =
  "frame,time,hot_pixels,unknown_pixels,hot_sensors,failed_sensors,hottest_sensor,hottest\n"

pub fn new_rows() -> csv.Writer { csv.Writer.for_programs(',', line_ending: :lf) }

pub fn add_row(
  edit out: csv.Writer,
  sensors: [Sensor],
  number: Int,
  time: Str,
  counts: Counts,
  survey: Survey,
) {
  out.write_cell("{number}")
  out.write_cell(time)
  for count in [counts.hot, counts.unknown, survey.hot, survey.failed] { out.write_cell("{count}") }
  hottest = survey.hottest
  out.write_cell(if hottest is some(found) { sensors[found.sensor].name } else { "" })
  out.write_cell(if hottest is some(found) { temperature.show(found.temperature) } else { "" })
  out.end_row()
}

pub const overview_header = "sensor,first_hot_frame,first_hot_time,hot_frames,"
  + "peak,peak_frame,peak_time,first_failed_frame,first_failed_time,failed_frames,ending\n"

pub fn overview_rows(sensors: [Sensor], whole: Overview) -> Text {
  var out = new_rows()
  for sensor in whole.ranking() {
    past = whole.histories[sensor]
    out.write_cell(sensors[sensor].name)
    add_frame_and_time(edit out, whole, past.hot.first)
    out.write_cell("{past.hot.count}")
    out.write_cell(if past.peak is some(peak) { temperature.show(peak.temperature) } else { "" })
    add_frame_and_time(edit out, whole, past.peak?.frame)
    add_frame_and_time(edit out, whole, past.failed.first)
    out.write_cell("{past.failed.count}")
    out.write_cell(past.ending().name)
    out.end_row()
  }

  out.take_text()
}

fn add_frame_and_time(edit out: csv.Writer, whole: Overview, frame: Size?) {
  out.write_cell(if frame is some(number) { "{number}" } else { "" })
  out.write_cell(if frame is some(number) { whole.time_of(number) } else { "" })
}
