// The table that the command prints, with a row for each frame.
import csv
import ./map_runs { Counts }
import ./mesh { Sensor }
import ./recording { Frame }
import ./temperature { Temperature }

pub fn to_csv(sensors: [Sensor], frames: [Frame], counts: [Counts], warning: Temperature) -> Text {
  require counts.size == frames.size

  var out = csv.Writer.for_programs(',', line_ending: :lf)
  out.write_row([
    "frame", "time", "hot_pixels", "unknown_pixels", "hot_sensors", "failed_sensors",
    "hottest_sensor", "hottest",
  ])
  for index, frame in frames {
    out.write_cell("{index + 1}")
    out.write_cell(frame.time)
    out.write_cell("{counts[index].hot}")
    out.write_cell("{counts[index].unknown}")
    out.write_cell("{frame.count_over(warning)}")
    out.write_cell("{frame.count_failed()}")
    hottest = frame.hottest()
    out.write_cell(if hottest is some(found) { sensors[found.sensor].name } else { "" })
    out.write_cell(if hottest is some(found) { temperature.show(found.temperature) } else { "" })
    out.end_row()
  }

  out.take_text()
}
