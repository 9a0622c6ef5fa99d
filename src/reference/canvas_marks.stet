// The reference drawing of the marks, on a canvas. Only tests use this, to check mark_runs.stet.
import ../canvas { Canvas, Spot }
import ../marks
import ../temperature { Reading, Temperature }

// The map's top left pixel is at `origin`, and there has to be room for a mark all around the map.
// The rings go on last, so that nothing covers one.
pub fn draw_all(
  edit picture: Canvas,
  origin: Spot,
  spots: [Spot],
  readings: [Reading],
  warning: Temperature,
) {
  require readings.size == spots.size
  claim every sensor, reading in readings {
    if reading is :off_scale or (reading is :measured(value) and value > warning) {
      marks.has_ring(picture, origin, spots[sensor])
    }
  }

  var failed = List<Spot>(), hot = List<Spot>()
  for sensor, reading in readings {
    invariant every earlier in 0..sensor {
      if readings[earlier].is_over(warning) { hot.has(spots[earlier]) }
    }

    if reading.has_failed() { failed.push(spots[sensor]) }
    if reading.is_over(warning) { hot.push(spots[sensor]) }
  }

  marks.draw(edit picture, :cross, origin, failed)
  marks.draw(edit picture, :ring, origin, hot)
}
