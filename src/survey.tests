import ./temperature { Reading }

fn survey_of(readings: [Reading]) -> Survey {
  Survey.of(readings.map(reading => reading.pack()), 60)
}

test "the hottest sensor is the first of the working ones with the highest reading" {
  expect survey_of([:measured(-5), :off_scale, :measured(-2), :measured(-2)]).hottest
    == Hottest { sensor: 2, temperature: -2 }
  expect survey_of([:failed]).hottest is none
}

test "a survey counts the sensors that are over the limit or have failed" (
  readings: List<Reading>,
) {
  found = survey_of(readings)
  expect found.hot == readings.count(reading => reading.is_over(60))
  expect found.failed == readings.count(reading => reading.has_failed())
  expect found.has_off_scale == readings.has(:off_scale)
  expect found.hottest?.temperature == readings.filter_map(reading => reading.temperature()).max()
}
