import ./temperature { Reading }

fn sensors() -> List<Sensor> {
  [Sensor { name: "A", x: 0, y: 0 }, Sensor { name: "B", x: 1, y: 0 }]
}

fn mistake_in(text: Str) -> Text {
  _ = check(text, sensors()) catch e { return "{e.line}: {e.message}" }
  "none"
}

fn parse(text: Str) -> (List<(Text, List<Reading>)>, List<Text>) {
  header = check(text, sensors())
  var frames = List<(Text, List<Reading>)>()
  header.each_frame(text, header.count_rows(text) else panic("it was checked"), frame => {
    frames.push((frame.time, frame.readings.map(temperature.unpack)))
  })

  (frames[1..], header.ignored)
}

test "columns are matched to sensors by name, and the others are ignored" {
  (frames, ignored) = parse("time, B,volts,A\n0.5,31,{each("3.7", `"3,7"`)},30\n1.0,,3.6,32.5")
  expect frames == [("0.5", [:measured(30), :measured(31)]), ("1.0", [:measured(32.5), :failed])]
  expect ignored == ["volts"]
}

test mistake_in {
  ""                      => "1: expected a header, and then a row for each frame"
  "time,A,B\n"            => "1: expected a header, and then a row for each frame"
  "time,A\n0,1"           => "1: sensor B has no column after the time"
  "A,B\n0,1"              => "1: sensor A has no column after the time"
  "time,A,B,A\n0,1,2,3"   => "1: sensor A has two columns"
  "time,A,B\n0,1,2\n1,1"  => "3: expected 3 cells, as in the header, not 2"
  "time,A,B\n0,25,5,26,0" => "2: expected 3 cells, as in the header, not 5"
}

fn survey_of(readings: [Reading]) -> Survey { survey(readings.map(reading => reading.pack()), 60) }

test "the hottest sensor is the first of the working ones with the highest reading" {
  expect survey_of([:measured(-5), :off_scale, :measured(-2), :measured(-2)]).hottest
    == Hottest { sensor: 2, temperature: -2 }
  expect survey_of([:failed]).hottest is none
}

test "a survey counts the sensors that are over the limit or have failed" (
  readings: List<Reading>,
) {
  found = survey_of(readings)
  expect found.hot == readings.count(reading => reading.is_over(60))
  expect found.failed == readings.count(reading => reading.has_failed())
  expect found.has_off_scale == readings.has(:off_scale)
  expect found.hottest?.temperature == readings.filter_map(reading => reading.temperature()).max()
}

test "a logger may end every row with a comma" {
  (frames, ignored) = parse("time,A,B,\n0,1,2,\n")
  expect frames[0].1 == [:measured(1), :measured(2)] and ignored == []
}
