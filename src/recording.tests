fn sensors() -> List<Sensor> {
  [Sensor { name: "A", x: 0, y: 0 }, Sensor { name: "B", x: 1, y: 0 }]
}

fn mistake_in(text: Str) -> Text {
  _ = parse(text, sensors()) catch e { return "{e.line}: {e.message}" }
  "none"
}

test "columns are matched to sensors by name, and the others are ignored" {
  expect parse("time, B,volts,A\n0.5,31,3.7,30\n1.0,,3.6,32.5", sensors()) == Recording {
    frames: [
      Frame { time: "0.5", readings: [:measured(30), :measured(31)] },
      Frame { time: "1.0", readings: [:measured(32.5), :failed] },
    ],
    ignored_columns: ["volts"],
  }
}

test mistake_in {
  ""                      => "1: expected a header, and then a row for each frame"
  "time,A,B\n"            => "1: expected a header, and then a row for each frame"
  "time,A\n0,1"           => "1: sensor B has no column after the time"
  "A,B\n0,1"              => "1: sensor A has no column after the time"
  "time,A,B,A\n0,1,2,3"   => "1: sensor A has two columns"
  "time,A,B\n0,1,2\n1,1"  => "3: expected 3 cells, as in the header, not 2"
  "time,A,B\n0,25,5,26,0" => "2: expected 3 cells, as in the header, not 5"
}

test "the hottest sensor is the first of the working ones with the highest reading" {
  frame = Frame { time: "", readings: [:measured(-5), :off_scale, :measured(-2), :measured(-2)] }
  expect frame.hottest() == Hottest { sensor: 2, temperature: -2 }
  expect Frame { time: "", readings: [:failed] }.hottest() is none
}

test "a logger may end every row with a comma" {
  recorded = parse("time,A,B,\n0,1,2,\n", sensors())
  expect recorded.frames[0].readings == [:measured(1), :measured(2)]
    and recorded.ignored_columns == []
}
