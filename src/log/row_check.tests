import ../mesh { Sensor }

fn refusal_of_row(line: Str) -> Refusal? {
  sensors = [Sensor { name: "A", x: 0, y: 0 }, Sensor { name: "B", x: 1, y: 0 }]
  refusal_of(Header.parse("time,A,B\n", sensors), line)
}

// Each row has one fault less than the row above it.
test refusal_of_row {
  "\0\0,A,B,1\r2" => :zero_bytes
  "\0,A,B,1\r2"   => :second_header
  "\0,A,5,1\r2"   => :lone_cr
  "\0,A,5,12"     => :wrong_width(4, 3)
  "\0,A,5"        => none
}
