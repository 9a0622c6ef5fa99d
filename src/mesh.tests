import sim

const three_sensors = "sensor,A,0,0\nsensor,B,10,0\nsensor,C,0,10\n"

fn mistake_in(text: Str) -> Text {
  _ = parse(text) catch e { return "{e.line}: {e.message}" }
  "none"
}

test "reads sensors and triangles, with comments, spaces, quotes and CR LF" {
  mesh = parse(
    "\u{feff}# pack 7, top\r\nsensor, A, -1.5, 2e1\r\n\r\nsensor,\"B, left\",0.30000000000000004,0\r\n"
      + "sensor,C,1000000,-1000000\r\ntriangle,C,\"B, left\", A\r\n"
  )
  expect mesh.sensors == [
    Sensor { name: "A", x: -1.5, y: 20 },
    Sensor { name: "B, left", x: 0.3, y: 0 },
    Sensor { name: "C", x: 1_000_000, y: -1_000_000 },
  ]
  expect mesh.triangles == [Triangle { corners: [2, 1, 0], line: 6 }]
}

test mistake_in {
  ""                               => "1: the mesh has no triangles"
  three_sensors                    => "3: the mesh has no triangles"
  three_sensors + "sensor,B,1,1"   => "4: there's already a sensor B"
  three_sensors + "triangle,A,B,D" => "4: no sensor D comes before this line"
  three_sensors + "triangle,A,B,B" => "4: this triangle's corners are in a straight line"
  "sensor,A,0"                     => "1: expected sensor,NAME,X,Y or triangle,NAME,NAME,NAME"
  "sensor,,0,0"                    => "1: expected sensor,NAME,X,Y or triangle,NAME,NAME,NAME"
  "sensor,A,0,nan"                 => "1: expected a number from -1000000 to 1000000, not \"nan\""
  "sensor,A,1000001,0"             => "1: expected a number from -1000000 to 1000000, not \"1000001\""
  "\nsensor,\"A"                   => "2: a quote isn't closed"
}

test "a quote in a comment hides no row, and is no mistake" {
  mesh = parse(three_sensors + "# lid,\"\nsensor,D,9,9\n# width 12\"\ntriangle,A,B,C")
  expect mesh.sensors.map(sensor => copy sensor.name).join("") == "ABCD"
  expect mistake_in("# the \"top\" layer\n" + three_sensors + "triangle,A,B,C") == "none"
}

fn any_comment() -> Text {
  words = List.filled_by(Sim.below(6), _ => sim.one_of(["\"", "\"", ",", ",", " ", "#", "é", "A"]))
  sim.one_of(["", " ", "\t"]) + "#" + words.join("")
}

// As a spreadsheet may save it.
fn any_blank_cells() -> List<Text> {
  List.filled_by(1 + Sim.below(6), _ => "{sim.one_of(["", "", " ", "\t", `""`, `" "`])}")
}

test "a mesh reads the same with any comments or blank rows as with blank lines in their place" (
  has_mistake: Bool,
  has_byte_order_mark: Bool,
) {
  // The second line of the last sensor's name only looks like a comment.
  rows = three_sensors.lines().map(line => "{line}")
    + ["sensor,\"D\n#\"\"4\",9,9", "triangle,A,B,C", "triangle,B,C,\"D\n#\"\"4\""]
    + List.filled(Int(has_mistake), "triangle,A,B,E")
  ending = sim.one_of(["\n", "\r\n"])
  var blank = "", commented = "\u{feff}".repeat(Int(has_byte_order_mark))
  for row in rows {
    for _ in 0..Sim.below(3) {
      blank.add(ending)
      commented.add(sim.one_of([any_comment(), any_blank_cells().join(",")]) + ending)
    }

    blank.add(row + ending)
    commented.add(row + ending)
  }

  expect mistake_in(commented) == mistake_in(blank)
  if not has_mistake {
    expect parse(commented) == parse(blank) and parse(commented).sensors[3].name == "D\n#\"4"
  }
}

test "a row that's blank but for one cell is still a mistake" (place: u8) {
  var cells = any_blank_cells()
  cells[place % cells.size] = sim.one_of(["sensor", "A", "0", "\0", `""""`])
  expect mistake_in("{three_sensors}{cells.join(",")}\ntriangle,A,B,C")
    == "4: expected sensor,NAME,X,Y or triangle,NAME,NAME,NAME"
}
