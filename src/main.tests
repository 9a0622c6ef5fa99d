// These tests run the real main on a simulated machine. The larger subjects each have a file in
// command_tests/.
import server/scenarios { CommandResult, read_file_bytes, run_command, write_file }
import ./canvas { Canvas }
import ./command_tests/support {
  channels, expect_refusal, left_out, overview_of, picture_in, refusal, run_on, saved_frames,
  summary_of, triangle,
}
import ./log/frames
import ./reader
import ./survey { Survey }

const square = """
  sensor,A,0,0
  sensor,B,10,0
  sensor,C,10,10
  sensor,D,0,10
  triangle,A,B,C
  triangle,A,C,D
  """

const log = """
  time,A,B,C,D
  0.0,25,25,25,25
  0.5,50,70,70,50
  1.0,61,NaN,61,61.5
  1.5,,,,

  """

// Runs a scene on a machine that has the files "mesh" and "log".
pub fn with_tool(scene: fn()) {
  scenarios.run(main, autostart: false, files: [("mesh", square), ("log", log)], scene)
}

test "prints a row for each frame" with scenarios {
  with_tool(() => {
    expect run_command("mesh log -o out --size 10") == CommandResult {
      stdout: """
        frame,time,hot_pixels,unknown_pixels,hot_sensors,failed_sensors,hottest_sensor,hottest
        1,0.0,0,0,0,0,A,25
        2,0.5,50,0,2,0,B,70
        3,1.0,45,55,3,1,D,61.5
        4,1.5,0,100,0,4,,

        """,
    }
  })
}

test "pixels and sensors are counted against the warning that was asked for" with scenarios {
  with_tool(() => {
    write_file("log", "time,A,B,C,D\n0,-20,80,80,-20\n")
    (warning, counts) = each(("-20.001", "100,0,4"), ("10", "70,0,2"), ("80", "0,0,0"))
    result = run_command("mesh log -o out --size 10 --warn {warning}")
    expect result.stdout.lines()[1] == "1,0,{counts},0,B,80"
  })
}

test "negative numbers, exponents and the ends of the range are read in both files" with scenarios {
  with_tool(() => {
    sensors = "sensor, A, -5, -5\nsensor,B,5e0,-5\nsensor,C,5,5\nsensor,D,-5,5\n"
    write_file("mesh", "# lid, 12\" wide\n{sensors}triangle,A,B,C\ntriangle,A,D,C")
    readings = """
      time,D,C,B,A
      0,-10,-10,-10,-10
      1,-10,-9.9999,-10,-10
      2,-20,+2.0E+01,20,-20
      3,-20,-20,-273.151,10000

      """
    write_file("log", readings)
    expect run_command("mesh log -o out --size 10 --warn -10") == CommandResult {
      stdout: summary_of([
        "1,0,0,0,0,0,A,-10",
        "2,1,100,0,1,0,C,-9.999",
        "3,2,70,0,2,0,B,20",
        "4,3,45,55,1,1,A,10000",
      ]),
    }
  })
}

test "the bands are the ones that were asked for" with scenarios {
  with_tool(() => {
    expect run_command("mesh log -o out --size 4 --low -10 --high 45 --step 20 --warn 33").exit_code
      == 0
    picture = read_file_bytes("out/frame-000001.png") else panic("the run succeeded")
    bands = Scale.stepped(-10, 45, 20, 33) else panic("that's six bands")
    drawn = Page(Plan(mesh.parse(square), 4), bands)
    frame = frames.Frame { time: "0.0", readings: List.filled(4, i32(25_000)) }
    var painter = page.Painter(drawn)
    _ = painter.draw(drawn, 1, frame, Survey.of(frame.readings, 33))
    expect picture == painter.png_file()
  })
}

test "says which columns it ignores" with scenarios {
  with_tool(() => {
    write_file("log", "time,A,B,C,D,E,amps\n0,1,2,3,4,5,6\n")
    result = run_command("mesh log -o out --size 10")
    expect result.exit_code == 0
    expect result.stderr == "bandmap: ignoring columns that aren't in the mesh: E, amps\n"
  })
}

test "names the file and the line of a mistake" with scenarios {
  with_tool(() => {
    write_file("short", "time,A,B,C,D\n0,1,2\n")
    write_file("latin", [0xb0, '\n'])
    expect run_command("mesh short -o out")
      == refusal("short:2: expected 5 cells, as in the header, not 3")
    expect run_command("log log -o out")
      == refusal("log:1: expected sensor,NAME,X,Y or triangle,NAME,NAME,NAME")
    expect run_command("latin log -o out") == refusal("latin: the text isn't UTF-8")
    expect run_command("mesh latin -o out")
      == refusal("latin:1: sensor A has no column after the time")
    expect run_command("mesh none -o out") == refusal("none: no such file or folder")
  })
}

test "refuses options that make no scale or no map" with scenarios {
  with_tool(() => {
    for options in ["--step 0.5", "--low 1 --high 63 --step 1 --warn 60.5"] {
      expect run_command("mesh log -o out {options}")
        == refusal("that's more than 64 bands, so use a larger --step")
    }

    for option in [
      "--step 0", "--low 81", "--size 0", "--size 8193", "--warn hot", "--warn 60.0001",
    ] {
      expect run_command("mesh log -o out {option}").exit_code == 2
    }

    expect saved_frames() == []
  })
}

test "the warning itself isn't hot, off the scale is hot and failed, and 0 or -99 is believed"
    with scenarios {
  with_tool(() => {
    expect run_on("time,A,B,C,D\n0,60,60,60,500\n1,25,9.9E37,25,\n2,-99,0,-99,\n")
      == CommandResult {
        stdout: summary_of(["1,0,0,0,0,0,A,60", "2,1,0,45,1,1,A,25", "3,2,0,0,0,0,B,0"]),
        stderr: "bandmap: ignoring columns that aren't in the mesh: D\n",
      }
  })
}

test "an overlap is refused only if a pixel's center is in it" with scenarios {
  with_tool(() => {
    write_file("mesh", "{triangle}sensor,D,4.8,4.8\nsensor,E,10,10\ntriangle,B,D,E")
    write_file("log", "time,A,B,C,D,E\n0,25,25,25,95,95\n")
    expect run_command("mesh log -o out --size 100")
      == refusal("mesh:7: this triangle overlaps the one on line 4")
    expect run_command("mesh log -o out --size 2")
      == CommandResult { stdout: summary_of(["1,0,1,0,2,0,D,95"]) }
  })
}

test "a row of commas is skipped in the mesh, but is a frame in the log" with scenarios {
  with_tool(() => {
    sensors = "sensor,A,0,0\r\nsensor,B,10,0\r\nsensor,C,0,10\r\n"
    write_file("mesh", ",,,\r\n{sensors},,,\r\ntriangle,A,B,C\r\n, ,\r\n")
    write_file("log", "time,A,B,C\n0,25,25,75\n,,,\n")
    expect run_command("mesh log -o out --size 10")
      == CommandResult { stdout: summary_of(["1,0,3,0,1,0,C,75", "2,,0,45,0,3,,"]) }
  })
}

// What a picture says

fn first_picture() -> Canvas {
  reader.decode(picture_in("out", 1) else panic("the run succeeded"))
}

test "the numbers in a caption read as themselves" with scenarios {
  with_tool(() => {
    expect run_on("time,A,B,C\n0123456789,69.5,69.5,69.5\n")
      == CommandResult { stdout: summary_of(["1,0123456789,45,0,3,0,A,69.5"]) }
    expect reader.caption_of(first_picture())
      == ["FRAME 1  TIME 0123456789", "45 PIXELS OVER 60°C  MAX 69.5°C"]
  })
}

test "each label of the legend is level with what it names" with scenarios {
  with_tool(() => {
    expect run_on("time,A,B,C\n0,30,62,100\n", "--low 40 --high 90 --step 25")
      == CommandResult { stdout: summary_of(["1,0,25,0,2,0,C,100"]) }
    expect reader.legend_of(first_picture(), 10) == [
      ("90", :edge(4, 3)),
      ("65", :edge(3, 2)),
      ("60 LIMIT", :edge(2, 1)),
      ("40", :edge(1, 0)),
      ("HOT", :ring),
      ("FAILED", :cross),
      ("UNKNOWN", :stripes),
    ]
  })
}

// Each character becomes one byte, so ° becomes B0, which isn't UTF-8.
fn latin_1(text: Str) -> List<u8> { text.char_list().map(letter => u8(Int(letter))) }

test "a byte that isn't UTF-8 costs only the reading that it's in" with scenarios {
  with_tool(() => {
    readings = "time,A,B,C,Ambient °C\n0°,25,25,75,20°\n1,25,95°,75,\n\"2,°\",\"°95\",25,75,\"°\"\n"
    expect run_on(latin_1(readings)) == CommandResult {
      stdout: summary_of([
        "1,0\u{fffd},3,0,1,0,C,75",
        "2,1,0,45,1,1,C,75",
        "3,\"2,\u{fffd}\",0,45,1,1,C,75",
      ]),
      stderr: "bandmap: ignoring columns that aren't in the mesh: Ambient \u{fffd}C\n",
    }
  })
}

fn utf_16(text: Str, is_big_endian: Bool) -> List<u8> {
  var bytes = List<u8>()
  for letter in text.chars {
    if is_big_endian { bytes.put_be16(u16(Int(letter))) } else { bytes.put_le16(u16(Int(letter))) }
  }

  bytes
}

test "a log in UTF-16 is refused" with scenarios {
  with_tool(() => {
    readings = ["time,A,B,C", "0,25,25,75", ""].join(each("\n", "\r\n"))
    is_big_endian = each(false, true)
    expect run_on(utf_16("\u{feff}{readings}", is_big_endian))
      == refusal("r.csv: the text isn't UTF-8")
    expect run_on(utf_16(readings, is_big_endian)).exit_code == 2
    expect saved_frames() == []
  })
}

test "a garbled header that only begins as UTF-16 does is read" with scenarios {
  with_tool(() => {
    expect run_on(latin_1("ÿþ\0me,A,B,C\n0,25,25,75\n"))
      == CommandResult { stdout: summary_of(["1,0,3,0,1,0,C,75"]) }
  })
}

type NotAscii = u8 where it >= 0x80

fn log_of_cells(rows: [List<List<u8>>], quote: Str) -> List<u8> {
  var bytes = List<u8>()
  for row in rows {
    for column, cell in row {
      bytes.extend(concat([quote, cell, quote, if column < row.size - 1 { "," } else { "\n" }]))
    }
  }

  bytes
}

test "in any cell, such a byte is a failed sensor, or else is read as U+FFFD" (
  byte: NotAscii,
  place: (u8, u8, u8),
  is_quoted: Bool,
) with scenarios {
  with_tool(() => {
    var rows = ["time,A,B,C,note", "0.5,25,61.25,95,vent", "1.0,9.9E37,inf,,"].map(line => {
      line.split(',').map(cell => copy cell.bytes)
    })

    (row, column) = (place.0 % 3, place.1 % 5)
    (cell, quote) = (copy rows[row][column], if is_quoted { `"` } else { "" })
    at = place.2 % (cell.size + 1)
    rows[row][column] = concat([cell[..at], [byte], cell[at..]])
    result = run_on(log_of_cells(rows, quote))

    is_reading = row > 0 and 1 <= column <= 3
    rows[row][column] = if is_reading {
      concat(["OPEN"])
    } else {
      concat([cell[..at], "\u{fffd}", cell[at..]])
    }

    expect result == run_on(log_of_cells(rows, quote), folder: "clean")
    expect [1, 2].all(number => picture_in("out", number) == picture_in("clean", number))

    // Only a sensor's name can't be done without.
    expect result.exit_code == if row == 0 and 1 <= column <= 3 { 2 } else { 0 }
  })
}

test "a dead sensor's code that's in range is believed, and a footer is a frame" with scenarios {
  with_tool(() => {
    readings = "time,A,B,C\n0,55,59,400\n1,400,9.9E37,-127\n2,OPEN,OPEN,-127\nMax,400,,400\n"
    expect run_on(readings, "--overview") == CommandResult {
      stdout: overview_of([
        "C,1,0,2,400,1,0,,,0,working",
        "A,2,1,2,400,2,1,3,2,1,working",
        "B,2,1,1,59,1,0,2,1,3,lost",
      ]),
    }
  })
}

// Logs that would lose heat or invent it

const second_header = "this is a second header, so split the log here"

test "a second header's channel numbers aren't temperatures" with scenarios {
  with_tool(() => {
    (mark, ending) = each(("", "\n"), ("\u{feff}", "\r\n"))
    header = "{mark}time,101,102,103"
    readings = "{header}{ending}0,25,25,25{ending}{header}{ending}1,25,25,25{ending}"
    expect_refusal(readings, "r.csv:3: {second_header}", pack: channels)
  })
}

test "a second header may have other columns, in another order" with scenarios {
  with_tool(() => {
    header = each("time,C,B,A", `Time (s),"C", B ,A`, "time,C,volts,B,A,A", "1,25,2time,C,B,A")
    readings = "time,A,B,C\n0,25,25,95\n{header}\n1,95,25,25\n{each("", "2,95\n")}"
    expect_refusal(readings, "r.csv:3: {second_header}")
  })
}

test "a row that only nearly has every name is a frame" with scenarios {
  with_tool(() => {
    readings = "\"time, s\n(rel)\",101,102,103\n0,101,102,103.0\n103,101,102,102\n"
      + "104,25,2\u{0}5,95\n105,2\0\0\0"
    expect run_on(readings, "--skip-missed", pack: channels) == CommandResult {
      stdout: summary_of([
        "1,0,45,0,3,0,103,103", "2,103,45,0,3,0,102,102", "3,104,0,45,1,1,103,95",
      ]),
      stderr: left_out(6),
    }
  })
}

test "so is a second header that lacks a sensor, and 1.#INF00 and > 1372 have only failed"
    with scenarios {
  with_tool(() => {
    readings = "time,101,102,103\n0,25,25,1.#INF00\ntime,101,102,104\n1,25,> 1372,25\n"
    expect run_on(readings, pack: channels) == CommandResult {
      stdout: summary_of(["1,0,0,45,0,1,101,25", "2,time,45,0,3,0,103,104", "3,1,0,45,0,1,101,25"]),
    }
  })
}

test "ignored columns count toward a second header, which is named before a lone CR"
    with scenarios {
  with_tool(() => {
    rows = "0,25,25,25,48,7,900\n1,25,25,103,101,102,9\r00,0\n2,\0\0\n"
    expect_refusal(
      "time,101,102,103,volts,amps,rpm\n{rows}",
      "r.csv:3: {second_header}",
      pack: channels,
    )
  })
}

test "a sensor that the logger calls over its range is hot as well as failed" with scenarios {
  with_tool(() => {
    hot = ["OVER", " +ovld ", `"1.#INF"`, ">1372", ">1372.5"]
    not_hot = ["-OVER", "OVERDUE", ">", "75 C", `"75,5"`]
    var readings = "time,A,B,C\n", expected: Text = summary.header
    for time, cell in hot[..] + not_hot[..] {
      readings.add("{time},25,25,{cell}\n")
      expected.add("{time + 1},{time},0,45,{Int(time < hot.size)},1,A,25\n")
    }

    expect run_on(readings) == CommandResult { stdout: expected }
  })
}
