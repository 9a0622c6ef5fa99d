// These tests run the real main on a simulated machine. The larger subjects each have a file in
// command_tests/.
import server/scenarios { CommandResult, read_file_bytes, run_command, write_file }
import ./canvas { Canvas }
import ./command_tests/support { picture_in, refusal, run_on, saved_frames, summary_of, triangle }
import ./log/frames
import ./reader
import ./survey { Survey }

const square = """
  sensor,A,0,0
  sensor,B,10,0
  sensor,C,10,10
  sensor,D,0,10
  triangle,A,B,C
  triangle,A,C,D
  """

const log = """
  time,A,B,C,D
  0.0,25,25,25,25
  0.5,50,70,70,50
  1.0,61,NaN,61,61.5
  1.5,,,,

  """

// Runs a scene on a machine that has the files "mesh" and "log".
pub fn with_tool(scene: fn()) {
  scenarios.run(main, autostart: false, files: [("mesh", square), ("log", log)], scene)
}

// The summary and the options

test "prints a row for each frame" with scenarios {
  with_tool(() => {
    expect run_command("mesh log -o out --size 10") == CommandResult {
      stdout: """
        frame,time,hot_pixels,unknown_pixels,hot_sensors,failed_sensors,hottest_sensor,hottest
        1,0.0,0,0,0,0,A,25
        2,0.5,50,0,2,0,B,70
        3,1.0,45,55,3,1,D,61.5
        4,1.5,0,100,0,4,,

        """,
    }
  })
}

test "pixels and sensors are counted against the warning that was asked for" with scenarios {
  with_tool(() => {
    write_file("log", "time,A,B,C,D\n0,-20,80,80,-20\n")
    (warning, counts) = each(("-20.001", "100,0,4"), ("10", "70,0,2"), ("80", "0,0,0"))
    result = run_command("mesh log -o out --size 10 --warn {warning}")
    expect result.stdout.lines()[1] == "1,0,{counts},0,B,80"
  })
}

test "the bands are the ones that were asked for" with scenarios {
  with_tool(() => {
    expect run_command("mesh log -o out --size 4 --low -10 --high 45 --step 20 --warn 33").exit_code
      == 0
    picture = read_file_bytes("out/frame-000001.png") else panic("the run succeeded")
    bands = Scale.stepped(-10, 45, 20, 33) else panic("that's six bands")
    drawn = Page(Plan(mesh.parse(square), 4), bands)
    frame = frames.Frame { time: "0.0", readings: List.filled(4, i32(25_000)) }
    var painter = page.Painter(drawn)
    _ = painter.draw(drawn, 1, frame, Survey.of(frame.readings, 33))
    expect picture == painter.png_file()
  })
}

test "refuses options that make no scale or no map" with scenarios {
  with_tool(() => {
    for options in ["--step 0.5", "--low 1 --high 63 --step 1 --warn 60.5"] {
      expect run_command("mesh log -o out {options}")
        == refusal("that's more than 64 bands, so use a larger --step")
    }

    for option in [
      "--step 0", "--low 81", "--size 0", "--size 8193", "--warn hot", "--warn 60.0001",
    ] {
      expect run_command("mesh log -o out {option}").exit_code == 2
    }

    expect saved_frames() == []
  })
}

// The input files

test "says which columns it ignores" with scenarios {
  with_tool(() => {
    write_file("log", "time,A,B,C,D,E,amps\n0,1,2,3,4,5,6\n")
    result = run_command("mesh log -o out --size 10")
    expect result.exit_code == 0
    expect result.stderr == "bandmap: ignoring columns that aren't in the mesh: E, amps\n"
  })
}

test "names the file and the line of a mistake" with scenarios {
  with_tool(() => {
    write_file("short", "time,A,B,C,D\n0,1,2\n")
    write_file("latin", [0xb0, '\n'])
    expect run_command("mesh short -o out")
      == refusal("short:2: expected 5 cells, as in the header, not 3")
    expect run_command("log log -o out")
      == refusal("log:1: expected sensor,NAME,X,Y or triangle,NAME,NAME,NAME")
    expect run_command("latin log -o out") == refusal("latin: the text isn't UTF-8")
    expect run_command("mesh latin -o out")
      == refusal("latin:1: sensor A has no column after the time")
    expect run_command("mesh none -o out") == refusal("none: no such file or folder")
  })
}

test "an overlap is refused only if a pixel's center is in it" with scenarios {
  with_tool(() => {
    write_file("mesh", "{triangle}sensor,D,4.8,4.8\nsensor,E,10,10\ntriangle,B,D,E")
    write_file("log", "time,A,B,C,D,E\n0,25,25,25,95,95\n")
    expect run_command("mesh log -o out --size 100")
      == refusal("mesh:7: this triangle overlaps the one on line 4")
    expect run_command("mesh log -o out --size 2")
      == CommandResult { stdout: summary_of(["1,0,1,0,2,0,D,95"]) }
  })
}

test "a row of commas is skipped in the mesh, but is a frame in the log" with scenarios {
  with_tool(() => {
    sensors = "sensor,A,0,0\r\nsensor,B,10,0\r\nsensor,C,0,10\r\n"
    write_file("mesh", ",,,\r\n{sensors},,,\r\ntriangle,A,B,C\r\n, ,\r\n")
    write_file("log", "time,A,B,C\n0,25,25,75\n,,,\n")
    expect run_command("mesh log -o out --size 10")
      == CommandResult { stdout: summary_of(["1,0,3,0,1,0,C,75", "2,,0,45,0,3,,"]) }
  })
}

// What a picture says

fn first_picture() -> Canvas {
  reader.decode(picture_in("out", 1) else panic("the run succeeded"))
}

test "the numbers in a caption read as themselves" with scenarios {
  with_tool(() => {
    expect run_on("time,A,B,C\n0123456789,69.5,69.5,69.5\n")
      == CommandResult { stdout: summary_of(["1,0123456789,45,0,3,0,A,69.5"]) }
    expect reader.caption_of(first_picture())
      == ["FRAME 1  TIME 0123456789", "45 PIXELS OVER 60°C  MAX 69.5°C"]
  })
}

test "each label of the legend is level with what it names" with scenarios {
  with_tool(() => {
    expect run_on("time,A,B,C\n0,30,62,100\n", "--low 40 --high 90 --step 25")
      == CommandResult { stdout: summary_of(["1,0,25,0,2,0,C,100"]) }
    expect reader.legend_of(first_picture(), 10) == [
      ("90", :edge(4, 3)),
      ("65", :edge(3, 2)),
      ("60 LIMIT", :edge(2, 1)),
      ("40", :edge(1, 0)),
      ("HOT", :ring),
      ("FAILED", :cross),
      ("UNKNOWN", :stripes),
    ]
  })
}
