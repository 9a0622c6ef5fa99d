// The table, the frames and the map of peaks that --overview gives.
import sim
import server/scenarios { CommandResult, read_file_bytes, run_command, write_file }
import ../ink
import ../main { with_tool }
import ../reader
import ./support {
  Few, Seen, expect_overview_of_runaway, five_sensors, left_out, overview_of, peaks_picture,
  picture_in, pictures, read_map, refusal, run_on, runaway, saved_frames,
}

test "an overview says where a runaway began, how it spread and what burned out" with scenarios {
  with_tool(() => expect_overview_of_runaway(runaway, "", ""))
}

test "sensors that were never hot go by their peaks, and then by the mesh's order" with scenarios {
  with_tool(() => {
    readings = """
      time,E,D,C,B,A
      0,-5,41.50,30,41.5,20
      1,-3.25,40,60,41.5,20
      2,-4,41.5,60.0,39,20

      """
    expect run_on(readings, "--overview", pack: five_sensors, size: 100) == CommandResult {
      stdout: overview_of([
        "C,,,0,60,2,1,,,0,working",
        "B,,,0,41.5,1,0,,,0,working",
        "D,,,0,41.5,1,0,,,0,working",
        "A,,,0,20,1,0,,,0,working",
        "E,,,0,-3.25,2,1,,,0,working",
      ]),
    }

    expect saved_frames() == [2]
    picture = peaks_picture()
    expect reader.caption_of(picture) == ["PEAKS OF 3 FRAMES", "0 PIXELS OVER 60°C  MAX 60°C"]
    expect read_map(picture) == Seen { bands: ["ABC", "BDC", "BED"] }
  })
}

test "a sensor may fail and work again, go off the scale, or never work" with scenarios {
  with_tool(() => {
    readings = """
      time,A,B,C,D,E
      0,25,,55,70,NaN
      1,61,,9.9E37,,30
      2,,,9.9E37,50,31
      3,90,-9999,OPEN,,32

      """
    expect run_on(readings, "--overview", pack: five_sensors, size: 100) == CommandResult {
      stdout: overview_of([
        "D,1,0,1,70,1,0,2,1,2,lost",
        "A,2,1,2,90,4,3,3,2,1,working",
        "C,2,1,2,55,1,0,2,1,3,lost",
        "E,,,0,32,4,3,1,0,1,working",
        "B,,,0,,,,1,0,4,lost",
      ]),
    }

    expect saved_frames() == [1, 2, 3, 4]
    picture = peaks_picture()
    expect reader.caption_of(picture) == ["PEAKS OF 4 FRAMES", "0 PIXELS OVER 60°C  MAX OFF SCALE"]
    expect read_map(picture) == Seen { rings: "ACD", crosses: "ABCDE" }
  })
}

test "an overview reads a damaged log as any run does, and writes names and times as they came"
    with scenarios {
  with_tool(() => {
    pack =
      "sensor,A,0,0\nsensor,\"B,1\",10,0\nsensor,C,0,10\nsensor,Lid,10,10\ntriangle,A,\"B,1\",C"
    lines = [
      `time,A,"B,1",C,Lid,volts`,
      `"0,5",45,44,20,45.0004,900`,
      "",
      `,46,47,2"0,30,900`,
      "12:00:01,46,OPEN,21,30,900",
      "3,999,20,20,20,9",
    ]

    expect run_on(lines.join("\r\n"), "--overview --warn 45", pack, size: 100) == CommandResult {
      stdout: overview_of([
        `Lid,1,"0,5",1,45.001,1,"0,5",,,0,working`,
        `"B,1",2,,1,47,2,,3,12:00:01,1,burned_out`,
        "A,2,,2,46,2,,,,0,working",
        "C,,,0,21,3,12:00:01,2,,1,working",
      ]),
      stderr: left_out(6) + "bandmap: ignoring columns that aren't in the mesh: volts\n",
    }

    expect saved_frames() == [1, 2, 3]
    expect reader.caption_of(peaks_picture())
      == ["PEAKS OF 3 FRAMES", "0 PIXELS OVER 45°C  MAX 47°C"]
  })
}

test "a map of peaks counts the frames that aren't drawn, and may have no maximum" with scenarios {
  with_tool(() => {
    expect run_on("time,A,B,C\n" + "0,,,\n".repeat(1000), "--overview").exit_code == 0
    expect saved_frames() == [1]
    expect reader.caption_of(peaks_picture())
      == ["PEAKS OF 1,000 FRAMES", "0 PIXELS OVER 60°C  MAX UNKNOWN"]
  })
}

test "an overview of a log with a mistake writes nothing" with scenarios {
  with_tool(() => {
    expect run_on("time,A,B,C\n0,25,25,75\n1,25,25\n2,25,25,25\n", "--overview", size: 800)
      == refusal("r.csv:3: expected 4 cells, as in the header, not 3")
    expect saved_frames() == [] and read_file_bytes("out/frame-peaks.png") is none
  })
}

fn is_striped(color: u8) -> Bool { color == ink.light_stripe or color == ink.dark_stripe }

// Most of the readings work, so that the map of peaks often has bands.
fn any_log(count: Int) -> Text {
  var text = "time,A,B,C,D,E\n"
  for row in 0..count {
    cells = List.filled_by(5, _ => {
      if Sim.below(15) == 0 { "{sim.one_of(["OPEN", "9.9E37"])}" } else { "{15 + Sim.below(56)}" }
    })

    text.add("{row},{cells.join(",")}\n")
  }

  text
}

test "an overview's frames are an ordinary run's, and its map of peaks hides the heat of none" (
  count: Few,
) with scenarios {
  set_time_limit(120s)
  with_tool(() => {
    expect run_on(any_log(count), "--overview", pack: five_sensors, size: 100).exit_code == 0
    expect run_command("m.csv r.csv -o all --size 100").exit_code == 0
    expect saved_frames().all(number => picture_in("out", number) == picture_in("all", number))

    peaks = peaks_picture()
    ringed = read_map(peaks).rings
    for number in 1..=count {
      frame = reader.decode(picture_in("all", number) else panic("the run succeeded"))
      expect read_map(frame).rings.bytes.all(name => ringed.bytes.has(name))
      for y in 69..119 {
        for x in 16..116 {
          (peak, color) = (peaks.row(y)[x], frame.row(y)[x])
          if ink.is_band(peak) {
            expect not is_striped(color) and not (ink.is_band(color) and color / 2 > peak / 2)
          }
        }
      }
    }
  })
}

test "whenever the log changes, an overview is all of one version, or else ends with 3"
    with scenarios {
  set_time_limit(120s)
  with_tool(() => {
    (option, first, named) = each(
      ("", "25,25,25,25", ""),
      (
        "--skip-missed",
        "??,??,??,??",
        "bandmap: log:2: no sensor works in this row, so it's left out\n",
      ),
    )

    command = "mesh log -o out --size 2 --replace --overview {option}"
    before = "time,A,B,C,D\n0,{first}\n1,25,75,25,25\n2,25,25,25,25\n"
    after = "time,A,B,C,D\n5,25,25,25,25\n6,35,35,65,35\n7,95,25,25,??\n"
    outcomes = [before, after].map(version => {
      write_file("log", version)
      (run_command(command), pictures())
    })

    var stopped = 0, operation = 0
    loop {
      operation += 1
      write_file("log", before)
      (result, changed) = sim.pause_at_file_operation(
        operation,
        1m,
        () => run_command(command),
        _ => write_file("log", after),
      )
      if changed is none { break }
      if outcomes.has((result, pictures())) { continue }
      expect result == CommandResult {
        exit_code: 3,
        stderr: "{named}bandmap: the frames are incomplete: log: it has changed since it was read\n",
      }

      stopped += 1
    }

    expect stopped > 0
  })
}
