// Which rows --skip-missed leaves out, and what becomes of the rest.
import sim
import server/scenarios { CommandResult, read_file, read_file_bytes, write_file }
import ../main { with_tool }
import ../reader
import ./support {
  Few, expect_overview_of_runaway, five_sensors, left_out, missed, no_frame, overview_of,
  peaks_picture, picture_in, read_map, refusal, run_on, runaway, saved_frames, summary_of, triangle,
}

const one_missed = "time,A,B,C\n0,25,25,25\n1,,,\n2,25,25,75\n"

test "a missed scan is left out and named, and the later frames close up" with scenarios {
  with_tool(() => {
    expect run_on(one_missed, "--skip-missed") == CommandResult {
      stdout: summary_of(["1,0,0,0,0,0,A,25", "2,2,3,0,1,0,C,75"]),
      stderr: missed([3]),
    }

    expect saved_frames() == [1, 2]
  })
}

test "without the option, a missed scan is a frame" with scenarios {
  with_tool(() => {
    expect run_on(one_missed) == CommandResult {
      stdout: summary_of(["1,0,0,0,0,0,A,25", "2,1,0,45,0,3,,", "3,2,3,0,1,0,C,75"]),
    }
  })
}

test "an overview doesn't count missed scans, so its map of peaks has bands" with scenarios {
  with_tool(() => {
    readings =
      runaway.replace("\n10,", "\n5,,,,,\n10,").replace("\n40,", "\n35,NaN,NaN,NaN,NaN,NaN\n40,")
    expect_overview_of_runaway(readings, "--skip-missed", missed([3, 7]))
  })
}

test "a scan is missed however its sensors failed, and whatever its other cells hold"
    with scenarios {
  with_tool(() => {
    lines = [
      "time,volts,C,B,A",
      "0,48.1,OPEN,-9999,NaN",
      "1,48.1,25,95,25",
      "",
      ",,,,",
      `"2,5",48,"",2"5, `,
      `3,47.9,"75",25,25`,
      "4,47",
    ]

    expect run_on(lines.join("\r\n"), "--skip-missed") == CommandResult {
      stdout: summary_of(["1,1,10,0,1,0,B,95", "2,3,3,0,1,0,C,75"]),
      stderr: left_out(8)
        + missed([2, 5, 6])
        + "bandmap: ignoring columns that aren't in the mesh: volts\n",
    }
  })
}

test "one working sensor keeps its row, even if it's in no triangle" with scenarios {
  with_tool(() => {
    readings = "time,A,B,C,Lid\n0,,,,0\n1,,,,\n2,OPEN,OPEN,61,OPEN\n3,-273.15,,,\n4,-273.151,,,\n"
    expect run_on(readings, "--skip-missed", pack: "{triangle}sensor,Lid,10,10\n")
      == CommandResult {
        stdout: summary_of(["1,0,0,45,0,3,Lid,0", "2,2,0,45,1,3,C,61", "3,3,0,45,0,3,A,-273.15"]),
        stderr: missed([3, 6]),
      }
  })
}

test "a sensor that's off the scale keeps its row, and its ring" with scenarios {
  with_tool(() => {
    reading = each("9.9E37", "inf", "10000.001", `"9.9E37"`, "OVER", `" +ovld "`, ">1372")
    readings = "time,A,B,C,D,E\n0,25,25,25,25,25\n1,,,,,\n2,,OPEN,,{reading},\n"
    result = run_on(readings, "--skip-missed --overview", pack: five_sensors, size: 100)
    expect result.stdout.lines()[1] == "D,2,2,1,25,1,0,2,2,1,lost" and result.stderr == missed([3])
    expect read_map(peaks_picture()).rings == "D"

    expect run_on(readings, "--skip-missed --replace", pack: five_sensors, size: 100).stderr
      == missed([3])
    expect read_map(reader.decode(picture_in("out", 2) else panic("it's kept"))).rings == "D"
  })
}

test "such a sensor keeps its row from being a missed scan" with scenarios {
  with_tool(() => {
    readings = "time,A,B,C\n0,25,30,75\n1,-OVER,,OPEN\n2,,,+OVER\n3,,9.9E37,\n4,26,31,OPEN\n"
    expect run_on(readings, "--skip-missed --overview") == CommandResult {
      stdout: overview_of([
        "C,1,0,2,75,1,0,2,2,3,burned_out",
        "B,3,3,1,31,4,4,2,2,2,working",
        "A,,,0,26,4,4,2,2,2,working",
      ]),
      stderr: missed([3]),
    }
  })
}

test "if every scan was missed, nothing is written or removed" with scenarios {
  with_tool(() => {
    write_file("out/frame-000001.png", "an earlier run's")
    options = "--replace {each("", "--overview")}"
    expect run_on("time,A,B,C\n0,,,\n1,OPEN,OPEN,OPEN\n", "--skip-missed {options}")
      == CommandResult { exit_code: 2, stderr: missed([2, 3]) + no_frame }
    expect saved_frames() == [1] and read_file("out/frame-000001.png") == "an earlier run's"
    expect read_file_bytes("out/frame-peaks.png") is none
  })
}

test "an empty row with the wrong number of cells still gets the log refused" with scenarios {
  with_tool(() => {
    (row, width) = each(("1,,", 3), ("1,,,,", 5), ("1", 1))
    expect run_on("time,A,B,C\n0,25,25,25\n{row}\n2,25,25,75\n", "--skip-missed")
      == refusal("r.csv:3: expected 4 cells, as in the header, not {width}")
    expect saved_frames() == []
  })
}

test "a sensor's ending goes by the last frame that's kept" with scenarios {
  with_tool(() => {
    readings = "time,A,B,C\n0,25,30,40\n1,,,\n2,26,,45\n3,27,OPEN,50\n4,,,\n5,,,\n"
    expect run_on(readings, "--skip-missed --overview") == CommandResult {
      stdout: overview_of([
        "C,,,0,50,3,3,,,0,working",
        "B,,,0,30,1,0,2,2,2,lost",
        "A,,,0,27,3,3,,,0,working",
      ]),
      stderr: missed([3, 6, 7]),
    }
  })
}

// Rows of five sensors, with an ignored column among them, and whether each is a missed scan. The
// others may have only one sensor that works. They come in runs, which may fill a batch.
fn any_scans(count: Int) -> List<(Text, Bool)> {
  var is_missed = Sim.below(2) == 0
  List.filled_by(count, row => {
    if Sim.below(3) == 0 { is_missed = not is_missed }
    var cells = List.filled_by(5, _ => "{sim.one_of(["", "OPEN", "NaN", "-9999", `"6,5"`])}")
    for _ in 0..(if is_missed { 0 } else { sim.one_of([1, 20]) }) {
      cells[Sim.below(5)] = "{15 + Sim.below(56)}"
    }

    cells.insert(2, "{"0".repeat(Sim.below(200))}48.1")
    ("{row},{cells.join(",")}\n", is_missed)
  })
}

test "a run gives just what it gives for a log that never had the missed scans" (
  count: Few,
  is_overview: Bool,
) with scenarios {
  with_tool(() => {
    (header, scans) = ("time,A,B,,C,D,E\n", any_scans(2 * count))
    options = if is_overview { "--overview" } else { "" }
    result = run_on(
      header + scans.map(scan => scan.0).join(""),
      "--skip-missed {options}",
      pack: five_sensors,
    )
    kept = header + scans.filter(scan => not scan.1).map(scan => scan.0).join("")
    without = run_on(kept, options, pack: five_sensors, folder: "without")

    lines = List.filled_by(scans.size, row => row + 2).filter(line => scans[line - 2].1)
    expect result == CommandResult { ..without, stderr: missed(lines) + without.stderr }
    expect result.exit_code == if lines.size == scans.size { 2 } else { 0 }
    for number in 1..=scans.size {
      expect picture_in("out", number) == picture_in("without", number)
    }

    expect read_file_bytes("out/frame-peaks.png") == read_file_bytes("without/frame-peaks.png")
  })
}
