// Logs that were cut short, garbled or zeroed.
import sim
import server/scenarios { CommandResult, write_file }
import ../main { with_tool }
import ./support {
  Few, expect_refusal, left_out, no_frame, picture_in, refusal, run_on, saved_frames, summary_of,
}

const log_cells = ["25", "75", "61.25", "100.5", "", "OPEN", "é", `"95"`, `"6,5"`, `"a ""b"""`]

// The lines of a log, with their line breaks. Each row's time is its line number.
fn any_lines(count: Int) -> List<List<u8>> {
  ending = sim.one_of(["\n", "\r\n"])
  List.filled_by(1 + count, index => {
    if index == 0 { return concat(["time,A,B,C", ending]) }
    if index > 1 and Sim.below(8) == 0 { return concat([ending]) }
    concat(["{index + 1}", List.filled_by(3, _ => ",{sim.one_of(log_cells)}").join(""), ending])
  })
}

// Cut short

test "a last line with no line break is left out, whatever it holds" with scenarios {
  with_tool(() => {
    last = each("1,25,25,7", "1,25,25,75", "1,25,25,75\r", "1,25", " ", "\r")
    expect run_on("time,A,B,C\n0,25,25,75\n{last}")
      == CommandResult { stdout: summary_of(["1,0,3,0,1,0,C,75"]), stderr: left_out(3) }
    expect saved_frames() == [1]
  })
}

test "the line that's left out is named by its number, which counts blank lines" with scenarios {
  with_tool(() => {
    expect run_on("time,A,B,C\r\n0,25,25,25\r\n1,25,95,25\r\n\r\n2,\"2\0\0\0") == CommandResult {
      stdout: summary_of(["1,0,0,0,0,0,A,25", "2,1,10,0,1,0,B,95"]),
      stderr: left_out(5),
    }
  })
}

test "if that leaves no frame, nothing is written" with scenarios {
  with_tool(() => {
    (readings, line) = each(("time,A,B,C\n0,25,25,75", 2), ("time,A,B,C", 1))
    expect run_on(readings) == CommandResult { exit_code: 2, stderr: left_out(line) + no_frame }
    expect saved_frames() == []
  })
}

test "wherever a log is cut, its whole rows are drawn as before, and the rest is named" (
  count: Few,
  lost: u8,
) with scenarios {
  with_tool(() => {
    readings = any_lines(count).flatten()
    whole = run_on(readings, folder: "whole")
    kept = readings[..readings.size - lost % readings.size]
    result = run_on(kept, folder: "cut")

    lines = kept.split('\n').list()
    frames = max(lines[..lines.size - 1].count(line => not line.trim().is_empty()) - 1, 0)
    named = if kept.ends_with("\n") { "" } else { left_out(lines.size) }
    expect result
      == if frames == 0 {
        CommandResult { exit_code: 2, stderr: named + no_frame }
      } else {
        CommandResult { stdout: whole.stdout.lines()[..=frames].join("\n") + "\n", stderr: named }
      }

    for number in 1..=count {
      expect picture_in("cut", number)
        == if number <= frames { picture_in("whole", number) } else { none }
    }
  })
}

test "the logger may finish its last line at any moment of a run" with scenarios {
  with_tool(() => {
    begun = "{each("time", "\"time\n(s)\"")},A,B,C\n0,25,25,25\n1,25,25,7"
    (cut, whole) = (run_on(begun, folder: "cut"), run_on("{begun}5\n", folder: "whole"))
    operation = each(1..=80)
    (result, finished) = sim.pause_at_file_operation(
      operation,
      1m,
      () => run_on(begun),
      _ => write_file("r.csv", "{begun}5\n"),
    )

    if operation == 80 { expect finished is none }  // So no operation was left out.
    expect cut.stdout == summary_of(["1,0,0,0,0,0,A,25"])
    expect result == cut or result == whole
  })
}

// Stray quotes and other bytes

test "stray quotes hide no row" with scenarios {
  with_tool(() => {
    rows = ["1,0,0,0,0,0,A,25", "2,1,0,45,0,1,A,25", "3,2,10,0,1,0,B,95", "4,3,0,45,0,1,A,25"]
    begun = "time,A,B,C\n0,25,25,25\n1,25,\"25,25\n2,25,95,25\n"
    expect run_on("{begun}3,25,25\",25\n") == CommandResult { stdout: summary_of(rows) }
    expect run_on(begun, folder: "one") == CommandResult { stdout: summary_of(rows[..3]) }
  })
}

test "a cell is quoted only if its quote is closed where the cell ends" with scenarios {
  with_tool(() => {
    readings = """
      "time
      (s)",A,B,C,note
      "0,5","95",2"5,25,"a, ""b\"""
      1,"25,"95",25,6" probe
      "2,25,25,"75","

      """
    expect run_on(readings) == CommandResult {
      stdout: summary_of([`1,"0,5",0,45,1,1,A,95`, "2,1,0,45,1,1,B,95", `3,"""2",3,0,1,0,C,75`]),
      stderr: "bandmap: ignoring columns that aren't in the mesh: note\n",
    }
  })
}

test "a note that runs over two lines is refused" with scenarios {
  with_tool(() => {
    expect run_on("time,A,B,C,note\n0,25,25,25,\"vent\nopened\"\n1,25,25,75,\n")
      == refusal("r.csv:3: expected 5 cells, as in the header, not 1")
    expect saved_frames() == []
  })
}

const open_quote = "a quote may be open, since a cell of the header has a comma after a line break"

test "a stray quote in the header gets the log refused at the header's first line" with scenarios {
  with_tool(() => {
    (readings, line) = each(
      ("time,A,B,C,\"note\n0,25,25,95,1\n1,25,25,25,2\"\n2,25,25,25,3\n", 1),
      ("\u{feff}\r\n\n\"time\n(s)\",A,B,C,\"\n0,25,25,95,\"\n1,25,25,25,\n", 3),
      ("\u{feff}\"time\n\"\"t\"\", in s\",A,B,C\n0,25,25,25\n", 1),
      ("time,A,B,\"C\n0,25,25,95\"\n1,25,25,25\n", 1),
      ("time,A,B,C,\"note\n0,25,25,95,\"vent\"\n1,25,25,25,\n", 1),
      ("time,A,B,C,\"note\n0,25,25,\0\0,1\"\n1,25,25,25,2\n", 1),
    )
    expect_refusal(readings, "r.csv:{line}: {open_quote}")
  })
}

test "one that's never closed is refused as that, at the line where it opens" with scenarios {
  with_tool(() => {
    readings = "\ntime,A,B,C,\"note\n0,25,25,95,1\n1,25,25,25,2\n"
    expect_refusal(readings, "r.csv:2: a quote isn't closed")
  })
}

// The summary's rows, without their frames' numbers.
fn rows_of(result: CommandResult) -> List<Text> {
  result.stdout.lines()[1..].map(row => copy row[row.find_or_end(',')..])
}

table Stray | byte: u8 {
  quote     | '"'
  comma     | ','
  cr        | '\r'
  lf        | '\n'
  nul       | 0
  degree    | 0xb0
  lead_byte | 0xe2
}

// A byte that's added to a row. Half of them are quotes, and half come just before a comma or just
// after one, since that's where a quote opens or closes a cell.
data Garble { row: u8, at: u8, stray: Stray, is_quote: Bool, is_beside_comma: Bool }

fn Garble.apply(self, edit lines: [List<u8>]) {
  edit line = lines[1 + @row % (lines.size - 1)]
  var at = @at % line.size
  if @is_beside_comma and line[at..].find(',') is some(comma) { at += comma + Int(@at % 2) }
  line.insert(at, if @is_quote { '"' } else { @stray.byte })
}

test "however a log is garbled, each line is one frame, as it is alone, or else is refused" (
  count: Few,
  garbles: [Garble?; 4],
) with scenarios {
  with_tool(() => {
    var lines = any_lines(count)
    for garble in garbles {
      if garble is some(chosen) { chosen.apply(edit lines) }
    }

    readings = lines.flatten()
    result = run_on(readings)
    var rows = List<Text>()
    for index, line in readings.split('\n').list() {
      if index == 0 or line == "".bytes or line == "\r".bytes { continue }
      alone = run_on(concat([lines[0], "\n".repeat(index - 1), line, "\n"]), folder: "line{index}")
      if alone.exit_code != 0 {
        expect result == alone and result.stderr.starts_with("bandmap: r.csv:{index + 1}: ")
        return
      }

      expect rows_of(alone).size == 1
      rows.extend(rows_of(alone))
    }

    expect result.exit_code == 0 and result.stderr == "" and rows_of(result) == rows
  })
}

// Zero bytes

const zero_bytes = "this line has zero bytes, so rows may have been lost"

test "rows that a power cut has zeroed get the log refused" with scenarios {
  with_tool(() => {
    readings = "time,A,B,C\n0,25,25,25\n" + "\0".repeat(22) + "3,25,25,25\n"
    expect_refusal(readings, "r.csv:3: {zero_bytes}")
  })
}

test "so do two zero bytes in the header, a time or an ignored cell" with scenarios {
  with_tool(() => {
    (readings, line) = each(
      ("ti\0\0,A,B,C\n0,25,25,25\n", 1),
      ("\n\"time\n(s)\",A,\0\0C\n0,25,25,25\n", 3),
      ("time,A,B,C\n\0\0,,,\n1,25\n", 2),
      ("time,A,B,C,note\n0,25,25,25,\"a\0\0\"\n", 2),
      ("time,A,B,C\n0,25,25,25\n\0\0time,A,B,C\n", 3),
    )
    expect_refusal(readings, "r.csv:{line}: {zero_bytes}")
  })
}
