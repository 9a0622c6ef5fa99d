// Logs that aren't UTF-8, in whole or in part.
import server/scenarios { CommandResult }
import ../main { with_tool }
import ./support { picture_in, refusal, run_on, saved_frames, summary_of }

// Each character becomes one byte, so ° becomes B0, which isn't UTF-8.
fn latin_1(text: Str) -> List<u8> { text.char_list().map(letter => u8(Int(letter))) }

test "a byte that isn't UTF-8 costs only the reading that it's in" with scenarios {
  with_tool(() => {
    readings = "time,A,B,C,Ambient °C\n0°,25,25,75,20°\n1,25,95°,75,\n\"2,°\",\"°95\",25,75,\"°\"\n"
    expect run_on(latin_1(readings)) == CommandResult {
      stdout: summary_of([
        "1,0\u{fffd},3,0,1,0,C,75",
        "2,1,0,45,1,1,C,75",
        "3,\"2,\u{fffd}\",0,45,1,1,C,75",
      ]),
      stderr: "bandmap: ignoring columns that aren't in the mesh: Ambient \u{fffd}C\n",
    }
  })
}

type NotAscii = u8 where it >= 0x80

fn log_of_cells(rows: [List<List<u8>>], quote: Str) -> List<u8> {
  var bytes = List<u8>()
  for row in rows {
    for column, cell in row {
      bytes.extend(concat([quote, cell, quote, if column < row.size - 1 { "," } else { "\n" }]))
    }
  }

  bytes
}

test "in any cell, such a byte is a failed sensor, or else is read as U+FFFD" (
  byte: NotAscii,
  place: (u8, u8, u8),
  is_quoted: Bool,
) with scenarios {
  with_tool(() => {
    var rows = ["time,A,B,C,note", "0.5,25,61.25,95,vent", "1.0,9.9E37,inf,,"].map(line => {
      line.split(',').map(cell => copy cell.bytes)
    })

    (row, column) = (place.0 % 3, place.1 % 5)
    (cell, quote) = (copy rows[row][column], if is_quoted { `"` } else { "" })
    at = place.2 % (cell.size + 1)
    rows[row][column] = concat([cell[..at], [byte], cell[at..]])
    result = run_on(log_of_cells(rows, quote))

    is_reading = row > 0 and 1 <= column <= 3
    rows[row][column] = if is_reading {
      concat(["OPEN"])
    } else {
      concat([cell[..at], "\u{fffd}", cell[at..]])
    }

    expect result == run_on(log_of_cells(rows, quote), folder: "clean")
    expect [1, 2].all(number => picture_in("out", number) == picture_in("clean", number))

    // Only a sensor's name can't be done without.
    expect result.exit_code == if row == 0 and 1 <= column <= 3 { 2 } else { 0 }
  })
}

fn utf_16(text: Str, is_big_endian: Bool) -> List<u8> {
  var bytes = List<u8>()
  for letter in text.chars {
    if is_big_endian { bytes.put_be16(u16(Int(letter))) } else { bytes.put_le16(u16(Int(letter))) }
  }

  bytes
}

test "a log in UTF-16 is refused" with scenarios {
  with_tool(() => {
    readings = ["time,A,B,C", "0,25,25,75", ""].join(each("\n", "\r\n"))
    is_big_endian = each(false, true)
    expect run_on(utf_16("\u{feff}{readings}", is_big_endian))
      == refusal("r.csv: the text isn't UTF-8")
    expect run_on(utf_16(readings, is_big_endian)).exit_code == 2
    expect saved_frames() == []
  })
}

test "a garbled header that only begins as UTF-16 does is read" with scenarios {
  with_tool(() => {
    expect run_on(latin_1("ÿþ\0me,A,B,C\n0,25,25,75\n"))
      == CommandResult { stdout: summary_of(["1,0,3,0,1,0,C,75"]) }
  })
}
