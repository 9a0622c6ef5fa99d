// Logs that were joined, and rows that only look as if they were.
import server/scenarios { CommandResult }
import ../main { with_tool }
import ./support { channels, expect_refusal, left_out, run_on, summary_of }

const second_header = "this is a second header, so split the log here"

test "a second header's channel numbers aren't temperatures" with scenarios {
  with_tool(() => {
    (mark, ending) = each(("", "\n"), ("\u{feff}", "\r\n"))
    header = "{mark}time,101,102,103"
    readings = "{header}{ending}0,25,25,25{ending}{header}{ending}1,25,25,25{ending}"
    expect_refusal(readings, "r.csv:3: {second_header}", pack: channels)
  })
}

test "a second header may have other columns, in another order" with scenarios {
  with_tool(() => {
    header = each("time,C,B,A", `Time (s),"C", B ,A`, "time,C,volts,B,A,A", "1,25,2time,C,B,A")
    readings = "time,A,B,C\n0,25,25,95\n{header}\n1,95,25,25\n{each("", "2,95\n")}"
    expect_refusal(readings, "r.csv:3: {second_header}")
  })
}

test "ignored columns count toward a second header, which is named before a lone CR"
    with scenarios {
  with_tool(() => {
    rows = "0,25,25,25,48,7,900\n1,25,25,103,101,102,9\r00,0\n2,\0\0\n"
    expect_refusal(
      "time,101,102,103,volts,amps,rpm\n{rows}",
      "r.csv:3: {second_header}",
      pack: channels,
    )
  })
}

test "a row that only nearly has every name is a frame" with scenarios {
  with_tool(() => {
    readings = "\"time, s\n(rel)\",101,102,103\n0,101,102,103.0\n103,101,102,102\n"
      + "104,25,2\u{0}5,95\n105,2\0\0\0"
    expect run_on(readings, "--skip-missed", pack: channels) == CommandResult {
      stdout: summary_of([
        "1,0,45,0,3,0,103,103", "2,103,45,0,3,0,102,102", "3,104,0,45,1,1,103,95",
      ]),
      stderr: left_out(6),
    }
  })
}

test "so is a second header that lacks a sensor, and 1.#INF00 and > 1372 have only failed"
    with scenarios {
  with_tool(() => {
    readings = "time,101,102,103\n0,25,25,1.#INF00\ntime,101,102,104\n1,25,> 1372,25\n"
    expect run_on(readings, pack: channels) == CommandResult {
      stdout: summary_of(["1,0,0,45,0,1,101,25", "2,time,45,0,3,0,103,104", "3,1,0,45,0,1,101,25"]),
    }
  })
}
