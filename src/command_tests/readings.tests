// Which cells are working readings, which have failed, and which are hot.
import server/scenarios { CommandResult, run_command, write_file }
import ../main { with_tool }
import ../summary
import ./support { overview_of, run_on, summary_of }

test "negative numbers, exponents and the ends of the range are read in both files" with scenarios {
  with_tool(() => {
    sensors = "sensor, A, -5, -5\nsensor,B,5e0,-5\nsensor,C,5,5\nsensor,D,-5,5\n"
    write_file("mesh", "# lid, 12\" wide\n{sensors}triangle,A,B,C\ntriangle,A,D,C")
    readings = """
      time,D,C,B,A
      0,-10,-10,-10,-10
      1,-10,-9.9999,-10,-10
      2,-20,+2.0E+01,20,-20
      3,-20,-20,-273.151,10000

      """
    write_file("log", readings)
    expect run_command("mesh log -o out --size 10 --warn -10") == CommandResult {
      stdout: summary_of([
        "1,0,0,0,0,0,A,-10",
        "2,1,100,0,1,0,C,-9.999",
        "3,2,70,0,2,0,B,20",
        "4,3,45,55,1,1,A,10000",
      ]),
    }
  })
}

test "the warning itself isn't hot, off the scale is hot and failed, and 0 or -99 is believed"
    with scenarios {
  with_tool(() => {
    expect run_on("time,A,B,C,D\n0,60,60,60,500\n1,25,9.9E37,25,\n2,-99,0,-99,\n")
      == CommandResult {
        stdout: summary_of(["1,0,0,0,0,0,A,60", "2,1,0,45,1,1,A,25", "3,2,0,0,0,0,B,0"]),
        stderr: "bandmap: ignoring columns that aren't in the mesh: D\n",
      }
  })
}

test "a sensor that the logger calls over its range is hot as well as failed" with scenarios {
  with_tool(() => {
    hot = ["OVER", " +ovld ", `"1.#INF"`, ">1372", ">1372.5"]
    not_hot = ["-OVER", "OVERDUE", ">", "75 C", `"75,5"`]
    var readings = "time,A,B,C\n", expected: Text = summary.header
    for time, cell in hot[..] + not_hot[..] {
      readings.add("{time},25,25,{cell}\n")
      expected.add("{time + 1},{time},0,45,{Int(time < hot.size)},1,A,25\n")
    }

    expect run_on(readings) == CommandResult { stdout: expected }
  })
}

test "a dead sensor's code that's in range is believed, and a footer is a frame" with scenarios {
  with_tool(() => {
    readings = "time,A,B,C\n0,55,59,400\n1,400,9.9E37,-127\n2,OPEN,OPEN,-127\nMax,400,,400\n"
    expect run_on(readings, "--overview") == CommandResult {
      stdout: overview_of([
        "C,1,0,2,400,1,0,,,0,working",
        "A,2,1,2,400,2,1,3,2,1,working",
        "B,2,1,1,59,1,0,2,1,3,lost",
      ]),
    }
  })
}
