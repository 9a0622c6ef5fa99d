// These tests run the real main on a simulated machine.
import server/scenarios { CommandResult, run_command, write_file }

const square = """
  sensor,A,0,0
  sensor,B,10,0
  sensor,C,10,10
  sensor,D,0,10
  triangle,A,B,C
  triangle,A,C,D
  """

const log = """
  time,A,B,C,D
  0.0,25,25,25,25
  0.5,50,70,70,50
  1.0,61,NaN,61,61.5
  1.5,,,,
  """

fn with_tool(scene: fn()) {
  scenarios.run(main, autostart: false, files: [("mesh", square), ("log", log)], scene)
}

fn refusal(message: Str) -> CommandResult {
  CommandResult { exit_code: 2, stderr: "bandmap: {message}\n" }
}

test "prints a row for each frame" with scenarios {
  with_tool(() => {
    expect run_command("mesh log") == CommandResult {
      stdout: """
        frame,time,hot_sensors,failed_sensors,hottest_sensor,hottest
        1,0.0,0,0,A,25
        2,0.5,2,0,B,70
        3,1.0,3,1,D,61.5
        4,1.5,0,4,,

        """,
    }
  })
}

test "says which columns it ignores" with scenarios {
  with_tool(() => {
    write_file("log", "time,A,B,C,D,E,amps\n0,1,2,3,4,5,6\n")
    result = run_command("mesh log")
    expect result.exit_code == 0
    expect result.stderr == "bandmap: ignoring columns that aren't in the mesh: E, amps\n"
  })
}

test "names the file and the line of a mistake" with scenarios {
  with_tool(() => {
    write_file("short", "time,A,B,C,D\n0,1,2\n")
    write_file("latin", [0xb0])
    expect run_command("mesh short")
      == refusal("short:2: expected 5 cells, as in the header, not 3")
    expect run_command("log log")
      == refusal("log:1: expected sensor,NAME,X,Y or triangle,NAME,NAME,NAME")
    expect run_command("mesh latin") == refusal("latin: the text isn't UTF-8")
    expect run_command("mesh none") == refusal("none: no such file or folder")
  })
}
