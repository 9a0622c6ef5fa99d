// What a run may remove or replace in its folder, and what it leaves if it fails or is stopped.
import sim
import server/scenarios {
  CommandResult, check_concurrent, read_file, read_file_bytes, run_command, write_file,
}
import ../main { with_tool }
import ../reader
import ./support {
  overview_of, peaks_picture, picture_names, pictures, refusal, run_on, saved_frames, summary_of,
}

test "an earlier run's frames are only removed on request, and nothing else ever is"
    with scenarios {
  with_tool(() => {
    write_file("one", "time,A,B,C,D\n0,1,2,3,4\n")
    write_file("bad", "time,A,B,C,D\n0,1,2,3,4\n1\n")
    expect run_command("mesh log -o out --size 4").exit_code == 0
    others = ["notes.txt", "frame-1.png", "frame-000001.png.bak", "frame-final.png"]
    for name in others { write_file("out/{name}", "mine") }

    expect run_command("mesh one -o out")
      == refusal("out already has frames, which --replace would remove")
    expect run_command("mesh bad -o out --replace").exit_code == 2
    expect saved_frames() == [1, 2, 3, 4]

    expect run_command("mesh one -o out --size 4 --replace").exit_code == 0
    expect saved_frames() == [1]
    expect others.all(name => read_file("out/{name}") == "mine")
  })
}

test "a map of peaks counts among a folder's frames" with scenarios {
  with_tool(() => {
    write_file("out/frame-peaks.png", "an earlier run's")
    expect run_on("time,A,B,C\n0,25,25,75\n")
      == refusal("out already has frames, which --replace would remove")
    expect saved_frames() == [] and read_file("out/frame-peaks.png") == "an earlier run's"

    expect run_command("m.csv r.csv -o out --size 10 --replace")
      == CommandResult { stdout: summary_of(["1,0,3,0,1,0,C,75"]) }
    expect saved_frames() == [1] and read_file_bytes("out/frame-peaks.png") is none
  })
}

test "an overview replaces an earlier run's frames only on request, and keeps other files"
    with scenarios {
  with_tool(() => {
    readings = "time,A,B,C\n0,,OPEN,inf\n"
    write_file("out/frame-000009.png", "an earlier run's")
    write_file("out/peaks.png", "somebody else's")
    expect run_on(readings, "--overview")
      == refusal("out already has frames, which --replace would remove")
    expect saved_frames() == [9]

    expect run_on(readings, "--overview --replace") == CommandResult {
      stdout: overview_of([
        "C,1,0,1,,,,1,0,1,lost",
        "A,,,0,,,,1,0,1,lost",
        "B,,,0,,,,1,0,1,lost",
      ]),
    }

    expect saved_frames() == [1] and read_file("out/peaks.png") == "somebody else's"
    expect reader.caption_of(peaks_picture())
      == ["PEAKS OF 1 FRAME", "0 PIXELS OVER 60°C  MAX OFF SCALE"]
  })
}

test "a picture numbered 0 is somebody else's, since frames count from 1" with scenarios {
  with_tool(() => {
    expect run_command("mesh log -o out --size 4").exit_code == 0
    write_file("out/frame-000000.png", "a title card")
    expect run_command("mesh log -o out --size 4 --replace").exit_code == 0
    expect read_file("out/frame-000000.png") == "a title card"
  })
}

test "a file that takes a frame's name during a run isn't replaced" with scenarios {
  with_tool(() => {
    write_file("one", "time,A,B,C,D\n0,1,2,3,4\n")
    (name, option, last) =
      each(("out/frame-000001.png", "", 60), ("out/frame-peaks.png", "--overview", 80))
    operation = each(1..=last)
    (result, was_free) = sim.pause_at_file_operation(
      operation,
      1m,
      () => run_command("mesh one -o out --size 2 {option}"),
      _ => {
        is_free = read_file_bytes(name) is none
        if is_free { write_file(name, "mine") }
        is_free
      },
    )

    if operation == last { expect was_free is none }  // So no operation was left out.
    if was_free == true {
      expect read_file(name) == "mine"
      expect result.exit_code is 2 | 3 and result.stdout == ""
    } else {
      expect result.exit_code == 0
    }
  })
}

test "two runs into one folder never mix their frames" with scenarios {
  with_tool(() => {
    write_file("one", "time,A,B,C,D\n0,1,2,3,4\n")
    write_file("two", "time,A,B,C,D\n0,70,70,70,70\n1,70,70,70,70\n")
    check_concurrent("mesh two -o out --size 2", "mesh one -o out --size 2 {each("", "--replace")}")
  })
}

test "nor do they if either is an overview" with scenarios {
  with_tool(() => {
    write_file("one", "time,A,B,C,D\n0,1,2,3,4\n")
    write_file("two", "time,A,B,C,D\n0,50,50,50,50\n1,70,70,70,70\n")
    (first, second) =
      each(("--overview", ""), ("--overview", "--replace"), ("", "--overview --replace"))
    check_concurrent("mesh two -o out --size 2 {first}", "mesh one -o out --size 2 {second}")
  })
}

test "a folder that can't be written ends the run with 3" with scenarios {
  with_tool(() => {
    result = run_command("mesh log -o log/out")
    expect result.exit_code == 3 and result.stdout == ""
    expect result.stderr.starts_with("bandmap: the frames are incomplete: log/out")
  })
}

test "the drafts that a stopped run left are cleared away" with scenarios {
  with_tool(() => {
    expect run_command("mesh log -o out --size 4").exit_code == 0
    write_file("out/.bandmap-drafts/0/frame", "half a picture")
    expect run_command("mesh log -o out --size 4 --replace").exit_code == 0
    expect saved_frames() == [1, 2, 3, 4] and read_file("out/.bandmap-drafts/0/frame") is none
  })
}

const replacing = "mesh log -o out --size 2 --replace"

// Passes `scene` a command that replaces them, with or without an overview.
fn with_old_frames(scene: fn(Str)) {
  with_tool(() => {
    write_file("log", "time,A,B,C,D\n0,70,70,70,70\n1,1,2,3,4\n")
    for name in picture_names { write_file(name, "old") }
    scene("{replacing} {each("", "--overview")}")
  })
}

test "whatever fails, even the power, no old frame is left among new ones" with scenarios {
  set_time_limit(120s)
  with_old_frames(command => {
    _ = simulate(() => run_command(command))
    left = pictures()
    old_count = left.count(picture => picture == "old".bytes)
    expect old_count == 0 or old_count == left.size
  })
}

// Pictures aren't synced, so a power cut may damage even those of a run that has finished.
test "a kill or a failing disk leaves only whole frames, and another run finishes the work"
    with scenarios {
  set_time_limit(120s)
  with_old_frames(command => {
    (finished, whole) = (run_command(command), pictures())
    result = simulate(except: [:power_loss], () => run_command(command))
    expect pictures().all(picture => whole.has(picture))
    if result.exit_code == 0 { expect result == finished and pictures() == whole }
    expect run_command(command) == finished and pictures() == whole
  })
}
