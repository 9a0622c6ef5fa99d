import csv
import sim
import system { FakeDisk }
import ./temperature

with Fs, Disk, FileInfo, FileControl = FakeDisk.new()

fn sensors() -> List<Sensor> {
  [Sensor { name: "A", x: 0, y: 0 }, Sensor { name: "B", x: 1, y: 0 }]
}

fn frames_of(log: LogFile) -> List<Frame> {
  var frames = List<Frame>(), buffer = List<u8>()
  for batch in log.batches {
    log.each_frame(batch, edit buffer, (number, frame) => {
      frames.push(frame)
      expect number == frames.size
    })
  }

  frames
}

// The plain version, which reads the whole table with the library's reader.
fn plain_frames(bytes: [u8]) -> List<Frame> {
  text = table_file.as_text(bytes[..(bytes.find_last('\n') else -1) + 1])
  _ = recording.check(text, sensors())
  csv.rows(text, ',')[1..].map(row => Frame {
    time: row[0].trim(),
    readings: [row[2], row[1]].map(cell => temperature.parse_reading(cell).pack()),
  })
}

const odd_cells = [
  "",
  " 7 ",
  "OPEN",
  "é",
  "\u{feff}5",
  "\"6,5\"",
  "\"a\nb\"",
  "\"\n1,2,3\n\"",
  "\"\"\"\"",
]

const strays: [u8; 5] = [',', '"', '\r', '\n', 0xb0]

fn any_table(rows: Int, oddness: Int) -> List<u8> {
  ending = sim.one_of(["\n", "\r\n"])
  var text = sim.one_of(["", "", "", "\u{feff}", "\n", "\u{feff}\r\n"]) + "time,B,A"
  for _ in 0..rows {
    cells = List.filled_by(3, _ => {
      if Sim.below(100) >= oddness { return "{Sim.below(120)}.{Sim.below(10)}" }
      if Sim.below(10) == 0 { "1".repeat(600) } else { "{sim.one_of(odd_cells)}" }
    })

    text.add(ending.repeat(1 + Int(Sim.below(20) == 0)) + cells.join(","))
  }

  concat([text, ending.repeat(Sim.below(3))])
}

test "a table reads the same in batches as whole, and so does its first mistake" (
  rows: u8,
  oddness: u8,
  damage: (u16, u8)?,
) {
  var bytes = any_table(rows / 2, oddness % 16)
  if damage is some((at, kind)) { bytes[at % bytes.size] = strays[kind % 5] }
  Fs.files["log"] = bytes
  expected = "{plain_frames(bytes)}" catch e { "{e}" }
  var left_out = List<Int>()
  found = "{frames_of(open("log", sensors(), line => left_out.push(line)))}" catch e { "{e}" }
  expect found == expected
  expect left_out == if bytes.ends_with("\n") { [] } else { [bytes.split('\n').count()] }
}

test "a long last line is left out of a long log" {
  size = each(1, block_size - 1, block_size, 3 * block_size + 1)
  Fs.files["log"] = concat(["time,B,A\n", "0,1,2\n\n".repeat(3000), "7".repeat(size)])
  var left_out = List<Int>()
  expect frames_of(open("log", sensors(), line => left_out.push(line))).size == 3000
  expect left_out == [6002]
}

test "rows that are added after the check are left out, and any other change is noticed" {
  Fs.files["log"] = copy "time,B,A\n0,1,2\n".bytes
  log = open("log", sensors(), _ => panic("every line is whole"))
  io.open_to_write("log").add("1,3")
  expect frames_of(log).size == 1

  io.open_to_write("log").write_at(11, "9")
  expect frames_of(log) fails io.Error { reason: :changed, .. }
  io.open_to_write("log").resize(10)
  expect frames_of(log) fails io.Error { reason: :changed, .. }
}
