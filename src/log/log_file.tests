import csv
import sim
import system { FakeDisk }
import ../temperature { Reading }

with Fs, Disk, FileInfo, FileControl = FakeDisk.new()

fn sensors() -> List<Sensor> {
  [Sensor { name: "A", x: 0, y: 0 }, Sensor { name: "B", x: 1, y: 0 }]
}

fn frames_of(log: LogFile) -> List<Frame> {
  var frames = List<Frame>(), buffer = List<u8>()
  for batch in log.batches {
    log.each_frame(batch, edit buffer, (number, frame) => {
      frames.push(frame)
      expect number == frames.size
    })
  }

  frames
}

fn open_whole(bytes: [u8]) -> LogFile {
  Fs.files["log"] = bytes
  open("log", sensors(), false, (_, _) => panic("every line is whole"))
}

fn parse(text: Str) -> (List<(Text, List<Reading>)>, List<Text>) {
  log = open_whole(text)
  frames = frames_of(log).map(frame => (frame.time, frame.readings.map(temperature.unpack)))
  (frames, log.header.ignored)
}

test "columns are matched to sensors by name, and the others are ignored" {
  (frames, ignored) = parse("time, B,volts,A\n0.5,31,{each("3.7", `"3,7"`)},30\n1.0,,3.6,32.5\n")
  expect frames == [("0.5", [:measured(30), :measured(31)]), ("1.0", [:measured(32.5), :failed])]
  expect ignored == ["volts"]
}

test "a logger may end every row with a comma" {
  (frames, ignored) = parse("time,A,B,\n0,1,2,\n")
  expect frames[0].1 == [:measured(1), :measured(2)] and ignored == []
}

test "a header may be long, and come after many blank lines" {
  (blank, name) = ("\r\n".repeat(each(0, block_size)), "a\n".repeat(each(1, 2 * block_size)) + "z")
  (frames, ignored) = parse("\u{feff}{blank}time,A,B,\"{name}\"\n0,1,2,\n")
  expect frames == [("0", [:measured(1), :measured(2)])] and ignored == [name]
}

fn mistake_in(text: Str) -> Text {
  _ = open_whole(text) catch Mistake(e) { return "{e.line}: {e.message}" }
  "none"
}

test mistake_in {
  ""                        => "1: expected a header, and then a row for each frame"
  "time,A,B\n"              => "1: expected a header, and then a row for each frame"
  "time,A,B\n\r\n"          => "1: expected a header, and then a row for each frame"
  "time,A\n0,1\n"           => "1: sensor B has no column after the time"
  "A,B\n0,1\n"              => "1: sensor A has no column after the time"
  "time,A,B,A\n0,1,2,3\n"   => "1: sensor A has two columns"
  "time,A,B\n0,1,2\n1,1\n"  => "3: expected 3 cells, as in the header, not 2"
  "time,A,B\n0,25,5,26,0\n" => "2: expected 3 cells, as in the header, not 5"
  "ti\"me,A,B\n0,1,2\n"     => "1: an unquoted cell contains a quote"
  "\"time,A,B\n0,1,2\n"     => "1: a quote isn't closed"
  "time,A,B\r0,1,2\n"       => "1: a CR isn't followed by an LF"
  "time,A,B\n0,1,2\r\r\n"   => "2: a CR isn't followed by an LF"
  "time,A,B\n0,\"1\r\",2\n" => "2: a CR isn't followed by an LF"
}

test "a mistake's line is counted past blank lines, and rows that are longer than a batch" {
  rows = "0,1,2\r\n\n{"7".repeat(each(1, 255, 256, 3000))},1,2\n".repeat(100)
  expect mistake_in("\n\"time\n(s)\",A,B\n{rows}1,1\n")
    == "304: expected 3 cells, as in the header, not 2"
}

const zero_bytes = "this line has zero bytes, so rows may have been lost"

// The plain version, which gives the header to the library's reader, and then takes each line
// alone. It adds the lines that it leaves out as missed scans to `missed`.
fn plain_frames(bytes: [u8], skips_missed: Bool, edit missed: List<Int>) -> List<Frame> {
  var lines = bytes.utf8_lossy().split('\n').map(line => "{line}")
  _ = lines.pop()
  text = lines.map(line => line + "\n").join("")
  check_header_quotes(text)
  var reader = csv.reader(text, ',')
  has_header = reader.next() catch e {
    fail Mistake { line: e.line, message: "{e.kind.message()}" }
  }

  if not has_header { fail refusals.no_frames() }
  header_lines = reader.line + reader.row.sum(name => name.count("\n"))
  _ = Header.parse(lines[..header_lines].join("\n") + "\n", sensors())

  var frames = List<Frame>(), skipped = List<Int>()
  for index in header_lines..lines.size {
    (line, bare) = (index + 1, lines[index].trim_suffix("\r"))
    if bare.is_empty() { continue }
    if bare.contains("\0\0") { fail Mistake { line, message: zero_bytes } }
    row = plain_cells(bare)
    if ["A", "B"].all(name => row[1..].any(cell => cell.trim() == name)) {
      fail Mistake { line, message: "this is a second header, so split the log here" }
    }

    if bare.has('\r') {
      fail Mistake { line, message: "a CR isn't followed by an LF" }
    }

    if row.size != reader.row.size {
      fail Mistake {
        line,
        message: "expected {reader.row.size} cells, as in the header, not {row.size}",
      }
    }

    readings = ["A", "B"].map(name => {
      column =
        reader.row.find_last_where(found => found.trim() == name) else panic("it was checked")
      temperature.parse_reading(row[column])
    })

    if skips_missed and readings.all(reading => reading.has_failed() and not reading.is_over(60)) {
      skipped.push(line)
    } else {
      frames.push(Frame { time: row[0].trim(), readings: readings.map(reading => reading.pack()) })
    }
  }

  missed.extend(skipped)
  if frames.is_empty() { fail refusals.no_frames() }
  frames
}

// Cuts the text after each quote that may close a cell, so that no later mistake hides that cell.
fn check_header_quotes(text: Str) {
  for at, byte in text.bytes {
    if byte != '"' or text.get(at + 1) == '"' { continue }
    var reader = csv.reader(text[..at + 1], ',')
    _ = reader.next() catch _ { continue }
    if reader.row.any(cell => cell.cut('\n').1 is some(rest) and rest.has(',')) {
      fail Mistake {
        line: reader.line,
        message: "a quote may be open, since a cell of the header has a comma after a line break",
      }
    }
  }
}

// A quoted cell takes in as many of the pieces between commas as make it one cell of strict CSV.
fn plain_cells(line: Str) -> List<Text> {
  pieces = line.split(',').list()
  var cells = List<Text>(), first = 0
  while first < pieces.size {
    var cell: Text = pieces[first], end = first + 1
    for last in first..pieces.size {
      rows = csv.rows(pieces[first..=last].join(","), ',') catch _ { continue }
      if pieces[first].starts_with(`"`) { (cell, end) = (rows[0][0], last + 1) }
      break
    }

    cells.push(cell)
    first = end
  }

  cells
}

const odd_cells = [
  "",
  " 7 ",
  "OPEN",
  "é",
  "\0",
  "\u{feff}5",
  "\"6,5\"",
  "\"\"\"\"",
  `"95"`,
  `"95`,
  `9"5`,
  `"9""5"`,
  `"95" `,
]

// These nearly always get a table refused, so they're rarer.
const broken_cells = ["\"a\nb\"", "\"\n1,2,3\n\"", `"`, `95"`, `"6,5`, "\0\0"]

const strays: [u8; 5] = [',', '"', '\r', '\n', 0xb0]

// What a sensor may read in a scan that was missed, or very nearly.
const scarce_cells = ["", "", "", " ", "NaN", "-9999", `""`, `"6,5"`, `9"5`, "9.9E37", "0", `"0"`]

// A row of these may be a second header, or very nearly.
const name_cells = ["A", "B", " A", `"B "`, "a", `"A`, `"A,B"`, "time"]

// `gaps` is how many rows in 100 have only scarce cells.
fn any_table(rows: Int, oddness: Int, gaps: Int) -> List<u8> {
  ending = sim.one_of(["\n", "\r\n"])
  var text: Text = sim.one_of(["", "", "", "\u{feff}", "\n", "\u{feff}\r\n"])
  text.add(sim.one_of(["time,B,A", "time,B,A", "\"time\n(s)\",B,\"A\""]))
  for _ in 0..rows {
    is_gap = Sim.below(100) < gaps
    has_names = Sim.below(100) < oddness
    cells = List.filled_by(3, _ => {
      if has_names { return "{sim.one_of(name_cells)}" }
      if is_gap { return "{sim.one_of(scarce_cells)}" }
      if Sim.below(100) >= oddness { return "{Sim.below(120)}.{Sim.below(10)}" }
      if Sim.below(20) == 0 { return "{sim.one_of(broken_cells)}" }
      if Sim.below(10) == 0 { "1".repeat(600) } else { "{sim.one_of(odd_cells)}" }
    })

    text.add(ending.repeat(1 + Int(Sim.below(20) == 0)) + cells.join(","))
  }

  concat([text, ending.repeat(Sim.below(3))])
}

test "a table reads the same in batches as whole, and so does its first mistake" (
  rows: u8,
  oddness: u8,
  gaps: u8?,
  damage: (u16, u8)?,
) {
  var bytes = any_table(rows / 2, oddness % 16, (gaps else 0) % 101)
  if damage is some((at, kind)) { bytes[at % bytes.size] = strays[kind % 5] }
  Fs.files["log"] = bytes
  cut: List<Int> = if bytes.ends_with("\n") { [] } else { [bytes.split('\n').count()] }
  for skips_missed in [false, true] {
    var missed = List<Int>(), left_out = List<(Int, LeftOut)>()
    expected = "{plain_frames(bytes, skips_missed, edit missed)}" catch e { "{e}" }
    found = {
      log = open("log", sensors(), skips_missed, (line, why) => left_out.push((line, why)))
      "{frames_of(log)}"
    } catch e {
      "{e}"
    }

    expect found == expected
    expect left_out
      == cut.map(line => (line, LeftOut.cut_short))
        + missed.map(line => (line, LeftOut.missed_scan))
  }
}

const odd_names = ["A", "a", "101", "101.0", "-5", "OPEN", "B, left", `6" probe`, "é", "T\u{fffd}"]

// A header as any logger may write it, with these sensors among other columns.
fn any_header(names: [Str]) -> List<u8> {
  var cells = List<Text>()
  for name in names + List.filled(Sim.below(3), sim.one_of(["", "volts", "a,b"])) {
    cell = " ".repeat(Sim.below(2)) + name + "\t".repeat(Sim.below(2))
    is_quoted = cell.has(',') or cell.has('"') or Sim.below(3) == 0
    cells.insert(
      Sim.below(cells.size + 1),
      if is_quoted { `"` + cell.replace(`"`, `""`) + `"` } else { cell },
    )
  }

  time = sim.one_of(["time", "", "\u{feff}time", "\u{feff}\"time, s\""])
  "{time},{cells.join(",")}{sim.one_of(["\n", "\r\n"])}".bytes.replace("\u{fffd}", [0xb0])
}

test "any line that would do as a log's header is refused as a row" (rows: u8, skips_missed: Bool) {
  names = ["103"] + odd_names.filter(_ => Sim.below(2) == 0)
  pack = names.map(name => Sensor { name, x: 0, y: 0 })
  (first, second) = (any_header(names), any_header(names))
  expect Header.parse(second, pack) succeeds

  row = "0" + ",103.0".repeat(csv.rows(first.utf8_lossy(), ',')[0].size - 1) + "\n"
  Fs.files["log"] = concat([first, row.repeat(rows), second, row])
  found = {
    "{frames_of(open("log", pack, skips_missed, (_, _) => panic("nothing is left out")))}"
  } catch Mistake(e) {
    "{e.line}: {e.message}"
  }

  expect found == "{Int(rows) + 2}: this is a second header, so split the log here"
}

test "wherever a sound log is zeroed, the line where that begins is refused, or is the last and named" (
  rows: u8,
  place: u16,
  length: u16,
  skips_missed: Bool,
) {
  ending = sim.one_of(["\n", "\r\n", "\n\n"])
  var text = sim.one_of(["", "\u{feff}", "\n"]) + sim.one_of(["time,B,A,note", `"t, s","B",A,`])
  for row in 0..=rows {
    text.add("{ending}{row},{sim.one_of(["25,95,vent", `"25", 95,"a, b"`, ",,"])}")
  }

  var bytes = concat([text, ending])
  start = place % (bytes.size - 1)
  end = min(start + 2 + length % sim.one_of([3, 40, 4000]), bytes.size)
  for at in start..end { bytes[at] = 0 }
  Fs.files["log"] = bytes

  var cut = List<Int>(), refusal: Mistake? = none
  _ = open("log", sensors(), skips_missed, (line, why) => {
    if why is :cut_short { cut.push(line) }
  }) catch Mistake(e) {
    refusal = e
  }

  first_zeroed = bytes[..start].split('\n').count()
  if end == bytes.size {
    expect cut == [first_zeroed] and (refusal is none or refusal == refusals.no_frames())
  } else {
    expect cut == [] and refusal == Mistake { line: first_zeroed, message: zero_bytes }
  }
}

test "wherever two quotes stray into a log, it's refused or has a frame for every row" {
  text = ["time,A,B,n", "0,5,95,1", "1,5,5,", ",5,5,3", ""].join(each("\n", "\r\n"))
  for second in 0..text.size {
    for first in 0..=second {
      garbled = [text[..first], text[first..second], text[second..]].join(`"`)
      log = open_whole(garbled) catch Mistake(_) { continue }
      expect frames_of(log).size == 3
    }
  }
}

const header_pieces = [",\"", ",\"", "\"", "\"", "\"\"", ",", "\n", "\r\n", "x"]

test "a header with any quotes and line breaks is read or refused as the plain version has it" (
  size: u8,
) {
  start = sim.one_of(["", "\u{feff}", "\r\n\n"]) + sim.one_of(["time", "\"t, s\n(rel)\""])
  rest = List.filled_by(size % 8, _ => sim.one_of(header_pieces)).join("")
  text = "{start},A,B{rest}\n0,1,2,3\n"
  var missed = List<Int>()
  expected = "{plain_frames(text, false, edit missed)}" catch e { "{e}" }
  found = "{frames_of(open_whole(text))}" catch e { "{e}" }
  expect found == expected
}

test "a long last line is left out of a long log" {
  size = each(1, block_size - 1, block_size, 3 * block_size + 1)
  Fs.files["log"] = concat(["time,B,A\n", "0,1,2\n\n".repeat(3000), "7".repeat(size)])
  var left_out = List<Int>()
  expect frames_of(open("log", sensors(), false, (line, _) => left_out.push(line))).size == 3000
  expect left_out == [6002]
}

test "rows that are added after the check are left out, and any other change is noticed" {
  log = open_whole("time,B,A\n0,1,2\n")
  io.open_to_write("log").add("1,3")
  expect frames_of(log).size == 1

  io.open_to_write("log").write_at(11, "9")
  expect frames_of(log) fails io.Error { reason: :changed, .. }
  io.open_to_write("log").resize(10)
  expect frames_of(log) fails io.Error { reason: :changed, .. }
}

test "frames that are picked out of a log come once each, as the whole log has them" (
  picks: List<u8>,
) {
  log = open_whole("time,B,A\n" + List.filled_by(256, n => "{n},{n}.5,\"7\"\n\n").join(""))
  (whole, numbers) = (frames_of(log), picks.map(pick => Int(pick) + 1))
  var found = List<(Int, Frame)>(), buffer = List<u8>()
  for batch in log.batches_of(numbers) {
    log.each_frame(batch, edit buffer, (number, frame) => found.push((number, frame)))
  }

  expect log.batches.size > 10
  expect found == Set.of(numbers).keys().sorted().map(number => (number, whole[number - 1]))
}
