import codec
import ./inflate { decompress }

type Ink = u8 where it < literal_count

fn packed(fill: fn(edit Stream)) -> List<u8> {
  var stream = Stream()
  stream.begin()
  fill(edit stream)
  stream.finish()
  copy stream.bytes()
}

const inks: [u8; period] = [3, 1, 4, 1, 5, 9, 2, 132]
const run_table = RunTable(first_high_ink, 2000)
const patterned: u8 = 200

fn Stream.add_lengths(edit self, lengths: [(u8, Int)]) {
  var found = List<Run>(), position = 1000
  for (ink, length) in lengths {
    found.push(runs.run(position, ink))
    position += length
  }

  found.grow_by(1 + runs.lanes, runs.run(position, 0))
  @add_runs(
    run_table,
    found,
    lengths.size,
    (edit out, _, length) => out.add_pattern(Pattern(inks), length),
  )
}

fn pixels_of(lengths: [(u8, Int)]) -> List<u8> {
  lengths.flat_map(((ink, length)) => {
    if ink != patterned { return List.filled(length, ink) }
    List.filled_by(length, n => inks[n % period])
  })
}

fn comes_back(lengths: [(u8, Int)]) -> Bool {
  decompress(packed((edit out) => out.add_lengths(lengths))) == pixels_of(lengths)
}

test "runs and patterns come back the same" (chosen: List<(Ink?, u8)>) {
  expect comes_back(chosen.map(((ink, length)) => (ink else patterned, Int(length))))
}

test "every ink and every length of run or pattern comes back the same" {
  expect comes_back(List.filled_by(1600, n => (u8(n % literal_count), n)))
  expect comes_back(List.filled_by(540, n => (patterned, n)))
}

test "a row is repeated at any distance" {
  length = each(513, 768, 769, 801, 1024, 1025, 1537, 2049, 3073, 4097, 6145, 8193, 16_384)
  row: List<(u8, Int)> = [(0, 1), (7, length - 101), (patterned, 100)]
  bytes = packed((edit out) => {
    out.add_lengths([(9, 5)])
    out.add_twice((edit twice) => twice.add_lengths(row))
  })

  expect decompress(bytes) == pixels_of([(9, 5)]) + pixels_of(row) + pixels_of(row)
  expect bytes.size < deflate_code.block_header.size + length / 50 + 40
}

test "rows that were compressed apart can be joined" (first: List<(Ink, u8)>, changes: List<u16>) {
  var above = first.flat_map(((ink, length)) => List.filled(length, u8(ink)))
  above.grow_to(600, 0)
  above.truncate(600)
  var row = copy above
  for at in changes { row[at % 600] = u8(at % 5) }
  bytes = packed((edit out) => {
    out.append(compress_pixels(above, [], 600))
    out.append(compress_pixels(row, above, 600))
  })

  expect decompress(bytes) == above + row
}

test "the checksum is Adler-32, even of the largest bytes" {
  word = packed((edit out) => out.append(compress_pixels("Wikipedia", [], 600)))
  expect codec.hex(word.last_items(4)) == "11e60398"
  expect comes_back([(132, each(0, 1, 31, 32, 33, 4095, 4096, 4097, 65_536, 70_000))])
}

test "a stream can be put in front of another, again and again" (rounds: List<(u8, u8)>) {
  var front = Stream(), back = Stream()
  for (first, second) in rounds {
    before = List.filled_by(first, n => (u8(n % 7), 2))
    front.clear()
    front.begin()
    front.add_lengths(before)
    back.clear()
    back.add_lengths([(9, Int(second))])
    back.prepend(front)
    back.finish()
    expect decompress(back.bytes()) == pixels_of(before) + List.filled(second, u8(9))
  }
}
