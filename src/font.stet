// A small font of capitals, digits and the punctuation of numbers and times.
import ./canvas { Canvas }
import ./ink
import ./runs { Run }

const columns = 5
pub const rows = 7
const dot = 2

pub const height = rows * dot
pub const advance = (columns + 1) * dot

// A bit for each dot of each row, with the leftmost dot lowest.
pub type Shape = [u8; rows]

fn shape_of(letter: Char) -> Shape {
  var shape = [u8(0); rows]
  for at, found in glyph(letter.lower_ascii()).bytes {
    if found == '#' { shape[at / (columns + 1)] |= 1 << (at % (columns + 1)) }
  }

  shape
}

const latin_shapes = List.filled_by(256, code => shape_of(Char(u8(code))))

// Text that's wider than `width` ends in "...", so that part of a number isn't taken for all of it.
pub fn shapes_of(text: Str, width: Int) -> List<Shape> {
  room = width / advance
  var shapes = List<Shape>()
  shapes.reserve(text.size)
  for letter in text.chars {
    shapes.push(if Int(letter) < 256 { latin_shapes[Int(letter)] } else { shape_of(letter) })
  }

  if shapes.size > room {
    shapes.truncate(room)
    shapes[room - 3..].fill(shape_of('.'))
  }

  shapes
}

// Draws in black, with the top left at x and y.
pub fn draw(edit picture: Canvas, x: Int, y: Int, text: Str) {
  for position, shape in shapes_of(text, picture.width - x) {
    for row in 0..rows {
      for column in 0..columns {
        if (shape[row] >> column) & 1 == 0 { continue }
        picture.fill_box(x + position * advance + column * dot, y + row * dot, dot, dot, ink.black)
      }
    }
  }
}

pub const runs_per_letter = 8

// Where the ink changes along a row of dots that begins and ends on paper.
data DotRuns { found: [Run; runs_per_letter], count: u8 }

const dot_runs = List.filled_by(1 << columns, dots => {
  var row = DotRuns { found: [0; runs_per_letter], count: 0 }
  for column in 0..=columns {
    if ((dots ^ (dots << 1)) >> column) & 1 == 0 { continue }
    row.found[row.count] =
      runs.run(column * dot, if row.count % 2 == 0 { ink.black } else { ink.paper })
    row.count += 1
  }

  row
})

// Writes the runs of one row of dots, which begins on paper at position x, and returns how many.
pub simd fn write_runs(shapes: [Shape], row: Size, x: Size, edit out: [Run]) -> Size {
  var count: Size = 0, start = runs.run(x, 0)
  for shape in shapes {
    letter = dot_runs[shape[row]]
    edit block = out[count..count + runs_per_letter]
    for k in 0..runs_per_letter { block[k] = letter.found[k] + start }
    count += letter.count
    start += advance * runs.pixel
  }

  count
}

// Each row of dots, from the top. Any other character is a question mark.
table glyph(letter: Char) -> Str {
  ' '  => "..... ..... ..... ..... ..... ..... ....."
  '0'  => ".###. #...# #..## #.#.# ##..# #...# .###."
  '1'  => "..#.. .##.. ..#.. ..#.. ..#.. ..#.. .###."
  '2'  => ".###. #...# ....# ...#. ..#.. .#... #####"
  '3'  => "####. ....# ....# .###. ....# ....# ####."
  '4'  => "...#. ..##. .#.#. #..#. ##### ...#. ...#."
  '5'  => "##### #.... ####. ....# ....# #...# .###."
  '6'  => "..##. .#... #.... ####. #...# #...# .###."
  '7'  => "##### ....# ...#. ..#.. .#... .#... .#..."
  '8'  => ".###. #...# #...# .###. #...# #...# .###."
  '9'  => ".###. #...# #...# .#### ....# ...#. .##.."
  'a'  => ".###. #...# #...# ##### #...# #...# #...#"
  'b'  => "####. #...# #...# ####. #...# #...# ####."
  'c'  => ".###. #...# #.... #.... #.... #...# .###."
  'd'  => "####. #...# #...# #...# #...# #...# ####."
  'e'  => "##### #.... #.... ####. #.... #.... #####"
  'f'  => "##### #.... #.... ####. #.... #.... #...."
  'g'  => ".###. #...# #.... #.### #...# #...# .####"
  'h'  => "#...# #...# #...# ##### #...# #...# #...#"
  'i'  => ".###. ..#.. ..#.. ..#.. ..#.. ..#.. .###."
  'j'  => "..### ...#. ...#. ...#. ...#. #..#. .##.."
  'k'  => "#...# #..#. #.#.. ##... #.#.. #..#. #...#"
  'l'  => "#.... #.... #.... #.... #.... #.... #####"
  'm'  => "#...# ##.## #.#.# #.#.# #...# #...# #...#"
  'n'  => "#...# #...# ##..# #.#.# #..## #...# #...#"
  'o'  => ".###. #...# #...# #...# #...# #...# .###."
  'p'  => "####. #...# #...# ####. #.... #.... #...."
  'q'  => ".###. #...# #...# #...# #.#.# #..#. .##.#"
  'r'  => "####. #...# #...# ####. #.#.. #..#. #...#"
  's'  => ".#### #.... #.... .###. ....# ....# ####."
  't'  => "##### ..#.. ..#.. ..#.. ..#.. ..#.. ..#.."
  'u'  => "#...# #...# #...# #...# #...# #...# .###."
  'v'  => "#...# #...# #...# #...# #...# .#.#. ..#.."
  'w'  => "#...# #...# #...# #.#.# #.#.# ##.## #...#"
  'x'  => "#...# #...# .#.#. ..#.. .#.#. #...# #...#"
  'y'  => "#...# #...# .#.#. ..#.. ..#.. ..#.. ..#.."
  'z'  => "##### ....# ...#. ..#.. .#... #.... #####"
  '.'  => "..... ..... ..... ..... ..... .##.. .##.."
  ','  => "..... ..... ..... ..... .##.. ..#.. .#..."
  ':'  => "..... .##.. .##.. ..... .##.. .##.. ....."
  '-'  => "..... ..... ..... ##### ..... ..... ....."
  '+'  => "..... ..#.. ..#.. ##### ..#.. ..#.. ....."
  '/'  => "....# ....# ...#. ..#.. .#... #.... #...."
  '_'  => "..... ..... ..... ..... ..... ..... #####"
  '°'  => ".##.. #..#. #..#. .##.. ..... ..... ....."
  else => ".###. #...# ....# ...#. ..#.. ..... ..#.."
}
