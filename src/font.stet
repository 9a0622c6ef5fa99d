// A small font of capitals, digits and the punctuation of numbers and times.
import ./canvas { Canvas }
import ./ink

const columns = 5
const rows = 7
const dot = 2

pub const height = rows * dot
pub const advance = (columns + 1) * dot

// Draws in black, with the top left at x and y. Text that's too long for the canvas ends in "...",
// so that part of a number isn't taken for all of it.
pub fn draw(edit picture: Canvas, x: Int, y: Int, text: Str) {
  room = (picture.width - x) / advance
  var letters = text.char_list()
  if letters.size > room { letters = letters[..room - 3] + "...".char_list() }
  for position, letter in letters {
    shape = glyph(letter.lower_ascii())
    for row in 0..rows {
      for column in 0..columns {
        if shape[row * (columns + 1) + column] == '#' {
          picture.fill_box(
            x + position * advance + column * dot,
            y + row * dot,
            dot,
            dot,
            ink.black,
          )
        }
      }
    }
  }
}

// Each row of dots, from the top. Any other character is a question mark.
table glyph(letter: Char) -> Str {
  ' '  => "..... ..... ..... ..... ..... ..... ....."
  '0'  => ".###. #...# #..## #.#.# ##..# #...# .###."
  '1'  => "..#.. .##.. ..#.. ..#.. ..#.. ..#.. .###."
  '2'  => ".###. #...# ....# ...#. ..#.. .#... #####"
  '3'  => "####. ....# ....# .###. ....# ....# ####."
  '4'  => "...#. ..##. .#.#. #..#. ##### ...#. ...#."
  '5'  => "##### #.... ####. ....# ....# #...# .###."
  '6'  => "..##. .#... #.... ####. #...# #...# .###."
  '7'  => "##### ....# ...#. ..#.. .#... .#... .#..."
  '8'  => ".###. #...# #...# .###. #...# #...# .###."
  '9'  => ".###. #...# #...# .#### ....# ...#. .##.."
  'a'  => ".###. #...# #...# ##### #...# #...# #...#"
  'b'  => "####. #...# #...# ####. #...# #...# ####."
  'c'  => ".###. #...# #.... #.... #.... #...# .###."
  'd'  => "####. #...# #...# #...# #...# #...# ####."
  'e'  => "##### #.... #.... ####. #.... #.... #####"
  'f'  => "##### #.... #.... ####. #.... #.... #...."
  'g'  => ".###. #...# #.... #.### #...# #...# .####"
  'h'  => "#...# #...# #...# ##### #...# #...# #...#"
  'i'  => ".###. ..#.. ..#.. ..#.. ..#.. ..#.. .###."
  'j'  => "..### ...#. ...#. ...#. ...#. #..#. .##.."
  'k'  => "#...# #..#. #.#.. ##... #.#.. #..#. #...#"
  'l'  => "#.... #.... #.... #.... #.... #.... #####"
  'm'  => "#...# ##.## #.#.# #.#.# #...# #...# #...#"
  'n'  => "#...# #...# ##..# #.#.# #..## #...# #...#"
  'o'  => ".###. #...# #...# #...# #...# #...# .###."
  'p'  => "####. #...# #...# ####. #.... #.... #...."
  'q'  => ".###. #...# #...# #...# #.#.# #..#. .##.#"
  'r'  => "####. #...# #...# ####. #.#.. #..#. #...#"
  's'  => ".#### #.... #.... .###. ....# ....# ####."
  't'  => "##### ..#.. ..#.. ..#.. ..#.. ..#.. ..#.."
  'u'  => "#...# #...# #...# #...# #...# #...# .###."
  'v'  => "#...# #...# #...# #...# #...# .#.#. ..#.."
  'w'  => "#...# #...# #...# #.#.# #.#.# ##.## #...#"
  'x'  => "#...# #...# .#.#. ..#.. .#.#. #...# #...#"
  'y'  => "#...# #...# .#.#. ..#.. ..#.. ..#.. ..#.."
  'z'  => "##### ....# ...#. ..#.. .#... #.... #####"
  '.'  => "..... ..... ..... ..... ..... .##.. .##.."
  ','  => "..... ..... ..... ..... .##.. ..#.. .#..."
  ':'  => "..... .##.. .##.. ..... .##.. .##.. ....."
  '-'  => "..... ..... ..... ##### ..... ..... ....."
  '+'  => "..... ..#.. ..#.. ##### ..#.. ..#.. ....."
  '/'  => "....# ....# ...#. ..#.. .#... #.... #...."
  '_'  => "..... ..... ..... ..... ..... ..... #####"
  '°'  => ".##.. #..#. #..#. .##.. ..... ..... ....."
  else => ".###. #...# ....# ...#. ..#.. ..... ..#.."
}
