// Reads a finished picture as a person would. It knows nothing of how the program draws one.
import ./canvas { Canvas }
import ./inflate
import ./ink

pub fn decode(file: [u8]) -> Canvas {
  (width, height) = (Int(file.load_be32(16)), Int(file.load_be32(20)))
  start = file.find_bytes("IDAT") else panic("every picture has pixels")
  rows = inflate.decompress(file[start + 4..file.size - 16])
  expect rows.size == (width + 1) * height
  var picture = Canvas(width, height, 0)
  for y in 0..height {
    expect rows[y * (width + 1)] == 0
    picture.row(y).copy_from(rows.chunk(y, width + 1)[1..])
  }

  picture
}

// Each character, above the shape that a person takes for it. This has been checked by eye. Check
// any change in the same way, since a mere copy of the font would share its mistakes.
const specimen = """
  0      1      2      3      4      5      6      7      8      9
  .###.  ..#..  .###.  ####.  ...#.  #####  ..##.  #####  .###.  .###.
  #...#  .##..  #...#  ....#  ..##.  #....  .#...  ....#  #...#  #...#
  #..##  ..#..  ....#  ....#  .#.#.  ####.  #....  ...#.  #...#  #...#
  #.#.#  ..#..  ...#.  .###.  #..#.  ....#  ####.  ..#..  .###.  .####
  ##..#  ..#..  ..#..  ....#  #####  ....#  #...#  .#...  #...#  ....#
  #...#  ..#..  .#...  ....#  ...#.  #...#  #...#  .#...  #...#  ...#.
  .###.  .###.  #####  ####.  ...#.  .###.  .###.  .#...  .###.  .##..

  A      B      C      D      E      F      G      H      I      J      K      L      M
  .###.  ####.  .###.  ####.  #####  #####  .###.  #...#  .###.  ..###  #...#  #....  #...#
  #...#  #...#  #...#  #...#  #....  #....  #...#  #...#  ..#..  ...#.  #..#.  #....  ##.##
  #...#  #...#  #....  #...#  #....  #....  #....  #...#  ..#..  ...#.  #.#..  #....  #.#.#
  #####  ####.  #....  #...#  ####.  ####.  #.###  #####  ..#..  ...#.  ##...  #....  #.#.#
  #...#  #...#  #....  #...#  #....  #....  #...#  #...#  ..#..  ...#.  #.#..  #....  #...#
  #...#  #...#  #...#  #...#  #....  #....  #...#  #...#  ..#..  #..#.  #..#.  #....  #...#
  #...#  ####.  .###.  ####.  #####  #....  .####  #...#  .###.  .##..  #...#  #####  #...#

  N      O      P      Q      R      S      T      U      V      W      X      Y      Z
  #...#  .###.  ####.  .###.  ####.  .####  #####  #...#  #...#  #...#  #...#  #...#  #####
  #...#  #...#  #...#  #...#  #...#  #....  ..#..  #...#  #...#  #...#  #...#  #...#  ....#
  ##..#  #...#  #...#  #...#  #...#  #....  ..#..  #...#  #...#  #...#  .#.#.  .#.#.  ...#.
  #.#.#  #...#  ####.  #...#  ####.  .###.  ..#..  #...#  #...#  #.#.#  ..#..  ..#..  ..#..
  #..##  #...#  #....  #.#.#  #.#..  ....#  ..#..  #...#  #...#  #.#.#  .#.#.  ..#..  .#...
  #...#  #...#  #....  #..#.  #..#.  ....#  ..#..  #...#  .#.#.  ##.##  #...#  ..#..  #....
  #...#  .###.  #....  .##.#  #...#  ####.  ..#..  .###.  ..#..  #...#  #...#  ..#..  #####

  .      ,      :      -      +      /      _      °      ?
  .....  .....  .....  .....  .....  ....#  .....  .##..  .###.
  .....  .....  .##..  .....  ..#..  ....#  .....  #..#.  #...#
  .....  .....  .##..  .....  ..#..  ...#.  .....  #..#.  ....#
  .....  .....  .....  #####  #####  ..#..  .....  .##..  ...#.
  .....  .##..  .##..  .....  ..#..  .#...  .....  .....  ..#..
  .##..  ..#..  .##..  .....  ..#..  #....  .....  .....  .....
  .##..  .#...  .....  .....  .....  #....  #####  .....  ..#..
  """

// Each shape is a text of its rows.
const letters = {
  var found = Map.of_pairs([(".".repeat(35), ' ')])
  for block in specimen.split_text("\n\n") {
    lines = block.lines()
    for position, letter in lines[0].char_list() {
      if letter == ' ' { continue }
      found[lines[1..].map(line => line[position..position + 5]).join("")] = letter
    }
  }

  found
}

// A letter is 5 by 7 dots, and a dot is 2 by 2 pixels.
const letter_height = 14

// Returns ~ for what isn't a letter, with the gap after it, in black on paper.
fn letter_at(picture: Canvas, left: Int, top: Int) -> Char {
  var shape = ""
  for y in top..top + letter_height by 2 {
    for x in left..left + 12 by 2 {
      dot = picture.row(y)[x..x + 2] + picture.row(y + 1)[x..x + 2]
      if dot.all(found => found == ink.paper) {
        if x < left + 10 { shape.add(".") }
      } else {
        shape.add(if dot.all(found => found == ink.black) { "#" } else { "~" })
      }
    }
  }

  letters.get(shape) else '~'
}

// Reads from this top left corner to the right side of the picture.
pub fn text_at(picture: Canvas, left: Int, top: Int) -> Text {
  var text = ""
  for x in left..=picture.width - 12 by 12 { text.push_char(letter_at(picture, x, top)) }
  text.trim_end()
}

pub fn caption_of(picture: Canvas) -> List<Text> {
  [text_at(picture, 16, 16), text_at(picture, 16, 38)]
}

fn is_black_at(picture: Canvas, x: Int, y: Int, offsets: [(Int, Int)]) -> Bool {
  offsets.all(((right, down)) => picture.row(y + down)[x + right] == ink.black)
}

pub fn has_ring(picture: Canvas, x: Int, y: Int) -> Bool {
  is_black_at(picture, x, y, [(7, 0), (5, 5), (0, 7), (-5, 5), (-7, 0), (-5, -5), (0, -7), (5, -5)])
}

pub fn has_cross(picture: Canvas, x: Int, y: Int) -> Bool {
  is_black_at(picture, x, y, [(0, 0), (2, 2), (-2, 2), (-2, -2), (2, -2)])
}

// What a label is level with. An edge has one band just above it, and another just below.
pub type Key = edge(above: Int, below: Int) | ring | cross | stripes | nothing

fn key_at(picture: Canvas, x: Int, y: Int) -> Key {
  (above, below) = (picture.row(y - 1)[x], picture.row(y)[x])
  if ink.is_band(above) and ink.is_band(below) { return :edge(above / 2, below / 2) }
  if Set.of(picture.row(y)[x - 8..x + 8]) == Set.of([ink.light_stripe, ink.dark_stripe]) {
    return :stripes
  }

  match (has_ring(picture, x, y), has_cross(picture, x, y)) {
    (true, false) => :ring
    (false, true) => :cross
    else => :nothing
  }
}

// Finds each line of text beside a map of this width, from the top, and what its middle is level
// with.
pub fn legend_of(picture: Canvas, map_width: Int) -> List<(Text, Key)> {
  (keys_middle, text_left) = (map_width + 43, map_width + 62)
  var found = List<(Text, Key)>(), y = 38 + letter_height
  while y < picture.height {
    if picture.row(y)[text_left..].all(color => color == ink.paper) {
      y += 1
    } else {
      found.push(
        (text_at(picture, text_left, y), key_at(picture, keys_middle, y + letter_height / 2))
      )
      y += letter_height
    }
  }

  found
}
