import ./reader

fn drawn(text: Str, letters: Int) -> Canvas {
  var picture = Canvas(letters * advance, height, ink.paper)
  draw(edit picture, 0, 0, text)
  picture
}

test "no two characters look the same" {
  letters = " 0123456789abcdefghijklmnopqrstuvwxyz.,:-+/_°?".char_list()
  expect Set.of(letters.map(letter => drawn("{letter}", 1).pixels)).size == letters.size
}

test "every character reads as itself" {
  text = "0123456789 abcdefghijklmnopqrstuvwxyz ABCDEFGHIJKLMNOPQRSTUVWXYZ .,:-+/_°?"
  expect reader.text_at(drawn(text, text.char_count()), 0, 0) == text.upper_ascii()
}

test "a glyph is drawn the right way up, at twice its size" {
  picture = drawn("L", 1)
  expect picture.row(0).count(found => found == ink.black) == 2 and picture.row(0)[0] == ink.black
  expect picture.row(13).count(found => found == ink.black) == 10
}

test "text that doesn't fit ends in dots, and an unknown character is a question mark" {
  expect drawn("1234567", 6) == drawn("123...", 6)
  expect drawn("123456", 6) != drawn("123...", 6)
  expect drawn("é\n", 2) == drawn("??", 2)
}
