// The key beside the map: a swatch for each band, with the hottest on top, and then the symbols.
import ./canvas { Canvas, Spot }
import ./font
import ./ink
import ./marks
import ./scale { Scale }
import ./stripes
import ./temperature

const swatch = 22
const gap = 8
const symbol_height = swatch + gap

pub fn width(scale: Scale) -> Int {
  longest = labels(scale).map(label => label.size).max() else panic("the warning is an edge")
  swatch + gap + max(longest, "unknown".size) * font.advance
}

pub fn height(scale: Scale) -> Int { scale.band_count() * swatch + 3 * symbol_height }

fn labels(scale: Scale) -> List<Text> {
  scale.edges.map(
    edge => temperature.show(edge) + if edge == scale.warning() { " limit" } else { "" }
  )
}

pub fn draw(edit picture: Canvas, left: Int, top: Int, scale: Scale) {
  bottom = top + scale.band_count() * swatch
  text_left = left + swatch + gap
  for band in 0..scale.band_count() {
    picture.fill_box(left, bottom - (band + 1) * swatch, swatch, swatch, ink.of_band(band))
  }

  for number, label in labels(scale) {
    edge = bottom - (number + 1) * swatch
    picture.fill_box(left + swatch, edge - 1, gap / 2, 1, ink.black)
    font.draw(edit picture, text_left, edge - font.height / 2, label)
  }

  for number, label in ["hot", "failed", "unknown"] {
    font.draw(
      edit picture,
      text_left,
      symbol_top(bottom, number) + (swatch - font.height) / 2,
      label,
    )
  }

  for number, mark in [marks.Mark.ring, :cross] {
    corner = Spot { column: left, row: symbol_top(bottom, number) }
    marks.draw(edit picture, mark, corner, [Spot { column: swatch / 2, row: swatch / 2 }])
  }

  for row in symbol_top(bottom, 2)..symbol_top(bottom, 2) + swatch {
    stripes.fill(edit picture.row(row)[left..left + swatch], 0, row)
  }
}

fn symbol_top(bottom: Int, number: Int) -> Int { bottom + gap + number * symbol_height }
