import ./temperature { Degrees }

test "on every scale, no two inks have the same color" {
  for edge_count in 1..scale.max_bands {
    for warning in 1..=edge_count {
      bands = Scale.stepped(1, Degrees(edge_count), 1, Degrees(warning)) else panic("they fit")
      colors = palette(bands)
      used = colors[..2 * bands.band_count()] + colors[paper..]
      expect Set.of(used.map(color => (color.red, color.green, color.blue))).size == used.size
    }
  }
}

test "the last cool band is yellow, and the first hot one is orange" {
  colors = palette(Scale.stepped(20, 80, 5, 60) else panic("that's 14 bands"))
  expect colors[of_band(8)] == Color { red: 0xf6, green: 0xe8, blue: 0x4a }
  expect colors[of_band(9)] == Color { red: 0xf7, green: 0x79, blue: 0x1e }
}
