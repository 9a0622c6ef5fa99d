fn edges(low: Temperature, high: Temperature, step: Temperature, warning: Temperature) -> Text? {
  scale = try Scale.stepped(low, high, step, warning)
  expect scale.warning() == warning
  scale.edges.map(temperature.show).join(" ")
}

test edges {
  20, 40, 10, 30             => "20 30 40"
  20, 45, 10, 32.5           => "20 30 32.5 40 45"
  20, 40, 10, -5             => "-5 20 30 40"
  20, 40, 10, 60             => "20 30 40 60"
  60, 60, 10, 60             => "60"
  -273.15, 10_000, 0.001, 60 => none
}

test "there may be 64 bands, and no more" {
  expect Scale.stepped(1, 63, 1, 60)?.band_count() == 64
  expect Scale.stepped(1, 63, 1, 60.5) is none
  expect Scale.stepped(0, 63, 1, 60) is none
}
