// What a pixel's byte stands for. Each is a position in the picture's palette.
import ./png { Color }
import ./scale { Band, Scale }

// Each band has two inks in a row: its color, and the shade for where it's on a line.
pub fn of_band(band: Band) -> u8 { u8(2 * band) }

pub fn on_line(ink: u8) -> u8 { ink | 1 }

pub fn is_band(ink: u8) -> Bool { ink < paper }

// Every ink that isn't a band's comes after those.
pub const paper: u8 = 2 * scale.max_bands
pub const light_stripe: u8 = paper + 1
pub const dark_stripe: u8 = paper + 2
pub const white: u8 = paper + 3
pub const black: u8 = paper + 4

// These two are only found in runs. Each stands for pixels of several inks.
pub const stripes: u8 = paper + 5
pub const legend: u8 = paper + 6

// Bands up to the warning run from blue to yellow, and those over it from orange to purple, so a
// glance tells them apart. No band is gray, black or white.
const cool_ramp = [0x2b3f9e, 0x2f8fd8, 0x3fc4b4, 0x8fd45c, 0xf6e84a]
const hot_ramp = [0xf7791e, 0xd91a24, 0x96189c]

// Returns the color of each ink.
pub fn palette(bands: Scale) -> List<Color> {
  var colors = List.filled(Int(black) + 1, gray(0))
  for band in 0..bands.band_count() {
    color = if band < bands.first_hot {
      along(cool_ramp, band, bands.first_hot)
    } else {
      along(hot_ramp, band - bands.first_hot, bands.band_count() - bands.first_hot)
    }

    colors[of_band(band)] = color
    colors[on_line(of_band(band))] = Color {
      red: color.red / 3,
      green: color.green / 3,
      blue: color.blue / 3,
    }
  }

  colors[paper] = gray(244)
  colors[light_stripe] = gray(205)
  colors[dark_stripe] = gray(120)
  colors[white] = gray(255)
  colors
}

fn gray(level: u8) -> Color { Color { red: level, green: level, blue: level } }

// Returns one of `count` colors that are spread evenly from the ramp's first to its last.
fn along(ramp: [Int], number: Int, count: Int) -> Color {
  gaps = max(count - 1, 1)
  position = number * (ramp.size - 1)
  stop = min(position / gaps, ramp.size - 2)
  past = position - stop * gaps
  channels = [16, 8, 0].map(shift => {
    (before, after) = ((ramp[stop] >> shift) & 255, (ramp[stop + 1] >> shift) & 255)
    u8((before * (gaps - past) + after * past) / gaps)
  })

  Color { red: channels[0], green: channels[1], blue: channels[2] }
}
