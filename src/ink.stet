// What a pixel's byte stands for. Each is a position in the picture's palette.
import ./scale { Band }

pub fn of_band(band: Band) -> u8 { u8(2 * band) }

// Every ink that isn't a band's comes after those.
pub const paper: u8 = 2 * scale.max_bands
pub const light_stripe: u8 = paper + 1
pub const dark_stripe: u8 = paper + 2
