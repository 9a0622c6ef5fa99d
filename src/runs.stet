// Part of a picture as a sorted list of the places where its ink changes. Positions count pixels in
// reading order, straight on from each row to the next. A run lasts until the next one starts, so
// it may be empty, and a list's last item only says where the one before it ends.

// A position and an ink in one number, so that a vector holds many, and they sort by position.
pub type Run = i32

pub const position_limit = 1 << 23

// What one pixel adds to a Run.
pub const pixel: Run = 256

// Vector code reads and writes whole blocks, so a list needs this many spare items after its end.
pub const lanes = 16

pub inline fn run(position: Int, ink: u8) -> Run { i32(position * pixel + Int(ink)) }

pub inline fn position_of(found: Run) -> i32 { found >> 8 }

pub inline fn ink_of(found: Run) -> u8 { u8.wrap(found) }
