// Part of a picture as a sorted list of the places where its ink changes. Positions count pixels in
// reading order, straight on from each row to the next. A run lasts until the next one starts, so
// it may be empty, and a list's last item only says where the one before it ends.

// A position and an ink in one number, so that a vector holds many, and they sort by position.
pub type Run = i32

pub const position_limit = 1 << 23

// What one pixel adds to a Run.
pub const pixel: Run = 256

// Vector code reads and writes whole blocks, so a list needs this many spare items after its end.
pub const lanes = 16

// A strip's runs go through every stage while they're in the fastest cache.
pub const strip_rows = 32

pub inline fn run(position: Int, ink: u8) -> Run { i32(position * pixel + Int(ink)) }

pub inline fn position_of(found: Run) -> i32 { found >> 8 }

pub inline fn ink_of(found: Run) -> u8 { u8.wrap(found) }

pub spec fn are_sorted(found: [Run]) -> Bool {
  every later in 0..found.size {
    every at in 0..later { position_of(found[at]) <= position_of(found[later]) }
  }
}

// Whether these runs and their end, which is the last item, cover `size` pixels from position 0.
pub spec fn fill(found: [Run], size: Int) -> Bool {
  found.size >= 2
    and are_sorted(found)
    and position_of(found[0]) == 0
    and position_of(found[found.size - 2]) < size
    and found[found.size - 1] == size * pixel
}

// The ink of the last run that starts by this position, or -1 if none does.
pub spec fn ink_at(found: [Run], position: Int) -> Int {
  last = found.last() else return -1
  if position_of(last) <= position {
    ink_of(last)
  } else {
    ink_at(found[..found.size - 1], position)
  }
}

pub proof fn push_run(found: [Run], next: Run) {
  spec more = found + [next]
  claim every position: Int {
    ink_at(more, position)
      == if position_of(next) <= position { ink_of(next) } else { ink_at(found, position) }
  }

  claim if are_sorted(found)
      and (found.size == 0 or position_of(found[found.size - 1]) <= position_of(next)) {
    are_sorted(more)
  }
}
