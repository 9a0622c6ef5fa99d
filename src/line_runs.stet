// Adds the thin lines between bands to a strip of runs. It reads the strip three times over, as it
// is and moved down and up by a row, and so has each pixel's neighbors above and below.
import masks
import ./ink
import ./runs { Run, lanes, pixel }

// Where the next run is in each of the three readings.
pub data Cursors { above: Size, here: Size, below: Size }

// How many runs `add_lines` needs room for, if it reads this many.
pub fn room_for(count: Size) -> Size { 9 * count + 4 * lanes }

const paper = i32(ink.paper)

inline fn ink_in(found: Run) -> i32 { found & 255 }
inline fn start_of(found: Run) -> Run { found & ~255 }

// Reads from `start` until `here` reaches `end`, and returns how many runs it put in `out`, not
// counting their end. Their positions count from the first. The rows on both sides of the strip
// have to be in `found`, and no band may touch the start or the end of a row, but for one pixel at
// the start of every row.
pub simd fn add_lines(
  found: [Run],
  start: Cursors,
  end: Size,
  row_length: Size,
  edit out: [Run],
) -> Size {
  row = i32(row_length) * pixel
  origin = start_of(found[start.here])
  shifts = Shifts { above: row - origin, here: -origin, below: -row - origin }
  limit = start_of(found[end]) - origin

  var at = start, count: Size = 0
  while at.here < end {
    matched =
      min(add_matching(found, at, shifts, edit out[count..count + 2 * lanes]), end - at.here)
    at = Cursors { above: at.above + matched, here: at.here + matched, below: at.below + matched }
    count += 2 * matched
    if matched < lanes {
      count = add_tangled(found, edit at, shifts, limit, edit out, count)
    }
  }

  out[count] = limit
  count
}

// What to add to a run in each reading, to put it where it's a neighbor.
data Shifts { above: Run, here: Run, below: Run }

// Usually the three rows have the same change of ink at nearly the same place, well before their
// next. Its line is then one run, on the warmer side, that reaches as far as the farthest of them.
// This writes two runs for each of the next eight changes, and returns how many began that way.
inline fn add_matching(found: [Run], at: Cursors, shifts: Shifts, edit out: [Run]) -> Size {
  require out.size == 2 * lanes

  above = found[at.above..at.above + lanes + 1]
  here = found[at.here - 1..at.here + lanes + 1]
  below = found[at.below..at.below + lanes + 1]

  // Lanes past the end of the window hold anything, so their sums may wrap.
  var lines = [Run(0); lanes], afters = [Run(0); lanes], tangled: u32 = 0
  for k in 0..lanes {
    (up, own, down) =
      (above[k] +% shifts.above, here[k + 1] +% shifts.here, below[k] +% shifts.below)
    (left, right) = (ink_in(here[k]), ink_in(own))
    has_line = max(left, right) < paper
    warms = has_line & (right > left)
    cools = has_line & (right < left)
    reach = max(max(up, down), if warms { own +% pixel } else { own })
    cool_line = start_of(min(min(up, down), own -% pixel)) | left | 1
    lines[k] = if warms { own | 1 } else if cools { cool_line } else { start_of(own) }
    afters[k] = if warms { reach } else { own }

    following = min(
      min(above[k + 1] +% shifts.above, below[k + 1] +% shifts.below),
      here[k + 2] +% shifts.here,
    )
    is_tangled = (ink_in((up ^ own) | (down ^ own)) != 0) | (reach >= start_of(following))
    tangled |= if is_tangled { u32(1) << k } else { 0 }
  }

  for k in 0..lanes {
    out[2 * k] = lines[k]
    out[2 * k + 1] = afters[k]
  }

  masks.first_set_bit(u64(tangled) | (1 << lanes))
}

// Takes one change at a time, from whichever row has the next, until the three rows agree again.
// Returns the new count.
inline fn add_tangled(
  found: [Run],
  edit at: Cursors,
  shifts: Shifts,
  limit: Run,
  edit out: [Run],
  first_count: Size,
) -> Size {
  var count = first_count
  var own = ink_in(found[at.here - 1]), up = own, down = own
  var next_up = found[at.above] + shifts.above
  var next_own = found[at.here] + shifts.here
  var next_down = found[at.below] + shifts.below
  loop {
    place = start_of(min(next_own, min(next_up, next_down)))
    if place >= limit { return count }

    left = own
    while start_of(next_up) == place {
      at.above += 1
      (up, next_up) = (ink_in(next_up), found[at.above] + shifts.above)
    }

    while start_of(next_own) == place {
      at.here += 1
      (own, next_own) = (ink_in(next_own), found[at.here] + shifts.here)
    }

    while start_of(next_down) == place {
      at.below += 1
      (down, next_down) = (ink_in(next_down), found[at.below] + shifts.below)
    }

    // A line of one pixel, just before this, ended here.
    if count > 0 and start_of(out[count - 1]) == place { count -= 1 }
    if own < left < paper { put(edit out, edit count, (place - pixel) | left | 1) }
    shade = own | i32(Int(min(up, down) < own < paper))
    if left < own < paper {
      put(edit out, edit count, place | own | 1)
      put(edit out, edit count, (place + pixel) | shade)
    } else {
      put(edit out, edit count, place | shade)
    }

    agree = (up ^ own) | (down ^ own) | ink_in((next_up ^ next_own) | (next_down ^ next_own)) == 0
    if agree and min(next_own, min(next_up, next_down)) >= place + 2 * pixel { return count }
  }
}

inline fn put(edit out: [Run], edit count: Size, next: Run) {
  out[count] = next
  count += Int(count == 0 or ink_in(out[count - 1]) != ink_in(next))
}
