// Adds the thin lines between bands to a strip of runs. It reads the strip three times over, as it
// is and moved down and up by a row, and so has each pixel's neighbors above and below.
import masks
import ./ink
import ./runs { Run, lanes, pixel }

// Where the next run is in each of the three readings.
pub data Cursors { above: Size, here: Size, below: Size }

inline fn Cursors.after(self, count: Size) -> Cursors {
  Cursors { above: @above + count, here: @here + count, below: @below + count }
}

// How many runs `add_lines` needs room for, if it reads this many.
pub fn room_for(count: Size) -> Size { 9 * count + 4 * lanes }

const paper = i32(ink.paper)

inline fn ink_in(found: Run) -> i32 { found & 255 }
inline fn start_of(found: Run) -> Run { found & ~255 }

// Reads from `start` until `here` reaches `end`, and returns how many runs it put in `out`, not
// counting their end. Their positions count from the first. The rows on both sides of the strip
// have to be in `found`, and no band may touch the start or the end of a row, but for one pixel at
// the start of every row.
pub simd fn add_lines(
  found: [Run],
  start: Cursors,
  end: Size,
  row_length: Size,
  edit out: [Run],
) -> Size {
  row = i32(row_length) * pixel
  origin = start_of(found[start.here])
  shifts = Shifts { above: row - origin, here: -origin, below: -row - origin }
  limit = start_of(found[end]) - origin

  var at = start, count: Size = 0
  while at.here < end {
    tangled = add_matching(found, at, shifts, edit out[count..count + 2 * lanes])
    if tangled == 0 and at.here + lanes <= end {
      (at, count) = (at.after(lanes), count + 2 * lanes)
      continue
    }

    matched = min(masks.first_set_bit(u64(tangled)), end - at.here)
    at = at.after(matched)
    count = add_tangled(found, edit at, shifts, limit, edit out, count + 2 * matched)
  }

  out[count] = limit
  count
}

// What to add to a run in each reading, to put it where it's a neighbor.
data Shifts { above: Run, here: Run, below: Run }

// Usually the three rows have the same change of ink at nearly the same place, well before their
// next. Its line is then one run, on the warmer side, that reaches as far as the farthest of them.
// This writes two runs for each of the next `lanes` changes, and returns a bit for each that isn't
// like that.
inline fn add_matching(found: [Run], at: Cursors, shifts: Shifts, edit out: [Run]) -> u32 {
  require out.size == 2 * lanes

  above = found[at.above..at.above + lanes + 1]
  here = found[at.here - 1..at.here + lanes + 1]
  below = found[at.below..at.below + lanes + 1]

  // Lanes past the end of the window hold anything, so their sums may wrap.
  var lines = [Run(0); lanes], afters = [Run(0); lanes], tangled: u32 = 0
  for k in 0..lanes {
    (up, own, down) =
      (above[k] +% shifts.above, here[k + 1] +% shifts.here, below[k] +% shifts.below)
    (left, right) = (ink_in(here[k]), ink_in(own))
    has_line = max(left, right) < paper
    warms = has_line & (right > left)
    cools = has_line & (right < left)
    reach = max(max(up, down), if warms { own +% pixel } else { own })
    cool_line = start_of(min(min(up, down), own -% pixel)) | left | 1
    lines[k] = if warms { own | 1 } else if cools { cool_line } else { start_of(own) }
    afters[k] = if warms { reach } else { own }

    following = min(
      min(above[k + 1] +% shifts.above, below[k + 1] +% shifts.below),
      here[k + 2] +% shifts.here,
    )
    is_tangled = (ink_in((up ^ own) | (down ^ own)) != 0) | (reach >= start_of(following))
    tangled |= if is_tangled { u32(1) << k } else { 0 }
  }

  for k in 0..lanes {
    out[2 * k] = lines[k]
    out[2 * k + 1] = afters[k]
  }

  tangled
}

// Takes one change at a time, from whichever row has the next, until the three rows agree again.
// Returns the new count. Which row that is can't be predicted, so this computes instead of
// branching: it writes each run that it might need, and counts the ones that it does.
inline fn add_tangled(
  found: [Run],
  edit at: Cursors,
  shifts: Shifts,
  limit: Run,
  edit out: [Run],
  first_count: Size,
) -> Size {
  var above = at.above, here = at.here, below = at.below, count = first_count
  var left = Int(found[here - 1]) & 255, own = left, up = left, down = left, was_line = 0
  var next_up = Int(found[above]) + shifts.above
  var next_own = Int(found[here]) + shifts.here
  var next_down = Int(found[below]) + shifts.below
  var place = min(next_own, min(next_up, next_down)) & ~255
  while place < limit {
    after = place + pixel
    up = if next_up < after { next_up & 255 } else { up }
    own = if next_own < after { next_own & 255 } else { own }
    down = if next_down < after { next_down & 255 } else { down }
    above += Int(next_up < after)
    here += Int(next_own < after)
    below += Int(next_down < after)
    next_up = Int(found[above]) + shifts.above
    next_own = Int(found[here]) + shifts.here
    next_down = Int(found[below]) + shifts.below
    next_place = min(next_own, min(next_up, next_down)) & ~255
    if next_place == place { continue }

    edit three = out[count..count + 3]
    three[0] = i32(place - pixel + left) | 1
    first = Int(own < band_or_lowest(left)) & ~was_line

    (is_along, warms) = (Int(min(up, down) < band_or_lowest(own)), Int(left < band_or_lowest(own)))
    is_line = is_along | warms
    three[first] = i32(place + own + is_line)
    second = first + (Int(own != left) | (is_line ^ was_line))

    has_room = Int(next_place > after)
    three[second] = i32(after + own)
    ends = warms & has_room & ~is_along
    count += second + ends
    (left, was_line, place) = (own, is_line ^ ends, next_place)

    differences = (up ^ own) | (down ^ own) | (next_up ^ next_own) | (next_down ^ next_own)
    if (differences & 255) | (has_room ^ 1) == 0 { break }
  }

  at = Cursors { above, here, below }
  count
}

// No ink is cooler than one that isn't a band's.
inline fn band_or_lowest(color: Int) -> Int {
  if color < paper { color } else { 0 }
}
