// Adds the thin lines between bands to a strip of runs. It reads the strip three times over, as it
// is and moved down and up by a row, and so has each pixel's neighbors above and below.
import masks
import ./ink
import ./runs { Run, are_sorted, ink_at, ink_of, lanes, pixel, position_of }

part proofs/lining

// Where the next run is in each of the three readings.
pub data Cursors { above: Size, here: Size, below: Size }

inline fn Cursors.after(self, count: Size) -> Cursors {
  Cursors { above: @above + count, here: @here + count, below: @below + count }
}

// The strip is read as the row above, its own and the row below, and a change of ink in any of
// those readings may have up to three runs written for it, by `add_change`.
const reading_count = 3
const most_runs_per_change = 3

// `add_matching` always writes a whole block, with two runs for each lane, however few of them
// count.
const block_runs = 2 * lanes

// How many runs `add_lines` needs room for, if it reads this many. One spare block is for what's
// written past the last run that counts, and the other more than covers the runs' end.
pub fn room_for(count: Size) -> Size {
  reading_count * most_runs_per_change * count + 2 * block_runs
}

const paper = i32(ink.paper)

inline fn ink_in(found: Run) -> i32 { found & 255 }
inline fn start_of(found: Run) -> Run { found & ~255 }

// A pixel is left as it was, or else it's a band's and gets the dark shade of that same band.
pub spec fn keeps_band(now: Int, was: Int) -> Bool {
  now == was or (0 <= was < paper and was % 2 == 0 and now == was + 1)
}

// Reads from `start` until `here` reaches its end, and returns how many runs it put in `out`, not
// counting their end. Their positions count from the first. The rows on both sides of the strip
// have to be in `found`, and no band may touch the start or the end of a row, but for one pixel at
// the start of every row.
pub simd fn add_lines(
  found: [Run],
  start: Cursors,
  end: Cursors,
  row_length: Size,
  edit out: [Run],
) -> Size {
  spec job = Job { found, start, end, row_length }
  claim result < out.size
  claim if job.is_sound() {
    runs.fill(out[..=result], job.size()) and job.keeps_bands(out[..result], end.here)
  }

  row = i32(row_length) * pixel
  origin = start_of(found[start.here])
  shifts = Shifts { above: row - origin, here: -origin, below: -row - origin }
  limit = start_of(found[end.here]) - origin

  var at = start, count: Size = 0
  while at.here < end.here {
    invariant count <= out.size and if job.is_sound() { job.has_reached(out[..count], at) }

    tangled = add_matching(found, at, shifts, edit out[count..count + block_runs])
    if tangled == 0 and at.here + lanes <= end.here {
      proof if job.is_sound() { job.changes_are_matched(out, count, at, shifts, lanes) }
      (at, count) = (at.after(lanes), count + block_runs)
      continue
    }

    matched = min(masks.first_set_bit(u64(tangled)), end.here - at.here)
    proof if job.is_sound() { job.changes_are_matched(out, count, at, shifts, matched) }
    at = at.after(matched)
    count =
      add_tangled(found, edit at, shifts, limit, edit out, count + 2 * matched, proof_only(job))
  }

  out[count] = limit
  count
}

// What to add to a run in each reading, to put it where it's a neighbor.
data Shifts { above: Run, here: Run, below: Run }

// Usually the three rows have the same change of ink at nearly the same place, well before their
// next. Its line is then one run, on the warmer side, that reaches as far as the farthest of them.
// This writes two runs for each of the next `lanes` changes, and returns a bit for each that isn't
// like that.
inline fn add_matching(found: [Run], at: Cursors, shifts: Shifts, edit out: [Run]) -> u32 {
  require out.size == block_runs
  claim result < 1 << lanes
  claim every k in 0..lanes {
    has_bit32(result, k) or is_matched(found, at, k, shifts, out[2 * k], out[2 * k + 1])
  }

  above = found[at.above..at.above + lanes + 1]
  here = found[at.here - 1..at.here + lanes + 1]
  below = found[at.below..at.below + lanes + 1]

  // Lanes past the end of the window hold anything, so their sums may wrap.
  var lines = [Run(0); lanes], afters = [Run(0); lanes], tangled: u32 = 0
  for k in 0..lanes {
    invariant tangled < 1 << lanes
    invariant every n in 0..k {
      has_bit32(tangled, n) or is_matched(found, at, n, shifts, lines[n], afters[n])
    }

    (up, own, down) =
      (above[k] +% shifts.above, here[k + 1] +% shifts.here, below[k] +% shifts.below)
    following = min(
      min(above[k + 1] +% shifts.above, below[k + 1] +% shifts.below),
      here[k + 2] +% shifts.here,
    )
    (line, after, is_tangled) = match_change(up, own, down, here[k], following)
    (lines[k], afters[k]) = (line, after)
    tangled |= if is_tangled { u32(1) <<% k } else { 0 }
  }

  for k in 0..lanes {
    invariant every n in 0..k { out[2 * n] == lines[n] and out[2 * n + 1] == afters[n] }

    out[2 * k] = lines[k]
    out[2 * k + 1] = afters[k]
  }

  tangled
}

// Returns the line's run, the run after it, and whether the change is tangled. Here and below,
// `| 1` gives a run its band's dark shade, as `ink.on_line` does.
inline fn match_change(
  up: Run,
  own: Run,
  down: Run,
  previous: Run,
  following: Run,
) -> (Run, Run, Bool) {
  claim result.2 or is_match(up, own, down, previous, following, result.0, result.1)

  (left, right) = (ink_in(previous), ink_in(own))
  has_line = max(left, right) < paper
  warms = has_line & (right > left)
  cools = has_line & (right < left)
  reach = max(max(up, down), if warms { own +% pixel } else { own })
  cool_line = start_of(min(min(up, down), own -% pixel)) | left | 1
  line = if warms { own | 1 } else if cools { cool_line } else { start_of(own) }
  is_tangled = (ink_in((up ^ own) | (down ^ own)) != 0) | (reach >= start_of(following))
  (line, if warms { reach } else { own }, is_tangled)
}

// Takes one change at a time, from whichever row has the next, until the three rows agree again.
// Returns the new count. Which row that is can't be predicted, so this computes instead of
// branching: it writes each run that it might need, and counts the ones that it does.
inline fn add_tangled(
  found: [Run],
  edit at: Cursors,
  shifts: Shifts,
  limit: Run,
  edit out: [Run],
  first_count: Size,
  job: ProofOnly<Job>,
) -> Size {
  proved require first_count <= out.size and job.found == found
  proved require if job.is_sound() {
    job.has_shifts(shifts)
      and limit == job.size() * pixel
      and job.has_reached(out[..first_count], at)
  }

  claim result <= out.size and if job.is_sound() { job.has_reached(out[..result], at) }

  var above = at.above, here = at.here, below = at.below, count = first_count
  var left = Int(found[here - 1]) & 255, own = left, up = left, down = left, was_line = 0
  var next_up = Int(found[above]) + shifts.above
  var next_own = Int(found[here]) + shifts.here
  var next_down = Int(found[below]) + shifts.below
  var place = min(next_own, min(next_up, next_down)) & ~255

  // The runs from `settled` up to `here` all start at `place`, and have yet to be written.
  spec var settled = here
  while place < limit {
    invariant up >= 0 and down >= 0
    invariant count <= out.size
      and 0 <= was_line <= 1
      and 0 <= left < 256
      and 0 <= own < 256
      and place % 256 == 0
    invariant if job.is_sound() {
      job.has_read(Cursors { above, here, below }, place / 256, settled)
        and job.is_lined(out[..count], settled, place / 256)
        and left == ink_of(found[settled - 1])
        and own == ink_of(found[here - 1])
        and next_up == Int(found[above]) + shifts.above
        and next_own == Int(found[here]) + shifts.here
        and next_down == Int(found[below]) + shifts.below
    }

    spec was_at = Cursors { above, here, below }
    after = place + pixel
    up = if next_up < after { next_up & 255 } else { up }
    own = if next_own < after { next_own & 255 } else { own }
    down = if next_down < after { next_down & 255 } else { down }
    above += Int(next_up < after)
    here += Int(next_own < after)
    below += Int(next_down < after)
    next_up = Int(found[above]) + shifts.above
    next_own = Int(found[here]) + shifts.here
    next_down = Int(found[below]) + shifts.below
    next_place = min(next_own, min(next_up, next_down)) & ~255
    spec now_at = Cursors { above, here, below }
    proof if job.is_sound() {
      job.cursors_move_on(was_at, now_at, place / 256, settled)
      prove next_place == 256 * job.next(now_at) and own == ink_of(found[here - 1])
    }

    if next_place == place { continue }

    has_room = Int(next_place > after)
    spec before = out[..count]
    (written, is_line) = add_change(
      edit out[count..count + most_runs_per_change],
      place,
      left,
      own,
      min(up, down),
      was_line,
      has_room,
    )
    proof if job.is_sound() {
      job.change_is_lined(before, out[count..count + written], now_at, place / 256, settled)
      prove out[..count + written] == before + out[count..count + written]
    }

    count += written
    (left, was_line, place) = (own, is_line, next_place)
    spec settled = here

    // The rows agree again once they have the same ink, and the same one next, with room for a
    // line.
    differences = (up ^ own) | (down ^ own) | (next_up ^ next_own) | (next_down ^ next_own)
    if (differences & 255) | (has_room ^ 1) == 0 { break }
  }

  at = Cursors { above, here, below }
  count
}

// Writes the runs for one place. `beside` is the cooler of the inks above and below it. Returns how
// many of them count, and whether the last is a line's.
inline fn add_change(
  edit three: [Run],
  place: Int,
  left: Int,
  own: Int,
  beside: Int,
  was_line: Int,
  has_room: Int,
) -> (Size, Int) {
  proved require beside >= 0
  proved require place % 256 == 0,
    0 <= left < 256,
    0 <= own < 256,
    0 <= was_line <= 1,
    0 <= has_room <= 1,
    three.size == 3
  claim result.0 <= 3
    and 0 <= result.1 <= 1
    and is_change(three[..result.0], place / 256, has_room == 1, left, own)

  // If it cools here, the pixel before is on a line, unless it already was.
  three[0] = i32(place - pixel + left) | 1
  first = Int(own < band_or_lowest(left)) & ~was_line

  // This pixel is on a line if a cooler band is above or below it, or on its left.
  (is_along, warms) = (Int(beside < band_or_lowest(own)), Int(left < band_or_lowest(own)))
  is_line = is_along | warms
  three[first] = i32(place + (own | is_line))
  second = first + (Int(own != left) | (is_line ^ was_line))

  // A line that's only for the band on its left ends after one pixel.
  three[second] = i32(place + pixel + own)
  ends = warms & has_room & ~is_along
  (second + ends, is_line ^ ends)
}

// No ink is cooler than one that isn't a band's.
inline fn band_or_lowest(color: Int) -> Int {
  if color < paper { color } else { 0 }
}
