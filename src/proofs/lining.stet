// Why adding the lines keeps the runs in order, and leaves every pixel in its band.
part of line_runs

// The arguments of `add_lines`.
pub spec data Job { found: [Run], start: Cursors, end: Cursors, row_length: Int }

spec fn Job.start_at(self, index: Int) -> Int {
  if 0 <= index < @found.size { position_of(@found[index]) } else { 0 }
}

pub spec fn Job.origin(self) -> Int { @start_at(@start.here) }

pub spec fn Job.size(self) -> Int { @start_at(@end.here) - @origin() }

// The rows are sorted and evenly spaced. The strip's first run is one pixel of a band's ink, and
// the one before it isn't a band's.
pub spec fn Job.is_sound(self) -> Bool {
  opaque

  @row_length > 0
    and @origin() >= 0
    and @start.above < @start.here < min(@start.below, @end.here)
    and @start.above <= @end.above <= @end.below
    and max(@start.below, @end.here) <= @end.below < @found.size
    and (every later in @start.above..=@end.below {
      every at in @start.above..later { @start_at(at) <= @start_at(later) }
    })
    and @start_at(@start.above) == @origin() - @row_length
    and @start_at(@start.below) == @origin() + @row_length
    and @start_at(@end.above) == @start_at(@end.here) - @row_length
    and @start_at(@end.below) == @start_at(@end.here) + @row_length
    and @start_at(@start.here + 1) > @origin()
    and ink_of(@found[@start.here]) < paper <= ink_of(@found[@start.here - 1])
}

pub spec fn Job.keeps_bands(self, out: [Run], here: Int) -> Bool {
  @start.here <= here <= @found.size and every position in 0..@size() {
    keeps_band(ink_at(out, position), ink_at(@found[@start.here..here], @origin() + position))
  }
}

spec fn Job.has_shifts(self, shifts: Shifts) -> Bool {
  shifts.here == -@origin() * pixel
    and shifts.above == (@row_length - @origin()) * pixel
    and shifts.below == (-@row_length - @origin()) * pixel
    and @size() < runs.position_limit
}

// The position of the next change in any of the three rows.
spec fn Job.next(self, at: Cursors) -> Int {
  min(@start_at(at.above) + @row_length, min(@start_at(at.here), @start_at(at.below) - @row_length))
    - @origin()
}

spec fn Job.is_within(self, at: Cursors) -> Bool {
  @start.above <= at.above <= @end.above
    and @start.here <= at.here <= @end.here
    and @start.below <= at.below <= @end.below
}

// `out` has the runs before `here`, and nothing has happened from the position `next` on.
spec fn Job.is_lined(self, out: [Run], here: Int, next: Int) -> Bool {
  opaque

  if here == @start.here { return out.size == 0 and next == 0 }
  out.size > 0
    and are_sorted(out)
    and position_of(out[0]) == 0
    and position_of(out[out.size - 1]) < next
    and @start_at(here - 1) - @origin() < next
    and @keeps_bands(out, here)
}

spec fn Job.has_reached(self, out: [Run], at: Cursors) -> Bool {
  @is_within(at) and @is_lined(out, at.here, @next(at))
}

// What's known of the runs at some cursors, and of the ones after them.
proof fn Job.cursors_are_in_order(self, at: Cursors) {
  require @is_sound(), @is_within(at)
  claim @size() < runs.position_limit - 1
  claim 0 < at.here and max(at.above, max(at.here, at.below)) < @found.size
  claim 0 <= @start_at(at.above) + @row_length - @origin() <= @size()
  claim 0 <= @start_at(at.here) - @origin() <= @size()
  claim 0 <= @start_at(at.below) - @row_length - @origin() <= @size()
  claim if at.above == @end.above {
    @start_at(at.above) + @row_length - @origin() == @size()
  } else {
    at.above + 1 < @found.size and @start_at(at.above) <= @start_at(at.above + 1)
  }

  claim at.here == @end.here
    or (at.here + 1 < @found.size
      and @start_at(at.here) <= @start_at(at.here + 1) <= @origin() + @size())
  claim if at.below == @end.below {
    @start_at(at.below) - @row_length - @origin() == @size()
  } else {
    at.below + 1 < @found.size and @start_at(at.below) <= @start_at(at.below + 1)
  }

  claim @start_at(@start.here + 1) > @origin()
    and ink_of(@found[@start.here]) < paper <= ink_of(@found[@start.here - 1])
}

// The runs from `settled` up to `here` all start at one position, so only the last has any pixels.
proof fn Job.last_run_wins(self, settled: Int, here: Int, place: Int) {
  require @start.here <= settled <= here <= @found.size,
    every at in settled..here { @start_at(at) == @origin() + place }
  decreases here - settled
  claim every position: Int {
    ink_at(@found[@start.here..here], position)
      == if settled < here and position >= @origin() + place {
        ink_of(@found[here - 1])
      } else {
        ink_at(@found[@start.here..settled], position)
      }
  }

  if settled < here { @last_run_wins(settled, here - 1, place) }
}

// Matching changes

spec fn is_match(
  up: Run,
  own: Run,
  down: Run,
  previous: Run,
  following: Run,
  line: Run,
  after: Run,
) -> Bool {
  if 0 <= own < (runs.position_limit - 1) * pixel {
    ink_of(after) == ink_of(own)
      and position_of(line) <= position_of(own) <= position_of(after) < position_of(following)
      and max(position_of(up), position_of(down)) < position_of(following)
      and if position_of(line) == position_of(own) {
        position_of(after) == position_of(own) or keeps_band(ink_of(line), ink_of(own))
      } else {
        position_of(line) >= min(position_of(own), min(position_of(up), position_of(down))) - 1
          and position_of(after) == position_of(own)
          and ink_of(previous) < paper
          and keeps_band(ink_of(line), ink_of(previous))
      }
  }
}

spec fn is_matched(
  found: [Run],
  at: Cursors,
  k: Int,
  shifts: Shifts,
  line: Run,
  after: Run,
) -> Bool {
  opaque

  (above, here, below) = (at.above + k, at.here + k, at.below + k)
  k >= 0
    and here > 0
    and max(above, max(here, below)) + 1 < found.size
    and is_match(
      found[above] +% shifts.above,
      found[here] +% shifts.here,
      found[below] +% shifts.below,
      found[here - 1],
      min(
        min(found[above + 1] +% shifts.above, found[below + 1] +% shifts.below),
        found[here + 1] +% shifts.here,
      ),
      line,
      after,
    )
}

proof fn Job.changes_are_matched(
  self,
  out: [Run],
  count: Int,
  at: Cursors,
  shifts: Shifts,
  matched: Int,
) {
  require @is_sound(),
    @has_shifts(shifts),
    0 <= count,
    0 <= matched,
    count + 2 * matched <= out.size
  require @has_reached(out[..count], at), at.here + matched <= @end.here
  require every k in 0..matched {
    is_matched(@found, at, k, shifts, out[count + 2 * k], out[count + 2 * k + 1])
  }

  decreases matched
  claim at.above + matched <= @end.above and at.below + matched <= @end.below
  claim @has_reached(out[..count + 2 * matched], at.after(matched))

  if matched > 0 {
    @changes_are_matched(out, count, at, shifts, matched - 1)
    size = count + 2 * (matched - 1)
    @change_is_matched(out[..size], at.after(matched - 1), shifts, out[size], out[size + 1])
  }
}

proof fn shifting(run: Run, shift: Run) {
  require shift % 256 == 0, 0 <= position_of(run) + shift / 256 < runs.position_limit
  claim position_of(run +% shift) == position_of(run) + shift / 256
    and ink_of(run +% shift) == ink_of(run)
}

proof fn Job.change_is_matched(
  self,
  out: [Run],
  at: Cursors,
  shifts: Shifts,
  line: Run,
  after: Run,
) {
  require @is_sound(),
    @has_shifts(shifts),
    @has_reached(out, at),
    at.here < @end.here,
    is_matched(@found, at, 0, shifts, line, after)
  claim at.above < @end.above and at.below < @end.below
  claim @has_reached(out + [line] + [after], at.after(1))

  @cursors_are_in_order(at)
  shifting(@found[at.above], shifts.above)
  @two_runs_are_lined(out, at.here, @next(at), @next(at.after(1)), line, after)
}

proof fn Job.two_runs_are_lined(
  self,
  out: [Run],
  here: Int,
  next: Int,
  later: Int,
  line: Run,
  after: Run,
) {
  require 0 < @start.here <= here < @found.size,
    @is_lined(out, here, next),
    ink_of(@found[@start.here - 1]) >= paper

  spec place = @start_at(here) - @origin()
  spec own = ink_of(@found[here])
  spec left = ink_of(@found[here - 1])

  require next <= place,
    ink_of(after) == own,
    position_of(line) <= place <= position_of(after) < later
  require if position_of(line) == place {
    position_of(after) == place or keeps_band(ink_of(line), own)
  } else {
    position_of(line) >= next - 1
      and position_of(after) == place
      and left < paper
      and keeps_band(ink_of(line), left)
  }

  claim @is_lined(out + [line] + [after], here + 1, later)
}

// Tangled changes

spec fn Job.has_read(self, at: Cursors, place: Int, settled: Int) -> Bool {
  @is_within(at)
    and place == @next(at)
    and @start.here <= settled <= at.here
    and (settled == at.here or place < @size())
    and every index in settled..at.here { @start_at(index) == @origin() + place }
}

proof fn Job.cursors_move_on(self, was: Cursors, now: Cursors, place: Int, settled: Int) {
  require @is_sound(), @has_read(was, place, settled), place < @size()
  require now.above == was.above + Int(@start_at(was.above) + @row_length - @origin() <= place)
  require now.here == was.here + Int(@start_at(was.here) - @origin() <= place)
  require now.below == was.below + Int(@start_at(was.below) - @row_length - @origin() <= place)
  claim @is_within(now) and @next(now) >= place >= 0
  claim every index in settled..now.here { @start_at(index) == @origin() + place }
}

// The runs that are written for one place. The first may be a line on the pixel before it.
spec fn is_change(written: [Run], place: Int, has_room: Bool, left: Int, own: Int) -> Bool {
  if written.size == 0 { return own == left }
  rest = if position_of(written[0]) == place - 1 { 1 } else { 0 }
  rest < written.size <= rest + 2
    and (rest == 0 or (left < paper and keeps_band(ink_of(written[0]), left)))
    and position_of(written[rest]) == place
    and keeps_band(ink_of(written[rest]), own)
    and (written.size == rest + 1
      or (has_room
        and position_of(written[rest + 1]) == place + 1
        and ink_of(written[rest + 1]) == own))
}

proof fn Job.change_is_lined(
  self,
  out: [Run],
  written: [Run],
  at: Cursors,
  place: Int,
  settled: Int,
) {
  require @is_sound(),
    @is_within(at),
    @start.here <= settled <= at.here,
    @is_lined(out, settled, place),
    0 <= place < @next(at)
  require every index in settled..at.here { @start_at(index) == @origin() + place },
    0 < settled,
    at.here < @found.size
  require is_change(
    written,
    place,
    @next(at) > place + 1,
    ink_of(@found[settled - 1]),
    ink_of(@found[at.here - 1]),
  )
  claim @is_lined(out + written, at.here, @next(at))

  @cursors_are_in_order(at)
  @last_run_wins(settled, at.here, place)
  if written.size > 0 { runs.push_run(out, written[0]) }
  if written.size > 1 { runs.push_run(out + [written[0]], written[1]) }
  prove if written.size == 0 { out + written == out }
  prove if written.size == 2 { out + written == out + [written[0]] + [written[1]] }
}
