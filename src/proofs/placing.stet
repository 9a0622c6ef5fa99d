// Why each row's runs are its boundaries, in order and each at its exact column.
part of map_runs

spec fn is_crossing(boundary: Boundary, row: Int) -> Bool {
  boundary.first_row <= row < boundary.end_row
}

// How many boundaries a row has.
pub spec fn crossing(found: [Boundary], row: Int) -> Int {
  claim result >= 0 and (row >= 0 or result == 0)

  if found.size == 0 { return 0 }
  crossing(found[..found.size - 1], row) + Int(is_crossing(found[found.size - 1], row))
}

proof fn crossing_grows(found: [Boundary], count: Int, row: Int) {
  require 0 <= count <= found.size
  decreases found.size - count
  claim crossing(found[..count], row) <= crossing(found, row)

  if count < found.size { crossing_grows(found, count + 1, row) }
}

pub spec fn MapRuns.is_started(self, found: [Boundary]) -> Bool {
  every row in 0..@totals.size - 1 {
    @totals[row + 1] == @totals[row] + leading_runs + crossing(found, row - @sheet.top)
  }
}

// The runs from `first` up to `end` make one row of a sheet, which begins at `start`.
pub spec fn shows_row(
  scene: Scene,
  window: [Run],
  first: Int,
  end: Int,
  sheet: Sheet,
  start: Int,
  row: Int,
) -> Bool {
  opaque

  0 <= first < end < window.size
    and window[first] == start * runs.pixel + png.row_start
    and position_of(window[first + 1]) == start + 1
    and position_of(window[end - 1]) < start + sheet.row_length
    and position_of(window[end]) == start + sheet.row_length
    and every at in first..end {
      shows_run(scene, window[at], window[at + 1], start + sheet.left, row)
    }
}

// `origin` is the position of the map's first column.
pub spec fn shows_run(scene: Scene, run: Run, next: Run, origin: Int, row: Int) -> Bool {
  position_of(run) <= position_of(next) and every pixel: Pixel {
    if pixel.row == row and position_of(run) <= origin + pixel.column < position_of(next) {
      scene.shows(ink_of(run), pixel)
    }
  }
}

// Where the rows are in the window

spec fn MapRuns.is_seen_as(self, view: View) -> Bool {
  view.first_row == @first_row - @sheet.top
    and view.end_row == @end_row - @sheet.top
    and view.top == @sheet.top
    and view.left == @sheet.left
    and view.row_length == @sheet.row_length
    and view.origin == (@sheet.top - @first_row) * @sheet.row_length + @sheet.left
}

spec fn View.origin_of(self, row: Int) -> Int { @origin + row * @row_length }

spec fn View.last_column(self) -> Int { Int(@row_length) - @left - 1 }

spec fn View.first_run(self, found: [Boundary], row: Int) -> Int {
  decreases row - @first_row
  claim result >= 0

  if row <= @first_row {
    0
  } else {
    @first_run(found, row - 1) + leading_runs + crossing(found, row - 1)
  }
}

proof fn View.runs_rise(self, found: [Boundary], row: Int, later: Int) {
  require @first_row <= row < later
  decreases later - row
  claim @first_run(found, row) + leading_runs + crossing(found, row) <= @first_run(found, later)

  if row + 1 < later { @runs_rise(found, row, later - 1) }
}

proof fn View.rows_are_apart(self, found: [Boundary], row: Int) {
  require @first_row <= row < @end_row
  claim every other in Int(@first_row)..Int(@end_row) + 1 {
    (if other < row {
      @first_run(found, other) + leading_runs + crossing(found, other) <= @first_run(found, row)
    })
      and (if other > row {
        @first_run(found, row) + leading_runs + crossing(found, row) <= @first_run(found, other)
      })
  }
}

proof fn MapRuns.index_is_first_run(self, view: View, found: [Boundary], row: Int) {
  require @is_seen_as(view), @is_started(found), @first_row <= row < @totals.size
  decreases row
  claim @totals[row] - @totals[@first_row] == view.first_run(found, row - @sheet.top)

  if row > @first_row { @index_is_first_run(view, found, row - 1) }
}

// One row

// The same as `Scene.walk`, for a row's runs. The leading runs are the same in every row.
spec fn walk_runs(found: [Run], position: Int) -> Walk {
  if found.size <= leading_runs { return Walk {} }
  last = found[found.size - 1]
  walk_runs(found[..found.size - 1], position).step(position >= position_of(last), ink_of(last))
}

spec fn View.is_row_of(self, row_runs: [Run], scene: Scene, found: [Boundary], row: Int) -> Bool {
  opaque

  start = @origin_of(row) - @left
  row_runs.size == leading_runs + crossing(found, row)
    and row_runs[0] == start * runs.pixel + png.row_start
    and row_runs[1] == (start + 1) * runs.pixel + ink.paper
    and (every at in leading_runs..row_runs.size {
      start < position_of(row_runs[at]) < start + @row_length
    })
    and every pixel: Pixel {
      if pixel.row == row {
        walk_runs(row_runs, @origin_of(row) + pixel.column) == scene.walk(found, pixel)
      }
    }
}

spec fn View.is_run_of(self, run: Run, scene: Scene, boundary: Boundary, row: Int) -> Bool {
  opaque

  ink_of(run) == boundary.right and every column: Int {
    scene.is_past(boundary, column, row) == (@origin_of(row) + column >= position_of(run))
  }
}

spec fn View.can_place(self, scene: Scene, found: [Boundary]) -> Bool {
  if scene.plan.is_in_order {
    @left >= 1 and every boundary in found { scene.can_be_placed(boundary, @last_column()) }
  }
}

proof fn View.row_gains_run(
  self,
  row_runs: [Run],
  run: Run,
  scene: Scene,
  found: [Boundary],
  number: Int,
  row: Int,
) {
  require scene.plan.is_in_order,
    @can_place(scene, found),
    0 <= number < found.size,
    is_crossing(found[number], row)
  require @is_row_of(row_runs, scene, found[..number], row),
    @is_run_of(run, scene, found[number], row)
  claim @is_row_of(row_runs + [run], scene, found[..number + 1], row)

  (more, boundary) = (row_runs + [run], found[number])
  unfold @is_row_of(row_runs, scene, found[..number], row)
  prove every pixel: Pixel {
    if pixel.row == row {
      walk_runs(more, @origin_of(row) + pixel.column) == scene.walk(found[..number + 1], pixel)
    }
  } by {
    scene.walk_takes_it_as_it_is(scene.walk(found[..number], pixel), boundary, pixel)
  }
}

proof fn View.row_gains_nothing(
  self,
  row_runs: [Run],
  scene: Scene,
  found: [Boundary],
  number: Int,
  row: Int,
) {
  require scene.plan.is_in_order,
    @can_place(scene, found),
    0 <= number < found.size,
    not is_crossing(found[number], row)
  require @is_row_of(row_runs, scene, found[..number], row)
  claim @is_row_of(row_runs, scene, found[..number + 1], row)

  prove every pixel: Pixel {
    if pixel.row == row {
      scene.walk(found[..number + 1], pixel) == scene.walk(found[..number], pixel)
    }
  } by {
    scene.walk_takes_it_as_it_is(scene.walk(found[..number], pixel), found[number], pixel)
  }
}

proof fn between_ends(start: Int, step: Int, at: Int, last: Int) {
  require 0 <= at <= last
  claim min(start, start + step * last) <= start + step * at <= max(start, start + step * last)
}

proof fn View.estimate_is_run(
  self,
  scene: Scene,
  found: [Boundary],
  number: Int,
  row: Int,
  position: Int,
  run: Run,
) {
  require scene.plan.is_in_order,
    @can_place(scene, found),
    0 <= number < found.size,
    is_crossing(found[number], row)

  spec boundary = found[number]
  spec place = boundary.column + boundary.slope * (row - boundary.first_row)

  require position == place + @origin_of(row) * one,
    0 <= position < runs.position_limit * one,
    not is_doubtful(position)
  require run == (i32.wrap(position >> 32) <<% 8) | i32(boundary.right)

  claim @is_run_of(run, scene, boundary, row)

  unfold scene.can_be_placed(boundary, @last_column())
}

proof fn View.column_is_run(
  self,
  scene: Scene,
  found: [Boundary],
  number: Int,
  row: Int,
  line: exact.Line,
  column: Int,
  run: Run,
) {
  require scene.plan.is_in_order,
    @can_place(scene, found),
    0 <= number < found.size,
    is_crossing(found[number], row)

  spec boundary = found[number]

  require boundary.course is not :legend, line.starts_at(column, row)
  require if scene.is_solved(boundary) {
    every other: Int {
      line.is_past(other, row) == scene.is_past(boundary, other, row)
    }
  }

  require run == (@origin_of(row) + column) * runs.pixel + boundary.right

  claim @is_run_of(run, scene, boundary, row)
}

// All the rows

// The window has the first `number` boundaries, and the next one too in the rows above `next_row`.
spec fn View.has_placed(
  self,
  scene: Scene,
  found: [Boundary],
  number: Int,
  next_row: Int,
  cursors: [u32],
  window: [Run],
) -> Bool {
  opaque

  if scene.plan.is_in_order {
    @has_ending(found, window) and every row in Int(@first_row)..@end_row {
      @has_row(scene, found, number + Int(row < next_row), row, cursors, window)
    }
  }
}

spec fn View.has_row(
  self,
  scene: Scene,
  found: [Boundary],
  count: Int,
  row: Int,
  cursors: [u32],
  window: [Run],
) -> Bool {
  0 <= @top + row < cursors.size
    and 0 <= count <= found.size
    and cursors[@top + row] == @first_run(found, row) + leading_runs + crossing(found[..count], row)
    and cursors[@top + row] <= window.size
    and @is_row_of(window[@first_run(found, row)..cursors[@top + row]], scene, found[..count], row)
}

spec fn View.has_ending(self, found: [Boundary], window: [Run]) -> Bool {
  @first_run(found, @end_row) < window.size
    and position_of(window[@first_run(found, @end_row)]) == @origin_of(@end_row) - @left
}

spec fn View.has_heading(self, found: [Boundary], row: Int, cursors: [u32], window: [Run]) -> Bool {
  (first, start) = (@first_run(found, row), @origin_of(row) - @left)
  0 <= @top + row < cursors.size
    and cursors[@top + row] == first + leading_runs
    and first + leading_runs <= window.size
    and window[first] == start * runs.pixel + png.row_start
    and window[first + 1] == (start + 1) * runs.pixel + ink.paper
}

proof fn View.skip_rows(
  self,
  scene: Scene,
  found: [Boundary],
  number: Int,
  from: Int,
  to: Int,
  cursors: [u32],
  window: [Run],
) {
  require @can_place(scene, found),
    0 <= number < found.size,
    @has_placed(scene, found, number, from, cursors, window),
    from <= to
  require every row in from..min(to, @end_row) { not is_crossing(found[number], row) }
  claim @has_placed(scene, found, number, to, cursors, window)

  if scene.plan.is_in_order {
    prove every row in Int(@first_row)..@end_row {
      @has_row(scene, found, number + Int(row < to), row, cursors, window)
    } by {
      if from <= row < to {
        @row_gains_nothing(
          window[@first_run(found, row)..cursors[@top + row]],
          scene,
          found,
          number,
          row,
        )
      }
    }
  }
}

proof fn View.finish_boundary(
  self,
  scene: Scene,
  found: [Boundary],
  number: Int,
  from: Int,
  cursors: [u32],
  window: [Run],
) {
  require @can_place(scene, found),
    0 <= number < found.size,
    @has_placed(scene, found, number, from, cursors, window)
  require from >= min(Int(found[number].end_row), @end_row)
  claim @has_placed(scene, found, number + 1, @first_row, cursors, window)

  @skip_rows(scene, found, number, from, max(from, @end_row), cursors, window)
}

proof fn View.one_more_run(
  self,
  scene: Scene,
  found: [Boundary],
  number: Int,
  row: Int,
  run: Run,
  cursors: [u32],
  window: [Run],
  new_cursors: [u32],
  new_window: [Run],
) {
  require @can_place(scene, found),
    0 <= number < found.size,
    @has_placed(scene, found, number, row, cursors, window)
  require @first_row <= row < @end_row,
    is_crossing(found[number], row),
    0 <= @top + row < cursors.size
  require if scene.plan.is_in_order { @is_run_of(run, scene, found[number], row) }

  spec cursor = cursors[@top + row]

  require new_cursors.size == cursors.size,
    every n, each_cursor in new_cursors { each_cursor == cursors[n] + Int(n == @top + row) }
  require cursor < window.size, new_window == window.with_item_at(cursor, run)

  claim @has_placed(scene, found, number, row + 1, new_cursors, new_window)

  if scene.plan.is_in_order {
    first = @first_run(found, row)
    crossing_grows(found, number + 1, row)
    @runs_rise(found, row, @end_row)
    @row_gains_run(window[first..cursor], run, scene, found, number, row)
    prove every other in Int(@first_row)..@end_row {
      @has_row(scene, found, number + Int(other < row + 1), other, new_cursors, new_window)
    } by {
      if other != row {
        if other < row { @runs_rise(found, other, row) } else { @runs_rise(found, row, other) }
      }
    }
  }
}

// A finished row

proof fn walk_finds_the_run(found: [Run], position: Int) {
  require found.size >= leading_runs,
    ink_of(found[1]) == ink.paper,
    position_of(found[1]) <= position

  spec walk = walk_runs(found, position)

  require walk.is_sorted

  claim every at in 1..found.size {
    is_passed = position_of(found[at]) <= position
    is_next_passed = at + 1 < found.size and position_of(found[at + 1]) <= position
    (is_passed or (walk.is_stopped and not is_next_passed))
      and (not is_passed or is_next_passed or walk.ink == ink_of(found[at]))
  }

  if found.size > leading_runs { walk_finds_the_run(found[..found.size - 1], position) }
}

proof fn View.run_is_shown(
  self,
  scene: Scene,
  found: [Boundary],
  row_runs: [Run],
  next: Run,
  at: Int,
  row: Int,
) {
  require scene.is_drawn_by(found, @last_column()),
    @is_row_of(row_runs, scene, found, row),
    1 <= @left < @row_length
  require 0 <= at < row_runs.size, @first_row <= row < @end_row
  require if at + 1 < row_runs.size {
    next == row_runs[at + 1]
  } else {
    position_of(next) == @origin_of(row) - @left + @row_length
  }

  claim shows_run(scene, row_runs[at], next, @origin_of(row), row)

  origin = @origin_of(row)
  if at > 0 and at + 1 < row_runs.size {
    prove walk_runs(row_runs, position_of(next))
      == scene.walk(found, Pixel { column: position_of(next) - origin, row })
    walk_finds_the_run(row_runs, position_of(next))
  }

  prove every pixel: Pixel {
    if pixel.row == row and position_of(row_runs[at]) <= origin + pixel.column < position_of(next) {
      scene.shows(ink_of(row_runs[at]), pixel)
    }
  } by {
    if at > 0 { walk_finds_the_run(row_runs, origin + pixel.column) }
  }
}

proof fn View.row_is_finished(
  self,
  scene: Scene,
  found: [Boundary],
  cursors: [u32],
  window: [Run],
  sheet: Sheet,
  row: Int,
) {
  require scene.plan.is_in_order, scene.is_drawn_by(found, @last_column()), 1 <= @left < @row_length
  require @has_placed(scene, found, found.size, @first_row, cursors, window),
    @first_row <= row < @end_row
  require sheet.left == @left, sheet.row_length == @row_length

  spec first = @first_run(found, row)
  spec end = @first_run(found, row + 1)
  claim shows_row(scene, window, first, end, sheet, @origin_of(row) - @left, row)

  prove every at in first..end {
    shows_run(scene, window[at], window[at + 1], @origin_of(row), row)
  } by {
    @run_is_shown(scene, found, window[first..end], window[at + 1], at - first, row)
  }
}
