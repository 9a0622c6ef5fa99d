// Why a strip of the window is fit to have lines added, and is still right afterward.
part of map_runs

pub spec fn shows_with_lines(scene: Scene, color: Int, pixel: Pixel) -> Bool {
  scene.shows(color, pixel)
    or (color < ink.paper and color % 2 == 1 and scene.shows(color - 1, pixel))
}

pub proof fn Rows.position_is_inside(self, pixel: Pixel) {
  require @has(pixel)
  claim 0 <= @position_of(pixel) < @size()
}

spec fn MapRuns.first_run(self, row: Int) -> Int {
  if 0 <= row < @totals.size and @first_row < @totals.size {
    @totals[row] - @totals[@first_row]
  } else {
    0
  }
}

spec fn MapRuns.start_of(self, row: Int) -> Int { (row - @first_row) * @sheet.row_length }

proof fn MapRuns.row_is_shown(self, scene: Scene, row: Int) {
  spec first = @first_run(row)
  spec end = @first_run(row + 1)

  require @shows(scene), @first_row <= row < @end_row

  claim 0 <= first < end < @window.size and row + 1 < @totals.size
  claim @window[first] == @start_of(row) * runs.pixel + png.row_start
    and position_of(@window[first + 1]) == @start_of(row) + 1
  claim position_of(@window[end - 1]) < @start_of(row + 1)
    and position_of(@window[end]) == @start_of(row + 1)
  claim every at in first..end {
    shows_run(scene, @window[at], @window[at + 1], @start_of(row) + @sheet.left, row - @sheet.top)
  }
}

proof fn MapRuns.rows_are_sorted(self, scene: Scene, first_row: Int, end_row: Int) {
  require @shows(scene), @first_row <= first_row < end_row <= @end_row
  decreases end_row - first_row
  claim @first_run(first_row) < @first_run(end_row)
    and are_sorted(@window, @first_run(first_row), @first_run(end_row))

  @row_is_shown(scene, end_row - 1)
  if first_row < end_row - 1 { @rows_are_sorted(scene, first_row, end_row - 1) }
}

proof fn sorted_throughout(window: [Run], first: Int, end: Int) {
  require are_sorted(window, first, end)
  decreases end - first
  claim every later in first..=end {
    every at in first..later { position_of(window[at]) <= position_of(window[later]) }
  }

  if first < end { sorted_throughout(window, first, end - 1) }
}

// The ink at a position is that of the run which holds it.
proof fn run_holds(window: [Run], first: Int, end: Int, at: Int, position: Int) {
  require 0 <= first <= at < end < window.size, position_of(window[at]) <= position
  require every later in at + 1..end { position < position_of(window[later]) }
  decreases end - at
  claim runs.ink_at(window[first..end], position) == ink_of(window[at])

  if at + 1 < end { run_holds(window, first, end - 1, at, position) }
}

// The last of these runs that starts by a position.
spec fn holder(window: [Run], first: Int, end: Int, position: Int) -> Int {
  decreases end - first
  claim if 0 <= first < end < window.size
      and position_of(window[first]) <= position < position_of(window[end]) {
    first <= result < end
      and position_of(window[result]) <= position < position_of(window[result + 1])
  }

  if first < 0 or end <= first + 1 or end >= window.size { return first }
  if position_of(window[end - 1]) <= position {
    end - 1
  } else {
    holder(window, first, end - 1, position)
  }
}

proof fn MapRuns.pixel_is_shown(self, scene: Scene, rows: Rows, pixel: Pixel) {
  require @shows(scene),
    rows.sheet == @sheet,
    @first_row <= rows.first,
    rows.end <= @end_row,
    rows.has(pixel)

  spec first = @first_run(rows.first)
  spec end = @first_run(rows.end)
  claim 0 <= first < end < @window.size
  claim scene.shows(
    runs.ink_at(@window[first..end], @start_of(rows.first) + rows.position_of(pixel)),
    pixel,
  )

  (row, position) = (@sheet.top + pixel.row, @start_of(rows.first) + rows.position_of(pixel))
  prove position == @start_of(row) + @sheet.left + pixel.column and position < @start_of(row + 1)
  @row_is_shown(scene, row)
  if rows.first < row { @rows_are_sorted(scene, rows.first, row) }
  if row + 1 < rows.end { @rows_are_sorted(scene, row + 1, rows.end) }
  at = holder(@window, @first_run(row), @first_run(row + 1), position)
  run_holds(@window, first, end, at, position)
}

pub proof fn MapRuns.lines_keep_the_map(
  self,
  scene: Scene,
  rows: Rows,
  start: Cursors,
  end: Cursors,
  lined: [Run],
) {
  spec job = line_runs.Job { found: @window, start, end, row_length: @sheet.row_length }

  require @shows(scene), rows.sheet == @sheet, @first_row < rows.first < rows.end < @end_row
  require @sheet.left + scene.plan.grid.width < @sheet.row_length
  require @are_cursors_at(start, rows.first), @are_cursors_at(end, rows.end)
  require if job.is_sound() { job.keeps_bands(lined, end.here) }

  claim job.is_sound() and job.size() == rows.size()
  claim every pixel: Pixel {
    if rows.has(pixel) {
      shows_with_lines(scene, runs.ink_at(lined, rows.position_of(pixel)), pixel)
    }
  } by {
    @pixel_is_shown(scene, rows, pixel)
    rows.position_is_inside(pixel)
  }

  @row_is_shown(scene, rows.first - 1)
  @row_is_shown(scene, rows.first)
  @row_is_shown(scene, rows.end - 1)
  @row_is_shown(scene, rows.end)
  @rows_are_sorted(scene, rows.first - 1, rows.end + 1)
  @rows_are_sorted(scene, rows.first, rows.end)
  @rows_are_sorted(scene, rows.first + 1, rows.end + 1)
  if rows.first < rows.end - 1 { @rows_are_sorted(scene, rows.first, rows.end - 1) }
  sorted_throughout(@window, start.above, end.below)

  // The last pixel of the row above is beside the map.
  corner = Pixel { column: @sheet.row_length - @sheet.left - 1, row: rows.first - 1 - @sheet.top }
  prove scene.shows(ink_of(@window[start.here - 1]), corner)
  prove job.origin() == @start_of(rows.first) and job.origin() >= 0
}

pub spec fn MapRuns.are_cursors_at(self, cursors: Cursors, row: Int) -> Bool {
  cursors.above == @first_run(row - 1)
    and cursors.here == @first_run(row)
    and cursors.below == @first_run(row + 1)
}
