// Turns a frame's boundaries into the runs of each row. The map lies on a sheet of paper, and each
// row of that begins with the byte that PNG asks for, so the runs cover the very bytes to compress.
import ./boundaries { Boundary, Counted, Scene, Walk, is_doubtful, one }
import ./exact { Descent }
import ./ink
import ./line_runs { Cursors }
import ./model { Pixel }
import ./png
import ./runs { Run, ink_of, lanes, position_of }

part proofs/counting, proofs/placing, proofs/strips

// How many pixels are over the warning temperature, and how many are unknown.
pub data Counts { hot: Int = 0, unknown: Int = 0 }

// The map's top left pixel is at `left` in row `top`, and there's paper on all sides of the map.
pub data Sheet { row_length: Size, rows: Size, left: Size, top: Size }

// Every row begins with two runs that aren't a boundary's: PNG's byte, and then paper.
pub const leading_runs = 2

// Some rows of a sheet, whose positions count from the first. Pixels go by the map's own columns
// and rows, as always.
pub spec data Rows { sheet: Sheet, first: Int, end: Int }

pub spec fn Rows.size(self) -> Int { (@end - @first) * @sheet.row_length }

pub spec fn Rows.has(self, pixel: Pixel) -> Bool {
  @first <= @sheet.top + pixel.row < @end and 0 <= @sheet.left + pixel.column < @sheet.row_length
}

pub spec fn Rows.position_of(self, pixel: Pixel) -> Int {
  (@sheet.top + pixel.row - @first) * @sheet.row_length + @sheet.left + pixel.column
}

// `totals[row]` is how many runs come before that row. The window has the runs from `first_row`
// up to `end_row`, and positions count from its start.
pub type MapRuns {
  pub readonly sheet: Sheet,
  totals: List<Int>,
  cursors: List<u32>,
  window: List<Run>,
  window_size: Size,
  first_row: Size = 0,
  end_row: Size = 0,
}

// To save memory, the window only has more than `window_size` runs if the rows asked for do.
pub fn MapRuns.new(sheet: Sheet, window_size: Size = 1 << 18) -> MapRuns {
  claim result.sheet == sheet

  var window = List<Run>()
  window.reserve(window_size)
  MapRuns {
    sheet,
    totals: List.filled(sheet.rows + 1, 0),
    cursors: List.filled(sheet.rows, u32(0)),
    window,
    window_size,
  }
}

// Begins a frame, with an empty window.
pub fn MapRuns.start(edit self, found: [Boundary]) {
  spec is_sane = every boundary in found { boundary.first_row <= boundary.end_row }
  claim if is_sane { @is_started(found) }
  claim @first_row == 0 and @end_row == 0

  // Each total first says how many more boundaries its row has than the row above. Adding those up
  // gives the runs in each row, and adding up again gives the runs before it.
  (@first_row, @end_row) = (0, 0)
  top = @sheet.top
  edit totals = @totals[..]
  totals.fill(0)
  for boundary in found {
    totals[top + boundary.first_row] += 1
    totals[top + boundary.end_row] -= 1
  }

  var in_row = leading_runs, before = 0
  for row in 0..totals.size {
    invariant if is_sane {
      in_row == leading_runs + crossing(found, row - top - 1)
        and (every later in row..totals.size {
          totals[later] == crossing(found, later - top) - crossing(found, later - top - 1)
        })
        and (every earlier in 0..row {
          (if earlier + 1 < row { totals[earlier + 1] } else { before })
            == totals[earlier] + leading_runs + crossing(found, earlier - top)
        })
    }

    in_row += totals[row]
    totals[row] = before
    before += in_row
  }
}

pub fn MapRuns.has_rows(self, first_row: Int, end_row: Int) -> Bool {
  @first_row <= first_row and end_row <= @end_row
}

// Whether a row's runs are sorted, fill the row, and give each of its pixels the right ink.
pub spec fn MapRuns.shows_row(self, scene: Scene, row: Int) -> Bool {
  @first_row <= row < @end_row
    and @end_row < @totals.size
    and shows_row(
      scene,
      @window,
      @totals[row] - @totals[@first_row],
      @totals[row + 1] - @totals[@first_row],
      @sheet,
      (row - @first_row) * @sheet.row_length,
      row - @sheet.top,
    )
}

pub spec fn MapRuns.shows(self, scene: Scene) -> Bool {
  every row in @first_row..@end_row { @shows_row(scene, row) }
}

// Moves the window to these rows, and as many more as fit. If the plan isn't in order, it sorts the
// runs.
pub fn MapRuns.load(edit self, first_row: Size, end_row: Size, found: [Boundary], scene: Scene) {
  require first_row <= end_row, 1 <= @sheet.left < @sheet.row_length
  proved require if scene.plan.is_in_order {
    @is_started(found) and scene.is_drawn_by(found, @sheet.row_length - @sheet.left - 1)
  }

  claim @first_row == first_row and @end_row >= end_row
  claim if scene.plan.is_in_order { @is_started(found) and @shows(scene) }

  // Two rows are spare, so that the window's end fits in a Run even when line_runs moves it down.
  most_rows = min(@sheet.rows - first_row, runs.position_limit / @sheet.row_length - 2)
  most_runs = @totals[first_row] + @window_size
  fitting = @totals[first_row + 1..=first_row + most_rows].partition_point(n => n <= most_runs)
  (@first_row, @end_row) = (first_row, max(first_row + fitting, end_row))
  view = @view()
  @start_rows(view, found, scene)

  var done: Size = 0
  loop {
    (doubtful, row) = view.place(scene, found, done, edit @cursors, edit @window)
    if doubtful == found.size { break }
    view.place_exactly(scene, found, doubtful, row, edit @cursors, edit @window)
    done = doubtful + 1
  }

  if not scene.plan.is_in_order { return @sort_rows() }
  prove every row in @first_row..@end_row { @shows_row(scene, row) } by {
    @index_is_first_run(view, found, row)
    @index_is_first_run(view, found, row + 1)
    view.row_is_finished(scene, found, @cursors, @window, @sheet, row - @sheet.top)
  }
}

// Writes each row's leading runs and the window's end, and points each row's cursor past its own.
fn MapRuns.start_rows(edit self, view: View, found: [Boundary], scene: Scene) {
  require @first_row <= @end_row < @totals.size
  proved require @is_seen_as(view), if scene.plan.is_in_order { @is_started(found) }
  claim view.has_placed(scene, found, 0, view.first_row, @cursors, @window)

  size = @index_of(@end_row)
  @window.grow_to(size + 1 + lanes, 0)
  @window[size] = runs.run(@position_of(@end_row), png.row_start)
  spec in_order = scene.plan.is_in_order
  proof if in_order { @index_is_first_run(view, found, @end_row) }
  for row in @first_row..@end_row {
    invariant if in_order { view.has_ending(found, @window) }
    invariant if in_order {
      every done in Int(view.first_row)..row - view.top {
        view.has_heading(found, done, @cursors, @window)
      }
    }

    (at, start) = (@index_of(row), runs.run(@position_of(row), png.row_start))
    proof if in_order { @index_is_first_run(view, found, row) }
    proof view.rows_are_apart(found, row - view.top)
    @window[at] = start
    @window[at + 1] = start + runs.pixel + i32(ink.paper - png.row_start)
    @cursors[row] = u32(at + leading_runs)
  }
}

pub fn MapRuns.all(self) -> [Run] { @window }

// Where a row begins among the window's runs, and among its pixels.
pub inline fn MapRuns.index_of(self, row: Int) -> Size { @totals[row] - @totals[@first_row] }
pub inline fn MapRuns.position_of(self, row: Int) -> Int { (row - @first_row) * @sheet.row_length }

pub inline fn MapRuns.cursors_at(self, row: Int) -> Cursors {
  Cursors { above: @index_of(row - 1), here: @index_of(row), below: @index_of(row + 1) }
}

// The window in the map's own rows. `origin` is the position of the map's top left pixel.
data View { first_row: i32, end_row: i32, top: u16, left: u16, row_length: u16, origin: i32 }

fn MapRuns.view(self) -> View {
  claim @is_seen_as(result)

  View {
    first_row: i32(@first_row - @sheet.top),
    end_row: i32(@end_row - @sheet.top),
    top: u16(@sheet.top),
    left: u16(@sheet.left),
    row_length: u16(@sheet.row_length),
    origin: i32(@position_of(@sheet.top) + @sheet.left),
  }
}

// Out of order, a run holds how much the ink changes until the row has been sorted.
inline fn label(boundary: Boundary, in_order: Bool) -> u8 {
  if in_order { boundary.right } else { boundary.right -% boundary.left }
}

inline fn is_in_window(position: Int) -> Bool { 0 <= position < runs.position_limit * one }

// Adds a run to each row of each boundary from `first` on, and stops where one is doubtful. Returns
// that boundary's number and the row, or else how many boundaries there are.
simd fn View.place(
  self,
  scene: Scene,
  found: [Boundary],
  first: Size,
  edit cursors: [u32],
  edit window: [Run],
) -> (Size, Int) {
  proved require first <= found.size,
    @can_place(scene, found),
    @has_placed(scene, found, first, @first_row, cursors, window)
  claim result.0 <= found.size
  claim if result.0 < found.size {
    max(Int(found[result.0].first_row), @first_row)
        <= result.1
        < min(Int(found[result.0].end_row), @end_row)
      and @has_placed(scene, found, result.0, result.1, cursors, window)
  } else {
    @has_placed(scene, found, found.size, @first_row, cursors, window)
  }

  in_order = scene.plan.is_in_order
  for number in first..found.size {
    boundary = found[number]
    first_row = max(Int(boundary.first_row), @first_row)
    end_row = min(Int(boundary.end_row), @end_row)
    proof @skip_rows(scene, found, number, @first_row, first_row, cursors, window)
    if first_row >= end_row {
      proof @finish_boundary(scene, found, number, first_row, cursors, window)
      continue
    }

    color = i32(label(boundary, in_order))
    step = boundary.slope + Int(@row_length) * one
    start = boundary.column
      + boundary.slope * (first_row - boundary.first_row)
      + (@origin + first_row * @row_length) * one

    // If both ends are in the window, so is every position between them, and none can wrap.
    if not (is_in_window(start) & is_in_window(start + step * (end_row - first_row - 1))) {
      panic("a boundary stays on its sheet")
    }

    var position = start
    edit row_cursors = cursors[@top + first_row..@top + end_row]
    for at in 0..row_cursors.size {
      invariant if at < end_row - first_row { position == start + step * at }

      if is_doubtful(position) { return (number, first_row + at) }
      proof between_ends(start, step, at, end_row - first_row - 1)

      run = (i32.wrap(position >> 32) <<% 8) | color
      proof if in_order {
        @estimate_is_run(scene, found, number, first_row + at, position, run)
      }

      spec old_cursors = cursors
      spec old_window = window
      cursor = row_cursors[at]
      window[cursor] = run
      row_cursors[at] = cursor + 1
      proof @one_more_run(
        scene,
        found,
        number,
        first_row + at,
        run,
        old_cursors,
        old_window,
        cursors,
        window,
      )
      position = position +% step
    }

    proof @finish_boundary(scene, found, number, end_row, cursors, window)
  }

  (found.size, 0)
}

// Adds the rest of one boundary's runs.
fn View.place_exactly(
  self,
  scene: Scene,
  found: [Boundary],
  number: Size,
  from: Int,
  edit cursors: [u32],
  edit window: [Run],
) {
  proved require number < found.size,
    @can_place(scene, found),
    @has_placed(scene, found, number, from, cursors, window)
  proved require max(Int(found[number].first_row), @first_row)
    <= from
    < min(Int(found[number].end_row), @end_row)
  claim @has_placed(scene, found, number + 1, @first_row, cursors, window)

  (boundary, in_order) = (found[number], scene.plan.is_in_order)
  (line, end_row) = (scene.exact_line(boundary), min(Int(boundary.end_row), @end_row))
  var descent = Descent(line, from)
  for row in from..end_row {
    column = descent.next_column()
    run = runs.run(@origin + row * @row_length + column, label(boundary, in_order))
    proof if in_order { @column_is_run(scene, found, number, row, line, column, run) }
    spec old_cursors = cursors
    spec old_window = window
    window[cursors[@top + row]] = run
    cursors[@top + row] += 1
    proof @one_more_run(scene, found, number, row, run, old_cursors, old_window, cursors, window)
  }

  proof @finish_boundary(scene, found, number, end_row, cursors, window)
}

// Each triangle adds its ink to the paper's and takes it away again. No pixel is in two of them, so
// the changes add up to the right ink at every pixel, whatever happens between the pixels.
fn MapRuns.sort_rows(edit self) {
  for row in @first_row..@end_row {
    (start, end) = (@index_of(row) + leading_runs, @index_of(row + 1))
    @window[start..end].sort()
    var color = ink.paper
    for edit change in @window[start..end] {
      color = color +% ink_of(change)
      change = runs.run(position_of(change), color)
    }
  }
}

// Counts the pixels of these rows of the window.
pub simd fn MapRuns.count(self, first_row: Size, end_row: Size, scene: Scene) -> Counts {
  require first_row <= end_row,
    1 <= @sheet.left,
    @sheet.left + scene.plan.grid.width <= @sheet.row_length
  proved require if scene.plan.is_in_order {
    scene.is_sound() and @shows(scene) and @first_row <= first_row < end_row <= @end_row
  }

  claim if scene.plan.is_in_order {
    result.hot == scene.count(:hot, first_row - @sheet.top, end_row - @sheet.top)
      and result.unknown == scene.count(:unknown, first_row - @sheet.top, end_row - @sheet.top)
  }

  proof if scene.plan.is_in_order {
    @rows_add_up(scene, :hot, first_row, end_row)
    @rows_add_up(scene, :unknown, first_row, end_row)
  }

  add_lengths(@window, @index_of(first_row), @index_of(end_row), ink.of_band(scene.scale.first_hot))
}

inline fn add_lengths(window: [Run], first: Size, end: Size, first_hot: u8) -> Counts {
  spec is_sorted = are_sorted(window, first, end)
  claim if is_sorted {
    result.hot == length_of(:hot, first_hot, window, first, end)
      and result.unknown == length_of(:unknown, first_hot, window, first, end)
  }

  // The lengths that are kept add up to no more than the window, so only the others can wrap.
  var hot = [i32(0); lanes], unknown = [i32(0); lanes], at = first
  while at < end {
    invariant if is_sorted {
      hold_lengths(hot, :hot, first_hot, window, first, min(at, end))
        and hold_lengths(unknown, :unknown, first_hot, window, first, min(at, end))
    }

    (block, left) = (window[at..=at + lanes], i32(end - at))
    for k in 0..lanes {
      invariant if is_sorted {
        hold_lengths(hot, :hot, first_hot, window, first, min(at + k, end))
          and hold_lengths(unknown, :unknown, first_hot, window, first, min(at + k, end))
      }

      color = block[k] & 255
      length = if i32(k) < left { position_of(block[k + 1]) - position_of(block[k]) } else { 0 }
      is_hot = (color >= i32(first_hot)) & (color < i32(ink.paper))
      hot[k] = hot[k] +% (if is_hot { length } else { 0 })
      unknown[k] = unknown[k] +% (if color == i32(ink.stripes) { length } else { 0 })
    }

    at += lanes
  }

  Counts { hot: add_lanes(hot), unknown: add_lanes(unknown) }
}

inline fn add_lanes(lengths: [i32; lanes]) -> Int {
  claim result == lengths[..].sum()

  var total = 0
  for k in 0..lanes { total += lengths[k] }
  total
}
