// Turns a frame's boundaries into the runs of each row. The map lies on a sheet of paper, and each
// row of that begins with the byte that PNG asks for, so the runs cover the very bytes to compress.
import ./boundaries { Boundary, is_doubtful, one }
import ./exact { Descent, Line }
import ./ink
import ./png
import ./runs { Run, ink_of, lanes, position_of }

// How many pixels are over the warning temperature, and how many are unknown.
pub data Counts { hot: Int = 0, unknown: Int = 0 }

// The map's top left pixel is at `left` in row `top`, and there's paper on all sides of the map.
pub data Sheet { row_length: Size, rows: Size, left: Size, top: Size }

// `totals[row]` is how many runs come before that row. The window has the runs from `first_row`
// up to `end_row`, and positions count from its start.
pub type MapRuns {
  sheet: Sheet,
  totals: List<Int>,
  cursors: List<u32>,
  window: List<Run>,
  window_size: Size,
  first_row: Size = 0,
  end_row: Size = 0,
}

// To save memory, the window only has more than `window_size` runs if the rows asked for do.
pub fn MapRuns.new(sheet: Sheet, window_size: Size = 1 << 18) -> MapRuns {
  var window = List<Run>()
  window.reserve(window_size)
  MapRuns {
    sheet,
    totals: List.filled(sheet.rows + 1, 0),
    cursors: List.filled(sheet.rows, u32(0)),
    window,
    window_size,
  }
}

// Begins a frame, with an empty window.
pub fn MapRuns.start(edit self, found: [Boundary]) {
  (@first_row, @end_row) = (0, 0)
  edit totals = @totals[..]
  totals.fill(0)
  for boundary in found {
    totals[@sheet.top + boundary.first_row] += 1
    totals[@sheet.top + boundary.end_row] -= 1
  }

  var in_row = 2, before = 0
  for edit total in totals {
    in_row += total
    total = before
    before += in_row
  }
}

pub fn MapRuns.has_rows(self, first_row: Int, end_row: Int) -> Bool {
  @first_row <= first_row and end_row <= @end_row
}

// Moves the window to these rows, and as many more as fit. If the boundaries aren't `in_order` in
// every row, it sorts the runs. `solve` is asked for a boundary whose estimate is doubtful.
pub fn MapRuns.load(
  edit self,
  first_row: Size,
  end_row: Size,
  found: [Boundary],
  in_order: Bool,
  solve: fn(Boundary) -> Line,
) {
  most_rows = min(@sheet.rows - first_row, runs.position_limit / @sheet.row_length - 2)
  most_runs = @totals[first_row] + @window_size
  fitting = @totals[first_row + 1..=first_row + most_rows].partition_point(n => n <= most_runs)
  (@first_row, @end_row) = (first_row, max(first_row + fitting, end_row))
  @start_rows()

  var done: Size = 0
  loop {
    (placed, doubtful_row) = place(found[done..], @view(), in_order, edit @cursors, edit @window)
    done += placed
    if done == found.size { break }
    @place_exactly(found[done], doubtful_row, in_order, solve(found[done]))
    done += 1
  }

  if not in_order { @sort_rows() }
}

fn MapRuns.start_rows(edit self) {
  size = @index_of(@end_row)
  @window.grow_to(size + 1 + lanes, 0)
  @window[size] = runs.run(@position_of(@end_row), png.row_start)
  for row in @first_row..@end_row {
    (at, start) = (@index_of(row), runs.run(@position_of(row), png.row_start))
    @window[at] = start
    @window[at + 1] = start + runs.pixel + i32(ink.paper - png.row_start)
    @cursors[row] = u32(at + 2)
  }
}

pub fn MapRuns.all(self) -> [Run] { @window }

// Where a row begins among the window's runs, and among its pixels.
pub inline fn MapRuns.index_of(self, row: Int) -> Size { @totals[row] - @totals[@first_row] }
pub inline fn MapRuns.position_of(self, row: Int) -> Int { (row - @first_row) * @sheet.row_length }

// The window in the map's own rows. `origin` is the position of the map's top left pixel.
data View { first_row: i32, end_row: i32, top: u16, row_length: u16, origin: i32 }

fn MapRuns.view(self) -> View {
  View {
    first_row: i32(@first_row - @sheet.top),
    end_row: i32(@end_row - @sheet.top),
    top: u16(@sheet.top),
    row_length: u16(@sheet.row_length),
    origin: i32(@position_of(@sheet.top) + @sheet.left),
  }
}

// Out of order, a run holds how much the ink changes until the row has been sorted.
inline fn label(boundary: Boundary, in_order: Bool) -> u8 {
  if in_order { boundary.right } else { boundary.right -% boundary.left }
}

inline fn is_in_window(position: Int) -> Bool { 0 <= position < runs.position_limit * one }

// Adds a run to each of each boundary's rows, and stops where one is doubtful. Returns how many it
// finished, and the row that it stopped in.
simd fn place(
  found: [Boundary],
  view: View,
  in_order: Bool,
  edit cursors: [u32],
  edit window: [Run],
) -> (Size, Int) {
  for number, boundary in found {
    first_row = max(Int(boundary.first_row), view.first_row)
    end_row = min(Int(boundary.end_row), view.end_row)
    if first_row >= end_row { continue }

    color = i32(label(boundary, in_order))
    step = boundary.slope + Int(view.row_length) * one
    var position = boundary.column
      + boundary.slope * (first_row - boundary.first_row)
      + (view.origin + first_row * view.row_length) * one

    // If both ends are in the window, so is every position between them, and none can wrap.
    if not (is_in_window(position) & is_in_window(position + step * (end_row - first_row - 1))) {
      panic("a boundary stays on its sheet")
    }

    edit row_cursors = cursors[view.top + first_row..view.top + end_row]
    for at in 0..row_cursors.size {
      if is_doubtful(position) { return (number, first_row + at) }
      cursor = row_cursors[at]
      window[cursor] = (i32.wrap(position >> 32) <<% 8) | color
      row_cursors[at] = cursor + 1
      position = position +% step
    }
  }

  (found.size, 0)
}

fn MapRuns.place_exactly(edit self, boundary: Boundary, from: Int, in_order: Bool, line: Line) {
  view = @view()
  var descent = Descent(line, from)
  for row in from..min(Int(boundary.end_row), view.end_row) {
    edit cursor = @cursors[view.top + row]
    position = view.origin + row * view.row_length + descent.next_column()
    @window[cursor] = runs.run(position, label(boundary, in_order))
    cursor += 1
  }
}

// Each triangle adds its ink to the paper's and takes it away again. No pixel is in two of them, so
// the changes add up to the right ink at every pixel, whatever happens between the pixels.
fn MapRuns.sort_rows(edit self) {
  for row in @first_row..@end_row {
    (start, end) = (@index_of(row) + 2, @index_of(row + 1))
    @window[start..end].sort()
    var color = ink.paper
    for edit change in @window[start..end] {
      color = color +% ink_of(change)
      change = runs.run(position_of(change), color)
    }
  }
}

// Counts the pixels of these rows of the window.
pub simd fn MapRuns.count(
  self,
  first_row: Size,
  end_row: Size,
  first_hot: u8,
  edit counts: Counts,
) {
  // The lengths that are kept add up to no more than the window, so only the others can wrap.
  var hot = [i32(0); lanes], unknown = [i32(0); lanes]
  end = @index_of(end_row)
  for at in @index_of(first_row)..end by lanes {
    (block, left) = (@window[at..=at + lanes], i32(end - at))
    for k in 0..lanes {
      color = block[k] & 255
      length = if i32(k) < left { position_of(block[k + 1]) - position_of(block[k]) } else { 0 }
      is_hot = (color >= i32(first_hot)) & (color < i32(ink.paper))
      hot[k] = hot[k] +% (if is_hot { length } else { 0 })
      unknown[k] = unknown[k] +% (if color == i32(ink.stripes) { length } else { 0 })
    }
  }

  for k in 0..lanes {
    counts.hot += hot[k]
    counts.unknown += unknown[k]
  }
}
