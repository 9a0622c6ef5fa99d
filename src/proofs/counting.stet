// Why adding up the lengths of runs counts each pixel once.
part of map_runs

spec fn are_sorted(window: [Run], first: Int, end: Int) -> Bool {
  0 <= first <= end < window.size
    and every at in first..end { position_of(window[at]) <= position_of(window[at + 1]) }
}

// The total length of the runs whose ink is of this kind.
spec fn length_of(kind: Counted, first_hot: Int, window: [Run], first: Int, end: Int) -> Int {
  decreases end - first

  if end <= first or first < 0 or end >= window.size { return 0 }
  length = Int(position_of(window[end])) - position_of(window[end - 1])
  length_of(kind, first_hot, window, first, end - 1)
    + if kind.has_ink(ink_of(window[end - 1]), first_hot) { length } else { 0 }
}

spec fn hold_lengths(
  lengths: [i32; lanes],
  kind: Counted,
  first_hot: Int,
  window: [Run],
  first: Int,
  end: Int,
) -> Bool {
  0 <= first <= end < window.size
    and lengths[..].sum() == length_of(kind, first_hot, window, first, end)
    and every length in lengths {
      0 <= length <= Int(position_of(window[end])) - position_of(window[first])
    }
}

proof fn lengths_join(
  kind: Counted,
  first_hot: Int,
  window: [Run],
  first: Int,
  middle: Int,
  end: Int,
) {
  require 0 <= first <= middle <= end < window.size
  decreases end - middle
  claim length_of(kind, first_hot, window, first, end)
    == length_of(kind, first_hot, window, first, middle)
      + length_of(kind, first_hot, window, middle, end)

  if middle < end {
    lengths_join(kind, first_hot, window, first, middle, end - 1)
  }
}

proof fn columns_are_alike(
  scene: Scene,
  kind: Counted,
  row: Int,
  first: Int,
  end: Int,
  are_counted: Bool,
) {
  require first <= end,
    every column in first..end { scene.is_counted(kind, column, row) == are_counted }
  claim scene.count_in_row(kind, row, first, end) == if are_counted { end - first } else { 0 }
}

proof fn runs_add_up(
  scene: Scene,
  kind: Counted,
  window: [Run],
  first: Int,
  end: Int,
  origin: Int,
  row: Int,
) {
  require scene.is_sound(),
    0 <= first <= end < window.size,
    origin.abs() < 1 << 60,
    row.abs() < 1 << 60
  require every at in first..end { shows_run(scene, window[at], window[at + 1], origin, row) }
  decreases end - first
  claim position_of(window[first]) <= position_of(window[end])
  claim length_of(kind, 2 * scene.scale.first_hot, window, first, end) == scene.count_in_row(
    kind,
    row,
    position_of(window[first]) - origin,
    position_of(window[end]) - origin,
  )

  if first < end {
    runs_add_up(scene, kind, window, first, end - 1, origin, row)
    (from, to, color) = (
      position_of(window[end - 1]) - origin,
      position_of(window[end]) - origin,
      ink_of(window[end - 1]),
    )
    are_counted = kind.has_ink(color, 2 * scene.scale.first_hot)
    prove every column in from..to { scene.is_counted(kind, column, row) == are_counted } by {
      scene.ink_says_what_counts(kind, color, Pixel { column, row })
    }
  }
}

proof fn margins_count_for_nothing(scene: Scene, kind: Counted, row: Int, first: Int, end: Int) {
  spec width = scene.plan.grid.width

  require first <= 0, end >= width

  claim scene.count_in_row(kind, row, first, end) == scene.count_in_row(kind, row, 0, width)

  columns_are_alike(scene, kind, row, first, 0, false)
  columns_are_alike(scene, kind, row, width, end, false)
}

proof fn MapRuns.rows_add_up(self, scene: Scene, kind: Counted, first_row: Int, end_row: Int) {
  require scene.is_sound(),
    @shows(scene),
    @first_row <= first_row < end_row <= @end_row,
    @end_row < @totals.size
  require @sheet.left + scene.plan.grid.width <= @sheet.row_length
  decreases end_row - first_row

  spec first = @totals[first_row] - @totals[@first_row]
  spec end = @totals[end_row] - @totals[@first_row]
  claim are_sorted(@window, first, end)
  claim length_of(kind, 2 * scene.scale.first_hot, @window, first, end)
    == scene.count(kind, first_row - @sheet.top, end_row - @sheet.top)

  (last, row) = (@totals[end_row - 1] - @totals[@first_row], end_row - 1 - @sheet.top)
  start = (end_row - 1 - @first_row) * @sheet.row_length
  prove @shows_row(scene, end_row - 1)
  runs_add_up(scene, kind, @window, last, end, start + @sheet.left, row)
  margins_count_for_nothing(scene, kind, row, -@sheet.left, @sheet.row_length - @sheet.left)
  if first_row < end_row - 1 {
    @rows_add_up(scene, kind, first_row, end_row - 1)
    lengths_join(kind, 2 * scene.scale.first_hot, @window, first, last, end)
  }
}

pub proof fn only_the_map_counts(scene: Scene, first: Int, end: Int) {
  spec height = scene.plan.grid.height

  require first <= 0, end >= height

  claim every kind: Counted {
    scene.count(kind, first, end) == scene.count(kind, 0, height)
  } by {
    other_rows_count_for_nothing(scene, kind, first, 0)
    other_rows_count_for_nothing(scene, kind, height, end)
  }
}

proof fn other_rows_count_for_nothing(scene: Scene, kind: Counted, first: Int, end: Int) {
  require first <= end, end <= 0 or first >= scene.plan.grid.height
  claim scene.count(kind, first, end) == 0

  prove every row in first..end { scene.count_in_row(kind, row, 0, scene.plan.grid.width) == 0 }
}
