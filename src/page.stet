// Puts a frame's picture together, as runs of ink that go straight into its file.
import ./boundaries { Boundaries, Scene }
import ./canvas { Canvas, Spot }
import ./deflate { RunTable, Snippet, Stream }
import ./font
import ./ink
import ./legend
import ./line_runs
import ./lines
import ./log/frames { Frame }
import ./map_runs { Counts, MapRuns, Rows, Sheet, leading_runs }
import ./mark_runs { MarkRuns, is_marked_right }
import ./marks
import ./model { Pixel }
import ./overview { Peaks }
import ./plan { Plan }
import ./png
import ./runs { Run, strip_rows }
import ./scale { Scale }
import ./stripes
import ./survey { Survey }
import ./temperature { Packed, Temperature }

const margin = marks.radius + 7
const line_height = font.height + 8
const caption_height = margin + 2 * line_height
const map_origin = Spot { column: margin, row: caption_height + marks.radius }

// There's always room for the longest caption that `findings` can give.
const min_width = 2 * margin + 50 * font.advance

// All that's the same in every frame. The sheet has the rows below the caption, and a spare one at
// each end. `legend_rows` run from the legend's left to the end of the row.
pub type Page {
  pub readonly plan: Plan,
  pub readonly scale: Scale,
  width: Size,
  header: png.Header,
  sheet: Sheet,
  run_table: RunTable,
  blank_row: Snippet,
  legend_rows: List<Snippet>,
}
  claim @plan.is_sound()

  // There's paper on all sides of the map.
  claim @sheet.left >= 1 and @sheet.left + @plan.grid.width + margin < @sheet.row_length < 1 << 32
  claim @sheet.top >= 1 and @sheet.top + @plan.grid.height < @sheet.rows
  claim mark_runs.have_room(@plan.spots, @sheet)

pub fn Page.new(take plan: Plan, take scale: Scale) -> Page {
  proved require plan.is_sound()
  claim identical(result.plan, plan) and result.scale == scale

  legend_left = map_origin.column + plan.grid.width + margin
  width = max(legend_left + legend.width(scale) + margin, min_width)
  height = map_origin.row + max(plan.grid.height, legend.height(scale)) + margin
  blank_row = concat([[png.row_start], List.filled(width, ink.paper)])
  Page {
    width,
    header: png.Header(width, height, ink.palette(scale)),
    sheet: Sheet {
      row_length: width + 1,
      rows: height - caption_height + 2,
      left: map_origin.column + 1,
      top: map_origin.row - caption_height + 1,
    },
    run_table: RunTable(u8(2 * scale.band_count()), width + 1),
    blank_row: deflate.compress_pixels(blank_row, [], width + 1),
    legend_rows: compress_legend(scale, width - legend_left, width + 1),
    plan,
    scale,
  }
}

fn compress_legend(scale: Scale, width: Int, row_length: Int) -> List<Snippet> {
  // A line needs a pixel on each side of it.
  var picture = Canvas(1 + width, map_origin.row + legend.height(scale) + 1, ink.paper)
  legend.draw(edit picture, 1, map_origin.row, scale)
  lines.draw(edit picture)
  List.filled_by(legend.height(scale), number => {
    row = map_origin.row + number
    deflate.compress_pixels(picture.row(row)[1..], picture.row(row - 1)[1..], row_length)
  })
}

// The memory in which one core draws a page's frames. Any frame may follow any other.
pub type Painter {
  boundaries: Boundaries,
  map: MapRuns,
  marks: MarkRuns,
  lined: List<Run> = [],
  marked: List<Run> = [],
  caption: Stream,
  file: Stream,
}

pub spec fn Painter.is_for(self, page: Page) -> Bool {
  opaque

  @map.sheet == page.sheet and @marks.is_for(page.sheet, page.plan.spots)
}

pub fn Painter.new(page: Page) -> Painter {
  claim result.is_for(page)

  var painter = Painter {
    boundaries: Boundaries(page.plan),
    map: MapRuns(page.sheet),
    marks: MarkRuns(page.sheet, page.plan.spots),
    caption: Stream(),
    file: Stream(),
  }

  // Memory that's reserved costs nothing until it's used, while a list that moves leaves some
  // behind.
  painter.file.reserve(1 << 20)
  painter.lined.reserve(1 << 16)
  painter.marked.reserve(1 << 16)
  painter
}

pub spec fn Page.has_counts(self, readings: [Packed], counts: Counts) -> Bool {
  scene = Scene { plan: @plan, scale: @scale, readings }
  if @plan.is_in_order {
    counts.hot == scene.count(:hot, 0, @plan.grid.height)
      and counts.unknown == scene.count(:unknown, 0, @plan.grid.height)
  }
}

// The PNG file of the frame that was last drawn.
pub fn Painter.png_file(self) -> [u8] { @file.bytes() }

pub fn Painter.draw(edit self, page: Page, number: Int, frame: Frame, survey: Survey) -> Counts {
  proved require @is_for(page)
  claim @is_for(page) and page.has_counts(frame.readings, result)

  @draw_titled(page, "frame {number}  time {frame.time}", frame.readings, survey)
}

pub fn Painter.draw_peaks(edit self, page: Page, peaks: Peaks) {
  proved require @is_for(page)

  survey = Survey.of(peaks.highest, page.scale.warning())
  _ = @draw_titled(page, "peaks of {peaks.frames.with_noun("frame")}", peaks.shown, survey)
}

fn Painter.draw_titled(
  edit self,
  page: Page,
  title: Str,
  readings: [Packed],
  survey: Survey,
) -> Counts {
  proved require @is_for(page)
  claim @is_for(page) and page.has_counts(readings, result)

  // The caption has the counts, so it's drawn last.
  counts = @draw_body(page, readings)
  png.begin(edit @caption, page.header)
  for _ in 0..margin { @caption.append(page.blank_row) }
  page.add_text(edit @caption, title, edit @lined)
  page.add_text(edit @caption, findings(survey, counts, page.scale.warning()), edit @lined)
  @file.prepend(@caption)
  png.finish(edit @file, page.header)
  counts
}

fn Painter.draw_body(edit self, page: Page, readings: [Packed]) -> Counts {
  require readings.size == page.plan.sensors.size
  proved require @is_for(page)
  claim @is_for(page) and page.has_counts(readings, result)

  scene = Scene { plan: page.plan, scale: page.scale, readings }
  @boundaries.find(scene, page.plan.grid.width + margin, u16(page.legend_rows.size))
  proof scene.rows_are_sane(@boundaries.found, page.sheet.row_length - page.sheet.left - 1)
  @map.start(@boundaries.found)
  @marks.update(page.plan.spots, readings, page.scale.warning())
  @file.clear()

  var counts = Counts {}, first_row: Size = 1
  while first_row < page.sheet.rows - 1 {
    spec done = first_row - page.sheet.top

    invariant @map.sheet == page.sheet and 1 <= first_row < page.sheet.rows
    invariant first_row % strip_rows == 1 or first_row == page.sheet.rows - 1
    invariant if page.plan.is_in_order {
      counts.hot == scene.count(:hot, 1 - page.sheet.top, done)
        and counts.unknown == scene.count(:unknown, 1 - page.sheet.top, done)
    }

    end_row = min(first_row + strip_rows, page.sheet.rows - 1)
    if not @map.has_rows(first_row - 1, end_row + 1) {
      @map.load(first_row - 1, end_row + 1, @boundaries.found, scene)
    }

    in_strip = @map.count(first_row, end_row, scene)
    counts = Counts { hot: counts.hot + in_strip.hot, unknown: counts.unknown + in_strip.unknown }
    @draw_strip(page, first_row, end_row, scene)
    first_row = end_row
  }

  proof map_runs.only_the_map_counts(scene, 1 - page.sheet.top, first_row - page.sheet.top)
  counts
}

fn Painter.draw_strip(edit self, page: Page, first_row: Size, end_row: Size, scene: Scene) {
  spec rows = Rows { sheet: page.sheet, first: first_row, end: end_row }
  proved require first_row < end_row
    and rows == mark_runs.strip_of(page.sheet, first_row / strip_rows)
  proved require @map.sheet == page.sheet and page.is_page_of(scene)
  proved require @marks.is_for(page.sheet, page.plan.spots)
    and @marks.is_showing(scene.readings, page.scale.warning())
  proved require if page.plan.is_in_order {
    @map.shows(scene) and @map.has_rows(first_row - 1, end_row + 1)
  }

  (start, end) = (@map.cursors_at(first_row), @map.cursors_at(end_row))
  @lined.grow_to(line_runs.room_for(end.below - start.above), 0)
  count = line_runs.add_lines(@map.all(), start, end, page.sheet.row_length, edit @lined)
  proof if page.plan.is_in_order {
    @map.lines_keep_the_map(scene, rows, start, end, @lined[..count])
  }

  // The marks go on last, so that nothing can cover one.
  over = @marks.of_strip(first_row / strip_rows)
  proof @marks.strip_is_marked(
    page.sheet,
    first_row / strip_rows,
    page.plan.spots,
    scene.readings,
    page.scale.warning(),
  )
  if over.is_empty() {
    return page.add_strip(edit @file, @lined, count, proof_only(rows), scene)
  }

  @marked.grow_to(count + over.size + runs.lanes, 0)
  marked_count = mark_runs.cover(@lined, count, over, edit @marked)
  page.add_strip(edit @file, @marked, marked_count, proof_only(rows), scene)
}

// The rule for every pixel below the caption. It has the ink that its place on the map calls for,
// or that band's dark shade, unless a mark covers it.
spec fn is_right(color: Int, pixel: Pixel, scene: Scene) -> Bool {
  (spots, warning) = (scene.plan.spots, scene.scale.warning())
  (color != mark_runs.clear and is_marked_right(color, pixel, spots, scene.readings, warning))
    or (is_marked_right(mark_runs.clear, pixel, spots, scene.readings, warning)
      and map_runs.shows_with_lines(scene, color, pixel))
}

spec fn are_right(found: [Run], rows: Rows, scene: Scene) -> Bool {
  every pixel: Pixel {
    if rows.has(pixel) {
      is_right(runs.ink_at(found, rows.position_of(pixel)), pixel, scene)
    }
  }
}

spec fn Page.is_page_of(self, scene: Scene) -> Bool {
  identical(scene.plan, @plan) and scene.scale == @scale
}

// This is where the proofs end: each strip's runs are right when they're compressed.
inline fn Page.add_strip(
  self,
  edit body: Stream,
  found: [Run],
  count: Size,
  rows: ProofOnly<Rows>,
  scene: Scene,
) {
  proved require if scene.plan.is_in_order {
    count < found.size
      and runs.fill(found[..=count], rows.size())
      and are_right(found[..count], rows, scene)
  }

  @add_runs(edit body, found, count)
}

simd fn Page.add_runs(self, edit body: Stream, found: [Run], count: Size) {
  body.add_runs(@run_table, found, count, (edit out, color, length) => {
    (position, row_length) = (u32(out.pixel_count), u32(@sheet.row_length))
    row = Int(position / row_length) - marks.radius
    if color == ink.legend { return out.append(@legend_rows[row]) }
    out.add_pattern(stripes.pattern(position % row_length - @sheet.left, row), length)
  })
}

// Adds a line of the caption, and the space below it. A dot is two rows high, so each row of runs
// is added twice.
fn Page.add_text(self, edit out: Stream, text: Str, edit found: List<Run>) {
  shapes = font.shapes_of(text, @width - margin)
  found.grow_to(font.runs_per_letter * shapes.size + leading_runs + 1 + runs.lanes, 0)
  found[0] = runs.run(0, png.row_start)
  found[1] = runs.run(1, ink.paper)
  for row in 0..font.rows {
    count = leading_runs + font.write_runs(shapes, row, 1 + margin, edit found[leading_runs..])
    found[count] = runs.run(@sheet.row_length, ink.paper)
    out.add_twice((edit twice) => @add_runs(edit twice, found, count))
  }

  for _ in font.height..line_height { out.append(@blank_row) }
}

fn findings(survey: Survey, counts: Counts, warning: Temperature) -> Text {
  highest = if survey.has_off_scale {
    "off scale"
  } else if survey.hottest is some(hottest) {
    "{temperature.show(hottest.temperature)}°C"
  } else {
    "unknown"
  }

  pixels = if counts.hot == 1 { "pixel" } else { "pixels" }
  "{counts.hot.with_commas()} {pixels} over {temperature.show(warning)}°C  max {highest}"
}
