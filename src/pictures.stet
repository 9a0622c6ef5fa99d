// Draws and saves a run's pictures, on all cores: either every frame, or else an overview's.
import ./frame_folder { Drafts, FrameFolder }
import ./log/frames { Frame }
import ./log/log_file { Batch, LogFile }
import ./map_runs { Counts }
import ./overview { Overview, Peaks }
import ./page { Page, Painter }
import ./shares
import ./summary
import ./survey { Survey }

// Saves a picture of each frame, and returns their rows of the summary, in a piece for each batch.
pub fn save_every_frame(folder: FrameFolder, page: Page, log: LogFile) -> List<Text> {
  shares.do_jobs(
    log.batches.size,
    core => Worker(folder, page, core),
    (edit worker, job) => {
      var rows = summary.new_rows()
      worker.save_batch(log, log.batches[job], (number, frame, counts, survey) => {
        summary.add_row(edit rows, page.plan.sensors, number, frame.time, counts, survey)
      })

      rows.take_text()
    },
  )
}

// Saves the frames that matter, and then the map of peaks.
pub fn save_overview(folder: FrameFolder, page: Page, log: LogFile, whole: Overview) {
  batches = log.batches_of(whole.frames_that_matter())
  _ = shares.do_jobs(
    batches.size,
    core => Worker(folder, page, core),
    (edit worker, job) => worker.save_batch(log, batches[job], (_, _, _, _) => {}),
  )

  var worker = Worker(folder, page, 0)
  worker.save_peaks(whole.peaks())
}

// What one core keeps from each picture to the next.
type Worker { page: read Page, painter: Painter, drafts: Drafts, buffer: List<u8> = [] }
  claim @painter.is_for(@page)

fn Worker.new(folder: FrameFolder, page: Page, core: Size) -> Worker {
  claim if succeeds { result.page.scale == page.scale }

  Worker { drafts: folder.open_drafts(core), painter: Painter(page), page }
}

// Calls `on_drawn` with each frame's number, the frame, and what was found in it.
fn Worker.save_batch(
  edit self,
  log: LogFile,
  batch: Batch,
  on_drawn: fn(Int, Frame, Counts, Survey),
) {
  claim before Survey.of(_, limit) { limit == old @page.scale.warning() }

  log.each_frame(batch, edit @buffer, (number, frame) => {
    // The prover can find this by itself, but takes far longer.
    invariant @painter.is_for(@page)

    survey = Survey.of(frame.readings, @page.scale.warning())
    counts = @painter.draw(@page, number, frame, survey)
    on_drawn(number, frame, counts, survey)
    @drafts.save_frame(number, @painter.png_file())
  })
}

fn Worker.save_peaks(edit self, peaks: Peaks) {
  @painter.draw_peaks(@page, peaks)
  @drafts.save_peaks(@painter.png_file())
}
