// Saves the pictures of one run, in a folder that holds no other run's.
import cores
import io
import ./log_file { LogFile }
import ./page { Page, Painter }
import ./recording
import ./summary

pub type HasFrames {}

// Saves a picture of each frame, on all cores, and returns the summary's rows in pieces. Fails with
// HasFrames if there are frames in the folder already, unless it `may_replace` them.
pub fn save_all(folder: Path, page: Page, log: LogFile, may_replace: Bool) -> List<Text> {
  claim if not may_replace { io.remove never called }
  claim before io.save(_, _, _) { io.sync returned _ }

  // The pictures can be made again, so they aren't worth a sync each.
  io.make_folders(folder, durable: false)
  _lock = io.lock("{folder}/")
  for name in io.list_names(folder) {
    if not is_frame_name(name) { continue }
    if not may_replace { fail HasFrames {} }
    io.remove("{folder}/{name}", durable: false)
  }

  // Otherwise a power cut could bring old frames back among the new ones.
  io.sync(folder)

  cores.map(log.batches, batch => {
    var painter = Painter(page), buffer = List<u8>(), rows = summary.new_rows()
    log.each_frame(batch, edit buffer, (number, frame) => {
      survey = recording.survey(frame.readings, page.scale.warning())
      counts = painter.draw(page, number, frame, survey)
      io.save("{folder}/{frame_name(number)}", painter.png_file(), durable: false)
      summary.add_row(edit rows, page.plan.sensors, number, frame.time, counts, survey)
    })

    rows.take_text()
  })
}

const name_digits = 6

fn frame_name(number: Int) -> Text { "frame-{number.zero_pad(name_digits)}.png" }

fn is_frame_name(name: Str) -> Bool {
  name.strip_prefix("frame-")?.strip_suffix(".png")?.parse_digits(10) is some(number)
    and name == frame_name(number)
}
