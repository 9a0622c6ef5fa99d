// Saves the pictures of one run, in a folder that holds no other run's.
import cores
import io
import ./map_runs { Counts }
import ./page { Page, Painter }
import ./recording { Frame }

pub type HasFrames {}

// Saves a picture of each frame, on all cores, and returns their counts. Fails with HasFrames if
// there are frames in the folder already, unless it `may_replace` them.
pub fn save_all(folder: Path, page: Page, frames: [Frame], may_replace: Bool) -> List<Counts> {
  claim if not may_replace { io.remove never called }
  claim before io.save(_, _, _) { io.sync returned _ }

  // The pictures can be made again, so they aren't worth a sync each.
  io.make_folders(folder, durable: false)
  _lock = io.lock("{folder}/")
  for name in io.list_names(folder) {
    if not is_frame_name(name) { continue }
    if not may_replace { fail HasFrames {} }
    io.remove("{folder}/{name}", durable: false)
  }

  // Otherwise a power cut could bring old frames back among the new ones.
  io.sync(folder)

  batch_size = frames.size.ceil_div(64)
  cores
    .map(List.filled_by(frames.size.ceil_div(batch_size), batch => batch), batch => {
      var painter = Painter(page), counts = List<Counts>()
      for offset, frame in frames.chunk_up_to(batch, batch_size) {
        number = batch * batch_size + offset + 1
        counts.push(painter.draw(page, number, frame))
        io.save("{folder}/{frame_name(number)}", painter.png_file(), durable: false)
      }

      counts
    })
    .flatten()
}

const name_digits = 6

fn frame_name(number: Int) -> Text { "frame-{number.zero_pad(name_digits)}.png" }

fn is_frame_name(name: Str) -> Bool {
  name.strip_prefix("frame-")?.strip_suffix(".png")?.parse_digits(10) is some(number)
    and name == frame_name(number)
}
