// Saves the pictures of one run, in a folder that holds no other run's.
import cores
import io
import ./log/log_file { Batch, LogFile }
import ./overview { Overview }
import ./page { Page, Painter }
import ./shares { Shares }
import ./summary
import ./survey { Survey }

pub type HasFrames {}

locked port Batches = Shares { take_job, give_up }

// A frame is written in here and then moved, so nobody sees part of one. Each core has a folder of
// its own, since cores that create files in the same one have to take turns.
const drafts_name = ".bandmap-drafts"

// Saves a picture of each frame, on all cores, and returns their rows of the summary in pieces.
// Given an overview, it saves just the frames that matter, and then the map of peaks. Fails with
// HasFrames if there are frames in the folder already, unless it `may_replace` them.
pub fn save_all(
  path: Path,
  page: Page,
  log: LogFile,
  may_replace: Bool,
  whole: Overview?,
) -> List<Text> {
  claim before io.Folder.remove(_, name, _) { may_replace and is_named_as_frame(name) }
  claim before io.Folder.remove_tree(_, name, _) { name == drafts_name }
  claim before io.Folder.rename_new(_, _, _, _, _) { io.sync returned _ }
  claim before io.Folder.rename_new(_, _, to, _, _) { is_named_as_frame(to) }

  // None of these replaces a file, and only one that `create_new` made is open for writing.
  claim never uses files except [
    files.read,
    io.make_folders,
    io.lock,
    io.sync,
    io.Folder.open_to_edit,
    io.Folder.remove,
    io.Folder.remove_tree,
    io.Folder.make_folders,
    io.Folder.create_new,
    io.Folder.rename_new,
    io.File.write_at,
    io.File.close,
  ]

  // The pictures can be made again, so they aren't worth a sync each.
  io.make_folders(path, durable: false)
  _lock = io.lock("{path}/")
  folder = io.Folder.open_to_edit(path)
  for name in folder.list_names() {
    if not is_frame_name(name) { continue }
    if not may_replace { fail HasFrames {} }
    folder.remove(name, durable: false)
  }

  // Otherwise a power cut could bring old frames back among the new ones.
  io.sync(path)

  // A run that was stopped leaves its drafts.
  folder.remove_tree(drafts_name, durable: false)
  pieces = save_pictures(folder, page, log, whole) catch e {
    folder.remove_tree(drafts_name, durable: false) catch _ {}
    fail e
  }

  folder.remove_tree(drafts_name, durable: false)
  pieces
}

fn save_pictures(folder: io.Folder, page: Page, log: LogFile, whole: Overview?) -> List<Text> {
  found = whole else return save_on_all_cores(folder, page, log, log.batches)
  pieces = save_on_all_cores(folder, page, log, log.batches_of(found.frames_that_matter()))
  var painter = Painter(page)
  painter.draw_peaks(page, found.peaks())
  save_picture(folder, open_drafts(folder, 0), peaks_name, painter.png_file())
  pieces
}

fn open_drafts(folder: io.Folder, worker: Size) -> io.Folder {
  folder.make_folders("{drafts_name}/{worker}", durable: false)
  folder.subfolder("{drafts_name}/{worker}")
}

// Unless this is inline, the prover can't follow `save_all`'s sync as far as the rename.
inline fn save_picture(folder: io.Folder, drafts: io.Folder, name: Str, picture: [u8]) {
  file = drafts.create_new("frame", replacing: none)
  file.write_at(0, picture)
  file.close()
  drafts.rename_new("frame", name, durable: false, into: folder)
}

// The summary's rows for one batch.
data Piece { batch: Size, rows: Text }

fn save_on_all_cores(folder: io.Folder, page: Page, log: LogFile, batches: [Batch]) -> List<Text> {
  workers = List.filled_by(min(cores.count(), batches.size), worker => worker)
  with Batches = Shares(batches.size, workers.size) {
    var pieces = cores
      .map(workers, worker => {
        save_share(folder, page, log, batches, worker) catch e {
          Batches.give_up()
          fail e
        }
      })
      .flatten()

    pieces.sort_by_int(piece => piece.batch)
    pieces.map(piece => piece.rows)
  }
}

fn save_share(
  folder: io.Folder,
  page: Page,
  log: LogFile,
  batches: [Batch],
  worker: Size,
) -> List<Piece> {
  claim before Survey.of(_, limit) { limit == page.scale.warning() }

  drafts = open_drafts(folder, worker)
  var painter = Painter(page)
  var buffer = List<u8>()
  var rows = summary.new_rows()
  var pieces = List<Piece>()
  while Batches.take_job(worker) is some(batch) {
    invariant painter.is_for(page)

    log.each_frame(batches[batch], edit buffer, (number, frame) => {
      // The prover can find this by itself, but takes far longer.
      invariant painter.is_for(page)

      survey = Survey.of(frame.readings, page.scale.warning())
      counts = painter.draw(page, number, frame, survey)
      summary.add_row(edit rows, page.plan.sensors, number, frame.time, counts, survey)
      save_picture(folder, drafts, frame_name(number), painter.png_file())
    })

    pieces.push(Piece { batch, rows: rows.take_text() })
  }

  pieces
}

const name_digits = 6
const peaks_name = "frame-peaks.png"

// The map of peaks counts among a folder's frames, even in a run that doesn't draw one.
spec fn is_named_as_frame(name: [u8]) -> Bool { name == "frame-peaks.png" or is_named_as_row(name) }

// A name that some row's picture would get, such as frame-000012.png. Rows count from 1, and only a
// number of six digits can begin with 0.
spec fn is_named_as_row(name: [u8]) -> Bool {
  name.size >= 16
    and name[..6] == "frame-"
    and name[name.size - 4..] == ".png"
    and (every at in 6..name.size - 4 { '0' <= name[at] <= '9' })
    and (any at in 6..name.size - 4 { name[at] != '0' })
    and (name.size == 16 or name[6] != '0')
}

fn frame_name(number: Int) -> Text {
  require number >= 1
  claim is_named_as_row(result)

  "frame-{number.zero_pad(name_digits)}.png"
}

fn is_frame_name(name: Str) -> Bool {
  claim if result { is_named_as_frame(name) }

  if name == peaks_name { return true }
  name.strip_prefix("frame-")?.strip_suffix(".png")?.parse_digits(10) is some(number)
    and number >= 1
    and name == frame_name(number)
}
