// Guards the output folder, so that it never holds two runs' pictures, nor part of a picture, and
// nobody else's file is removed or replaced. All the code that changes files is here. The claims
// about that are on main's `run`, so that they cover whatever fills the folder too.
import io

pub type HasFrames {}

// A folder that this run has locked, and that has no other run's frames. Only `fill` makes one.
pub type FrameFolder { folder: io.Folder }

// A frame is written in here and then moved, so nobody sees part of one. Each core has a folder of
// its own, since cores that create files in the same one have to take turns.
pub const drafts_name = ".bandmap-drafts"

// Gets the folder ready, and calls `save` to put this run's pictures in it. Fails with HasFrames if
// there are frames in it already, unless it `may_replace` them.
pub fn fill<T: Owned>(
  path: Path,
  may_replace: Bool,
  save: fn(FrameFolder) -> T fails io.Error,
) -> T {
  // The pictures can be made again, so they aren't worth a sync each.
  io.make_folders(path, durable: false)
  _lock = io.lock("{path}/")
  folder = io.Folder.open_to_edit(path)
  for name in folder.list_names() {
    if not is_frame_name(name) { continue }
    if not may_replace { fail HasFrames {} }
    folder.remove(name, durable: false)
  }

  // Otherwise a power cut could bring old frames back among the new ones.
  io.sync(path)

  // A run that was stopped leaves its drafts.
  folder.remove_tree(drafts_name, durable: false)
  ready = FrameFolder { folder }
  saved = save(ready) catch e {
    ready.folder.remove_tree(drafts_name, durable: false) catch _ {}
    fail e
  }

  ready.folder.remove_tree(drafts_name, durable: false)
  saved
}

// Where one core writes its pictures, and the folder that they're then moved into.
pub type Drafts { own: io.Folder, destination: read io.Folder }

pub fn FrameFolder.open_drafts(self, core: Size) -> Drafts {
  @folder.make_folders("{drafts_name}/{core}", durable: false)
  Drafts { own: @folder.subfolder("{drafts_name}/{core}"), destination: @folder }
}

pub inline fn Drafts.save_frame(self, number: Int, picture: [u8]) {
  @save(frame_name(number), picture)
}

pub inline fn Drafts.save_peaks(self, picture: [u8]) { @save(peaks_name, picture) }

// Unless this is inline, the prover can't follow `fill`'s sync as far as the rename.
inline fn Drafts.save(self, name: Str, picture: [u8]) {
  file = @own.create_new("frame", replacing: none)
  file.write_at(0, picture)
  file.close()
  @own.rename_new("frame", name, durable: false, into: @destination)
}

const name_digits = 6
const peaks_name = "frame-peaks.png"

// The map of peaks counts among a folder's frames, even in a run that doesn't draw one.
pub spec fn is_named_as_frame(name: [u8]) -> Bool {
  name == "frame-peaks.png" or is_named_as_row(name)
}

// A name that some row's picture would get, such as frame-000012.png. Rows count from 1, and only a
// number of six digits can begin with 0.
spec fn is_named_as_row(name: [u8]) -> Bool {
  name.size >= 16
    and name[..6] == "frame-"
    and name[name.size - 4..] == ".png"
    and (every at in 6..name.size - 4 { '0' <= name[at] <= '9' })
    and (any at in 6..name.size - 4 { name[at] != '0' })
    and (name.size == 16 or name[6] != '0')
}

fn frame_name(number: Int) -> Text {
  require number >= 1
  claim is_named_as_row(result)

  "frame-{number.zero_pad(name_digits)}.png"
}

fn is_frame_name(name: Str) -> Bool {
  claim if result { is_named_as_frame(name) }

  if name == peaks_name { return true }
  name.strip_prefix("frame-")?.strip_suffix(".png")?.parse_digits(10) is some(number)
    and number >= 1
    and name == frame_name(number)
}
