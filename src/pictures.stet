// The board's own copies of the drawings. They're named by content, so an export can't change one
// under the page or a thumbnail command, and a shelved panel still has its picture.
import io
import ./board { Board }
import ./fingerprint { Fingerprint }
import ./hold { Hold }
import ./names

pub data Pictures { folder: Path, hold: Hold? }

pub fn copy_name(drawing: Fingerprint, exported_name: Str) -> Text {
  "{drawing}.{names.extension(exported_name)}"
}

pub fn thumbnail_name(drawing: Fingerprint) -> Text { "{drawing}.thumbnail.png" }

// A thumbnail has this name until its command has succeeded.
pub fn draft_name(drawing: Fingerprint) -> Text { "{drawing}.draft.png" }

pub fn Pictures.path(self, name: Str) -> Path { "{@folder}/{name}" }

pub fn Pictures.keep(self, name: Str, contents: [u8]) {
  claim before io.save(_, _) { hold.confirm(@hold) returned _ }

  if io.exists(@path(name)) { return }
  hold.confirm(@hold)
  if not io.exists(@folder) { io.make_folders(@folder) }
  io.save(@path(name), contents)
}

pub fn Pictures.read(self, name: Str) -> List<u8>? {
  io.read(@path(name)) catch io.Error { reason: :missing, .. } { return none }
}

pub fn Pictures.names(self) -> Set<Text> {
  Set.of(io.list_names(@folder) catch io.Error { reason: :missing, .. } { List<Text>() })
}

// Removes the pictures of drawings that have left the board. Files with other names aren't ours.
// A draft may be a folder, if a thumbnail command took its path for one.
pub fn Pictures.sweep(self, current: Board) {
  claim before io.remove_tree(_, _) { hold.confirm(@hold) returned _ }

  var in_use = Set.of(current.panels.map(panel => panel.drawing))
  in_use.extend(current.shelf.map(panel => panel.drawing))
  for name in @names() {
    drawing = Fingerprint.of(name.cut('.').0) else continue
    if in_use.has(drawing) { continue }
    hold.confirm(@hold)
    io.remove_tree(@path(name), durable: false)
  }
}
