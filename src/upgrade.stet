// Brings a board's fingerprints up to date, if it was saved when color profiles still counted.
//
// A profile can differ at each export, so the drawings are recognized by the board's own copies.
// One that has no copy, such as an earlier drawing, is recognized if it's exported as it was.
import ./board { Board }
import ./fingerprint { Fingerprint }
import ./panel { ExportedFile, Panel }
import ./pictures { Pictures, copy_name, thumbnail_name }

// Maps former fingerprints to current ones.
pub type Renames = Map<Fingerprint, Fingerprint>

pub fn find_renames(board: Board, files: [ExportedFile], copies: Pictures) -> Renames {
  var renames = Map.of_pairs(files.filter_map(file => (copy try file.former, copy file.drawing)))
  if board.ignores_profiles { return renames }

  for panel in board.panels + board.shelf {
    if not renames.has(panel.drawing) and from_copy(panel, copies) is some(current) {
      renames[panel.drawing] = current
    }
  }

  renames
}

// Whether a panel shows a file's drawing, even if its board isn't up to date yet.
pub fn shows(panel: Panel, file: ExportedFile, copies: Pictures) -> Bool {
  panel.drawing == file.drawing
    or panel.drawing == file.former
    or from_copy(panel, copies) == file.drawing
}

// Returns a panel's current fingerprint, if it has a former one and its copy is intact.
fn from_copy(panel: Panel, copies: Pictures) -> Fingerprint? {
  found = fingerprint.read(try copies.read(copy_name(panel.drawing, panel.name)))
  if found.former == panel.drawing { found.current } else { none }
}

// The pictures keep their former names too, which the board needs until it has been saved.
pub fn copy_pictures(board: Board, renames: Renames, copies: Pictures) {
  for panel in board.panels + board.shelf {
    current = renames.get(panel.drawing) else continue
    for (from, to) in [
      (copy_name(panel.drawing, panel.name), copy_name(current, panel.name)),
      (thumbnail_name(panel.drawing), thumbnail_name(current)),
    ] {
      if copies.read(from) is some(contents) { copies.keep(to, contents) }
    }
  }
}

pub fn apply(edit board: Board, renames: Renames) {
  claim is_upgraded(old board, board, renames)

  for edit panel in board.panels { rename(edit panel, renames) }
  for edit panel in board.shelf { rename(edit panel, renames) }
  board.ignores_profiles = true
}

fn rename(edit panel: Panel, renames: Renames) {
  claim is_renamed(old panel, panel, renames)

  current = copy renames.get(panel.drawing) else panel.drawing
  panel.earlier_drawings = panel.earlier_drawings
    .map(drawing => copy renames.get(drawing) else drawing)
    .filter(drawing => drawing != current)
  panel.drawing = current
}

// Nothing changes but the panels' fingerprints.
pub spec fn is_upgraded(before: Board, after: Board, renames: Renames) -> Bool {
  after == Board { ..before, panels: after.panels, shelf: after.shelf, ignores_profiles: true }
    and are_renamed(before.panels, after.panels, renames)
    and are_renamed(before.shelf, after.shelf, renames)
}

spec fn are_renamed(before: [Panel], after: [Panel], renames: Renames) -> Bool {
  after.size == before.size and every at, was in before { is_renamed(was, after[at], renames) }
}

spec fn is_renamed(was: Panel, now: Panel, renames: Renames) -> Bool {
  now == Panel { ..was, drawing: now.drawing, earlier_drawings: now.earlier_drawings }
    and now.drawing == (renames.get(was.drawing) else was.drawing)
    and every drawing in was.earlier_drawings { now.has_shown(renames.get(drawing) else drawing) }
}
