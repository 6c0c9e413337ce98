// Picks the few files that a question suggests. Each file is given by its position in the export.
import ./panel { Panel }

// This only shortens the list, since the artist can answer with any panel.
pub const max_candidates = 6

// Returns the first few files. If those leave out every newcomer to the panel's place, one of them
// replaces the last file that has no drawing in common with the panel.
pub fn pick(files: [Size], newcomers: [Size], panel: Panel, panels: [Panel]) -> List<Size> {
  claim result.size <= max_candidates and (result.size > 0) == (files.size > 0)

  var listed = copy Set.of(files).keys().first_items(max_candidates)
  if newcomers.first() is some(newcomer)
      and not listed.any(file => newcomers.has(file))
      and listed.find_last_where(file => not panel.shares_a_drawing(panels[file])) is some(last) {
    listed[last] = newcomer
  }

  listed
}

// Returns a few of the files on either side of a position. `files` has to be in order.
pub fn nearest(files: [Size], position: Size) -> List<Size> {
  claim result.size == min(files.size, max_candidates)

  middle = files.partition_point(file => file < position)
  start = (middle - max_candidates / 2).clamp(0, max(files.size - max_candidates, 0))
  copy files[start..].first_items(max_candidates)
}
