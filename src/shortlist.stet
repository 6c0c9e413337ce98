// Picks the few files that a question suggests. Each file is given by its position in the export.
import ./panel { Panel }

// This only shortens the list, since the artist can answer with any panel.
pub const max_candidates = 6

// Returns a panel's candidates, with the likeliest first. They come from this export's guesses,
// those carried over from its open question, and the newcomers to its place.
pub fn pick(
  panel: Panel,
  panels: [Panel],
  guessed: [Size],
  carried: [Size],
  newcomers: [Size],
) -> List<Size> {
  claim result.size <= max_candidates
  claim (result.size > 0) == (guessed.size + carried.size + newcomers.size > 0)

  var ranked = carried.filter(file => panel.was_redrawn_from(panels[file]))
  ranked.extend(guessed)
  ranked.extend(carried)
  ranked.extend(newcomers)
  var listed = copy Set.of(ranked).keys().first_items(max_candidates)

  // A full list makes room for one newcomer, but not by dropping a drawing that the panel has
  // shown.
  if newcomers.first() is some(newcomer)
      and not listed.any(file => newcomers.has(file))
      and listed.find_last_where(file => not panel.shares_a_drawing(panels[file])) is some(last) {
    listed[last] = newcomer
  }

  listed
}

// Returns a few of the files on either side of a position. `files` has to be in order.
pub fn nearest(files: [Size], position: Size) -> List<Size> {
  claim result.size == min(files.size, max_candidates)

  middle = files.partition_point(file => file < position)
  start = (middle - max_candidates / 2).clamp(0, max(files.size - max_candidates, 0))
  copy files[start..].first_items(max_candidates)
}
