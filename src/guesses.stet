// Guesses which of an export's unmatched files a panel might be, by its drawings and by the gap
// that it left. Throughout, `known` has the earlier story's `panel_count` panels and then those on
// the shelf, and `panels` has each file's panel.
import ./fingerprint { Fingerprint }
import ./neighbors { Gap }
import ./pairs { Pairs }
import ./panel { Panel }
import ./shortlist { max_candidates, nearest }

// Whether the known panel at this position might be a file that has no match.
pub spec fn is_in_doubt(
  panel: Panel,
  at: Int,
  panel_count: Int,
  found: Pairs,
  panels: [Panel],
) -> Bool {
  is_lost = found.file_of.get(at) is some(none)
  any file, added in panels {
    found.panel_of.get(file) is some(none)
      and (panel.earlier_drawings.has(added.drawing)
        or (is_lost and (at < panel_count or panel.drawing == added.drawing)))
  }
}

// Returns the unmatched files that each known panel might be, with the likeliest first.
pub fn possible_files(
  known: [Panel],
  panel_count: Size,
  found: Pairs,
  panels: [Panel],
) -> List<List<Size>> {
  claim result.size == known.size
  claim every at, panel in known {
    if is_in_doubt(panel, at, panel_count, found, panels) { result[at].size > 0 }
  }

  unmatched = neighbors.unmatched(found.panel_of)
  copies = unmatched.group_by(file => copy panels[file].drawing)
  var guesses = List.filled_by(known.size, at => {
    by_drawing(known[at], at, found.file_of[at] is none, copies)
  })

  spec by_drawings = guesses
  prove every file, added in panels {
    if found.panel_of.get(file) is some(none) { has_copy(copies, added.drawing) }
  }

  gaps = neighbors.gaps(found, panel_count)
  for done, gap in gaps {
    invariant guesses.size == known.size
    invariant every at, files in guesses {
      if by_drawings[at].size > 0
          or (unmatched.size > 0 and gaps[..done].any(seen => seen.panels.has(at))) {
        files.size > 0
      }
    }

    add_by_gap(edit guesses, gap, unmatched)
  }

  guesses
}

spec fn has_copy(copies: Map<Fingerprint, List<Size>>, drawing: Fingerprint) -> Bool {
  copies.get(drawing) is some(files) and files.size > 0
}

// Returns the unmatched files that have a drawing which the panel at this position has shown.
fn by_drawing(
  panel: Panel,
  position: Size,
  is_lost: Bool,
  copies: Map<Fingerprint, List<Size>>,
) -> List<Size> {
  claim if is_lost and has_copy(copies, panel.drawing) { result.size > 0 }
  claim if panel.earlier_drawings.any(drawing => has_copy(copies, drawing)) { result.size > 0 }

  // Even a matched panel is in doubt if a drawing that it once showed has come back.
  var drawings = panel.earlier_drawings.reversed()
  if is_lost { drawings.insert(0, panel.drawing) }
  drawings
    .filter(drawing => copies.has(drawing))
    .flat_map(drawing => nearest(copies[drawing], position))
}

fn add_by_gap(edit guesses: List<List<Size>>, gap: Gap, unmatched: [Size]) {
  claim guesses.size == old guesses.size
  claim every at, files in guesses {
    if (old guesses)[at].size > 0 or (unmatched.size > 0 and gap.panels.has(at)) { files.size > 0 }
  }

  for offset, panel in gap.panels {
    guesses[panel].append(within_gap(gap, offset))

    // It may have been both moved and redrawn.
    if guesses[panel].is_empty() { guesses[panel] = nearest(unmatched, panel) }
  }
}

// Returns the files that a gap's panel could be, if the gap had only inserts or only cuts.
fn within_gap(gap: Gap, offset: Size) -> List<Size> {
  growth = gap.files.size - gap.panels.size
  start = max(offset + min(growth, 0), 0)
  end = min(offset + max(growth, 0) + 1, gap.files.size)
  copy gap.files[start..end].first_items(max_candidates)
}
