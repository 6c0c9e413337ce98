// Lists the matches that are too uncertain to make, with the likeliest answers.
import ./board { Board }
import ./neighbors { Gap }
import ./pairs { Pairs }
import ./panel { Panel, PanelId }

// Asks whether a panel's notes and frame count belong to one of the candidates.
pub data Question { panel: PanelId, candidates: List<PanelId> }

// This only shortens the list, since the artist can answer with any panel.
const max_candidates = 6

// Returns the questions that an export raises or leaves open. `panels` has each file's panel.
pub fn after_export(earlier: Board, found: Pairs, panels: [Panel]) -> List<Question> {
  known = copy earlier.panels + copy earlier.shelf
  guesses = possible_files(known, earlier.panels.size, found, panels)

  // A candidate may itself have been lost track of. The guesses about it then take its place.
  var successors = Map<PanelId, List<Size>>()
  for at, panel in known {
    successors[panel.id] = if found.file_of[at] is some(file) { [file] } else { guesses[at] }
  }

  open = Map.of(earlier.questions, question => (question.panel, copy question.candidates))
  var questions = List<Question>()
  for at, panel in known {
    if not panel.is_annotated() { continue }

    var files = copy guesses[at]
    was_restored = at >= earlier.panels.size and found.file_of[at] is not none
    if not was_restored and open.get(panel.id) is some(candidates) {
      files.append(candidates.flat_map(id => copy successors[id]))
    }

    candidates = Set.of(files).keys().first_items(max_candidates).map(file => panels[file].id)
    if not candidates.is_empty() { questions.push(Question { panel: panel.id, candidates }) }
  }

  questions
}

// Closes the source's question. Now that the target is identified, it's no longer a likely answer
// to the others. A shelved panel that's left with none may be one of the source's other candidates.
pub fn answer(edit open: List<Question>, shelf: [Panel], source: PanelId, target: PanelId) {
  for edit question in open { question.candidates.retain(id => id != target) }

  passed_over: List<PanelId> =
    open.first_where(question => question.panel == source)?.candidates else []
  for edit question in open {
    if question.candidates.is_empty() and shelf.any(panel => panel.id == question.panel) {
      question.candidates = passed_over
    }
  }

  open.retain(question => question.panel != source and not question.candidates.is_empty())
}

// Returns the unmatched files that each known panel might be, with the likeliest first.
fn possible_files(
  known: [Panel],
  panel_count: Size,
  found: Pairs,
  panels: [Panel],
) -> List<List<Size>> {
  unplaced = neighbors.unmatched(found.panel_of)
  copies = unplaced.group_by(file => copy panels[file].drawing)
  var guesses = List.filled_by(known.size, at => {
    // Even a matched panel is in doubt if a drawing that it once showed has come back.
    var drawings = known[at].earlier_drawings.reversed()
    if found.file_of[at] is none { drawings.insert(0, known[at].drawing) }
    drawings
      .filter(drawing => copies.has(drawing))
      .flat_map(drawing => nearest(copies[drawing], at))
  })

  for gap in neighbors.gaps(found, panel_count) {
    for offset, panel in gap.panels {
      guesses[panel].append(in_its_place(gap, offset))

      // It may have been both moved and redrawn.
      if guesses[panel].is_empty() { guesses[panel] = nearest(unplaced, panel) }
    }
  }

  guesses
}

// Returns the files that a gap's panel could be, if the gap had only inserts or only cuts.
fn in_its_place(gap: Gap, offset: Size) -> List<Size> {
  growth = gap.files.size - gap.panels.size
  start = max(offset + min(growth, 0), 0)
  end = min(offset + max(growth, 0) + 1, gap.files.size)
  copy gap.files[start..end].first_items(max_candidates)
}

// Returns a few of the files on either side of a position. `files` has to be in order.
fn nearest(files: [Size], position: Size) -> List<Size> {
  middle = files.partition_point(file => file < position)
  start = (middle - max_candidates / 2).clamp(0, max(files.size - max_candidates, 0))
  copy files[start..].first_items(max_candidates)
}
