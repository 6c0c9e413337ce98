// Lists the matches that are too uncertain to make, with the likeliest answers.
import ./board { Board }
import ./fingerprint { Fingerprint }
import ./neighbors { Gap }
import ./pairs { Pairs }
import ./panel { Panel, PanelId }
import ./places { Place }

// Asks whether a panel's notes and frame count belong to one of the candidates.
pub data Question { panel: PanelId, candidates: List<PanelId> }

// This only shortens the list, since the artist can answer with any panel.
const max_candidates = 6

// Whether the known panel at this position might be a file that has no match.
pub spec fn is_in_doubt(
  panel: Panel,
  at: Int,
  panel_count: Int,
  found: Pairs,
  panels: [Panel],
) -> Bool {
  is_lost = found.file_of.get(at) is some(none)
  any file, added in panels {
    found.panel_of.get(file) is some(none)
      and (panel.earlier_drawings.has(added.drawing)
        or (is_lost and (at < panel_count or panel.drawing == added.drawing)))
  }
}

// Whether the known panel at this position has a candidate with a match, and either has no match
// itself or was redrawn from that candidate.
pub spec fn stays_open(
  earlier: Board,
  panel: Panel,
  at: Int,
  found: Pairs,
  panels: [Panel],
) -> Bool {
  earlier.has_distinct_ids()
    and earlier.questions.all_distinct(question => question.panel)
    and panel.is_annotated()
    and any question in earlier.questions {
      question.panel == panel.id and any position, candidate in earlier.panels + earlier.shelf {
        question.candidates.has(candidate.id)
          and found.file_of.get(position) is some(some(file))
          and (found.file_of.get(at) is some(none)
            or (file < panels.size and panel.was_redrawn_from(panels[file])))
      }
    }
}

// Whether the known panel at this position stays on the shelf, with an added file in its place.
pub spec fn has_newcomer(
  earlier: Board,
  panel: Panel,
  at: Int,
  found: Pairs,
  panels: [Panel],
) -> Bool {
  panel.is_annotated()
    and at >= earlier.panels.size
    and found.file_of.get(at) is some(none)
    and not places.is_dismissed(panel.id, earlier.departures)
    and any file, partner in found.panel_of {
      partner is none
        and places.is_in_place(file, panels.map(now => now.id), panel.id, earlier.departures)
    }
}

// Returns the questions that an export raises or leaves open. `panels` has each file's panel.
pub fn after_export(earlier: Board, found: Pairs, panels: [Panel]) -> List<Question> {
  claim every at, panel in earlier.panels + earlier.shelf {
    if panel.is_annotated() and is_in_doubt(panel, at, earlier.panels.size, found, panels) {
      result.any(question => question.panel == panel.id)
    }
  }

  claim every at, panel in earlier.panels + earlier.shelf {
    if stays_open(earlier, panel, at, found, panels) {
      result.any(question => question.panel == panel.id)
    }
  }

  claim every at, panel in earlier.panels + earlier.shelf {
    if has_newcomer(earlier, panel, at, found, panels) {
      result.any(question => question.panel == panel.id)
    }
  }

  claim every question in result {
    1 <= question.candidates.size <= max_candidates
      and question.candidates.all(id => panels.any(panel => panel.id == id))
  }

  known = copy earlier.panels + copy earlier.shelf
  guesses = possible_files(known, earlier.panels.size, found, panels)

  // A candidate may itself have been lost track of. The guesses about it then take its place.
  var successors = Map<PanelId, List<Size>>()
  for at, panel in known {
    invariant every done in 0..at {
      if earlier.has_distinct_ids() and found.file_of.get(done) is some(some(file)) {
        successors.get(known[done].id) is some(files) and files.has(file)
      }
    }

    successors[panel.id] = if found.file_of[at] is some(file) { [file] } else { guesses[at] }
  }

  open = Map.of(earlier.questions, question => (question.panel, copy question.candidates))
  story = places.Story.new(panels)
  added = neighbors.unmatched(found.panel_of)
  var questions = List<Question>()
  for at, panel in known {
    invariant every done in 0..at {
      if known[done].is_annotated()
          and is_in_doubt(known[done], done, earlier.panels.size, found, panels) {
        questions.any(question => question.panel == known[done].id)
      }
    }

    invariant every done in 0..at {
      if stays_open(earlier, known[done], done, found, panels) {
        questions.any(question => question.panel == known[done].id)
      }
    }

    invariant every done in 0..at {
      if has_newcomer(earlier, known[done], done, found, panels) {
        questions.any(question => question.panel == known[done].id)
      }
    }

    if not panel.is_annotated() { continue }

    var suggested = List<Size>()
    if open.get(panel.id) is some(candidates) {
      suggested = candidates.flat_map(id => copy successors[id])
    }

    // A return from the shelf shows where a panel is, but not that its redraw was a right guess.
    was_restored = at >= earlier.panels.size and found.file_of[at] is not none
    var files = suggested.filter(file => panel.was_redrawn_from(panels[file]))
    files.extend(guesses[at])
    if not was_restored { files.extend(suggested) }

    var newcomers = List<Size>()
    if at >= earlier.panels.size and not was_restored {
      newcomers = by_kept_place(story.place_of(panel.id, earlier.departures), added)
    }

    files.extend(newcomers)

    prove if stays_open(earlier, panel, at, found, panels) { files.size > 0 }
    prove if has_newcomer(earlier, panel, at, found, panels) { files.size > 0 }
    candidates = shortlist(files, newcomers, panel, panels).map(file => panels[file].id)
    if not candidates.is_empty() { questions.push(Question { panel: panel.id, candidates }) }
  }

  questions
}

// Returns a few of the added files that are in a shelved panel's place, unless it was dismissed.
fn by_kept_place(kept: Place?, added: [Size]) -> List<Size> {
  place = kept else return []
  if place.is_dismissed { return [] }
  nearest(added.filter(file => place.has(file)), place.likeliest)
}

// Returns the first few files. If those leave out every newcomer to the panel's place, one of them
// replaces the last file that has no drawing in common with the panel.
fn shortlist(files: [Size], newcomers: [Size], panel: Panel, panels: [Panel]) -> List<Size> {
  claim result.size <= max_candidates and (result.size > 0) == (files.size > 0)

  var listed = copy Set.of(files).keys().first_items(max_candidates)
  if newcomers.first() is some(newcomer)
      and not listed.any(file => newcomers.has(file))
      and listed.find_last_where(file => not panel.shares_a_drawing(panels[file])) is some(last) {
    listed[last] = newcomer
  }

  listed
}

// Closes the source's question. Now that the target is identified, it's no longer a likely answer
// to the others. A shelved panel that's left with none may be one of the source's other candidates.
pub fn answer(edit open: List<Question>, shelf: [Panel], source: PanelId, target: PanelId) {
  claim every question in old open {
    if question.panel != source and question.candidates.any(id => id != target) {
      open.any(still => still.panel == question.panel)
    }
  }

  var passed_over: List<PanelId> =
    copy open.first_where(question => question.panel == source)?.candidates else []
  passed_over.retain(id => id != target)
  for edit question in open {
    question.candidates.retain(id => id != target)
    if question.candidates.is_empty() and shelf.any(panel => panel.id == question.panel) {
      question.candidates = passed_over
    }
  }

  open.retain(question => question.panel != source and not question.candidates.is_empty())
}

// Returns the unmatched files that each known panel might be, with the likeliest first.
fn possible_files(
  known: [Panel],
  panel_count: Size,
  found: Pairs,
  panels: [Panel],
) -> List<List<Size>> {
  claim result.size == known.size
  claim every at, panel in known {
    if is_in_doubt(panel, at, panel_count, found, panels) { result[at].size > 0 }
  }

  unplaced = neighbors.unmatched(found.panel_of)
  copies = unplaced.group_by(file => copy panels[file].drawing)
  var guesses = List.filled_by(known.size, at => {
    by_drawing(known[at], at, found.file_of[at] is none, copies)
  })

  spec by_drawings = guesses
  prove every file, added in panels {
    if found.panel_of.get(file) is some(none) { has_copy(copies, added.drawing) }
  }

  gaps = neighbors.gaps(found, panel_count)
  for done, gap in gaps {
    invariant guesses.size == known.size
    invariant every at, files in guesses {
      if by_drawings[at].size > 0
          or (unplaced.size > 0 and gaps[..done].any(seen => seen.panels.has(at))) {
        files.size > 0
      }
    }

    add_by_place(edit guesses, gap, unplaced)
  }

  guesses
}

spec fn has_copy(copies: Map<Fingerprint, List<Size>>, drawing: Fingerprint) -> Bool {
  copies.get(drawing) is some(files) and files.size > 0
}

// Returns the unmatched files that have a drawing which the panel at this position has shown.
fn by_drawing(
  panel: Panel,
  position: Size,
  is_lost: Bool,
  copies: Map<Fingerprint, List<Size>>,
) -> List<Size> {
  claim if is_lost and has_copy(copies, panel.drawing) { result.size > 0 }
  claim if panel.earlier_drawings.any(drawing => has_copy(copies, drawing)) { result.size > 0 }

  // Even a matched panel is in doubt if a drawing that it once showed has come back.
  var drawings = panel.earlier_drawings.reversed()
  if is_lost { drawings.insert(0, panel.drawing) }
  drawings
    .filter(drawing => copies.has(drawing))
    .flat_map(drawing => nearest(copies[drawing], position))
}

fn add_by_place(edit guesses: List<List<Size>>, gap: Gap, unplaced: [Size]) {
  claim guesses.size == old guesses.size
  claim every at, files in guesses {
    if (old guesses)[at].size > 0 or (unplaced.size > 0 and gap.panels.has(at)) { files.size > 0 }
  }

  for offset, panel in gap.panels {
    guesses[panel].append(in_its_place(gap, offset))

    // It may have been both moved and redrawn.
    if guesses[panel].is_empty() { guesses[panel] = nearest(unplaced, panel) }
  }
}

// Returns the files that a gap's panel could be, if the gap had only inserts or only cuts.
fn in_its_place(gap: Gap, offset: Size) -> List<Size> {
  growth = gap.files.size - gap.panels.size
  start = max(offset + min(growth, 0), 0)
  end = min(offset + max(growth, 0) + 1, gap.files.size)
  copy gap.files[start..end].first_items(max_candidates)
}

// Returns a few of the files on either side of a position. `files` has to be in order.
fn nearest(files: [Size], position: Size) -> List<Size> {
  claim result.size == min(files.size, max_candidates)

  middle = files.partition_point(file => file < position)
  start = (middle - max_candidates / 2).clamp(0, max(files.size - max_candidates, 0))
  copy files[start..].first_items(max_candidates)
}
