// Lists the matches that are too uncertain to make, with the likeliest answers.
import ./board { Board }
import ./guesses { is_in_doubt, possible_files }
import ./neighbors
import ./pairs { Pairs }
import ./panel { Panel, PanelId }
import ./places { Place }
import ./shortlist { max_candidates, nearest }

// Asks whether a panel's notes, frame count and shot belong to one of the candidates.
pub data Question { panel: PanelId, candidates: List<PanelId> }

// Whether the known panel at this position has a candidate with a match, and either has no match
// itself or was redrawn from that candidate.
pub spec fn stays_open(
  earlier: Board,
  panel: Panel,
  at: Int,
  found: Pairs,
  panels: [Panel],
) -> Bool {
  earlier.has_distinct_ids()
    and earlier.questions.all_distinct(question => question.panel)
    and panel.is_annotated()
    and any question in earlier.questions {
      question.panel == panel.id and any position, candidate in earlier.panels + earlier.shelf {
        question.candidates.has(candidate.id)
          and found.file_of.get(position) is some(some(file))
          and (found.file_of.get(at) is some(none)
            or (file < panels.size and panel.was_redrawn_from(panels[file])))
      }
    }
}

// Whether the known panel at this position stays on the shelf, with an added file in its place.
pub spec fn has_newcomer(
  earlier: Board,
  panel: Panel,
  at: Int,
  found: Pairs,
  panels: [Panel],
) -> Bool {
  panel.is_annotated()
    and at >= earlier.panels.size
    and found.file_of.get(at) is some(none)
    and not places.is_dismissed(panel.id, earlier.departures)
    and any file, partner in found.panel_of {
      partner is none
        and places.is_in_place(file, panels.map(now => now.id), panel.id, earlier.departures)
    }
}

// Returns the questions that an export raises or leaves open. `panels` has each file's panel.
pub fn after_export(earlier: Board, found: Pairs, panels: [Panel]) -> List<Question> {
  claim every at, panel in earlier.panels + earlier.shelf {
    if panel.is_annotated() and is_in_doubt(panel, at, earlier.panels.size, found, panels) {
      result.any(question => question.panel == panel.id)
    }
  }

  claim every at, panel in earlier.panels + earlier.shelf {
    if stays_open(earlier, panel, at, found, panels) {
      result.any(question => question.panel == panel.id)
    }
  }

  claim every at, panel in earlier.panels + earlier.shelf {
    if has_newcomer(earlier, panel, at, found, panels) {
      result.any(question => question.panel == panel.id)
    }
  }

  claim every question in result {
    1 <= question.candidates.size <= max_candidates
      and question.candidates.all(id => panels.any(panel => panel.id == id))
  }

  known = copy earlier.panels + copy earlier.shelf
  guessed = possible_files(known, earlier.panels.size, found, panels)

  // A candidate may itself have been lost track of. The guesses about it then take its place.
  var successors = Map<PanelId, List<Size>>()
  for at, panel in known {
    invariant every done in 0..at {
      if earlier.has_distinct_ids() and found.file_of.get(done) is some(some(file)) {
        successors.get(known[done].id) is some(files) and files.has(file)
      }
    }

    successors[panel.id] = if found.file_of[at] is some(file) { [file] } else { guessed[at] }
  }

  open = Map.of(earlier.questions, question => (question.panel, copy question.candidates))
  story = places.Story.new(panels)
  added = neighbors.unmatched(found.panel_of)
  var questions = List<Question>()
  for at, panel in known {
    invariant every done in 0..at {
      if known[done].is_annotated()
          and is_in_doubt(known[done], done, earlier.panels.size, found, panels) {
        questions.any(question => question.panel == known[done].id)
      }
    }

    invariant every done in 0..at {
      if stays_open(earlier, known[done], done, found, panels) {
        questions.any(question => question.panel == known[done].id)
      }
    }

    invariant every done in 0..at {
      if has_newcomer(earlier, known[done], done, found, panels) {
        questions.any(question => question.panel == known[done].id)
      }
    }

    if not panel.is_annotated() { continue }

    var suggested = List<Size>()
    if open.get(panel.id) is some(candidates) {
      suggested = candidates.flat_map(id => copy successors[id])
    }

    // A return from the shelf shows where a panel is, but not that its redraw was a right guess.
    was_restored = at >= earlier.panels.size and found.file_of[at] is not none
    var files = suggested.filter(file => panel.was_redrawn_from(panels[file]))
    files.extend(guessed[at])
    if not was_restored { files.extend(suggested) }

    var newcomers = List<Size>()
    if at >= earlier.panels.size and not was_restored {
      newcomers = by_kept_place(story.place_of(panel.id, earlier.departures), added)
    }

    files.extend(newcomers)

    prove if stays_open(earlier, panel, at, found, panels) { files.size > 0 }
    prove if has_newcomer(earlier, panel, at, found, panels) { files.size > 0 }
    candidates = shortlist.pick(files, newcomers, panel, panels).map(file => panels[file].id)
    if not candidates.is_empty() { questions.push(Question { panel: panel.id, candidates }) }
  }

  questions
}

// Returns a few of the added files that are in a shelved panel's place, unless it was dismissed.
fn by_kept_place(kept: Place?, added: [Size]) -> List<Size> {
  place = kept else return []
  if place.is_dismissed { return [] }
  nearest(added.filter(file => place.has(file)), place.likeliest)
}

// Closes the source's question. Now that the target is identified, it's no longer a likely answer
// to the others. A shelved panel that's left with none may be one of the source's other candidates.
pub fn answer(edit open: List<Question>, shelf: [Panel], source: PanelId, target: PanelId) {
  claim every question in old open {
    if question.panel != source and question.candidates.any(id => id != target) {
      open.any(still => still.panel == question.panel)
    }
  }

  var passed_over: List<PanelId> =
    copy open.first_where(question => question.panel == source)?.candidates else []
  passed_over.retain(id => id != target)
  for edit question in open {
    question.candidates.retain(id => id != target)
    if question.candidates.is_empty() and shelf.any(panel => panel.id == question.panel) {
      question.candidates = passed_over
    }
  }

  open.retain(question => question.panel != source and not question.candidates.is_empty())
}
